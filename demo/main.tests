import system { FakeLog, FakeStdout }

test "the demo assigns two weeks, repairs and rescues one, and explains a shortage" {
  var stdout = FakeStdout.new()
  code = with Console = edit stdout, Log = FakeLog.new() { main() }
  expect code == 0
  expect stdout.out.utf8_lossy().trim_end() == """
    Week 1
      Ada reviews Dev and Eva
      Ben reviews Dev and Fay
      Cho reviews Ada and Ben
      Dev reviews Eva and Fay
      Eva reviews Ada and Cho
      Fay reviews Ben and Cho
    Week 2, with nobody reviewing the same person again
      Ada reviews Cho and Fay
      Ben reviews Cho and Eva
      Cho reviews Eva and Fay
      Dev reviews Ada and Ben
      Eva reviews Ben and Dev
      Fay reviews Ada and Dev
    Fay drops out, when only Ada has finished
      canceled: Cho -> Fay, Fay -> Ada, Fay -> Dev
      added: Ada -> Dev, Cho -> Ada
      finished, but no longer counted: Ada -> Fay
    Or she drops out when the rest have finished, and Tam stands in for all but Ada
      added: Tam -> Dev
      short: Ada by 1
    Week 3, with the two teams merged
      Ada, Ben, Cho, Dev must give 8 reviews, but can give at most 4
    """
}
