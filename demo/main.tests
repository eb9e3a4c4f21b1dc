import system { FakeLog, FakeStdout }

test "the demo assigns two weeks, repairs and rescues one, and explains a shortage" {
  var stdout = FakeStdout.new()
  code = with Console = edit stdout, Log = FakeLog.new() { main() }
  expect code == 0
  expect stdout.out.utf8_lossy().trim_end() == """
    Week 1
      Ada reviews Dev and Fay
      Ben reviews Eva and Fay
      Cho reviews Ada and Ben
      Dev reviews Ada and Eva
      Eva reviews Ben and Cho
      Fay reviews Cho and Dev
    Week 2, with nobody reviewing the same person again
      Ada reviews Cho and Eva
      Ben reviews Cho and Dev
      Cho reviews Eva and Fay
      Dev reviews Ben and Fay
      Eva reviews Ada and Dev
      Fay reviews Ada and Ben
    Fay drops out, when only Ada has finished
      canceled: Cho -> Fay, Dev -> Fay, Fay -> Ada, Fay -> Ben
      added: Cho -> Ben, Dev -> Ada
      finished, but no longer counted: none
    Or she drops out when the rest have finished, and Tam stands in for all but Ada
      added: Tam -> Ben
      short: Ada by 1
    Week 3, with the two teams merged
      Ada, Ben, Cho, Dev must give 8 reviews, but can give at most 4
    """
}
