// Keeps the example in README.md true. main.stet is a copy of it, which can be built and run here.

import system { FakeLog, FakeStdout }

const readme: [u8] = embed "../../README.md"
const source: [u8] = embed "main.stet"

// What's in README.md's first block of this language.
fn block(language: Str) -> Text {
  text = readme.utf8_lossy()
  rest = text.cut_text("```{language}\n").1 else panic("README.md has no {language} block")
  rest.cut_text("```").0
}

test "README.md shows this program, as a caller would import the package" {
  expect block("stet")
    == source.utf8_lossy().replace("import peer_review", "import local/peer_review")
}

test "the program prints what README.md says" {
  var stdout = FakeStdout.new()
  code = with Console = edit stdout, Log = FakeLog.new() { main() }
  expect code == 0
  expect stdout.out.utf8_lossy() == block("text")
}
