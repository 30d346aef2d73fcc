import system { FakeLog, FakeStdout }

const readme: [u8] = embed "../README.md"
const source: [u8] = embed "first_loan.stet"

test "README.md's first example is this one" {
  code = source.cut('\n').1 else panic("a comment comes first")
  shown = readme.cut_bytes("```stet\n").1 else panic("README.md has an example")
  expect shown.cut_bytes("```").0 == code.replace("import cardfs", "import field/cardfs")
}

test "it prints one notice, and nothing else" {
  var stdout = FakeStdout.new()
  code = with Console = edit stdout, Log = FakeLog.new() { main() }
  expect code == 0
  expect stdout.out.utf8_lossy()
    == "log.txt is the other machine's, and this one's is now log (conflict 1).txt\n"
}
