import system { FakeLog, FakeStdout }

const readme: [u8] = embed "../README.md"
const source: [u8] = embed "getting_started.stet"

test "the README shows this program, and what it prints" {
  var stdout = FakeStdout.new()
  code = with Console = edit stdout, Log = FakeLog.new() { main() }
  expect code == 0
  expect readme.contains("prints `{stdout.out.utf8_lossy().trim()}`")

  // A user imports the package under its scope.
  (_, after_import) = source.utf8_lossy().cut_text("import streaks")
  expect after_import is some(rest) and readme.contains("```stet\nimport habits/streaks{rest}```")
}
