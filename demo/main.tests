import system { FakeLog, FakeStdout }

test "the buyer gets from one bubble to the flat that's left" {
  var stdout = FakeStdout.new()
  code = with Console = edit stdout, Log = FakeLog.new() { main() }
  lines = stdout.out.utf8_lossy().lines().map(line => copy line)
  expect code == 0
  expect lines[1] == "  51.5160000, -0.1321334  6 homes, which split at zoom 9"
  expect lines.has("The building has listings [201, 202]. Listing 201 is sold.")
  expect lines.last() == "  51.5196000, -0.0940000  listing 202"
}
