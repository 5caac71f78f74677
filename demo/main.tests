import system { FakeLog, FakeStdout }

test "the Gazette gets the credit for what the Almanac reprinted" {
  var stdout = FakeStdout.new()
  code = with Console = edit stdout, Log = FakeLog.new() { main() }
  expect code == 0
  expect stdout.out.utf8_lossy().lines() == [
    "original:",
    "  My grandmother said",
    "from Gazette (1963-01-21), at word 0:",
    "  the harbor froze for the first time in ninety years and children skated to the lighthouse.",
    "from Almanac (1998-11-02), at word 18:",
    "  Ferries stayed in port until March.",
    "original:",
    "  Nobody believed her.",
    "boilerplate:",
    "  All rights reserved.",
  ]
}
