import system { FakeLog, FakeStdout }

test "the tour writes, reads, nests and guesses" {
  var stdout = FakeStdout.new()
  code = with Console = edit stdout, Log = FakeLog.new() { main() }
  expect code == 0

  printed = stdout.out.utf8_lossy()
  for line in [
    "dice            ⚀  ⚁  ⚂  ⚃  IX  XIV  XXVIII  4000",
    "MCMXCIV is 1994",
    "1  2  2.a  2.b  2.b.i  2.b.ii  2.b.iii  3",
    "1  1.01  1.02  2  2.01",
    "i. ii. could be lower-roman from 1",
    "1. 1.1 (a) (b) (i) (ii) 1.2 becomes 1. 1.1 (a) 1.2 (a) (i) (ii) 1.3",
  ] {
    expect printed.lines().has(line)
  }
}
