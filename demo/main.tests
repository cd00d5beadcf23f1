import system { FakeLog, FakeStdout }

test "each round of the demo is smaller, and its outcomes are in their places" {
  var stdout = FakeStdout.new()
  with Console = edit stdout, Log = FakeLog.new() { expect main() == 0 }
  expect stdout.out.utf8_lossy().lines() == [
    "10000 lookups, 1 too large to send",
    "round 1: 1,985 words in 24 calls, 3 failed",
    "round 2: 491 words in 7 calls, 1 failed",
    "round 3: 101 words in 4 calls, 1 failed",
    "round 4: 50 words in 2 calls, 1 failed",
    "round 5: 29 words in 3 calls, 1 failed",
    "round 6: 13 words in 2 calls, 1 failed",
    "round 7: 7 words in 2 calls, 1 failed",
    "round 8: 5 words in 3 calls, 1 failed",
    "round 9: 2 words in 2 calls, 1 failed",
    "0: word7 in french: mot7",
    "1: word7 in german: Wort7",
    "2: bank in german: the replies disagree",
    "3: longlonglo in german: too large to send",
    "4: word7 in french: mot7",
    "5: w@rd in french: rejected (not a word)",
    "6: word520 in german: Wort520",
    "given up: 32",
    "conflicting: bank is Bank",
    "conflicting: bank is Ufer",
    "unexpected: banks is Banken",
  ]
}
