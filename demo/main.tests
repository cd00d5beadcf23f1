import system { FakeLog, FakeStdout }

test "each round of the demo is smaller, and its outcomes are in their places" {
  var stdout = FakeStdout.new()
  with Console = edit stdout, Log = FakeLog.new() { main() }
  expect stdout.out.utf8_lossy().lines() == [
    "10000 lookups, 1 too large to send",
    "round 1: 1,984 words in 24 calls",
    "round 2: 228 words in 4 calls",
    "round 3: 23 words in 2 calls",
    "round 4: 4 words in 2 calls",
    "0: word7 in french: mot7",
    "1: word7 in german: Wort7",
    "2: bank in german: the replies disagree",
    "3: longlonglo in german: too large to send",
    "4: word7 in french: mot7",
    "5: word520 in german: Wort520",
    "conflicting: bank is Bank",
    "conflicting: bank is Ufer",
    "unexpected: banks is Banken",
  ]
}
