import system { FakeEnv, FakeLog, FakeStdout }

test "the demo ends with a replay of the gossip that it described" {
  var stdout = FakeStdout.new()
  code = with Console = edit stdout, Log = FakeLog.new(), Env = FakeEnv.new() { main() }
  lines = stdout.out.utf8_lossy().lines().map(line => copy line)
  expect code == 0 and lines.last() == lines[6]
}

test "the thief is introduced once, and only if the gossip has one" (seed: Int) {
  var rng = random.new(seed)
  gossip = phrases.parse(tavern).expand("gossip", edit rng)
  introductions = gossip.choices.count(choice => choice.line.contains("new thief"))
  expect introductions == if gossip.characters.has("thief") { 1 } else { 0 }
}
