import system { FakeEnv, FakeLog, FakeStdout }

test "the demo ends with a replay of the gossip that it described" {
  var stdout = FakeStdout.new()
  code = with Console = edit stdout, Log = FakeLog.new(), Env = FakeEnv.new() { main() }
  lines = stdout.out.utf8_lossy().lines().map(line => copy line)
  expect code == 0 and lines.last() == lines[6]
}

test "the thief is introduced once, and only if the gossip has one" (seed: Int) {
  var rng = random.new(seed)
  gossip = phrases.parse(tavern).expand("gossip", edit rng)
  introductions = gossip.choices.count(choice => choice.line.contains("new thief"))
  expect introductions == if gossip.characters.has("thief") { 1 } else { 0 }
}

test "gossip that's told in three calls keeps its characters" {
  set_time_limit(120s)
  grammar = phrases.parse(tavern)
  var endings_with_thief = 0
  for seed in 0..1000 {
    var rng = random.new(seed), cast = phrases.Cast(), met = Map<Text, phrases.Character>()
    for part in ["opening", "suspicion", "ending"] {
      line = grammar.expand(part, edit rng, cast: cast)
      for name, character in line.characters {
        first = met.get_or_insert(name, character)
        expect character.word == first.word and character.features == first.features
      }

      expect cast.all((name, member) => line.cast[name] == member)
      if part == "ending" and line.characters.has("thief") { endings_with_thief += 1 }
      cast = line.cast
    }
  }

  expect endings_with_thief > 0
}

test "neither the cast nor the choices grow as the gossip goes on" {
  set_time_limit(120s)
  grammar = phrases.parse(tavern)
  var rng = random.new(1), cast = phrases.Cast()
  for part in ["opening", "suspicion", "ending"] {
    cast = grammar.expand(part, edit rng, cast: cast).cast
  }

  // A hundred calls are enough to bring in the thief, and to use each template.
  var sizes = List<(Size, Size)>()
  for _ in 0..10_000 {
    line = grammar.expand("suspicion", edit rng, cast: cast)
    sizes.push((json.encode(line.cast).size, json.encode(line.choices).size))
    cast = line.cast
  }

  expect Set.of(sizes) == Set.of(sizes[..100])
}
