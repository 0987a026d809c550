// Helpers that expand a grammar on many seeds. Each expansion is saved as JSON, and has to replay
// from that.
import json
import phrases { Cast, Choice, ExpandError, Expansion, Grammar, Limits }
import random

fn checked_expansion(
  grammar: Grammar,
  name: Str,
  tags: [Str],
  limits: Limits,
  cast: Cast,
  seed: Int,
) -> Expansion {
  var rng = random.new(seed)
  expansion = grammar.expand(name, edit rng, tags, limits, cast)
  expect grammar.replay(json.decode<List<Choice>>(json.encode(expansion.choices))) == expansion
  expect json.decode<Cast>(json.encode(expansion.cast)) == expansion.cast
  expansion
}

// Returns the expansion that each seed gives, or fails as the first seed to fail does.
pub fn expansions(
  written: Str,
  name: Str = "start",
  tags: [Str] = [],
  limits: Limits = Limits {},
  cast: Cast = Cast(),
  seeds: Size = 100,
) -> List<Expansion> {
  grammar = phrases.parse(written)
  List.filled_by(seeds, seed => checked_expansion(grammar, name, tags, limits, cast, seed))
}

// Returns their different texts, sorted. The seeds are enough for each text of a small grammar.
pub fn texts(
  written: Str,
  name: Str = "start",
  tags: [Str] = [],
  limits: Limits = Limits {},
  cast: Cast = Cast(),
  seeds: Size = 300,
) -> List<Text> {
  found = expansions(written, name, tags, limits, cast, seeds)
  Set.of(found.map(expansion => expansion.text)).keys().sorted()
}

// Returns the different texts of one template, which may use some declarations.
pub fn texts_of(declarations: Str, template: Str) -> List<Text> {
  texts("{declarations}\nrule start\n  {template}")
}

// Returns the text that each seed gives, or else how its failure reads.
pub fn outcomes(
  written: Str,
  name: Str = "start",
  tags: [Str] = [],
  limits: Limits = Limits {},
  cast: Cast = Cast(),
  seeds: Size = 100,
) -> List<Text> {
  grammar = phrases.parse(written)
  List.filled_by(seeds, seed => {
    checked_expansion(grammar, name, tags, limits, cast, seed).text catch ExpandError(e) { "{e}" }
  })
}
