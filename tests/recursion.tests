// Grammars whose rules use themselves, so that there's no end of things to try.
import phrases { ExpandError, Limits }
import random

// No thing is plural, and there are millions of ways to find that out.
const things = `
  feature number: singular plural
  words noun: number
    sword [singular]
  rule thing: number
    {noun ~self}
    {aged ~self}
    {colored ~self}
    {sized ~self}
  rule aged: number
    old {thing ~self}
  rule colored: number
    red {thing ~self}
  rule sized: number
    big {thing ~self}
  `

// This branches faster than it ends.
const sums = `
  rule start
    {start} + {start}
    {start} - {start}
    {start} * {start}
    {start} / {start}
    1
  `

fn rule(name: Str, templates: [Str]) -> Text { "\nrule {name}\n  {templates.join("\n  ")}" }

// Returns the text that each seed gives, or else its failure. It checks that each text replays.
fn outcomes(written: Str, seeds: Size, limits: Limits = Limits {}) -> List<Text> {
  grammar = phrases.parse(written)
  List.filled_by(seeds, seed => {
    var rng = random.new(seed)
    expansion = grammar.expand("start", edit rng, [], limits) catch e { return "{e}" }
    expect grammar.replay(expansion.choices) == expansion
    expansion.text
  })
}

// A call that keeps within these takes well under a second.
const brief = Limits { max_steps: 50_000 }

test "it gets out of rules that use each other, when nothing in them fits" {
  set_time_limit(180s)
  written = things + rule("start", [`some {thing plural}`, "nothing"])
  expect Set.of(outcomes(written, 100, brief)).keys() == ["nothing"]
}

test "it ends a rule that branches faster than it ends" {
  set_time_limit(180s)
  found = outcomes(sums, 100, brief)
  expect found.all(text => text.starts_with("1"))
  expect found.any(text => text != "1")
}

// The only text is "far", which is 20 templates deep.
fn far_away() -> Text {
  chain = List.filled_by(19, n => rule("r{n + 1}", ["\{r{n + 2}}"])).join("")
  things + rule("start", [`some {thing plural}`, `{r1}`]) + chain + rule("r20", ["far"])
}

test "it doesn't say that nothing fits just because nothing shallow does" {
  found = outcomes(far_away(), 20, Limits { max_steps: 100_000 })
  expect found.has("far")
  expect found.all(text => text == "far" or text == "{ExpandError.too_many_steps}")
}

test "it says when nothing fits within the caller's depth" {
  set_time_limit(180s)

  // At the greater depth, that takes more than 10,000 steps to find out.
  found = outcomes(far_away(), 5, Limits { max_depth: each(6, 16) })
  expect found.all(text => text == "{ExpandError.too_deep}")
}

test "a long text still comes out" {
  found = outcomes(things + rule("start", [`{thing}`.repeat(20_000)]), 1)
  expect found[0].count("sword") == 20_000
}

type Few = Int where 1 <= it <= 12

// Returns `count` rules that each use all of them, in the ways that `templates` use "next".
fn tangle(count: Few, templates: [Str]) -> Text {
  lines = List.filled_by(count, n => templates.join("\n  ").replace("next", "t{n}")).join("\n  ")
  List.filled_by(count, n => rule("t{n}: number", [`{noun ~self}`, lines])).join("")
}

test "a text that a lower max_depth would find is found without it" (count: Few, seed: Int) {
  set_time_limit(180s)
  (longer, line) = each(
    // Nothing fits, which shows inside the rules or only after them.
    (`{next ~self}`, `{t0 plural}`),
    (`{next ~self}`, `{t0 ~a} {are ~a}`),
    // They only seem able to introduce the hero.
    (`{maybe_hero}{next}`, `{t0} {known hero}`),
    (`{maybe_hero}{next}`, `{t0} {filler} {known hero}`),
    // They branch faster than they end.
    (`{next} {next}`, `{t0}`),
    (`{next} {filler} {next} {next}`, `{t0}`),
  )

  grammar = phrases.parse(
    "{things}\nwords are: number\n  are [plural]\ncharacter hero: noun"
      + rule("maybe_hero", [`{}`, `{hero plural}`])
      + rule("filler", [`{noun}`.repeat(200)])
      + tangle(count, ["{longer}.", "{longer}!"])
      + rule("line", [line, "nothing"])
      + rule("start", [`{line}`.repeat(10)])
  )

  var rng = random.new(seed)
  expect grammar.expand("start", edit rng, [], Limits { max_depth: 3 }) succeeds
  expect grammar.expand("start", edit rng, [], brief) succeeds
}
