// Grammars whose rules use themselves, so that there's no end of things to try. These test
// `max_depth` and the shallow search.
import phrases { ExpandError, Limits }
import random
import ./expanding { outcomes, texts, texts_of }
import ./grammar_text { numbered, row, section }
import ./samples { tools }

const nested = `
  rule nest
    x
    ({nest})
  rule endless
    {endless}!
  `

test "a rule can use itself as far as max_depth" {
  expect texts(nested, "nest", limits: Limits { max_depth: 2 }) == ["((x))", "(x)", "x"]
  expect texts(nested, "endless") fails ExpandError.too_deep
}

test "it backs out of a rule that uses itself, when its word has no suitable form" {
  rules = `
    rule being: number
      {is ~self}
      really {being ~self}
      still {being ~self}
    `

  found = texts_of("{tools}\n{rules}", `{tool ~a} {being ~a}`)
  expect found.all(text => text.starts_with("hammer ") and text.ends_with(" is"))
}

// No thing is plural, and there are millions of ways to find that out.
const things = `
  feature number: singular plural
  words noun: number
    sword [singular]
  rule thing: number
    {noun ~self}
    {aged ~self}
    {colored ~self}
    {sized ~self}
  rule aged: number
    old {thing ~self}
  rule colored: number
    red {thing ~self}
  rule sized: number
    big {thing ~self}
  `

// This branches faster than it ends.
const sums = `
  rule start
    {start} + {start}
    {start} - {start}
    {start} * {start}
    {start} / {start}
    1
  `

// A call that keeps within these takes well under a second.
const brief = Limits { max_steps: 50_000 }

test "it gets out of rules that use each other, when nothing in them fits" {
  set_time_limit(180s)
  written = things + section("rule start", [`some {thing plural}`, "nothing"])
  expect Set.of(outcomes(written, limits: brief, seeds: 100)).keys() == ["nothing"]
}

test "it ends a rule that branches faster than it ends" {
  set_time_limit(180s)
  found = outcomes(sums, limits: brief, seeds: 100)
  expect found.all(text => text.starts_with("1"))
  expect found.count(text => text != "1") > 50
}

// The only text is "far", which is 20 templates deep.
fn far_away() -> Text {
  chain = List.filled_by(19, n => section("rule r{n + 1}", ["\{r{n + 2}}"])).join("")
  things
    + section("rule start", [`some {thing plural}`, `{r1}`])
    + chain
    + section("rule r20", ["far"])
}

test "it doesn't say that nothing fits just because nothing shallow does" {
  found = outcomes(far_away(), limits: Limits { max_steps: 100_000 }, seeds: 20)
  expect found.has("far")
  expect found.all(text => text == "far" or text == "{ExpandError.too_many_steps}")
}

test "it says when nothing fits within the caller's depth" {
  set_time_limit(180s)

  // At the greater depth, that takes more than 10,000 steps to find out.
  found = outcomes(far_away(), limits: Limits { max_depth: each(6, 16) }, seeds: 5)
  expect found.all(text => text == "{ExpandError.too_deep}")
}

test "a long text still comes out" {
  found = outcomes(things + section("rule start", [`{thing}`.repeat(20_000)]), seeds: 1)
  expect found[0].count("sword") == 20_000
}

type Few = Int where 1 <= it <= 12

// Returns `count` rules that each use all of them, in the ways that `templates` use "next".
fn tangle(count: Few, templates: [Str]) -> Text {
  lines = numbered(templates.join("\n  ").replace("next", "t#"), 0, count)
  row(section("rule t#: number", [`{noun ~self}`, lines.join("\n  ")]), 0, count)
}

test "a text that a lower max_depth would find is found without it" (count: Few, seed: Int) {
  set_time_limit(180s)
  (longer, line) = each(
    // Nothing fits, which shows inside the rules or only after them.
    (`{next ~self}`, `{t0 plural}`),
    (`{next ~self}`, `{t0 ~a} {are ~a}`),
    // They only seem able to introduce the hero.
    (`{maybe_hero}{next}`, `{t0} {known hero}`),
    (`{maybe_hero}{next}`, `{t0} {filler} {known hero}`),
    // They branch faster than they end.
    (`{next} {next}`, `{t0}`),
    (`{next} {filler} {next} {next}`, `{t0}`),
  )

  grammar = phrases.parse(
    "{things}\nwords are: number\n  are [plural]\ncharacter hero: noun"
      + section("rule maybe_hero", [`{}`, `{hero plural}`])
      + section("rule filler", [`{noun}`.repeat(200)])
      + tangle(count, ["{longer}.", "{longer}!"])
      + section("rule line", [line, "nothing"])
      + section("rule start", [`{line}`.repeat(10)])
  )

  var rng = random.new(seed)
  expect grammar.expand("start", edit rng, [], Limits { max_depth: 3 }) succeeds
  expect grammar.expand("start", edit rng, [], brief) succeeds
}

// "x" inside `count` pairs of brackets, each of which takes a level of recursion.
fn onion(count: Size) -> Text {
  levels = numbered("l#", 0, count + 1).join(" ")
  layers = List.filled_by(count, n => "[l{n}] (\{onion l{n + 1}})").join("\n  ")
  "\nfeature level: {levels}" + section("rule onion: level", [layers, "[l{count}] x"])
}

test "a text that needs some recursion is found, where more would get out of hand" {
  count = each(2, 4, 7)
  written = things + onion(count) + section("rule line", [`{thing plural}`, `{onion l0}`])
  text = "{"(".repeat(count)}x{")".repeat(count)}".repeat(10)
  expect outcomes(written + section("rule start", [`{line}`.repeat(10)]), limits: brief, seeds: 1)
    == [text]
}

test "a long text that needs deep recursion still comes out" {
  found = outcomes(onion(30) + section("rule start", [`{onion l0}`.repeat(100)]), seeds: 1)
  expect found[0].count("(") == 3000
}

test "a long text that's coming along loses few steps to a shallow search" {
  set_time_limit(180s)

  // A thing takes eight steps on average. In the second, recursion isn't what makes the text long.
  (start, max_steps) = each(
    (section("rule start", [`{thing}`.repeat(5000)]), 42_000),
    (section("rule start", [`{noun}`.repeat(39_000), `({start})`]), 49_100),
  )

  expect outcomes(things + start, limits: Limits { max_steps }, seeds: 4)
    .all(text => text.count("sword") >= 5000)
}

test "shallow expansions aren't favored in the first 10,000 steps" {
  set_time_limit(180s)

  // All of this text is inside a recursive slot. It takes just under 10,000 steps.
  written = things
    + "\nfeature part: whole inside"
    + section("rule start", [`{text whole}`])
    + section("rule text: part", [`[whole] {text inside}`, "[inside] " + `{thing},`.repeat(1100)])
  var counts = Map<Int, Int>()
  for text in outcomes(written, seeds: 10) {
    for thing in text.split(',').list()[1000..1100] { counts.increment(min(thing.count(" "), 4)) }
  }

  // Each adjective is followed by another three times in four.
  for adjectives, mean in [250, 188, 141, 105, 316] {
    expect (counts[adjectives] - mean).abs() < 60
  }
}

test "max_steps bounds the whole call, and never changes the answer" {
  set_time_limit(180s)

  // The nouns take 4,000 steps in each search, and the shallow one can't begin before 10,000.
  written = things
    + section("rule line", [`{thing plural}`, "."])
    + section("rule start", [`{line}`.repeat(20) + `{noun}`.repeat(4000)])
  expect outcomes(written, limits: Limits { max_steps: 14_000 }, seeds: 3)
    .all(text => text == "{ExpandError.too_many_steps}")
  expect outcomes(written, limits: Limits { max_steps: 17_000 }, seeds: 3)
    .all(text => text == ".".repeat(20) + "sword".repeat(4000))
  expect outcomes(sums, limits: Limits { max_steps: 11_000 }, seeds: 10)
    == outcomes(sums, seeds: 10)
}
