// Short texts that are hard to find, since few of the ways to begin them can be finished. These are
// of a size that a writer would use, so the default limits have to be enough on every seed.
import phrases { DeadEnd, ExpandError }
import random

fn section(heading: Str, lines: [Text]) -> Text { "{heading}\n  {lines.join("\n  ")}\n" }

// Returns a copy of a pattern for each number from `first` up to `end`, with that in place of "#".
fn numbered(pattern: Str, first: Int, end: Int) -> List<Text> {
  List.filled_by(end - first, n => pattern.replace("#", "{first + n}"))
}

fn row(pattern: Str, first: Int, end: Int) -> Text { numbered(pattern, first, end).join("") }

// Returns the text that each of 100 seeds gives, and checks that it replays.
fn texts(written: Str) -> List<Text> {
  grammar = phrases.parse(written)
  List.filled_by(100, seed => {
    var rng = random.new(seed)
    expansion = grammar.expand("start", edit rng)
    expect grammar.replay(expansion.choices) == expansion
    expansion.text
  })
}

// Returns whether there are `count` words, which are all different and all start with `prefix`.
fn are_different(words: [Str], count: Size, prefix: Str) -> Bool {
  words.size == count
    and Set.of(words).size == count
    and words.all(word => word.starts_with(prefix))
}

const cases = "feature case: plain possessive\n"
const trio = `
  character hero: name except case
  character foe: name except case
  character friend: name except case

  `

const took_a_hat = `{hero} and {foe} met {friend}, and took {friend possessive} hat.`

fn plain_names(count: Size) -> Text {
  cases + section("words name: case", numbered("n# [plain]", 0, count)) + trio
}

test "when no name has a form, it backs up to another template" {
  set_time_limit(120s)
  written = plain_names(each(100, 1000)) + section("rule start", [took_a_hat, "Nobody came."])
  expect texts(written).all(text => text == "Nobody came.")
}

test "with no other template, it names the slot" {
  grammar = phrases.parse(plain_names(100) + section("rule start", [took_a_hat]))
  var rng = random.new(each(0..100))
  expect grammar.expand("start", edit rng) fails ExpandError.nothing_fits(DeadEnd {
    source: "name",
    template: took_a_hat,
  })
}

test "the only name that has a form goes to the character that needs it" {
  written = cases
    + section("words name: case", numbered("n# [plain]", 0, 20) + ["x [plain] | x's [possessive]"])
    + row("character c#: name except case\n", 0, 6)
    + section("rule start", [row(`{c#} `, 0, 5) + `{c5 plain} {c5 possessive}`])
  for text in texts(written) {
    expect text.ends_with(" x x's") and are_different(text.words().list()[..5], 5, "n")
  }
}

test "when no name can meet a link, it backs up to another template" {
  written = "{cases}feature number: singular plural\n{trio}"
    + section(
      "words name: case number",
      numbered("[singular] n# [plain] | n#'s [possessive]", 0, 100),
    )
    + section("words all: case number", ["all [plural]"])
    + section("rule start", [`{hero} and {foe} met {friend}. {friend ~a} {all ~a}`, "Nobody came."])
  expect texts(written).all(text => text == "Nobody came.")
}
