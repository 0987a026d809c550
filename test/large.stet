// Runs the package on large and awkward grammars, and prints how long each takes.
import phrases { Cast, ExpandError, Limits, Member, OwnForm }
import random
import /tests/grammar_text { numbered, row, section }

const number = "feature number: singular plural\n"

fn nouns(count: Size) -> Text { section("words noun", numbered("w#", 0, count)) }

fn characters(count: Size, list: Str) -> Text { row("character c#: {list}\n", 0, count) }

// Expands the rule named "start", and returns its text or the reason that there's none.
fn outcome(title: Str, written: Str, limits: Limits = Limits {}, cast: Cast = Cast()) -> Text {
  began = Clock.monotonic()
  grammar = phrases.parse(written)
  var rng = random.new(1)
  text = grammar.expand("start", edit rng, [], limits, cast).text catch e { "{e}" }
  Console.print("{title}: {(Clock.monotonic() - began).ms()} ms")
  text
}

fn only_one_word_fits() -> Bool {
  words = numbered("w# [singular]", 0, 200_000) + ["scissors [plural]"]
  written = number
    + section("words noun: number", words)
    + "words are: number\n  are [plural]\nrule start\n  \{noun ~a} \{are ~a}"
  outcome("one word in 200,000", written) == "scissors are"
}

fn one_character_in_a_long_story() -> Bool {
  written =
    "{number}words noun: number\n  sheep\nwords is: number\n  is [singular] | are [plural]\n"
      + "character hero: noun\nrule line\n  \{hero} \{is ~hero}.\n"
      + "rule start\n  {`{line}`.repeat(100_000)}\{hero plural}"
  outcome("100,000 sentences", written) == "sheep are.".repeat(100_000) + "sheep"
}

fn missing_character_in_a_long_story() -> Bool {
  written = "{number}words noun: number\n  cat [singular]\ncharacter hero: noun\n"
    + "rule line\n  .\n  !\n  \{hero plural}\n"
    + "rule start\n  {`{line}`.repeat(50_000)}\{known hero}"
  outcome("50,000 sentences without their hero", written).starts_with("nothing in 'noun' fits")
}

fn many_characters() -> Bool {
  written = nouns(5000) + characters(5000, "noun") + section("rule start", [row(`{c#} `, 0, 5000)])
  Set.of(outcome("5,000 characters", written).words().list()).size == 5000
}

fn one_wide_group() -> Bool {
  written = "{number}words is: number\n  1 [singular] | 2 [plural]\n"
    + "rule start\n  {`{is ~a}`.repeat(20_000)}\{is plural ~a}"
  outcome("20,000 slots in a group", written) == "2".repeat(20_001)
}

fn deep_rules() -> Bool {
  rules = List.filled_by(50_000, n => "rule r{n}: number\n  \{r{n + 1} ~self}\n").join("")
  written = "{number}{rules}words r50000: number\n  1 [singular] | 2 [plural]\n"
    + "rule start\n  \{r0 ~a}\{r50000 plural ~a}"
  outcome("50,000 rules deep", written, Limits { max_depth: 60_000 }) == "22"
}

fn runaway_growth() -> Bool {
  rules = List.filled_by(30, n => "rule r{n}: number\n  \{r{n + 1} ~self}\{r{n + 1} ~self}\n")
  written = "{number}{rules.join("")}words r30: number\n  x\nrule start\n  \{r0}"
  outcome("a billion words", written) == "{ExpandError.too_many_steps}"
}

const things = `
  words noun: number
    sword [singular]
  rule thing: number
    {noun ~self}
    {aged ~self}
    {colored ~self}
    {sized ~self}
  rule aged: number
    old {thing ~self}
  rule colored: number
    red {thing ~self}
  rule sized: number
    big {thing ~self}
  rule line
    some {thing plural}
    nothing
  `

// This takes nearly all of the steps that are allowed.
fn recursion_in_a_long_story() -> Bool {
  written = "{number}{things}\nrule start\n  {`{thing}`.repeat(120_000)}"
  outcome("120,000 things", written).count("sword") == 120_000
}

fn hopeless_recursion_in_a_long_story() -> Bool {
  written = "{number}{things}\nrule start\n  {`{line}`.repeat(100_000)}"
  outcome("100,000 chances to get lost", written) == "nothing".repeat(100_000)
}

fn capital_after_many_brackets() -> Bool {
  brackets = "[b]".repeat(500_000) + "<[".repeat(500_000)
  written = "words noun\n  {phrases.escape(brackets)}witch\nrule start\n  \{Noun}"
  outcome("a million openers with no closer", written) == "{brackets}Witch"
}

// The members have taken every word but the last.
fn large_cast(title: Str, count: Size, word: fn(Text) -> phrases.Word) -> Bool {
  mentions = numbered(`{c#}`, 0, count + 1).join(" ")
  written = nouns(count + 1) + characters(count + 1, "noun") + section("rule start", [mentions])
  var cast = Cast()
  for n in 0..count {
    cast["c{n}"] = Member { word: word("w{n}"), status: :waiting }
  }

  outcome(title, written, cast: cast) == numbered("w#", 0, count + 1).join(" ")
}

// Expands a template with this many slots for a unique list of this many words.
fn deal_words(count: Size, slots: Size) -> Text {
  written = section("unique words noun", numbered("w#", 0, count))
    + section("rule start", [`{noun} `.repeat(slots)])
  outcome("{slots.with_commas()} slots for {count.with_commas()} unique words", written)
}

fn each_word_once(count: Size, allowed: Duration) -> Bool {
  began = Clock.monotonic()
  words = deal_words(count, count).words().map(word => copy word)
  Clock.monotonic() - began <= allowed and words.sorted() == numbered("w#", 0, count).sorted()
}

// Returns whether a text that's hard to find comes out within a second.
fn is_found_quickly(title: Str, written: Str, is_right: fn(Text) -> Bool) -> Bool {
  began = Clock.monotonic()
  is_right(outcome(title, written)) and Clock.monotonic() - began <= 1s
}

fn missing_form_in_a_long_list() -> Bool {
  written = number
    + section("words noun: number", numbered("n# [singular]", 0, 20_000))
    + characters(20, "noun except number")
    + section("rule start", [row(`{c#} `, 0, 20) + `{c19 plural}`, `{c0 plural}`, "nobody"])
  is_found_quickly(
    "20 characters and a form that 20,000 names lack",
    written,
    text => text == "nobody",
  )
}

fn many_rooms_for_few_moods() -> Bool {
  written = section("unique words mood", numbered("w#", 0, 1100))
    + section("rule room", [`{mood}.`, `{mood} {mood}.`])
    + section("rule start", [`{room}`.repeat(1000)])
  is_found_quickly("1,000 rooms for 1,100 moods", written, text => text.count(".") == 1000)
}

fn everyone_gets_a_scene() -> Bool {
  written = nouns(100)
    + characters(100, "noun")
    + section("rule scene", numbered(`{c#}.`, 0, 100))
    + section("rule start", [`{scene}`.repeat(100) + row(`{known c#}`, 0, 100)])
  is_found_quickly("100 scenes for 100 characters", written, text => text.count("w") == 200)
}

fn main() -> u8 {
  results = [
    only_one_word_fits(),
    one_character_in_a_long_story(),
    missing_character_in_a_long_story(),
    many_characters(),
    one_wide_group(),
    deep_rules(),
    runaway_growth(),
    recursion_in_a_long_story(),
    hopeless_recursion_in_a_long_story(),
    capital_after_many_brackets(),
    large_cast("5,000 listed members", 5000, text => :listed(text)),
    large_cast("100,000 words of my own", 100_000, text => :own([OwnForm { text }])),
    each_word_once(1000, allowed: 1s),
    each_word_once(50_000, allowed: 60s),
    deal_words(1000, slots: 1001).starts_with("nothing in 'noun' fits"),
    missing_form_in_a_long_list(),
    many_rooms_for_few_moods(),
    everyone_gets_a_scene(),
  ]

  failed = results.find(false) else return 0
  Log.line("case {failed + 1} gave the wrong result")
  1
}
