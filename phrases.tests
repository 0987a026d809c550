// The package's calls on small grammars: agreement, limits, characters, capitals and escaping.
// Other subjects have their own files in tests/, which AGENTS.md lists.
import json
import random
import ./tests/expanding { outcomes, texts, texts_of }
import ./tests/samples { court, tools, village }

const french = `
  feature number: singular plural
  feature gender: masculine feminine

  words article: number gender
    le [masculine singular] | la [feminine singular] | les [plural]
  words noun: number gender
    [masculine] chat [singular] | chats [plural]
    [feminine] souris
  words adjective: number gender
    gris [masculine] | grise [feminine singular] | grises [feminine plural]
  words verb: number
    dort [singular] | dorment [plural]

  rule subject: number gender
    {article ~self} {noun ~self} {adjective ~self}
  rule sentence
    {subject ~a} {verb ~a}
  `

test "number and gender are carried into a rule and out of it" {
  expect texts(french, "sentence") == [
    "la souris grise dort",
    "le chat gris dort",
    "les chats gris dorment",
    "les souris grises dorment",
  ]
}

test "the caller can ask for features" {
  expect texts(french, "subject", ["feminine", "plural"]) == ["les souris grises"]
  expect texts(french, "verb", ["singular", "plural"]) == ["dorment", "dort"]
  expect texts(french, "verb", ["feminine"]) fails ExpandError.unknown_tag("feminine")
  expect texts(french, "verb", ["dual"]) fails ExpandError.unknown_tag("dual")
  expect texts(french, "poem") fails ExpandError.unknown_name("poem")
}

test "a request that can't be met says why" {
  (name, tags, message) = each<(Str, List<Str>, Str)>(
    ("hero", [], "there's no rule or word list named 'hero'"),
    ("rain", ["plural"], "'plural' isn't a value of any feature of what was asked for"),
    ("pet", ["plural"], "nothing in 'pet' fits"),
  )

  expect outcomes(village, name, tags).all(outcome => outcome == message)
}

test "a link belongs to one use of one template" {
  expect texts_of(french, `{sentence}, {sentence}`).size == 16
}

test "a link on one feature leaves the others free" {
  expect texts_of(french, `{article singular ~a.gender} {adjective plural ~a}`)
    == ["la grises", "le gris"]
}

test "a slot with two links ties them together" {
  expect texts_of(french, `{verb ~a} {verb ~b} {noun feminine ~a ~b}`)
    == ["dorment dorment souris", "dort dort souris"]
}

test "the same numbers give the same expansion" (seed: Int) {
  grammar = parse(french)
  var first = random.new(seed), second = random.new(seed)
  expect grammar.expand("sentence", edit first) == grammar.expand("sentence", edit second)
}

test "it gives up after max_steps" {
  grammar = "rule pair\n  \{one}\{one}\nwords one\n  1"
  expect texts(grammar, "pair", limits: Limits { max_steps: 3 }) == ["11"]
  expect texts(grammar, "pair", limits: Limits { max_steps: 2 }) fails ExpandError.too_many_steps
}

test "a max_depth of 0 allows a word, or a template with no slots" {
  (name, expected) =
    each(("pet", "cat"), ("rain", "It rained."), ("meet", "nothing fits within max_depth"))

  limits = Limits { max_depth: 0 }
  expect outcomes(village, name, limits: limits).all(outcome => outcome == expected)
}

test "a template with no slots takes one step" {
  (max_steps, expected) = each((0, "no expansion was found within max_steps"), (1, "It rained."))
  limits = Limits { max_steps }
  expect outcomes(village, "rain", limits: limits).all(outcome => outcome == expected)
}

test "the limits are as README.md gives them, unless the caller says otherwise" {
  expect Limits {} == Limits { max_depth: 32, max_steps: 1_000_000 }
}

test "a later pronoun fits an earlier noun" {
  expect texts_of(court, `{hero}: {pronoun subject ~hero}`) == ["king: he", "queen: she"]
}

test "a link that only looks like one to a character is refused" {
  template = `{Hero}: {pronoun subject ~Hero} came, {pronoun subject ~Hero} saw`
  expect texts_of(court, template) fails GrammarError { .. }
}

test "links that are named after a slot or their rule agree with it, or else are refused" {
  (lead, name) = each(
    (`{hero}`, "hero"),
    (`{new Hero}`, "hero"),
    (`{the_hero}`, "hero"),
    (`{person}`, "person"),
    (`{Person}`, "person"),
    (`{person ~self}`, "self"),
  )

  link = each(copy name, name[..1].upper_ascii() + name[1..]) + each("", ".gender")
  pronouns = " \{pronoun subject ~{link}}".repeat(each(1..=3))
  found = texts("{court}\nrule start: gender\n  {lead}{pronouns}") catch GrammarError(e) {
    expect e.message.contains("'~{link.cut('.').0}'")
    return
  }

  expect found.all(text => text.lower_ascii().contains("queen") == text.ends_with(" she"))
}

test "a group can share its name with a slot that's in it, or with a list that isn't used" {
  template = each(
    `{person ~person}: {pronoun subject ~person}`,
    `{hero ~Hero}: {pronoun subject ~Hero}`,
    `{hero ~person}: {pronoun subject ~person}`,
    `{person ~anyone}: {pronoun subject ~anyone}`,
    `{person ~A}: {pronoun subject ~A}`,
  )

  expect texts_of(court, template) == ["king: he", "queen: she"]
}

const royals = `
  feature gender: feminine masculine
  words royal: gender
    queen [feminine]
    king [masculine]
  words p: gender
    she [feminine] | he [masculine]
  words their: gender
    her [feminine] | his [masculine]
  words elf: gender
    Arwen [feminine]
  character hero: royal
  character foe: royal
  `

test "a group that's one slip from a character's name, or from self, is refused" {
  group = each("heor", "Heor", "her", "hero2", "hera", "slef")
  meant = if group == "slef" { "self" } else { "hero" }
  template = "\{hero} \{p ~{group}}" + each(" \{their ~{group}}", "")
  _ = parse("rule start\n  {template}\n{royals}") catch e {
    expect e.line == 2 and e.message.contains("'~{group}'") and e.message.contains("'{meant}'")
    return
  }

  panic("it was accepted")
}

test "a group that's two slips from a character's name, or only near a short one, is accepted" {
  group = each("a", "fo", "hoer")
  expect texts_of(royals, "\{hero} \{p ~{group}} \{their ~{group}}").size == 4
}

test "a group that's one slip off is accepted if it has the character, or a slot of its own name" {
  expect texts_of(royals, `{hero ~heor} {p ~heor}`) == ["king he", "queen she"]
  expect texts_of(royals, `{elf ~elf} {p ~elf}`) == ["Arwen she"]
  expect texts_of(royals, `{Elf ~Elf} {p ~Elf}`) == ["Arwen she"]
  expect texts_of(royals, `{foe ~heor} {p ~heor}`) fails GrammarError { .. }
}

test "a group that's one slip from two characters is refused unless both have the link" {
  two = "{royals}\ncharacter twin1: royal\ncharacter twin2: elf"
  linked = each("twin1", "twin2")
  expect texts_of(two, "\{{linked} ~twin} \{p ~twin}") fails GrammarError { .. }
  expect texts_of(two, `{twin1 ~twin} {twin2 ~twin} {p ~twin}`) == ["queen Arwen she"]
}

test "a character is the same word in every rule, and is only new once" {
  expect texts_of(court, `{the_hero}, {the_hero}`)
    == ["a ghost, the ghost", "a king, the king", "a queen, the queen"]
}

test "a feature that a character's word leaves open is settled once" {
  expect texts_of(court, `{guest} {pronoun subject ~guest} {pronoun object ~guest}`)
    == ["Sam he him", "Sam she her"]
}

test "a feature that nothing settles gets each possible value about as often" {
  grammar = parse("{court}\nrule start\n  \{guest}")
  var rng = random.new(1), counts = Map<Text, Int>()
  for _ in 0..2000 {
    counts.increment(grammar.expand("start", edit rng).characters["guest"].features["gender"])
  }

  expect counts.keys().sorted() == ["feminine", "masculine"]
  expect counts.all((_, count) => 900 < count < 1100)
}

test "only a character's excepted features can vary" {
  expect texts_of(court, `{someone subject} {someone object}`) == ["he him", "she her"]
  expect texts_of(court, `{guest feminine} {guest masculine}`) fails ExpandError.nothing_fits(_)
}

test "two characters from one list are different words" {
  expect texts_of(court, `{hero feminine} {rival}`) == ["queen ghost", "queen king"]
  expect texts_of(court, `{hero} {rival feminine masculine} {hero feminine}`)
    == ["queen king queen"]
}

test "characters from different lists may have the same word" {
  roses = `
    words girl
      Rose
    words ship
      Rose
    character captain: girl
    character vessel: ship
    `

  expect texts_of(roses, `{captain} of the {vessel}`) == ["Rose of the Rose"]
}

test "a character's word is its first form, whichever form is printed" {
  grammar = parse("{tools}\ncharacter gift: tool\nrule start\n  \{Gift plural}")
  var rng = random.new(1)
  expansions = List.filled_by(50, _ => grammar.expand("start", edit rng))
  expect Set.of(expansions.map(each => "{each.text}: {each.characters["gift"].word}"))
    == Set.of(["Hammers: hammer", "Scissors: scissors"])
}

test "a slot can't agree with a character who hasn't appeared" {
  expect texts_of(court, `{pronoun ~hero} {hero}`) fails ExpandError.nothing_fits(_)
  expect texts_of(court, `{pronoun subject ~a} {hero ~a}`) == ["he king", "she queen"]
}

test "a capital in a slot capitalizes the first word that fills it" {
  (word, capitalized) = each(
    ("old king", "Old king"),
    ("été", "Été"),
    ("«¿qué?»", "«¿Qué?»"),
    ("ǆep", "ǅep"),
    ("3rd", "3rd"),
    ("½ cup", "½ Cup"),
    ("&quot;hi", "&Quot;hi"),
    ("...", "..."),
    ("", ""),
  )

  declarations = "words écho\n  \{}{word}\nrule outer\n  \{écho}"
  expect texts_of(declarations, `a {Écho} b {Outer} c {écho}`)
    == ["a {capitalized} b {capitalized} c {word}"]
}

fn with_capital(text: Str) -> Text {
  var rng = random.new(1)
  parse("words word\n  {escape(text)}\nrule start\n  \{Word}").expand("start", edit rng).text
}

test with_capital {
  "<color=red>witch</color>" => "<color=red>Witch</color>"
  `[b]"<i>élan</i>"[/b]`     => `[b]"<i>Élan</i>"[/b]`
  "<size=20>3 witches"       => "<size=20>3 witches"
  "<br>"                     => "<br>"
  "<witch"                   => "<Witch"
  "<[b]witch"                => "<[b]Witch"
}

test "a capital passes over a tag just if all of it is within the slot's text" {
  declarations = `
    words hue
      red
    rule name
      <color={hue}>witch</color>
    rule opened
      <{hue}
    `

  expect texts_of(declarations, `{Name}`) == ["<color=red>Witch</color>"]
  expect texts_of(declarations, `<{Hue}>`) == ["<Red>"]
  expect texts_of(declarations, `{Opened}>`) == ["<Red>"]
}

test "choices that were saved with a capital in a tag replay with it after the tag" {
  grammar = parse("words name\n  <b>witch</b>\nrule start\n  \{Name}")
  saved = `[{"source":"start","line":"{Name}"},{"source":"name","line":"<b>witch</b>"}]`
  expect grammar.replay(json.decode<List<Choice>>(saved)).text == "<b>Witch</b>"
}

test "a capital doesn't change a character" {
  expect texts_of(court, `{new Hero feminine}! {The_hero}? {hero}.`) == ["Queen! The queen? queen."]
}

fn expect_to_survive_escaping(text: Str) {
  escaped = escape(text)
  grammar =
    parse("words word\n  {escaped}\n  {escaped} []\nrule start\n  {escaped}\{word}{escaped}")
  var rng = random.new(1)
  for _ in 0..4 {
    expect grammar.expand("start", edit rng).text == text.repeat(3)
  }
}

test "escaped text comes out as it went in" (text: Text) { expect_to_survive_escaping(text) }

test "each escaped pair of awkward characters comes out as it went in" {
  awkward = " \t\r\n\u{b}\u{c}\u{feff}/\\\{}[]|n".char_list()
  for first in awkward {
    for second in awkward { expect_to_survive_escaping("{first}{second}") }
  }
}

test "choices can be saved as JSON, and replayed after the grammar is read again" (seed: Int) {
  var rng = random.new(seed)
  written = "{court}\nrule start\n  \{The_hero} hid. \{Pronoun subject ~hero} saw \{rival}."
  expansion = parse(written).expand("start", edit rng)
  saved = json.encode(expansion.choices)
  expect parse(written).replay(json.decode<List<Choice>>(saved)) == expansion
}

test "a remark on a heading is a comment, and one on a word is printed" (seed: Int) {
  remark = each("", " // beasts")
  grammar = parse(
    "feature number: singular plural // how many\nwords start: number{remark}\n  sheep // rare"
  )

  var rng = random.new(seed)
  expansion = grammar.expand("start", edit rng)
  expect expansion.text == "sheep // rare"
  expect expansion.choices[0].features["number"] is "singular" | "plural"
}
