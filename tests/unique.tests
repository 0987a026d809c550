// Unique word lists, as a caller uses them.
import json
import phrases { Cast, Choice, DeadEnd, Member, OwnForm, ReplayError }
import random
import ./expanding { texts }
import ./grammar_text { numbered, section }
import ./samples { village }

const moor = `
  feature number: singular plural
  unique words mood
    grim
    cold
    dark
  unique words beast: number
    wolf [singular] | wolves [plural]
    crow [singular] | crows [plural]
  words sky
    dark
    clear
  rule night
    {Mood} and {mood}
  rule scene
    {night}, so {mood}
  rule gloom
    {night}, {night}
  rule hunt
    a {beast singular} among {beast plural}
  rule weather
    {mood} {sky} {sky}
  `

const nights: List<Text> = [
  "Cold and dark",
  "Cold and grim",
  "Dark and cold",
  "Dark and grim",
  "Grim and cold",
  "Grim and dark",
]

test "two slots never get the same word of a unique list" { expect texts(moor, "night") == nights }

test "a unique list counts its words across templates" {
  expect texts(moor, "scene") == [
    "Cold and dark, so grim",
    "Cold and grim, so dark",
    "Dark and cold, so grim",
    "Dark and grim, so cold",
    "Grim and cold, so dark",
    "Grim and dark, so cold",
  ]
}

test "each call starts with all of a unique list's words" {
  grammar = phrases.parse(moor)
  var rng = random.new(1), cast = Cast()
  for _ in 0..100 {
    scene = grammar.expand("scene", edit rng, cast: cast)
    expect ["grim", "cold", "dark"].all(mood => scene.text.lower_ascii().contains(mood))
    cast = scene.cast
  }
}

test "nothing fits a text that wants more words than its list has" (seed: Int) {
  var rng = random.new(seed)
  expect phrases.parse(moor).expand("gloom", edit rng) fails :nothing_fits(DeadEnd {
    source: "mood",
    template: `{Mood} and {mood}`,
  })
}

test "a word goes by its first form" {
  expect texts(moor, "hunt") == ["a crow among wolves", "a wolf among crows"]
  with_kin = moor.replace("words sky", "  wolf [singular] | wolfkin [plural]\nwords sky")
  expect texts(with_kin, "hunt")
    == ["a crow among wolfkin", "a crow among wolves", "a wolf among crows"]
}

test "two words with different first forms may be printed alike" {
  expect texts(village, "crowd") == ["people and people"]
}

test "each unique list counts by itself" {
  plain = texts(moor, "weather")
  expect plain.size == 12 and plain.has("dark dark dark")
  both = texts(moor.replace("words sky", "unique words sky"), "weather")
  expect both.size == 6 and both.has("dark dark clear")
}

test "a repeated line is likelier, and still one word" {
  written = moor.replace("  grim\n", "  grim\n".repeat(3))
  expect texts(written, "night") == nights
  grammar = phrases.parse(written)
  var rng = random.new(1)
  drawn = List.filled_by(3000, _ => grammar.expand("night", edit rng).text)
  expect 1650 <= drawn.count(text => text.starts_with("Grim")) <= 1950
}

test "a feature or a rule that's marked unique is refused at its line" {
  (heading, line) = each(("feature number", 1), ("rule night", 12))
  expect phrases.parse(moor.replace(heading, "unique {heading}")) fails phrases.GrammarError {
    line,
    message: "expected 'words' after 'unique', since only a word list can be unique",
  }
}

test "a list that's named unique is like any other" {
  expect texts(moor.replace("sky", "unique"), "weather") == texts(moor, "weather")
}

// Adds two characters, and a rule named "start".
fn tale(templates: [Text]) -> Text {
  "{moor}\ncharacter hero: beast\ncharacter foe: beast" + section("rule start", templates)
}

test "an abandoned attempt uses up no word" {
  expect texts(tale([`{gloom}`, `{scene}`])) == texts(moor, "scene")
}

test "an earlier slot gives up the only word that a later one can have" {
  written = tale([`{hunt}`]).replace(" | crows [plural]", "")
  expect texts(written) == ["a crow among wolves"]
}

test "a character can be mentioned again, and no other slot gets its word" {
  expect texts(tale([`{hero singular} {beast plural} {hero}`]))
    == ["crow wolves crow", "wolf crows wolf"]
  expect texts(tale([`{beast plural} {hero singular} {hero}`]))
    == ["crows wolf wolf", "wolves crow crow"]
}

test "a template that mentions a character again is tried where one that wants a word failed" {
  written = tale([`{hero singular} {again} {beast plural}`]) + "\nrule again\n  \{beast}\n  \{hero}"
  expect texts(written) == ["crow crow wolves", "wolf wolf crows"]
}

test "the furthest slot that has no word left is the one that's named" (seed: Int) {
  written = tale([`{scene} {more}`]) + "\nrule more\n  \{mood}\n  \{sky} \{mood}"
  var rng = random.new(seed)
  expect phrases.parse(written).expand("start", edit rng) fails :nothing_fits(DeadEnd {
    source: "mood",
    template: `{sky} {mood}`,
  })
}

// A test that calls this runs with each kind of member.
fn wolves(characters: [Str]) -> Cast {
  member = Member {
    word: each<phrases.Word>(:listed("wolf"), :own([OwnForm { text: "wolf" }])),
    values: ["singular"],
    status: each(phrases.Status.all),
  }

  Map.of(characters, character => (copy character, copy member))
}

test "no other slot gets the word of a member that the text mentions" {
  written = tale([`{hero} {beast plural} {hero}`, `{beast plural} {hero}`])
  expect texts(written, cast: wolves(["hero"])) == ["crows wolf", "wolf crows wolf"]
}

test "a member that isn't mentioned uses up no word" {
  expect texts(tale([`{hunt}`]), cast: wolves(["hero"])) == texts(moor, "hunt")
}

test "members may still share a word" {
  written = tale([`{hero} {foe} {beast plural} {foe}`])
  expect texts(written, cast: wolves(["hero", "foe"])) == ["wolf wolf crows wolf"]
}

test "a replay refuses a word that's chosen twice" {
  choices = json.decode<List<Choice>>(`
    [{"source":"night","line":"{Mood} and {mood}","features":{}},
    {"source":"mood","line":"grim","features":{}},
    {"source":"mood","line":"grim","features":{}}]
    `)

  expect phrases.parse(moor).replay(choices) fails ReplayError { at: 2, reason: :chosen_twice }
  expect "{ReplayError { at: 2, reason: :chosen_twice }}"
    == "choice 2 is a word that was already chosen from its unique list"
  lax = phrases.parse(moor.replace("unique words mood", "words mood"))
  expect lax.replay(choices).text == "Grim and grim"
}

// A choice for a slot such as {beast} or {hero}.
fn one_beast(slot: Str, line: Str) -> Choice {
  Choice {
    source: "beast",
    character: if slot == "beast" { none } else { copy slot },
    line,
    features: Map.of_pairs([("number", "singular")]),
  }
}

test "a replay refuses a repeated first form, whichever lines and characters have it" {
  wolf = "wolf [singular] | wolves [plural]"
  kin = "wolf [singular] | wolfkin [plural]"
  (first, second) = (each("beast", "hero"), each("beast", "foe"))
  template = "\{{first}} \{mood} \{{second}}"
  grammar = phrases.parse(tale([template]).replace(wolf, "{wolf}\n  {kin}"))
  choices = [
    Choice { source: "start", line: template },
    one_beast(first, wolf),
    Choice { source: "mood", line: "grim" },
    one_beast(second, each(wolf, kin)),
  ]

  expect grammar.replay(choices) fails ReplayError { at: 3, reason: :chosen_twice }
}

test "1,000 slots get each of 1,000 words, within the default limits" {
  words = numbered("w#", 0, 1000)
  written = section("unique words word", words) + section("rule start", [`{word} `.repeat(1000)])
  grammar = phrases.parse(written)
  var rng = random.new(each(0..5))
  text = grammar.expand("start", edit rng).text
  expect text.words().map(word => copy word).sorted() == words.sorted()
}
