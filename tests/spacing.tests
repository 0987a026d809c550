// Saved casts and choices, after the spacing of a grammar's lines has changed.
import json
import phrases { Cast, CastError, Choice, ExpandError, Member, OwnForm, ReplayError }
import random

const witch = "[feminine] old witch [singular] | old witches [plural]"
const came = `[singular] The {hero ~self} came.`
const aligned_witch = "[feminine]   old witch   [singular]   |   old witches   [plural]"

fn tale(words: [Str] = [witch], template: Str = came) -> phrases.Grammar {
  phrases.parse("""
    feature number: singular plural
    feature gender: feminine masculine
    words person: number gender
      {words.join("\n  ")}
    character hero: person
    rule start: number
      {template}
    rule rain
      It rained.
    """)
}

fn expand(grammar: phrases.Grammar, name: Str, cast: Cast = Cast()) -> phrases.Expansion {
  var rng = random.new(1)
  grammar.expand(name, edit rng, cast: cast)
}

fn saved_choices() -> List<Choice> {
  json.decode<List<Choice>>(`
    [{"source":"start","line":"[singular] The {hero ~self} came.","features":{"number":"singular"}},
    {"source":"person","character":"hero",
    "line":"[feminine] old witch [singular] | old witches [plural]",
    "features":{"number":"singular","gender":"feminine"}}]
    `)
}

fn saved_cast() -> Cast {
  json.decode<Cast>(`
    {"hero":{
    "word":{"pinned":["old witch","[feminine] old witch [singular] | old witches [plural]"]},
    "values":["singular","feminine"],"status":"known"}}
    `)
}

test "what's saved works before and after the columns are lined up" {
  (word, template) = each<(Text, Str)>(
    (aligned_witch, came),
    (aligned_witch.replace("   ", "\t"), came),
    ("[ feminine ]old witch[singular]|old witches[ plural ]", came),
    (witch, `[singular]    The {hero ~self} came.`),
  )

  changed = tale([word], template)
  fresh = expand(changed, "start")
  expect fresh.choices[0].line == template and fresh.choices[1].line == word

  for grammar in [tale(), changed] {
    expect grammar.replay(saved_choices()).text == "The old witch came."
    expect grammar.replay(fresh.choices) == fresh
    for cast in [saved_cast(), fresh.cast] {
      expect expand(grammar, "rain", cast).text == "It rained."
      again = expand(grammar, "start", cast)
      expect again.text == "The old witch came." and again.cast == cast
      expect tale().replay(again.choices) == again and changed.replay(again.choices) == again
    }
  }

  expect expand(changed, "start", saved_cast()).choices[1].line == word
}

test "lines that differ only in their spacing are one line to a listed member" {
  member = Member { word: :listed("old witch"), values: ["singular"], status: :waiting }
  grammar = tale([witch, aligned_witch])
  cast: Cast = Map.of_pairs([("hero", member)])
  expect expand(grammar, "start", cast).text == "The old witch came."
}

test "any other edit to a word spoils what used it" {
  edited =
    tale([each(witch.replace("old witch ", "old  witch "), witch.replace("witches", "hags"))])
  refusal = CastError { character: "hero", reason: :no_line }
  expect expand(edited, "rain", saved_cast()) fails ExpandError.bad_cast(refusal)
  expect edited.replay(saved_choices()) fails ReplayError { at: 1, reason: :unknown_line }
}

test "so does any other edit to a template" {
  edited = tale(template: each(came.replace("The ", "The  "), came.replace(" ~", "  ~")))
  expect edited.replay(saved_choices()) fails ReplayError { at: 0, reason: :unknown_line }
}

test "spaces beside a bar that's printed tell two lines apart" {
  both = phrases.parse("words start\n  a \\| b\n  a\\|b")
  second_only = phrases.parse("words start\n  a\\|b")
  var texts = Set<Text>()
  for seed in 0..100 {
    var rng = random.new(seed)
    expansion = both.expand("start", edit rng)
    texts.add(expansion.text)
    expect both.replay(expansion.choices) == expansion
    if expansion.text == "a | b" {
      expect second_only.replay(expansion.choices) fails ReplayError { at: 0, .. }
    }
  }

  expect texts == Set.of(["a | b", "a|b"])
}

test "every space in a word of my own counts, since it's printed" {
  member = Member {
    word: :own([OwnForm { text: "Al | [Bo]" }]),
    values: ["singular", "masculine"],
    status: :known,
  }

  var choices = expand(tale(), "start", Map.of_pairs([("hero", member)])).choices
  expect tale().replay(choices).text == "The Al | [Bo] came."
  choices[1].line = "Al|[Bo]"
  expect tale().replay(choices) fails ReplayError { at: 1, reason: :changed_character }
}
