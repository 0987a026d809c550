// Saved casts and choices, after the spacing of a grammar's lines has changed.
import json
import phrases { Cast, CastError, Choice, ExpandError, Member, OwnForm, ReplayError }
import random { Rng }
import ./expanding { expansions }

const witch = "[feminine] old witch [singular] | old witches [plural]"
const came = `[singular] The {hero ~self} came.`
const aligned_witch = "[feminine]   old witch   [singular]   |   old witches   [plural]"

fn tale(words: [Str] = [witch], template: Str = came) -> phrases.Grammar {
  phrases.parse("""
    feature number: singular plural
    feature gender: feminine masculine
    words person: number gender
      {words.join("\n  ")}
    character hero: person
    rule start: number
      {template}
    rule rain
      It rained.
    """)
}

fn expand(grammar: phrases.Grammar, name: Str, cast: Cast = Cast()) -> phrases.Expansion {
  var rng = random.new(1)
  grammar.expand(name, edit rng, cast: cast)
}

fn saved_choices() -> List<Choice> {
  json.decode<List<Choice>>(`
    [{"source":"start","line":"[singular] The {hero ~self} came.","features":{"number":"singular"}},
    {"source":"person","character":"hero",
    "line":"[feminine] old witch [singular] | old witches [plural]",
    "features":{"number":"singular","gender":"feminine"}}]
    `)
}

fn saved_cast() -> Cast {
  json.decode<Cast>(`
    {"hero":{
    "word":{"pinned":["old witch","[feminine] old witch [singular] | old witches [plural]"]},
    "values":["singular","feminine"],"status":"known"}}
    `)
}

test "what's saved works before and after the columns are lined up" {
  (word, template) = each<(Text, Str)>(
    (aligned_witch, came),
    (aligned_witch.replace("   ", "\t"), came),
    ("[ feminine ]old witch[singular]|old witches[ plural ]", came),
    (witch, `[singular]    The {hero ~self} came.`),
  )

  changed = tale([word], template)
  fresh = expand(changed, "start")
  expect fresh.choices[0].line == template and fresh.choices[1].line == word

  for grammar in [tale(), changed] {
    expect grammar.replay(saved_choices()).text == "The old witch came."
    expect grammar.replay(fresh.choices) == fresh
    for cast in [saved_cast(), fresh.cast] {
      expect expand(grammar, "rain", cast).text == "It rained."
      again = expand(grammar, "start", cast)
      expect again.text == "The old witch came." and again.cast == cast
      expect tale().replay(again.choices) == again and changed.replay(again.choices) == again
    }
  }

  expect expand(changed, "start", saved_cast()).choices[1].line == word
}

test "lines that differ only in their spacing are one line to a listed member" {
  member = Member { word: :listed("old witch"), values: ["singular"], status: :waiting }
  grammar = tale([witch, aligned_witch])
  cast: Cast = Map.of_pairs([("hero", member)])
  expect expand(grammar, "start", cast).text == "The old witch came."
}

test "an edit to a word, other than lining it up, spoils what used it" {
  edited =
    tale([each(witch.replace("old witch ", "old  witch "), witch.replace("witches", "hags"))])
  refusal = CastError { character: "hero", reason: :no_line }
  expect expand(edited, "rain", saved_cast()) fails ExpandError.bad_cast(refusal)
  expect edited.replay(saved_choices()) fails ReplayError { at: 1, reason: :unknown_line }
}

test "an edit to a template, other than lining it up, spoils what used it" {
  edited = tale(template: each(came.replace("The ", "The  "), came.replace(" ~", "  ~")))
  expect edited.replay(saved_choices()) fails ReplayError { at: 0, reason: :unknown_line }
}

test "spaces beside a bar that's printed tell two lines apart" {
  both = "words start\n  a \\| b\n  a\\|b"
  second_only = phrases.parse("words start\n  a\\|b")
  var texts = Set<Text>()
  for expansion in expansions(both) {
    texts.add(expansion.text)
    if expansion.text == "a | b" {
      expect second_only.replay(expansion.choices) fails ReplayError { at: 0, .. }
    }
  }

  expect texts == Set.of(["a | b", "a|b"])
}

test "every space in a word of my own counts, since it's printed" {
  member = Member {
    word: :own([OwnForm { text: "Al | [Bo]" }]),
    values: ["singular", "masculine"],
    status: :known,
  }

  var choices = expand(tale(), "start", Map.of_pairs([("hero", member)])).choices
  expect tale().replay(choices).text == "The Al | [Bo] came."
  choices[1].line = "Al|[Bo]"
  expect tale().replay(choices) fails ReplayError { at: 1, reason: :changed_character }
}

// A drawn line has this wherever spaces and tabs may be added without making it another line.
const gap = "_"

fn spaced(line: Str, edit rng: Rng) -> Text {
  line.split_text(gap).map(part => part + ["", "", " ", "\t", " \t  "][rng.below(5)]).join("")
}

// All of this is printed. It neither starts nor ends with a space.
fn random_text(edit rng: Rng) -> Text {
  signs = ["a", "é", `\|`, `\[`, `\]`, `\\`, `\t`, `{}`]
  var text = copy signs[rng.below(signs.size)]
  for _ in 0..rng.below(3) {
    text.add(["", " ", "  ", "\t"][rng.below(4)] + signs[rng.below(signs.size)])
  }

  text
}

fn random_tags(edit rng: Rng) -> Text {
  tags = ["", "x", "y", "xy", "x {gap}y", "y {gap}x"][rng.below(6)]
  "{gap}[{gap}{tags}{gap}]{gap}"
}

fn random_line(edit rng: Rng, is_word: Bool) -> Text {
  line = (if rng.chance(0.5) { random_tags(edit rng) } else { "" }) + random_text(edit rng)
  if is_word and rng.chance(0.5) {
    "{line}{gap}[{gap}one{gap}]{gap}|{gap}{random_text(edit rng)}{gap}[many]"
  } else {
    line
  }
}

// Returns another line, which often differs by just one space that matters.
fn edited(line: Str, edit rng: Rng, is_word: Bool) -> Text {
  slips = [(" a", "a"), (` \`, `\`), ("| ", "|"), ("[ ", "["), ("] ", "]"), ("x {gap}y", "xy")]
  (before, after) = slips[rng.below(slips.size)]
  var other = line.replace(before, after)
  while other == line { other = random_line(edit rng, is_word) }
  other
}

fn with_lines(lines: [Text], is_word: Bool) -> phrases.Grammar {
  heading = if is_word { "character hero: it\nwords" } else { "words hero\n  -\nrule" }
  phrases.parse("""
    feature letter: x y xy
    feature count: one many
    {heading} it: letter count
      {lines.join("\n  ")}
    rule start
      \{hero} \{hero}: \{it}
    """)
}

test "what's saved outlasts any change of spacing, and no other edit" (seed: Int) {
  var rng = random.new(seed)
  for _ in 0..20 {
    is_word = rng.chance(0.7)
    line = random_line(edit rng, is_word)
    saved = with_lines([spaced(line, edit rng)], is_word).expand("start", edit rng)

    // The other line is as like it as can be, and is never taken for it.
    other = spaced(edited(line, edit rng, is_word), edit rng)
    var lines: List<Text> = [spaced(line, edit rng), spaced(line, edit rng), other]
    rng.shuffle(edit lines)
    respaced = with_lines(lines, is_word)
    expect respaced.replay(saved.choices) == saved
    again = respaced.expand("start", edit rng, cast: saved.cast)
    expect again.cast == saved.cast and again.characters == saved.characters
    expect again.text.cut(':').0 == saved.text.cut(':').0

    without = with_lines([other], is_word)
    expect without.replay(saved.choices) fails ReplayError { reason: :unknown_line, .. }
    if is_word {
      expect without.expand("it", edit rng, cast: saved.cast) fails :bad_cast(CastError {
        character: "hero",
        reason: :no_line,
      })
    }
  }
}
