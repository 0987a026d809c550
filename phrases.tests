import random

const french = `
  feature number: singular plural
  feature gender: masculine feminine

  words article: number gender
    le [masculine singular] | la [feminine singular] | les [plural]
  words noun: number gender
    [masculine] chat [singular] | chats [plural]
    [feminine] souris
  words adjective: number gender
    gris [masculine] | grise [feminine singular] | grises [feminine plural]
  words verb: number
    dort [singular] | dorment [plural]

  rule subject: number gender
    {article ~self} {noun ~self} {adjective ~self}
  rule sentence
    {subject ~a} {verb ~a}
  `

// Returns the different texts that many seeds give, in order, and checks that each one replays.
fn texts(written: Str, name: Str, tags: [Str] = [], limits: Limits = Limits {}) -> List<Text> {
  grammar = parse(written)
  var found = Set<Text>()
  for seed in 0..200 {
    var rng = random.new(seed)
    expansion = grammar.expand(name, edit rng, tags, limits)
    expect grammar.replay(expansion.choices) == expansion
    found.add(expansion.text)
  }

  found.keys().sorted()
}

// Returns the texts of one template, which may use some declarations.
fn texts_of(declarations: Str, template: Str) -> List<Text> {
  texts("{declarations}\nrule start\n  {template}", "start")
}

test "number and gender are carried into a rule and out of it" {
  expect texts(french, "sentence") == [
    "la souris grise dort",
    "le chat gris dort",
    "les chats gris dorment",
    "les souris grises dorment",
  ]
}

test "the caller can ask for features" {
  expect texts(french, "subject", ["feminine", "plural"]) == ["les souris grises"]
  expect texts(french, "verb", ["singular", "plural"]) == ["dorment", "dort"]
  expect texts(french, "verb", ["feminine"]) fails ExpandError.unknown_tag("feminine")
  expect texts(french, "verb", ["dual"]) fails ExpandError.unknown_tag("dual")
  expect texts(french, "poem") fails ExpandError.unknown_name("poem")
}

test "a link belongs to one use of one template" {
  expect texts_of(french, `{sentence}, {sentence}`).size == 16
}

test "a link on one feature leaves the others free" {
  expect texts_of(french, `{article singular ~a.gender} {adjective plural ~a}`)
    == ["la grises", "le gris"]
}

test "a slot with two links ties them together" {
  expect texts_of(french, `{verb ~a} {verb ~b} {noun feminine ~a ~b}`)
    == ["dorment dorment souris", "dort dort souris"]
}

test "the same numbers give the same expansion" (seed: Int) {
  grammar = parse(french)
  var first = random.new(seed), second = random.new(seed)
  expect grammar.expand("sentence", edit first) == grammar.expand("sentence", edit second)
}

const tools = `
  feature number: singular plural
  words tool: number
    hammer [singular] | hammers [plural]
    scissors [plural]
  words is: number
    is [singular]
  `

test "it backs up when a later word has no suitable form" {
  expect texts_of(tools, `{tool ~a} {is ~a}`) == ["hammer is"]
}

test "it backs up to another template" {
  expect texts_of(tools, "\{is plural}\n  \{tool singular}") == ["hammer"]
}

test "when nothing fits, it names the slot" {
  template = `{tool plural ~a} {is ~a}`
  expect texts_of(tools, template) fails ExpandError.nothing_fits(DeadEnd {
    source: "is",
    template,
  })
}

const nested = `
  rule nest
    x
    ({nest})
  rule endless
    {endless}!
  `

test "a rule can use itself as far as max_depth" {
  expect texts(nested, "nest", limits: Limits { max_depth: 2 }) == ["((x))", "(x)", "x"]
  expect texts(nested, "endless") fails ExpandError.too_deep
}

test "it gives up after max_steps" {
  grammar = "rule pair\n  \{one}\{one}\nwords one\n  1"
  expect texts(grammar, "pair", limits: Limits { max_steps: 3 }) == ["11"]
  expect texts(grammar, "pair", limits: Limits { max_steps: 2 }) fails ExpandError.too_many_steps
}

const court = `
  feature gender: feminine masculine neuter
  feature case: subject object

  words person: gender
    queen [feminine]
    king [masculine]
    ghost [neuter]
  words pronoun: gender case
    [feminine] she [subject] | her [object]
    [masculine] he [subject] | him [object]
  words anyone: gender
    Sam [feminine masculine]
  words impossible: gender
    never [neuter]

  character hero: person
  character rival: person
  character guest: anyone
  character someone: pronoun except case

  rule the_hero
    a {new hero}
    the {known hero}
  `

test "a later pronoun fits an earlier noun" {
  expect texts_of(court, `{hero}: {pronoun subject ~hero}`) == ["king: he", "queen: she"]
}

test "a character is the same word in every rule, and is only new once" {
  expect texts_of(court, `{the_hero}, {the_hero}`)
    == ["a ghost, the ghost", "a king, the king", "a queen, the queen"]
}

test "a feature that a character's word leaves open is settled once" {
  expect texts_of(court, `{guest} {pronoun subject ~guest} {pronoun object ~guest}`)
    == ["Sam he him", "Sam she her"]
}

test "only a character's excepted features can vary" {
  expect texts_of(court, `{someone subject} {someone object}`) == ["he him", "she her"]
  expect texts_of(court, `{guest feminine} {guest masculine}`) fails ExpandError.nothing_fits(_)
}

test "two characters from one list are different words" {
  expect texts_of(court, `{hero feminine} {rival}`) == ["queen ghost", "queen king"]
  expect texts_of(court, `{hero} {rival feminine masculine} {hero feminine}`)
    == ["queen king queen"]
}

test "a slot can't agree with a character who hasn't appeared" {
  expect texts_of(court, `{pronoun ~hero} {hero}`) fails ExpandError.nothing_fits(_)
  expect texts_of(court, `{pronoun subject ~a} {hero ~a}`) == ["he king", "she queen"]
}

test "an abandoned attempt leaves no character behind" (seed: Int) {
  grammar = parse(
    court + `

      rule opening
        {rival} {hero feminine} {impossible ~hero}
        Once,
      rule start
        {opening} {the_hero} {hero masculine}
      `
  )

  var rng = random.new(seed)
  expansion = grammar.expand("start", edit rng)
  expect expansion.text == "Once, a king king"
  expect expansion.characters.keys() == ["hero"]
  hero = expansion.characters["hero"]
  expect hero.word == "king" and hero.features["gender"] == "masculine" and hero.introduced_at == 3
}
