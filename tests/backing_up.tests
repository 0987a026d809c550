// Which texts come out when a first try fails: all that fit, with nothing left of the tries that
// were abandoned. The grammars are tiny, so steps never matter here. effort.tests counts those, and
// scarcity.tests has texts that are hard to find.
import phrases { parse }
import random
import ./expanding { texts, texts_of }
import ./grammar_text { section }
import ./samples { court, tools }

test "it backs up when a later word has no suitable form" {
  expect texts_of(tools, `{tool ~a} {is ~a}`) == ["hammer is"]
}

test "it backs up to another template" {
  expect texts_of(tools, "\{is plural}\n  \{tool singular}") == ["hammer"]
}

test "a word isn't given up because another that shares some of its values failed" {
  letters = `
    feature letter: a b c
    words pair: letter
      ab [a b]
      ac [a c]
    words single: letter
      c [c]
    `

  expect texts_of(letters, `{pair ~x} {single ~x}`) == ["ac c"]
}

test "an abandoned attempt leaves no character behind" (seed: Int) {
  grammar = parse(
    court + `

      rule opening
        {rival} {hero feminine} {impossible ~hero}
        Once,
      rule start
        {opening} {the_hero} {hero masculine}
      `
  )

  var rng = random.new(seed)
  expansion = grammar.expand("start", edit rng)
  expect expansion.text == "Once, a king king"
  expect expansion.characters.keys() == ["hero"]
  hero = expansion.characters["hero"]
  expect hero.word == "king" and hero.features["gender"] == "masculine" and hero.introduced_at == 3
}

test "a character gives up its word to one that needs it, for another with the same tags" {
  twins = `
    feature gender: feminine masculine
    words twin: gender
      Ann [feminine]
      Sam [feminine]
      Sam [masculine]
    character first: twin
    character second: twin
    `

  expect texts_of(twins, `{first feminine} {second masculine}`) == ["Ann Sam"]
}

test "a character gets another word if a later mention needs a form that its word lacks" {
  kit = "{tools}\ncharacter gift: tool except number"
  expect texts_of(kit, `{gift plural} {gift singular}`) == ["hammers hammer"]
}

test "it backs up through a character that has no other word, to the one that took it" {
  cast = `
    feature gender: feminine masculine
    words name: gender
      Ann [feminine]
      Bea [feminine]
      Bea [masculine]
      Cy [feminine]
    character first: name
    character second: name
    rule other
      {second masculine}
    `

  expect texts_of(cast, `{first} {other}`) == ["Ann Bea", "Cy Bea"]
}

test "it backs up past a rule that can't introduce a missing character, to one that can" {
  rules = "{court}\nrule maybe\n  \{}\n  \{hero neuter}, \{}\nrule again\n  \{known hero}"
  expect texts_of(rules, `{maybe}{again}`) == ["ghost, ghost"]
}

test "it backs up to a rule that could only introduce a character through other rules" {
  rules = "{court}\nrule outer\n  \{}\n  \{inner}\nrule inner\n  \{the_hero}, \{}"
  expect texts_of(rules, `{outer}{known hero neuter}`) == ["a ghost, ghost"]
}

test "a slot that failed beside another is still tried without it" {
  rules = `
    rule lady: gender
      {person feminine ~self}
    rule greeting
      {new hero feminine}
    `

  (spoiled, sound) = each(
    (`{hero} {greeting}`, `{greeting}`),
    (`{lady ~a} {impossible ~a}`, `{lady ~a}{nothing ~a}`),
    (`{impossible ~a} {lady ~a}`, `{nothing ~a}{lady ~a}`),
  )

  declarations = "{court}\n{rules}\nwords nothing: gender\n  \{}"
  expect texts_of(declarations, "{spoiled}\n  {sound}") == ["queen"]
}

test "a slot that lacked a character is still tried after one that introduces it" {
  rules = "{court}\nrule again\n  \{known hero}"
  expect texts_of(rules, "\{again}\n  \{hero neuter} \{again}") == ["ghost ghost"]
}

// Each of these has just one text, and a failure on the way to it that says less than it seems to.
// The random grammars of exhaustive.tests seldom have such a one.
test "a failure doesn't rule out more than was at fault" {
  (rules, text) = each(
    // The plain form only failed in a slot that's linked.
    (
      section("rule opening", [`{}`, `{hero plain} {foe plain} {}`])
        + section("rule start", [`{opening}{hero ~a} {mine ~a} {known foe}`]),
      "Al Bo Al's mine Bo",
    ),
    // Another word may have more forms than the one that a later mention tried.
    (section("rule start", [`{hero plain} {hero ~a} {mine ~a}`]), "Al Al's mine"),
    // Only the first template wants three words.
    (
      section("rule maybe", [`{}`, `{beast}`])
        + section("rule one", [`{beast}`])
        + section("rule pack", [`{one}{one}{one}`, `{one}`])
        + section("rule start", [`{maybe}{maybe}{pack} {beast plural}`]),
      "wolf crows",
    ),
    // Only a singular beast leads to a shortage.
    (
      section("rule prey: number", [`[singular] {beast}{beast}`, `[plural] fly`])
        + section("rule start", [`{beast ~a} {prey ~a}`]),
      "crows fly",
    ),
  )

  written = "feature case: plain possessive\nfeature number: singular plural"
    + section("words name: case", ["Al [plain] | Al's [possessive]", "Bo [plain]"])
    + section("words mine: case", ["mine [possessive]"])
    + section("unique words beast: number", ["wolf [singular]", "crows [plural]"])
    + "character hero: name except case\ncharacter foe: name except case"
  expect texts(written + rules) == [text]
}
