import ./casting { CastError }
import ./reader

const shop = `
  feature number: singular plural

  words noun: number
    cat [singular] | cats [plural]
    scissors [plural]
    cat [singular] | kittens [plural]
  words verb: number
    costs [singular] | cost [plural]

  rule subject: number
    the {noun ~self}
  rule price
    {subject ~a} {verb ~a} ten {noun plural}.
  `

fn with_number(source: Str, line: Str, number: Str) -> Choice {
  Choice { source, line, features: Map.of_pairs([("number", copy number)]) }
}

fn cat(number: Str) -> Choice {
  with_number("noun", "cat [singular] | cats [plural]", number)
}

fn cost(number: Str) -> Choice {
  with_number("verb", "costs [singular] | cost [plural]", number)
}

fn recorded() -> List<Choice> {
  [
    Choice { source: "price", line: `{subject ~a} {verb ~a} ten {noun plural}.` },
    with_number("subject", `the {noun ~self}`, "singular"),
    cat("singular"),
    cost("singular"),
    cat("plural"),
  ]
}

test "choices are turned into text" {
  expansion = replay(reader.read_grammar(shop), recorded())
  expect expansion.text == "the cat costs ten cats." and expansion.choices == recorded()
}

test "choices mean the same after words are added" {
  grown = reader.read_grammar(shop.replace("words noun: number", "words noun: number\n  dog"))
  expect replay(grown, recorded()).text == "the cat costs ten cats."
}

test "too few or too many choices are refused" {
  model = reader.read_grammar(shop)
  at = each(0..5)
  expect replay(model, recorded()[..at]) fails ReplayError { at, reason: :missing }
  expect replay(model, recorded() + [cat("plural")]) fails ReplayError { at: 5, reason: :left_over }
}

// Returns why the recorded choices are refused once one of them has been replaced.
fn refusal(at: Int, choice: Choice) -> Reason? {
  var choices = recorded()
  choices[at] = choice
  _ = replay(reader.read_grammar(shop) catch e { panic("{e}") }, choices) catch e {
    return if e.at == at { e.reason } else { panic("{e}") }
  }

  none
}

test refusal {
  4, with_number("noun", "scissors [plural]", "plural") => none
  0, Choice { source: "cost", line: "" }                => :unknown_line
  2, cost("singular")                                   => :wrong_source
  2, with_number("noun", "dog", "singular")             => :unknown_line
  2, cat("dual")                                        => :bad_features
  2, Choice { source: "noun", line: "scissors [plural]" } => :bad_features
  0, with_number("price", recorded()[0].line, "plural") => :bad_features
  2, with_number("noun", "scissors [plural]", "singular") => :no_form
  4, cat("singular")                                    => :against_tags
  2, cat("plural")                                      => :disagrees
  3, cost("plural")                                     => :disagrees
}

// Replays one template, with a noun for each of its slots.
fn with_characters(template: Str, choices: [Choice]) -> Text {
  with_cast(none, template, choices).text
}

fn with_cast(take cast: Cast?, template: Str, choices: [Choice]) -> Expansion {
  model = reader.read_grammar(
    "{shop}\ncharacter pet: noun\ncharacter prey: noun\nrule tale\n  {template}"
  )
  replay(model, [Choice { source: "tale", line: template, cast }] + choices)
}

fn mention(name: Str, choice: Choice) -> Choice { Choice { ..choice, character: name } }

test "choices that break a character's rules are refused" {
  pet = mention("pet", cat("plural"))
  scissors = with_number("noun", "scissors [plural]", "plural")
  kittens = with_number("noun", "cat [singular] | kittens [plural]", "plural")
  expect with_characters(`{pet} {pet} {noun ~pet}`, [pet, pet, scissors]) == "cats cats scissors"

  (template, second, reason) = each<(Str, Choice, Reason)>(
    (`{pet} {pet}`, mention("pet", scissors), :changed_character),
    (`{pet} {pet}`, mention("pet", cat("singular")), :changed_character),
    (`{pet} {pet}`, mention("pet", kittens), :changed_character),
    (`{pet} {pet}`, cat("plural"), :wrong_source),
    (`{pet} {prey}`, mention("prey", cat("singular")), :word_taken),
    (`{pet} {prey}`, mention("prey", kittens), :word_taken),
    (`{pet} {new pet}`, pet, :bad_timing),
    (`{pet} {known prey}`, mention("prey", scissors), :bad_timing),
    (`{pet} {noun ~prey}`, scissors, :bad_timing),
    (`{pet} {noun ~pet}`, cat("singular"), :disagrees),
  )

  expect with_characters(template, [pet, second]) fails ReplayError { at: 2, reason }
}

// A cast whose pet is the cats.
fn cats(status: casting.Status) -> Cast {
  Map.of_pairs([
    ("pet", Member { word: :pinned("cat", cat("plural").line), values: ["plural"], status }),
  ])
}

test "a character that's mentioned comes back known, whether or not it was in the cast" {
  cast = each<Cast?>(none, cats(:waiting), cats(:known))
  expect with_cast(cast, `{pet}`, [mention("pet", cat("plural"))]).cast == cats(:known)
}

test "a member that isn't mentioned comes back as it was, and isn't among the characters" {
  (cast, template) = each((cats(:waiting), `{noun}`), (cats(:known), `{noun ~pet}`))
  expansion = with_cast(cast, template, [cat("plural")])
  expect expansion.cast == cast and expansion.characters.is_empty()
}

test "choices that break a member's rules are refused" {
  pet = mention("pet", cat("plural"))
  kittens = with_number("noun", "cat [singular] | kittens [plural]", "plural")
  (status, template, choice, reason) = each<(casting.Status, Str, Choice, Reason)>(
    (:waiting, `{pet}`, mention("pet", kittens), :changed_character),
    (:waiting, `{pet}`, mention("pet", cat("singular")), :changed_character),
    (:waiting, `{prey}`, mention("prey", kittens), :word_taken),
    (:waiting, `{known pet}`, pet, :bad_timing),
    (:waiting, `{noun ~pet}`, cat("plural"), :bad_timing),
    (:known, `{new pet}`, pet, :bad_timing),
    (:known, `{noun ~pet}`, cat("singular"), :disagrees),
  )

  expect with_cast(cats(status), template, [choice]) fails ReplayError { at: 1, reason }
}

test "a word of the caller's own fills no slot but its character's" {
  rex = Member {
    word: :own([casting.OwnForm { text: "Rex" }]),
    values: ["singular"],
    status: :known,
  }

  cast: Cast = Map.of_pairs([("pet", rex)])
  choice = with_number("noun", "Rex", "singular")
  expect with_cast(cast, `{pet}`, [mention("pet", choice)]).text == "Rex"
  (template, other) = each((`{noun}`, choice), (`{prey}`, mention("prey", choice)))
  expect with_cast(cast, template, [other]) fails ReplayError { at: 1, reason: :unknown_line }
}

test "a recorded cast is refused if it's bad, or isn't on the first choice" {
  var cast = cats(:known)
  late = Choice { ..cat("plural"), cast }
  expect with_cast(none, `{noun}`, [late]) fails ReplayError { at: 1, reason: :misplaced_cast }

  cast["pet"].values.clear()
  expect with_cast(cast, `{noun}`, [cat("plural")]) fails ReplayError {
    at: 0,
    reason: :bad_cast(CastError { character: "pet", reason: :unsettled("number") }),
  }
}
