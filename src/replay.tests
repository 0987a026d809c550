import ./reader

const shop = `
  feature number: singular plural

  words noun: number
    cat [singular] | cats [plural]
    scissors [plural]
    cat [singular] | kittens [plural]
  words verb: number
    costs [singular] | cost [plural]

  rule subject: number
    the {noun ~self}
  rule price
    {subject ~a} {verb ~a} ten {noun plural}.
  `

fn numbered(source: Str, line: Str, number: Str) -> Choice {
  Choice { source, line, features: Map.of_pairs([("number", copy number)]) }
}

fn cat(number: Str) -> Choice { numbered("noun", "cat [singular] | cats [plural]", number) }
fn cost(number: Str) -> Choice { numbered("verb", "costs [singular] | cost [plural]", number) }

fn recorded() -> List<Choice> {
  [
    Choice { source: "price", line: `{subject ~a} {verb ~a} ten {noun plural}.` },
    numbered("subject", `the {noun ~self}`, "singular"),
    cat("singular"),
    cost("singular"),
    cat("plural"),
  ]
}

test "choices are turned into text" {
  expansion = replay(reader.read_grammar(shop), recorded())
  expect expansion.text == "the cat costs ten cats." and expansion.choices == recorded()
}

test "choices mean the same after words are added" {
  grown = reader.read_grammar(shop.replace("words noun: number", "words noun: number\n  dog"))
  expect replay(grown, recorded()).text == "the cat costs ten cats."
}

test "too few or too many choices are refused" {
  model = reader.read_grammar(shop)
  at = each(0..5)
  expect replay(model, recorded()[..at]) fails ReplayError { at, reason: :missing }
  expect replay(model, recorded() + [cat("plural")]) fails ReplayError { at: 5, reason: :left_over }
}

// Returns why the recorded choices are refused once one of them has been replaced.
fn refusal(at: Int, choice: Choice) -> Reason? {
  var choices = recorded()
  choices[at] = choice
  _ = replay(reader.read_grammar(shop) catch e { panic("{e}") }, choices) catch e {
    return if e.at == at { e.reason } else { panic("{e}") }
  }

  none
}

test refusal {
  4, numbered("noun", "scissors [plural]", "plural")   => none
  0, Choice { source: "cost", line: "" }               => :unknown_line
  2, cost("singular")                                  => :wrong_source
  2, numbered("noun", "dog", "singular")               => :unknown_line
  2, cat("dual")                                       => :bad_features
  2, Choice { source: "noun", line: "scissors [plural]" } => :bad_features
  0, numbered("price", recorded()[0].line, "plural")   => :bad_features
  2, numbered("noun", "scissors [plural]", "singular") => :no_form
  4, cat("singular")                                   => :against_tags
  2, cat("plural")                                     => :disagrees
  3, cost("plural")                                    => :disagrees
}

// Replays one template, with a noun for each of its slots.
fn with_characters(template: Str, choices: [Choice]) -> Text {
  model = reader.read_grammar(
    "{shop}\ncharacter pet: noun\ncharacter prey: noun\nrule tale\n  {template}"
  )
  replay(model, [Choice { source: "tale", line: template }] + choices).text
}

fn mention(name: Str, choice: Choice) -> Choice { Choice { ..choice, character: name } }

test "choices that break a character's rules are refused" {
  pet = mention("pet", cat("plural"))
  scissors = numbered("noun", "scissors [plural]", "plural")
  kittens = numbered("noun", "cat [singular] | kittens [plural]", "plural")
  expect with_characters(`{pet} {pet} {noun ~pet}`, [pet, pet, scissors]) == "cats cats scissors"

  (template, second, reason) = each<(Str, Choice, Reason)>(
    (`{pet} {pet}`, mention("pet", scissors), :changed_character),
    (`{pet} {pet}`, mention("pet", cat("singular")), :changed_character),
    (`{pet} {pet}`, mention("pet", kittens), :changed_character),
    (`{pet} {pet}`, cat("plural"), :wrong_source),
    (`{pet} {prey}`, mention("prey", cat("singular")), :word_taken),
    (`{pet} {prey}`, mention("prey", kittens), :word_taken),
    (`{pet} {new pet}`, pet, :bad_timing),
    (`{pet} {known prey}`, mention("prey", scissors), :bad_timing),
    (`{pet} {noun ~prey}`, scissors, :bad_timing),
    (`{pet} {noun ~pet}`, cat("singular"), :disagrees),
  )

  expect with_characters(template, [pet, second]) fails ReplayError { at: 2, reason }
}
