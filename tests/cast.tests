// A cast, as a caller uses it.
import json
import phrases { Cast, CastError, Choice, ExpandError, Flaw, Limits, Member, OwnForm, ReplayError }
import random
import ./expanding { expansions, outcomes, texts }
import ./samples { village }

const court = `
  feature number: singular plural
  feature gender: feminine masculine
  feature case: plain possessive
  words person: number gender case
    [singular feminine] queen [plain] | queen's [possessive]
    [singular masculine] king [plain] | king's [possessive]
    [plain] spy [singular] | spies [plural]
  words pronoun: number gender
    she [singular feminine] | he [singular masculine] | they [plural]
  words amount: number
    some [plural]
  words message: number
    message [singular] | messages [plural]
  character hero: person except case
  character foe: person except case
  character count: amount
  rule enter
    a {new hero plain}
    the {known hero plain}
  rule leave
    {Pronoun ~hero} left.
  rule lurk
    {foe plain singular}
  rule meet
    {Hero plain} met {foe plain singular}.
  rule hat
    {Hero possessive} hat
    the hat of {hero plain}
  rule crowd
    {foe plain} {hero plain} {pronoun plural ~hero}
    nobody
  rule inbox
    You have {count} {message ~count}.
  `

fn just(character: Str, member: Member) -> Cast { Map.of_pairs([(copy character, member)]) }

fn listed(first_form: Str, take values: List<Text> = []) -> Member {
  Member { word: :listed(first_form), values, status: :waiting }
}

fn waiting_queen() -> Cast { just("hero", listed("queen")) }

fn pinned_queen(status: phrases.Status) -> Member {
  line = "[singular feminine] queen [plain] | queen's [possessive]"
  Member { word: :pinned("queen", line), values: ["singular", "feminine"], status }
}

test "a waiting member is new once, and known from then on" {
  first = waiting_queen()
  expect texts(court, "enter", cast: first) == ["a queen"]
  next = expansions(court, "enter", cast: first)[0].cast
  expect texts(court, "enter", cast: next) == ["the queen"]
  for left in expansions(court, "leave", cast: next) {
    expect left.text == "She left." and left.characters.is_empty()
    expect left.cast == just("hero", pinned_queen(:known))
  }

  expect texts(court, "enter", cast: first) == ["a queen"]
  expect texts(court, "leave", cast: first) fails ExpandError.nothing_fits(_)
}

test "a character that's chosen avoids a member's word, and stays until it's dropped" {
  expect texts(court, "lurk", cast: waiting_queen()) == ["king", "spy"]
  lurks = expansions(court, "lurk", cast: waiting_queen())
  var cast = copy lurks.filter(each => each.text == "king")[0].cast
  expect cast["foe"].status is :known and cast["hero"].status is :waiting
  expect texts(court, "meet", cast: cast) == ["Queen met king."]
  _ = cast.swap_remove("foe")
  expect texts(court, "meet", cast: cast) == ["Queen met king.", "Queen met spy."]
}

test "an abandoned attempt adds nobody to the cast, and makes nobody known" {
  for crowd in expansions(court, "crowd", cast: waiting_queen()) {
    expect crowd.text == "nobody" and crowd.cast == just("hero", pinned_queen(:waiting))
  }
}

test "my own word is printed as it is, and only for its character" {
  forms: List<OwnForm> = [
    OwnForm { text: `zoë {x}|\`, tags: ["plain"] },
    OwnForm { text: "zoë's", tags: ["possessive"] },
  ]

  cast =
    just("hero", Member { word: :own(forms), values: ["singular", "feminine"], status: :known })
  expect texts(court, "hat", cast: cast) == ["Zoë's hat", `the hat of zoë {x}|\`]
  expect texts(court, "person", cast: cast)
    == ["king", "king's", "queen", "queen's", "spies", "spy"]
  expect texts(court, "lurk", cast: cast) == ["king", "queen", "spy"]
}

fn man_named(text: Str) -> Member {
  Member {
    word: :own([OwnForm { text, tags: ["plain"] }]),
    values: ["singular", "masculine"],
    status: :known,
  }
}

test "any text can be my own word, and survives being saved" (name: Text) {
  grammar = phrases.parse(court)
  var rng = random.new(1)
  hat = grammar.expand("hat", edit rng, cast: just("hero", man_named(name)))
  expect hat.text == "the hat of {name}" and hat.characters["hero"].word == name
  expect grammar.replay(json.decode<List<Choice>>(json.encode(hat.choices))) == hat
}

test "it backs up when a member lacks a form" {
  expect texts(court, "hat", cast: just("hero", man_named("Sam"))) == ["the hat of Sam"]
  expect texts(court, "hat", cast: just("hero", listed("spy", ["plural", "feminine"])))
    == ["the hat of spies"]
}

test "members may share a first form, but a character that's chosen may not" {
  sams: Cast = Map.of_pairs([("hero", man_named("Sam")), ("foe", man_named("Sam"))])
  expect texts(court, "meet", cast: sams) == ["Sam met Sam."]
  expect texts(court, "lurk", cast: just("hero", man_named("king"))) == ["queen", "spy"]
}

test "a bad cast is refused before any search, and in saved choices too" {
  al_or_alice = Member {
    word: :own([OwnForm { text: "Al" }, OwnForm { text: "Alice" }]),
    values: ["singular", "feminine"],
    status: :known,
  }

  (character, member, reason) = each<(Str, Member, Flaw)>(
    ("heor", listed("queen"), :unknown_character),
    ("hero", listed("duke"), :no_line),
    ("hero", listed("spies"), :no_line),
    ("hero", listed("spy", ["plural"]), :unsettled("gender")),
    ("hero", listed("queen", ["masculine"]), :no_line),
    ("hero", listed("queen", ["possessive"]), :not_kept("possessive")),
    ("hero", al_or_alice, :forms_alike("Al", "Alice")),
    ("hero", Member { word: :own([]), status: :known }, :no_forms),
  )

  grammar = phrases.parse(court)
  cast = json.decode<Cast>(json.encode(just(character, member)))
  refusal = CastError { character, reason }
  no_steps = Limits { max_steps: 0 }
  var rng = random.new(1)
  expect grammar.expand("inbox", edit rng, [], no_steps, cast) fails ExpandError.bad_cast(refusal)

  var choices = grammar.expand("inbox", edit rng).choices
  choices[0].cast = cast
  expect grammar.replay(choices) fails ReplayError { at: 0, reason: :bad_cast(refusal) }
}

// Returns a cast of waiting members, from each one's character and first form.
fn listed_cast(members: [(Str, Str)]) -> Cast {
  Map.of(members, ((character, first_form)) => (copy character, listed(first_form)))
}

test "the first bad member is the one that's refused, even if the name is unknown too" {
  (name, cast, refused) = each(
    ("rain", listed_cast([("tom", "dog"), ("hero", "duke")]), "tom"),
    ("rain", listed_cast([("hero", "duke"), ("tom", "dog")]), "hero"),
    ("nope", listed_cast([("tom", "dog")]), "tom"),
  )

  message = "the cast's '{refused}' matches no line of its list"
  expect outcomes(village, name, cast: cast).all(outcome => outcome == message)
}

test "characters come in the text's order, and the cast has my members before newcomers" {
  for meet in expansions(village, "meet", cast: listed_cast([("stray", "cat"), ("tom", "cat")])) {
    expect meet.text == "person met cat" and meet.characters.keys() == ["hero", "tom"]
    expect meet.cast.keys() == ["stray", "tom", "hero"]
    expect meet.cast.values().map(member => member.status) == [:waiting, :known, :known]
  }
}

test "a listed member that no expansion has seen outlasts an edit, but not a second match" {
  cast = just("tom", listed("cat", ["singular"]))
  edited = village.replace("cat [singular]", "cat [singular] | cats [plural]")
  expect texts(edited, "meet", cast: cast) == ["person met cat"]

  doubled = edited.replace("cats [plural]", "cats [plural]\n  cat [singular]")
  refusal = CastError { character: "tom", reason: :several_lines }
  expect texts(doubled, "meet", cast: cast) fails ExpandError.bad_cast(refusal)
}

fn count(text: Str, number: Str) -> Cast {
  just("count", Member { word: :own([OwnForm { text }]), values: [number], status: :waiting })
}

test "a noun agrees with a count" {
  expect texts(court, "inbox", cast: count("3", "plural")) == ["You have 3 messages."]
  expect texts(court, "inbox", cast: count("1", "singular")) == ["You have 1 message."]
  expect texts(court, "inbox") == ["You have some messages."]
}

test "a saved cast and saved choices outlast new lines, but not an edit to a member's" {
  entered = expansions(court, "enter", cast: waiting_queen())[0]
  left = expansions(court, "leave", cast: entered.cast)[0]
  choices = json.decode<List<Choice>>(json.encode(left.choices))
  cast = json.decode<Cast>(json.encode(left.cast))

  heading = "words person: number gender case"
  added = each("[singular masculine] duke", "[singular feminine] queen")
  grown = court.replace(heading, "{heading}\n  {added}")
  expect phrases.parse(grown).replay(choices) == left
  expect texts(grown, "enter", cast: cast) == ["the queen"]

  edited = grown.replace("queen's", "queenly")
  refusal = CastError { character: "hero", reason: :no_line }
  expect texts(edited, "enter", cast: cast) fails ExpandError.bad_cast(refusal)
  expect phrases.parse(edited).replay(choices) fails ReplayError {
    at: 0,
    reason: :bad_cast(refusal),
  }
}

test "choices with no cast are saved as they were before there were casts" {
  saved = `[{"source":"lurk","line":"{foe plain singular}","features":{}},`
    + `{"source":"person","character":"foe",`
    + `"line":"[singular masculine] king [plain] | king's [possessive]",`
    + `"features":{"number":"singular","gender":"masculine","case":"plain"}}]`
  expect phrases.parse(court).replay(json.decode<List<Choice>>(saved)).text == "king"
  expect expansions(court, "lurk").any(lurk => json.encode(lurk.choices) == saved)
}

test "a cast that's saved today can be read" {
  saved = `{"hero":{"word":{"own":[{"text":"Sam","tags":["plain"]}]},`
    + `"values":["singular","masculine"],"status":"known"},`
    + `"foe":{"word":{"listed":"queen"},"values":[],"status":"waiting"},`
    + `"count":{"word":{"pinned":["some","some [plural]"]},"values":["plural"],"status":"known"}}`
  cast = json.decode<Cast>(saved)
  expect texts(court, "meet", cast: cast) == ["Sam met queen."] and json.encode(cast) == saved
}
