// A cast, as a caller uses it.
import json
import phrases {
  Cast, CastError, Choice, ExpandError, Expansion, Flaw, Limits, Member, OwnForm, ReplayError,
}
import random

const court = `
  feature number: singular plural
  feature gender: feminine masculine
  feature case: plain possessive
  words person: number gender case
    [singular feminine] queen [plain] | queen's [possessive]
    [singular masculine] king [plain] | king's [possessive]
    [plain] spy [singular] | spies [plural]
  words pronoun: number gender
    she [singular feminine] | he [singular masculine] | they [plural]
  words amount: number
    some [plural]
  words message: number
    message [singular] | messages [plural]
  character hero: person except case
  character foe: person except case
  character count: amount
  rule enter
    a {new hero plain}
    the {known hero plain}
  rule leave
    {Pronoun ~hero} left.
  rule lurk
    {foe plain singular}
  rule meet
    {Hero plain} met {foe plain singular}.
  rule hat
    {Hero possessive} hat
    the hat of {hero plain}
  rule crowd
    {foe plain} {hero plain} {pronoun plural ~hero}
    nobody
  rule inbox
    You have {count} {message ~count}.
  `

// Returns what 100 seeds give, and checks that each replays from its saved choices alone.
fn expansions(name: Str, cast: Cast, written: Str = court) -> List<Expansion> {
  grammar = phrases.parse(written)
  var found = List<Expansion>()
  for seed in 0..100 {
    var rng = random.new(seed)
    expansion = grammar.expand(name, edit rng, cast: cast)
    expect grammar.replay(json.decode<List<Choice>>(json.encode(expansion.choices))) == expansion
    expect json.decode<Cast>(json.encode(expansion.cast)) == expansion.cast
    found.push(expansion)
  }

  found
}

// Returns their different texts, in order.
fn texts(name: Str, cast: Cast, written: Str = court) -> List<Text> {
  Set.of(expansions(name, cast, written).map(expansion => expansion.text)).keys().sorted()
}

fn just(character: Str, member: Member) -> Cast { Map.of_pairs([(copy character, member)]) }

fn listed(first_form: Str, take values: List<Text> = []) -> Member {
  Member { word: :listed(first_form), values, status: :waiting }
}

fn waiting_queen() -> Cast { just("hero", listed("queen")) }

fn pinned_queen(status: phrases.Status) -> Member {
  line = "[singular feminine] queen [plain] | queen's [possessive]"
  Member { word: :pinned("queen", line), values: ["singular", "feminine"], status }
}

test "a waiting member is new once, and known from then on" {
  first = waiting_queen()
  expect texts("enter", first) == ["a queen"]
  next = expansions("enter", first)[0].cast
  expect texts("enter", next) == ["the queen"]
  for left in expansions("leave", next) {
    expect left.text == "She left." and left.characters.is_empty()
    expect left.cast == just("hero", pinned_queen(:known))
  }

  expect texts("enter", first) == ["a queen"]
  expect texts("leave", first) fails ExpandError.nothing_fits(_)
}

test "a character that's chosen avoids a member's word, and stays until it's dropped" {
  expect texts("lurk", waiting_queen()) == ["king", "spy"]
  var cast = copy expansions("lurk", waiting_queen()).filter(each => each.text == "king")[0].cast
  expect cast["foe"].status is :known and cast["hero"].status is :waiting
  expect texts("meet", cast) == ["Queen met king."]
  _ = cast.swap_remove("foe")
  expect texts("meet", cast) == ["Queen met king.", "Queen met spy."]
}

test "an abandoned attempt adds nobody to the cast, and makes nobody known" {
  for crowd in expansions("crowd", waiting_queen()) {
    expect crowd.text == "nobody" and crowd.cast == just("hero", pinned_queen(:waiting))
  }
}

test "my own word is printed as it is, and only for its character" {
  forms: List<OwnForm> = [
    OwnForm { text: `zoë {x}|\`, tags: ["plain"] },
    OwnForm { text: "zoë's", tags: ["possessive"] },
  ]

  cast =
    just("hero", Member { word: :own(forms), values: ["singular", "feminine"], status: :known })
  expect texts("hat", cast) == ["Zoë's hat", `the hat of zoë {x}|\`]
  expect texts("person", cast) == ["king", "king's", "queen", "queen's", "spies", "spy"]
  expect texts("lurk", cast) == ["king", "queen", "spy"]
}

fn man_named(text: Str) -> Member {
  Member {
    word: :own([OwnForm { text, tags: ["plain"] }]),
    values: ["singular", "masculine"],
    status: :known,
  }
}

test "any text can be my own word, and survives being saved" (name: Text) {
  grammar = phrases.parse(court)
  var rng = random.new(1)
  hat = grammar.expand("hat", edit rng, cast: just("hero", man_named(name)))
  expect hat.text == "the hat of {name}" and hat.characters["hero"].word == name
  expect grammar.replay(json.decode<List<Choice>>(json.encode(hat.choices))) == hat
}

test "it backs up when a member lacks a form" {
  expect texts("hat", just("hero", man_named("Sam"))) == ["the hat of Sam"]
  expect texts("hat", just("hero", listed("spy", ["plural", "feminine"]))) == ["the hat of spies"]
}

test "members may share a first form, but a character that's chosen may not" {
  sams: Cast = Map.of_pairs([("hero", man_named("Sam")), ("foe", man_named("Sam"))])
  expect texts("meet", sams) == ["Sam met Sam."]
  expect texts("lurk", just("hero", man_named("king"))) == ["queen", "spy"]
}

test "a bad cast is refused before any search, and in saved choices too" {
  al_or_alice = Member {
    word: :own([OwnForm { text: "Al" }, OwnForm { text: "Alice" }]),
    values: ["singular", "feminine"],
    status: :known,
  }

  (character, member, reason) = each<(Str, Member, Flaw)>(
    ("heor", listed("queen"), :unknown_character),
    ("hero", listed("duke"), :no_line),
    ("hero", listed("spies"), :no_line),
    ("hero", listed("spy", ["plural"]), :unsettled("gender")),
    ("hero", listed("queen", ["masculine"]), :no_line),
    ("hero", listed("queen", ["possessive"]), :not_kept("possessive")),
    ("hero", al_or_alice, :forms_alike("Al", "Alice")),
    ("hero", Member { word: :own([]), status: :known }, :no_forms),
  )

  grammar = phrases.parse(court)
  cast = json.decode<Cast>(json.encode(just(character, member)))
  refusal = CastError { character, reason }
  no_steps = Limits { max_steps: 0 }
  var rng = random.new(1)
  expect grammar.expand("inbox", edit rng, [], no_steps, cast) fails ExpandError.bad_cast(refusal)

  var choices = grammar.expand("inbox", edit rng).choices
  choices[0].cast = cast
  expect grammar.replay(choices) fails ReplayError { at: 0, reason: :bad_cast(refusal) }
}

fn count(text: Str, number: Str) -> Cast {
  just("count", Member { word: :own([OwnForm { text }]), values: [number], status: :waiting })
}

test "a noun agrees with a count" {
  expect texts("inbox", count("3", "plural")) == ["You have 3 messages."]
  expect texts("inbox", count("1", "singular")) == ["You have 1 message."]
  expect texts("inbox", Cast()) == ["You have some messages."]
}

test "a saved cast and saved choices outlast new lines, but not an edit to a member's" {
  left = expansions("leave", expansions("enter", waiting_queen())[0].cast)[0]
  choices = json.decode<List<Choice>>(json.encode(left.choices))
  cast = json.decode<Cast>(json.encode(left.cast))

  heading = "words person: number gender case"
  added = each("[singular masculine] duke", "[singular feminine] queen")
  grown = court.replace(heading, "{heading}\n  {added}")
  expect phrases.parse(grown).replay(choices) == left
  expect texts("enter", cast, grown) == ["the queen"]

  edited = grown.replace("queen's", "queenly")
  refusal = CastError { character: "hero", reason: :no_line }
  expect texts("enter", cast, edited) fails ExpandError.bad_cast(refusal)
  expect phrases.parse(edited).replay(choices) fails ReplayError {
    at: 0,
    reason: :bad_cast(refusal),
  }
}

test "choices with no cast are saved as they were before there were casts" {
  saved = `[{"source":"lurk","line":"{foe plain singular}","features":{}},`
    + `{"source":"person","character":"foe",`
    + `"line":"[singular masculine] king [plain] | king's [possessive]",`
    + `"features":{"number":"singular","gender":"masculine","case":"plain"}}]`
  expect phrases.parse(court).replay(json.decode<List<Choice>>(saved)).text == "king"
  expect expansions("lurk", Cast()).any(lurk => json.encode(lurk.choices) == saved)
}

test "a cast that's saved today can be read" {
  saved = `{"hero":{"word":{"own":[{"text":"Sam","tags":["plain"]}]},`
    + `"values":["singular","masculine"],"status":"known"},`
    + `"foe":{"word":{"listed":"queen"},"values":[],"status":"waiting"},`
    + `"count":{"word":{"pinned":["some","some [plural]"]},"values":["plural"],"status":"known"}}`
  cast = json.decode<Cast>(saved)
  expect texts("meet", cast) == ["Sam met queen."] and json.encode(cast) == saved
}
