// Compares the package with the exhaustive search of slow_model.tests, on the small random grammars
// of sketch.tests.
import phrases { Choice, ExpandError, Expansion, Grammar, Limits, Member, ReplayError }
import random { Rng }
import /src/casting as checker
import /src/model
import /src/reader
import /src/search
import ./sketch {
  Entry, Form, Sketch, Slot, Tag, random_sketch, random_tags, sketch_with_cast,
  sketch_with_shared_slots, sketch_with_unique_lists, value_counts,
}
import ./slow_model {
  close_slot, given_cast, has_expansion, judge, max_depth, named, own_word, routes, settle,
}

fn expand(
  grammar: Grammar,
  drawn: Sketch,
  edit rng: Rng,
  limits: Limits = Limits { max_depth },
) -> Expansion {
  tags = drawn.start_tags.map(tag => tag.name())
  grammar.expand("s{drawn.start}", edit rng, tags.map(tag => tag[..]), limits, given_cast(drawn))
}

fn expect_true_failure(drawn: Sketch, tags: [Tag], failure: ExpandError) {
  expect failure is :nothing_fits(_) | :too_deep

  // If the limit isn't blamed, then a higher one mustn't help.
  depth = if failure is :too_deep { max_depth } else { max_depth + 2 }
  expect not has_expansion(drawn, tags, depth)
}

// Returns whether the grammar had an expansion.
fn compare(drawn: Sketch, edit rng: Rng) -> Bool {
  grammar = phrases.parse(drawn.written())
  expansion = expand(grammar, drawn, edit rng) catch e {
    expect_true_failure(drawn, drawn.start_tags, e)
    return false
  }

  expect judge(drawn, drawn.start_tags, expansion.choices, max_depth) == expansion
  expect expansion.characters.values().map(character => character.introduced_at).is_sorted()
  expect grammar.replay(expansion.choices) == expansion
  true
}

test "it gives an expansion that the rules allow, and only fails if there's none" (seed: Int) {
  var rng = random.new(seed)
  for _ in 0..10 { _ = compare(random_sketch(edit rng), edit rng) }
}

test "the rules allow a long expansion whose words have forms that overlap" {
  var rng = random.new(774)
  for _ in 0..10 { _ = compare(random_sketch(edit rng), edit rng) }
}

test "a fixed sample gets plenty of allowed expansions, and plenty of true failures" {
  set_time_limit(120s)
  var rng = random.new(1), successes = 0
  for _ in 0..2000 {
    if compare(random_sketch(edit rng), edit rng) { successes += 1 }
  }

  expect 400 < successes < 1600
}

// This needs no exhaustive search, so it can try many more grammars. A search that backs up too far
// fails with some random numbers, and not with others.
fn expect_same_outcome(drawn: Sketch, edit rng: Rng) {
  grammar = phrases.parse(drawn.written())
  fits = List.filled_by(8, _ => {
    _ = expand(grammar, drawn, edit rng) catch _ { return false }
    true
  })

  expect fits.all(each => each == fits[0])
}

test "whether anything fits doesn't depend on the random numbers" (seed: Int) {
  var rng = random.new(seed)
  for _ in 0..10 { expect_same_outcome(random_sketch(edit rng), edit rng) }
}

test "whether anything fits doesn't depend on the random numbers, in a large fixed sample" {
  set_time_limit(120s)
  var rng = random.new(4)
  for _ in 0..15_000 { expect_same_outcome(random_sketch(edit rng), edit rng) }
}

test "a grammar that has a shallow expansion gives one at the usual max_depth too" {
  set_time_limit(180s)
  var rng = random.new(6)
  for _ in 0..2000 {
    drawn = sketch_with_shared_slots(edit rng)
    grammar = phrases.parse(drawn.written())
    _ = expand(grammar, drawn, edit rng) catch _ { continue }
    expect expand(grammar, drawn, edit rng, Limits { max_steps: 100_000 }) succeeds
  }
}

// These grammars are too small to fill a turn of 10,000 steps, so this gives the full search, the
// shallow one and the guided one turns of just a few.
fn compare_in_short_turns(drawn: Sketch, edit rng: Rng) {
  grammar = reader.read_grammar(drawn.written())
  start = model.Slot { source: "s{drawn.start}" }
  turn = rng.between(1, 4)
  cast = given_cast(drawn)
  actors = checker.check(grammar, cast)
  limits = Limits { max_depth }
  var choices = search.find_choices(grammar, actors, start, limits, edit rng, turn) catch e {
    expect_true_failure(drawn, [], e)
    return
  }

  if not cast.is_empty() { choices[0].cast = cast }
  expect judge(drawn, [], choices, max_depth) is not none
}

test "searches that take turns give an allowed expansion, or a true failure" (seed: Int) {
  var rng = random.new(seed)
  for _ in 0..10 {
    compare_in_short_turns(sketch_with_shared_slots(edit rng), edit rng)
  }
}

test "searches that take turns give an allowed expansion or a true failure, in a fixed sample" {
  set_time_limit(120s)
  var rng = random.new(7)
  for _ in 0..2000 {
    compare_in_short_turns(sketch_with_shared_slots(edit rng), edit rng)
  }
}

// Writes a grammar's lists, rules and characters under other names, so that it can go beside
// another.
fn renamed(drawn: Sketch) -> Text {
  var text = drawn.written().lines()[value_counts.size..].join("\n")
  for number in 0..drawn.sources.size {
    for initial in ["s", "S", "c", "C"] {
      text = text.replace("{initial}{number}", "{initial}_other{number}")
    }
  }

  text
}

test "when nothing fits, it doesn't name a slot in a part of the text that fitted" (seed: Int) {
  var rng = random.new(seed)
  for _ in 0..10 {
    opening = random_sketch(edit rng)
    rest = random_sketch(edit rng)
    both = "rule both\n  \{s_other{opening.start}}\{s{rest.start}}"
    grammar = phrases.parse("{rest.written()}{renamed(opening)}\n{both}")
    _ = grammar.expand("s_other{opening.start}", edit rng, [], Limits { max_depth }) catch _ {
      continue
    }

    _ = grammar.expand("both", edit rng, [], Limits { max_depth: max_depth + 1 }) catch e {
      expect e is :too_deep or (e is :nothing_fits(end) and not end.source.contains("other"))
    }
  }
}

test "too few steps are reported as that, and never change the answer" (seed: Int) {
  var rng = random.new(seed)
  drawn = random_sketch(edit rng)
  grammar = phrases.parse(drawn.written())
  var first = copy rng
  unhurried = expand(grammar, drawn, edit first) catch _ { return }
  for max_steps in 0..40 {
    var again = copy rng
    hurried = expand(grammar, drawn, edit again, Limits { max_depth, max_steps }) catch e {
      expect e is :too_many_steps
      continue
    }

    expect hurried == unhurried
  }
}

// A route that's this likely is missed in this many draws less than once in 10^17 times. A few are
// far rarer, and aren't waited for.
const least_chance = 0.0005
const max_draws = 80_000

// Expands a grammar until each of its expansions has come out, down to the values that no form
// settles. Whatever an abandoned attempt left behind would keep some from ever coming. Returns how
// many routes it waited for.
fn draw_all(drawn: Sketch, edit rng: Rng) -> Size {
  allowed = routes(drawn) else return 0
  grammar = phrases.parse(drawn.written())
  var missing = allowed.filter(route => route.chance >= least_chance)
  awaited = missing.size
  for _ in 0..max_draws {
    if missing.is_empty() { break }
    expansion = expand(grammar, drawn, edit rng)
    expect allowed.any(route => route.expansion == expansion)
    missing.retain(route => route.expansion != expansion)
  }

  expect missing.is_empty()
  awaited
}

test "every expansion that the rules allow can come out" (seed: Int) {
  var rng = random.new(seed)
  for _ in 0..3 { _ = draw_all(random_sketch(edit rng), edit rng) }
}

test "every allowed expansion can come out, in a fixed sample where plenty have several" {
  set_time_limit(120s)
  var rng = random.new(2), varied = 0
  for _ in 0..2000 {
    if draw_all(random_sketch(edit rng), edit rng) >= 5 { varied += 1 }
  }

  expect varied > 400
}

fn expect_nothing_lost(drawn: Sketch, edit rng: Rng) {
  _ = compare(drawn, edit rng)
  expect_same_outcome(drawn, edit rng)
  _ = draw_all(drawn, edit rng)
}

test "no expansion is lost where templates share slots" (seed: Int) {
  var rng = random.new(seed)
  for _ in 0..3 {
    expect_nothing_lost(sketch_with_shared_slots(edit rng), edit rng)
  }
}

test "no expansion is lost where templates share slots, in a fixed sample" {
  set_time_limit(120s)
  var rng = random.new(5)
  for _ in 0..800 {
    expect_nothing_lost(sketch_with_shared_slots(edit rng), edit rng)
  }
}

test "each line that fits is equally likely, however the search backs up" {
  set_time_limit(120s)
  draws = 500
  has_unique_lists = each(false, true)
  var rng = random.new(3), varied = 0
  while varied < 150 {
    drawn = if has_unique_lists {
      sketch_with_unique_lists(edit rng)
    } else {
      random_sketch(edit rng)
    }

    allowed = routes(drawn) else continue
    var chances = Map<Text, F64>(), counts = Map<Text, Int>()
    for route in allowed {
      chances.get_or_insert(route.expansion.text, 0.0) += route.chance
    }

    if chances.size < 2 { continue }
    varied += 1
    grammar = phrases.parse(drawn.written())
    for _ in 0..draws { counts.increment(expand(grammar, drawn, edit rng).text) }
    for text, chance in chances {
      // Five standard deviations, and a little for a text that's rare.
      mean = chance * F64(draws)
      expect (F64(counts.get(text) else 0) - mean).abs()
        < 5.0 * (mean * (1.0 - chance)).sqrt() + 3.0
    }
  }
}

// Changes one choice to something else from the same grammar, or moves it or drops it. The first
// choice keeps its source, since a replay may start from any.
fn tamper(edit choices: List<Choice>, drawn: Sketch, edit rng: Rng) {
  at = rng.below(choices.size)
  other = rng.below(choices.size)
  feature = rng.below(value_counts.size)
  match rng.below(12) {
    0 => choices[at].line = choices[other].line
    1 => if at > 0 { choices[at] = choices[other] }
    2 => if at > 0 and other > 0 { choices.swap(at, other) }
    3 => if at > 0 { _ = choices.remove(at) }
    4 => choices.push(choices[other])
    5 => choices[at].character = choices[other].character
    6 => _ = choices[at].features.swap_remove("f{feature}")
    7 | 8 => {
      source = choices[at].source[1..].to_int() else panic("a source goes by its number")
      entries = drawn.sources[source].entries
      choices[at].line = entries[rng.below(entries.size)].line()
    }
    else => choices[at].features["f{feature}"] = "f{feature}v{rng.below(value_counts[feature])}"
  }
}

fn compare_tampered(drawn: Sketch, edit rng: Rng) {
  grammar = phrases.parse(drawn.written())
  expansion = expand(grammar, drawn, edit rng) catch _ { return }
  for _ in 0..4 {
    var choices = copy expansion.choices
    for _ in 0..=rng.below(3) { tamper(edit choices, drawn, edit rng) }
    match judge(drawn, [], choices, choices.size) {
      some(allowed) => expect grammar.replay(choices) == allowed
      none => expect grammar.replay(choices) fails _
    }
  }
}

test "choices that were tampered with are replayed just if the rules allow them" (seed: Int) {
  var rng = random.new(seed)
  for _ in 0..10 { compare_tampered(random_sketch(edit rng), edit rng) }
}

test "a capital goes where the rules say, in each short run of brackets and letters" {
  set_time_limit(120s)
  text = List.filled_by(each(1..=5), _ => each("<", ">", "[", "]", "a", "1")).join("") + "z"
  var expected = copy text, rng = random.new(1)
  close_slot(edit expected, 0, Slot { source: 0, is_capitalized: true, suffix: ">]" })
  grammar = phrases.parse("words word\n  {phrases.escape(text)}\nrule start\n  <\\[\{Word}>\\]")
  expect grammar.expand("start", edit rng).text == "<[{expected}"
}

fn compare_every_way(drawn: Sketch, edit rng: Rng) {
  expect_nothing_lost(drawn, edit rng)
  compare_in_short_turns(drawn, edit rng)
  compare_tampered(drawn, edit rng)
}

test "with a cast, it gives and replays just the expansions that the rules allow" (seed: Int) {
  var rng = random.new(seed)
  for _ in 0..3 { compare_every_way(sketch_with_cast(edit rng), edit rng) }
}

test "with a cast, it gives and replays just the allowed expansions, in a fixed sample" {
  set_time_limit(180s)
  var rng = random.new(8)
  for _ in 0..1500 { compare_every_way(sketch_with_cast(edit rng), edit rng) }
}

test "with unique lists, it gives and replays just the expansions that the rules allow" (
  seed: Int,
) {
  var rng = random.new(seed)
  for _ in 0..3 {
    compare_every_way(sketch_with_unique_lists(edit rng), edit rng)
  }
}

test "with unique lists, it gives and replays just the allowed expansions, in a fixed sample" {
  set_time_limit(180s)
  var rng = random.new(10)
  for _ in 0..1500 {
    compare_every_way(sketch_with_unique_lists(edit rng), edit rng)
  }
}

// Tampering seldom repeats a word and breaks nothing else, but the same grammar with no unique list
// often does.
test "choices from before a list was unique are refused just if they repeat a word of it" {
  set_time_limit(120s)
  var rng = random.new(11), accepted = 0, refused = 0
  for _ in 0..2000 {
    drawn = sketch_with_unique_lists(edit rng)
    lax = phrases.parse(drawn.written().replace("unique ", ""))
    expansion = expand(lax, drawn, edit rng) catch _ { continue }
    grammar = phrases.parse(drawn.written())
    if judge(drawn, [], expansion.choices, max_depth) is none {
      expect grammar.replay(expansion.choices) fails ReplayError { reason: :chosen_twice, .. }
      refused += 1
    } else {
      expect grammar.replay(expansion.choices) == expansion
      accepted += 1
    }
  }

  expect accepted > 100 and refused > 100
}

test "each cast that comes back is accepted, and its members never change" (seed: Int) {
  var rng = random.new(seed)
  drawn = sketch_with_cast(edit rng)
  grammar = phrases.parse(drawn.written())
  var cast = given_cast(drawn)
  for _ in 0..10 {
    name = "s{rng.below(drawn.sources.size)}"
    expansion = grammar.expand(name, edit rng, [], Limits { max_depth }, cast) catch e {
      expect e is :nothing_fits(_) | :too_deep
      continue
    }

    for character, member in cast {
      status = if expansion.characters.has(character) {
        phrases.Status.known
      } else {
        member.status
      }

      expect expansion.cast[character] == Member { ..member, status }
    }

    cast = expansion.cast
  }
}

// Returns whether a random member was accepted.
fn compare_member(drawn: Sketch, grammar: Grammar, edit rng: Rng) -> Bool {
  is_own = rng.chance(0.5)
  all_features: List<Int> = [0, 1, 2]
  features = if rng.chance(0.9) {
    drawn.sources[drawn.roles[0].source].features
  } else {
    all_features
  }

  forms = List.filled_by(if is_own { rng.below(4) } else { 1 }, _ => {
    Form { text: "w{rng.below(3)};", tags: random_tags(edit rng, features, 0.7) }
  })

  word = Entry { tags: [], forms }
  given = random_tags(edit rng, if rng.chance(0.9) { drawn.roles[0].kept } else { features }, 0.5)
  member = Member {
    word: if is_own { own_word(word) } else { :listed(forms[0].text) },
    values: given.map(tag => tag.name()),
    status: :waiting,
  }

  expected = settle(drawn, word, is_own, given)
  expansion = grammar.expand("s0", edit rng, cast: Map.of_pairs([("c0", member)])) catch e {
    expect expected is none and e is :bad_cast(refusal) and refusal.character == "c0"
    return false
  }

  (entry, values) = expected else panic("a bad member was accepted")
  returned = expansion.cast["c0"]
  expect returned.word == if is_own { own_word(word) } else { :pinned(forms[0].text, entry.line()) }
  expect Set.of(returned.values) == Set.of(named(values).values())
  true
}

test "a member is accepted just if the rules allow it, with the word and values that they give" {
  set_time_limit(120s)
  var rng = random.new(9), accepted = 0
  for _ in 0..1000 {
    drawn = random_sketch(edit rng)
    grammar = phrases.parse(drawn.written())
    for _ in 0..20 {
      if compare_member(drawn, grammar, edit rng) { accepted += 1 }
    }
  }

  expect 2000 < accepted < 18_000
}
