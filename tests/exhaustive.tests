// Compares the package with an exhaustive search, on small random grammars. The search here is
// written from README.md's rules. It tries every value of every feature, and shares no code with
// the package.
import phrases {
  Cast, Character, Choice, ExpandError, Expansion, Grammar, Limits, Member, OwnForm, ReplayError,
}
import random { Rng }
import /src/casting as checker
import /src/model
import /src/reader
import /src/search
import ./sketch {
  Entry, Form, Player, Sketch, Slot, Tag, Values, random_sketch, random_tags, sketch_with_cast,
  sketch_with_shared_slots, sketch_with_unique_lists, suits, value_counts,
}

const max_depth = 3

// What's known part of the way through an expansion. A known member has a memory from the start,
// but no `introduced_at` until it's mentioned.
data Memory { entry: Int, kept_values: Values, introduced_at: Int? }
data Pick { source: Int, character: Int?, entry: Int, form: Int = 0, values: Values }

// A word of a unique list that's in the text, and the character whose word it is, if any.
data Use { source: Int, first_form: Text, character: Int? }

data State {
  characters: [Memory?; 3] = [none, none, none],
  // These are sorted, so that the order in which they were chosen makes no new states.
  uses: List<Use> = [],
  picks: List<Pick> = [],
  text: Text = "",
}

data Task {
  source: Int,
  character: Int?,
  only_entry: Int?,
  values: Values,
  state: State,
  depth: Int,
}

// To learn whether there's any expansion, the search needn't keep picks or text, and is much
// faster.
type Goal = any_expansion | every_expansion | follow(List<Choice>)

// The search for every expansion gives up once it has filled this many slots.
const max_filled = 400

type Explorer {
  sketch: read Sketch,
  goal: Goal,
  max_depth: Int,
  known: Map<Task, Set<State>> = Map(),
  filled: Int = 0,
}

fn Explorer.gave_up(self) -> Bool { @goal is :every_expansion and @filled > max_filled }

// Returns every state that filling one slot can lead to.
fn Explorer.outcomes(edit self, task: Task) -> Set<State> {
  if task.depth > @max_depth or @gave_up() { return Set() }
  if @known.get(task) is some(states) { return states }

  grammar = @sketch
  var found = Set<State>()
  entries = grammar.entries_for(task.source, task.character)
  for at, entry in entries {
    if task.only_entry is some(only) and at != only { continue }
    pick = Pick { source: task.source, character: task.character, entry: at, values: task.values }
    if @goal is :follow(choices) {
      if choices.get(task.state.picks.size) != choice_of(grammar, pick, task.state.picks.size) {
        continue
      }

      // A line that's repeated gives the same expansion, and so do two forms that both suit. To
      // follow them all would double the work at each choice.
      if entries[..at].any(earlier => earlier.line() == entry.line()) { continue }
    }

    uses = uses_after(grammar, task, entry) else continue
    for position, form in entry.forms {
      if not suits(entry.tags, task.values) or not suits(form.tags, task.values) { continue }
      var state = State { ..task.state, uses }
      if @goal is not :any_expansion {
        state.picks.push(Pick { ..pick, form: position })
        state.text.add(form.text)
      }

      found.add_all(@after_slots(form.slots, task, state))
      if @goal is :follow(_) { break }
    }
  }

  @known[task] = found
  found
}

// Returns the words that are used up once a slot has this entry, or none if it can't have it.
fn uses_after(grammar: Sketch, task: Task, entry: Entry) -> List<Use>? {
  var uses = copy task.state.uses
  if not grammar.sources[task.source].is_unique { return uses }
  use = Use { source: task.source, first_form: entry.forms[0].text, character: task.character }
  if use.character is not none and uses.has(use) { return uses }

  for earlier in uses {
    are_members = [earlier, use].all(each => {
      each.character is some(character) and grammar.cast[character] is not none
    })

    if earlier.source == use.source and earlier.first_form == use.first_form and not are_members {
      return none
    }
  }

  uses.push(use)
  uses.sorted_by(each => (each.source, each.first_form[..], each.character else -1))
}

// The values that a template's two groups have been given so far.
type Groups = [Values; 2]

const no_values: Values = [none, none, none]

fn Explorer.after_slots(edit self, slots: [Slot], rule: Task, start: State) -> Set<State> {
  grammar = @sketch
  var paths = Set<(State, Groups)>()
  paths.add((start, [no_values, no_values]))
  for slot in slots {
    var next = Set<(State, Groups)>()
    suited = grammar.sources[slot.source].all_values().filter(each => suits(slot.tags, each))
    for (state, groups) in paths {
      for values in suited {
        new_groups = agree(grammar, slot, values, rule.values, state, groups) else continue
        for (only_entry, before) in casting(grammar, slot, values, state) {
          task = Task {
            source: slot.source,
            character: slot.character,
            only_entry,
            values,
            state: before,
            depth: rule.depth + 1,
          }

          for after in @outcomes(task) {
            var closed = copy after
            if @goal is not :any_expansion { close_slot(edit closed.text, state.text.size, slot) }
            next.add((closed, new_groups))
            @filled += 1
          }
        }
      }
    }

    paths = next
  }

  Set.of(paths.map(((state, _)) => state))
}

// Finishes a slot whose text began at `start`.
fn close_slot(edit text: Text, start: Size, slot: Slot) {
  var awaited: u8? = none
  for at in start..text.size {
    byte = text[at]
    if awaited is some(closer) {
      if byte == closer { awaited = none }
    } else if byte == '<' and text[at..].has('>') {
      awaited = '>'
    } else if byte == '[' and text[at..].has(']') {
      awaited = ']'
    } else if byte.is_letter() or byte.is_digit() {
      if slot.is_capitalized {
        text = "{text[..at]}{text[at..at + 1].upper_ascii()}{text[at + 1..]}"
      }

      break
    }
  }

  text.add(slot.suffix)
}

// Returns the groups with a slot's values in them, or none if those break one of its links.
fn agree(
  grammar: Sketch,
  slot: Slot,
  values: Values,
  rule: Values,
  state: State,
  groups: Groups,
) -> Groups? {
  var updated = groups
  for link in slot.links {
    theirs = match link.partner {
      :rule => rule
      :character(character) => (try state.characters[character]).kept_values
      :group(group) => groups[group]
    }

    for feature in grammar.covered(slot, link) {
      if theirs[feature] is not none and theirs[feature] != values[feature] { return none }
      if link.partner is :group(group) { updated[group][feature] = values[feature] }
    }
  }

  updated
}

// Returns each word that a slot's character could have, with the state that remembers it.
fn casting(grammar: Sketch, slot: Slot, values: Values, state: State) -> List<(Int?, State)> {
  character = slot.character else return [(none, state)]
  kept_values = grammar.roles[character].kept_of(values)
  if state.characters[character] is some(memory) {
    if memory.kept_values != kept_values or slot.prefix == "new " { return [] }
    var after = copy state
    after.characters[character] = Memory {
      ..memory,
      introduced_at: memory.introduced_at else state.picks.size,
    }

    return [(memory.entry, after)]
  }

  if slot.prefix == "known " { return [] }
  if grammar.cast[character] is some(player) and player.kept_values != kept_values { return [] }
  var options = List<(Int?, State)>()
  for entry, word in grammar.entries_for(slot.source, character) {
    is_taken = grammar.cast[character] is none and [0, 1, 2].any(other => {
      grammar.roles[other].source == slot.source
        and player_of(grammar, state, other) is some(rival)
        and rival.word.forms[0].text == word.forms[0].text
    })

    if is_taken { continue }
    var after = copy state
    after.characters[character] = Memory { entry, kept_values, introduced_at: state.picks.size }
    options.push((entry, after))
  }

  options
}

// Returns who a character is by now, if it's anyone.
fn player_of(grammar: Sketch, state: State, character: Int) -> Player? {
  memory = state.characters[character] else return grammar.cast[character]
  if grammar.cast[character] is some(player) { return Player { ..player, is_known: true } }
  word = grammar.sources[grammar.roles[character].source].entries[memory.entry]
  Player { word, is_own: false, kept_values: memory.kept_values, is_known: true }
}

fn first_state(grammar: Sketch) -> State {
  var state = State {}
  for character, member in grammar.cast {
    if member is some(player) and player.is_known {
      state.characters[character] = Memory {
        entry: 0,
        kept_values: player.kept_values,
        introduced_at: none,
      }
    }
  }

  state
}

// Returns the states that an expansion can end in, or none if there are too many to list.
fn endings(grammar: Sketch, tags: [Tag], take goal: Goal, depth: Int) -> List<State>? {
  var explorer = Explorer { sketch: grammar, goal, max_depth: depth }
  suited = grammar.sources[grammar.start].all_values().filter(values => suits(tags, values))
  states = suited.flat_map(values => {
    explorer.outcomes(Task {
      source: grammar.start,
      character: none,
      only_entry: none,
      values,
      state: first_state(grammar),
      depth: 0,
    }).keys()
  })

  if explorer.gave_up() { none } else { states }
}

fn named(values: Values) -> Map<Text, Text> {
  var features = Map<Text, Text>()
  for feature, each in values {
    if each is some(value) { features["f{feature}"] = Tag { feature, value }.name() }
  }

  features
}

fn own_word(word: Entry) -> phrases.Word {
  :own(word.forms.map(form => OwnForm { text: form.text, tags: form.tags.map(tag => tag.name()) }))
}

fn cast_of(grammar: Sketch, state: State = State {}) -> Cast {
  var cast = Cast()
  for character, role in grammar.roles {
    player = player_of(grammar, state, character) else continue
    word = player.word
    features = named(player.kept_values)
    cast["c{character}"] = Member {
      word: if player.is_own { own_word(word) } else { :pinned(word.forms[0].text, word.line()) },
      values: role.kept.map(feature => copy features["f{feature}"]),
      status: if player.is_known { :known } else { :waiting },
    }
  }

  cast
}

fn choice_of(grammar: Sketch, pick: Pick, at: Int) -> Choice {
  entry = grammar.entries_for(pick.source, pick.character)[pick.entry]
  is_own = pick.character is some(character) and grammar.cast[character]?.is_own == true
  Choice {
    source: "s{pick.source}",
    character: pick.character.map(character => "c{character}"),
    line: if is_own { entry.forms[0].text } else { entry.line() },
    features: named(pick.values),
    cast: if at == 0 and grammar.cast.any(each => each is not none) {
      cast_of(grammar)
    } else {
      none
    },
  }
}

fn expansion_of(grammar: Sketch, state: State) -> Expansion {
  var characters = Map<Text, Character>()
  for at, pick in state.picks {
    character = pick.character else continue
    memory = state.characters[character] else panic("a mention is remembered")
    if memory.introduced_at != at { continue }
    characters["c{character}"] = Character {
      word: grammar.entries_for(pick.source, character)[memory.entry].forms[0].text,
      features: named(memory.kept_values),
      introduced_at: at,
    }
  }

  Expansion {
    text: state.text,
    choices: List.filled_by(state.picks.size, at => choice_of(grammar, state.picks[at], at)),
    characters,
    cast: cast_of(grammar, state),
  }
}

// Returns the expansion that some choices make, or none if the rules don't allow them.
fn judge(grammar: Sketch, tags: [Tag], choices: [Choice], depth: Int) -> Expansion? {
  states = endings(grammar, tags, :follow(choices), depth) else panic("following never gives up")
  expansion_of(grammar, try states.first_where(state => state.picks.size == choices.size))
}

fn expand(
  grammar: Grammar,
  drawn: Sketch,
  edit rng: Rng,
  limits: Limits = Limits { max_depth },
) -> Expansion {
  tags = drawn.start_tags.map(tag => tag.name())
  grammar.expand("s{drawn.start}", edit rng, tags.map(tag => tag[..]), limits, cast_of(drawn))
}

fn expect_true_failure(drawn: Sketch, tags: [Tag], failure: ExpandError) {
  expect failure is :nothing_fits(_) | :too_deep

  // If the limit isn't blamed, then a higher one mustn't help.
  depth = if failure is :too_deep { max_depth } else { max_depth + 2 }
  expect endings(drawn, tags, :any_expansion, depth)?.size == 0
}

// Returns whether the grammar had an expansion.
fn compare(drawn: Sketch, edit rng: Rng) -> Bool {
  grammar = phrases.parse(drawn.written())
  expansion = expand(grammar, drawn, edit rng) catch e {
    expect_true_failure(drawn, drawn.start_tags, e)
    return false
  }

  expect judge(drawn, drawn.start_tags, expansion.choices, max_depth) == expansion
  expect expansion.characters.values().map(character => character.introduced_at).is_sorted()
  expect grammar.replay(expansion.choices) == expansion
  true
}

test "it gives an expansion that the rules allow, and only fails if there's none" (seed: Int) {
  var rng = random.new(seed)
  for _ in 0..10 { _ = compare(random_sketch(edit rng), edit rng) }
}

test "so it does for a long expansion whose words have forms that overlap" {
  var rng = random.new(774)
  for _ in 0..10 { _ = compare(random_sketch(edit rng), edit rng) }
}

test "the same holds for a fixed sample, which has plenty of both outcomes" {
  set_time_limit(120s)
  var rng = random.new(1), successes = 0
  for _ in 0..2000 {
    if compare(random_sketch(edit rng), edit rng) { successes += 1 }
  }

  expect 400 < successes < 1600
}

// This needs no exhaustive search, so it can try many more grammars. A search that backs up too far
// fails with some random numbers, and not with others.
fn expect_same_outcome(drawn: Sketch, edit rng: Rng) {
  grammar = phrases.parse(drawn.written())
  fits = List.filled_by(8, _ => {
    _ = expand(grammar, drawn, edit rng) catch _ { return false }
    true
  })

  expect fits.all(each => each == fits[0])
}

test "whether anything fits doesn't depend on the random numbers" (seed: Int) {
  var rng = random.new(seed)
  for _ in 0..10 { expect_same_outcome(random_sketch(edit rng), edit rng) }
}

test "nor does it in a large fixed sample" {
  set_time_limit(120s)
  var rng = random.new(4)
  for _ in 0..15_000 { expect_same_outcome(random_sketch(edit rng), edit rng) }
}

test "a grammar that has a shallow expansion gives one at the usual max_depth too" {
  set_time_limit(180s)
  var rng = random.new(6)
  for _ in 0..2000 {
    drawn = sketch_with_shared_slots(edit rng)
    grammar = phrases.parse(drawn.written())
    _ = expand(grammar, drawn, edit rng) catch _ { continue }
    expect expand(grammar, drawn, edit rng, Limits { max_steps: 100_000 }) succeeds
  }
}

// These grammars are too small to fill a turn of 10,000 steps, so this gives the full search, the
// shallow one and the guided one turns of just a few.
fn compare_in_short_turns(drawn: Sketch, edit rng: Rng) {
  grammar = reader.read_grammar(drawn.written())
  start = model.Slot { source: "s{drawn.start}" }
  turn = rng.between(1, 4)
  cast = cast_of(drawn)
  actors = checker.check(grammar, cast)
  limits = Limits { max_depth }
  var choices = search.find_choices(grammar, actors, start, limits, edit rng, turn) catch e {
    expect_true_failure(drawn, [], e)
    return
  }

  if not cast.is_empty() { choices[0].cast = cast }
  expect judge(drawn, [], choices, max_depth) is not none
}

test "searches that take turns give an allowed expansion, or a true failure" (seed: Int) {
  var rng = random.new(seed)
  for _ in 0..10 {
    compare_in_short_turns(sketch_with_shared_slots(edit rng), edit rng)
  }
}

test "so they do in a fixed sample" {
  set_time_limit(120s)
  var rng = random.new(7)
  for _ in 0..2000 {
    compare_in_short_turns(sketch_with_shared_slots(edit rng), edit rng)
  }
}

// Writes a grammar's lists, rules and characters under other names, so that it can go beside
// another.
fn renamed(drawn: Sketch) -> Text {
  var text = drawn.written().lines()[value_counts.size..].join("\n")
  for number in 0..drawn.sources.size {
    for initial in ["s", "S", "c", "C"] {
      text = text.replace("{initial}{number}", "{initial}_other{number}")
    }
  }

  text
}

test "when nothing fits, it doesn't name a slot in a part of the text that fitted" (seed: Int) {
  var rng = random.new(seed)
  for _ in 0..10 {
    opening = random_sketch(edit rng)
    rest = random_sketch(edit rng)
    both = "rule both\n  \{s_other{opening.start}}\{s{rest.start}}"
    grammar = phrases.parse("{rest.written()}{renamed(opening)}\n{both}")
    _ = grammar.expand("s_other{opening.start}", edit rng, [], Limits { max_depth }) catch _ {
      continue
    }

    _ = grammar.expand("both", edit rng, [], Limits { max_depth: max_depth + 1 }) catch e {
      expect e is :too_deep or (e is :nothing_fits(end) and not end.source.contains("other"))
    }
  }
}

test "too few steps are reported as that, and never change the answer" (seed: Int) {
  var rng = random.new(seed)
  drawn = random_sketch(edit rng)
  grammar = phrases.parse(drawn.written())
  var first = copy rng
  unhurried = expand(grammar, drawn, edit first) catch _ { return }
  for max_steps in 0..40 {
    var again = copy rng
    hurried = expand(grammar, drawn, edit again, Limits { max_depth, max_steps }) catch e {
      expect e is :too_many_steps
      continue
    }

    expect hurried == unhurried
  }
}

// A way to an expansion. Several can lead to the same one, as when a line is repeated.
data Route { expansion: Expansion, chance: F64 }

// What's left to chance, in order: each slot's line and form, and then the values that are open.
fn decisions(state: State) -> List<Int?> {
  var found = List<Int?>()
  for pick in state.picks { found.extend([pick.entry, pick.form]) }
  for pick in state.picks { found.extend(pick.values) }
  found
}

// Returns every route, or none if there are too many. At each decision, whatever can still lead to
// an expansion is equally likely.
fn routes(grammar: Sketch) -> List<Route>? {
  states = try endings(grammar, grammar.start_tags, :every_expansion, max_depth)
  var options = Map<List<Int?>, Set<Int?>>()
  for state in states {
    made = decisions(state)
    for at, decision in made { options.get_or_insert(copy made[..at], Set()).add(decision) }
  }

  states.map(state => {
    made = decisions(state)
    var chance = 1.0
    for at in 0..made.size { chance /= F64(options[made[..at]].size) }
    Route { expansion: expansion_of(grammar, state), chance }
  })
}

// A route that's this likely is missed in this many draws less than once in 10^17 times. A few are
// far rarer, and aren't waited for.
const least_chance = 0.0005
const max_draws = 80_000

// Expands a grammar until each of its expansions has come out, down to the values that no form
// settles. Whatever an abandoned attempt left behind would keep some from ever coming. Returns how
// many routes it waited for.
fn draw_all(drawn: Sketch, edit rng: Rng) -> Size {
  allowed = routes(drawn) else return 0
  grammar = phrases.parse(drawn.written())
  var missing = allowed.filter(route => route.chance >= least_chance)
  awaited = missing.size
  for _ in 0..max_draws {
    if missing.is_empty() { break }
    expansion = expand(grammar, drawn, edit rng)
    expect allowed.any(route => route.expansion == expansion)
    missing.retain(route => route.expansion != expansion)
  }

  expect missing.is_empty()
  awaited
}

test "every expansion that the rules allow can come out" (seed: Int) {
  var rng = random.new(seed)
  for _ in 0..3 { _ = draw_all(random_sketch(edit rng), edit rng) }
}

test "so it can in a fixed sample, where plenty of grammars have several" {
  set_time_limit(120s)
  var rng = random.new(2), varied = 0
  for _ in 0..2000 {
    if draw_all(random_sketch(edit rng), edit rng) >= 5 { varied += 1 }
  }

  expect varied > 400
}

fn expect_nothing_lost(drawn: Sketch, edit rng: Rng) {
  _ = compare(drawn, edit rng)
  expect_same_outcome(drawn, edit rng)
  _ = draw_all(drawn, edit rng)
}

test "no expansion is lost where templates share slots" (seed: Int) {
  var rng = random.new(seed)
  for _ in 0..3 {
    expect_nothing_lost(sketch_with_shared_slots(edit rng), edit rng)
  }
}

test "nor is any in a fixed sample" {
  set_time_limit(120s)
  var rng = random.new(5)
  for _ in 0..800 {
    expect_nothing_lost(sketch_with_shared_slots(edit rng), edit rng)
  }
}

test "each line that fits is equally likely, however the search backs up" {
  set_time_limit(120s)
  draws = 500
  has_unique_lists = each(false, true)
  var rng = random.new(3), varied = 0
  while varied < 150 {
    drawn = if has_unique_lists {
      sketch_with_unique_lists(edit rng)
    } else {
      random_sketch(edit rng)
    }

    allowed = routes(drawn) else continue
    var chances = Map<Text, F64>(), counts = Map<Text, Int>()
    for route in allowed {
      chances.get_or_insert(route.expansion.text, 0.0) += route.chance
    }

    if chances.size < 2 { continue }
    varied += 1
    grammar = phrases.parse(drawn.written())
    for _ in 0..draws { counts.increment(expand(grammar, drawn, edit rng).text) }
    for text, chance in chances {
      // Five standard deviations, and a little for a text that's rare.
      mean = chance * F64(draws)
      expect (F64(counts.get(text) else 0) - mean).abs()
        < 5.0 * (mean * (1.0 - chance)).sqrt() + 3.0
    }
  }
}

// Changes one choice to something else from the same grammar, or moves it or drops it. The first
// choice keeps its source, since a replay may start from any.
fn tamper(edit choices: List<Choice>, drawn: Sketch, edit rng: Rng) {
  at = rng.below(choices.size)
  other = rng.below(choices.size)
  feature = rng.below(value_counts.size)
  match rng.below(12) {
    0 => choices[at].line = choices[other].line
    1 => if at > 0 { choices[at] = choices[other] }
    2 => if at > 0 and other > 0 { choices.swap(at, other) }
    3 => if at > 0 { _ = choices.remove(at) }
    4 => choices.push(choices[other])
    5 => choices[at].character = choices[other].character
    6 => _ = choices[at].features.swap_remove("f{feature}")
    7 | 8 => {
      source = choices[at].source[1..].to_int() else panic("a source goes by its number")
      entries = drawn.sources[source].entries
      choices[at].line = entries[rng.below(entries.size)].line()
    }
    else => choices[at].features["f{feature}"] = "f{feature}v{rng.below(value_counts[feature])}"
  }
}

fn compare_tampered(drawn: Sketch, edit rng: Rng) {
  grammar = phrases.parse(drawn.written())
  expansion = expand(grammar, drawn, edit rng) catch _ { return }
  for _ in 0..4 {
    var choices = copy expansion.choices
    for _ in 0..=rng.below(3) { tamper(edit choices, drawn, edit rng) }
    match judge(drawn, [], choices, choices.size) {
      some(allowed) => expect grammar.replay(choices) == allowed
      none => expect grammar.replay(choices) fails _
    }
  }
}

test "choices that were tampered with are replayed just if the rules allow them" (seed: Int) {
  var rng = random.new(seed)
  for _ in 0..10 { compare_tampered(random_sketch(edit rng), edit rng) }
}

test "a capital goes where the rules say, in each short run of brackets and letters" {
  set_time_limit(120s)
  text = List.filled_by(each(1..=5), _ => each("<", ">", "[", "]", "a", "1")).join("") + "z"
  var expected = copy text, rng = random.new(1)
  close_slot(edit expected, 0, Slot { source: 0, is_capitalized: true, suffix: ">]" })
  grammar = phrases.parse("words word\n  {phrases.escape(text)}\nrule start\n  <\\[\{Word}>\\]")
  expect grammar.expand("start", edit rng).text == "<[{expected}"
}

fn compare_every_way(drawn: Sketch, edit rng: Rng) {
  expect_nothing_lost(drawn, edit rng)
  compare_in_short_turns(drawn, edit rng)
  compare_tampered(drawn, edit rng)
}

test "with a cast, it gives and replays just the expansions that the rules allow" (seed: Int) {
  var rng = random.new(seed)
  for _ in 0..3 { compare_every_way(sketch_with_cast(edit rng), edit rng) }
}

test "so it does for a fixed sample of casts" {
  set_time_limit(180s)
  var rng = random.new(8)
  for _ in 0..1500 { compare_every_way(sketch_with_cast(edit rng), edit rng) }
}

test "with unique lists, it gives and replays just the expansions that the rules allow" (
  seed: Int,
) {
  var rng = random.new(seed)
  for _ in 0..3 {
    compare_every_way(sketch_with_unique_lists(edit rng), edit rng)
  }
}

test "so it does for a fixed sample of unique lists" {
  set_time_limit(180s)
  var rng = random.new(10)
  for _ in 0..1500 {
    compare_every_way(sketch_with_unique_lists(edit rng), edit rng)
  }
}

// Tampering seldom repeats a word and breaks nothing else, but the same grammar with no unique list
// often does.
test "choices from before a list was unique are refused just if they repeat a word of it" {
  set_time_limit(120s)
  var rng = random.new(11), accepted = 0, refused = 0
  for _ in 0..2000 {
    drawn = sketch_with_unique_lists(edit rng)
    lax = phrases.parse(drawn.written().replace("unique ", ""))
    expansion = expand(lax, drawn, edit rng) catch _ { continue }
    grammar = phrases.parse(drawn.written())
    if judge(drawn, [], expansion.choices, max_depth) is none {
      expect grammar.replay(expansion.choices) fails ReplayError { reason: :chosen_twice, .. }
      refused += 1
    } else {
      expect grammar.replay(expansion.choices) == expansion
      accepted += 1
    }
  }

  expect accepted > 100 and refused > 100
}

test "each cast that comes back is accepted, and its members never change" (seed: Int) {
  var rng = random.new(seed)
  drawn = sketch_with_cast(edit rng)
  grammar = phrases.parse(drawn.written())
  var cast = cast_of(drawn)
  for _ in 0..10 {
    name = "s{rng.below(drawn.sources.size)}"
    expansion = grammar.expand(name, edit rng, [], Limits { max_depth }, cast) catch e {
      expect e is :nothing_fits(_) | :too_deep
      continue
    }

    for character, member in cast {
      status = if expansion.characters.has(character) {
        phrases.Status.known
      } else {
        member.status
      }

      expect expansion.cast[character] == Member { ..member, status }
    }

    cast = expansion.cast
  }
}

// Returns the word and the kept values of a member for c0, or none if the rules refuse it.
fn settle(drawn: Sketch, word: Entry, is_own: Bool, given: [Tag]) -> (Entry, Values)? {
  role = drawn.roles[0]
  list = drawn.sources[role.source]
  possible = list.all_values().filter(values => {
    given.all(tag => role.kept_of(values)[tag.feature] == tag.value)
  })

  var found = copy word
  if is_own {
    if word.forms.any(form => form.tags.any(tag => not list.features.has(tag.feature))) {
      return none
    }

    for values in list.all_values() {
      suited = word.forms.filter(form => suits(form.tags, values))
      if Set.of(suited.map(form => form.text)).size > 1 { return none }
    }
  } else {
    matches = list.entries.filter(entry => {
      entry.forms[0].text == word.forms[0].text and possible.any(each => entry.has_form_for(each))
    })

    if Set.of(matches.map(entry => entry.line())).size != 1 { return none }
    found = matches[0]
  }

  kept = possible.filter(values => found.has_form_for(values)).map(values => role.kept_of(values))
  if Set.of(kept).size == 1 { (found, kept[0]) } else { none }
}

// Returns whether a random member was accepted.
fn compare_member(drawn: Sketch, grammar: Grammar, edit rng: Rng) -> Bool {
  is_own = rng.chance(0.5)
  all_features: List<Int> = [0, 1, 2]
  features = if rng.chance(0.9) {
    drawn.sources[drawn.roles[0].source].features
  } else {
    all_features
  }

  forms = List.filled_by(if is_own { rng.below(4) } else { 1 }, _ => {
    Form { text: "w{rng.below(3)};", tags: random_tags(edit rng, features, 0.7) }
  })

  word = Entry { tags: [], forms }
  given = random_tags(edit rng, if rng.chance(0.9) { drawn.roles[0].kept } else { features }, 0.5)
  member = Member {
    word: if is_own { own_word(word) } else { :listed(forms[0].text) },
    values: given.map(tag => tag.name()),
    status: :waiting,
  }

  expected = settle(drawn, word, is_own, given)
  expansion = grammar.expand("s0", edit rng, cast: Map.of_pairs([("c0", member)])) catch e {
    expect expected is none and e is :bad_cast(refusal) and refusal.character == "c0"
    return false
  }

  (entry, values) = expected else panic("a bad member was accepted")
  returned = expansion.cast["c0"]
  expect returned.word == if is_own { own_word(word) } else { :pinned(forms[0].text, entry.line()) }
  expect Set.of(returned.values) == Set.of(named(values).values())
  true
}

test "a member is accepted just if the rules allow it, with the word and values that they give" {
  set_time_limit(120s)
  var rng = random.new(9), accepted = 0
  for _ in 0..1000 {
    drawn = random_sketch(edit rng)
    grammar = phrases.parse(drawn.written())
    for _ in 0..20 {
      if compare_member(drawn, grammar, edit rng) { accepted += 1 }
    }
  }

  expect 2000 < accepted < 18_000
}
