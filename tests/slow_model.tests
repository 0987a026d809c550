// An exhaustive search that says what the package should give for a sketch. It's written from
// README.md's rules, tries every value of every feature, and shares no code with the package, so
// that one slip can't change both. exhaustive.tests has the tests that use it.
import phrases { Cast, Character, Choice, Expansion, Member, OwnForm }
import ./sketch { Entry, Player, Sketch, Slot, Tag, Values, suits }

// Any deeper, and there would be too many expansions to list.
pub const max_depth = 3

// What's known part of the way through an expansion. A known member has a memory from the start,
// but no `introduced_at` until it's mentioned.
data Memory { entry: Int, kept_values: Values, introduced_at: Int? }
data Pick { source: Int, character: Int?, entry: Int, form: Int = 0, values: Values }

// A word of a unique list that's in the text, and the character whose word it is, if any.
data Use { source: Int, first_form: Text, character: Int? }

data State {
  characters: [Memory?; 3] = [none, none, none],
  // These are sorted, so that the order in which they were chosen makes no new states.
  uses: List<Use> = [],
  picks: List<Pick> = [],
  text: Text = "",
}

data Task {
  source: Int,
  character: Int?,
  only_entry: Int?,
  values: Values,
  state: State,
  depth: Int,
}

// To learn whether there's any expansion, the search needn't keep picks or text, and is much
// faster.
type Goal = any_expansion | every_expansion | follow(List<Choice>)

// The search for every expansion gives up once it has filled this many slots.
const max_filled = 400

type Explorer {
  sketch: read Sketch,
  goal: Goal,
  max_depth: Int,
  known: Map<Task, Set<State>> = Map(),
  filled: Int = 0,
}

fn Explorer.gave_up(self) -> Bool { @goal is :every_expansion and @filled > max_filled }

// Returns every state that filling one slot can lead to.
fn Explorer.outcomes(edit self, task: Task) -> Set<State> {
  if task.depth > @max_depth or @gave_up() { return Set() }
  if @known.get(task) is some(states) { return states }

  grammar = @sketch
  var found = Set<State>()
  entries = grammar.entries_for(task.source, task.character)
  for at, entry in entries {
    if task.only_entry is some(only) and at != only { continue }
    pick = Pick { source: task.source, character: task.character, entry: at, values: task.values }
    if @goal is :follow(choices) {
      if choices.get(task.state.picks.size) != choice_of(grammar, pick, task.state.picks.size) {
        continue
      }

      // A line that's repeated gives the same expansion, and so do two forms that both suit. To
      // follow them all would double the work at each choice.
      if entries[..at].any(earlier => earlier.line() == entry.line()) { continue }
    }

    uses = uses_after(grammar, task, entry) else continue
    for position, form in entry.forms {
      if not suits(entry.tags, task.values) or not suits(form.tags, task.values) { continue }
      var state = State { ..task.state, uses }
      if @goal is not :any_expansion {
        state.picks.push(Pick { ..pick, form: position })
        state.text.add(form.text)
      }

      found.add_all(@after_slots(form.slots, task, state))
      if @goal is :follow(_) { break }
    }
  }

  @known[task] = found
  found
}

// Returns the words that are used up once a slot has this entry, or none if it can't have it.
fn uses_after(grammar: Sketch, task: Task, entry: Entry) -> List<Use>? {
  var uses = copy task.state.uses
  if not grammar.sources[task.source].is_unique { return uses }
  use = Use { source: task.source, first_form: entry.forms[0].text, character: task.character }
  if use.character is not none and uses.has(use) { return uses }

  for earlier in uses {
    are_members = [earlier, use].all(each => {
      each.character is some(character) and grammar.cast[character] is not none
    })

    if earlier.source == use.source and earlier.first_form == use.first_form and not are_members {
      return none
    }
  }

  uses.push(use)
  uses.sorted_by(each => (each.source, each.first_form[..], each.character else -1))
}

// The values that a template's two groups have been given so far.
type Groups = [Values; 2]

const no_values: Values = [none, none, none]

fn Explorer.after_slots(edit self, slots: [Slot], rule: Task, start: State) -> Set<State> {
  grammar = @sketch
  var paths = Set<(State, Groups)>()
  paths.add((start, [no_values, no_values]))
  for slot in slots {
    var next = Set<(State, Groups)>()
    suited = grammar.sources[slot.source].all_values().filter(each => suits(slot.tags, each))
    for (state, groups) in paths {
      for values in suited {
        new_groups = agree(grammar, slot, values, rule.values, state, groups) else continue
        for (only_entry, before) in casting(grammar, slot, values, state) {
          task = Task {
            source: slot.source,
            character: slot.character,
            only_entry,
            values,
            state: before,
            depth: rule.depth + 1,
          }

          for after in @outcomes(task) {
            var closed = copy after
            if @goal is not :any_expansion { close_slot(edit closed.text, state.text.size, slot) }
            next.add((closed, new_groups))
            @filled += 1
          }
        }
      }
    }

    paths = next
  }

  Set.of(paths.map(((state, _)) => state))
}

// Finishes a slot whose text began at `start`.
pub fn close_slot(edit text: Text, start: Size, slot: Slot) {
  var awaited: u8? = none
  for at in start..text.size {
    byte = text[at]
    if awaited is some(closer) {
      if byte == closer { awaited = none }
    } else if byte == '<' and text[at..].has('>') {
      awaited = '>'
    } else if byte == '[' and text[at..].has(']') {
      awaited = ']'
    } else if byte.is_letter() or byte.is_digit() {
      if slot.is_capitalized {
        text = "{text[..at]}{text[at..at + 1].upper_ascii()}{text[at + 1..]}"
      }

      break
    }
  }

  text.add(slot.suffix)
}

// Returns the groups with a slot's values in them, or none if those break one of its links.
fn agree(
  grammar: Sketch,
  slot: Slot,
  values: Values,
  rule: Values,
  state: State,
  groups: Groups,
) -> Groups? {
  var updated = groups
  for link in slot.links {
    theirs = match link.partner {
      :rule => rule
      :character(character) => (try state.characters[character]).kept_values
      :group(group) => groups[group]
    }

    for feature in grammar.covered(slot, link) {
      if theirs[feature] is not none and theirs[feature] != values[feature] { return none }
      if link.partner is :group(group) { updated[group][feature] = values[feature] }
    }
  }

  updated
}

// Returns each word that a slot's character could have, with the state that remembers it.
fn casting(grammar: Sketch, slot: Slot, values: Values, state: State) -> List<(Int?, State)> {
  character = slot.character else return [(none, state)]
  kept_values = grammar.roles[character].kept_of(values)
  if state.characters[character] is some(memory) {
    if memory.kept_values != kept_values or slot.prefix == "new " { return [] }
    var after = copy state
    after.characters[character] = Memory {
      ..memory,
      introduced_at: memory.introduced_at else state.picks.size,
    }

    return [(memory.entry, after)]
  }

  if slot.prefix == "known " { return [] }
  if grammar.cast[character] is some(player) and player.kept_values != kept_values { return [] }
  var options = List<(Int?, State)>()
  for entry, word in grammar.entries_for(slot.source, character) {
    is_taken = grammar.cast[character] is none and [0, 1, 2].any(other => {
      grammar.roles[other].source == slot.source
        and player_of(grammar, state, other) is some(rival)
        and rival.word.forms[0].text == word.forms[0].text
    })

    if is_taken { continue }
    var after = copy state
    after.characters[character] = Memory { entry, kept_values, introduced_at: state.picks.size }
    options.push((entry, after))
  }

  options
}

// Returns who a character is by now, if it's anyone.
fn player_of(grammar: Sketch, state: State, character: Int) -> Player? {
  memory = state.characters[character] else return grammar.cast[character]
  if grammar.cast[character] is some(player) { return Player { ..player, is_known: true } }
  word = grammar.sources[grammar.roles[character].source].entries[memory.entry]
  Player { word, is_own: false, kept_values: memory.kept_values, is_known: true }
}

fn first_state(grammar: Sketch) -> State {
  var state = State {}
  for character, member in grammar.cast {
    if member is some(player) and player.is_known {
      state.characters[character] = Memory {
        entry: 0,
        kept_values: player.kept_values,
        introduced_at: none,
      }
    }
  }

  state
}

// Returns the states that an expansion can end in, or none if there are too many to list.
fn endings(grammar: Sketch, tags: [Tag], take goal: Goal, depth: Int) -> List<State>? {
  var explorer = Explorer { sketch: grammar, goal, max_depth: depth }
  suited = grammar.sources[grammar.start].all_values().filter(values => suits(tags, values))
  states = suited.flat_map(values => {
    explorer.outcomes(Task {
      source: grammar.start,
      character: none,
      only_entry: none,
      values,
      state: first_state(grammar),
      depth: 0,
    }).keys()
  })

  if explorer.gave_up() { none } else { states }
}

pub fn has_expansion(grammar: Sketch, tags: [Tag], depth: Int) -> Bool {
  states = endings(grammar, tags, :any_expansion, depth) else panic("this goal never gives up")
  not states.is_empty()
}

pub fn named(values: Values) -> Map<Text, Text> {
  var features = Map<Text, Text>()
  for feature, each in values {
    if each is some(value) { features["f{feature}"] = Tag { feature, value }.name() }
  }

  features
}

pub fn own_word(word: Entry) -> phrases.Word {
  :own(word.forms.map(form => OwnForm { text: form.text, tags: form.tags.map(tag => tag.name()) }))
}

fn cast_of(grammar: Sketch, state: State) -> Cast {
  var cast = Cast()
  for character, role in grammar.roles {
    player = player_of(grammar, state, character) else continue
    word = player.word
    features = named(player.kept_values)
    cast["c{character}"] = Member {
      word: if player.is_own { own_word(word) } else { :pinned(word.forms[0].text, word.line()) },
      values: role.kept.map(feature => copy features["f{feature}"]),
      status: if player.is_known { :known } else { :waiting },
    }
  }

  cast
}

// Returns the cast that a call begins with.
pub fn given_cast(grammar: Sketch) -> Cast { cast_of(grammar, State {}) }

fn choice_of(grammar: Sketch, pick: Pick, at: Int) -> Choice {
  entry = grammar.entries_for(pick.source, pick.character)[pick.entry]
  is_own = pick.character is some(character) and grammar.cast[character]?.is_own == true
  Choice {
    source: "s{pick.source}",
    character: pick.character.map(character => "c{character}"),
    line: if is_own { entry.forms[0].text } else { entry.line() },
    features: named(pick.values),
    cast: if at == 0 and grammar.cast.any(each => each is not none) {
      given_cast(grammar)
    } else {
      none
    },
  }
}

fn expansion_of(grammar: Sketch, state: State) -> Expansion {
  var characters = Map<Text, Character>()
  for at, pick in state.picks {
    character = pick.character else continue
    memory = state.characters[character] else panic("a mention is remembered")
    if memory.introduced_at != at { continue }
    characters["c{character}"] = Character {
      word: grammar.entries_for(pick.source, character)[memory.entry].forms[0].text,
      features: named(memory.kept_values),
      introduced_at: at,
    }
  }

  Expansion {
    text: state.text,
    choices: List.filled_by(state.picks.size, at => choice_of(grammar, state.picks[at], at)),
    characters,
    cast: cast_of(grammar, state),
  }
}

// Returns the expansion that some choices make, or none if the rules don't allow them.
pub fn judge(grammar: Sketch, tags: [Tag], choices: [Choice], depth: Int) -> Expansion? {
  states = endings(grammar, tags, :follow(choices), depth) else panic("following never gives up")
  expansion_of(grammar, try states.first_where(state => state.picks.size == choices.size))
}

// A way to an expansion. Several can lead to the same one, as when a line is repeated.
pub data Route { expansion: Expansion, chance: F64 }

// What's left to chance, in order: each slot's line and form, and then the values that are open.
fn decisions(state: State) -> List<Int?> {
  var found = List<Int?>()
  for pick in state.picks { found.extend([pick.entry, pick.form]) }
  for pick in state.picks { found.extend(pick.values) }
  found
}

// Returns every route, or none if there are too many. At each decision, whatever can still lead to
// an expansion is equally likely.
pub fn routes(grammar: Sketch) -> List<Route>? {
  states = try endings(grammar, grammar.start_tags, :every_expansion, max_depth)
  var options = Map<List<Int?>, Set<Int?>>()
  for state in states {
    made = decisions(state)
    for at, decision in made { options.get_or_insert(copy made[..at], Set()).add(decision) }
  }

  states.map(state => {
    made = decisions(state)
    var chance = 1.0
    for at in 0..made.size { chance /= F64(options[made[..at]].size) }
    Route { expansion: expansion_of(grammar, state), chance }
  })
}

// Returns the word and the kept values of a member for c0, or none if the rules refuse it.
pub fn settle(drawn: Sketch, word: Entry, is_own: Bool, given: [Tag]) -> (Entry, Values)? {
  role = drawn.roles[0]
  list = drawn.sources[role.source]
  possible = list.all_values().filter(values => {
    given.all(tag => role.kept_of(values)[tag.feature] == tag.value)
  })

  var found = copy word
  if is_own {
    if word.forms.any(form => form.tags.any(tag => not list.features.has(tag.feature))) {
      return none
    }

    for values in list.all_values() {
      suited = word.forms.filter(form => suits(form.tags, values))
      if Set.of(suited.map(form => form.text)).size > 1 { return none }
    }
  } else {
    matches = list.entries.filter(entry => {
      entry.forms[0].text == word.forms[0].text and possible.any(each => entry.has_form_for(each))
    })

    if Set.of(matches.map(entry => entry.line())).size != 1 { return none }
    found = matches[0]
  }

  kept = possible.filter(values => found.has_form_for(values)).map(values => role.kept_of(values))
  if Set.of(kept).size == 1 { (found, kept[0]) } else { none }
}
