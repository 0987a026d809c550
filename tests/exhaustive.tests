// Compares the package with an exhaustive search, on small random grammars. The search here is
// written from README.md's rules. It tries every value of every feature, and shares no code with
// the package.
import phrases { Choice, Expansion, Grammar, Limits }
import random { Rng }
import ./sketch { Sketch, Slot, Tag, Values, random_sketch, suits, value_counts }

const max_depth = 3

// What's known part of the way through an expansion: the characters, and how much text there is.
data Memory { entry: Int, kept_values: Values }
data State { characters: [Memory?; 3] = [none, none, none], offset: Int = 0 }
data Task { source: Int, only_entry: Int?, values: Values, state: State, depth: Int }

// If there's a `target`, only expansions that spell it are counted.
type Explorer {
  sketch: read Sketch,
  target: Text?,
  max_depth: Int,
  known: Map<Task, Set<State>> = Map(),
}

// Returns every state that filling one slot can lead to.
fn Explorer.outcomes(edit self, task: Task) -> Set<State> {
  if task.depth > @max_depth { return Set() }
  if @known.get(task) is some(states) { return states }

  grammar = @sketch
  var found = Set<State>()
  for at, entry in grammar.sources[task.source].entries {
    if task.only_entry is some(only) and at != only { continue }
    for form in entry.forms {
      if not suits(entry.tags, task.values) or not suits(form.tags, task.values) { continue }
      var state = task.state
      if @target is some(text) {
        if not text[state.offset..].starts_with(form.text) { continue }
        state.offset += form.text.size
      }

      found.add_all(@after_slots(form.slots, task, state))
    }
  }

  @known[task] = found
  found
}

// The values that a template's two groups have been given so far.
type Groups = [Values; 2]

const no_values: Values = [none, none, none]

fn Explorer.after_slots(edit self, slots: [Slot], rule: Task, start: State) -> Set<State> {
  grammar = @sketch
  var paths = Set<(State, Groups)>()
  paths.add((start, [no_values, no_values]))
  for slot in slots {
    var next = Set<(State, Groups)>()
    suited = grammar.sources[slot.source].all_values().filter(each => suits(slot.tags, each))
    for (state, groups) in paths {
      for values in suited {
        new_groups = agree(grammar, slot, values, rule.values, state, groups) else continue
        for (only_entry, before) in casting(grammar, slot, values, state) {
          task = Task {
            source: slot.source,
            only_entry,
            values,
            state: before,
            depth: rule.depth + 1,
          }

          for after in @outcomes(task) { next.add((after, new_groups)) }
        }
      }
    }

    paths = next
  }

  Set.of(paths.map(((state, _)) => state))
}

// Returns the groups with a slot's values in them, or none if those break one of its links.
fn agree(
  grammar: Sketch,
  slot: Slot,
  values: Values,
  rule: Values,
  state: State,
  groups: Groups,
) -> Groups? {
  var updated = groups
  for link in slot.links {
    theirs = match link.partner {
      :rule => rule
      :character(character) => (try state.characters[character]).kept_values
      :group(group) => groups[group]
    }

    for feature in grammar.covered(slot, link) {
      if theirs[feature] is not none and theirs[feature] != values[feature] { return none }
      if link.partner is :group(group) { updated[group][feature] = values[feature] }
    }
  }

  updated
}

// Returns each word that a slot's character could have, with the state that remembers it.
fn casting(grammar: Sketch, slot: Slot, values: Values, state: State) -> List<(Int?, State)> {
  character = slot.character else return [(none, state)]
  var kept_values = no_values
  for feature in grammar.roles[character].kept { kept_values[feature] = values[feature] }
  if state.characters[character] is some(memory) {
    is_same = memory.kept_values == kept_values
    return if is_same and slot.prefix != "new " { [(memory.entry, state)] } else { [] }
  }

  if slot.prefix == "known " { return [] }
  words = grammar.sources[slot.source].entries.map(entry => entry.forms[0].text)
  var options = List<(Int?, State)>()
  for entry, word in words {
    is_taken = [0, 1, 2].any(other => {
      grammar.roles[other].source == slot.source
        and state.characters[other] is some(memory)
        and words[memory.entry] == word
    })

    if is_taken { continue }
    var after = state
    after.characters[character] = Memory { entry, kept_values }
    options.push((entry, after))
  }

  options
}

fn endings(grammar: Sketch, tags: [Tag], target: Text?, depth: Int = max_depth) -> List<State> {
  var explorer = Explorer { sketch: grammar, target, max_depth: depth }
  suited = grammar.sources[grammar.start].all_values().filter(values => suits(tags, values))
  suited.flat_map(values => {
    task = Task { source: grammar.start, only_entry: none, values, state: State {}, depth: 0 }
    explorer.outcomes(task).keys()
  })
}

fn expand(grammar: Grammar, drawn: Sketch, edit rng: Rng) -> Expansion {
  tags = drawn.start_tags.map(tag => tag.name())
  grammar.expand("s{drawn.start}", edit rng, tags.map(tag => tag[..]), Limits { max_depth })
}

// Returns whether the grammar had an expansion.
fn compare(edit rng: Rng) -> Bool {
  drawn = random_sketch(edit rng)
  grammar = phrases.parse(drawn.written())
  expansion = expand(grammar, drawn, edit rng) catch e {
    expect e is :nothing_fits(_) | :too_deep

    // If the limit isn't blamed, then a higher one mustn't help.
    depth = if e is :too_deep { max_depth } else { max_depth + 2 }
    expect endings(drawn, drawn.start_tags, none, depth).is_empty()
    return false
  }

  expect endings(drawn, drawn.start_tags, expansion.text).any(state => {
    state.offset == expansion.text.size and [0, 1, 2].all(character => {
      expansion.characters.has("c{character}") == (state.characters[character] is not none)
    })
  })

  expect grammar.replay(expansion.choices) == expansion
  true
}

test "it gives a text that the rules allow, and only fails if there's none" (seed: Int) {
  var rng = random.new(seed)
  for _ in 0..10 { _ = compare(edit rng) }
}

test "the same holds for a fixed sample, which has plenty of both outcomes" {
  set_time_limit(120s)
  var rng = random.new(1), successes = 0
  for _ in 0..2000 {
    if compare(edit rng) { successes += 1 }
  }

  expect 400 < successes < 1600
}

// Changes one choice, or one of its features, to something else from the same grammar.
fn tamper(edit choices: List<Choice>, edit rng: Rng) {
  at = rng.below(choices.size)
  other = copy choices[rng.below(choices.size)]
  feature = rng.below(value_counts.size)
  match rng.below(4) {
    0 => choices[at].line = other.line
    1 => if at > 0 { choices[at] = other }
    else => choices[at].features["f{feature}"] = "f{feature}v{rng.below(value_counts[feature])}"
  }
}

test "choices that were tampered with are refused, unless the rules allow their text" (seed: Int) {
  var rng = random.new(seed)
  for _ in 0..10 {
    drawn = random_sketch(edit rng)
    grammar = phrases.parse(drawn.written())
    expansion = expand(grammar, drawn, edit rng) catch _ { continue }
    var choices = copy expansion.choices
    for _ in 0..=rng.below(3) { tamper(edit choices, edit rng) }
    text = grammar.replay(choices).text catch _ { continue }
    expect endings(drawn, [], text, choices.size).any(state => state.offset == text.size)
  }
}
