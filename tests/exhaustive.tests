// Compares the package with an exhaustive search, on small random grammars. The search here is
// written from README.md's rules. It tries every value of every feature, and shares no code with
// the package.
import phrases { Choice, Limits }
import random { Rng }

// Every list and rule has two features, f0 and f1, and each of those has the values 0 and 1.
type Values = [Int; 2]
type Tags = [Int?; 2]

const all_values: List<Values> = [[0, 0], [0, 1], [1, 0], [1, 1]]
const max_depth = 3

// Sources 0 and 1 are word lists, and the others are rules. Characters 0 and 1 come from list 0,
// and character 2 comes from list 1. Character 1 doesn't keep f1.
const list_count = 2
const source_count = 5
const list_of: List<Int> = [0, 0, 1]

fn keeps(character: Int, feature: Int) -> Bool { character != 1 or feature == 0 }

type Partner = rule | group(Int) | character(Int)
data Link { partner: Partner, feature: Int }
data Slot { source: Int, character: Int?, prefix: Text, tags: Tags, links: List<Link> }

// Each form's label is different, so a text shows which forms it was made from.
data Form { label: Text, tags: Tags, slots: List<Slot> = [] }
type Entry = List<Form>
type Sources = List<List<Entry>>

fn random_tags(edit rng: Rng, chance: F64) -> Tags {
  var tags: Tags = [none, none]
  for edit tag in tags {
    if rng.chance(chance) { tag = rng.below(2) }
  }

  tags
}

fn random_slot(edit rng: Rng) -> Slot {
  var slot = Slot {
    source: rng.below(source_count),
    character: none,
    prefix: "",
    tags: random_tags(edit rng, 0.1),
    links: [],
  }

  if rng.chance(0.35) {
    character = rng.below(3)
    slot.character = character
    slot.source = list_of[character]
    slot.prefix = ["", "", "", "", "new ", "known "][rng.below(6)]
  }

  for _ in 0..rng.below(4) {
    partners: List<Partner> = [
      :rule,
      :rule,
      :group(0),
      :group(0),
      :group(1),
      :character(rng.below(3)),
    ]
    link = Link { partner: partners[rng.below(6)], feature: rng.below(2) }
    if link.partner is not :character(1) or link.feature == 0 { slot.links.push_unique(link) }
  }

  slot
}

fn random_template(edit rng: Rng, label: Str) -> Entry {
  drawn = List.filled_by(rng.below(5), _ => random_slot(edit rng))
  var slots = copy drawn
  for edit slot in slots {
    // A grammar with a group of one slot would be refused.
    slot.links.retain(link => {
      link.partner is not :group(_) or drawn.count(other => other.links.has(link)) > 1
    })
  }

  [Form { label: "{label};", tags: random_tags(edit rng, 0.2), slots }]
}

fn random_word(edit rng: Rng, label: Str) -> Entry {
  var tags = random_tags(edit rng, 0.7)
  if rng.chance(0.6) { return [Form { label: "{label};", tags }] }
  feature = rng.below(2)
  List.filled_by(2, value => {
    tags[feature] = value
    Form { label: "{label}.{value};", tags }
  })
}

fn random_sources(edit rng: Rng) -> Sources {
  List.filled_by(source_count, source => List.filled_by(1 + rng.below(3), entry => {
    label = "{source}.{entry}"
    if source < list_count {
      random_word(edit rng, label)
    } else {
      random_template(edit rng, label)
    }
  }))
}

fn written_tags(tags: Tags) -> Text {
  var text = ""
  for feature, tag in tags {
    if tag is some(value) { text.add(" f{feature}v{value}") }
  }

  text
}

fn written_slot(slot: Slot) -> Text {
  name = if slot.character is some(character) { "c{character}" } else { "s{slot.source}" }
  links = slot.links.map(link => match link.partner {
    :rule => " ~self.f{link.feature}"
    :group(group) => " ~g{group}.f{link.feature}"
    :character(character) => " ~c{character}.f{link.feature}"
  })

  "\{{slot.prefix}{name}{written_tags(slot.tags)}{links.join("")}}"
}

fn written_grammar(sources: Sources) -> Text {
  var text = "feature f0: f0v0 f0v1\nfeature f1: f1v0 f1v1\n"
    + "character c0: s0\ncharacter c1: s0 except f1\ncharacter c2: s1\n"
  for source, entries in sources {
    text.add("{if source < list_count { "words" } else { "rule" }} s{source}: f0 f1\n")
    for entry in entries {
      forms = entry.map(form => if source < list_count {
        "{form.label} [{written_tags(form.tags)}]"
      } else {
        "[{written_tags(form.tags)}] {form.label}{form.slots.map(written_slot).join("")}"
      })

      text.add("  {forms.join(" | ")}\n")
    }
  }

  text
}

// What's known part of the way through an expansion: the characters, and how much text there is.
data Memory { entry: Int, values: Values }
data State { characters: [Memory?; 3] = [none, none, none], offset: Int = 0 }
data Task { source: Int, only_entry: Int?, values: Values, state: State, depth: Int }

// If there's a `target`, only expansions that spell it are counted.
type Explorer {
  sources: Sources,
  target: Text?,
  max_depth: Int,
  known: Map<Task, Set<State>> = Map(),
}

fn suits(tags: Tags, values: Values) -> Bool {
  [0, 1].all(feature => tags[feature] is none or tags[feature] == values[feature])
}

// Returns every state that filling one slot can lead to.
fn Explorer.outcomes(edit self, task: Task) -> Set<State> {
  if task.depth > @max_depth { return Set() }
  if @known.get(task) is some(states) { return states }

  var found = Set<State>()
  for at, entry in copy @sources[task.source] {
    if task.only_entry is some(only) and at != only { continue }
    for form in entry.filter(form => suits(form.tags, task.values)) {
      var state = task.state
      if @target is some(text) {
        if not text[state.offset..].starts_with(form.label) { continue }
        state.offset += form.label.size
      }

      found.add_all(@after_slots(form.slots, task, state))
    }
  }

  @known[task] = found
  found
}

// The values that a template's groups have been given so far.
type Groups = [Int?; 4]

fn Explorer.after_slots(edit self, slots: [Slot], rule: Task, start: State) -> Set<State> {
  var paths = Set<(State, Groups)>()
  paths.add((start, [none, none, none, none]))
  for slot in slots {
    var next = Set<(State, Groups)>()
    for (state, groups) in paths {
      for values in all_values.filter(each => suits(slot.tags, each)) {
        new_groups = agree(slot.links, values, rule.values, state, groups) else continue
        for (only_entry, before) in casting(slot, values, state, @sources[slot.source].size) {
          task = Task {
            source: slot.source,
            only_entry,
            values,
            state: before,
            depth: rule.depth + 1,
          }

          for after in @outcomes(task) { next.add((after, new_groups)) }
        }
      }
    }

    paths = next
  }

  Set.of(paths.map(((state, _)) => state))
}

fn agree(links: [Link], values: Values, rule: Values, state: State, groups: Groups) -> Groups? {
  var updated = groups
  for link in links {
    expected = match link.partner {
      :rule => rule[link.feature]
      :character(character) => (try state.characters[character]).values[link.feature]
      :group(group) => groups[group * 2 + link.feature] else values[link.feature]
    }

    if values[link.feature] != expected { return none }
    if link.partner is :group(group) { updated[group * 2 + link.feature] = expected }
  }

  updated
}

// Returns each word that a slot's character could have, with the state that remembers it.
fn casting(slot: Slot, values: Values, state: State, word_count: Size) -> List<(Int?, State)> {
  character = slot.character else return [(none, state)]
  if state.characters[character] is some(memory) {
    is_same = [0, 1].all(at => not keeps(character, at) or memory.values[at] == values[at])
    return if is_same and slot.prefix != "new " { [(memory.entry, state)] } else { [] }
  }

  if slot.prefix == "known " { return [] }
  var options = List<(Int?, State)>()
  for entry in 0..word_count {
    if character < 2 and state.characters[1 - character]?.entry == entry { continue }
    var after = state
    after.characters[character] = Memory { entry, values }
    options.push((entry, after))
  }

  options
}

fn endings(sources: Sources, target: Text?, depth: Int = max_depth) -> List<State> {
  var explorer = Explorer { sources, target, max_depth: depth }
  all_values.flat_map(values => {
    explorer.outcomes(Task {
      source: list_count,
      only_entry: none,
      values,
      state: State {},
      depth: 0,
    }).keys()
  })
}

// Returns whether the grammar had an expansion.
fn compare(edit rng: Rng) -> Bool {
  sources = random_sources(edit rng)
  grammar = phrases.parse(written_grammar(sources))
  expansion = grammar.expand("s{list_count}", edit rng, limits: Limits { max_depth }) catch e {
    expect e is :nothing_fits(_) | :too_deep

    // If the limit isn't blamed, then a higher one mustn't help.
    expect endings(sources, none, if e is :too_deep { max_depth } else { max_depth + 2 }).is_empty()
    return false
  }

  expect endings(sources, expansion.text).any(state => {
    state.offset == expansion.text.size and [0, 1, 2].all(character => {
      expansion.characters.has("c{character}") == (state.characters[character] is not none)
    })
  })

  expect grammar.replay(expansion.choices) == expansion
  true
}

test "it gives a text that the rules allow, and only fails if there's none" (seed: Int) {
  var rng = random.new(seed)
  for _ in 0..10 { _ = compare(edit rng) }
}

test "the same holds for a fixed sample, which has plenty of both outcomes" {
  set_time_limit(120s)
  var rng = random.new(1), successes = 0
  for _ in 0..2000 {
    if compare(edit rng) { successes += 1 }
  }

  expect 400 < successes < 1600
}

// Changes one choice, or one of its features, to something else from the same grammar.
fn tamper(edit choices: List<Choice>, edit rng: Rng) {
  at = rng.below(choices.size)
  other = copy choices[rng.below(choices.size)]
  feature = rng.below(2)
  match rng.below(4) {
    0 => choices[at].line = other.line
    1 => if at > 0 { choices[at] = other }
    else => choices[at].features["f{feature}"] = "f{feature}v{rng.below(2)}"
  }
}

test "choices that were tampered with are refused, unless the rules allow their text" (seed: Int) {
  var rng = random.new(seed)
  for _ in 0..10 {
    sources = random_sources(edit rng)
    grammar = phrases.parse(written_grammar(sources))
    expansion = grammar.expand("s{list_count}", edit rng, limits: Limits { max_depth }) catch _ {
      continue
    }

    var choices = copy expansion.choices
    for _ in 0..=rng.below(3) { tamper(edit choices, edit rng) }
    text = grammar.replay(choices).text catch _ { continue }
    expect endings(sources, text, choices.size).any(state => state.offset == text.size)
  }
}
