// Guides a search towards the templates that introduce the characters who'll be needed later.
//
// Backing up can't do this by itself. An early scene that's wasted on someone who has appeared only
// shows to be at fault once every choice of the scenes after it has been tried.
import ../model { Form, Model }

// A slot that failed for want of some characters, and hasn't been filled since. Earlier slots of
// its template may introduce them. `parent` is that template's frame, and `rule` is its rule's
// name.
pub data Snag {
  parent: Int,
  position: Int,
  rule: Text,
  characters: List<Text>,
  // How many times the search has backed up since.
  failures: Int = 0,
}

// What's been learned from snags.
pub type Wishes {
  // The rules that had one. Only the slots inside them are guided, since a template that's full of
  // characters may be one that never fits.
  rules: Set<Text> = Set(),
  // How many each character was missing from.
  snag_counts: Map<Text, Int> = Map(),
}

pub fn Wishes.new() -> Wishes { Wishes {} }

pub fn Wishes.learn(edit self, snag: Snag) {
  @rules.add(snag.rule)
  for character in snag.characters { @snag_counts.increment(character) }
}

pub fn Wishes.guides_slots_of(self, rule: Str) -> Bool { @rules.has(rule) }

// Returns how much good a template would do if each of its slots introduced someone. A character is
// worth more the more often it's been missed.
pub fn Wishes.worth(self, model: Model, template: Form, has_appeared: fn(Str) -> Bool) -> Int {
  var counted = Set<Text>()
  for slot in template.slots {
    candidates = match slot.character {
      some(name) if slot.timing != :known => Set.of([name])
      else => copy model.sources[slot.source].may_introduce
    }

    missing = candidates.filter(name => not has_appeared(name) and not counted.has(name)).keys()
    if missing.max_by(name => @weight(name)) is some(best) { counted.add(best) }
  }

  counted.map(name => @weight(name)).sum()
}

fn Wishes.weight(self, character: Str) -> Int { 1 + (@snag_counts.get(character) else 0) }
