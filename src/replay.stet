// Builds the text from a list of choices, and refuses any list that the grammar doesn't allow.
import json { Json }
import unicode
import ./model { Entry, Form, Link, Model, Slot, Source, Tags }

// What filled one slot. It holds names and not positions, so it still means the same after words
// are added to the grammar or reordered.
pub data Choice {
  // The word list or rule that was asked for.
  source: Text,
  // The character that was mentioned, if one was.
  character: Text? = none,
  // The word or template that was chosen, as it's written in the grammar.
  line: Text,
  // The value of each of the source's features.
  features: Map<Text, Text> = Map(),
}

pub Choice is Json

pub data Character {
  // The first form of its word.
  word: Text,
  // The features that it keeps throughout the expansion.
  features: Map<Text, Text>,
  // The position of the choice that introduced it.
  introduced_at: Int,
}

// `choices` are in reading order, with each template before the slots in it. `characters` has
// those who appear in the text, by name, in the order that they appear.
pub data Expansion { text: Text, choices: List<Choice>, characters: Map<Text, Character> }

pub table Reason    | message: Str {
  missing           | "is missing"
  left_over         | "has no slot to fill"
  wrong_source      | "isn't the list, rule or character that its slot asks for"
  unknown_line      | "isn't in the grammar"
  bad_features      | "doesn't have one valid value for each of its features"
  no_form           | "has no form with those features"
  against_tags      | "doesn't have the features that its slot asks for"
  disagrees         | "disagrees with a slot that it's linked to"
  bad_timing        | "needs its character to be new, or to be known, and it isn't"
  changed_character | "doesn't match the character that was introduced earlier"
  word_taken        | "is already another character's word"
}

// `at` is the position of a choice that's wrong, counted from 0.
pub data ReplayError { at: Int, reason: Reason }

pub ReplayError is Shown {
  fn text(self) -> Text { "choice {@at} {@reason.message}" }
}

// A choice, with the slot that it fills and the form that it stands for. `parent` is the position
// of the choice whose template has the slot.
pub data Fill {
  choice: read Choice,
  slot: read Slot,
  entry: read Entry,
  form: read Form,
  parent: Int,
}

// The first choice fills this slot, which takes any source.
const first_slot = Slot { source: "" }
const no_parent = -1

pub fn replay(model: Model, choices: [Choice]) -> Expansion fails ReplayError {
  fills = match_slots(model, choices)
  characters = gather_characters(model, fills)
  check_links(fills, characters)
  Expansion { text: join_text(fills), choices: copy choices, characters }
}

// Works out which slot each choice fills.
pub fn match_slots(model: Model, choices: [Choice]) -> List<Fill> fails ReplayError {
  // The slots that are still empty, each with its parent. The last is the next in reading order.
  var empty_slots: List<(read Slot, Int)> = [(first_slot, no_parent)]
  var fills = List<Fill>()
  for at, choice in choices {
    (slot, parent) = empty_slots.pop() else fail ReplayError { at, reason: :left_over }
    if (at > 0 and choice.source != slot.source) or choice.character != slot.character {
      fail ReplayError { at, reason: :wrong_source }
    }

    (entry, form) = look_up(model, choice) catch reason { fail ReplayError { at, reason } }
    if not allows(slot.tags, choice.features) { fail ReplayError { at, reason: :against_tags } }

    fills.push(Fill { choice, slot, entry, form, parent })
    for inner in reverse form.slots { empty_slots.push((inner, at)) }
  }

  if not empty_slots.is_empty() { fail ReplayError { at: choices.size, reason: :missing } }
  fills
}

fn look_up(model: Model, choice: Choice) -> (read Entry, read Form) fails Reason {
  from model

  source = model.sources.get(choice.source) else fail :unknown_line
  position = source.position_of.get(choice.line) else fail :unknown_line
  if not has_valid_features(model, source, choice) { fail :bad_features }

  // If several forms suit, the reader has made sure that they have the same text.
  entry = source.entries[position]
  (entry, entry.forms.first_where(form => allows(form.tags, choice.features)) else fail :no_form)
}

fn has_valid_features(model: Model, source: Source, choice: Choice) -> Bool {
  choice.features.size == source.features.size and source.features.all(feature => {
    choice.features.get(feature) is some(value) and model.feature_of.get(value) == feature
  })
}

fn allows(tags: Tags, features: Map<Text, Text>) -> Bool {
  tags.all((feature, allowed) => features.get(feature) is some(value) and allowed.has(value))
}

// Remembers each character at its first mention, and checks its later ones against that.
fn gather_characters(model: Model, fills: [Fill]) -> Map<Text, Character> fails ReplayError {
  var characters = Map<Text, Character>(), taken_words = Set<(Str, Str)>()
  for at, fill in fills {
    choice = fill.choice
    name = choice.character else continue
    if not fill.slot.timing.allows(characters.has(name)) {
      fail ReplayError { at, reason: :bad_timing }
    }

    if characters.get(name) is some(known) {
      is_same = choice.line == fills[known.introduced_at].choice.line
        and known.features.all((feature, value) => choice.features.get(feature) == value)
      if not is_same { fail ReplayError { at, reason: :changed_character } }
    } else {
      word = fill.entry.headword()
      if taken_words.has((choice.source, word)) { fail ReplayError { at, reason: :word_taken } }
      taken_words.add((choice.source, word))
      features = choice.features.filter((feature, _) => model.characters[name].kept.has(feature))
      characters[name] = Character { word, features, introduced_at: at }
    }
  }

  characters
}

// One feature of one group, in one use of a template.
data Group { parent: Int, name: Str, feature: Str }

fn check_links(fills: [Fill], characters: Map<Text, Character>) fails ReplayError {
  var agreed = Map<Group, Str>()
  for at, fill in fills {
    for link in fill.slot.links {
      value = fill.choice.features[link.feature]
      expected: Str = match link.partner {
        :rule => fills[fill.parent].choice.features[link.feature]
        :group(name) => {
          agreed.get_or_insert(Group { parent: fill.parent, name, feature: link.feature }, value)
        }
        :character(name) => match characters.get(name) {
          some(character) if character.introduced_at < at => character.features[link.feature]
          else => fail ReplayError { at, reason: :bad_timing }
        }
      }

      if value != expected { fail ReplayError { at, reason: :disagrees } }
    }
  }
}

// A choice whose text begins at `start`, and has been written as far as its slot at `next_slot`.
data Unfinished { fill: read Fill, start: Size, next_slot: Int = 0 }

fn join_text(fills: [Fill]) -> Text {
  var text = "", unfinished = List<Unfinished>()
  for fill in fills {
    unfinished.push(Unfinished { fill, start: text.size })
    text.add(fill.form.texts[0])
    while unfinished.last() is some(inner) and inner.next_slot == inner.fill.form.slots.size {
      if inner.fill.slot.is_capitalized { capitalize(edit text, inner.start) }
      _ = unfinished.pop()
      edit outer = unfinished.last() else break
      outer.next_slot += 1
      text.add(outer.fill.form.texts[outer.next_slot])
    }
  }

  text
}

// Capitalizes the first word from `start` on, which may come after a quotation mark or a "¿".
fn capitalize(edit text: Text, start: Size) {
  (_, word) = unicode.split_prefix_where(text[start..], c => {
    not unicode.is_letter(c) and not unicode.is_digit(c)
  })

  (first, size) = word.decode_char(0) else return
  capitalized = "{unicode.title_char(first)}{word[size..]}"
  text.truncate(text.size - word.size)
  text.add(capitalized)
}
