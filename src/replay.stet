// Checks a list of choices against the grammar, and returns the expansion that they make.
import ./casting { Actors, Cast, Member }
import ./model { Entry, Form, Link, Model, Slot, Source, Tags, WordKey }
import ./printing
import ./promises
import ./proof/invariants
import ./proof/mentions
import ./proof/order
import ./results { Character, Choice, Expansion, Reason, ReplayError }
import ./syntax

// A choice, with the slot that it fills and the form that it stands for. `parent` is the position
// of the choice whose template has the slot.
pub data Fill {
  choice: read Choice,
  slot: read Slot,
  entry: read Entry,
  form: read Form,
  parent: Int,
}

// The first choice fills this slot, which takes any source.
const root_slot = Slot { source: "" }
const no_parent = -1

pub fn replay(model: Model, choices: [Choice]) -> Expansion fails ReplayError {
  claim if succeeds { identical(result.choices, choices) }
  claim if succeeds {
    spec actors = recorded_actors(model, choices)
    spec fills = match_slots(model, actors, choices)
    promises.describe(fills, model, actors, choices)
      and promises.slots_are_filled_in_order(fills)
      and result.text.bytes == promises.text_of(fills, 0)
      and promises.tags_are_met(fills)
      and promises.groups_agree(fills)
      and promises.partners_agree(actors, fills, result.characters)
      and promises.characters_are_described(model, fills, result.characters)
      and promises.characters_differ(actors, choices, result.characters)
      and promises.members_are_avoided(actors, choices, result.characters)
      and promises.unique_words_differ(model, actors, fills)
      and promises.timings_are_met(actors, fills, result.characters)
      and promises.mentions_match_cast(fills, result.cast)
  }

  claim if succeeds { promises.features_are_valid(model, choices) }
  claim if succeeds { promises.characters_stay(model, choices, result.characters) }
  claim if succeeds { promises.all_are_mentioned(choices, result.characters) }
  claim if succeeds {
    spec given = choices[0].cast else Cast()
    promises.members_come_back(given, result.cast, result.characters)
      and promises.nobody_else_joins(given, result.cast, result.characters)
  }

  actors = recorded_actors(model, choices)
  fills = match_slots(model, actors, choices)
  check_unique_lists(model, actors, fills)
  characters = gather_characters(model, actors, choices, fills)
  check_partners(actors, fills, characters)
  check_groups(fills)
  cast = next_cast(actors, fills, characters)
  proof mentions.cast_matches_text(model, actors, choices, fills, characters, cast)
  Expansion { text: printing.join_text(fills), choices: copy choices, characters, cast }
}

// Checks the cast that the choices began with, since it may have been saved for another grammar.
pub fn recorded_actors(model: Model, choices: [Choice]) -> Actors fails ReplayError {
  claim if succeeds { promises.stand_for(result, choices[0].cast else Cast()) }
  claim if succeeds { promises.are_of_their_lists(model, result) }

  first = choices.first() else fail ReplayError { at: 0, reason: :missing }
  cast = first.cast else return Actors()
  casting.check(model, cast) catch e { fail ReplayError { at: 0, reason: :bad_cast(e) } }
}

// Works out which slot each choice fills.
pub fn match_slots(model: Model, actors: Actors, choices: [Choice]) -> List<Fill>
    fails ReplayError {
  claim if succeeds { promises.describe(result, model, actors, choices) }
  claim if succeeds { promises.slots_are_filled_in_order(result) }
  claim if succeeds { promises.tags_are_met(result) }
  claim if succeeds { promises.features_are_valid(model, choices) }

  // The slots that are still empty, each with its parent. The last is the next in reading order.
  var empty_slots: List<(read Slot, Int)> = [(root_slot, no_parent)]
  var fills = List<Fill>()
  for at, choice in choices {
    invariant promises.describe(fills, model, actors, choices[..at])
    invariant promises.tags_are_met(fills)
    invariant promises.features_are_valid(model, choices[..at])
    invariant if at == 0 {
      empty_slots.size == 1 and not empty_slots[0].0.is_capitalized
    }

    invariant every empty in empty_slots { at == 0 or promises.has_slot(fills, empty.1, empty.0) }
    invariant order.each_took_last(fills)
    invariant empty_slots.size == order.empty_after(fills).size
    invariant every depth, empty in empty_slots {
      order.is_at(fills, order.empty_after(fills)[depth], empty.0, empty.1)
    }

    (slot, parent) = empty_slots.pop() else fail ReplayError { at, reason: :left_over }
    if (at > 0 and choice.source != slot.source) or choice.character != slot.character {
      fail ReplayError { at, reason: :wrong_source }
    }

    if at > 0 and choice.cast is not none { fail ReplayError { at, reason: :misplaced_cast } }
    (entry, form) = look_up(model, actors, choice) catch reason { fail ReplayError { at, reason } }
    if not meets_tags(choice, slot.tags) { fail ReplayError { at, reason: :against_tags } }

    fills.push(Fill { choice, slot, entry, form, parent })
    for inner in reverse form.slots { empty_slots.push((inner, at)) }
  }

  if not empty_slots.is_empty() { fail ReplayError { at: choices.size, reason: :missing } }
  proof order.is_reading_order(fills)
  fills
}

fn look_up(model: Model, actors: Actors, choice: Choice) -> (read Entry, read Form) fails Reason {
  from model, actors

  source = model.sources.get(choice.source) else fail :unknown_line
  entry = find_entry(source, actors, choice)
  if not has_valid_features(model, source, choice) { fail :bad_features }

  // If several forms suit, they've been checked to have the same text.
  (entry, entry.forms.first_where(form => meets_tags(choice, form.tags)) else fail :no_form)
}

fn find_entry(source: Source, actors: Actors, choice: Choice) -> read Entry fails Reason {
  from source, actors

  if choice.character is some(name) and actors.get(name) is some(actor) {
    is_same = choice.source == actor.source
      and actor.has_line(choice.line)
      and actor.features.all((feature, value) => choice.features.get(feature) == value)
    if not is_same { fail :changed_character }
    return actor.entry
  }

  source.find(choice.line) else fail :unknown_line
}

fn has_valid_features(model: Model, source: Source, choice: Choice) -> Bool {
  choice.features.size == source.features.size and source.features.all(feature => {
    choice.features.get(feature) is some(value) and model.feature_of.get(value) == feature
  })
}

fn meets_tags(choice: Choice, tags: Tags) -> Bool {
  tags.all((feature, allowed) => choice.features.get(feature) is some(value) and allowed.has(value))
}

// Checks that no word of a unique list is chosen twice.
fn check_unique_lists(model: Model, actors: Actors, fills: [Fill]) fails ReplayError {
  claim succeeds == promises.unique_words_differ(model, actors, fills)

  // The first fill to have each word.
  var holders = Map<WordKey, Int>()
  for at, fill in fills {
    invariant invariants.has_holders(holders, model, fills[..at])

    if not model.sources[fill.choice.source].is_unique { continue }
    holder = holders.get_or_insert((fill.choice.source, fill.entry.headword()), at)
    if holder != at and not may_share_word(actors, fills[holder].choice, fill.choice) {
      fail ReplayError { at, reason: :chosen_twice }
    }
  }
}

// A character's word is only chosen once, and the caller may give two members the same one.
fn may_share_word(actors: Actors, first: Choice, second: Choice) -> Bool {
  name = first.character else return false
  other_name = second.character else return false
  name == other_name or (actors.has(name) and actors.has(other_name))
}

// Remembers each character at its first mention, and checks its later ones against that.
fn gather_characters(
  model: Model,
  actors: Actors,
  choices: [Choice],
  fills: [Fill],
) -> Map<Text, Character> fails ReplayError {
  proved require promises.describe(fills, model, actors, choices)
  claim if succeeds { promises.characters_stay(model, choices, result) }
  claim if succeeds { promises.all_are_mentioned(choices, result) }
  claim if succeeds { promises.characters_are_described(model, fills, result) }
  claim if succeeds { promises.characters_differ(actors, choices, result) }
  claim if succeeds { promises.members_are_avoided(actors, choices, result) }
  claim if succeeds { promises.timings_are_met(actors, fills, result) }

  var characters = Map<Text, Character>(), taken_words = casting.taken_words(actors)
  for at, choice in choices {
    invariant promises.characters_stay(model, choices[..at], characters)
    invariant promises.all_are_mentioned(choices[..at], characters)
    invariant promises.characters_are_described(model, fills, characters)
    invariant promises.characters_differ(actors, choices, characters)
    invariant promises.members_are_avoided(actors, choices, characters)
    invariant promises.timings_are_met(actors, fills[..at], characters)
    invariant invariants.has_members_words(taken_words, actors)
    invariant every _, character in characters {
      taken_words.has((choices[character.introduced_at].source, character.word))
    }

    fill = fills[at]
    name = choice.character else continue
    if not fill.slot.timing.allows(characters.has(name) or casting.is_known(actors, name)) {
      fail ReplayError { at, reason: :bad_timing }
    }

    kept = model.characters[name].kept
    if characters.get(name) is some(known) {
      first = choices[known.introduced_at]
      is_same = choice.source == first.source
        and syntax.is_same_line(choice.line, first.line)
        and kept.all(feature => choice.features[feature] == known.features[feature])
      if not is_same { fail ReplayError { at, reason: :changed_character } }
    } else {
      word = fill.entry.headword()
      if not actors.has(name) and taken_words.has((choice.source, word)) {
        fail ReplayError { at, reason: :word_taken }
      }

      taken_words.add((choice.source, word))
      characters[name] = Character {
        word,
        features: kept_features(choice, kept),
        introduced_at: at,
      }
    }
  }

  characters
}

fn kept_features(choice: Choice, kept: [Text]) -> Map<Text, Text> {
  claim every feature in kept { promises.agree(choice.features, result, feature) }
  claim every feature, _ in result { kept.has(feature) }

  var features = Map<Text, Text>()
  for feature in kept { features[feature] = choice.features[feature] }

  features
}

// Returns the members, and then the characters that were chosen. All who were mentioned are known.
fn next_cast(actors: Actors, fills: [Fill], characters: Map<Text, Character>) -> Cast {
  proved require every fill in fills { syntax.is_same_line(fill.entry.line, fill.choice.line) }
  claim invariants.carries_on(actors, fills, characters, result)

  var cast = casting.members(actors)
  for name, character in characters {
    invariant every each, member in cast {
      invariants.is_carried_on(
        actors,
        fills,
        characters,
        each,
        member,
        characters.has(each) and not _rest.has(each),
      )
    }

    cast[name] = match actors.get(name) {
      some(actor) => Member { ..actor.member, status: :known }
      none => {
        first = fills[character.introduced_at]
        casting.newcomer(first.entry, first.choice.line, character.features)
      }
    }
  }

  cast
}

// Checks the links to a rule or to a character.
fn check_partners(actors: Actors, fills: [Fill], characters: Map<Text, Character>)
    fails ReplayError {
  claim succeeds == promises.partners_agree(actors, fills, characters)

  for at, fill in fills {
    for link in fill.slot.links {
      if objection(actors, fills, characters, at, link) is some(reason) {
        fail ReplayError { at, reason }
      }
    }
  }
}

fn objection(
  actors: Actors,
  fills: [Fill],
  characters: Map<Text, Character>,
  at: Int,
  link: Link,
) -> Reason? {
  claim (result is none) == promises.partner_agrees(actors, fills, characters, at, link)

  fill = fills[at]
  expected = match link.partner {
    :group(_) => return none
    :rule => fills[fill.parent].choice.features[link.feature]
    :character(name) if casting.is_known(actors, name) => actors[name].features[link.feature]
    :character(name) => match characters.get(name) {
      some(character) if character.introduced_at < at => character.features[link.feature]
      else => return :bad_timing
    }
  }

  if fill.choice.features[link.feature] == expected { none } else { :disagrees }
}

// Checks the links between the slots of a template.
fn check_groups(fills: [Fill]) fails ReplayError {
  claim if succeeds { promises.groups_agree(fills) }

  // The value of each group's link, in each use of a template.
  var agreed = Map<(Int, Link), Text>()
  for at, fill in fills {
    for position, link in fill.slot.links {
      invariant every done in fills[..at] { invariants.is_recorded(agreed, done, done.slot.links) }
      invariant invariants.is_recorded(agreed, fill, fill.slot.links[..position])

      if link.partner is not :group(_) { continue }
      value = fill.choice.features[link.feature]
      if agreed.get_or_insert((fill.parent, link), value) != value {
        fail ReplayError { at, reason: :disagrees }
      }
    }
  }
}
