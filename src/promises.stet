// The exact terms of what the package promises. None of this is ever compiled.
//
// The claims that use them are at the top of `Grammar.expand` in phrases.stet, `replay` and
// `recorded_actors` in replay.stet, and `capitalize` in printing.stet. Within each subject below, a
// promise comes before the terms that it's written in. What only serves a proof is in proof/.
//
// A fill is a choice, with the slot that it fills and the form that it stands for. An actor is a
// member of the cast that has been checked against the grammar.
import unicode
import ./casting { Actor, Actors, Cast, Member, OwnForm, Word }
import ./model { Entry, Form, Link, Model, Slot, Tags }
import ./replay { Fill }
import ./results { Character, Choice }
import ./syntax { is_same_line, without_padding }

// ---- What fills each slot ----

// The first choice is from the list or rule that the caller named. If a tag is a value of some
// feature, then that choice's value of the feature is one of the tags.
pub spec fn is_what_was_asked(model: Model, choices: [Choice], name: Str, tags: [Str]) -> Bool {
  choices.first() is some(first) and first.source == name and every tag in tags {
    model.feature_of.get(tag) is some(feature)
      and first.features.get(feature) is some(value)
      and any allowed in tags { allowed == value }
  }
}

// The fills are the choices, in order. Each has a form of the entry that it names, and each but
// the first is in a slot of an earlier choice's template. Nothing asks the first for a capital.
pub spec fn describe(fills: [Fill], model: Model, actors: Actors, choices: [Choice]) -> Bool {
  fills.size == choices.size and every at, fill in fills {
    identical(fill.choice, choices[at])
      and is_from(fill, model, actors)
      and if at == 0 { not fill.slot.is_capitalized } else { is_placed(fill, fills[..at]) }
  }
}

// A mention of a member has that member's word, and every other choice has a line of the grammar.
pub spec fn is_from(fill: Fill, model: Model, actors: Actors) -> Bool {
  has_entry = if fill.choice.character is some(name) and actors.get(name) is some(actor) {
    is_played_by(fill, actor)
  } else {
    is_in_grammar(fill, model)
  }

  has_entry
    and is_same_line(fill.entry.line, fill.choice.line)
    and any form in fill.entry.forms { identical(form, fill.form) }
}

pub spec fn is_played_by(fill: Fill, actor: Actor) -> Bool {
  fill.choice.source == actor.source
    and identical(fill.entry, actor.entry)
    and every feature, value in actor.features { fill.choice.features.get(feature) == value }
}

pub spec fn is_in_grammar(fill: Fill, model: Model) -> Bool {
  model.sources.get(fill.choice.source) is some(source)
    and source.position_of.get(without_padding(fill.choice.line)) is some(position)
    and 0 <= position < source.entries.size
    and identical(source.entries[position], fill.entry)
}

pub spec fn is_placed(fill: Fill, earlier: [Fill]) -> Bool {
  has_slot(earlier, fill.parent, fill.slot)
    and fill.choice.source == fill.slot.source
    and fill.choice.character == fill.slot.character
}

pub spec fn has_slot(fills: [Fill], at: Int, wanted: Slot) -> Bool {
  0 <= at < fills.size and any slot in fills[at].form.slots { identical(slot, wanted) }
}

// Each slot of each chosen template is filled exactly once, in reading order: a template is
// followed by all that's in its first slot, then all that's in its second, and so on. There's
// nothing after the first choice's last slot.
pub spec fn slots_are_filled_in_order(fills: [Fill]) -> Bool {
  fills.size > 0 and end_of(fills, 0) == fills.size and every at, fill in fills {
    every position, slot in fill.form.slots {
      fills.get(after_slots(fills, at, position)) is some(inner)
        and inner.parent == at
        and identical(inner.slot, slot)
    }
  }
}

// The position that follows the fill at `at`, and everything in its first `count` slots.
pub spec fn after_slots(fills: [Fill], at: Int, count: Int) -> Int {
  decreases (max(fills.size - at, 0), count)
  claim result > at

  if count <= 0 or at >= fills.size { return at + 1 }
  inner = after_slots(fills, at, count - 1)
  after_slots(fills, inner, slot_count(fills, inner))
}

pub spec fn end_of(fills: [Fill], at: Int) -> Int { after_slots(fills, at, slot_count(fills, at)) }

pub spec fn slot_count(fills: [Fill], at: Int) -> Int {
  if 0 <= at < fills.size { fills[at].form.slots.size } else { 0 }
}

// ---- The text and its capitals ----

// What the fill at `at` reads as: its form, with the text of each slot in that slot's place.
pub spec fn text_of(fills: [Fill], at: Int) -> [u8] {
  as_asked(fills, at, text_up_to(fills, at, slot_count(fills, at)))
}

// A form's text as far as the end of what follows its first `count` slots.
pub spec fn text_up_to(fills: [Fill], at: Int, count: Int) -> [u8] {
  decreases (max(fills.size - at, 0), count)

  fill = fills.get(at) else return []
  if count <= 0 { return fill.form.texts[0].bytes }
  if count > fill.form.slots.size { return [] }
  inner = after_slots(fills, at, count - 1)
  text_up_to(fills, at, count - 1)
    + as_asked(fills, inner, text_up_to(fills, inner, slot_count(fills, inner)))
    + fill.form.texts[count].bytes
}

// The text, with a capital if the slot of the fill at `at` asks for one.
pub spec fn as_asked(fills: [Fill], at: Int, text: [u8]) -> [u8] {
  if fills.get(at) is some(fill) and fill.slot.is_capitalized { capitalized(text) } else { text }
}

// The first letter or digit that's outside markup is put in title case, and all else is left as it
// is.
pub spec fn capitalized(text: [u8]) -> [u8] {
  decreases text.size

  if text.size == 0 or not utf8_whole(text, 0) { return text }
  if markup_size(text) is some(skipped) { return text[..skipped] + capitalized(text[skipped..]) }
  size = utf8_width(text[0])
  first = Char.of(u32(utf8_point(text, 0))) else return text
  if unicode.is_letter(first) or unicode.is_digit(first) {
    utf8_of(Int(unicode.title_char(first))) + text[size..]
  } else {
    text[..size] + capitalized(text[size..])
  }
}

// Markup runs from a "<" to the next ">", or from a "[" to the next "]". This is the size of any
// that the text starts with.
pub spec fn markup_size(text: [u8]) -> Int? {
  match text.first() {
    some('<') => (try text.find('>')) + 1
    some('[') => (try text.find(']')) + 1
    else => none
  }
}

// The texts are the same, but for one character that may have become another.
pub spec fn differ_by_one_at_most(before: [u8], after: [u8]) -> Bool {
  after == before or any at in 0..before.size {
    any c: Char { is_replaced(before, after, at, c) }
  }
}

pub spec fn is_replaced(before: [u8], after: [u8], at: Int, c: Char) -> Bool {
  0 <= at < before.size
    and utf8_whole(before, at)
    and after == before[..at] + utf8_of(Int(c)) + before[at + utf8_width(before[at])..]
}

// ---- Features and links ----

// Each choice has a value of each of its source's features, and no more values than that.
pub spec fn features_are_valid(model: Model, choices: [Choice]) -> Bool {
  every choice in choices {
    model.sources.get(choice.source) is some(source)
      and choice.features.size == source.features.size
      and every feature in source.features {
        choice.features.get(feature) is some(value) and model.feature_of.get(value) == feature
      }
  }
}

// Each choice has features that both its form's tags and its slot's tags allow.
pub spec fn tags_are_met(fills: [Fill]) -> Bool {
  every fill in fills {
    suits(fill.choice, fill.form.tags) and suits(fill.choice, fill.slot.tags)
  }
}

pub spec fn suits(choice: Choice, tags: Tags) -> Bool {
  every feature, allowed in tags {
    choice.features.get(feature) is some(value) and allowed.has(value)
  }
}

// Two slots in the same use of a template agree if they're in the same group.
pub spec fn groups_agree(fills: [Fill]) -> Bool {
  every first in fills {
    every second in fills {
      every link in first.slot.links {
        if link.partner is :group(_)
            and first.parent == second.parent
            and second.slot.links.has(link) {
          agree(first.choice.features, second.choice.features, link.feature)
        }
      }
    }
  }
}

// A slot agrees with the rule or the character that it's linked to, which comes before it or is a
// known member.
pub spec fn partners_agree(
  actors: Actors,
  fills: [Fill],
  characters: Map<Text, Character>,
) -> Bool {
  every at, fill in fills {
    every link in fill.slot.links { partner_agrees(actors, fills, characters, at, link) }
  }
}

pub spec fn partner_agrees(
  actors: Actors,
  fills: [Fill],
  characters: Map<Text, Character>,
  at: Int,
  link: Link,
) -> Bool {
  fill = fills.get(at) else return false
  match link.partner {
    :rule => fills.get(fill.parent) is some(rule)
      and agree(fill.choice.features, rule.choice.features, link.feature)
    :character(name) if starts_known(actors, name) =>
      agree(fill.choice.features, actors[name].features, link.feature)
    :character(name) => characters.get(name) is some(character)
      and character.introduced_at < at
      and agree(fill.choice.features, character.features, link.feature)
    :group(_) => true
  }
}

// Both have a value for the feature, and it's the same one.
pub spec fn agree(first: Map<Text, Text>, second: Map<Text, Text>, feature: Text) -> Bool {
  first.has(feature) and first.get(feature) == second.get(feature)
}

// ---- Characters ----

// Each mention of a character has the word that introduced it, and all the features that it keeps.
pub spec fn characters_stay(
  model: Model,
  choices: [Choice],
  characters: Map<Text, Character>,
) -> Bool {
  every at, choice in choices {
    if choice.character is some(name) {
      characters.get(name) is some(character)
        and 0 <= character.introduced_at <= at
        and choice.source == choices[character.introduced_at].source
        and is_same_line(choice.line, choices[character.introduced_at].line)
        and model.characters.get(name) is some(role)
        and every feature in role.kept { agree(choice.features, character.features, feature) }
    }
  }
}

// Nobody is remembered unless one of the choices mentions them.
pub spec fn all_are_mentioned(choices: [Choice], characters: Map<Text, Character>) -> Bool {
  every name, character in characters {
    0 <= character.introduced_at < choices.size
      and choices[character.introduced_at].character == name
  }
}

// A character is remembered by its word's first form, with no features but those that it keeps.
pub spec fn characters_are_described(
  model: Model,
  fills: [Fill],
  characters: Map<Text, Character>,
) -> Bool {
  every name, character in characters {
    fills.get(character.introduced_at) is some(fill)
      and fill.entry.forms.first() is some(first_form)
      and character.word == first_form.texts[0]
      and model.characters.get(name) is some(role)
      and every feature, _ in character.features { role.kept.has(feature) }
  }
}

// Two characters from one list never have the same word, unless both are members.
pub spec fn characters_differ(
  actors: Actors,
  choices: [Choice],
  characters: Map<Text, Character>,
) -> Bool {
  every name, character in characters {
    every other_name, other in characters {
      name == other_name
        or (actors.has(name) and actors.has(other_name))
        or character.word != other.word
        or choices.get(character.introduced_at)?.source != choices.get(other.introduced_at)?.source
    }
  }
}

// A character that's chosen never has the word of a member from its list, mentioned or not.
pub spec fn members_are_avoided(
  actors: Actors,
  choices: [Choice],
  characters: Map<Text, Character>,
) -> Bool {
  every name, character in characters {
    every _, actor in actors {
      actors.has(name)
        or actor.entry.forms.first()?.texts[0] != character.word
        or choices.get(character.introduced_at)?.source != actor.source
    }
  }
}

// A `new` slot is its character's first mention, and a `known` slot is a later one. A known member
// had its first mention before the expansion began.
pub spec fn timings_are_met(
  actors: Actors,
  fills: [Fill],
  characters: Map<Text, Character>,
) -> Bool {
  every at, fill in fills {
    if fill.choice.character is some(name) {
      characters.get(name) is some(character) and match fill.slot.timing {
        :whenever => true
        :new => character.introduced_at == at and not starts_known(actors, name)
        :known => character.introduced_at < at or starts_known(actors, name)
      }
    }
  }
}

pub spec fn starts_known(actors: Actors, name: Text) -> Bool {
  actors.get(name)?.member.status == some(:known)
}

// ---- Unique lists ----

// No word of a unique list is chosen twice.
pub spec fn unique_words_differ(model: Model, actors: Actors, fills: [Fill]) -> Bool {
  every at in 0..fills.size {
    every earlier in 0..at { not repeats(model, actors, fills[earlier], fills[at]) }
  }
}

// Both have the same word of a unique list. A character's mentions don't repeat each other, and nor
// do those of two members, whose words were the caller's choice.
pub spec fn repeats(model: Model, actors: Actors, first: Fill, second: Fill) -> Bool {
  is_excused = first.choice.character is some(name)
    and second.choice.character is some(other_name)
    and (name == other_name or (actors.has(name) and actors.has(other_name)))
  has_unique_word(model, second) and have_same_word(first, second) and not is_excused
}

pub spec fn has_unique_word(model: Model, fill: Fill) -> Bool {
  model.sources.get(fill.choice.source) is some(list) and list.is_unique
}

pub spec fn have_same_word(first: Fill, second: Fill) -> Bool {
  first.choice.source == second.choice.source
    and first.entry.forms.first()?.texts[0] == second.entry.forms.first()?.texts[0]
}

// ---- The cast that's given ----

// There's an actor for each member of the cast, and for nobody else.
pub spec fn stand_for(actors: Actors, cast: Cast) -> Bool {
  (every name, _ in cast { actors.has(name) })
    and every name, actor in actors { cast.get(name) is some(member) and stands_for(actor, member) }
}

// The actor has the word, the values and the status that the caller gave.
pub spec fn stands_for(actor: Actor, member: Member) -> Bool {
  is_kept(member, actor.member) and actor.member.status == member.status and is_sound(actor)
}

// What an actor puts in the text is what it puts in the cast.
pub spec fn is_sound(actor: Actor) -> Bool {
  is_word(actor.member.word, actor.entry) and has_values(actor.features, actor.member.values)
}

// Each actor belongs to its character's list, and has one of its lines unless its word is the
// caller's own.
pub spec fn are_of_their_lists(model: Model, actors: Actors) -> Bool {
  every name, actor in actors { is_of_its_list(model, name, actor) }
}

pub spec fn is_of_its_list(model: Model, name: Str, actor: Actor) -> Bool {
  model.characters.get(name)?.source == actor.source
    and model.sources.get(actor.source) is some(list)
    and (actor.member.word is :own(_)
      or any entry in list.entries { identical(entry, actor.entry) })
}

// ---- The cast that comes back ----

// Each member comes back with its word and values. It's known if it's among the characters, and
// otherwise it's as it was.
pub spec fn members_come_back(before: Cast, after: Cast, characters: Map<Text, Character>) -> Bool {
  every name, member in before {
    after.get(name) is some(returned)
      and is_kept(member, returned)
      and if characters.has(name) {
        returned.status is :known
      } else {
        returned.status == member.status
      }
  }
}

// Nobody joins the cast but the characters, who are those that the text mentions.
pub spec fn nobody_else_joins(before: Cast, after: Cast, characters: Map<Text, Character>) -> Bool {
  every name, _ in after { before.has(name) or characters.has(name) }
}

// Whoever is mentioned is known in the cast that comes back, and each mention has the word and the
// values that it has there.
pub spec fn mentions_match_cast(fills: [Fill], cast: Cast) -> Bool {
  every fill in fills {
    if fill.choice.character is some(name) {
      cast.get(name) is some(member)
        and member.status is :known
        and is_word(member.word, fill.entry)
        and has_values(fill.choice.features, member.values)
    }
  }
}

// A member has the same word as before, and all of the values that it had. A listed word may have
// gained its line.
pub spec fn is_kept(before: Member, after: Member) -> Bool {
  has_same_word = match before.word {
    :listed(first_form) => after.word is :pinned(pinned_form, _) and pinned_form == first_form
    :pinned(_, _) | :own(_) => identical(after.word, before.word)
  }

  has_same_word and every value in before.values { after.values.has(value) }
}

// The entry is what a member's word stands for.
pub spec fn is_word(word: Word, entry: Entry) -> Bool {
  match word {
    :listed(_) => false
    :pinned(first_form, line) =>
      is_same_line(entry.line, line) and entry.forms.first()?.texts[0] == first_form
    :own(own_forms) => are_printed_as_given(own_forms, entry.forms)
  }
}

pub spec fn are_printed_as_given(own_forms: [OwnForm], forms: [Form]) -> Bool {
  forms.size == own_forms.size
    and every at, form in forms { form.slots.size == 0 and form.texts[0] == own_forms[at].text }
}

pub spec fn has_values(features: Map<Text, Text>, values: [Text]) -> Bool {
  every value in values {
    any _, own in features { own == value }
  }
}
