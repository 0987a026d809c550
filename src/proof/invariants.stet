// What's true part of the way to a result. These only serve the proofs, and promise a caller
// nothing. None of this is ever compiled.
import ../casting { Actors, Cast, Member }
import ../model { Link, Model, WordKey }
import ../printing { Unfinished }
import ../promises {
  after_slots, has_unique_word, has_values, is_word, slot_count, text_of, text_up_to,
}
import ../replay { Fill }
import ../results { Character }

// `text` is what the unfinished fills have so far, each inside the one before it, and the fill at
// `next` is the first that hasn't been begun.
pub spec fn is_written(fills: [Fill], unfinished: [Unfinished], text: [u8], next: Int) -> Bool {
  inner = unfinished.last() else return text.size == 0 and next == 0
  outer = unfinished[..unfinished.size - 1]
  0 <= inner.at < fills.size
    and 0 <= inner.next_slot <= slot_count(fills, inner.at)
    and inner.start <= text.size
    and text[inner.start..] == text_up_to(fills, inner.at, inner.next_slot)
    and next == after_slots(fills, inner.at, inner.next_slot)
    and awaits_slot(fills, outer)
    and is_written(fills, outer, text[..inner.start], inner.at)
}

pub spec fn awaits_slot(fills: [Fill], unfinished: [Unfinished]) -> Bool {
  inner = unfinished.last() else return true
  inner.next_slot < slot_count(fills, inner.at)
}

pub spec fn is_finished(fills: [Fill], text: [u8], next: Int) -> Bool {
  next == fills.size and text == text_of(fills, 0)
}

// `agreed` has the fill's value for each of these links that's to a group.
pub spec fn is_recorded(agreed: Map<(Int, Link), Text>, fill: Fill, links: [Link]) -> Bool {
  every link in links {
    if link.partner is :group(_) {
      fill.choice.features.has(link.feature)
        and agreed.get((fill.parent, link)) == fill.choice.features.get(link.feature)
    }
  }
}

// `holders` has a fill for each word of a unique list that's among the fills, and nothing else.
pub spec fn has_holders(holders: Map<WordKey, Int>, model: Model, fills: [Fill]) -> Bool {
  are_all_held = every fill in fills {
    if has_unique_word(model, fill) {
      fill.entry.forms.first() is some(first) and holders.has((fill.choice.source, first.texts[0]))
    }
  }

  are_all_held and every word, at in holders {
    fills.get(at) is some(fill)
      and fill.choice.source == word.0
      and fill.entry.forms.first()?.texts[0] == word.1
  }
}

pub spec fn has_members_words(words: Set<WordKey>, actors: Actors) -> Bool {
  every _, actor in actors {
    actor.entry.forms.first() is some(first) and words.has((actor.source, first.texts[0]))
  }
}

// The cast is made of the actors and the characters that were chosen.
pub spec fn carries_on(
  actors: Actors,
  fills: [Fill],
  characters: Map<Text, Character>,
  cast: Cast,
) -> Bool {
  has_everyone = (every name, _ in actors { cast.has(name) })
    and every name, _ in characters { cast.has(name) }
  has_everyone and every name, member in cast {
    is_carried_on(actors, fills, characters, name, member, characters.has(name))
  }
}

pub spec fn is_carried_on(
  actors: Actors,
  fills: [Fill],
  characters: Map<Text, Character>,
  name: Text,
  member: Member,
  is_mentioned: Bool,
) -> Bool {
  match actors.get(name) {
    some(actor) => identical(member.word, actor.member.word)
      and identical(member.values, actor.member.values)
      and if is_mentioned { member.status is :known } else { member.status == actor.member.status }
    none => characters.get(name) is some(character)
      and fills.get(character.introduced_at) is some(fill)
      and is_word(member.word, fill.entry)
      and has_values(character.features, member.values)
      and member.status is :known
  }
}
