// Joins the forms that were chosen into one text, with a capital wherever a slot asks for one.
import unicode
import ./promises
import ./proof/invariants { awaits_slot, is_finished, is_written }
import ./replay { Fill }

// The fill at `at`, whose text begins at `start`, and has been written as far as its slot at
// `next_slot`.
pub data Unfinished { at: Int, start: Size, next_slot: Int = 0 }

pub fn join_text(fills: [Fill]) -> Text {
  proved require promises.slots_are_filled_in_order(fills)
  claim result.bytes == promises.text_of(fills, 0)

  var text = "", unfinished = List<Unfinished>()
  for at, fill in fills {
    invariant if at > 0 and unfinished.is_empty() {
      is_finished(fills, text.bytes, at)
    } else {
      is_written(fills, unfinished, text.bytes, at) and awaits_slot(fills, unfinished)
    }

    unfinished.push(Unfinished { at, start: text.size })
    text.add(fill.form.texts[0])
    while unfinished.last() is some(inner) and inner.next_slot == fills[inner.at].form.slots.size {
      invariant is_written(fills, unfinished, text.bytes, at + 1) and not unfinished.is_empty()
      decreases unfinished.size

      if fills[inner.at].slot.is_capitalized { capitalize(edit text, inner.start) }
      _ = unfinished.pop()
      edit outer = unfinished.last() else break
      outer.next_slot += 1
      text.add(fills[outer.at].form.texts[outer.next_slot])
    }
  }

  text
}

// Capitalizes the first word from `start` on, which may come after markup or punctuation.
fn capitalize(edit text: Text, start: Size) {
  proved require start <= text.size
  claim text.bytes == (old text).bytes[..start] + promises.capitalized((old text).bytes[start..])
  claim promises.differ_by_one_at_most((old text).bytes, text.bytes)

  // A closer that's missing is only looked for once, however many openers there are.
  var at = start, missing_closers = List<u8>()
  while text.decode_char(at) is some((c, size)) {
    invariant promises.capitalized(text.bytes[start..])
      == text.bytes[start..at] + promises.capitalized(text.bytes[at..])
    invariant every closer in missing_closers { not text.bytes[at..].has(closer) }
    decreases text.size - at

    spec rest = text.bytes[at..]
    prove utf8_whole(rest, 0) and size == utf8_width(rest[0])
    prove Int(c) == utf8_point(rest, 0)
    if unicode.is_letter(c) or unicode.is_digit(c) {
      capitalized = "{unicode.title_char(c)}{text[at + size..]}"
      text.truncate(at)
      text.add(capitalized)
      return
    }

    if closer_of(text[at]) is some(closer) and not missing_closers.has(closer) {
      if text.bytes[at..].find(closer) is some(offset) {
        at += offset + 1
        continue
      }

      missing_closers.push(closer)
    }

    at += size
  }
}

table closer_of(opener: u8) -> u8? {
  '<'  => '>'
  '['  => ']'
  else => none
}
