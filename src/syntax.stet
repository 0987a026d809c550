// Takes the lines of a grammar apart, without looking up any of the names in them.
import scan
import unicode
import ./model { Timing }

// Something wrong with one line. The reader adds the line's number.
pub data Mistake { message: Text }

pub data WrittenWord { tags: List<Str>, forms: List<WrittenForm> }
pub data WrittenForm { text: Text, tags: List<Str> }
pub data WrittenTemplate { tags: List<Str>, texts: List<Text>, slots: List<WrittenSlot> }

pub data WrittenSlot {
  // Its first letter is in lower case, however it was written.
  name: Text,
  is_capitalized: Bool,
  timing: Timing,
  tags: List<Str> = [],
  links: List<WrittenLink> = [],
}

pub data WrittenLink { name: Str, feature: Str? }

const blanks = ascii_set(" \t")
const special = ascii_set(`\{}[]|`)
const not_in_names = ascii_set(`\{}[]|~.:,`)

pub fn mistake(take message: Text) -> Mistake { Mistake { message } }

// Returns the names in a list that's separated by spaces.
pub fn names(text: Str) -> List<Str> {
  var found = List<Str>(), seen = Set<Text>()
  for name in text.words() {
    if name.find_in(not_in_names) is some(at) {
      fail mistake("a name can't contain '{Char(name[at])}', as '{name}' does")
    }

    if seen.has(name) { fail mistake("'{name}' is listed twice") }
    seen.add(name)
    found.push(name)
  }

  found
}

// Reads a line such as "[feminine] queen [singular] | queens [plural]".
pub fn word(line: Str) -> WrittenWord {
  var input = scan.new(line)
  var written = WrittenWord { tags: tags(edit input), forms: [] }
  loop {
    input.skip_while(blanks)
    start = input.offset()
    text = plain_text(edit input)
    if input.peek_byte() == '{' {
      fail mistake(`a word can't have slots. For a brace, write \{`)
    }

    if input.offset() == start {
      fail mistake(`a form has no text. For an empty one, write {}`)
    }

    written.forms.push(WrittenForm { text, tags: tags(edit input) })
    if not input.eat_token("|") { break }
  }

  expect_end(input)
  written
}

// Reads a line such as "[plural] some {adjective ~self} {noun ~self}".
pub fn template(line: Str) -> WrittenTemplate {
  var input = scan.new(line)
  var written = WrittenTemplate { tags: tags(edit input), texts: [], slots: [] }
  input.skip_while(blanks)
  if input.is_at_end() {
    fail mistake(`a template has no text. For an empty one, write {}`)
  }

  written.texts.push(plain_text(edit input))
  while input.eat(`{`) {
    decreases input.remaining()

    inside = input.eat_until('}')
    if not input.eat("}") { fail mistake(`a '{' isn't closed. For a brace, write \{`) }
    written.slots.push(slot(inside))
    written.texts.push(plain_text(edit input))
  }

  expect_end(input)
  written
}

// Reads what's between a slot's braces, such as "verb past ~subject.number" or "new hero".
fn slot(inside: Str) -> WrittenSlot {
  var parts = inside.words().list()
  timing: Timing = match parts {
    ["new", ..] => :new
    ["known", ..] => :known
    else => :whenever
  }

  if timing != :whenever { _ = parts.remove(0) }
  spelled = parts.first() else fail mistake("a slot has no name")
  name = without_capital(spelled)
  var written = WrittenSlot { name, is_capitalized: name != spelled, timing }
  for part in parts[1..] {
    if part.strip_prefix("~") is some(link) {
      (partner, feature) = link.cut('.')
      if names(partner).is_empty() { fail mistake("expected a name after '~'") }
      written.links.push(WrittenLink { name: partner, feature })
    } else {
      written.tags.push(part)
    }
  }

  written
}

pub fn without_capital(name: Str) -> Text {
  (first, size) = name.decode_char(0) else return name
  "{unicode.lower_char(first)}{name[size..]}"
}

// Reads "[a b]", if it comes next.
fn tags(edit input: scan.Scanner) -> List<Str> {
  if not input.eat_token("[") { return [] }
  inside = input.eat_until(']')
  if not input.eat("]") { fail mistake(`a '[' isn't closed. For a bracket, write \[`) }
  names(inside)
}

// Reads text up to a slot, a bracket, a bar or the end. It drops the spaces before a bracket or a
// bar, unless {} comes after them.
fn plain_text(edit input: scan.Scanner) -> Text {
  var text = ""
  loop {
    run = input.eat_until_one_of(special)
    text.add(if input.peek_byte() is some('[' | '|') { run.trim_end() } else { run })
    if input.eat(`\`) {
      text.push_char(escaped(input.next()))
    } else if not input.eat(`{}`) {
      return text
    }
  }
}

fn escaped(after_backslash: Char?) -> Char {
  match after_backslash {
    some('n') => '\n'
    some('r') => '\r'
    some('t') => '\t'
    some(c) if c is '\\' | '{' | '}' | '[' | ']' | '|' => c
    else => fail mistake(`a backslash must be followed by one of n r t \ { } [ ] |`)
  }
}

const separators_and_escapes = ascii_set(`\[]|`)

// Returns a line without the spaces and tabs that only line it up: those beside a bar or a bracket
// that isn't escaped, and all but one between two tags. None of them is ever printed.
pub fn without_padding(line: Str) -> Text {
  var input = scan.new(line), bare = ""
  bare.reserve(line.size)
  loop {
    run = input.eat_until_one_of(separators_and_escapes)
    sign = input.next() else return bare + run
    match sign {
      '\\' => bare.add(run)
      ']' => add_tags(edit bare, run)
      else => bare.add(run.trim_end_chars(blanks))
    }

    bare.push_char(sign)
    if sign != '\\' {
      input.skip_while(blanks)
    } else if input.next() is some(printed) {
      bare.push_char(printed)
    }
  }
}

// Adds the names that are between a pair of brackets, with just one space between each two.
fn add_tags(edit text: Text, inside: Str) {
  var input = scan.new(inside)
  while not input.is_at_end() {
    text.add(input.eat_until_one_of(blanks))
    input.skip_while(blanks)
    if not input.is_at_end() { text.push(' ') }
  }
}

// Returns whether two spellings are the same word or template of a grammar.
pub fn is_same_line(first: Str, second: Str) -> Bool {
  first == second or without_padding(first) == without_padding(second)
}

// Returns what `plain_text` reads as this text, wherever on a line it's put.
pub fn escape(text: Str) -> Text {
  var written = ""
  if text.is_empty() or text[0].is_space() or text[0] == '/' { written.add(`{}`) }
  for c in text.chars {
    match c {
      '\n' => written.add(`\n`)
      '\r' => written.add(`\r`)
      '\\' | '{' | '}' | '[' | ']' | '|' => written.add("\\{c}")
      else => written.push_char(c)
    }
  }

  if text.bytes.last() is some(last) and last.is_space() { written.add(`{}`) }
  written
}

fn expect_end(input: scan.Scanner) {
  c = input.peek() else return
  if c is '}' | '[' | ']' | '|' { fail mistake("unexpected '{c}'. To print it, write \\{c}") }
  fail mistake("unexpected '{input.rest}' after a form's tags")
}
