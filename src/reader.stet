// Reads a grammar's text, and checks that its declarations fit together.
import graph
import ./entries
import ./model { Entry, Form, Model, Role, Source }
import ./syntax { Mistake, mistake }

// `line` counts from 1.
pub data GrammarError { line: Int, message: Text }

pub GrammarError is Shown {
  fn text(self) -> Text { "line {@line}: {@message}" }
}

type Keyword = feature | words | rule | character

// These mean something else inside a slot.
const reserved_names: List<Text> = ["new", "known", "self"]

// A heading such as "words noun: number gender", and the indented lines below it.
data Section {
  line: Int,
  is_unique: Bool,
  keyword: Keyword,
  name: Str,
  items: List<Str>,
  body: List<Line> = [],
}

data Line { number: Int, text: Str }

pub fn read_grammar(text: Str) -> Model fails GrammarError {
  var sections = split_sections(text), model = Model {}

  // A declaration only refers to those with earlier keywords, so the writer may use any order.
  sections.sort_by(section => Int(section.keyword))
  for section in sections { on_line(section.line, () => declare(edit model, section)) }
  for section in sections {
    for line in section.body {
      on_line(line.number, () => add_entry(edit model, section, line))
    }
  }

  find_introductions(edit model)
  find_recursion(edit model)
  model
}

fn on_line(line: Int, step: fn() fails Mistake) fails GrammarError {
  step() catch e { fail GrammarError { line, message: e.message } }
}

fn split_sections(text: Str) -> List<Section> fails GrammarError {
  var sections = List<Section>()
  for index, written in text.trim_prefix("\u{feff}").lines() {
    line = Line { number: index + 1, text: written.trim() }
    if line.text.is_empty() or line.text.starts_with("//") { continue }
    {
      if written[0].is_space() {
        edit section = sections.last() else fail mistake("a heading can't be indented")
        section.body.push(line)
      } else {
        sections.push(heading(line))
      }
    } catch e {
      fail GrammarError { line: line.number, message: e.message }
    }
  }

  sections
}

fn heading(line: Line) -> Section {
  (title, items) = without_comment(line.text).cut(':')
  is_unique = title.words().first() == "unique"
  start = if is_unique { title.trim_prefix("unique").trim_start() } else { title }
  if is_unique and start.words().first() != "words" {
    fail mistake("expected 'words' after 'unique', since only a word list can be unique")
  }

  keyword = Keyword.from_name(start.words().first() else "")
    else fail mistake("expected 'feature', 'words', 'rule', 'character' or an indented line")
  [name] = syntax.names(start.trim_prefix(keyword.name))
    else fail mistake("expected one name after '{keyword.name}'")
  Section { line: line.number, is_unique, keyword, name, items: syntax.names(items else "") }
}

fn without_comment(text: Str) -> Str { text.cut_text(" //").0.cut_text("\t//").0 }

fn declare(edit model: Model, section: Section) {
  match section.keyword {
    :feature => declare_feature(edit model, section)
    :words | :rule => declare_source(edit model, section)
    :character => declare_character(edit model, section)
  }
}

fn declare_feature(edit model: Model, section: Section) {
  if model.features.has(section.name) { fail mistake("'{section.name}' is declared twice") }
  if section.items.is_empty() { fail mistake("expected a colon and the feature's values") }
  for value in section.items {
    // A tag is only a value's name, so it has to say which feature is meant.
    if model.feature_of.get(value) is some(other) {
      fail mistake("'{value}' is already a value of '{other}'")
    }

    model.feature_of[value] = section.name
  }

  model.features[section.name] = section.items.map(value => copy value)
}

fn declare_source(edit model: Model, section: Section) {
  check_new_name(model, section.name)
  if section.body.is_empty() {
    fail mistake("'{section.name}' has no indented lines below it")
  }

  for feature in section.items {
    if not model.features.has(feature) { fail mistake("there's no feature named '{feature}'") }
  }

  model.sources[section.name] = Source {
    is_word_list: section.keyword == :words,
    is_unique: section.is_unique,
    features: section.items.map(feature => copy feature),
  }
}

// Reads "character hero: person", or "character hero: person except case".
fn declare_character(edit model: Model, section: Section) {
  check_new_name(model, section.name)
  (list, varying) = match section.items {
    [list] => (list, section.items[1..])
    [list, "except", _, ..] => (list, section.items[2..])
    else => fail mistake("expected a colon and a word list, and perhaps 'except' and features")
  }

  source = model.sources.get(list) else fail mistake("there's no word list named '{list}'")
  if not source.is_word_list { fail mistake("'{list}' is a rule, and not a word list") }
  for feature in varying {
    if not source.features.has(feature) { fail mistake("'{list}' has no feature '{feature}'") }
  }

  kept = source.features.filter(feature => not varying.has(feature))
  model.characters[section.name] = Role { source: list, kept }
}

// Word lists, rules and characters all go by name in a slot, so they can't share one.
fn check_new_name(model: Model, name: Str) {
  if reserved_names.has(name) { fail mistake("the name '{name}' is reserved") }
  if syntax.without_capital(name) != name {
    fail mistake("'{name}' can't start with a capital, since in a slot that asks for one")
  }

  if model.sources.has(name) or model.characters.has(name) {
    fail mistake("'{name}' is declared twice")
  }
}

fn add_entry(edit model: Model, section: Section, line: Line) {
  forms: List<Form> = match section.keyword {
    :words => entries.word_forms(model, section.name, line.text)
    :rule => [entries.template_form(model, section.name, line.text)]
    :feature | :character => fail mistake("a {section.keyword.name} can't have indented lines")
  }

  edit source = model.sources[section.name]
  source.position_of[syntax.without_padding(line.text)] = source.entries.size
  source.entries.push(Entry { line: line.text, forms })
}

// Fills in each rule's `may_introduce`, by passing each mention that could be a first one up to the
// rules that use its rule.
fn find_introductions(edit model: Model) {
  var users = Map<Text, Set<Text>>(), pending = List<(Text, Text)>()
  for rule, source in model.sources {
    for entry in source.entries {
      for slot in entry.forms[0].slots {
        users.get_or_insert(slot.source, Set()).add(rule)
        if slot.character is some(character) and slot.timing != :known {
          pending.push((rule, character))
        }
      }
    }
  }

  while pending.pop() is some((rule, character)) {
    edit mentioned = model.sources[rule].may_introduce
    if mentioned.has(character) { continue }
    mentioned.add(character)
    for user in users.get(rule) else continue { pending.push((user, character)) }
  }
}

// Fills in each slot's `is_recursive`.
fn find_recursion(edit model: Model) {
  var node_of = Map<Text, Int>()
  for node, name in model.sources.keys() { node_of[name] = node }
  var uses = graph.Graph.new()
  for _, source in model.sources {
    for entry in source.entries {
      for slot in entry.forms[0].slots { uses.add(node_of[slot.source]) }
    }

    uses.end_node()
  }

  component_of = uses.strongly_connected_components().labels
  for rule, edit source in model.sources {
    own = component_of[node_of[rule]]
    for edit entry in source.entries {
      for edit slot in entry.forms[0].slots {
        slot.is_recursive = component_of[node_of[slot.source]] == own
      }
    }
  }
}
