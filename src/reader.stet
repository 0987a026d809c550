// Reads a grammar's text, and checks that its declarations fit together.
import ./model { Entry, Form, Model, Source, Tags }
import ./syntax { Mistake, mistake }

// `line` counts from 1.
pub data GrammarError { line: Int, message: Text }

pub GrammarError is Shown {
  fn text(self) -> Text { "line {@line}: {@message}" }
}

type Keyword = feature | words

// A heading such as "words noun: number gender", and the indented lines below it.
data Section { line: Int, keyword: Keyword, name: Str, items: List<Str>, body: List<Line> = [] }
data Line { number: Int, text: Str }

pub fn read_grammar(text: Str) -> Model fails GrammarError {
  var sections = split_sections(text), model = Model {}

  // A declaration only refers to those with earlier keywords, so the writer may use any order.
  sections.sort_by(section => Int(section.keyword))
  for section in sections { on_line(section.line, () => declare(edit model, section)) }
  for section in sections {
    for line in section.body {
      on_line(line.number, () => add_entry(edit model, section, line))
    }
  }

  model
}

fn on_line(line: Int, step: fn() fails Mistake) fails GrammarError {
  step() catch e { fail GrammarError { line, message: e.message } }
}

fn split_sections(text: Str) -> List<Section> fails GrammarError {
  var sections = List<Section>()
  for index, written in text.trim_prefix("\u{feff}").lines() {
    line = Line { number: index + 1, text: written.trim() }
    if line.text.is_empty() or line.text.starts_with("//") { continue }
    {
      if written[0].is_space() {
        edit section = sections.last() else fail mistake("a heading can't be indented")
        section.body.push(line)
      } else {
        sections.push(heading(line))
      }
    } catch e {
      fail GrammarError { line: line.number, message: e.message }
    }
  }

  sections
}

fn heading(line: Line) -> Section {
  (start, items) = line.text.cut(':')
  keyword = Keyword.from_name(start.words().first() else "")
    else fail mistake("expected 'feature' or 'words', or an indented line")
  [name] = syntax.names(start.trim_prefix(keyword.name))
    else fail mistake("expected one name after '{keyword.name}'")
  Section { line: line.number, keyword, name, items: syntax.names(items else "") }
}

fn declare(edit model: Model, section: Section) {
  match section.keyword {
    :feature => declare_feature(edit model, section)
    :words => declare_source(edit model, section)
  }
}

fn declare_feature(edit model: Model, section: Section) {
  if model.features.has(section.name) { fail mistake("'{section.name}' is declared twice") }
  if section.items.is_empty() { fail mistake("expected a colon and the feature's values") }
  for value in section.items {
    // A tag is only a value's name, so it has to say which feature is meant.
    if model.feature_of.get(value) is some(other) {
      fail mistake("'{value}' is already a value of '{other}'")
    }

    model.feature_of[value] = section.name
  }

  model.features[section.name] = section.items.map(value => copy value)
}

fn declare_source(edit model: Model, section: Section) {
  if model.sources.has(section.name) { fail mistake("'{section.name}' is declared twice") }
  if section.body.is_empty() {
    fail mistake("'{section.name}' has no indented lines below it")
  }

  for feature in section.items {
    if not model.features.has(feature) { fail mistake("there's no feature named '{feature}'") }
  }

  model.sources[section.name] = Source { features: section.items.map(feature => copy feature) }
}

fn add_entry(edit model: Model, section: Section, line: Line) {
  forms = match section.keyword {
    :words => word_forms(model, section.name, line.text)
    :feature => fail mistake("a {section.keyword.name} can't have indented lines")
  }

  model.sources[section.name].entries.push(Entry { line: line.text, forms })
}

fn word_forms(model: Model, source: Str, line: Str) -> List<Form> {
  word = syntax.word(line)
  shared_tags = read_tags(model, source, word.tags)
  var forms = List<Form>()
  for written in word.forms {
    tags = both(shared_tags, read_tags(model, source, written.tags))
      else fail mistake("the tags of '{written.text}' contradict those of its word")

    // Otherwise a character who is "Ann | Bea" could change her name between two sentences.
    for other in forms {
      if other.text != written.text and both(other.tags, tags) is not none {
        fail mistake(
          "'{other.text}' and '{written.text}' need tags that tell them apart, "
            + "or lines of their own"
        )
      }
    }

    forms.push(Form { tags, text: written.text })
  }

  forms
}

// Groups the values that are written for a source by their features.
pub fn read_tags(model: Model, source: Str, values: [Str]) -> Tags {
  var tags = Tags()
  for value in values {
    feature = model.feature_of.get(value) else fail mistake("no feature has the value '{value}'")
    if not model.sources[source].features.has(feature) {
      fail mistake("'{value}' is a value of '{feature}', which '{source}' doesn't have")
    }

    tags.get_or_insert(feature, []).push(value)
  }

  tags
}

// Returns the tags that allow just what both allow, or none if that's nothing.
fn both(first: Tags, second: Tags) -> Tags? {
  var tags = copy first
  for feature, values in second {
    edit allowed = tags.get_or_insert(feature, values)
    allowed.retain(value => values.has(value))
    if allowed.is_empty() { return none }
  }

  tags
}
