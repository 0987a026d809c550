// What a grammar says, once it has been read. The reader has checked that every name in it is
// declared.
import ./syntax

// The values that are allowed for some features. A feature that isn't here may have any value.
pub type Tags = Map<Text, List<Text>>

pub data Model {
  // Each feature's values, in the order that they were declared.
  features: Map<Text, List<Text>> = Map(),
  // The feature that each value belongs to.
  feature_of: Map<Text, Text> = Map(),
  sources: Map<Text, Source> = Map(),
  characters: Map<Text, Role> = Map(),
}

// A value that a list or a rule can't be tagged with. `feature` is the one that it's a value of, if
// there is one.
pub data BadTag { value: Text, feature: Text? }

// Groups values by their features, which all have to be among a source's.
pub fn Model.tags_for(self, source: Source, values: [Str]) -> Tags fails BadTag {
  var tags = Tags()
  for value in values {
    feature = @feature_of.get(value) else fail BadTag { value, feature: none }
    if not source.features.has(feature) { fail BadTag { value, feature } }
    tags.get_or_insert(feature, []).push(value)
  }

  tags
}

// A character's declaration: the word list that it comes from, and the features that it keeps.
pub data Role { source: Text, kept: List<Text> }

// A word list or a rule.
pub data Source {
  is_word_list: Bool,
  // Whether it's a word list from which an expansion never chooses the same word twice.
  is_unique: Bool,
  features: List<Text>,
  entries: List<Entry> = [],
  // Finds an entry by its line, less the padding. Entries with the same line are interchangeable.
  position_of: Map<Text, Int> = Map(),
  // The characters that expanding it could introduce, directly or through other rules.
  may_introduce: Set<Text> = Set(),
}

// Returns the word or template with this line, however either is padded.
pub fn Source.find(self, line: Str) -> read Entry? {
  entry = @entries[try @position_of.get(syntax.without_padding(line))]
  if syntax.is_same_line(entry.line, line) { entry } else { none }
}

// A word, or a template, which has just one form. `line` is how it was written, without the
// indentation.
pub data Entry { line: Text, forms: List<Form> }

// The text of a word's first form, which stands for the word.
pub fn Entry.headword(self) -> Str { @forms[0].texts[0] }

// A list's name and a first form. The rules against repeating a word tell words apart by this.
pub type WordKey = (Str, Str)

// A form's slots go between its texts. A word's forms have no slots.
pub data Form { tags: Tags, texts: List<Text>, slots: List<Slot> = [] }
  where texts.size == slots.size + 1

pub fn Form.has_tags_of(self, other: Form, features: [Str]) -> Bool {
  features.all(feature => @tags.get(feature) == other.tags.get(feature))
}

// A place in a template, which an entry of `source` fills.
pub data Slot {
  source: Text,
  // The character that this slot mentions, if it does.
  character: Text? = none,
  timing: Timing = :whenever,
  is_capitalized: Bool = false,
  tags: Tags = Map(),
  links: List<Link> = [],
  // Whether `source` is this template's rule, or leads back to it through other rules.
  is_recursive: Bool = false,
}

// A `new` mention has to be its character's first, and a `known` one has to be a later one.
pub type Timing = whenever | new | known

pub fn Timing.allows(self, is_introduced: Bool) -> Bool {
  match self {
    :whenever => true
    :new => not is_introduced
    :known => is_introduced
  }
}

// Says that a slot has the same value of `feature` as its partner.
pub data Link { feature: Text, partner: Partner }

// `rule` is the slot that this slot's template fills. `group` is the template's other slots that
// use the same name. `character` is someone who was introduced earlier.
pub type Partner = rule | group(Text) | character(Text)
