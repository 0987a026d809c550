// What a grammar says, once it has been read. The reader has checked that every name in it is
// declared.

// The values that are allowed for some features. A feature that isn't here may have any value.
pub type Tags = Map<Text, List<Text>>

pub data Model {
  // Each feature's values, in the order that they were declared.
  features: Map<Text, List<Text>> = Map(),
  // The feature that each value belongs to.
  feature_of: Map<Text, Text> = Map(),
  sources: Map<Text, Source> = Map(),
}

// A word list.
pub data Source { features: List<Text>, entries: List<Entry> = [] }

// A word. `line` is how it was written, without the indentation.
pub data Entry { line: Text, forms: List<Form> }

pub data Form { tags: Tags, text: Text }
