// Helpers that write a grammar's text. This isn't a .tests file, since test/large.stet uses it too.

// Returns a heading with its indented lines, which can be added to any other part of a grammar.
pub fn section(heading: Str, lines: [Text]) -> Text { "\n{heading}\n  {lines.join("\n  ")}\n" }

// Returns a copy of a pattern for each number from `first` up to `end`, with that in place of "#".
pub fn numbered(pattern: Str, first: Int, end: Int) -> List<Text> {
  List.filled_by(end - first, n => pattern.replace("#", "{first + n}"))
}

// Returns those copies as one text.
pub fn row(pattern: Str, first: Int, end: Int) -> Text { numbered(pattern, first, end).join("") }
