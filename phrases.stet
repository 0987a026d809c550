// Expands phrase templates into varied text whose words agree. README.md describes the grammar.

pub module

import ./src/model { Model }
import ./src/reader

// Says which line of a grammar is wrong, and why.
pub type GrammarError = reader.GrammarError

// A grammar that has been read and checked. Expanding it never changes it.
pub type Grammar { model: Model }

pub fn parse(text: Str) -> Grammar fails GrammarError {
  Grammar { model: reader.read_grammar(text) }
}
