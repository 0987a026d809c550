// Expands phrase templates into varied text whose words agree. README.md describes the grammar.

pub module

import ./src/model { Model }
import ./src/reader
import ./src/replay

// Says which line of a grammar is wrong, and why.
pub type GrammarError = reader.GrammarError

pub type Expansion = replay.Expansion
pub type Choice = replay.Choice
pub type ReplayError = replay.ReplayError
pub type Reason = replay.Reason

// A grammar that has been read and checked. Expanding it never changes it.
pub type Grammar { model: Model }

pub fn parse(text: Str) -> Grammar fails GrammarError {
  Grammar { model: reader.read_grammar(text) }
}

// Rebuilds an expansion from its choices. It fails if the grammar doesn't allow them.
pub fn Grammar.replay(self, choices: [Choice]) -> Expansion fails ReplayError {
  replay.replay(@model, choices)
}
