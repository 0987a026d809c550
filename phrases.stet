// Expands phrase templates into varied text whose words agree. README.md describes the grammar.

pub module

import random { Rng }
import ./src/casting
import ./src/limits
import ./src/model { Model, Slot }
import ./src/promises
import ./src/reader
import ./src/replay
import ./src/results
import ./src/search
import ./src/syntax

// Says which line of a grammar is wrong, and why.
pub type GrammarError = reader.GrammarError

pub type Expansion = results.Expansion
pub type Choice = results.Choice
pub type Character = results.Character
pub type Cast = casting.Cast
pub type Member = casting.Member
pub type Status = casting.Status
pub type Word = casting.Word
pub type OwnForm = casting.OwnForm
pub type CastError = casting.CastError
pub type Flaw = casting.Flaw
pub type Limits = limits.Limits
pub type ExpandError = results.ExpandError
pub type DeadEnd = results.DeadEnd
pub type ReplayError = results.ReplayError
pub type Reason = results.Reason

// A grammar that has been read and checked. Expanding it never changes it.
pub type Grammar { model: Model }

pub fn parse(text: Str) -> Grammar fails GrammarError {
  Grammar { model: reader.read_grammar(text) }
}

// Writes any text so that a grammar reads it as it is, in a word or a template. For text that's
// only known at the time of a call, such as a player's name, use a cast instead.
pub fn escape(text: Str) -> Text { syntax.escape(text) }

// Expands the rule or word list with this name. `tags` asks for features, as in `["plural"]`.
// `cast` says who some of the characters are, and may be the one from an earlier expansion.
pub fn Grammar.expand(
  self,
  name: Str,
  edit rng: Rng,
  tags: [Str] = [],
  limits: Limits = Limits {},
  cast: Cast = Cast(),
) -> Expansion fails ExpandError {
  // So whatever is claimed of a replay holds of every expansion too.
  claim if succeeds { identical(@replay(result.choices), result) }
  claim if succeeds {
    promises.is_what_was_asked(@model, result.choices, name, tags)
  }

  claim if succeeds {
    promises.members_come_back(cast, result.cast, result.characters)
  }

  claim if succeeds {
    promises.nobody_else_joins(cast, result.cast, result.characters)
  }

  // The claims of a replay are about the cast that's recorded, and that's the caller's.
  claim if succeeds {
    promises.stand_for(replay.recorded_actors(@model, result.choices), cast)
  }

  actors = casting.check(@model, cast) catch e { fail :bad_cast(e) }
  var choices = search.find_choices(@model, actors, @requested_slot(name, tags), limits, edit rng)
  choices[0].cast = if actors.is_empty() { none } else { casting.members(actors) }

  // A replay doesn't know what was asked for, so it can't check this.
  if not @is_answer(choices[0], name, tags) { panic("the search didn't give what was asked for") }

  // The result comes from the final choices alone, so an abandoned attempt can't show in it.
  @replay(choices) catch e { panic("the search broke a rule of the grammar: {e}") }
}

fn Grammar.requested_slot(self, name: Str, values: [Str]) -> Slot fails ExpandError {
  source = @model.sources.get(name) else fail :unknown_name(name)
  tags = @model.tags_for(source, values) catch bad { fail :unknown_tag(bad.value) }
  Slot { source: name, tags }
}

fn Grammar.is_answer(self, first: Choice, name: Str, tags: [Str]) -> Bool {
  first.source == name and tags.all(tag => {
    value = first.features[@model.feature_of[tag]]
    tags.any(each => each == value)
  })
}

// Rebuilds an expansion from its choices. It fails if the grammar doesn't allow them.
pub fn Grammar.replay(self, choices: [Choice]) -> Expansion fails ReplayError {
  // So the claims in src/replay.stet are about just what a caller gets.
  claim if succeeds { identical(result, replay.replay(@model, choices)) }

  replay.replay(@model, choices)
}
