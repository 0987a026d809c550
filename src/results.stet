// What `expand` and `replay` give a caller: an expansion, or why there's none.
import json { Json }
import ./casting { Cast, CastError }

// What filled one slot. It holds names and not positions, so it still means the same after words
// are added to the grammar or reordered.
pub data Choice {
  // The word list or rule that was asked for.
  source: Text,
  // The character that was mentioned, if one was.
  character: Text? = none,
  // The word or template that was chosen, as it's written in the grammar. For a word of the
  // caller's own, this is its first form.
  line: Text,
  // The value of each of the source's features.
  features: Map<Text, Text> = Map(),
  // On the first choice alone: the cast that the expansion began with, unless that was empty.
  cast: Cast? = none,
}

pub Choice is Json

pub data Character {
  // The first form of its word.
  word: Text,
  // The features that it keeps throughout the expansion.
  features: Map<Text, Text>,
  // The position of the choice that introduced it.
  introduced_at: Int,
}

// `choices` are in reading order, with each template before the slots in it. `characters` has
// those who appear in the text, by name, in the order that they appear. `cast` is for the next
// call. It has the members that were given and the characters that were chosen.
pub data Expansion {
  text: Text,
  choices: List<Choice>,
  characters: Map<Text, Character>,
  cast: Cast,
}

pub table Reason      | message: Str {
  missing             | "is missing"
  left_over           | "has no slot to fill"
  wrong_source        | "isn't the list, rule or character that its slot asks for"
  unknown_line        | "isn't in the grammar"
  bad_features        | "doesn't have one valid value for each of its features"
  no_form             | "has no form with those features"
  against_tags        | "doesn't have the features that its slot asks for"
  disagrees           | "disagrees with a slot that it's linked to"
  bad_timing          | "needs its character to be new, or to be known, and it isn't"
  changed_character   | "doesn't match the character that was introduced earlier"
  word_taken          | "is already another character's word"
  bad_cast(CastError) | "has a cast that the grammar doesn't allow"
  misplaced_cast      | "has a cast, and isn't the first"
  chosen_twice        | "is a word that was already chosen from its unique list"
}

// `at` is the position of a choice that's wrong, counted from 0.
pub data ReplayError { at: Int, reason: Reason }

pub ReplayError is Shown {
  fn text(self) -> Text {
    summary = "choice {@at} {@reason.message}"
    if @reason is :bad_cast(detail) { "{summary}: {detail}" } else { summary }
  }
}

// A slot that nothing could fill, and the template that it's in.
pub data DeadEnd { source: Text, template: Text? }

pub type ExpandError =
  | unknown_name(Text)
  | unknown_tag(Text)
  | bad_cast(CastError)
  | nothing_fits(DeadEnd)
  | too_deep
  | too_many_steps

pub ExpandError is Shown {
  fn text(self) -> Text {
    match self {
      :unknown_name(name) => "there's no rule or word list named '{name}'"
      :unknown_tag(tag) => "'{tag}' isn't a value of any feature of what was asked for"
      :bad_cast(refusal) => "{refusal}"
      :nothing_fits(end) => match end.template {
        some(template) => "nothing in '{end.source}' fits its slot in: {template}"
        none => "nothing in '{end.source}' fits"
      }
      :too_deep => "nothing fits within max_depth"
      :too_many_steps => "no expansion was found within max_steps"
    }
  }
}
