// Proves that each mention of a character matches the cast that comes back. None of this is ever
// compiled.
import ../casting { Actors, Cast }
import ../model { Model }
import ../promises {
  all_are_mentioned, characters_are_described, characters_stay, describe, has_values, is_sound,
  mentions_match_cast,
}
import ../replay { Fill }
import ../results { Character, Choice }
import ./invariants { carries_on }

pub proof fn cast_matches_text(
  model: Model,
  actors: Actors,
  choices: [Choice],
  fills: [Fill],
  characters: Map<Text, Character>,
  cast: Cast,
) {
  require every _, actor in actors { is_sound(actor) }
  require describe(fills, model, actors, choices)
  require characters_stay(model, choices, characters), all_are_mentioned(choices, characters)
  require characters_are_described(model, fills, characters)
  require carries_on(actors, fills, characters, cast)
  claim mentions_match_cast(fills, cast)

  prove every fill in fills {
    if fill.choice.character is some(name) {
      cast.get(name) is some(member) and has_values(fill.choice.features, member.values)
    }
  } by {
    if fill.choice.character is some(name) {
      spec kept = if actors.has(name) { actors[name].features } else { characters[name].features }
      values_carry_over(kept, fill.choice.features, cast[name].values)
    }
  }
}

proof fn values_carry_over(kept: Map<Text, Text>, features: Map<Text, Text>, values: [Text]) {
  require has_values(kept, values), every feature, value in kept { features.get(feature) == value }
  claim has_values(features, values)
}
