// Gossip for a tavern in a game.

feature number: singular plural
feature gender: feminine masculine neuter
feature case: subject object possessive
feature sound: vowel consonant

words person: number gender sound
  [feminine consonant] witch [singular] | witches [plural]
  [feminine vowel] abbess [singular] | abbesses [plural]
  [feminine consonant singular] queen
  [masculine consonant] friar [singular] | friars [plural]
  [masculine vowel] earl [singular] | earls [plural]
  [feminine masculine consonant] smuggler [singular] | smugglers [plural]
  [feminine masculine vowel] alchemist [singular] | alchemists [plural]
  [neuter vowel] automaton [singular] | automata [plural]

words thing: number
  crown [singular]
  goose [singular] | geese [plural]
  love letter [singular] | love letters [plural]
  spectacles [plural]
  trousers [plural]

words article: number sound
  a [singular consonant] | an [singular vowel] | some [plural]

words pronoun: number gender case
  [singular feminine] she [subject] | her [object possessive]
  [singular masculine] he [subject] | him [object] | his [possessive]
  [singular neuter] it [subject object] | its [possessive]
  [plural] they [subject] | them [object] | their [possessive]

words has: number
  has [singular] | have [plural]

words is: number
  is [singular] | are [plural]

words claims: number
  swears [singular] | swear [plural]
  insists [singular] | insist [plural]

words place
  at the fair
  behind the mill
  down by the docks

character victim: person
character thief: person
character loot: thing

// "An earl" the first time, and "the earl" after that.
rule the_thief
  {article ~a} {new thief ~a}
  the {known thief}

rule gossip
  {opening} {suspicion} {ending}

rule opening
  {Article ~a} {victim ~a} {has ~a} lost {pronoun possessive ~a} {loot} {place}.
  {The_thief} robbed {article ~a} {victim ~a} of {pronoun possessive ~a} {loot} {place}!

rule suspicion
  Now the {victim} {is ~victim} hunting for {the_thief}.
  They say {the_thief} {has ~thief} been seen with the {loot}.
  The {victim} {claims ~victim} that the {loot} {is ~loot} cursed.

// The first two only fit once there's a thief in the story.
rule ending
  The {known thief} {claims ~thief} {pronoun subject ~thief} {is ~thief} innocent.
  If you meet the {known thief}, don't lend {pronoun object ~thief} anything.
  There's a reward for whoever brings the {loot} back to the {victim}.
