// Grammars that several files of tests use.

pub const tools = `
  feature number: singular plural
  words tool: number
    hammer [singular] | hammers [plural]
    scissors [plural]
  words is: number
    is [singular]
  `

pub const court = `
  feature gender: feminine masculine neuter
  feature case: subject object

  words person: gender
    queen [feminine]
    king [masculine]
    ghost [neuter]
  words pronoun: gender case
    [feminine] she [subject] | her [object]
    [masculine] he [subject] | him [object]
  words anyone: gender
    Sam [feminine masculine]
  words impossible: gender
    never [neuter]

  character hero: person
  character rival: person
  character guest: anyone
  character someone: pronoun except case

  rule the_hero
    a {new hero}
    the {known hero}
  `

pub const village = `
  feature number: singular plural
  unique words folk: number
    person [singular] | people [plural]
    people [plural]
  words pet: number
    cat [singular]
  character hero: folk
  character tom: pet
  character stray: pet
  rule rain
    It rained.
  rule meet
    {hero singular} met {tom}
  rule crowd
    {folk plural} and {folk plural}
  `
