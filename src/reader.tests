import ./model { Link }

const features = """
  feature number: singular plural
  feature gender: feminine masculine neuter

  """

// Returns what's wrong with some declarations, which may use the features above.
fn complaint(declarations: Str) -> Text {
  _ = read_grammar("{declarations}\n{features}") catch e { return "{e}" }
  "nothing"
}

fn forms_of(line: Str) -> List<Form> {
  read_grammar("{features}words noun: number gender\n  {line}").sources["noun"].entries[0].forms
}

test "a word's tags apply to each of its forms" {
  [one, many] = forms_of("[feminine] queen [singular] | queens [plural]") else panic("two forms")
  expect one.texts == ["queen"] and many.texts == ["queens"]
  expect one.tags["gender"] == ["feminine"] and one.tags["number"] == ["singular"]
  expect many.tags["gender"] == ["feminine"] and many.tags["number"] == ["plural"]
}

test "a form can narrow its word's tags" {
  forms = forms_of("[feminine masculine] heir [masculine neuter]")
  expect forms[0].tags["gender"] == ["masculine"] and not forms[0].tags.has("number")
}

test "escapes and empty braces" {
  expect forms_of(`a {} [singular] | {} [plural]`).map(form => form.texts[0]) == ["a ", ""]
  expect forms_of(`\[é\] \{\|\} \\ \n\r\t`)[0].texts[0] == "[é] \{|} \\ \n\r\t"
}

test "comments, blank lines, tabs, CR LF and a byte order mark are accepted" {
  model = read_grammar("\u{feff}// Pets\r\nwords pet\r\n\tcat \r\n\r\n  // dog\r\n  #1 eel\r\n")
  expect model.sources["pet"].entries.map(entry => entry.line) == ["cat", "#1 eel"]
}

test complaint {
  ""                          => "nothing"
  "  cat"                     => "line 1: a heading can't be indented"
  "cat"                       => "line 1: expected 'feature', 'words', 'rule', 'character' or an indented line"
  "words a b\n x"             => "line 1: expected one name after 'words'"
  "words pet"                 => "line 1: 'pet' has no indented lines below it"
  "words a\n x\nwords a\n y"  => "line 3: 'a' is declared twice"
  "words a: size\n x"         => "line 1: there's no feature named 'size'"
  "feature size"              => "line 1: expected a colon and the feature's values"
  "feature size: big, small"  => "line 1: a name can't contain ',', as 'big,' does"
  "feature size: big big"     => "line 1: 'big' is listed twice"
  "feature size: big\n small" => "line 2: a feature can't have indented lines"
  "feature number: dual"      => "line 2: 'number' is declared twice"
  "feature size: plural"      => "line 2: 'plural' is already a value of 'size'"
}

test "a name can't contain a character that means something in a grammar" {
  c = each(`\{}[]|~.:,`.char_list())
  expect complaint("feature size: a{c}b") == "line 1: a name can't contain '{c}', as 'a{c}b' does"
}

fn word_complaint(line: Str) -> Text {
  complaint("words noun: number\n  {line}").trim_prefix("line 2: ")
}

test word_complaint {
  "cat [plurl]"             => "no feature has the value 'plurl'"
  "cat [neuter]"            => "'neuter' is a value of 'gender', which 'noun' doesn't have"
  "[plural] cat [singular]" => "the tags of 'cat' contradict those of its word"
  "Ann | Bea"               => "'Ann' and 'Bea' need tags that tell them apart, or lines of their own"
  "sheep | sheep [plural]"  => "nothing"
  "cat [singular] |"        => `a form has no text. For an empty one, write {}`
  "cat [singular"           => `a '[' isn't closed. For a bracket, write \[`
  "cat [singular] cats"     => "unexpected 'cats' after a form's tags"
  "cat]"                    => `unexpected ']'. To print it, write \]`
  `{size} cat`              => `a word can't have slots. For a brace, write \{`
  `cat\`                    => `a backslash must be followed by one of n r t \ { } [ ] |`
}

const tag_choices: List<Text> = [
  "",
  "singular",
  "plural",
  "feminine",
  "feminine masculine",
  "masculine neuter",
  "plural neuter",
]

fn suits(tags: Str, values: [Text], value: Str) -> Bool {
  tags.words().has(value) or not values.any(each => tags.words().has(each))
}

// A character's mentions only agree on their line and features. If two spellings suited the same
// features, its name could change between them.
test "a word is refused just if two of its spellings suit the same features" {
  numbers: List<Text> = ["singular", "plural"]
  genders: List<Text> = ["feminine", "masculine", "neuter"]
  tags = [each(tag_choices), each(tag_choices), each(tag_choices)]
  is_unclear = numbers.any(number => genders.any(gender => {
    tags.count(one => suits(one, numbers, number) and suits(one, genders, gender)) > 1
  }))

  said = complaint("words noun: number gender\n  a [{tags[0]}] | b [{tags[1]}] | c [{tags[2]}]")
  expect if is_unclear {
    said.contains("need tags that tell them apart")
  } else {
    said == "nothing"
  }
}

const lists = """
  words noun: number gender
    cat
  words verb: number
    ran
  words adverb
    off

  """

fn template_of(line: Str) -> Form {
  read_grammar("{features}{lists}rule line: gender\n  {line}").sources["line"].entries[0].forms[0]
}

test "a template is its tags, its texts and the slots between them" {
  form = template_of(`[neuter] "The {noun plural}{} {verb}!"`)
  expect form.tags["gender"] == ["neuter"]
  expect form.texts == [`"The `, " ", `!"`]
  expect form.slots.map(slot => slot.source) == ["noun", "verb"]
  expect form.slots[0].tags["number"] == ["plural"]
}

test "a link covers the features that both of its ends have" {
  form = template_of(`{noun ~a ~self} {verb ~a}`)
  number = Link { feature: "number", partner: :group("a") }
  expect form.slots[0].links == [number, Link { feature: "gender", partner: :rule }]
  expect form.slots[1].links == [number]
}

test "a link can be narrowed to one feature, at either end" {
  form = template_of(`{noun ~a.gender} {noun ~a}`)
  expect form.slots.all(slot => slot.links == [Link { feature: "gender", partner: :group("a") }])
}

fn template_complaint(line: Str) -> Text {
  complaint("rule line: gender\n  {line}\n{lists}").trim_prefix("line 2: ")
}

test template_complaint {
  `{}`            => "nothing"
  `{line}`        => "nothing"
  `[neuter]`      => `a template has no text. For an empty one, write {}`
  `[plural] x`    => "'plural' is a value of 'number', which 'line' doesn't have"
  `{nuon}`        => "nothing is named 'nuon'"
  `{ }`           => "a slot has no name"
  `{noun`         => `a '{' isn't closed. For a brace, write \{`
  `yes | no`      => `unexpected '|'. To print it, write \|`
  `{verb neuter}` => "'neuter' is a value of 'gender', which 'verb' doesn't have"
  `{new noun}`    => "only a character can be new, and 'noun' isn't one"
  `{noun ~}`      => "expected a name after '~'"
}

test "a link that would link nothing is refused" {
  line = each(
    `{verb ~a} {noun ~b}`,
    `{verb ~a ~a}`,
    `{verb ~a} {adverb ~a}`,
    `{verb ~self}`,
    `{verb ~a.gender} {noun ~a}`,
    `{verb ~a} {noun ~a.gender}`,
  )

  expect template_complaint(line).starts_with("'verb' shares no feature with anything that '~")
}

test "a slot can mention a character, or link to the features that it keeps" {
  model = read_grammar(
    "rule line\n  \{new pet} \{noun ~pet}\n"
      + "character pet: noun except number\n{features}{lists}"
  )
  [mention, linked] = model.sources["line"].entries[0].forms[0].slots else panic("two slots")
  expect mention.source == "noun" and mention.character == "pet" and mention.timing == :new
  expect linked.character is none
  expect linked.links == [Link { feature: "gender", partner: :character("pet") }]
}

fn character_complaint(heading: Str) -> Text {
  complaint("character {heading}\nrule line\n  x\n{lists}").trim_prefix("line 1: ")
}

test character_complaint {
  "pet: noun"               => "nothing"
  "pet"                     => "expected a colon and a word list, and perhaps 'except' and features"
  "pet: noun gender"        => "expected a colon and a word list, and perhaps 'except' and features"
  "pet: nuon"               => "there's no word list named 'nuon'"
  "pet: line"               => "'line' is a rule, and not a word list"
  "pet: verb except gender" => "'verb' has no feature 'gender'"
  "noun: noun"              => "'noun' is declared twice"
  "Pet: noun"               => "'Pet' can't start with a capital, since in a slot that asks for one"
  "new: noun"               => "the name 'new' is reserved"
  "known: noun"             => "the name 'known' is reserved"
  "self: noun"              => "the name 'self' is reserved"
}

test "a rule may introduce the characters in its slots and its rules' slots, unless they're known" {
  written = `
    character cat: noun
    character dog: noun
    rule outer
      {verb} {verb} {verb} {verb} {inner}
    rule inner
      {plain}
      {verb} {verb} {verb} {verb} {cat} {loop}
    rule loop
      {dog} {loop}
    rule plain
      {noun ~cat} {known dog}
    `

  sources = read_grammar("{features}{lists}{written}").sources
  expect sources["outer"].may_introduce.keys().sorted() == ["cat", "dog"]
  expect sources["loop"].may_introduce.keys() == ["dog"]
  expect sources["plain"].may_introduce.is_empty()
}

test "a slot is recursive just if it can lead back to its own rule" {
  written = `
    rule outer
      {first} {outer} {verb}
    rule first
      {second} {other}
    rule second
      {noun} {first}
    rule other
      {other}
    `

  sources = read_grammar("{features}{lists}{written}").sources
  recursive = ["outer", "first", "second", "other"].map(rule => {
    sources[rule].entries[0].forms[0].slots.map(slot => slot.is_recursive)
  })

  expect recursive == [[false, true, false], [true, false], [false, true], [true]]
}

// Returns all that one slip can make of a name, with a few letters to add or to change to.
fn slips_of(name: Str) -> Set<Text> {
  letters = name.char_list().map(letter => "{letter}")
  var found = Set<Text>()
  for at in 0..=letters.size {
    before = letters[..at].join("")
    for other in ["", "e", "è", "2", "_"] {
      found.add(before + other + letters[at..].join(""))
      if at < letters.size { found.add(before + other + letters[at + 1..].join("")) }
    }

    if at + 1 < letters.size {
      found.add(before + letters[at + 1] + letters[at] + letters[at + 2..].join(""))
    }
  }

  found.retain(slip => slip != name)
  found
}

test "a group is refused just if it's one slip from self, or from a long enough name" {
  set_time_limit(120s)
  name = each("self", "hero", "anna", "fées", "n1_b2", "foe", "fée")
  cast = if name == "self" { "" } else { "character {name}: noun" }
  near = slips_of(name)
  for group in Set.of(near.keys().flat_map(slip => slips_of(slip).keys())).union(near) {
    if group == name { continue }
    capital = group.first_bytes(1).upper_ascii()
    for link in [copy group, capital + group[capital.size..]] {
      said = complaint("rule line\n  \{noun ~{link}} \{verb ~{link}.number}\n{lists}{cast}")
      expect if near.has(group) and name.char_count() >= 4 {
        said.starts_with("line 2: ") and said.contains("'~{link}'") and said.contains("'{name}'")
      } else {
        said == "nothing"
      }
    }
  }
}

test "no remark on a heading changes what a grammar says" (remark: Text) {
  written =
    "{features}{lists}character pet: noun except number\nrule line\n  \{pet}\nrule other:\n x"
  comment = each(" //", "\t//", " \t///")
    + each("", " see: \{a}, [b] // c\t// d")
    + remark.replace("\n", " ")
  remarked =
    written.lines().map(line => if line[0].is_space() { copy line } else { line + comment })
  expect read_grammar(remarked.join("\n")) == read_grammar(written)
}

test "other slashes are part of a name, a word or a template" {
  model = read_grammar("feature f://a b//c / // d\nwords w\n  http://x // y\nrule r\n\t\{w}\t// z")
  expect model.features["f"] == ["//a", "b//c", "/"]
  expect model.sources["w"].entries[0].headword() == "http://x // y"
  expect model.sources["r"].entries[0].forms[0].texts == ["", "\t// z"]
}

test "a word list is unique just if its heading starts with that" {
  name = each("mood", "unique", "words")
  prefix = each("", "unique ", "unique \t ")
  source = read_grammar("{features}{prefix}words {name}: number // unique\n  grim").sources[name]
  expect source.is_unique == (prefix != "")
  expect source.is_word_list and source.features == ["number"]
}

test "nothing but a word list can be unique" {
  rest = each(
    " feature size: big",
    " rule night\n  x",
    " rule words\n  x",
    " character hero: pet",
    " unique words mood\n  x",
    " mood\n  x",
    " // words mood\n  x",
    ": words",
    "",
  )

  expect complaint("words pet\n  cat\nunique{rest}")
    == "line 3: expected 'words' after 'unique', since only a word list can be unique"
}

test "a unique list's heading needs its space and its name" {
  expect complaint("unique words\n x") == "line 1: expected one name after 'words'"
  expect complaint("uniquewords mood\n x") == complaint("cat")
}

test "anything can still be named unique" {
  named = each("rule unique\n  x", "character unique: pet", "feature unique: unique common")
  expect complaint("words pet\n  unique words\n{named}") == "nothing"
}
