import ./reader

const court = `
  feature number: singular plural
  feature gender: feminine masculine
  feature case: plain possessive
  feature realm: mortal

  words person: number gender case
    [singular feminine] queen [plain] | queen's [possessive]
    [singular feminine] queen [plain] | queen's [possessive]
    [plain] spy [singular] | spies [plural]
    Sam [singular feminine]
    Sam [singular masculine]
    amour [singular masculine] | amours [plural feminine]
  words beast: realm
    cat

  character hero: person except case
  character pet: beast
  `

fn checked(character: Str, word: Word, values: Str) -> Member {
  member = Member { word, values: values.words().map(value => copy value), status: :known }
  model = reader.read_grammar(court) catch e { panic("{e}") }
  check(model, Map.of_pairs([(copy character, member)]))[character].member
}

fn form(text: Str, tags: Str = "") -> OwnForm {
  OwnForm { text, tags: tags.words().map(tag => copy tag) }
}

fn all_values(character: Str, word: Word, values: Str) -> Text {
  checked(character, word, values).values.join(" ")
}

test all_values {
  "hero", :listed("queen"), ""                                => "singular feminine"
  "hero", :listed("queen"), "feminine feminine"               => "feminine feminine singular"
  "hero", :listed("spy"), "plural feminine"                   => "plural feminine"
  "hero", :listed("amour"), "plural"                          => "plural feminine"
  "hero", :listed("amour"), "masculine"                       => "masculine singular"
  "hero", :own([form("Al", "singular singular")]), "feminine" => "feminine singular"
  "hero", :own([form("Al"), form("Al", "plain")]), "plural feminine" => "plural feminine"
  "pet", :listed("cat"), ""                                   => "mortal"
  "pet", :own([form("")]), ""                                 => "mortal"
}

test "a listed word is pinned to the one line that suits its values" {
  gender = each("feminine", "masculine")
  sam = checked("hero", :listed("Sam"), gender)
  expect sam.word == :pinned("Sam", "Sam [singular {gender}]")
  expect checked("hero", sam.word, sam.values.join(" ")) == sam
}

fn refusal(character: Str, word: Word, values: Str) -> Flaw? {
  _ = checked(character, word, values) catch e {
    expect e.character == character and "{e}".contains("'{character}'")
    return e.reason
  }

  none
}

test refusal {
  "heor", :listed("queen"), ""                                   => :unknown_character
  "person", :listed("queen"), ""                                 => :unknown_character
  "hero", :listed("cat"), ""                                     => :no_line
  "hero", :listed("spies"), "plural feminine"                    => :no_line
  "hero", :listed("amour"), "plural masculine"                   => :no_line
  "hero", :listed("Sam"), "singular"                             => :several_lines
  "hero", :listed("amour"), ""                                   => :unsettled("number")
  "hero", :listed("spy"), "singular plural"                      => :two_values("number")
  "hero", :listed("queen"), "plain"                              => :not_kept("plain")
  "hero", :listed("queen"), "mortal"                             => :not_kept("mortal")
  "hero", :listed("queen"), "dual"                               => :not_kept("dual")
  "hero", :pinned("Sam", "Sam [singular]"), ""                   => :no_line
  "hero", :pinned("Al", "Sam [singular feminine]"), ""           => :no_line
  "hero", :pinned("Sam", "Sam [singular feminine]"), "masculine" => :no_form_suits
  "hero", :own([]), "singular feminine"                          => :no_forms
  "hero", :own([form("Al")]), "singular"                         => :unsettled("gender")
  "hero", :own([form("Al", "singular plural")]), "feminine"      => :unsettled("number")
  "hero", :own([form("Al", "plural")]), "singular feminine"      => :no_form_suits
  "hero", :own([form("Al", "mortal")]), "singular feminine"      => :unknown_tag("mortal")
  "hero", :own([form("Al", "dual")]), "singular feminine"        => :unknown_tag("dual")
  "hero", :own([form("Al", "plain"), form("Als", "plural")]), "" => :forms_alike("Al", "Als")
}
