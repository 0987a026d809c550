// Checks a caller's cast against a grammar, and works out what its members leave unsaid.
import json { Json }
import ./entries
import ./model { Entry, Form, Model, Role, Source, WordKey }
import ./promises
import ./proof/invariants
import ./syntax

// Says who some of a grammar's characters are, by their names.
pub type Cast = Map<Text, Member>

pub data Member {
  word: Word,
  // A value of each feature that its character keeps. One can be left out if the word's forms, with
  // the other values, allow no other.
  values: List<Text> = [],
  status: Status,
}

pub Member is Json

// A known member has already appeared, and a waiting one hasn't.
pub type Status = known | waiting

pub type Word =
  // A word of the character's list, by its first form.
  | listed(Text)
  // What a listed word comes back as. With its line, it means the same after others are added.
  | pinned(first_form: Text, line: Text)
  | own(List<OwnForm>)

// `text` is printed as it is. `tags` are the values that it suits, as on a form in a grammar.
pub data OwnForm { text: Text, tags: List<Text> = [] }

pub type Flaw =
  | unknown_character
  | no_line
  | several_lines
  | unsettled(feature: Text)
  | two_values(feature: Text)
  | not_kept(value: Text)
  | no_form_suits
  | no_forms
  | unknown_tag(Text)
  | forms_alike(Text, Text)

pub data CastError { character: Text, reason: Flaw }

pub CastError is Shown {
  fn text(self) -> Text {
    why: Text = match @reason {
      :unknown_character => "isn't a character of the grammar"
      :no_line => "matches no line of its list"
      :several_lines => "matches several lines of its list"
      :unsettled(feature) => "needs a value of '{feature}'"
      :two_values(feature) => "has two values of '{feature}'"
      :not_kept(value) => "has '{value}', which isn't a value of a feature that it keeps"
      :no_form_suits => "has no form that suits its values"
      :no_forms => "has a word with no forms"
      :unknown_tag(tag) => "has the tag '{tag}', which isn't a value of a feature of its list"
      :forms_alike(first, second) => "needs tags that tell '{first}' and '{second}' apart"
    }

    "the cast's '{@character}' {why}"
  }
}

// A member that has been checked.
pub data Actor {
  // The member with all of its values, and with its line if its word is listed.
  member: Member,
  // The name of its character's word list.
  source: Text,
  // Its word. One of the caller's own has its first form in place of a line.
  entry: Entry,
  // Its value of each feature that its character keeps.
  features: Map<Text, Text>,
}

// Returns whether a choice's line is this member's. Every space in a word of the caller's own
// counts.
pub fn Actor.has_line(self, line: Str) -> Bool {
  if @member.word is :own(_) { @entry.line == line } else { syntax.is_same_line(@entry.line, line) }
}

pub type Actors = Map<Text, Actor>

pub fn check(model: Model, cast: Cast) -> Actors fails CastError {
  claim if succeeds { promises.stand_for(result, cast) }
  claim if succeeds { promises.are_of_their_lists(model, result) }

  var actors = Actors()
  for character, member in cast {
    actors[character] = check_member(model, character, member) catch reason {
      fail CastError { character, reason }
    }
  }

  actors
}

// Returns a cast that says all that's been worked out about its members.
pub fn members(actors: Actors) -> Cast {
  claim every character, actor in actors { identical(result.get(character), some(actor.member)) }
  claim every character, _ in result { actors.has(character) }

  var cast = Cast()
  for character, actor in actors { cast[character] = actor.member }
  cast
}

// Returns the member that a character becomes, once an expansion has chosen its word and features.
// `line` is how the choice spells the entry, so that a replay's cast doesn't change with padding.
pub fn newcomer(entry: Entry, line: Str, features: Map<Text, Text>) -> Member {
  proved require syntax.is_same_line(entry.line, line)
  claim promises.is_word(result.word, entry) and promises.has_values(features, result.values)

  Member { word: :pinned(entry.headword(), line), values: features.values(), status: :known }
}

pub fn is_known(actors: Actors, character: Str) -> Bool {
  actors.get(character) is some(actor) and actor.member.status is :known
}

// Returns the members' words, which a character that's chosen can't have.
pub fn taken_words(actors: Actors) -> Set<WordKey> {
  claim invariants.has_members_words(result, actors)

  var words = Set<WordKey>()
  for _, actor in actors { words.add((actor.source, actor.entry.headword())) }
  words
}

fn check_member(model: Model, character: Str, member: Member) -> Actor fails Flaw {
  claim if succeeds { promises.stands_for(result, member) }
  claim if succeeds { promises.is_of_its_list(model, character, result) }

  role = model.characters.get(character) else fail :unknown_character
  list = model.sources[role.source]
  given = read_values(model, role, member.values)
  entry = match member.word {
    :listed(first_form) => listed_entry(list, first_form, given)
    :pinned(first_form, line) => pinned_entry(list, first_form, line)
    :own(forms) => own_entry(model, list, forms)
  }

  values = member.values + implied_values(model, role, entry, given)
  word = if member.word is :listed(_) { pinned(entry) } else { copy member.word }
  Actor {
    member: Member { word, values, status: member.status },
    source: role.source,
    entry,
    features: read_values(model, role, values),
  }
}

fn pinned(entry: Entry) -> Word { :pinned(entry.headword(), entry.line) }

// Returns a member's values by their features.
fn read_values(model: Model, role: Role, values: [Text]) -> Map<Text, Text> fails Flaw {
  claim if succeeds { promises.has_values(result, values) }

  var features = Map<Text, Text>()
  for value in values {
    feature = model.feature_of.get(value) else fail :not_kept(value)
    if not role.kept.has(feature) { fail :not_kept(value) }
    if features.get_or_insert(feature, value) != value { fail :two_values(feature) }
  }

  features
}

fn listed_entry(list: Source, first_form: Str, given: Map<Text, Text>) -> Entry fails Flaw {
  matches = list.entries.filter(entry => {
    entry.headword() == first_form and entry.forms.any(form => may_suit(form, given))
  })

  found = matches.first() else fail :no_line
  if matches.any(entry => not syntax.is_same_line(entry.line, found.line)) { fail :several_lines }
  found
}

fn pinned_entry(list: Source, first_form: Str, line: Str) -> Entry fails Flaw {
  entry = list.find(line) else fail :no_line
  if entry.headword() != first_form { fail :no_line }
  entry
}

fn own_entry(model: Model, list: Source, own_forms: [OwnForm]) -> Entry fails Flaw {
  claim if succeeds { promises.are_printed_as_given(own_forms, result.forms) }

  first = own_forms.first() else fail :no_forms
  var forms = List<Form>()
  for own in own_forms {
    tags = model.tags_for(list, own.tags) catch bad { fail :unknown_tag(bad.value) }
    form = Form { tags, texts: [own.text] }
    if entries.look_alike(forms, form) is some(other) { fail :forms_alike(other, own.text) }
    forms.push(form)
  }

  Entry { line: first.text, forms }
}

// Returns the only value that a word allows of each kept feature that wasn't given.
fn implied_values(model: Model, role: Role, entry: Entry, given: Map<Text, Text>) -> List<Text>
    fails Flaw {
  forms = entry.forms.filter(form => may_suit(form, given))
  if forms.is_empty() { fail :no_form_suits }

  var implied = List<Text>()
  for feature in role.kept {
    if given.has(feature) { continue }
    possible = model.features[feature].filter(value => {
      forms.any(form => suits_value(form, feature, value))
    })

    [only] = possible else fail :unsettled(feature)
    implied.push(only)
  }

  implied
}

// Returns whether a form allows these values, whatever it asks of other features.
fn may_suit(form: Form, given: Map<Text, Text>) -> Bool {
  given.all((feature, value) => suits_value(form, feature, value))
}

fn suits_value(form: Form, feature: Str, value: Str) -> Bool {
  (form.tags.get(feature) else return true).has(value)
}
