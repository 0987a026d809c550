// Turns a word or a template into forms, by looking up the names in it.
import ./model { Form, Link, Model, Partner, Slot, Tags }
import ./syntax { WrittenLink, WrittenSlot, WrittenTemplate, mistake }

type LinkEnds = Map<(Text, Text), Int>

pub fn word_forms(model: Model, source: Str, line: Str) -> List<Form> {
  word = syntax.word(line)
  shared_tags = read_tags(model, source, word.tags)
  var forms = List<Form>()
  for written in word.forms {
    tags = both(shared_tags, read_tags(model, source, written.tags))
      else fail mistake("the tags of '{written.text}' contradict those of its word")

    form = Form { tags, texts: [written.text] }
    if look_alike(forms, form) is some(other) {
      fail mistake(
        "'{other}' and '{written.text}' need tags that tell them apart, or lines of their own"
      )
    }

    forms.push(form)
  }

  forms
}

// Returns the text of a different form that tags can't tell from this one. With such a pair, a
// character who is "Ann | Bea" could change her name between two sentences.
pub fn look_alike(others: [Form], form: Form) -> Text? {
  for other in others {
    if other.texts[0] != form.texts[0] and both(other.tags, form.tags) is not none {
      return other.texts[0]
    }
  }

  none
}

pub fn template_form(model: Model, rule: Str, line: Str) -> Form {
  template = syntax.template(line)
  ends = count_link_ends(model, template)
  check_group_names(model, template)
  var slots = List<Slot>()
  for written in template.slots {
    source = source_of(model, written)
    var slot = Slot {
      source,
      timing: written.timing,
      is_capitalized: written.is_capitalized,
      tags: read_tags(model, source, written.tags),
    }

    if model.characters.has(written.name) {
      slot.character = written.name
    } else if written.timing != :whenever {
      fail mistake("only a character can be {written.timing.name}, and '{source}' isn't one")
    }

    for link in written.links {
      slot.links.append(read_link(model, rule, ends, source, link))
    }

    slots.push(slot)
  }

  Form { tags: read_tags(model, rule, template.tags), texts: template.texts, slots }
}

// In "{person} {is ~person} {their ~person}", the last two slots would agree with each other and
// not with the person. So would two with ~Hero or ~Self. This refuses a group that leaves out what
// it seems to be named after.
fn check_group_names(model: Model, template: WrittenTemplate) {
  var members = Map<Text, Set<Text>>()
  for slot in template.slots {
    for link in slot.links {
      :group(group) = partner_of(model, link) else continue
      members.get_or_insert(group, Set()).add(slot.name)
    }
  }

  slot_names = Set.of(template.slots.map(slot => slot.name))
  for group, names in members {
    name = syntax.without_capital(group)
    is_in_use = name == "self" or model.characters.has(name) or slot_names.has(name)
    if is_in_use and not names.has(name) {
      fail mistake(
        "'~{group}' only links the slots that have it, and doesn't link them to '{name}'"
      )
    }

    if not names.has(name) and likely_meant(model, name, names) is some(meant) {
      fail mistake("'~{group}' looks like a misspelling of '{meant}', and doesn't link to it")
    }
  }
}

// A shorter name is one slip from too many that a writer might choose on purpose.
const min_guarded_letters = 4

// Returns `self` or a character that isn't among a group's members, if the group's name is one slip
// from it.
fn likely_meant(model: Model, group: Str, members: Set<Text>) -> Text? {
  if is_one_slip(group, "self") { return "self" }
  for name, _ in model.characters {
    is_near = is_one_slip(group, name) and name.char_count() >= min_guarded_letters
    if is_near and not members.has(name) { return name }
  }

  none
}

// A slip is one letter added, dropped or changed, or two neighbors swapped.
fn is_one_slip(first: Str, second: Str) -> Bool {
  var at = 0
  while first.decode_char(at) is some(next) and second.decode_char(at) == next { at += next.1 }

  (mine, my_size) = first.decode_char(at) else return second[at..].char_count() == 1
  (theirs, their_size) = second.decode_char(at) else return first[at..].char_count() == 1
  my_rest = first[at + my_size..]
  their_rest = second[at + their_size..]
  if my_rest == their_rest or my_rest == second[at..] or their_rest == first[at..] { return true }
  my_rest.decode_char(0) == (theirs, their_size)
    and their_rest.decode_char(0) == (mine, my_size)
    and my_rest[their_size..] == their_rest[my_size..]
}

fn partner_of(model: Model, link: WrittenLink) -> Partner {
  match link.name {
    "self" => :rule
    name if model.characters.has(name) => :character(name)
    name => :group(name)
  }
}

fn source_of(model: Model, slot: WrittenSlot) -> Text {
  if model.characters.get(slot.name) is some(role) { return role.source }
  if not model.sources.has(slot.name) { fail mistake("nothing is named '{slot.name}'") }
  slot.name
}

// Counts a template's slots for each pair of a link's name and a feature that the link covers.
fn count_link_ends(model: Model, template: WrittenTemplate) -> LinkEnds {
  var counts = LinkEnds()
  for slot in template.slots {
    features = model.sources[source_of(model, slot)].features
    var ends = Set<(Text, Text)>()
    for link in slot.links {
      for feature in covered(link, features) { ends.add((link.name, feature)) }
    }

    for end in ends { counts.increment(end) }
  }

  counts
}

// Returns those of a slot's features that a link covers.
fn covered(link: WrittenLink, features: [Text]) -> List<Text> {
  features.filter(feature => link.feature is none or link.feature == some(feature[..]))
}

// Returns a Link for each feature that a slot for `source` shares with the link's far end.
fn read_link(
  model: Model,
  rule: Str,
  ends: LinkEnds,
  source: Str,
  link: WrittenLink,
) -> List<Link> {
  partner = partner_of(model, link)
  features = covered(link, model.sources[source].features).filter(feature => match partner {
    :rule => model.sources[rule].features.has(feature)
    :character(name) => model.characters[name].kept.has(feature)
    :group(name) => ends[(name, feature)] > 1
  })

  // This is nearly always a misspelled name, which would silently let the words disagree.
  if features.is_empty() {
    fail mistake("'{source}' shares no feature with anything that '~{link.name}' links it to")
  }

  features.map(feature => Link { feature, partner })
}

fn read_tags(model: Model, source: Str, values: [Str]) -> Tags {
  if values.is_empty() { return Tags() }  // Most have none, and needn't look up their source.
  model.tags_for(model.sources[source], values) catch bad {
    feature = bad.feature else fail mistake("no feature has the value '{bad.value}'")
    fail mistake("'{bad.value}' is a value of '{feature}', which '{source}' doesn't have")
  }
}

// Returns the tags that allow just what both allow, or none if that's nothing.
fn both(first: Tags, second: Tags) -> Tags? {
  var tags = copy first
  for feature, values in second {
    edit allowed = tags.get_or_insert(feature, values)
    allowed.retain(value => values.has(value))
    if allowed.is_empty() { return none }
  }

  tags
}
