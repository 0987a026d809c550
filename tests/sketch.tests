// Small random grammars. A sketch is a grammar as plain data, which a test can reason about without
// the package's reader, and which can be written out for the package to read.
import random { Rng }

// Features, sources, characters and groups all go by number. The first sources are word lists.
pub const value_counts: List<Int> = [3, 2, 2]
const list_count = 2
const source_count = 5

pub data Tag { feature: Int, value: Int }

// A value for each feature that a source has.
pub type Values = [Int?; 3]

pub type Partner = rule | group(Int) | character(Int)

// A link with no feature is a whole one, such as `~a`.
pub data Link { partner: Partner, feature: Int? }

// `suffix` is the template's text between this slot and the next.
pub data Slot {
  source: Int,
  character: Int? = none,
  prefix: Text = "",
  is_capitalized: Bool,
  tags: List<Tag> = [],
  links: List<Link> = [],
  suffix: Text,
}

pub data Form { text: Text, tags: List<Tag>, slots: List<Slot> = [] }

// `tags` are those at the start of the line.
pub data Entry { tags: List<Tag>, forms: List<Form> }

pub data Source { features: List<Int>, entries: List<Entry> = [], is_unique: Bool = false }
pub data Role { source: Int, kept: List<Int> }

// A member of a cast. Some form of its word suits its values.
pub data Player { word: Entry, is_own: Bool, kept_values: Values, is_known: Bool }

// `start`, `start_tags` and `cast` are what the caller asks for.
pub data Sketch {
  sources: List<Source>,
  roles: List<Role> = [],
  start: Int = list_count,
  start_tags: List<Tag> = [],
  cast: [Player?; 3] = [none, none, none],
}

// Returns the words or templates that a slot may take.
pub fn Sketch.entries_for(self, source: Int, character: Int?) -> List<read Entry> {
  if character is some(number) and @cast[number] is some(player) { return [player.word] }
  var entries = List<read Entry>()
  for entry in @sources[source].entries { entries.push(entry) }
  entries
}

pub fn Role.kept_of(self, values: Values) -> Values {
  var kept_values: Values = [none, none, none]
  for feature in @kept { kept_values[feature] = values[feature] }
  kept_values
}

pub fn Entry.has_form_for(self, values: Values) -> Bool {
  suits(@tags, values) and @forms.any(form => suits(form.tags, values))
}

// Returns every way to give values to a source's features.
pub fn Source.all_values(self) -> List<Values> {
  var found: List<Values> = [[none, none, none]]
  for feature in @features {
    found = found.flat_map(values => List.filled_by(value_counts[feature], value => {
      var more = values
      more[feature] = value
      more
    }))
  }

  found
}

// Two values of one feature mean either, and a feature that's left out means any.
pub fn suits(tags: [Tag], values: Values) -> Bool {
  tags.all(
    tag => tags.any(each => each.feature == tag.feature and values[tag.feature] == each.value)
  )
}

// Returns those of a slot's features that one of its links is about.
pub fn Sketch.covered(self, slot: Slot, link: Link) -> List<Int> {
  @sources[slot.source].features.filter(feature => link.feature is none or link.feature == feature)
}

// How often a grammar uses each thing. One that used everything evenly would mostly fail or succeed
// at once. The search's slips show in those that are crowded with just a few things.
data Style {
  // Rules only use later rules, and the first is one long template.
  is_layered: Bool,
  feature_chance: F64,
  mention_chance: F64,
  timing_chance: F64,
  character_link_chance: F64,
  slot_tag_chance: F64,
  max_links: Int,
  max_words: Int,
  spellings: Int,
}

fn random_style(edit rng: Rng) -> Style {
  Style {
    is_layered: rng.chance(0.6),
    feature_chance: [1.0, 0.7, 0.4][rng.below(3)],
    mention_chance: [0.0, 0.35, 0.35, 0.9][rng.below(4)],
    timing_chance: [0.0, 0.3][rng.below(2)],
    character_link_chance: [0.0, 0.15][rng.below(2)],
    slot_tag_chance: [0.15, 0.4][rng.below(2)],
    max_links: [1, 3][rng.below(2)],
    max_words: [3, 5][rng.below(2)],
    spellings: [3, 6][rng.below(2)],
  }
}

pub fn random_sketch(edit rng: Rng) -> Sketch {
  style = random_style(edit rng)
  features = rng.sample([0, 1, 2], 1 + rng.below(3))
  var sketch = Sketch { sources: [] }
  for _ in 0..source_count {
    var own = features.filter(_ => rng.chance(style.feature_chance))
    rng.shuffle(edit own)
    sketch.sources.push(Source { features: own })
  }

  for _ in 0..3 {
    source = rng.below(list_count)
    kept = sketch.sources[source].features.filter(_ => rng.chance(0.6))
    sketch.roles.push(Role { source, kept })
  }

  for source in 0..source_count {
    sketch.sources[source].entries = if source < list_count {
      List.filled_by(rng.between(1, style.max_words), _ => {
        random_word(edit rng, style, sketch.sources[source])
      })
    } else {
      count = if style.is_layered and source == list_count { 1 } else { rng.between(1, 3) }
      List.filled_by(count, _ => random_template(edit rng, style, sketch, source))
    }
  }

  if rng.chance(0.05) { sketch.start = 0 }
  sketch.start_tags = random_tags(edit rng, sketch.sources[sketch.start].features, 0.2)
  sketch
}

// Each rule gets more templates, made from some of the slots of those that it has. The search skips
// a template that shares a failed slot with another, and this shows if it skips too many.
pub fn sketch_with_shared_slots(edit rng: Rng) -> Sketch {
  var sketch = random_sketch(edit rng)
  for rule in list_count..source_count {
    for _ in 0..2 {
      entries = sketch.sources[rule].entries
      form = entries[rng.below(entries.size)].forms[0]
      kept = form.slots.filter(slot => rng.chance(if slot.source < list_count { 0.4 } else { 0.8 }))
      if kept.is_empty() { continue }
      entry = Entry {
        tags: random_tags(edit rng, sketch.sources[rule].features, 0.2),
        forms: [Form { ..form, slots: without_loose_links(sketch, rule, kept) }],
      }

      sketch.sources[rule].entries.push(entry)
    }
  }

  sketch
}

// Makes about half of the characters members of a cast. Words of the caller's own are spelled like
// those of the lists, so they often share a first form.
pub fn sketch_with_cast(edit rng: Rng) -> Sketch {
  var sketch = if rng.chance(0.5) {
    random_sketch(edit rng)
  } else {
    sketch_with_shared_slots(edit rng)
  }

  for character, role in copy sketch.roles {
    if rng.chance(0.5) { continue }
    list = sketch.sources[role.source]
    is_own = rng.chance(0.5)
    word = if is_own {
      random_word(edit rng, random_style(edit rng), list, shared_tag_chance: 0.0)
    } else {
      copy list.entries[rng.below(list.entries.size)]
    }

    suited = list.all_values().filter(values => word.has_form_for(values))
    kept_values = role.kept_of(suited[rng.below(suited.size)])
    sketch.cast[character] = Player { word, is_own, kept_values, is_known: rng.chance(0.5) }
  }

  sketch
}

// Makes one list unique, or both. Half of these grammars have a cast.
pub fn sketch_with_unique_lists(edit rng: Rng) -> Sketch {
  var sketch = match rng.below(4) {
    0 => random_sketch(edit rng)
    1 => sketch_with_shared_slots(edit rng)
    else => sketch_with_cast(edit rng)
  }

  for list in rng.sample([0, 1], rng.between(1, 2)) { sketch.sources[list].is_unique = true }
  sketch
}

pub fn random_tags(edit rng: Rng, features: [Int], chance: F64) -> List<Tag> {
  var tags = List<Tag>()
  for feature in features {
    if not rng.chance(chance) { continue }
    for _ in 0..=rng.below(3) {
      tags.push_unique(Tag { feature, value: rng.below(value_counts[feature]) })
    }
  }

  rng.shuffle(edit tags)
  tags
}

// There are few spellings, so words often share a form, within a list or between two.
fn random_word(edit rng: Rng, style: Style, list: Source, shared_tag_chance: F64 = 0.3) -> Entry {
  var word = Entry { tags: random_tags(edit rng, list.features, shared_tag_chance), forms: [] }
  values = list.all_values().filter(each => suits(word.tags, each))
  form_count = 1 + rng.below(3)
  for _ in 0..12 {
    form = Form {
      text: "w{rng.below(style.spellings)};",
      tags: random_tags(edit rng, list.features, 0.6),
    }

    // The reader refuses a form that suits nothing, or that can't be told from another.
    suited = values.filter(each => suits(form.tags, each))
    is_unclear = word.forms.any(other => {
      other.text != form.text and suited.any(each => suits(other.tags, each))
    })

    if not suited.is_empty() and not is_unclear { word.forms.push(form) }
    if word.forms.size == form_count { break }
  }

  if word.forms.is_empty() { word.forms.push(Form { text: "w0;", tags: [] }) }
  word
}

fn random_template(edit rng: Rng, style: Style, sketch: Sketch, rule: Int) -> Entry {
  (least, most) = if not style.is_layered {
    (0, 4)
  } else if rule == list_count {
    (2, 4)
  } else {
    (0, 2)
  }

  drawn = List.filled_by(rng.between(least, most), _ => random_slot(edit rng, style, sketch, rule))
  slots = without_loose_links(sketch, rule, drawn)
  tags = random_tags(edit rng, sketch.sources[rule].features, 0.2)
  text = ["", "", "(", "t", "2", "<", "[", "<i>"][rng.below(8)]
  Entry { tags, forms: [Form { text, tags: [], slots }] }
}

// The reader refuses a link that links nothing.
fn without_loose_links(sketch: Sketch, rule: Int, drawn: [Slot]) -> List<Slot> {
  var slots = copy drawn
  for at, edit slot in slots {
    slot.links.retain(link => sketch.covered(drawn[at], link).any(feature => match link.partner {
      :rule => sketch.sources[rule].features.has(feature)
      :character(character) => sketch.roles[character].kept.has(feature)
      :group(_) => drawn.count(other => other.links.any(each => {
        each.partner == link.partner and sketch.covered(other, each).has(feature)
      })) > 1
    }))
  }

  slots
}

fn random_slot(edit rng: Rng, style: Style, sketch: Sketch, rule: Int) -> Slot {
  var slot = Slot {
    source: rng.below(source_count),
    is_capitalized: rng.chance(0.2),
    suffix: ["", "", ",", "a", "1", ">", "]", "[b]"][rng.below(8)],
  }

  if style.is_layered and list_count <= slot.source <= rule { slot.source = rng.below(list_count) }
  if rng.chance(style.mention_chance) and (slot.source < list_count or not style.is_layered) {
    character = rng.below(3)
    slot.character = character
    slot.source = sketch.roles[character].source
    if rng.chance(style.timing_chance) { slot.prefix = ["new ", "known "][rng.below(2)] }
  }

  features = sketch.sources[slot.source].features
  slot.tags = random_tags(edit rng, features, style.slot_tag_chance)
  for _ in 0..rng.between(0, style.max_links) {
    partners: List<Partner> = [:rule, :rule, :group(0), :group(0), :group(1)]
    var partner = partners[rng.below(5)]
    if rng.chance(style.character_link_chance) { partner = :character(rng.below(3)) }
    feature = if rng.chance(0.5) { rng.choice(features) } else { none }
    slot.links.push(Link { partner, feature })
  }

  slot
}

pub fn Tag.name(self) -> Text { "f{@feature}v{@value}" }

fn written_tags(tags: [Tag]) -> Text { tags.map(tag => " {tag.name()}").join("") }

fn written_features(features: [Int]) -> Text { features.map(feature => " f{feature}").join("") }

fn Link.written(self) -> Text {
  name = match @partner {
    :rule => copy "self"
    :group(group) => "g{group}"
    :character(character) => "c{character}"
  }

  if @feature is some(feature) { " ~{name}.f{feature}" } else { " ~{name}" }
}

fn Slot.written(self) -> Text {
  var name = if @character is some(character) { "c{character}" } else { "s{@source}" }
  if @is_capitalized { name = name.upper_ascii() }
  "\{{@prefix}{name}{written_tags(@tags)}{@links.map(link => link.written()).join("")}}{@suffix}"
}

fn Form.written(self) -> Text {
  var text = @text + @slots.map(slot => slot.written()).join("")
  text = text.replace("[", `\[`).replace("]", `\]`)
  if text.is_empty() { text = `{}` }
  if @tags.is_empty() { text } else { "{text} [{written_tags(@tags)}]" }
}

pub fn Entry.line(self) -> Text {
  forms = @forms.map(form => form.written()).join(" | ")
  if @tags.is_empty() { forms } else { "[{written_tags(@tags)}] {forms}" }
}

pub fn Sketch.written(self) -> Text {
  var text = ""
  for feature, count in value_counts {
    values = List.filled_by(count, value => Tag { feature, value })
    text.add("feature f{feature}:{written_tags(values)}\n")
  }

  for character, role in @roles {
    varying = @sources[role.source].features.filter(feature => not role.kept.has(feature))
    exception = if varying.is_empty() { "" } else { " except{written_features(varying)}" }
    text.add("character c{character}: s{role.source}{exception}\n")
  }

  for at, source in @sources {
    if source.is_unique { text.add("unique ") }
    text.add("{if at < list_count { "words" } else { "rule" }} s{at}:")
    text.add("{written_features(source.features)}\n")
    for entry in source.entries { text.add("  {entry.line()}\n") }
  }

  text
}
