// Texts that are hard to find, since they're short of forms, of words, or of scenes to introduce
// their characters, which is what the guided search is for. These are of a size that a writer would
// use, so the default limits have to be enough on every seed.
import phrases { DeadEnd, ExpandError, Limits }
import random { Rng }
import ./expanding { texts, texts_of }
import ./grammar_text { numbered, row, section }
import ./samples { court }

// Returns whether there are `count` words, which are all different and all start with `prefix`.
fn are_different(words: [Str], count: Size, prefix: Str) -> Bool {
  words.size == count
    and Set.of(words).size == count
    and words.all(word => word.starts_with(prefix))
}

const cases = "feature case: plain possessive\n"
const trio = `
  character hero: name except case
  character foe: name except case
  character friend: name except case

  `

const took_a_hat = `{hero} and {foe} met {friend}, and took {friend possessive} hat.`

fn plain_names(count: Size) -> Text {
  cases + section("words name: case", numbered("n# [plain]", 0, count)) + trio
}

test "when no name has a form, it backs up to another template" {
  set_time_limit(120s)
  written = plain_names(each(100, 1000)) + section("rule start", [took_a_hat, "Nobody came."])
  expect texts(written, seeds: 100).all(text => text == "Nobody came.")
}

test "when no name has a form and there's no other template, it names the slot" {
  grammar = phrases.parse(plain_names(100) + section("rule start", [took_a_hat]))
  var rng = random.new(each(0..100))
  expect grammar.expand("start", edit rng) fails ExpandError.nothing_fits(DeadEnd {
    source: "name",
    template: took_a_hat,
  })
}

test "the only name that has a form goes to the character that needs it" {
  written = cases
    + section("words name: case", numbered("n# [plain]", 0, 20) + ["x [plain] | x's [possessive]"])
    + row("character c#: name except case\n", 0, 6)
    + section("rule start", [row(`{c#} `, 0, 5) + `{c5 plain} {c5 possessive}`])
  for text in texts(written, seeds: 100) {
    expect text.ends_with(" x x's") and are_different(text.words().list()[..5], 5, "n")
  }
}

test "when no name can meet a link, it backs up to another template" {
  written = "{cases}feature number: singular plural\n{trio}"
    + section(
      "words name: case number",
      numbered("[singular] n# [plain] | n#'s [possessive]", 0, 100),
    )
    + section("words all: case number", ["all [plural]"])
    + section("rule start", [`{hero} and {foe} met {friend}. {friend ~a} {all ~a}`, "Nobody came."])
  expect texts(written, seeds: 100).all(text => text == "Nobody came.")
}

const features = `
  feature case: plain possessive
  feature number: singular plural
  feature gender: feminine masculine
  feature sound: vowel consonant
  feature origin: north south east west

  words all: case number
    all [plural]
  words wife: gender
    wife [feminine]
  words article: sound
    a [consonant] | an [vowel]

  `

fn pick(edit rng: Rng, options: [Str]) -> Text { options[rng.below(options.size)] }

// Tags that no slot asks for, and that keep one word from being just like the next.
fn idle_tags(edit rng: Rng) -> Text {
  "{pick(edit rng, ["vowel", "consonant"])} {pick(edit rng, ["north", "south", "east", "west"])}"
}

// The caller knows by counting whether a grammar has a text.
fn expect_outcome(written: Str, has_text: Bool, edit rng: Rng) {
  _ = phrases.parse(written).expand("start", edit rng) catch e {
    expect not has_text and e is :nothing_fits(_)
    return
  }

  expect has_text
}

test "characters get the few words that suit their later mentions, just if there are enough" (
  seed: Int,
) {
  var rng = random.new(seed)
  (cast, rare) = (rng.between(2, 10), rng.between(0, 4))
  needy = rng.sample(List.filled_by(cast, n => n), rng.between(1, min(cast, 5)))
  names = List.filled_by([12, 20, 100][rng.below(3)] + rare, n => if n < rare {
    "[plural {idle_tags(edit rng)}] x{n} [plain] | x{n}'s [possessive]"
  } else {
    "[singular {idle_tags(edit rng)}] n{n} [plain]"
  })

  needs = needy.map(n => {
    pick(edit rng, [`{c# possessive}`, `{c# ~g#} {all ~g#}`, `{all ~c#}`, `{hat#}`])
      .replace("#", "{n}")
  })

  entrance = pick(edit rng, [`{c#} `, `{article ~e#} {c# ~e#} `, `{enter#} `])
  written = features
    + section(pick(edit rng, ["", "unique "]) + "words name: case number sound origin", names)
    + row("character c#: name except case\n", 0, cast)
    + row(section("rule enter#", [`{c#} came`, `{article ~a} {c# ~a} ran in`]), 0, cast)
    + row(section("rule hat#", [`{c# possessive} hat`, `{c# possessive} cap`]), 0, cast)
    + section("rule start", [row(entrance, 0, cast) + needs.join(" ")])
  expect_outcome(written, needy.size <= rare, edit rng)
}

test "a character doesn't forget what it needs when an earlier one gets another word" {
  set_time_limit(120s)
  names = numbered("n# [plain]", 0, 200) + numbered("x# [plain] | x#'s [possessive]", 0, 30)
  written = cases
    + section("words name: case", names)
    + row("character c#: name except case\n", 0, 24)
    + row(section("rule enter#", [`{c# plain}`]), 0, 24)
    + section("rule start", [
      row(each(`{c# plain} `, `{enter#} `), 0, 24)
        + numbered(`{c# possessive} `, 0, 24).reversed().join(""),
    ])
  for text in texts(written, seeds: 100) { expect are_different(text.words().list(), 48, "x") }
}

test "a character isn't blamed for taking a word that wouldn't have fitted" {
  names = section("words name: gender", numbered("n# [feminine]", 0, 120))
  cast = "{names}character a: name\ncharacter b: name\ncharacter c: name"
  found = texts_of("{court}\n{cast}", `{pronoun subject ~x} {a} {b} {c ~x}`)
  expect found.all(text => text.starts_with("she "))
}

fn gendered_names(heading: Str, count: Size) -> Text {
  names = numbered("f# [feminine]", 0, count) + numbered("m# [masculine]", 0, count)
  features + section("{heading} name: gender", names)
}

// The text has to end with `feminine` feminine names, and not repeat any name.
fn expect_feminine_last(written: Str, either: Size, feminine: Size) {
  found = texts(written, seeds: 100)
  expect found.size > 50
  for text in found {
    names = text.words().list()
    expect are_different(names, either + feminine, "")
    expect are_different(names[either..], feminine, "f")
  }
}

test "earlier slots leave the words of a unique list that later ones need" {
  set_time_limit(120s)
  (count, either, feminine) = each((10, 2, 10), (8, 4, 8), (20, 20, 10))
  start = section("rule start", [`{name} `.repeat(either) + `{name feminine} `.repeat(feminine)])
  expect_feminine_last(gendered_names("unique words", count) + start, either, feminine)
}

test "earlier characters leave the words that later ones need" {
  written = gendered_names("words", 10)
    + row("character c#: name\n", 0, 12)
    + section("rule start", [`{c0} {c1} ` + row(`{c# feminine} `, 2, 12)])
  expect_feminine_last(written, 2, 10)
}

fn moods(count: Size) -> Text { section("unique words mood", numbered("w#", 0, count)) }

// Returns each room's moods, and then those that follow the last room. It checks that they differ.
fn moods_by_room(text: Str) -> List<Size> {
  used = text.split_in(ascii_set(" ,.")).filter(word => word.starts_with("w"))
  expect are_different(used, used.size, "w")
  text.split('.').map(room => room.count("w"))
}

test "sentences share a unique list" {
  set_time_limit(120s)
  (rooms, count) = each((15, 20), (30, 40))
  written = moods(count)
    + section("rule room", [`A {mood} room.`, `A {mood}, {mood} room.`])
    + section("rule start", [`{room}`.repeat(rooms)])
  found = texts(written, seeds: 100).map(text => moods_by_room(text))
  expect found.all(counts => counts.size == rooms + 1 and not counts[..rooms].has(0))
  expect found.any(counts => counts.has(2))
}

test "optional words leave enough for the slots that follow them" {
  set_time_limit(120s)
  written = moods(10)
    + section("rule room", ["A room.", `A {mood} room.`])
    + section("rule start", [`{room}`.repeat(40) + `{mood} `.repeat(4)])
  for text in texts(written, seeds: 100) {
    counts = moods_by_room(text)
    expect counts.size == 41 and counts[..40].sum() <= 6 and counts[40] == 4
  }
}

test "slots get different words that suit them, just if there are enough" (seed: Int) {
  var rng = random.new(seed)
  (feminine, masculine) = (rng.between(4, 25), rng.between(4, 25))
  names = List.filled_by(feminine + masculine, n => {
    "n{n} [{if n < feminine { "feminine" } else { "masculine" }} {idle_tags(edit rng)}]"
  })

  // Each count is near the most that there are words for.
  ladies = feminine + rng.between(-3, 1)
  others = max(names.size - ladies + rng.between(-3, 1), 0)
  are_characters = rng.chance(0.5)
  name = if are_characters { "c#" } else { "name" }
  either = pick(edit rng, [`{N} `, `{article ~a#} {N ~a#} `, `{someone#} `])
  lady = pick(edit rng, [`{N feminine} `, `{N ~a#} {wife ~a#} `, `{someone# feminine} `])
  all = others + ladies
  written = features
    + section("{if are_characters { "" } else { "unique " }}words name: gender sound origin", names)
    + row("character c#: name\n", 0, all)
    + row(section("rule someone#: gender", ["\{{name} ~self}", "old \{{name} ~self}"]), 0, all)
    + section("rule start", [
      row(either.replace("N", name), 0, others) + row(lady.replace("N", name), others, all),
    ])
  expect_outcome(written, ladies <= feminine and all <= names.size, edit rng)
}

test "sentences get their words from a unique list, just if the shortest would" (seed: Int) {
  var rng = random.new(seed)

  // Each of three rules takes at least `least` words, and has templates that take more.
  least = List.filled_by(3, _ => rng.below(3))
  var rules = "", start = "", needed = 0
  for kind, count in least {
    extras = List.filled_by(rng.between(1, 3), _ => rng.below(3)) + [0]
    templates =
      extras.map(extra => `{article} `.repeat(rng.below(2)) + `{mood} `.repeat(count + extra) + ".")
    rules.add(section("rule room{kind}", templates))
    rules.add(section("rule floor{kind}", [
      "\{room{kind}}\{room{kind}}",
      "\{room{kind}} \{room{kind}}",
    ]))
  }

  for _ in 0..rng.between(5, 30) {
    (kind, is_floor) = (rng.below(3), rng.chance(0.2))
    start.add("\{{if is_floor { "floor" } else { "room" }}{kind}}")
    needed += least[kind] * if is_floor { 2 } else { 1 }
  }

  last = rng.below(6)
  needed += last
  count = max(needed + rng.between(-1, 5), 1)
  written = features + moods(count) + rules + section("rule start", [start + `{mood}`.repeat(last)])
  expect_outcome(written, needed <= count, edit rng)
}

test "a hundred slots and more can compete for a list" {
  set_time_limit(120s)
  rooms =
    section("rule room", [`{mood}`, `{mood} {mood}`]) + section("rule hall", [`{room} {mood}`])
  (declarations, start) = each<(Text, Text)>(
    (moods(320) + rooms, `{room}`.repeat(300)),
    (moods(200) + rooms, `{room}{hall}`.repeat(65)),
    (gendered_names("unique words", 200), `{name}`.repeat(100) + `{name feminine}`.repeat(200)),
  )

  var rng = random.new(each(0..3))
  expect_outcome(declarations + section("rule start", [start]), true, edit rng)
}

test "it backs up past many sentences that could only have mentioned a known character" {
  rules = "{court}\nrule maybe\n  \{}\n  \{hero neuter}\nrule aside\n  .\n  !\n  \{known hero}"
  found = texts_of(rules, `{maybe}` + `{aside}`.repeat(20) + `{known hero}`)
  expect found.all(text => text.starts_with("ghost"))
}

fn roll_call_after(scenes: Size, count: Size) -> Text {
  `{scene} `.repeat(scenes) + row(`{known c#} `, 0, count).trim_end()
}

// Each of `count` characters has a scene, and the text ends with all of them.
fn scene_for_each(count: Size, scenes: Size) -> Text {
  section("words name", numbered("n#", 0, 100))
    + row("character c#: name\n", 0, count)
    + section("rule scene", numbered(`{c#} speaks.`, 0, count))
    + section("rule start", [roll_call_after(scenes, count)])
}

test "an ending can need every character to have appeared" {
  set_time_limit(120s)
  count = each(10, 12)
  var orders = Set<List<Int?>>()
  for text in texts(scene_for_each(count, scenes: count), seeds: 100) {
    words = text.replace(" speaks.", "").words().map(word => copy word)
    (speakers, ending) = (words[..count], words[count..])
    expect Set.of(speakers).size == count and speakers.sorted() == ending.sorted()
    orders.add(speakers.map(name => ending.find(name)))
  }

  expect orders.size > 90
}

test "a guided search begins after 10,000 steps, and keeps to max_steps" {
  grammar = phrases.parse(scene_for_each(30, scenes: 30))
  seed = each(0..5)
  var first = random.new(seed), second = random.new(seed)

  // It takes a step for each of the 30 templates of each of 30 scenes.
  expect grammar.expand("start", edit first, [], Limits { max_steps: 10_900 }) fails :too_many_steps
  expect grammar.expand("start", edit second, [], Limits { max_steps: 14_000 }) succeeds
}

// Returns a rule whose scenes are each about one of the first `count` characters, among others.
fn random_scenes(edit rng: Rng, name: Str, count: Size) -> Text {
  usual = pick(edit rng, [`{c#} speaks.`, `{article ~a} {c# ~a} hums, and {c#} goes.`, `{the#}.`])
  var templates = numbered(usual, 0, count)
  for _ in 0..rng.below(6) {
    other = pick(edit rng, ["It rains.", `{c#} greets {known c@}.`, `{c#} and {c@} fight.`])
    templates.push(other.replace("#", "{rng.below(count)}").replace("@", "{rng.below(count)}"))
  }

  section("rule {name}", templates)
}

test "scenes introduce all the characters that an ending needs, if there's one for each" (
  seed: Int,
) {
  var rng = random.new(seed)
  cast = rng.between(8, 20)

  // The ending does without a few, and the last scenes may only be about the first characters.
  needed = rng.sample(List.filled_by(cast, n => n), cast - rng.below(4))
  late = if rng.chance(0.3) { needed.count(n => n < cast / 2) } else { 0 }
  scenes = pick(edit rng, [`{scene}`, `{act}`]).repeat(needed.size - late + rng.below(2))
    + `{late_scene}`.repeat(late)
  need = pick(edit rng, [`{known c#} `, `{article ~c#} `, `{bow#} `])
  roll_call = needed.map(n => need.replace("#", "{n}"))
  written = features
    + section(
      "words name: sound",
      numbered("a# [vowel]", 0, 20) + numbered("b# [consonant]", 0, 20),
    )
    + row("character c#: name\n", 0, cast)
    + row(section("rule the#", [`a {new c#}`, `the {known c#}`]), 0, cast)
    + row(section("rule bow#", [`{known c#} bows`, `{known c#} waves`]), 0, cast)
    + random_scenes(edit rng, "scene", cast)
    + random_scenes(edit rng, "late_scene", cast / 2)
    + section("rule act", [`{scene}`, "Time passes."])
    + section("rule ending", [roll_call.join(""), roll_call.reversed().join("")])
    + section("rule start", [scenes + pick(edit rng, [`{ending}`, roll_call.join("")])])
  expect_outcome(written, true, edit rng)
}

test "nothing fits nine scenes for ten characters" {
  set_time_limit(120s)
  grammar = phrases.parse(scene_for_each(10, scenes: 9))
  var rng = random.new(each(0..5))
  expect grammar.expand("start", edit rng) fails ExpandError.nothing_fits(DeadEnd {
    source: "name",
    template: roll_call_after(9, 10),
  })
}

test "ten scenes for eleven characters have too many paths to try them all" {
  set_time_limit(120s)
  grammar = phrases.parse(scene_for_each(11, scenes: 10))
  var rng = random.new(each(0..5))
  expect grammar.expand("start", edit rng) fails ExpandError.too_many_steps
}

test "it backs up to another template if there are too few scenes" {
  set_time_limit(120s)
  written = section("words name", numbered("n#", 0, 100))
    + row("character c#: name\n", 0, 12)
    + section("rule scene", numbered(`{c#} speaks.`, 0, 12))
    + section("rule story", [`{scene}`.repeat(11) + row(`{known c#}`, 0, 12), "Nobody came."])
    + section("rule start", [`{story}{story}`])
  expect texts(written, seeds: 100).all(text => text == "Nobody came.Nobody came.")
}

test "sentences share a list whose words have to agree with an article, or share two lists" {
  set_time_limit(120s)
  words = numbered("w# [vowel]", 0, 25) + numbered("w# [consonant]", 25, 76)
  rooms = each(
    section("unique words mood: sound", words)
      + section("rule room", [`{article ~a} {mood ~a}`, `{article ~a} {mood ~a}, {mood}`]),
    moods(36)
      + section("unique words hue", numbered("h#", 0, 36))
      + section("rule room", [`{mood}`, `{hue}`, `{mood} {hue}`]),
  )

  var rng = random.new(each(0..10))
  expect_outcome(features + rooms + section("rule start", [`{room}`.repeat(72)]), true, edit rng)
}
