// How many steps backing up takes. Each test allows far fewer than the default limit.
//
// The random grammars of exhaustive.tests are too small to show a search that does needless work.
// Most of those here begin with a choice that's often wrong, and put many innocent ones between it
// and the slot that it spoils. A search that tried their combinations would run out of steps.
import phrases { Cast, ExpandError, Limits, Member }
import random
import ./grammar_text { numbered, row, section }
import ./samples { court }

const declarations = `
  feature number: singular plural
  feature gender: feminine masculine

  words is: number
    is [singular] | are [plural]
  `

// Checks that every seed gets a text that starts with the right choice, within some steps.
fn expect_to_find(start: Str, written: Str, max_steps: Size, seed: Int, cast: Cast = Cast()) {
  grammar = phrases.parse("{declarations}\n{written}")
  var rng = random.new(seed)
  for _ in 0..8 {
    expect grammar.expand("start", edit rng, [], Limits { max_steps }, cast).text.starts_with(start)
  }
}

// Thirty sentences with a choice of templates and words, none of which can cause a failure.
const filler = `
  words colour
    red
    blue
  rule aside
    {colour} {mention ~a} {anyone ~a}
    {anyone ~a} {colour} {mention ~a}
  rule mention: gender
    {hero ~self}
  rule filler
    {ten}{ten}{ten}
  rule ten
    {aside}{aside}{aside}{aside}{aside}{aside}{aside}{aside}{aside}{aside}
  rule maybe_rival
    {}
    {rival}
  `

test "it backs up straight to the choice at fault, past all those in between" (seed: Int) {
  template = each(
    `{hero feminine masculine} {filler} {pronoun feminine ~hero}`,
    `{maybe_rival} {hero feminine masculine} {filler} {known rival}`,
    `{maybe_rival} {hero feminine masculine} {filler} {new rival}`,
    `{hero feminine masculine} {filler} {rival masculine}`,
  )

  grammar = phrases.parse("{court}\n{filler}\nrule start\n  {template}")
  var rng = random.new(seed)
  expect grammar.expand("start", edit rng, limits: Limits { max_steps: 20_000 }) succeeds
}

test "words with the same tags aren't all blamed in turn" {
  words = List.filled_by(500, n => "  w{n} [{["feminine", "masculine"][n % 2]}]").join("\n")
  crowd = "{court}\nwords crowd: gender\n{words}\ncharacter a: crowd\ncharacter b: crowd"
  grammar = phrases.parse(
    crowd + `

      rule same
        {anyone feminine ~a} {anyone feminine ~b}
        {anyone masculine ~a} {anyone masculine ~b}
      rule start
        {a} {b} {same} {impossible ~a}
      `
  )

  var rng = random.new(1)
  expect grammar.expand("start", edit rng, limits: Limits {
    max_steps: 5000,
  }) fails ExpandError.nothing_fits(_)
}

type Few = Int where 1 <= it <= 8

test "characters whose words wouldn't suit a slot add little work" (count: Few, seed: Int) {
  (first, last) = each(
    (`{is ~x}`, `{late ~x}`),
    (`{is ~x}`, `{late feminine ~x}`),
    (`{is ~x}`, `{the_late ~x}`),
    (`{verb}`, `{late ~verb}`),
  )

  names = List.filled_by(30, n => "n{n} [singular {["feminine", "masculine"][n % 2]}]")
  written = """
    {section("words name: number gender", names)}
    {row("character c#: name\n", 0, count)}
    character late: name
    character verb: is
    rule the_late: number
      the \{late ~self}
    rule start
      {first} {row(`{c#} `, 0, count)}{last}
    """

  expect_to_find("is ", written, 4 * names.size, seed)
}

const story = `
  words person: number
    witch [singular]
  character hero: person
  character rival: person

  rule opening
    Once,
    A {hero}:
  rule remark
    {is ~hero}
  `

type Many = Int where 20 <= it <= 60

test "sentences that can't introduce a missing character add little work" (count: Many, seed: Int) {
  set_time_limit(120s)
  mention = each(
    `{known hero}`,
    `{is ~hero} {hero}`,
    `{remark} {hero}`,
    `{known rival} {new hero}`,
    `{hero plural}`,
    `[plural] {hero}`,
  )

  middle = each(`{aside singular}`, `{sentence}`).repeat(count)
  last = each(`{known hero}`, `{remark}`)
  rules = """
    rule aside: number
      .
      !
      {mention}
    rule sentence
      \{aside singular}
      Then \{aside singular}
    rule start
      \{opening}{middle}{last}
    """

  expect_to_find("A ", "{story}\n{rules}", 30 * count, seed)
}

test "a rule that uses itself adds little work if it only mentions a character as known" (
  seed: Int,
) {
  rules = `
    rule asides
      {known hero}
      .
      and {asides}
      but {asides}
    rule start
      {opening} {asides} {known hero}
    `

  expect_to_find("A ", "{story}\n{rules}", 200, seed)
}

test "earlier mentions of a member aren't blamed for what it lacks" (count: Many, seed: Int) {
  (status, last) = each<(phrases.Status, Str)>(
    (:known, `{new hero}`),
    (:known, `{is plural ~hero}`),
    (:waiting, `{hero plural}`),
    (:waiting, `{rival}`),
  )

  rules = """
    rule aside
      \{hero}.
      \{hero}!
    rule start
      {`{aside}`.repeat(count)}{last}
      Nothing.
    """

  cast: Cast = Map.of_pairs([("hero", Member { word: :listed("witch"), status })])
  expect_to_find("Nothing.", "{story}\n{rules}", 2 * count + 3, seed, cast)
}

type Depth = Int where 4 <= it <= 32

test "templates that share the slot at fault add little work" (max_depth: Depth, seed: Int) {
  set_time_limit(120s)
  longer = each(
    `{thing ~self}`,
    `{adjective ~self} {thing ~self}`,
    `{thing ~self} {adjective ~self}`,
    `{thing ~self} or {noun ~self}`,
    `{owner}'s {Thing ~self}`,
    `[feminine] {thing ~self}`,
  )

  // No noun is both feminine and plural. That shows either inside the rule, or only after it.
  doomed = each(
    `{thing feminine plural}`,
    `{adjective feminine plural ~a} {thing ~a}`,
    `{thing ~a} {adjective feminine plural ~a}`,
    `{owner feminine plural} {thing ~owner}`,
    `{owner} {thing ~owner} {owner feminine plural}`,
  )

  grammar = phrases.parse("""
    {declarations}
    words noun: number gender
      [masculine] ring [singular] | rings [plural]
      crown [feminine singular]
    words adjective: number gender
      old [singular] | olds [plural]
    words name: number gender
      Sam
    character owner: name
    rule thing: number gender
      \{noun ~self}
      {longer}.
      {longer}!
    rule start
      {doomed}
      Nothing.
    """)

  // With any more steps, a shallow search could make up for needless work.
  limits = Limits { max_depth, max_steps: 10_000 }
  var rng = random.new(seed)
  for _ in 0..4 {
    expect grammar.expand("start", edit rng, [], limits).text == "Nothing."
  }
}

// The first template wants a word too many. The search should see that by counting, and not try the
// 720 ways to hand out the six that there are. Each bound below is just above the most steps that
// any of 200,000 seeds took.
fn expect_to_run_short(lines: [Text], sentences: [Text], max_steps: Size, seed: Int) {
  written = section("unique words beast: number gender", lines)
    + section("rule sentence", sentences)
    + section("rule start", [`{sentence}`.repeat(7), "Nothing."])
  expect_to_find("Nothing.", written, max_steps, seed)
}

test "running short of unique words takes few steps, however many lines and forms they have" {
  lines = List.filled_by(12, n => "b{n % 6} [singular] | b{n}s [plural]")
  expect_to_run_short(lines, [`{beast}`], 180, each(0..25))
}

test "running short of unique words takes few steps, however many templates want one" {
  sentences = numbered(`{is} {beast} #.`, 0, 8)
  expect_to_run_short(numbered("b#", 0, 6), sentences, 150, each(0..25))
}
