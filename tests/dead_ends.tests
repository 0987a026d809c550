// Which slot `nothing_fits` names, once backing up has found no way through.
import phrases { DeadEnd, ExpandError, parse }
import random
import ./expanding { texts_of }
import ./samples { court, tools, village }

test "when nothing fits, it names the slot" {
  template = `{tool plural ~a} {is ~a}`
  expect texts_of(tools, template) fails ExpandError.nothing_fits(DeadEnd {
    source: "is",
    template,
  })
}

test "when nothing in the list that was asked for fits, it names no template" (seed: Int) {
  var rng = random.new(seed)
  expect parse(village).expand("pet", edit rng, ["plural"]) fails ExpandError.nothing_fits(DeadEnd {
    source: "pet",
    template: none,
  })
}

test "of the slots that nothing fitted, it names the furthest" (seed: Int) {
  furthest = `{tool} {tool} {is plural}`
  grammar = parse("{tools}\nrule start\n  \{is plural}\n  {furthest}\n  \{tool} \{is plural}")
  var rng = random.new(seed)
  expect grammar.expand("start", edit rng) fails ExpandError.nothing_fits(DeadEnd {
    source: "is",
    template: furthest,
  })
}

test "it doesn't name a slot that it found a way around" (seed: Int) {
  template = `{opening} {is plural}`
  opening = "rule opening\n  Look:\n  \{tool} \{tool} \{is plural}"
  grammar = parse("{tools}\n{opening}\nrule start\n  {template}")
  var rng = random.new(seed)
  expect grammar.expand("start", edit rng) fails ExpandError.nothing_fits(DeadEnd {
    source: "is",
    template,
  })
}

test "a slot that keeps lacking a character names the same dead end" {
  rules = court + `

    rule aside
      Well,
      {person}, {person} or {person},
      {known rival} met {hero},
    rule again
      {known hero}
    `

  expect texts_of(rules, `{aside} {again}`) fails ExpandError.nothing_fits(DeadEnd {
    source: "person",
    template: `{known hero}`,
  })
}
