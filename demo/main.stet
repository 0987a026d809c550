// Prints some tavern gossip, and then replays one piece from its saved choices. Give it a number
// as a seed to get the same gossip each time.
import json
import phrases { Choice }
import random

const tavern: Str = embed "tavern.txt"

fn main() -> u8 {
  seed = match Env.args() {
    [] => Random.below(Int.max_value())
    [argument] if argument.to_int() is some(number) => number
    else => {
      Log.line("expected one whole number as a seed, or nothing")
      return 2
    }
  }

  grammar = phrases.parse(tavern)
  var rng = random.new(seed)
  for _ in 0..5 { Console.print(grammar.expand("gossip", edit rng).text) }

  gossip = grammar.expand("gossip", edit rng)
  Console.print("\n{gossip.text}")
  for name, character in gossip.characters {
    Console.print("  {name}: {character.word} ({character.features.values().join(", ")})")
  }

  saved = json.encode(gossip.choices)
  Console.print("\nReplayed from {gossip.choices.size} saved choices:")
  Console.print(grammar.replay(json.decode<List<Choice>>(saved)).text)
  0
}
