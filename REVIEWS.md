# Reviews

## 2027-01-07, at 61b0c9e

Tried, through a caller that isn't committed:
- About 9,400 random grammars against a new exhaustive search, with unique lists, characters, casts, links and recursion. No text was wrong, no "nothing fits" was false, and where there were 12 texts or fewer, each came out.
- 30,000 odd strings through `escape`, and 20,000 damaged copies of the demo's grammar, with each text replayed from JSON. Nothing panicked or came back changed.
- Odd `unique` headings, capitals outside ASCII, texts of 10,000 sentences, and unique lists that a text nearly uses up. Only the last showed a bug.

### Bugs
Both are an honest `too_many_steps`, and not a wrong text. The limits are the default ones, and seeds are given to `random.new`.

**1. Twelve slots for a unique list of twenty names fail on most seeds.** Expand `start`, with the list written out as `f0` to `f9` and then `m0` to `m9`:
```
feature gender: feminine masculine
unique words name: gender
  f0 [feminine]
  …
  m0 [masculine]
  …
rule start
  {name} {name} {name feminine} {name feminine} {name feminine} {name feminine} {name feminine} {name feminine} {name feminine} {name feminine} {name feminine} {name feminine}
```
- Right answer: two masculine names and then the ten feminine ones, on every seed. SPEC.md has the expansion back up when a word doesn't suit. The ticket only lets a text run out of steps if it wants more words than the list has, and README.md adds "or than suit its slots". This one does neither.
- What it did: `too_many_steps` on 82 of seeds 0 to 99, including seed 0. With the two `{name}` slots moved to the end, all 100 succeed, in 2 ms together.
- Raising `max_steps` to 10^12 turns that into a long wait. Seed 0 takes 27 s. With twelve names of each gender and twelve feminine slots, it hadn't finished after three minutes.
- It needn't use every feminine name. With ten of each, 4 slots for any name and then 8 feminine ones failed on 1 of 10 seeds. With twenty of each, 20 and then 10 failed on 3 of 10.
- Twelve different characters in the same slots, from a list that isn't unique, failed on 14 of 20 seeds. README.md only warns of more characters than the list has words.

**2. Fifteen sentences that need one mood each fail with twenty moods.** The list is `w0` to `w19`, and `start` is one template with `{room}` 15 times:
```
unique words mood
  w0
  …
rule room
  A {mood} room.
  A {mood}, {mood} room.
```
- Right answer: a text on every seed, with two moods in at most five rooms. It needs only 15 of the 20 words, so the ticket's exception doesn't apply. README.md's warning about templates that "each ask something different of the list" could be stretched to cover it, but it begins with a text that wants more words than there are.
- What it did: `too_many_steps` on 8 of seeds 0 to 19. With 40 moods and 30 rooms, it was 13 of 20.
- An optional word does the same. With the templates `A room.` and `A {mood} room.`, 10 moods, and 40 rooms followed by four `{mood}` slots, 9 of 10 seeds failed, though the text needs only four words.

### For the owner to decide
README.md or NOTES.md names each of these gaps. I tried them, and each could hurt a user.
- A misspelled link can break agreement with no warning. `{hero}: {pronoun ~hoer} {is ~hoer}` gave "friar: she is", and so did `~fo` for a character named `foe`. Should a group's name have to be marked as one?
- A unique list can still read as a repeat, since words go by their exact first forms. `person | people` and `people` gave "people and people". `Grim` and `grim`, in two slots with capitals, gave "Grim Grim". Two members with the same word gave "queen and queen".
- A runaway grammar with four features took 1.4 GB before it failed, within the default limits. That could end a small server or a game.
- A capital breaks an HTML entity: `&quot;hi` became `&Quot;hi`.
