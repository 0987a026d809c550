# Reviews

## 2027-01-07, at 61b0c9e

Tried, through a caller that isn't committed:
- About 9,400 random grammars against a new exhaustive search, with unique lists, characters, casts, links and recursion. No text was wrong, no "nothing fits" was false, and where there were 12 texts or fewer, each came out.
- 30,000 odd strings through `escape`, and 20,000 damaged copies of the demo's grammar, with each text replayed from JSON. Nothing panicked or came back changed.
- Odd `unique` headings, capitals outside ASCII, texts of 10,000 sentences, and unique lists that a text nearly uses up. Only the last showed a bug.

### Bugs
Both are an honest `too_many_steps`, and not a wrong text. The limits are the default ones, and seeds are given to `random.new`.

**1. Twelve slots for a unique list of twenty names fail on most seeds.** Expand `start`, with the list written out as `f0` to `f9` and then `m0` to `m9`:
```
feature gender: feminine masculine
unique words name: gender
  f0 [feminine]
  …
  m0 [masculine]
  …
rule start
  {name} {name} {name feminine} {name feminine} {name feminine} {name feminine} {name feminine} {name feminine} {name feminine} {name feminine} {name feminine} {name feminine}
```
- Right answer: two masculine names and then the ten feminine ones, on every seed. SPEC.md has the expansion back up when a word doesn't suit. The ticket only lets a text run out of steps if it wants more words than the list has, and README.md adds "or than suit its slots". This one does neither.
- What it did: `too_many_steps` on 82 of seeds 0 to 99, including seed 0. With the two `{name}` slots moved to the end, all 100 succeed, in 2 ms together.
- Raising `max_steps` to 10^12 turns that into a long wait. Seed 0 takes 27 s. With twelve names of each gender and twelve feminine slots, it hadn't finished after three minutes.
- It needn't use every feminine name. With ten of each, 4 slots for any name and then 8 feminine ones failed on 1 of 10 seeds. With twenty of each, 20 and then 10 failed on 3 of 10.
- Twelve different characters in the same slots, from a list that isn't unique, failed on 14 of 20 seeds. README.md only warns of more characters than the list has words.

**2. Fifteen sentences that need one mood each fail with twenty moods.** The list is `w0` to `w19`, and `start` is one template with `{room}` 15 times:
```
unique words mood
  w0
  …
rule room
  A {mood} room.
  A {mood}, {mood} room.
```
- Right answer: a text on every seed, with two moods in at most five rooms. It needs only 15 of the 20 words, so the ticket's exception doesn't apply. README.md's warning about templates that "each ask something different of the list" could be stretched to cover it, but it begins with a text that wants more words than there are.
- What it did: `too_many_steps` on 8 of seeds 0 to 19. With 40 moods and 30 rooms, it was 13 of 20.
- An optional word does the same. With the templates `A room.` and `A {mood} room.`, 10 moods, and 40 rooms followed by four `{mood}` slots, 9 of 10 seeds failed, though the text needs only four words.

### For the owner to decide
README.md or NOTES.md names each of these gaps. I tried them, and each could hurt a user.
- A misspelled link can break agreement with no warning. `{hero}: {pronoun ~hoer} {is ~hoer}` gave "friar: she is", and so did `~fo` for a character named `foe`. Should a group's name have to be marked as one?
- A unique list can still read as a repeat, since words go by their exact first forms. `person | people` and `people` gave "people and people". `Grim` and `grim`, in two slots with capitals, gave "Grim Grim". Two members with the same word gave "queen and queen".
- A runaway grammar with four features took 1.4 GB before it failed, within the default limits. That could end a small server or a game.
- A capital breaks an HTML entity: `&quot;hi` became `&Quot;hi`.

## 2027-01-07, second review, at c0f7b23

The code is as it was for the review above, so its two bugs are still open. I looked elsewhere, through a caller that isn't committed:
- About 19,000 random grammars of a writer's size, with up to 200 words a list, ten rules and four characters, and no unique list. Nothing panicked. Seven gave a text on some seeds and `too_many_steps` on others.
- About 139,000 turns of conversation on them, with the cast passed on as JSON. No member changed, and each turn replayed to the same text and cast.
- 30,000 tampered lists of choices and 30,000 tampered casts, and players' names with odd text. Nothing panicked.
- 3,000 saved expansions and casts, after their grammars were shuffled, added to, and rewritten with tabs, CR LF and comments. All still worked.
- How likely each line is after backing up, over 48,000 calls, the edges of both limits, 300,000 choices saved as JSON, and README.md's two programs after `stet add`. All were right.

### Bugs
Both are an honest `too_many_steps`, and not a wrong text. Neither needs a unique list or a rule that uses itself, and neither is among README.md's ways to run out of steps. The limits are the default ones, and seeds are given to `random.new`.

**1. With three characters, a missing form fails the call, though another template fits.** Expand `start`, with the list written out as `n0` to `n99`:
```
feature case: plain possessive
words name: case
  n0 [plain]
  …
character hero: name except case
character foe: name except case
character friend: name except case
rule start
  {hero} and {foe} met {friend}, and took {friend possessive} hat.
  Nobody came.
```
- Right answer: "Nobody came." on every seed. This is SPEC.md's own case of "backing up when a word has no suitable form", and there are far more words than characters.
- What it did: `too_many_steps` on 47 of seeds 0 to 99, including seed 2. With `{hero possessive}` in the last slot, all 100 succeed, in about a millisecond at most.
- Five characters with 20 names fail on the same number of seeds, and so do two with 1,000.
- With `max_steps` at 10^12, the slowest of seeds 0 to 2 takes 0.6 s for 100 names, 5 s for 200 and 46 s for 400.
- Without the second template, the failure is `too_many_steps` too, so the writer isn't told which slot lacks its form.
- The form needn't be missing from the whole list. Add `x [plain] | x's [possessive]` to 20 names, and let the only template mention six characters and then the sixth's possessive. Seeds 13 and 53 fail.
- It also happens when every name has both cases, if a link is what can't be met. Give the list `case number`, write each name as `[singular] n0 [plain] | n0's [possessive]`, and add `words all: case number` with the line `all [plural]`. With `{hero} and {foe} met {friend}. {friend ~a} {all ~a}` as the first template, 47 of 100 seeds fail.

**2. An ending that needs ten characters to have appeared fails on a third of seeds.** The list is `n0` to `n99`, the characters are `c0` to `c9`, and `scene` has a template for each. `start` is one template, with `{scene}` ten times and then `{known c0}` to `{known c9}`:
```
words name
  n0
  …
character c0: name
…
rule scene
  {c0} speaks.
  …
  {c9} speaks.
```
- Right answer: a text on every seed, in which each character speaks once. README.md says that the expansion backs up when a `known` slot doesn't fit, and the text has only 30 slots.
- What it did: `too_many_steps` on 32 of seeds 0 to 99, including seed 0. With twelve characters and scenes it was 65 of 100, and with `max_steps` at 10^12 seed 0 took 64 s.
- Writing `{new c0}` and so on in `scene` allows just the same texts, and then all 100 seeds succeed at once. With eight characters and scenes, or ten characters in 15 scenes, none of 20 seeds failed.

### For the owner to decide
README.md or NOTES.md gives the rule behind each of these. I tried them, and each could hurt a user.
- A long list that has nothing for a slot costs a step for every form, each time that it's tried. Take 100,000 singular names, and a `rule subject: number` with the templates `{name ~self}` and `[plural] they`. Twenty `{subject plural}` slots gave `too_many_steps` on 16 of 20 seeds. A higher `max_steps` mends it, but README.md's ways to run out of steps leave this one out.
- Any edit to a line spoils the saved casts and choices that used it, even one that changes no word. After I added a space before the `|` in `witch [singular] | witches [plural]`, a saved cast was refused with `no_line`, even for a rule that doesn't mention the member. So lining up a grammar's columns can break players' saved games.
- A template that links to a character before its first mention is accepted, and then skipped with no warning. With no cast, `{Article ~hero} {hero} came.` beside `Nobody came.` never came out in 1,000 calls.
- A value that no form settles is random, and the cast then keeps it. After `A {hero} came.` gave "A sheep came.", the next call's `{Pronoun ~hero} left.` gave "They left." in 43 of 100 conversations.
