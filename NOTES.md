# Notes

## Rules that must always hold
1. Slots that I linked carry identical values for the features that link them.
2. A character is the same word, with the same features, wherever it appears in one expansion. A member of my cast keeps its word and values, in the text and in the cast that comes back, through any number of calls.
3. An attempt that was abandoned leaves nothing behind: no character, no feature value and no text. It adds nobody to the cast, and makes nobody known.
4. However a text was found, replaying its choices alone gives exactly the same text and the same returned cast.
5. I never get a form whose tags don't suit its slot. If a word has no suitable form, the expansion backs up.
6. No call goes past my limits. I'm told that nothing fits, or nothing within my depth, only if that's true. If a limit got in the way, I'm told that instead.
7. A capital changes one letter at most, and never one inside a tag that it passes over.
8. A word of my own only ever fills its character's slots.
9. A character that an expansion chooses never gets the first form of another character, or of a member, from the same list.
10. A bad cast is refused before any search, with the character's name and the reason. That's never a panic or "nothing fits".
11. No expansion chooses the same word twice from a unique list. Mentioning a character again isn't choosing again. A member uses up its word only if the text mentions it, and members may share a word.
12. Saved casts and choices never come back with a different word because I changed a line's spacing.
13. Every text that the grammar allows can come out. Until a call has taken 10,000 steps, each line that fits is equally likely.

## Other rules
- A list, rule or character can't be named `new`, `known` or `self`, or start with a capital. No name can contain a space or any of `\ { } [ ] | ~ . : ,`.
- A link that shares no feature with anything is refused when the grammar is read, since it's probably a misspelling.
- A group is refused if it leaves out what it seems to be named after: `~Self`, `~Hero` for the character `hero`, or `~noun` in a template that has a `{noun}`. The last two are accepted if a slot of that name has the link too.
- A slip in a group's name is one letter added, dropped or changed, or two neighbors swapped. Digits and other signs count as letters, and a first capital is ignored. A group that's one slip off is accepted if a slot of that character has the link too, as in `{hero ~heor} {pronoun ~heor}`, or a slot with the group's own name does, as in `{elf ~elf} {pronoun ~elf}`. One that's a slip from two characters, as `~hero` is from `hero1` and `hero2`, is refused unless both have the link.
- Two values of one feature mean either in a slot and in the `tags` passed to `expand`, as they do on a word.
- A feature that no form settles, such as the number of "sheep", is recorded with a random value from those still possible. A cast keeps that value, so "A sheep came." may be followed by "They left."
- A member comes back with the values that I gave, and then those that I left out. A value or a tag that I give twice counts once.
- The cast that comes back has my members in my order, and then the characters that were chosen.
- Two forms of my own word needn't be told apart if they have the same text, as in a grammar.
- A pinned member, and a replayed choice, keep their line as it was saved, though I've lined it up since. A new choice has the line as it's written now.
- If a cast has several bad members, I'm told of the first, even if the name that I asked for is unknown too.
- If saved choices give two characters one word of a unique list, the reason is `chosen_twice`, and not `word_taken`.
- A seed gives the same expansion only while the grammar and this package are unchanged. To keep a text, save its choices.
- `replay` has no limits, so it accepts choices that were made with any.
