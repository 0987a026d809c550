# Notes

## Open questions
- If a group's name is one slip from two characters, as `~hero` is from `hero1` and `hero2`, is it enough that one of them has the link? It's refused unless both do, since the writer may have meant the other.

## Rules that must always hold
1. Slots that I linked carry identical values for the features that link them.
2. A character is the same word, with the same features, wherever it appears in one expansion.
3. An attempt that was abandoned leaves nothing behind: no character, no feature value and no text.
4. However a text was found, replaying its choices gives exactly the same text.
5. I never get a form whose tags don't suit its slot. If a word has no suitable form, the expansion backs up.
6. I'm told that nothing fits, or nothing within my depth, only if that's true. If a limit got in the way, I'm told that instead.
7. No call goes past my limits.
8. A capital changes one letter at most, and never one inside a tag that it passes over.

## Other rules
- A list, rule or character can't be named `new`, `known` or `self`, or start with a capital. No name can contain a space or any of `\ { } [ ] | ~ . : ,`.
- A link that shares no feature with anything is refused when the grammar is read, since it's probably a misspelling.
- So is a group that leaves out what it seems to be named after: `~Self`, `~Hero` for the character `hero`, or `~noun` in a template that has a `{noun}`. The last two are accepted if a slot of that name has the link too.
- A feature that no form settles, such as the number of "sheep", is recorded with a random value from those still possible.
- Each expansion starts with nobody.
- A word goes by its first form, which is a character's `word`. Two characters from one list differ by their first forms alone, so with the words "person | people" and "people" you can get "people robbed people".
- A link to a character only fits after it has appeared. Before that, the expansion backs up.
- There's no limit on memory or on a text's size.
- Characters from different lists may have the same word.
- `expand` starts from a rule or a word list, and not from a character.
- Two values of one feature mean either in a slot and in the `tags` passed to `expand`, as they do on a word.
- A seed gives the same expansion only while the grammar and this package are unchanged. To keep a text, save its choices.
- `replay` has no limits, so it accepts choices that were made with any.
