# Notes

## Open questions
None.

## Rules that always hold
1. Nothing in a draft changes what customers see: no result, score, suggestion or article.
2. No release or takedown takes a protected search's expected article out of its required top positions, whatever else is sent with it.
3. The order that I previewed is the order that customers get after the release, ties included.
4. Every rise or fall in a preview comes with the words, or the pin, responsible for it.
5. Only writers draft, only support leads keep the common searches, and only editors release or take an article down.
6. A release or a takedown goes out whole or not at all, and doesn't silently undo another.
7. A corrected search gives exactly the results of typing the corrected words, and a word that finds an article is never corrected.
8. Until a release switches `forms` or `typos` on, a search matches only exact words and their synonyms, whatever is in `literal`.
9. Once an article has been taken down, no customer gets it from a search, a suggestion or its address, until it's published again.
10. A takedown changes nothing that's published except that article and its places in pins.
11. No takedown fails just because other takedowns, releases or edits to the common searches came at the same time.
12. However much writers have been allowed to draft, staff can sign in, discard a draft, lift a protection and take an article down, before a restart and after it.

## Other rules
These are the ones that neither SPEC.md nor README.md gives.

### Staff
- There's one help center, and all staff share it. Any writer may edit or discard any draft. A save names no version, so of two writers in one draft, the last to save wins.
- No role includes another. The admin has none until they give themselves one.
- An admin chooses a member's first password, and the member doesn't have to change it.

### Drafts, releases and takedowns
- Only a published article's removal can be drafted.
- A draft overwrites the releases from before it was started, with no conflict. If it was saved without a record of its start, the changes that are added to it count as older than every release. A resolved conflict stays resolved through later saves of that change, but comes back if the change is undone and drafted again, or if another release changes the same thing.
- A released draft is removed. The record of a release or a takedown doesn't keep the old text, so undoing one takes a new draft.

### Common searches
- A common search may expect an article that isn't published yet, or has been taken down.
- A protected search that's already failing is `still_missing`, and blocks nothing, even if its answer falls further, is removed or is taken down.
- A refusal has no override, even for a takedown.

### Words, synonyms and pins
- A search finds an article that has any of its words. Words end at spaces, emoji and punctuation other than an apostrophe.
- Text is split into words as it's drafted. Even after an upgrade, an article, a synonym or a pin keeps those words until it's drafted and released again.
- `literal` words are saved in lower case and without accents, and once each. They keep their synonyms, and a mistake may be corrected to one.
- A synonym is one word, and works in one direction and for one step.
- A pin applies only to a search with exactly its words, and shows its article even if that has none of them.
- In a pin's or a synonym's address, an encoded slash acts as a space. A control character such as a tab, or a part between slashes that's just `.` or `..`, gets 400 `odd_path`, so type a space for it.
- A published pin or synonym can be removed by the name that it's listed under, even if no search gives that name.
- Suggestions go by titles alone, shortest first, and never by common searches, synonyms, pins or the matching setting. The last word typed may be unfinished.

### Moves and their reasons
- A move's reasons come from its highest rivals and their strongest words.
- A reason's `cause` is `added` or `removed` if the article was, or else `spelling` if the word's correction appears, changes or goes. Otherwise it's whatever did the most in that direction, and a change to `forms` or `literal` that makes a word more common or rarer counts as `forms`, not `rarity`. A gain names the synonym that earns the points now, and a loss the one that used to.
- A summary says what was searched for only where a word's correction differs between the sides. It does so for the words among its reasons, or for all of them if a pin is a reason.
- If several typed words come to the same word, it counts once. Its points go to the one that was typed correctly, or else to one that's corrected that way on both sides, or else to the first alphabetically.
