# Notes

## Open questions
None.

## Rules that always hold
1. Nothing in a draft changes what customers see: no result, score, suggestion or article.
2. No release or takedown takes a protected search's expected article out of its required top positions, whatever else is sent with it.
3. The order that I previewed is the order that customers get after the release, ties included.
4. Every rise or fall in a preview comes with the words, or the pin, responsible for it.
5. Only writers draft, only support leads keep the common searches, and only editors release or take an article down.
6. A release or a takedown goes out whole or not at all, and doesn't silently undo another.
7. A corrected search gives exactly the results of typing the corrected words, and a word that finds an article is never corrected.
8. Until a release switches `forms` or `typos` on, a search matches only exact words and their synonyms, whatever is in `literal`.
9. Once an article has been taken down, no customer gets it from a search, a suggestion or its address, until it's published again.
10. A takedown changes nothing that's published except that article and its places in pins.
11. No takedown fails just because other takedowns, releases or edits to the common searches came at the same time.
12. However much writers have been allowed to draft, staff can sign in, discard a draft, lift a protection and take an article down, before a restart and after it.

## Other rules
- There's one help center, and all staff share it. Any writer may edit or discard any draft.
- No role includes another. The admin has none until they give themselves one.
- An admin chooses a member's first password, and the member doesn't have to change it. Changing it ends their other sessions.
- Only an answer that's in its top positions today can be lost. A protected search that's already failing is `still_missing`, and blocks nothing, even if its answer falls further or is removed.
- A refusal has no override, even for a takedown, and only a lead can lift a protection.
- A draft overwrites the releases from before it was started without asking. A save names no version, so of two writers in one draft, the last to save wins.
- A search finds an article that has any of its words. Words end at spaces, emoji and punctuation other than an apostrophe. Customers search in English, so forms and corrections are only for words of a to z.
- An upgrade doesn't split saved text into words again. An article, a synonym or a pin keeps the words that it was saved with, until it's drafted and released again.
- The matching setting is drafted whole, as one change. With `forms` on, a word or a synonym also matches the other forms of its bases. With `typos` on, a word that finds no article becomes the commonest word that's one slip away, unless the search has a pin as typed. A `literal` word has neither. README.md has the exact rules.
- A mistake may be corrected to a `literal` word, and a `literal` word keeps its synonyms.
- `literal` words are saved in lower case and without accents, as searches are read, and once each.
- A synonym is one word, and works in one direction and for one step.
- A pin applies only to a search with exactly its words, and shows its article even if that has none of them.
- In a pin's or a synonym's address, an encoded slash acts as a space. A control character such as a tab, or a part between slashes that's just `.` or `..`, gets 400 `odd_path`, so type a space for it.
- A published pin or synonym can be removed by the name that it's listed under, even if no search gives that name.
- A common search may expect an article that isn't published yet. Common searches are never suggested to customers.
- Moves are listed for the articles on the first page, before or after, and for the expected article wherever it is. Each has at most 10 reasons, from its highest rivals and their strongest words.
- If several things change an article's points for a word, the `cause` is the one that did the most in that direction. A gain names the synonym that earns the points now, and a loss the one that used to.
- A reason names the word as it was typed. If that word's correction appears, changes or goes, the cause is `spelling`, unless the article was added or removed. A move's summary says what was searched for on each side, for each such word among its reasons, and for all of them if a pin is a reason.
- If a change to `forms` or `literal` makes a word more common or rarer, the cause is `forms`, and not `rarity`.
- If several typed words come to the same word, it counts once. Its points go to the one that was typed correctly, or else to one that's corrected that way on both sides, or else to the first alphabetically.
- A resolved conflict stays resolved through later saves of that change. It comes back if the change is undone and drafted again, or if another release changes the same thing.
- A draft that was saved without a record of when it started counts as older than every release, for the changes that are added to it.
- Suggestions are titles, shortest first. The last word typed may be unfinished, and synonyms, pins and the matching setting play no part.
- A released draft is removed. The list of releases keeps what each changed, but not the old text, so undoing one takes a new draft.
- To open drafts, a takedown is a release like any other. Their previews go stale, a change to the article or to one of its pins gets a conflict, and a drafted pin that lists it is broken.
- A takedown doesn't keep the article's text. It leaves the common searches alone, even those that expect the article.
- Takedowns go one at a time, each judged by what's published and protected when its turn comes. One waits for as long as those before it take, and then has two minutes. It never gets `stale_preview`.
- A release or an edit to the common searches waits for the takedown that's under way, but not for the rest of the line.
- While data takes over half of the memory, every change that's saved to a draft is refused, even a removal or a shorter text. Starting, undoing, resolving and releasing aren't.
- An article's id is 1 to 80 of a-z, 0-9 and -. Only a published article's removal can be drafted.
