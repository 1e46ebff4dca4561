# Notes

## Open questions
- **Does a protected search that's already failing block a release?** SPEC.md refuses a release in which a search *loses* its answer, so no. Only an answer that's in its top positions today can be lost. The preview shows the others as `still_missing`. Otherwise one search that awaits its article would stop every release. So an answer that's already one place too low may fall further, or be removed. The alternative is to refuse any further fall.
- **May an editor lift a protection?** SPEC.md gives the list to support leads, so no, and a refusal has no override. One person may be given both roles.
- **Which releases may a draft overwrite without asking?** SPEC.md doesn't say. Only those from before the draft was started, since a save doesn't show what its writer had read. So in a draft that stays open for long, a writer may have to resolve a conflict even though they began from the latest text.
- **Should a save say which version its writer had read?** SPEC.md doesn't say, and it doesn't. So text that was copied before its draft was started gets no conflict, and nor do two writers in one draft, where the last save silently wins. The alternative is a version that every save has to send.
- **Which languages do customers search in?** SPEC.md doesn't say, and only whole words match. So "account" doesn't find "account's", "abonnement" doesn't find "l'abonnement", "email" doesn't find "e-mail", and a Chinese or Thai word isn't found inside a sentence. The alternative is rules for each language, which would change today's rankings.
- **May an admin know a member's password?** SPEC.md has no accounts. An admin chooses the first one, so could release in an editor's name until they change it, which ends their other sessions. The alternative is to require that change before any role counts.
- **Should an upgrade split the saved text into words again?** SPEC.md doesn't say. It doesn't, since that could bury a protected answer with no rehearsal. An article, a synonym or a pin keeps the words that it was saved with. So if an earlier build saved one with an emoji, draft and release it again.

## Rules that always hold
1. Nothing in a draft changes what customers see: no result, score, suggestion or article.
2. No release takes a protected search's expected article out of its required top positions.
3. The order that I previewed is the order that customers get after the release, ties included.
4. Every rise or fall in a preview comes with the words, or the pin, responsible for it.
5. Only writers draft, only support leads keep the common searches, and only editors release.
6. A release goes out whole or not at all, and doesn't silently undo another.

## Other rules
- There's one help center, and all staff share it. Any writer may edit or discard any draft.
- No role includes another. The admin has none until they give themselves one.
- A search finds an article that has any of its words. There's no stemming and no spelling correction, so "refunds" needs a synonym to find "refund". Words end at spaces, emoji and punctuation other than an apostrophe.
- A synonym is one word, and works in one direction and for one step.
- A pin applies only to a search with exactly its words, and shows its article even if that has none of them.
- A published pin or synonym can be removed by the name that it's listed under, even if no search gives that name.
- A common search may expect an article that isn't published yet. Common searches are never suggested to customers.
- Moves are listed for the articles on the first page, before or after, and for the expected article wherever it is. Each has at most 10 reasons, from its highest rivals and their strongest words.
- If several things change an article's points for a word, the `cause` is the one that did the most in that direction. A gain names the synonym that earns the points now, and a loss the one that used to.
- A resolved conflict stays resolved through later saves of that change. It comes back if the change is undone and drafted again, or if another release changes the same thing.
- A draft that was saved without a record of when it started counts as older than every release, for the changes that are added to it.
- Suggestions are titles, shortest first. The last word typed may be unfinished, and synonyms and pins play no part.
- A released draft is removed. The list of releases keeps what each changed, but not the old text, so undoing one takes a new draft.
- An article's id is 1 to 80 of a-z, 0-9 and -. Only a published article's removal can be drafted.
