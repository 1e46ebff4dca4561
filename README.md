# Help Search Dress Rehearsal

A new help article can push the one that customers really need off the first page of search results. This HTTP service previews how drafted articles, synonyms, pins and forgiving matching would change those results, and refuses a release that buries an important answer.

Writers draft the changes, and support leads list the common searches with the answers that they expect. An editor releases a draft or takes an article down, and customers search what's published.

## Running it

    stet build
    ADMIN_NAME=admin ADMIN_PASSWORD='a long password' tmp/main

It listens on `HOST` and `PORT` (127.0.0.1:8080), and keeps its data in the folder `DATA` (data/). The admin is added on the first start.

## A rehearsal

Start a new server as above, and run this in another terminal. It needs curl and python3. One person has all three roles here.

```sh
api() { curl -s -X "$1" "127.0.0.1:8080$2" -H "Authorization: Bearer $TOKEN" -H 'Content-Type: application/json' ${3:+-d} ${3:+"$3"}; echo; }
field() { python3 -c "import json, sys; v = json.load(sys.stdin)$1; print(v if isinstance(v, str) else json.dumps(v))"; }
release() { api POST /releases "$(api GET "$1/preview" | field '["stamp"]')"; }

TOKEN=$(api POST /login '{"name":"admin","password":"a long password"}' | field '["token"]')
api POST /staff '{"name":"ann","password":"another password","roles":["writer","lead","editor"]}'
TOKEN=$(api POST /login '{"name":"ann","password":"another password"}' | field '["token"]')

# Publish an answer, and protect it.
DRAFT=/drafts/$(api POST /drafts '{"name":"Launch"}' | field '["id"]')
api PUT $DRAFT/articles/returns '{"title":"Returns","body":"Send it back for a refund."}'
release $DRAFT
api POST /searches '{"query":"refund","expected":"returns","top":1,"protected":true}'

# A new article would bury it, so the release is refused.
DRAFT=/drafts/$(api POST /drafts '{"name":"Gift cards"}' | field '["id"]')
api PUT $DRAFT/articles/gifts '{"title":"Refund a gift card","body":"Ask the buyer."}'
api GET $DRAFT/preview | field '["searches"][0]["moves"][1]["summary"]'
release $DRAFT

# A pin keeps the answer on top.
api PUT $DRAFT/pins/refund '{"articles":["returns"]}'
release $DRAFT
api GET '/search?q=refund'
```

The preview's summary is:

> Falls from 1 to 2. On 'refund', returns loses 173 points (the share of articles with the word changed) and gifts gains 378 points (it's new).

The release after it gets `"error":"blocked"`. Once the answer is pinned, the draft goes out, and the last search gives returns and then gifts.

## Backing up or moving the data

1. Stop the server with Ctrl-C or SIGTERM, and wait for it to exit with 0. If it crashed or was killed, first start it and stop it again.
2. Copy the whole folder, as in `cp -a data ../help-backup`. Keep the copy private, since it has the drafts and the staff's accounts.
3. To use the copy, start the server with `DATA=../help-backup DATA_THERE=1`. The second setting makes a wrong path an error, where it would otherwise start an empty help center.

Don't copy the folder of a server that's running or has crashed. If such a copy is cut short, the server takes that for an unfinished write and drops it, which can put an article back up. After a clean stop, it refuses a copy that has lost any writes.

Going back to a backup undoes everything since, including takedowns and changes to staff and passwords, so do those again.

## Routes

Bodies are JSON, and staff send `Authorization: Bearer TOKEN`. A failure is `{"error": code, "message": text}`. A write that repeats an `Idempotency-Key` header isn't done twice.

| Who | Route | What it does |
|-|-|-|
| Anyone | `GET /search?q=&offset=&limit=` | Ranks the published articles, 10 to a page unless you ask for up to 100. Any `corrections` are listed on every page |
| | `GET /suggest?q=` | Gives up to 10 titles that have the words typed so far |
| | `GET /articles/:article` | Gives a published article |
| | `GET /healthz` | Replies with 200 while the server is up |
| | `POST /login` `{name, password}` | Gives a `token` |
| Signed in | `POST /logout` | Ends the session of the token that's sent |
| | `PUT /password` `{old_password, new_password}` | Changes the password, and gives a new `token`. All the member's earlier tokens stop working |
| Any role | `GET /drafts`, `/drafts/:id`, `/searches` | |
| | `GET /synonyms`, `/pins`, `/releases` | Lists what's been released. Pass a page's `next` as `?from=` |
| | `GET /matching` | Shows the published `{forms, typos, literal}` |
| | `GET /drafts/:id/preview` | Rehearses every common search |
| | `GET /drafts/:id/search?q=&offset=&limit=` | Replies as `/search` would after the release |
| | `GET /drafts/:id/explain?q=&article=` | Explains the moves in any search. `article` adds one from below the first page |
| `writer` | `POST /drafts` `{name}`, `DELETE /drafts/:id` | Starts or discards a draft |
| | `PUT /drafts/:id/articles/:article` `{title, body}` | Drafts an article. `DELETE` drafts its removal |
| | `PUT /drafts/:id/synonyms/:word` `{also}` | Has a search for `word` find these words too. `[]` removes them |
| | `PUT /drafts/:id/pins/:query` `{articles}` | Puts these first for that search, whose slashes are sent as `%2F`. `[]` removes them |
| | `PUT /drafts/:id/matching` `{forms, typos, literal}` | Sets how forgiving searches are. It's one change, of kind `matching` and name `all` |
| | `DELETE /drafts/:id/changes/:kind/:name` | Undoes a change, named as `GET /drafts/:id` shows it |
| | `POST /drafts/:id/resolve` `{kind, name, release}` | Lets a change overwrite the release that its `conflict` names |
| `lead` | `POST /searches`, `PUT /searches/:id` `{query, expected, top, protected}` | Says that `expected` belongs in the first `top` results. `DELETE` removes it |
| `editor` | `POST /releases` | Releases a draft. The body is its preview's `stamp` |
| | `DELETE /articles/:article` | Takes a published article down, with no draft and no body |
| Admin | `GET /staff`, `POST /staff` `{name, password, roles}`, `PUT /staff/:id/roles` `{roles}`, `DELETE /staff/:id` | Manages staff |

A **preview** has a `stamp`, `can_release`, `blockers`, and a report on each common search: its `outcome` (`kept`, `lost`, `gained` or `still_missing`), the first page `before` and `after`, and its `moves`. A move's `reasons` name each word or pin responsible, the `rival` that it changed places with, and the points that each gained or lost, with the cause: `added`, `removed`, `spelling`, `edited`, `synonyms`, `forms` or `rarity`. Each side uses its own setting and articles, so a search may be corrected differently before and after. A reason names the word as typed, and the move's `summary` says what was searched for on each side.

A **release** gets 409 `stale_preview` if the draft, the common searches or what's published has changed since the preview. It gets 409 `blocked` if there are `blockers`, whose `problem` is one of these:
- `buried`: a protected search would lose its answer.
- `conflict`: another release has changed the same article, synonym or pin, or the matching, since the draft was started. The blocker gives its `kind`, its `name` and that `release`'s number. Look at what's published, and then either undo the draft's change, or edit it as needed and resolve it with that number. Saving it again isn't enough. Any other number gets 409 `no_such_conflict`.
- `broken_pin`: a pinned article wouldn't exist.
- `too_many_articles`.

A **takedown** unpublishes the article and takes it out of every published pin. Those keep their other articles in order, and a pin that's left with none is removed. The reply is 200 with a record that `GET /releases` lists too: the next `number`, the `name` "Take down" and the id, the `editor`, `at`, and `changed`, which has the article and then those pins by name. An article that isn't published gets 404. If a protected search would lose its answer, whether that's this article or another, it gets 409 `blocked` with `buried` blockers, until a lead lifts or changes the protection. To an open draft, a takedown counts as a release: its preview goes stale, a change to the article or to one of its pins gets a conflict, and a drafted pin that lists it is broken.

Takedowns that are sent together go one at a time. Each is judged by what's published and protected when its turn comes, so it never gets `stale_preview`. It waits for as long as those before it take, and then has two minutes, so give the client time for them all. A release or a lead's save waits for the takedown that's under way, but not for the rest of the line.

## Ranking

Pins come first, then higher scores, and ties go by article id. A search is a set of words, in any order, case or accents. A score is the sum of each word's BM25 points:

    weight = 1000 × ln((articles + 1) / (articles with the word + 0.5))
    n      = 5 × mentions in the title + mentions in the body
    points = weight × n × 2.2 / (n + 1.2 × (0.25 + 0.75 × words in the article / 200))

A synonym's weight is half of its own or of the typed word's, whichever is less. Only the best of a word and its synonyms counts. Weights and points are rounded up.

## Forgiving search

A help center starts with `forms` and `typos` off, and no `literal` words.

**With `forms` on,** a word matches itself, and every word that shares a base with it. A base is any three or more letters a to z, and its forms are:
- itself, alone or with "s", "ed" or "ing" added;
- itself with its last letter doubled and "ed" or "ing" added;
- if it ends in s, x, z, ch or sh, itself with "es" added;
- if it ends in e, itself with "d" added, or with "ing" in place of the e;
- if it ends in y, itself with "ies" or "ied" in place of the y.

In the formula, mentions of all those words count as its own, and so do the articles that have any of them. A synonym matches its forms too. Synonyms and pins are still looked up by exact words.

**With `typos` on,** a word of 5 to 30 letters a to z is corrected if it finds no article, even through its forms or synonyms. It becomes a word that some article has, with the same first letter and one slip away: a letter a to z added, dropped or changed, or two neighbors swapped. Of several, it takes the one that's in the most articles as spelled, and then the first alphabetically. The corrected search runs as though it had been typed, but a search that has a pin as typed isn't corrected. The reply has `corrections`, a list of `{typed, used}` in order of `typed`, unless there are none.

**A `literal` word** matches only itself, in a search or in an article, and is never corrected. It's for pairs like "new" and "news", and for product names.

## Limits

### Hard limits

| What | At most |
|-|-|
| Published articles | 2,000 |
| An article's id | 80 of a-z, 0-9 and - |
| An article's body | 20,000 bytes |
| A title or a search | 200 characters |
| Drafts | 100 |
| Changes in a draft | 200 |
| Common searches | 500 |
| Different words in a common search | 12 |
| A common search's `top` | 10, and at least 1 |
| Synonyms of a word | 5 |
| Articles pinned for a search | 10 |
| Literal words | 200 |
| Items on a page | 100 |

Nothing limits how often a customer searches.

### Timings

These were measured on four cores, with 2,000 articles and 500 common searches.

| Job | Time |
|-|-|
| A usual search | Under 10 ms |
| A search with a mistake, with `forms` and `typos` on | 0.07 s |
| The costliest search | About 0.1 s, or 0.3 to 0.5 s with both on |
| A preview | 1 to 4 s |
| The costliest preview, with both on | 10 to 20 s |
| A takedown | About as long as a release, and 1 s more for an article in 24,000 pins |

### Memory

The memory limit is `STET_MEMORY`, or else the container's or the machine's.

| What | Memory |
|-|-|
| The server, with 2,000 articles and 500 common searches | 0.6 to 1.3 GB |
| A preview or a release, while it runs | Up to 1 GB more |
| A draft of 200 of the longest articles | 45 to 100 MB |
| The costliest search, with `forms` and `typos` on | 180 MB |

- If more previews run at once than fit in memory, the rest get 503 or 507.
- If a takedown's check doesn't fit, it logs that a task was stopped, and checks fewer searches at a time.
- About three takedowns or leads' saves can wait for each MB of the limit. Any more get 503 after 30 s.

**Drafting stops at half of the memory limit.** Once drafts, what's published and the rest of the data take that much, saving a change to a draft gets 507 `memory`, until enough has been discarded or taken down. That goes even for a removal or a shorter text, but not for starting, undoing, resolving or releasing. The other half is for staff to sign in and make room.

With `STET_MEMORY=1G`, about nine drafts of 200 long articles fit, and all 100 need 12 to 22 GB. The same data can count for a third more after a restart, so it may take a few discards before writers can save again.

**If saved data is already past that limit,** it still opens, and staff can discard drafts until saves work. But if it takes three quarters of the memory, as data from an earlier version or a larger machine can, logins and discards fail too. Then start the server once with twice the `STET_MEMORY` that the data was saved under, on a larger machine if need be. Discard drafts until what's left fits the limit above, and go back.

## What's proved, and what's tested

`stet prove --thorough` checks the proofs, and `stet test --thorough --scripts` runs the tests.

The proofs trust the library's store, and cover calls that return. For every rule below, these parts are only tested:
- No request panics, and each route passes the right values to the proved code and sends its answer.
- Articles and searches are split into the right words.
- A release or a takedown stays whole through crashes, disk faults, retries and races.

The rules about releases and takedowns are proved of the two functions that do those jobs today. No proof would make a third way to publish check the protected searches.

### Proved of drafts and roles

**Drafts stay private.** Nothing but a release or a takedown changes what's published, and customers' searches, suggestions and articles read the store through just one function.
- Only tested: That function gives them only what's published, and no reply or refusal gives a draft away.
- Not covered: Nothing is checked about how long a reply takes.

**Each job needs its role.** Only writers change drafts, though a release removes its own. Only leads change the common searches, only editors release or take an article down, and only an admin changes roles.
- Only tested: Signing in works, only an admin adds or removes staff, and each caller reads only what they may.

### Proved of releases

**No release or takedown buries a protected answer.** If the expected article is in its top positions now, it's there afterwards. Nor is a draft released with a conflict, a broken pin or too many articles.
- Not covered: An answer that's already outside its top positions has no protection.

**A safe draft is approved,** if its stamp is current. A preview's `can_release` and `blockers` are exactly what the release will decide. A published article's takedown is `blocked` only if it would bury a protected answer.
- Only tested: The details inside a blocker, such as its positions, are right.

**The preview is what goes out.** For every common search, it shows the first page that customers get before and after, ties included, with the `outcome`, positions and moves that follow. A release publishes just what was previewed, and is refused if the draft, the common searches or what's published has changed since.
- Only tested: A draft's `/search` and `/explain` are right, and so is the copy of the common search that heads each report.

**A release has every change of its draft, and leaves all else as it was.** It takes nothing from other drafts, and those keep their changes.
- Not covered: This rests on each change being stored under its own name. Every write is proved to keep that so, but saved data isn't checked for it.

**An edit never clears a conflict.** A new change may overwrite only the releases from before its draft was started, and editing it doesn't let it overwrite more. A release records everything that it changes.
- Only tested: Nothing but `resolve` clears a conflict, and only for the release that it names. NOTES.md says what gets no conflict.

### Proved of takedowns

**A takedown removes the article and its places in pins, and changes nothing else that's published.** Those pins keep their other articles in order. Open drafts stay as they were, and get a conflict if they change the same things. A search or a suggestion gives only published articles.
- Only tested: The article's address then gets 404, and the record that's sent and listed is right.

**A takedown never acts on a check that's out of date.** It changes nothing if a release, another takedown or an edit to the common searches has been saved since its check began, and it never asks for a second verdict.
- Only tested: Those wait for their turns, so that it does get through, and a check starts again when it runs out of memory.
- Not covered: If a write outlasts its turn, as on a stalled disk, the takedown can get 503.

### Proved of searches

**A search finds just the articles that are pinned or have points,** once each, in order of pin, score and id, and a page is the part that was asked for. A score adds up the points for each word of the corrected search, by the formula above. Only the best of a word and its synonyms counts, each with its forms.
- Only tested: The weights are right, including a synonym's half, and so are the counts of an article's words.
- Only tested: The right words are forms of one another, a pin belongs to the right search, and a result's `title` and `pinned` are right.

**A corrected search gives exactly the results of typing the corrected words.** A word is never corrected if an article has it, a synonym of it, or a form of either. Other words are corrected as "Forgiving search" says, and every page lists the corrections.
- Only tested: The right words count as a word's forms, and as one slip away from it.

**Nothing is forgiven until the setting says so.** With `typos` off no word is corrected, and with `forms` off a word or a synonym matches only itself. A literal word is never corrected, and is never matched with a form.
- Only tested: A new help center starts with both off.

### Proved of explanations

**Every move on a first page has a true reason.** A preview lists each article that moves on the first page, before or after, and the expected article wherever it moves. Each has its true positions and direction, and 1 to 10 reasons.

A reason names a pin that really changed, or a typed word with the points that were really gained or lost on it. If the article is in the results on both sides, the reason's rival really changed places with it, and a word's points go the way of the move.
- Only tested: The reasons are the ones that decided the move. That covers whether a pin or a word is blamed, which come first, and which words are named for an article that enters or leaves.
- Only tested: A reason's `cause` and `synonym` and a move's `summary` are right, and the right typed word gets the points if several are corrected to the same one.

### Only tested

Nothing is proved of which titles are suggested, of the other limits, or of whether staff can still work once drafts have filled the memory.

Generated tests compare the server with three plain models:
- The first checks rankings, reasons, previews, releases, takedowns and the conflicts between two open drafts. It runs on four articles, and on sixteen, whose ties cross the end of the first page.
- The second checks forms, corrections and their previews, with words that are forms and slips of one another.
- The third takes requests one at a time, and checks whatever races a takedown.

Scripts also run the built server with the largest and costliest data, with 100 takedowns at once, and with its memory full before and after a restart. They're in test/, and each begins by saying what it tries.
