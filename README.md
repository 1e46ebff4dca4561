# Help Search Dress Rehearsal

An HTTP service that previews how drafted help articles, synonyms and pins would change search results, and refuses a release that buries an important answer. Writers draft, support leads list the common searches, an editor releases, and customers search what's published.

## Running it

    stet build
    ADMIN_NAME=admin ADMIN_PASSWORD='a long password' tmp/main

It listens on `HOST` and `PORT` (127.0.0.1:8080), and keeps its data in the folder `DATA` (data/). The admin is added on the first start.

## A rehearsal

This needs curl and python3. One person has all three roles here.

```sh
api() { curl -s -X "$1" "127.0.0.1:8080$2" -H "Authorization: Bearer $TOKEN" -H 'Content-Type: application/json' ${3:+-d} ${3:+"$3"}; echo; }
field() { python3 -c "import json, sys; v = json.load(sys.stdin)$1; print(v if isinstance(v, str) else json.dumps(v))"; }
release() { api POST /releases "$(api GET "$1/preview" | field '["stamp"]')"; }

TOKEN=$(api POST /login '{"name":"admin","password":"a long password"}' | field '["token"]')
api POST /staff '{"name":"ann","password":"another password","roles":["writer","lead","editor"]}'
TOKEN=$(api POST /login '{"name":"ann","password":"another password"}' | field '["token"]')

# Publish an answer, and protect it.
DRAFT=/drafts/$(api POST /drafts '{"name":"Launch"}' | field '["id"]')
api PUT $DRAFT/articles/returns '{"title":"Returns","body":"Send it back for a refund."}'
release $DRAFT
api POST /searches '{"query":"refund","expected":"returns","top":1,"protected":true}'

# A new article would bury it, so the release is refused.
DRAFT=/drafts/$(api POST /drafts '{"name":"Gift cards"}' | field '["id"]')
api PUT $DRAFT/articles/gifts '{"title":"Refund a gift card","body":"Ask the buyer."}'
api GET $DRAFT/preview | field '["searches"][0]["moves"][1]["summary"]'
release $DRAFT

# A pin keeps the answer on top.
api PUT $DRAFT/pins/refund '{"articles":["returns"]}'
release $DRAFT
api GET '/search?q=refund'
```

The preview's summary is:

> Falls from 1 to 2. On 'refund', returns loses 173 points (the share of articles with the word changed) and gifts gains 378 points (it's new).

## Routes

Bodies are JSON, and staff send `Authorization: Bearer TOKEN`. A failure is `{"error": code, "message": text}`. A write that repeats an `Idempotency-Key` header isn't done twice.

| Who | Route | What it does |
|-|-|-|
| Anyone | `GET /search?q=&offset=&limit=` | Ranks the published articles, 10 to a page unless you ask for up to 100 |
| | `GET /suggest?q=` | Gives up to 10 titles that have the words typed so far |
| | `GET /articles/:article`, `GET /healthz` | |
| | `POST /login` `{name, password}` | Gives a `token` |
| Signed in | `POST /logout`, `PUT /password` `{old_password, new_password}` | |
| Any role | `GET /drafts`, `/drafts/:id`, `/searches` | |
| | `GET /synonyms`, `/pins`, `/releases` | Lists what's been released. Pass a page's `next` as `?from=` |
| | `GET /drafts/:id/preview` | Rehearses every common search |
| | `GET /drafts/:id/search?q=&offset=&limit=` | Replies as `/search` would after the release |
| | `GET /drafts/:id/explain?q=&article=` | Explains the moves in any search. `article` adds one from below the first page |
| `writer` | `POST /drafts` `{name}`, `DELETE /drafts/:id` | Starts or discards a draft |
| | `PUT /drafts/:id/articles/:article` `{title, body}` | Drafts an article. `DELETE` drafts its removal |
| | `PUT /drafts/:id/synonyms/:word` `{also}` | Has a search for `word` find these words too. `[]` removes them |
| | `PUT /drafts/:id/pins/:query` `{articles}` | Puts these first for that search. `[]` removes them |
| | `DELETE /drafts/:id/changes/:kind/:name` | Undoes a change, named as `GET /drafts/:id` shows it |
| | `POST /drafts/:id/resolve` `{kind, name, release}` | Lets a change overwrite the release that its `conflict` names |
| `lead` | `POST /searches`, `PUT /searches/:id` `{query, expected, top, protected}` | Says that `expected` belongs in the first `top` results. `DELETE` removes it |
| `editor` | `POST /releases` | Releases a draft. The body is its preview's `stamp` |
| Admin | `GET /staff`, `POST /staff` `{name, password, roles}`, `PUT /staff/:id/roles` `{roles}`, `DELETE /staff/:id` | Manages staff |

A **preview** has a `stamp`, `can_release`, `blockers`, and a report on each common search: its `outcome` (`kept`, `lost`, `gained` or `still_missing`), the first page `before` and `after`, and its `moves`. A move's `reasons` name each word or pin responsible, the `rival` that it changed places with, and the points that each gained or lost, with the cause: `added`, `removed`, `edited`, `synonyms` or `rarity`.

A **release** gets 409 `stale_preview` if the draft, the common searches or what's published has changed since the preview. It gets 409 `blocked` if there are `blockers`, whose `problem` is one of these:
- `buried`: a protected search would lose its answer.
- `conflict`: another release has changed the same article, synonym or pin since the draft was started. The blocker gives its `kind`, its `name` and that `release`'s number. Look at what's published, and then either undo the draft's change, or edit it as needed and resolve it with that number. Saving it again isn't enough. Any other number gets 409 `no_such_conflict`.
- `broken_pin`: a pinned article wouldn't exist.
- `too_many_articles`.

## Ranking

Pins come first, then higher scores, and ties go by article id. A search is a set of words, in any order, case or accents. A score is the sum of each word's BM25 points:

    weight = 1000 × ln((articles + 1) / (articles with the word + 0.5))
    n      = 5 × mentions in the title + mentions in the body
    points = weight × n × 2.2 / (n + 1.2 × (0.25 + 0.75 × words in the article / 200))

A synonym's weight is half of its own or of the typed word's, whichever is less. Only the best of a word and its synonyms counts. Weights and points are rounded up.

## Limits

There can be 2,000 published articles of 20,000 bytes, 100 drafts of 200 changes, and 500 common searches of 12 words, with `top` from 1 to 10. A title or a search has up to 200 characters, a word 5 synonyms, and a search 10 pins. With that many articles and searches on four cores, a usual search took under 10 ms, a preview 2 to 4 s, and the server 0.6 to 1.3 GB.

## What's proved, and what's tested

Proved, for calls that return, and trusting the library's store:
- **Drafts stay private.** The search, suggestion and article routes reach the store only through one line, which hands them the published collection. Nothing but a release changes that collection. That no reply gives a draft away is also tested.
- **No approved draft buries a protected answer.** If a customer's search has the expected article in its top positions now, it has it there in the collection that the draft proposes. That a safe draft is approved is only tested.
- **The preview is what goes out.** A preview ranks each side exactly as a customer's search would, ties included, and a release publishes exactly the proposed collection. It needs a current stamp, and every change to a draft's contents, the common searches or the published collection advances a number in the stamp. That the routes pass these values along, and send them unchanged, is only tested.
- **Results are in order** of pin, score and id. Which articles match, and their scores, are only tested.
- **When one article passes another, a pin or a word is found for it,** given their pins and points, and on each such word it gained more than the other. Finding the moves, the rivals, the points and their causes is only tested.
- **Roles hold for every write.** Only writers change drafts (though a release removes its own), only leads change the common searches, only editors release, and only an admin changes roles.

Only tested: splitting text into words, suggestions, who may read what, the other blockers, the limits, and that a release is whole through crashes, disk faults, retries and races. Rankings, reasons and releases are also compared with a plain model, and test/largest.py runs the built server at its limits.
