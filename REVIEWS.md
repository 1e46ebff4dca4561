# Reviews

## 2027-01-08, at 224d197

I found two bugs. Neither loses data or gives a wrong ranking.

### What I tried

All of it ran against the built server, on four cores.
- 40,000 random steps, compared with a model written from README.md: drafts, synonyms, pins, forms, typos, conflicts, releases, takedowns and restarts. Every score, order, correction and blocker agreed. In 67,000 moves, each `cause` was of a kind that the draft had really changed.
- Strangers, each role, a role taken away, a removed member, and 130 staff.
- One takedown sent 16 times at once, with and without an `Idempotency-Key`, and repeated after the article was published again. Twenty kills among takedowns. Data saved by the first version (ece4fc5).
- Sixty odd texts as pins, odd searches and paging, and 2,000 articles with 500 common searches.

### Bugs

**1. Takedowns that are sent together take minutes, and most of them fail.**
- Input: publish 2,000 articles, each with 5 words of title and 500 of body, drawn from about 8,000 words, the nth with weight 1/n. Add 500 common searches of 4 such words, each expecting its first result in the top 10, and protect 499. Then send `DELETE /articles/:article` at once for 100 articles that no search expects, as a script that pulls a retired product's pages might.
- Right answer: 100 replies of 200, in about 20 s or less. From the same saved data, the same 100 requests sent in turn all got 200, in 21 s altogether.
- What it did: it worked for 120 s. Only 32 got 200. The other 68 got 503 `unavailable`, and customers could still read those articles. A second run also had 68 fail. Smaller batches finish, but slowly: one takedown took 0.2 s, 8 took 4 s, 16 took 14 s, and 40 took 48 s. NOTES.md allows a takedown two minutes, but this is minutes of work where seconds would do.

**2. A search that has a slash can't be pinned as it's typed.**
- Input: with `cart` published, send `PUT /drafts/:id/pins/24%2F7%20support` with `{"articles":["cart"]}`.
- Right answer: 200, and a drafted pin for "24/7 support". Customers can search for that, a lead can protect it, and README.md's only limit on a search's text is 200 characters.
- What it did: 400 `odd_path`, or 404 `no_route` if the slash isn't encoded. Pinning "24 7 support" has the effect that was wanted, but neither the reply nor README.md says so.

### For the owner to decide

These are gaps that NOTES.md or README.md names. I saw each of them.
- **A protection keeps wrong advice up.** Taking down a protected answer gets 409 `blocked`, so an editor can't always act alone, as the ticket asks. It also happens to an article that no search expects. Publish a ("alpha", with the body "x y"), b ("beta", with no body) and c ("other", with the body "beta"), and protect a as the top result for "alpha beta". Taking c down is then refused. This is the open question in NOTES.md.
- **A stream of edits to the common searches holds a takedown off,** even if the edited search isn't protected. With the data of bug 1, I saved the unprotected search, unchanged, ten times a second. A takedown of 0.2 s ran for 120 s, and got 503.
- **Strangers can slow everyone's search.** With articles and synonyms made for the costliest search, 32 callers who weren't signed in took the server to 3.3 GB, and another customer's one-word search to 1.4 s. None failed. With the data of bug 1 and forgiving search on, 64 callers took it to 0.4 s.
- **A protected answer that's already too low can be taken down with no warning.** With the ticket's five articles, protect refunds as the top result for "refund", where it's second. Taking it down gets 200. That rule was settled for releases, where the preview at least shows `still_missing`. A takedown has no preview.

## 2027-01-08, at cdf4634

I looked where the review above didn't, and found one more bug. It loses no data, and gives no wrong ranking. The code hasn't changed, so the two bugs above are still open.

### What I tried

All of it ran against the built server, on four cores.
- Full memory, under limits of 512 MB to 3 GB, and a data file that can't grow. With that file, saves and a release got 507, a takedown went through, and a restart kept every save that had succeeded.
- Data files cut short, changed by a bit or missing, the folder replaced while in use, and a second server on it, directly and through a link.
- 150 releases of real English prose, each with one kind of change. In 11,000 moves, `/explain` agreed with the preview, the causes suited the change, and the words named were enough to account for each change of places that had no pin. A draft's `/search` matched customers' on every page after its release, and 4,500 suggestions matched a model.
- Text as it's pasted: curly quotes, ligatures, soft hyphens, trademarks and accents. Malformed JSON and queries, and paging by the longest names.
- Changing a password, signing out, guessing passwords, and staff names that look alike.
- One release sent 16 times at once, and 32 callers racing past the limits on drafts, changes and common searches.
- With 2,000 of the longest articles and 500 common searches: 48 previews at once (15 s, none failed), and a restart with 100 full drafts (5 s, 3.4 GB). Separately, a draft that breaks 24,000 pins.

### Bugs

**1. Once drafts have filled its memory, a restart locks all the staff out.**
- Input: start with `STET_MEMORY=1G`, which stands for a container of that size. Fill drafts with 200 articles each, of 20,000 bytes drawn from 20,000 words, until a save gets 507. That came in the 28th draft, of the 100 allowed. Stop the server with SIGTERM, and start it with the same limit. Then send `POST /login`, and with an earlier token, `DELETE /drafts/:id` for a full draft.
- Right answer: 200 and 204, as they get before the restart. Refusing more drafts is fair, and README.md says how much memory they take. But staff have to be able to sign in and make room, and an editor to take wrong advice down. `stet doc STORE.Limits` says that a reserve lets most removals and sign-ins through.
- What it did: every login got 503 `unavailable`, even the admin's. Every discard of a full draft got 507 `memory` or 500 `unsure`, and the draft stayed. Neither two minutes' wait nor another restart helped. Customers could still search, and an editor who was already signed in could take articles down, though in some runs the first one or two tries got 500.
- It happened in every run at 512 MB, 1 GB and 1.5 GB. At 2 GB and 3 GB it happened when the articles were saved eight at a time, but not at 2 GB when they were saved in turn.
- I found two ways out: restart with more memory, or use an earlier token to undo changes one by one. Logins worked again after 400 of those.

### For the owner to decide
- **When memory is full, a takedown can be refused for having an `Idempotency-Key`.** With the data of this bug, before the restart, one with that header got 507, and the same one without it got 200.
- **After a crash, a data file that's cut short can put an article back up.** I took one down, killed the server, and cut the last 100 bytes of data from `state.1`, as a bad copy might. The server started, logged that it had dropped an unfinished write, and served the article. It can't tell that from a crash during a write, so it isn't a bug. After a clean stop it refuses such a file. README.md says nothing about backups or moving the data.
