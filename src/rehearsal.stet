// Runs the common searches against a draft or a takedown, and decides whether it may go out.
import json { Json }
import ./changes { Kind }
import ./collection { ArticleId, Collection }
import ./ranking { Hit, Ranking, Searcher }
import ./state { CommonSearch, max_articles, max_searches, Stamp, State }
import ./words { Query }

// One search's results, in the published collection and in a proposed one.
pub data Trial { before: Ranking, after: Ranking }

// Both collections, indexed once for all the searches that will be tried.
pub data Stage { published: Searcher, proposed: Searcher }

pub fn Stage.new(published: Collection, proposed: Collection, searches: [Str]) -> Stage {
  claim identical(result.published.index.collection, published)
    and identical(result.proposed.index.collection, proposed)

  queries = searches.map(text => Query(text))
  Stage { published: Searcher(published, queries), proposed: Searcher(proposed, queries) }
}

pub fn Stage.for_list(
  published: Collection,
  proposed: Collection,
  searches: [(Text, CommonSearch)],
) -> Stage {
  Stage(published, proposed, searches.map(((_, search)) => search.query[..]))
}

pub fn Stage.trial(self, text: Str) -> Trial {
  // Both sides are just what a customer would get, ties included.
  claim if ranking.search(@published.index.collection, Query(text)) returns found {
    identical(result.before, found)
  }

  claim if ranking.search(@proposed.index.collection, Query(text)) returns found {
    identical(result.after, found)
  }

  query = Query(text)
  Trial { before: @published.search(query), after: @proposed.search(query) }
}

// What becomes of an expected article's place in its top positions.
pub type Outcome = kept | lost | gained | still_missing

pub spec fn Outcome.is_true_of(self, search: CommonSearch, before: [Hit], after: [Hit]) -> Bool {
  has_answer(before, search) == (self is :kept | :lost)
    and has_answer(after, search) == (self is :kept | :gained)
}

pub fn Trial.outcome(self, search: CommonSearch) -> Outcome {
  claim result.is_true_of(search, @before.hits, @after.hits)

  match (is_answered(@before, search), is_answered(@after, search)) {
    (true, true) => :kept
    (true, false) => :lost
    (false, true) => :gained
    (false, false) => :still_missing
  }
}

spec fn has_answer(hits: [Hit], search: CommonSearch) -> Bool {
  any at, hit in hits { at < search.top and hit.article == search.expected }
}

fn is_answered(ranked: Ranking, search: CommonSearch) -> Bool {
  claim result == has_answer(ranked.hits, search)

  ranked.position(search.expected) is some(position) and position <= search.top
}

// A reason to refuse a release.
pub type Blocker =
  | buried(Buried)
  | conflict(Conflict)     // The draft would overwrite a release that came after it was started.
  | broken_pin(BrokenPin)  // The pinned article wouldn't exist.
  | too_many_articles

pub Blocker is Json { tag = :member("problem") }

pub data Buried { search: Text, query: Text, expected: Text, top: Int, from: Int?, to: Int? }
Buried is Json { writes_null = true }

pub data Conflict { kind: Kind, name: Text, release: Int }
pub data BrokenPin { query: Text, article: Text }

pub fn Trial.blocker(self, id: Str, search: CommonSearch) -> Blocker? {
  claim (result is not none)
    == (search.is_protected
      and has_answer(@before.hits, search)
      and not has_answer(@after.hits, search))

  CommonSearch { query, expected, top, is_protected } = search
  if not is_protected or @outcome(search) is not :lost { return none }
  (from, to) = (@before.position(expected), @after.position(expected))
  :buried(Buried { search: id, query, expected, top, from, to })
}

fn Stage.blocker(self, id: Str, search: CommonSearch) -> Blocker? {
  @trial(search.query).blocker(id, search)
}

// The blockers that these searches give, in their order.
pub spec fn Stage.buried(self, searches: [(Text, CommonSearch)]) -> [Blocker] {
  (id, search) = searches.last() else return []
  earlier = @buried(searches[..searches.size - 1])
  if @blocker(id, search) is some(blocker) { earlier + [blocker] } else { earlier }
}

spec fn has_no_conflict(state: State, draft: Str) -> Bool {
  every key: (Text, Text, Text) {
    if key.0 == draft and state.changes.row(key) is some(drafted) {
      state.last_release_of(drafted.change.target()) <= drafted.based_on
    }
  }
}

spec fn has_every_pin(collection: Collection) -> Bool {
  every (_, articles) in collection.pins.entries() {
    every article in articles { collection.articles.row(article) is not none }
  }
}

spec fn is_sound(state: State, draft: Str, proposed: Collection) -> Bool {
  has_no_conflict(state, draft) and has_every_pin(proposed) and proposed.articles.size() <= 2_000
}

// The blockers that don't come from a search.
pub fn draft_blockers(state: State, draft: Str, proposed: Collection) -> List<Blocker> {
  claim result.is_empty() == is_sound(state, draft, proposed)

  var blockers = conflicts_in(state, draft) + broken_pins_in(proposed)
  if proposed.articles.size() > max_articles { blockers.push(:too_many_articles) }
  blockers
}

fn conflicts_in(state: State, draft: Str) -> List<Blocker> {
  claim result.is_empty() == has_no_conflict(state, draft)

  rows = state.changes.all().under(draft).values()
  prove every drafted in rows {
    any key: (Text, Text, Text) {
      key.0 == draft and identical(state.changes.row(key), some(drafted))
    }
  }

  prove if has_no_conflict(state, draft) {
    every drafted in rows {
      state.last_release_of(drafted.change.target()) <= drafted.based_on
    }
  }

  rows.filter_map(drafted => {
    target = drafted.change.target()
    release = state.last_release_of(target)
    if release <= drafted.based_on { return none }
    Blocker.conflict(Conflict { kind: target.kind, name: target.name, release })
  })
}

fn broken_pins_in(proposed: Collection) -> List<Blocker> {
  claim result.is_empty() == has_every_pin(proposed)

  proposed.pins.all().to_list().flat_map(((query, articles)) => {
    missing = articles.filter(article => not proposed.articles.has(article))
    missing.map(article => Blocker.broken_pin(BrokenPin { query, article }))
  })
}

// Only `judge` makes one of these, and no draft is published without one.
pub type Approval { pub readonly stamp: Stamp }

pub type Verdict = approved(Approval) | blocked(List<Blocker>) | stale | no_such_draft

// This may take seconds, which is too long for a change. So it runs in a read, and `State.publish`
// then checks that the stamp is still current.
pub fn judge(state: State, stamp: Stamp) -> Verdict {
  claim if result is :approved(approval) {
    approval.stamp == stamp and state.stamp(stamp.draft) == some(stamp)
  }

  claim if result is :approved(_) {
    every (_, search) in state.searches.entries() {
      if search.is_protected {
        keeps_answer(state.published, state.proposed(stamp.draft), search)
      }
    }
  }

  claim if result is :approved(_) { is_sound(state, stamp.draft, state.proposed(stamp.draft)) }

  // Nothing else stops a release: a safe draft with a current stamp is approved.
  claim if state.stamp(stamp.draft) == some(stamp)
      and is_safe(state, stamp.draft, state.proposed(stamp.draft)) {
    result is :approved(_)
  }

  // `preview_of` is proved to list the same.
  claim if state.stamp(stamp.draft) == some(stamp) {
    spec collection = state.proposed(stamp.draft)
    spec all = draft_blockers(state, stamp.draft, collection)
      + Stage.for_list(state.published, collection, state.searches.entries())
        .buried(state.searches.entries())
    if all.size == 0 { result is :approved(_) } else { result is :blocked(given) and given == all }
  }

  current = state.stamp(stamp.draft) else return :no_such_draft
  if current != stamp { return :stale }

  proposed = state.proposed(stamp.draft)
  blockers = draft_blockers(state, stamp.draft, proposed)
    + buried_searches(state.published, proposed, state.searches.all().to_list())
  if blockers.is_empty() { :approved(Approval { stamp }) } else { :blocked(blockers) }
}

// Only `judge_takedown` makes one of these, and no article is taken down without one. Its numbers
// name the versions that were judged, as a stamp's do.
pub type Clearance {
  pub readonly article: ArticleId,
  pub readonly last_release: Int,
  pub readonly searches_revision: Int,
}

pub type TakedownVerdict = cleared(Clearance) | blocked(List<Blocker>) | not_published

// How many searches are indexed at once. Fewer take less memory, but more time.
pub type BatchSize = Int where 1 <= it <= max_searches

// A takedown can bury another article too, since it changes words' weights and corrections. So
// every protected search is ranked, in a read as for `judge`.
pub fn judge_takedown(
  state: State,
  article: ArticleId,
  batch_size: BatchSize = max_searches,
) -> TakedownVerdict {
  claim (result is :not_published) == (state.published.articles.row(article) is none)
  claim if result is :cleared(clearance) {
    clearance.article == article
      and clearance.last_release == state.last_release
      and clearance.searches_revision == state.searches_revision
  }

  claim if result is :cleared(_) {
    every (_, search) in state.searches.entries() {
      if search.is_protected {
        keeps_answer(state.published, state.without(article), search)
      }
    }
  }

  // Nothing else stops a takedown.
  claim if result is :blocked(_) {
    any (_, search) in state.searches.entries() {
      search.is_protected
        and not surely_keeps_answer(state.published, state.without(article), search)
    }
  }

  if not state.published.articles.has(article) { return :not_published }

  protected = state.searches.all().to_list().filter(((_, search)) => search.is_protected)
  blockers = buried_in_batches(state.published, state.without(article), protected, batch_size)
  if not blockers.is_empty() { return :blocked(blockers) }
  :cleared(Clearance {
    article,
    last_release: state.last_release,
    searches_revision: state.searches_revision,
  })
}

spec fn is_safe(state: State, draft: Str, proposed: Collection) -> Bool {
  is_sound(state, draft, proposed) and every (_, search) in state.searches.entries() {
    if search.is_protected { surely_keeps_answer(state.published, proposed, search) }
  }
}

// `keeps_answer` is also true if a search panics, and this isn't.
spec fn surely_keeps_answer(
  published: Collection,
  proposed: Collection,
  search: CommonSearch,
) -> Bool {
  ranking.search(published, Query(search.query)) returns _
    and ranking.search(proposed, Query(search.query)) returns _
    and keeps_answer(published, proposed, search)
}

// If customers find the expected article in its top positions now, they still will.
spec fn keeps_answer(published: Collection, proposed: Collection, search: CommonSearch) -> Bool {
  if ranking.search(published, Query(search.query)) returns now {
    if ranking.search(proposed, Query(search.query)) returns later {
      has_answer(later.hits, search) or not has_answer(now.hits, search)
    }
  }
}

fn buried_in_batches(
  published: Collection,
  proposed: Collection,
  searches: [(Text, CommonSearch)],
  batch_size: BatchSize,
) -> List<Blocker> {
  claim if result.is_empty() {
    every (_, search) in searches {
      if search.is_protected { keeps_answer(published, proposed, search) }
    }
  }

  claim result.is_empty() or any (_, search) in searches {
    search.is_protected and not surely_keeps_answer(published, proposed, search)
  }

  decreases searches.size

  if searches.size <= batch_size { return buried_searches(published, proposed, searches) }
  first = buried_searches(published, proposed, searches[..batch_size])

  // allow(deep-input): there are at most 500 common searches
  first + buried_in_batches(published, proposed, searches[batch_size..], batch_size)
}

fn buried_searches(
  published: Collection,
  proposed: Collection,
  searches: [(Text, CommonSearch)],
) -> List<Blocker> {
  claim if result.is_empty() {
    every (_, search) in searches {
      if search.is_protected { keeps_answer(published, proposed, search) }
    }
  }

  claim result.is_empty() or any (_, search) in searches {
    search.is_protected and not surely_keeps_answer(published, proposed, search)
  }

  claim result == Stage.for_list(published, proposed, searches).buried(searches)

  stage = Stage.for_list(published, proposed, searches)
  var blockers = List<Blocker>()
  for at, (id, search) in searches {
    invariant if blockers.is_empty() {
      every (_, done) in searches[..at] {
        if done.is_protected { keeps_answer(published, proposed, done) }
      }
    }

    invariant blockers.is_empty() or any (_, done) in searches {
      done.is_protected and not surely_keeps_answer(published, proposed, done)
    }

    invariant blockers == stage.buried(searches[..at])

    if stage.blocker(id, search) is some(blocker) { blockers.push(blocker) }
  }

  blockers
}
