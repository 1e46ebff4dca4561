// The rule that every protected search keeps its answer, and the search for those that wouldn't.
import ./blockers { Blocker, Buried }
import ./collection { Collection }
import ./ranking { Hit, Ranking }
import ./rehearsal { Stage, Trial }
import ./state { CommonSearch, max_searches }
import ./words { Query }

// No release or takedown goes out unless this is true.
pub spec fn keeps_protected_answers(
  published: Collection,
  proposed: Collection,
  searches: [(Text, CommonSearch)],
) -> Bool {
  every (_, search) in searches {
    if search.is_protected { keeps_answer(published, proposed, search) }
  }
}

// If this is true, no search blocks a release or a takedown.
pub spec fn surely_keeps_protected_answers(
  published: Collection,
  proposed: Collection,
  searches: [(Text, CommonSearch)],
) -> Bool {
  every (_, search) in searches {
    if search.is_protected { surely_keeps_answer(published, proposed, search) }
  }
}

// If customers find the expected article in its top positions now, they still will.
spec fn keeps_answer(published: Collection, proposed: Collection, search: CommonSearch) -> Bool {
  if ranking.search(published, Query(search.query)) returns now {
    if ranking.search(proposed, Query(search.query)) returns later {
      has_answer(later.hits, search) or not has_answer(now.hits, search)
    }
  }
}

// `keeps_answer` is also true if a search panics, and this isn't.
spec fn surely_keeps_answer(
  published: Collection,
  proposed: Collection,
  search: CommonSearch,
) -> Bool {
  ranking.search(published, Query(search.query)) returns _
    and ranking.search(proposed, Query(search.query)) returns _
    and keeps_answer(published, proposed, search)
}

// What becomes of an expected article's place in its top positions.
pub type Outcome = kept | lost | gained | still_missing

pub spec fn Outcome.is_true_of(self, search: CommonSearch, before: [Hit], after: [Hit]) -> Bool {
  has_answer(before, search) == (self is :kept | :lost)
    and has_answer(after, search) == (self is :kept | :gained)
}

pub fn outcome_of(trial: Trial, search: CommonSearch) -> Outcome {
  claim result.is_true_of(search, trial.before.hits, trial.after.hits)

  match (is_answered(trial.before, search), is_answered(trial.after, search)) {
    (true, true) => :kept
    (true, false) => :lost
    (false, true) => :gained
    (false, false) => :still_missing
  }
}

spec fn has_answer(hits: [Hit], search: CommonSearch) -> Bool {
  any at, hit in hits { at < search.top and hit.article == search.expected }
}

fn is_answered(ranked: Ranking, search: CommonSearch) -> Bool {
  claim result == has_answer(ranked.hits, search)

  ranked.position(search.expected) is some(position) and position <= search.top
}

pub fn blocker_in(trial: Trial, id: Str, search: CommonSearch) -> Blocker? {
  claim (result is not none)
    == (search.is_protected
      and has_answer(trial.before.hits, search)
      and not has_answer(trial.after.hits, search))

  CommonSearch { query, expected, top, is_protected } = search
  if not is_protected or outcome_of(trial, search) is not :lost { return none }
  (from, to) = (trial.before.position(expected), trial.after.position(expected))
  :buried(Buried { search: id, query, expected, top, from, to })
}

fn blocker_on(stage: Stage, id: Str, search: CommonSearch) -> Blocker? {
  blocker_in(stage.trial(search.query), id, search)
}

// The blockers that these searches give, in their order.
pub spec fn buried_on(stage: Stage, searches: [(Text, CommonSearch)]) -> [Blocker] {
  (id, search) = searches.last() else return []
  earlier = buried_on(stage, searches[..searches.size - 1])
  if blocker_on(stage, id, search) is some(blocker) { earlier + [blocker] } else { earlier }
}

pub fn buried_searches(
  published: Collection,
  proposed: Collection,
  searches: [(Text, CommonSearch)],
) -> List<Blocker> {
  claim if result.is_empty() { keeps_protected_answers(published, proposed, searches) }
  claim if surely_keeps_protected_answers(published, proposed, searches) { result.is_empty() }
  claim result == buried_on(Stage.for_list(published, proposed, searches), searches)

  stage = Stage.for_list(published, proposed, searches)
  var found = List<Blocker>()
  for at, (id, search) in searches {
    invariant if found.is_empty() { keeps_protected_answers(published, proposed, searches[..at]) }
    invariant if surely_keeps_protected_answers(published, proposed, searches) { found.is_empty() }
    invariant found == buried_on(stage, searches[..at])

    if blocker_on(stage, id, search) is some(blocker) { found.push(blocker) }
  }

  found
}

// How many searches are indexed at once. Fewer take less memory, but more time.
pub type BatchSize = Int where 1 <= it <= max_searches

pub fn buried_in_batches(
  published: Collection,
  proposed: Collection,
  searches: [(Text, CommonSearch)],
  batch_size: BatchSize,
) -> List<Blocker> {
  claim if result.is_empty() { keeps_protected_answers(published, proposed, searches) }
  claim if surely_keeps_protected_answers(published, proposed, searches) { result.is_empty() }
  decreases searches.size

  if searches.size <= batch_size { return buried_searches(published, proposed, searches) }
  first = buried_searches(published, proposed, searches[..batch_size])

  // allow(deep-input): there are at most 500 common searches
  first + buried_in_batches(published, proposed, searches[batch_size..], batch_size)
}
