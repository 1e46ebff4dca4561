// Runs the common searches against a draft, and decides whether it may be released.
import json { Json }
import ./collection { Collection }
import ./ranking { Ranking }
import ./state { CommonSearch, Stamp, State }
import ./words { Query }

// One search's results, in the published collection and in a proposed one.
pub data Trial { before: Ranking, after: Ranking }

pub fn Trial.new(published: Collection, proposed: Collection, text: Str) -> Trial {
  query = Query(text)
  Trial { before: ranking.rank(published, query), after: ranking.rank(proposed, query) }
}

// What becomes of an expected article's place in its top positions.
pub type Outcome = kept | lost | gained | still_missing

pub fn Trial.outcome(self, search: CommonSearch) -> Outcome {
  match (is_answered(@before, search), is_answered(@after, search)) {
    (true, true) => :kept
    (true, false) => :lost
    (false, true) => :gained
    (false, false) => :still_missing
  }
}

fn is_answered(ranked: Ranking, search: CommonSearch) -> Bool {
  ranked.position(search.expected) is some(position) and position <= search.top
}

// A reason to refuse a release.
pub type Blocker = buried(Buried)
pub Blocker is Json { tag = :member("problem") }

pub data Buried { search: Text, query: Text, expected: Text, top: Int, from: Int?, to: Int? }
Buried is Json { writes_null = true }

pub fn Trial.blocker(self, id: Str, search: CommonSearch) -> Blocker? {
  CommonSearch { query, expected, top, is_protected } = search
  if not is_protected or @outcome(search) is not :lost { return none }
  (from, to) = (@before.position(expected), @after.position(expected))
  :buried(Buried { search: id, query, expected, top, from, to })
}

// Only `judge` makes one of these, and nothing is published without one.
pub type Approval { pub readonly stamp: Stamp }

pub type Verdict = approved(Approval) | blocked(List<Blocker>) | stale | no_such_draft

// This may take seconds, which is too long for a change. So it runs in a read, and `State.publish`
// then checks that the stamp is still current.
pub fn judge(state: State, stamp: Stamp) -> Verdict {
  current = state.stamp(stamp.draft) else return :no_such_draft
  if current != stamp { return :stale }

  proposed = state.proposed(stamp.draft)
  blockers = state.searches.all().to_list().filter_map(((id, search)) => {
    if not search.is_protected { return none }
    Trial(state.published, proposed, search.query).blocker(id, search)
  })

  if blockers.is_empty() { :approved(Approval { stamp }) } else { :blocked(blockers) }
}
