// The routes that show staff what a draft would do.
import error
import json { Json }
import server/http { Request, SignedIn }
import server/verbs { Verbs }
import ./access
import ./blockers { Blocker, draft_blockers }
import ./collection { ArticleId, Collection }
import ./moves { explains_all, Move, moves_between }
import ./protection { blocker_in, buried_on, Outcome, outcome_of }
import ./ranking { Hit, Ranking }
import ./rehearsal { Stage, Trial }
import ./results { Results, Wanted }
import ./searches { ShownSearch }
import ./state { CommonSearch, database, Stamp, State }
import ./verdicts { judge_release }
import ./words { Query, QueryText }

pub fn add_routes(edit router: http.Router<Text>) {
  router.read("GET /drafts/:id/search", search)
  router.with(long_rehearsal, group => group.read("GET /drafts/:id/preview", preview))

  // With forms on, one search's index can take 180 MB, and this route holds two for each side.
  router.with(http.Options { memory: 1 << 30 }, group => {
    group.read("GET /drafts/:id/explain", explain)
  })
}

// For a route that ranks every common search. Its two indexes have an entry for each word of each
// article that some search looks for, which at the limits takes about 1 GB (test/costliest.py).
pub const rehearsal_resources = http.Options { cpu: 60s, memory: 2 << 30 }

// For a preview or a release.
pub const long_rehearsal = http.Options { ..rehearsal_resources, time_limit: 120s }

// Replies with just what GET /search would if the draft were released now.
fn search(caller: SignedIn<Text>, request: Request, id: Str, wanted: Wanted) -> Results {
  database.read(request, state => {
    access.permit_reading(state, caller)
    if not state.drafts.has(id) { fail error.not_found() }
    results.search(state.proposed(id), wanted)
  })
}

// `article` is one to explain even if it's on neither first page.
data Question is http.Query { q: QueryText, article: ArticleId? = none }
data Explanation is Json { before: List<Text>, after: List<Text>, moves: List<Move> }

// Explains any search, whether or not it's on the list.
fn explain(caller: SignedIn<Text>, request: Request, id: Str, question: Question) -> Explanation {
  database.read(request, state => {
    access.permit_reading(state, caller)
    if not state.drafts.has(id) { fail error.not_found() }
    proposed = state.proposed(id)
    stage = Stage(state.published, proposed, [question.q])
    Trial { before, after } = stage.trial(question.q)
    Explanation {
      before: before.first_page(),
      after: after.first_page(),
      moves: moves_between(before, after, question.article),
    }
  })
}

// `from` and `to` are the expected article's positions, and `before` and `after` are first pages.
data SearchReport {
  search: ShownSearch,
  outcome: Outcome,
  from: Int?,
  to: Int?,
  before: List<Text>,
  after: List<Text>,
  moves: List<Move>,
}

SearchReport is Json { writes_null = true }

spec fn SearchReport.is_true_of(
  self,
  row: (Text, CommonSearch),
  published: Collection,
  proposed: Collection,
) -> Bool {
  (id, common) = row
  if ranking.search(published, Query(common.query)) returns now {
    if ranking.search(proposed, Query(common.query)) returns later {
      @compares(id, common, now, later)
    }
  }
}

spec fn SearchReport.compares(
  self,
  id: Str,
  common: CommonSearch,
  now: Ranking,
  later: Ranking,
) -> Bool {
  @search == searches.shown(id, common)
    and @outcome.is_true_of(common, now.hits, later.hits)
    and @from == now.position(common.expected)
    and @to == later.position(common.expected)
    and is_first_page(@before, now.hits)
    and is_first_page(@after, later.hits)
    and explains_all(@moves, now, later, common.expected)
}

fn SearchReport.new(id: Str, common: CommonSearch, trial: Trial) -> SearchReport {
  claim result.compares(id, common, trial.before, trial.after)

  SearchReport {
    search: searches.shown(id, common),
    outcome: outcome_of(trial, common),
    from: trial.before.position(common.expected),
    to: trial.after.position(common.expected),
    before: trial.before.first_page(),
    after: trial.after.first_page(),
    moves: moves_between(trial.before, trial.after, common.expected),
  }
}

spec fn is_first_page(page: [Text], hits: [Hit]) -> Bool {
  page.size == min(hits.size, 10) and every at, article in page { article == hits[at].article }
}

data Preview is Json {
  stamp: Stamp,
  can_release: Bool,
  blockers: List<Blocker>,
  searches: List<SearchReport>,
}

fn preview(caller: SignedIn<Text>, request: Request, id: Str) -> Preview {
  database.read(request, state => {
    access.permit_reading(state, caller)
    preview_of(state, error.found(state.stamp(id)))
  })
}

fn preview_of(state: State, stamp: Stamp) -> Preview {
  // The release of this stamp gets the answer that the preview gave, with the very same blockers.
  claim result.stamp == stamp
  claim if state.stamp(stamp.draft) == some(stamp) and judge_release(state, stamp) returns verdict {
    match verdict {
      :approved(_) => result.can_release and result.blockers.is_empty()
      :blocked(blockers) => not result.can_release and result.blockers == blockers
      :stale | :no_such_draft => false
    }
  }

  // Every common search is reported, from the results that customers get before and after.
  claim result.searches.size == state.searches.entries().size
  claim every at, report in result.searches {
    report.is_true_of(state.searches.entries()[at], state.published, state.proposed(stamp.draft))
  }

  proposed = state.proposed(stamp.draft)
  var blockers = draft_blockers(state, stamp.draft, proposed)
  spec others = blockers
  var reports = List<SearchReport>()
  listed = state.searches.all().to_list()
  stage = Stage.for_list(state.published, proposed, listed)
  for at, (id, common) in listed {
    invariant blockers == others + buried_on(stage, listed[..at])
    invariant reports.size == at
    invariant every i, report in reports { report.is_true_of(listed[i], state.published, proposed) }

    trial = stage.trial(common.query)
    if blocker_in(trial, id, common) is some(blocker) { blockers.push(blocker) }
    reports.push(SearchReport(id, common, trial))
  }

  Preview { stamp, can_release: blockers.is_empty(), blockers, searches: reports }
}
