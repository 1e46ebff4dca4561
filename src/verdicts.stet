// Decides whether a release or a takedown may go out.
import ./blockers { Blocker, draft_blockers, is_sound }
import ./collection { ArticleId, Collection }
import ./protection {
  BatchSize, buried_in_batches, buried_on, buried_searches, keeps_protected_answers,
  surely_keeps_protected_answers,
}
import ./rehearsal { Stage }
import ./state { max_searches, Stamp, State }

// Only `judge_release` makes one of these, and no draft is published without one.
pub type Approval { pub readonly stamp: Stamp }

pub type ReleaseVerdict = approved(Approval) | blocked(List<Blocker>) | stale | no_such_draft

// This may take seconds, which is too long for a change. So it runs in a read, and
// `State.release_draft` then checks that the stamp is still current.
pub fn judge_release(state: State, stamp: Stamp) -> ReleaseVerdict {
  claim if result is :approved(approval) {
    approval.stamp == stamp and state.stamp(stamp.draft) == some(stamp)
  }

  claim if result is :approved(_) {
    keeps_protected_answers(state.published, state.proposed(stamp.draft), state.searches.entries())
  }

  claim if result is :approved(_) { is_sound(state, stamp.draft, state.proposed(stamp.draft)) }

  // Nothing else stops a release: a safe draft with a current stamp is approved.
  claim if state.stamp(stamp.draft) == some(stamp)
      and is_safe(state, stamp.draft, state.proposed(stamp.draft)) {
    result is :approved(_)
  }

  // `preview_of` is proved to list the same.
  claim if state.stamp(stamp.draft) == some(stamp) {
    spec collection = state.proposed(stamp.draft)
    spec listed = state.searches.entries()
    spec all = draft_blockers(state, stamp.draft, collection)
      + buried_on(Stage.for_list(state.published, collection, listed), listed)
    if all.size == 0 { result is :approved(_) } else { result is :blocked(given) and given == all }
  }

  current = state.stamp(stamp.draft) else return :no_such_draft
  if current != stamp { return :stale }

  proposed = state.proposed(stamp.draft)
  blockers = draft_blockers(state, stamp.draft, proposed)
    + buried_searches(state.published, proposed, state.searches.all().to_list())
  if blockers.is_empty() { :approved(Approval { stamp }) } else { :blocked(blockers) }
}

spec fn is_safe(state: State, draft: Str, proposed: Collection) -> Bool {
  is_sound(state, draft, proposed)
    and surely_keeps_protected_answers(state.published, proposed, state.searches.entries())
}

// Only `judge_takedown` makes one of these, and no article is taken down without one. Its numbers
// name the versions that were judged, as a stamp's do.
pub type Clearance {
  pub readonly article: ArticleId,
  pub readonly last_release: Int,
  pub readonly searches_revision: Int,
}

pub type TakedownVerdict = cleared(Clearance) | blocked(List<Blocker>) | not_published

// A takedown can bury another article too, since it changes words' weights and corrections. So
// every protected search is ranked, in a read as for `judge_release`.
pub fn judge_takedown(
  state: State,
  article: ArticleId,
  batch_size: BatchSize = max_searches,
) -> TakedownVerdict {
  claim (result is :not_published) == (state.published.articles.row(article) is none)
  claim if result is :cleared(clearance) {
    clearance.article == article
      and clearance.last_release == state.last_release
      and clearance.searches_revision == state.searches_revision
  }

  claim if result is :cleared(_) {
    keeps_protected_answers(state.published, state.without(article), state.searches.entries())
  }

  // Nothing else stops a takedown.
  claim if result is :blocked(_) {
    spec listed = state.searches.entries()
    not surely_keeps_protected_answers(state.published, state.without(article), listed)
  }

  if not state.published.articles.has(article) { return :not_published }

  protected = state.searches.all().to_list().filter(((_, search)) => search.is_protected)
  blockers = buried_in_batches(state.published, state.without(article), protected, batch_size)
  if not blockers.is_empty() { return :blocked(blockers) }
  :cleared(Clearance {
    article,
    last_release: state.last_release,
    searches_revision: state.searches_revision,
  })
}
