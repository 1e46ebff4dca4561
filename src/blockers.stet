// What can stop a release or a takedown. protection.stet finds the answers that would be buried,
// and this finds the rest.
import json { Json }
import ./changes { ChangeKey, draft_id, Kind }
import ./collection { Collection }
import ./state { max_articles, State }

// A release can be refused for any of these, and a takedown only for the first.
pub type Blocker =
  | buried(Buried)         // A protected search would lose its answer.
  | conflict(Conflict)     // The draft would overwrite a release that came after it was started.
  | broken_pin(BrokenPin)  // The pinned article wouldn't exist.
  | too_many_articles

pub Blocker is Json { tag = :member("problem") }

pub data Buried { search: Text, query: Text, expected: Text, top: Int, from: Int?, to: Int? }
Buried is Json { writes_null = true }

pub data Conflict { kind: Kind, name: Text, release: Int }
pub data BrokenPin { query: Text, article: Text }

spec fn has_no_conflict(state: State, draft: Str) -> Bool {
  every key: ChangeKey {
    if draft_id(key) == draft and state.changes.row(key) is some(drafted) {
      state.last_release_of(drafted.change.target()) <= drafted.based_on
    }
  }
}

spec fn has_every_pin(collection: Collection) -> Bool {
  every (_, articles) in collection.pins.entries() {
    every article in articles { collection.articles.row(article) is not none }
  }
}

pub spec fn is_sound(state: State, draft: Str, proposed: Collection) -> Bool {
  has_no_conflict(state, draft) and has_every_pin(proposed) and proposed.articles.size() <= 2_000
}

// The blockers that don't come from a search.
pub fn draft_blockers(state: State, draft: Str, proposed: Collection) -> List<Blocker> {
  claim result.is_empty() == is_sound(state, draft, proposed)

  var blockers = conflicts_in(state, draft) + broken_pins_in(proposed)
  if proposed.articles.size() > max_articles { blockers.push(:too_many_articles) }
  blockers
}

fn conflicts_in(state: State, draft: Str) -> List<Blocker> {
  claim result.is_empty() == has_no_conflict(state, draft)

  rows = state.changes.all().under(draft).values()
  prove every drafted in rows {
    any key: ChangeKey {
      draft_id(key) == draft and identical(state.changes.row(key), some(drafted))
    }
  }

  prove if has_no_conflict(state, draft) {
    every drafted in rows {
      state.last_release_of(drafted.change.target()) <= drafted.based_on
    }
  }

  rows.filter_map(drafted => {
    target = drafted.change.target()
    release = state.last_release_of(target)
    if release <= drafted.based_on { return none }
    Blocker.conflict(Conflict { kind: target.kind, name: target.name, release })
  })
}

fn broken_pins_in(proposed: Collection) -> List<Blocker> {
  claim result.is_empty() == has_every_pin(proposed)

  proposed.pins.all().to_list().flat_map(((query, articles)) => {
    missing = articles.filter(article => not proposed.articles.has(article))
    missing.map(article => Blocker.broken_pin(BrokenPin { query, article }))
  })
}
