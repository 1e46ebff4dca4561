import ./changes { Change }
import ./collection { Article }
import ./state { CommonSearch, Draft, Drafted }

// Each title is that of an article to draft, whose id is the same in lower case.
fn approve_draft(edit state: State, titles: [Str]) -> Approval {
  state.drafts.put("d", Draft { name: "Spring" })
  for title in titles {
    change = Change.put_article(title.lower_ascii(), Frozen.of(Article(title, "")))
    state.changes.put(change.target().key_in("d"), Drafted { change, based_on: 0 })
  }

  stamp = state.stamp("d") else panic("the draft is missing")
  :approved(approval) = judge_release(state, stamp) else panic("the draft is refused")
  approval
}

fn release(edit state: State, titles: [Str]) {
  approval = approve_draft(edit state, titles)
  expect state.release_draft(approval, "Ed", Moment.epoch()) is not none
}

fn state_with(titles: [Str]) -> State {
  var state = State()
  release(edit state, titles)
  state
}

fn protected_search(query: Str, expected: Str) -> CommonSearch {
  CommonSearch { query, expected, top: 1, is_protected: true }
}

fn add_search(edit state: State) {
  state.searches.put("s", protected_search("tax", "tax"))
  state.searches_revision += 1
}

test "an article isn't cleared if it's unpublished, or a protected answer" {
  var unpublished = state_with([]), published = state_with(["Tax"])
  add_search(edit unpublished)
  add_search(edit published)
  expect judge_takedown(unpublished, "tax") is :not_published
  expect judge_takedown(published, "tax") is :blocked([:buried(_)])
}

test "a takedown gets the same blockers however many searches are indexed at once" {
  var state = state_with(["Fees"])
  for n in 0..5 {
    state.searches.put("s{n}", protected_search(each("fees", "tax"), "fees"))
  }

  for batch_size in 1..=5 {
    expect judge_takedown(state, "fees", batch_size) == judge_takedown(state, "fees")
  }
}

test "an approval is no use once a search has been added" {
  var state = State()
  approval = approve_draft(edit state, [])
  add_search(edit state)
  expect state.release_draft(approval, "Ed", Moment.epoch()) is none and state.last_release == 0
}

test "a clearance is no use once a search has been added, or there's been a release" {
  var state = state_with(["Fees"])
  :cleared(clearance) = judge_takedown(state, "fees") else panic("it's refused")
  if each(true, false) { add_search(edit state) } else { release(edit state, []) }
  expect state.take_down(clearance, "Ed", Moment.epoch()) is none
  expect state.published.articles.has("fees")
}
