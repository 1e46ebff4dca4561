import ./changes { Change }
import ./collection { Article }
import ./state { CommonSearch, Draft, Drafted }

// Each title is that of a published article, whose id is the same in lower case.
fn state_with(titles: [Str]) -> State {
  var state = State()
  state.drafts.put("d", Draft { name: "Spring" })
  for title in titles {
    change = Change.put_article(title.lower_ascii(), Frozen.of(Article(title, "")))
    state.changes.put(change.target().key_in("d"), Drafted { change, based_on: 0 })
  }

  stamp = state.stamp("d") else panic("the draft is missing")
  :approved(approval) = judge_release(state, stamp) else panic("the draft is refused")
  expect state.publish(approval, "Ed", Moment.epoch()) is not none
  state
}

fn protected_search(query: Str, expected: Str) -> CommonSearch {
  CommonSearch { query, expected, top: 1, is_protected: true }
}

test "an article isn't cleared if it's unpublished, or a protected answer" {
  var unpublished = state_with([]), published = state_with(["Tax"])
  unpublished.searches.put("s", protected_search("tax", "tax"))
  published.searches.put("s", protected_search("tax", "tax"))
  expect judge_takedown(unpublished, "tax") is :not_published
  expect judge_takedown(published, "tax") is :blocked([:buried(_)])
}

test "a takedown gets the same blockers however many searches are indexed at once" {
  var state = state_with(["Fees"])
  for n in 0..5 {
    state.searches.put("s{n}", protected_search(each("fees", "tax"), "fees"))
  }

  for batch_size in 1..=5 {
    expect judge_takedown(state, "fees", batch_size) == judge_takedown(state, "fees")
  }
}
