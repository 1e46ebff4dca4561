import tasks
import server/scenarios { anonymous }
import ./changes { Change }
import ./collection { Article }
import ./scenes {
  common_search, draft_of, found, hire_ann, new_draft, pin, protect, publish, put_pins,
  put_synonyms, stamp_of, try_release, with_server,
}
import ./state { Draft, Drafted }

with scenarios

test "a release that buries a protected answer is refused, until the draft pins it" {
  with_server(() => {
    ann = hire_ann()
    publish(ann, [("policy", "Our policy", "Ask for a refund")])
    _ = protect(ann, "refund", "policy", 1)
    draft = draft_of(ann, [("gifts", "Refund a gift", "")])

    preview = ann.get("{draft}/preview")
    expect preview.json_at("can_release") == "false"
    expect preview.text_at("searches.0.outcome") == "lost"
    expect preview.json_at("searches.0.before") == `["policy"]`
    expect preview.json_at("searches.0.after") == `["gifts","policy"]`
    expect preview.contains(`"query":"refund","expected":"policy","top":1,"from":1,"to":2}`)

    refusal = try_release(ann, draft)
    expect refusal.status() == 409 and refusal.json_at("blockers") == preview.json_at("blockers")
    expect found("refund") == "policy"

    pin(ann, draft, "refund", ["policy"])
    expect try_release(ann, draft).status() == 201 and found("refund") == "policy gifts"
  })
}

test "an answer may fall to its last allowed position, even by a tie, and no further" {
  with_server(() => {
    ann = hire_ann()
    publish(ann, [("m", "Tax", "")])
    _ = protect(ann, "tax", "m", 2)
    publish(ann, [("a", "Tax", ""), ("z", "Tax", "")])
    expect try_release(ann, draft_of(ann, [("b", "Tax", "")])).int_at("blockers.0.to") == 3
  })
}

test "an answer that has to be on the first page may tie its way to 10th, but not to 11th" {
  with_server(() => {
    ann = hire_ann()
    publish(ann, [("m", "Tax", ""), ("z", "Tax", "")])
    _ = protect(ann, "tax", "m", 10)
    publish(ann, "a b c d e f g h i".words().map(id => (id, "Tax", "")))
    expect try_release(ann, draft_of(ann, [("j", "Tax", "")]))
      .contains(`"top":10,"from":10,"to":11`)
    expect found("tax") == "a b c d e f g h i m"
  })
}

test "a removal, a rewording, a synonym or a pin can bury an answer too" {
  with_server(() => {
    ann = hire_ann()
    publish(ann, [("answer", "Help", "tax " + "x ".repeat(900)), ("other", "VAT", "")])
    _ = protect(ann, "tax", "answer", 1)
    draft = new_draft(ann)
    _ = match each(0..4) {
      0 => ann.delete("{draft}/articles/answer")
      1 => scenes.put_article(ann, draft, "answer", "Help")
      2 => put_synonyms(ann, draft, "tax", ["vat"])
      else => put_pins(ann, draft, "TAX", ["other"])
    }

    expect try_release(ann, draft).text_at("blockers.0.problem") == "buried"
  })
}

test "only a protected search that loses its answer blocks" {
  with_server(() => {
    ann = hire_ann()
    publish(ann, [("m", "Tax", "")])
    _ = ann.post("/searches", common_search("tax", "m", 1, is_protected: false))
    for (expected, top) in [("m", 2), ("a", 1), ("unwritten", 10)] {
      _ = protect(ann, "tax", expected, top)
    }

    draft = draft_of(ann, [("a", "Tax", "")])
    preview = ann.get("{draft}/preview")
    outcomes = List.filled_by(4, i => preview.text_at("searches.{i}.outcome"))
    expect outcomes == ["lost", "kept", "gained", "still_missing"]
    expect preview.json_at("can_release") == "true" and try_release(ann, draft).status() == 201
  })
}

test "two drafts that are safe apart can't bury an answer by being released at once" {
  with_server(() => {
    ann = hire_ann()
    publish(ann, [("m", "Tax", "")])
    _ = protect(ann, "tax", "m", 2)
    drafts = [draft_of(ann, [("a", "Tax", "")]), draft_of(ann, [("b", "Tax", "")])]
    stamps = drafts.map(draft => stamp_of(ann, draft))
    statuses =
      simulate(only: [], () => tasks.map_index(2, i => ann.post("/releases", stamps[i]).status()))

    expect statuses.sorted() == [201, 409]
    loser = if statuses[0] == 409 { 0 } else { 1 }
    expect found("tax") == ["b m", "a m"][loser]
    expect try_release(ann, drafts[loser]).text_at("error") == "blocked"
  })
}

test "no release leaves a pin without its article" {
  with_server(() => {
    ann = hire_ann()
    broken = `[{"problem":"broken_pin","query":"vat","article":"tax"}]`
    draft = new_draft(ann)
    pin(ann, draft, "vat", ["tax"])
    expect try_release(ann, draft).json_at("blockers") == broken
    _ = scenes.put_article(ann, draft, "tax", "Tax")
    expect try_release(ann, draft).status() == 201

    removal = new_draft(ann)
    _ = ann.delete("{removal}/articles/tax")
    expect try_release(ann, removal).json_at("blockers") == broken
    pin(ann, removal, "vat", [])
    expect try_release(ann, removal).status() == 201
  })
}

test "at most 2,000 articles are published" {
  var proposed = Collection {}
  for i in 0..2_000 { proposed.articles.put("a{i}", Frozen.of(Article("Tax", ""))) }
  expect draft_blockers(State(), "d", proposed).is_empty()
  proposed.articles.put("more", Frozen.of(Article("Tax", "")))
  expect draft_blockers(State(), "d", proposed) == [:too_many_articles]
}

// Each title is that of a published article, whose id is the same in lower case.
fn state_with(titles: [Str]) -> State {
  var state = State()
  state.drafts.put("d", Draft { name: "Spring" })
  for title in titles {
    change = Change.put_article(title.lower_ascii(), Frozen.of(Article(title, "")))
    state.changes.put(change.target().key_in("d"), Drafted { change, based_on: 0 })
  }

  stamp = state.stamp("d") else panic("the draft is missing")
  :approved(approval) = judge(state, stamp) else panic("the draft is refused")
  expect state.publish(approval, "Ed", Moment.epoch()) is not none
  state
}

fn protected_search(query: Str, expected: Str) -> CommonSearch {
  CommonSearch { query, expected, top: 1, is_protected: true }
}

test "an article isn't cleared if it's unpublished, or a protected answer" {
  var unpublished = state_with([]), published = state_with(["Tax"])
  unpublished.searches.put("s", protected_search("tax", "tax"))
  published.searches.put("s", protected_search("tax", "tax"))
  expect judge_takedown(unpublished, "tax") is :not_published
  expect judge_takedown(published, "tax") is :blocked([:buried(_)])
}

test "a takedown gets the same blockers however many searches are indexed at once" {
  var state = state_with(["Fees"])
  for n in 0..5 {
    state.searches.put("s{n}", protected_search(each("fees", "tax"), "fees"))
  }

  for batch_size in 1..=5 {
    expect judge_takedown(state, "fees", batch_size) == judge_takedown(state, "fees")
  }
}
