import tasks
import server/scenarios { anonymous }
import ./collection { Article }
import ./scenes {
  common_search, draft_of, found, hire, hire_ann, new_draft, pin, protect, publish, put_pins,
  put_synonyms, resolve, stamp_of, try_release, with_server,
}

with scenarios

test "a release that buries a protected answer is refused, until the draft pins it" {
  with_server(() => {
    ann = hire_ann()
    publish(ann, [("policy", "Our policy", "Ask for a refund")])
    _ = protect(ann, "refund", "policy", 1)
    draft = draft_of(ann, [("gifts", "Refund a gift", "")])

    preview = ann.get("{draft}/preview")
    expect preview.json_at("can_release") == "false"
    expect preview.text_at("searches.0.outcome") == "lost"
    expect preview.json_at("searches.0.before") == `["policy"]`
    expect preview.json_at("searches.0.after") == `["gifts","policy"]`
    expect preview.contains(`"query":"refund","expected":"policy","top":1,"from":1,"to":2}`)

    refusal = try_release(ann, draft)
    expect refusal.status() == 409 and refusal.json_at("blockers") == preview.json_at("blockers")
    expect found("refund") == "policy"

    pin(ann, draft, "refund", ["policy"])
    expect try_release(ann, draft).status() == 201 and found("refund") == "policy gifts"
  })
}

test "an answer may fall to its last allowed position, even by a tie, and no further" {
  with_server(() => {
    ann = hire_ann()
    publish(ann, [("m", "Tax", "")])
    _ = protect(ann, "tax", "m", 2)
    publish(ann, [("a", "Tax", ""), ("z", "Tax", "")])
    expect try_release(ann, draft_of(ann, [("b", "Tax", "")])).int_at("blockers.0.to") == 3
  })
}

test "an answer that has to be on the first page may tie its way to 10th, but not to 11th" {
  with_server(() => {
    ann = hire_ann()
    publish(ann, [("m", "Tax", ""), ("z", "Tax", "")])
    _ = protect(ann, "tax", "m", 10)
    publish(ann, "a b c d e f g h i".words().map(id => (id, "Tax", "")))
    expect try_release(ann, draft_of(ann, [("j", "Tax", "")]))
      .contains(`"top":10,"from":10,"to":11`)
    expect found("tax") == "a b c d e f g h i m"
  })
}

test "a removal, a rewording, a synonym or a pin can bury an answer too" {
  with_server(() => {
    ann = hire_ann()
    publish(ann, [("answer", "Help", "tax " + "x ".repeat(900)), ("other", "VAT", "")])
    _ = protect(ann, "tax", "answer", 1)
    draft = new_draft(ann)
    _ = match each(0..4) {
      0 => ann.delete("{draft}/articles/answer")
      1 => scenes.put_article(ann, draft, "answer", "Help")
      2 => put_synonyms(ann, draft, "tax", ["vat"])
      else => put_pins(ann, draft, "TAX", ["other"])
    }

    expect try_release(ann, draft).text_at("blockers.0.problem") == "buried"
  })
}

test "only a protected search that loses its answer blocks" {
  with_server(() => {
    ann = hire_ann()
    publish(ann, [("m", "Tax", "")])
    _ = ann.post("/searches", common_search("tax", "m", 1, is_protected: false))
    for (expected, top) in [("m", 2), ("a", 1), ("unwritten", 10)] {
      _ = protect(ann, "tax", expected, top)
    }

    draft = draft_of(ann, [("a", "Tax", "")])
    preview = ann.get("{draft}/preview")
    outcomes = List.filled_by(4, i => preview.text_at("searches.{i}.outcome"))
    expect outcomes == ["lost", "kept", "gained", "still_missing"]
    expect preview.json_at("can_release") == "true" and try_release(ann, draft).status() == 201
  })
}

test "two drafts that are safe apart can't bury an answer by being released at once" {
  with_server(() => {
    ann = hire_ann()
    publish(ann, [("m", "Tax", "")])
    _ = protect(ann, "tax", "m", 2)
    drafts = [draft_of(ann, [("a", "Tax", "")]), draft_of(ann, [("b", "Tax", "")])]
    stamps = drafts.map(draft => stamp_of(ann, draft))
    statuses =
      simulate(only: [], () => tasks.map_index(2, i => ann.post("/releases", stamps[i]).status()))

    expect statuses.sorted() == [201, 409]
    loser = if statuses[0] == 409 { 0 } else { 1 }
    expect found("tax") == ["b m", "a m"][loser]
    expect try_release(ann, drafts[loser]).text_at("error") == "blocked"
  })
}

test "a draft doesn't overwrite a later release until a writer resolves the conflict" {
  with_server(() => {
    ann = hire_ann()
    publish(ann, [("tax", "Tax", "first")])
    slow = draft_of(ann, [("tax", "Tax", "slow"), ("fees", "Fees", "")])
    publish(ann, [("tax", "Tax", "quick"), ("other", "Other", "")])

    conflict = `[{"problem":"conflict","kind":"articles","name":"tax","release":2}]`
    expect ann.get("{slow}/preview").json_at("blockers") == conflict
    _ = scenes.put_article(ann, slow, "fees", "Our fees")
    expect try_release(ann, slow).json_at("blockers") == conflict

    _ = scenes.put_article(ann, slow, "tax", "Tax", "quick and slow")
    unresolved = stamp_of(ann, slow)
    expect resolve(ann, slow, "articles", "tax", 2).status() == 200
    expect ann.post("/releases", unresolved).text_at("error") == "stale_preview"

    _ = scenes.put_article(ann, slow, "tax", "Tax", "quick, and slow")
    expect try_release(ann, slow).status() == 201
  })
}

test "no way of saving a change gets it past a release that its writer hasn't seen" {
  with_server(() => {
    ann = hire_ann()
    publish(ann, [("returns", "Returns", "30 days")])
    slow = new_draft(ann)
    way = each("saves again", "undoes and saves again", "saves late")
    if way != "saves late" {
      _ = scenes.put_article(ann, slow, "returns", "Returns", "30 days. Fre label")
    }

    publish(ann, [("returns", "Returns", "14 days")])
    if way == "undoes and saves again" {
      expect ann.delete("{slow}/changes/articles/returns").status() == 200
    }

    expect scenes.put_article(ann, slow, "returns", "Returns", "30 days. Free label").status()
      == 200
    refusal = try_release(ann, slow)
    expect refusal.status() == 409 and refusal.int_at("blockers.0.release") == 2
    expect anonymous().get("/articles/returns").text_at("body") == "14 days"
  })
}

test "a conflict is resolved by a writer, for one change, and for the one release that they name" {
  with_server(() => {
    ann = hire_ann()
    slow = draft_of(ann, [("fees", "Fees", "slow"), ("tax", "Tax", "slow")])
    expect resolve(ann, slow, "articles", "tax", 0).text_at("error") == "no_such_conflict"
    publish(ann, [("fees", "Fees", "first"), ("tax", "Tax", "first"), ("vat", "VAT", "")])
    expect resolve(hire("ed", ["lead", "editor"]), slow, "articles", "tax", 1).status() == 403
    expect resolve(ann, slow, "articles", "vat", 1).status() == 404
    expect resolve(ann, slow, "articles", "tax", 2).text_at("error") == "no_such_conflict"

    expect resolve(ann, slow, "articles", "tax", 1).status() == 200
    expect try_release(ann, slow).json_at("blockers")
      == `[{"problem":"conflict","kind":"articles","name":"fees","release":1}]`

    publish(ann, [("tax", "Tax", "second")])
    expect resolve(ann, slow, "articles", "fees", 1).status() == 200
    expect resolve(ann, slow, "articles", "tax", 1).text_at("error") == "no_such_conflict"
    expect try_release(ann, slow).json_at("blockers")
      == `[{"problem":"conflict","kind":"articles","name":"tax","release":2}]`
  })
}

test "a release that races a save and a resolution still isn't overwritten" {
  with_server(() => {
    ann = hire_ann()
    slow = draft_of(ann, [("tax", "Tax", "slow")])
    publish(ann, [("tax", "Tax", "first")])
    stamp = stamp_of(ann, draft_of(ann, [("tax", "Tax", "second")]))
    statuses = simulate(only: [], () => tasks.map_index(3, i => match i {
      0 => ann.post("/releases", stamp).status()
      1 => scenes.put_article(ann, slow, "tax", "Tax", "slow and first").status()
      else => resolve(ann, slow, "articles", "tax", 1).status()
    }))

    expect statuses == [201, 200, 200] or statuses == [201, 200, 409]
    expect try_release(ann, slow).int_at("blockers.0.release") == 2
  })
}

test "no release leaves a pin without its article" {
  with_server(() => {
    ann = hire_ann()
    broken = `[{"problem":"broken_pin","query":"vat","article":"tax"}]`
    draft = new_draft(ann)
    pin(ann, draft, "vat", ["tax"])
    expect try_release(ann, draft).json_at("blockers") == broken
    _ = scenes.put_article(ann, draft, "tax", "Tax")
    expect try_release(ann, draft).status() == 201

    removal = new_draft(ann)
    _ = ann.delete("{removal}/articles/tax")
    expect try_release(ann, removal).json_at("blockers") == broken
    pin(ann, removal, "vat", [])
    expect try_release(ann, removal).status() == 201
  })
}

test "at most 2,000 articles are published" {
  var proposed = Collection {}
  for i in 0..2_000 { proposed.articles.put("a{i}", Frozen.of(Article("Tax", ""))) }
  expect draft_blockers(State(), "d", proposed).is_empty()
  proposed.articles.put("more", Frozen.of(Article("Tax", "")))
  expect draft_blockers(State(), "d", proposed) == [:too_many_articles]
}
