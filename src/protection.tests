import tasks
import server/scenarios
import ./scenes {
  common_search, draft_of, found, hire_ann, new_draft, pin, protect, publish, put_article, put_pins,
  put_synonyms, stamp_of, try_release, with_server,
}

with scenarios

test "a release that buries a protected answer is refused, until the draft pins it" {
  with_server(() => {
    ann = hire_ann()
    publish(ann, [("policy", "Our policy", "Ask for a refund")])
    _ = protect(ann, "refund", "policy", 1)
    draft = draft_of(ann, [("gifts", "Refund a gift", "")])

    preview = ann.get("{draft}/preview")
    expect preview.json_at("can_release") == "false"
    expect preview.text_at("searches.0.outcome") == "lost"
    expect preview.json_at("searches.0.before") == `["policy"]`
    expect preview.json_at("searches.0.after") == `["gifts","policy"]`
    expect preview.contains(`"query":"refund","expected":"policy","top":1,"from":1,"to":2}`)

    refusal = try_release(ann, draft)
    expect refusal.status() == 409 and refusal.json_at("blockers") == preview.json_at("blockers")
    expect found("refund") == "policy"

    pin(ann, draft, "refund", ["policy"])
    expect try_release(ann, draft).status() == 201 and found("refund") == "policy gifts"
  })
}

test "an answer may fall to its last allowed position, even by a tie, and no further" {
  with_server(() => {
    ann = hire_ann()
    publish(ann, [("m", "Tax", "")])
    _ = protect(ann, "tax", "m", 2)
    publish(ann, [("a", "Tax", ""), ("z", "Tax", "")])
    expect try_release(ann, draft_of(ann, [("b", "Tax", "")])).int_at("blockers.0.to") == 3
  })
}

test "an answer that has to be on the first page may tie its way to 10th, but not to 11th" {
  with_server(() => {
    ann = hire_ann()
    publish(ann, [("m", "Tax", ""), ("z", "Tax", "")])
    _ = protect(ann, "tax", "m", 10)
    publish(ann, "a b c d e f g h i".words().map(id => (id, "Tax", "")))
    expect try_release(ann, draft_of(ann, [("j", "Tax", "")]))
      .contains(`"top":10,"from":10,"to":11`)
    expect found("tax") == "a b c d e f g h i m"
  })
}

test "a removal, a rewording, a synonym or a pin can bury an answer too" {
  with_server(() => {
    ann = hire_ann()
    publish(ann, [("answer", "Help", "tax " + "x ".repeat(900)), ("other", "VAT", "")])
    _ = protect(ann, "tax", "answer", 1)
    draft = new_draft(ann)
    _ = match each(0..4) {
      0 => ann.delete("{draft}/articles/answer")
      1 => put_article(ann, draft, "answer", "Help")
      2 => put_synonyms(ann, draft, "tax", ["vat"])
      else => put_pins(ann, draft, "TAX", ["other"])
    }

    expect try_release(ann, draft).text_at("blockers.0.problem") == "buried"
  })
}

test "only a protected search that loses its answer blocks" {
  with_server(() => {
    ann = hire_ann()
    publish(ann, [("m", "Tax", "")])
    _ = ann.post("/searches", common_search("tax", "m", 1, is_protected: false))
    for (expected, top) in [("m", 2), ("a", 1), ("unwritten", 10)] {
      _ = protect(ann, "tax", expected, top)
    }

    draft = draft_of(ann, [("a", "Tax", "")])
    preview = ann.get("{draft}/preview")
    outcomes = List.filled_by(4, i => preview.text_at("searches.{i}.outcome"))
    expect outcomes == ["lost", "kept", "gained", "still_missing"]
    expect preview.json_at("can_release") == "true" and try_release(ann, draft).status() == 201
  })
}

test "two drafts that are safe apart can't bury an answer by being released at once" {
  with_server(() => {
    ann = hire_ann()
    publish(ann, [("m", "Tax", "")])
    _ = protect(ann, "tax", "m", 2)
    drafts = [draft_of(ann, [("a", "Tax", "")]), draft_of(ann, [("b", "Tax", "")])]
    stamps = drafts.map(draft => stamp_of(ann, draft))
    statuses =
      simulate(only: [], () => tasks.map_index(2, i => ann.post("/releases", stamps[i]).status()))

    expect statuses.sorted() == [201, 409]
    loser = if statuses[0] == 409 { 0 } else { 1 }
    expect found("tax") == ["b m", "a m"][loser]
    expect try_release(ann, drafts[loser]).text_at("error") == "blocked"
  })
}
