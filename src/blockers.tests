import server/scenarios
import ./collection { Article }
import ./scenes { hire_ann, new_draft, pin, put_article, try_release, with_server }

with scenarios

test "no release leaves a pin without its article" {
  with_server(() => {
    ann = hire_ann()
    broken = `[{"problem":"broken_pin","query":"vat","article":"tax"}]`
    draft = new_draft(ann)
    pin(ann, draft, "vat", ["tax"])
    expect try_release(ann, draft).json_at("blockers") == broken
    _ = put_article(ann, draft, "tax", "Tax")
    expect try_release(ann, draft).status() == 201

    removal = new_draft(ann)
    _ = ann.delete("{removal}/articles/tax")
    expect try_release(ann, removal).json_at("blockers") == broken
    pin(ann, removal, "vat", [])
    expect try_release(ann, removal).status() == 201
  })
}

test "at most 2,000 articles are published" {
  var proposed = Collection {}
  for i in 0..2_000 { proposed.articles.put("a{i}", Frozen.of(Article("Tax", ""))) }
  expect draft_blockers(State(), "d", proposed).is_empty()
  proposed.articles.put("more", Frozen.of(Article("Tax", "")))
  expect draft_blockers(State(), "d", proposed) == [:too_many_articles]
}
