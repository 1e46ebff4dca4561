// Taking an article down, as customers and staff meet it in a small shop's help center.
import json
import server/scenarios { anonymous, power_loss, start, TestClient }
import ./scenes {
  draft_of, hire, hire_ann, logged_in, new_draft, publish, scores_in, try_release, with_server,
}

with scenarios

// Release 1 has the five articles, and whatever `also` adds to its draft.
fn open_shop_with(also: fn(TestClient, Str)) -> TestClient {
  ann = hire_ann()
  draft = draft_of(ann, [
    ("refunds", "Refunds", "We refund your card."),
    ("gifts", "Gift cards", "No refund."),
    ("reset", "Reset your password", "Changing it is easy."),
    ("news", "News", "Cancelled deliveries."),
    ("cart", "Your cart", "Add a new item."),
  ])

  also(ann, draft)
  expect try_release(ann, draft).int_at("number") == 1
  ann
}

fn open_shop() -> TestClient {
  open_shop_with((_, _) => {})
}

fn open_pinned_shop() -> TestClient {
  open_shop_with((ann, draft) => {
    pin(ann, draft, "refund", ["news", "gifts", "cart"])
    pin(ann, draft, "gift card", ["gifts"])
    pin(ann, draft, "password", ["cart"])
  })
}

fn pin(writer: TestClient, draft: Str, query: Str, articles: [Str]) {
  body = json.object().put("articles", articles).finish()
  expect writer.put("{draft}/pins/{query.percent_encode()}", body).status() == 200
}

fn scores(query: Str) -> Text {
  scores_in(anonymous().get("/search?q={query.percent_encode()}"))
}

fn suggested(typed: Str) -> List<Text> {
  reply = anonymous().get("/suggest?q={typed}")
  List.filled_by(reply.int_at("suggestions.size"), i => reply.text_at("suggestions.{i}.article"))
}

fn record_count(reader: TestClient) -> Int { reader.get("/releases").int_at("releases.size") }

test "an editor takes an article down alone, and it stays down" {
  with_server(() => {
    _ = open_shop()
    expect scores("refund") == "gifts 1463, refunds 1458" and suggested("car") == ["cart", "gifts"]

    ed = hire("ed", ["editor"])
    record = ed.delete("/articles/gifts")
    expect record.status() == 200 and record.int_at("number") == 2
    expect record.text_at("name") == "Take down gifts" and record.text_at("editor") == "ed"
    expect record.text_at("at").starts_with("2027-03-01T09:")
    expect record.json_at("changed") == `[{"kind":"articles","name":"gifts"}]`
    if each(false, true) {
      power_loss()
      start([])
    }

    expect scores("refund") == "refunds 2003" and suggested("car") == ["cart"]
    expect anonymous().get("/articles/gifts").status() == 404
    expect ed.get("/releases").json_at("releases.0") == record.body
    expect ed.get("/drafts").json_at("drafts") == "[]"
  })
}

test "an article that's taken down leaves its pins, and comes back without them" {
  with_server(() => {
    ann = open_pinned_shop()
    expect ann.delete("/articles/gifts").json_at("changed")
      == `[{"kind":"articles","name":"gifts"},`
        + `{"kind":"pins","name":"card gift"},{"kind":"pins","name":"refund"}]`
    expect scores("refund") == "news pinned, cart pinned, refunds 2003"
    expect scores("gift card") == "refunds 2003"
    expect ann.get("/pins").json_at("pins")
      == `[{"query":"password","articles":["cart"]},{"query":"refund","articles":["news","cart"]}]`

    again = draft_of(ann, [("gifts", "Gift cards", "No refund.")])
    expect try_release(ann, again).int_at("number") == 3
    expect scores("refund") == "news pinned, cart pinned, gifts 1463, refunds 1458"
    expect scores("gift card") == "gifts 2869, refunds 2308"
  })
}

test "a takedown leaves the synonyms, and can't be done twice" {
  with_server(() => {
    ann = open_shop_with((writer, draft) => {
      expect writer.put("{draft}/synonyms/voucher", `{"also":["gift"]}`).status() == 200
    })

    expect scores("voucher") == "gifts 1436"
    expect ann.delete("/articles/gifts").status() == 200 and scores("voucher") == ""
    expect ann.get("/synonyms").json_at("synonyms") == `[{"word":"voucher","also":["gift"]}]`
    expect ann.delete("/articles/gifts").status() == 404 and record_count(ann) == 2
  })
}

test "a takedown needs an editor, and then a published article" {
  with_server(() => {
    ann = open_shop()
    draft = draft_of(ann, [("tips", "Tips", "")])
    drafted = ann.get(draft).body
    others = [hire("wes", ["writer"]), hire("lee", ["lead"]), logged_in("admin")]
    for article in ["gifts", "tips", "Not_an_id"] {
      expect anonymous().delete("/articles/{article}").status() == 401
      for other in others { expect other.delete("/articles/{article}").status() == 403 }
      if article != "gifts" { expect ann.delete("/articles/{article}").status() == 404 }
    }

    expect ann.get(draft).body == drafted
    expect scores("refund") == "gifts 1463, refunds 1458" and record_count(ann) == 1
  })
}

test "the limits on drafts don't apply to a takedown" {
  with_server(() => {
    ann = open_shop()
    for first in [0, 125] {
      draft = new_draft(ann)
      for n in first..first + 125 { pin(ann, draft, "q{n}", ["gifts"]) }
      expect try_release(ann, draft).status() == 201
    }

    for _ in 0..100 { _ = new_draft(ann) }
    record = ann.delete("/articles/gifts")
    expect record.status() == 200 and record.int_at("changed.size") == 251
    expect ann.get("/pins").json_at("pins") == "[]"
    expect ann.get("/drafts").int_at("drafts.size") == 100
  })
}
