// Taking an article down, as customers and staff meet it in a small shop's help center.
import tasks
import server/scenarios { anonymous, power_loss, start, TestClient }
import ./scenes {
  common_search, draft_of, found, give_synonyms, hire, logged_in, new_draft, open_shop,
  open_shop_with, pin, protect, publish_change, put_article, record_count, resolve, scores, setting,
  stamp_of, try_release, with_server,
}

with scenarios

fn open_pinned_shop() -> TestClient {
  open_shop_with((ann, draft) => {
    pin(ann, draft, "refund", ["news", "gifts", "cart"])
    pin(ann, draft, "gift card", ["gifts"])
    pin(ann, draft, "password", ["cart"])
  })
}

fn suggested(typed: Str) -> List<Text> {
  reply = anonymous().get("/suggest?q={typed}")
  List.filled_by(reply.int_at("suggestions.size"), i => reply.text_at("suggestions.{i}.article"))
}

test "an editor takes an article down alone, and it stays down" {
  with_server(() => {
    _ = open_shop()
    expect scores("refund") == "gifts 1463, refunds 1458" and suggested("car") == ["cart", "gifts"]

    ed = hire("ed", ["editor"])
    record = ed.delete("/articles/gifts")
    expect record.status() == 200 and record.int_at("number") == 2
    expect record.text_at("name") == "Take down gifts" and record.text_at("editor") == "ed"
    expect record.text_at("at").starts_with("2027-03-01T09:")
    expect record.json_at("changed") == `[{"kind":"articles","name":"gifts"}]`
    if each(false, true) {
      power_loss()
      start([])
    }

    expect scores("refund") == "refunds 2003" and suggested("car") == ["cart"]
    expect anonymous().get("/articles/gifts").status() == 404
    expect ed.get("/releases").json_at("releases.0") == record.body
    expect ed.get("/drafts").json_at("drafts") == "[]"
  })
}

test "an article that's taken down leaves its pins, and comes back without them" {
  with_server(() => {
    ann = open_pinned_shop()
    expect ann.delete("/articles/gifts").json_at("changed")
      == `[{"kind":"articles","name":"gifts"},`
        + `{"kind":"pins","name":"card gift"},{"kind":"pins","name":"refund"}]`
    expect scores("refund") == "news pinned, cart pinned, refunds 2003"
    expect scores("gift card") == "refunds 2003"
    expect ann.get("/pins").json_at("pins")
      == `[{"query":"password","articles":["cart"]},{"query":"refund","articles":["news","cart"]}]`

    again = draft_of(ann, [("gifts", "Gift cards", "No refund.")])
    expect try_release(ann, again).int_at("number") == 3
    expect scores("refund") == "news pinned, cart pinned, gifts 1463, refunds 1458"
    expect scores("gift card") == "gifts 2869, refunds 2308"
  })
}

test "a takedown leaves the synonyms, and can't be done twice" {
  with_server(() => {
    ann = open_shop_with((writer, draft) => give_synonyms(writer, draft, "voucher", ["gift"]))

    expect scores("voucher") == "gifts 1436"
    expect ann.delete("/articles/gifts").status() == 200 and scores("voucher") == ""
    expect ann.get("/synonyms").json_at("synonyms") == `[{"word":"voucher","also":["gift"]}]`
    expect ann.delete("/articles/gifts").status() == 404 and record_count(ann) == 2
  })
}

test "a takedown needs an editor, and then a published article" {
  with_server(() => {
    ann = open_shop()
    draft = draft_of(ann, [("tips", "Tips", "")])
    drafted = ann.get(draft).body
    others = [hire("wes", ["writer"]), hire("lee", ["lead"]), logged_in("admin")]
    for article in ["gifts", "tips", "Not_an_id"] {
      expect anonymous().delete("/articles/{article}").status() == 401
      for other in others { expect other.delete("/articles/{article}").status() == 403 }
      if article != "gifts" { expect ann.delete("/articles/{article}").status() == 404 }
    }

    expect ann.get(draft).body == drafted
    expect scores("refund") == "gifts 1463, refunds 1458" and record_count(ann) == 1
  })
}

test "the limits on drafts don't apply to a takedown" {
  with_server(() => {
    ann = open_shop()
    for first in [0, 125] {
      publish_change(ann, draft => {
        for n in first..first + 125 { pin(ann, draft, "q{n}", ["gifts"]) }
      })
    }

    for _ in 0..100 { _ = new_draft(ann) }
    record = ann.delete("/articles/gifts")
    expect record.status() == 200 and record.int_at("changed.size") == 251
    expect ann.get("/pins").json_at("pins") == "[]"
    expect ann.get("/drafts").int_at("drafts.size") == 100
  })
}

// Without gifts, "refund" is rarer, which lifts refunds above cart.
test "a takedown that buries a protected answer is refused, until a lead lifts the protection" {
  with_server(() => {
    ann = open_pinned_shop()
    (query, expected, to) = each(("gift card", "gifts", "null"), ("refund item", "cart", "2"))
    search = protect(ann, query, expected, 1)
    before = (scores(query), ann.get("/pins").body)

    refusal = ann.delete("/articles/gifts")
    expect refusal.status() == 409 and refusal.text_at("error") == "blocked"
    expect refusal.int_at("blockers.size") == 1
      and refusal.text_at("blockers.0.problem") == "buried"
    expect refusal.text_at("blockers.0.expected") == expected
    expect refusal.int_at("blockers.0.from") == 1 and refusal.json_at("blockers.0.to") == to
    expect (scores(query), ann.get("/pins").body) == before and record_count(ann) == 1

    expect ann.put(search, common_search(query, expected, 1, is_protected: false)).status() == 200
    listed = ann.get("/searches").body
    expect ann.delete("/articles/gifts").status() == 200 and ann.get("/searches").body == listed
  })
}

// Without checkout, "cardt" is corrected to "card" and not to "cart".
test "a takedown can bury an answer by changing a correction" {
  with_server(() => {
    ann = open_shop_with((writer, draft) => {
      expect put_article(writer, draft, "checkout", "Checkout", "Open your cart.").status() == 200
      expect writer.put("{draft}/matching", setting(true, true)).status() == 200
    })

    expect scores("cardt") == "cart 2127, checkout 1720"
    search = protect(ann, "cardt", "cart", 1)

    refusal = ann.delete("/articles/checkout")
    expect refusal.status() == 409 and refusal.text_at("error") == "blocked"
    expect refusal.int_at("blockers.size") == 1
    expect refusal.text_at("blockers.0.problem") == "buried"
    expect refusal.int_at("blockers.0.from") == 1 and refusal.json_at("blockers.0.to") == "null"

    expect ann.delete(search).status() == 204
    record = ann.delete("/articles/checkout")
    expect record.status() == 200 and record.int_at("number") == 2
    expect scores("cardt") == "gifts 1812, refunds 1458"
  })
}

test "a protected search that keeps its answer, or is already failing, doesn't stop a takedown" {
  with_server(() => {
    ann = open_pinned_shop()
    _ = protect(ann, "refund item", "cart", 2)
    _ = protect(ann, "refund", "gifts", 1)
    expect ann.delete("/articles/gifts").status() == 200
  })
}

test "a draft from before a takedown can't silently undo it" {
  with_server(() => {
    ann = open_pinned_shop()
    edited = draft_of(ann, [("gifts", "Gift cards", "No refunds.")])
    pinned = new_draft(ann)
    pin(ann, pinned, "refund", ["cart"])
    pin(ann, pinned, "voucher", ["gifts"])
    stamp = stamp_of(ann, edited)
    expect ann.delete("/articles/gifts").status() == 200

    expect ann.post("/releases", stamp).text_at("error") == "stale_preview"
    expect try_release(ann, edited).json_at("blockers")
      == `[{"problem":"conflict","kind":"articles","name":"gifts","release":2}]`
    expect try_release(ann, pinned).json_at("blockers")
      == `[{"problem":"conflict","kind":"pins","name":"refund","release":2},`
        + `{"problem":"broken_pin","query":"voucher","article":"gifts"}]`
    expect anonymous().get("/articles/gifts").status() == 404

    expect resolve(ann, edited, "articles", "gifts", 2).status() == 200
    expect try_release(ann, edited).status() == 201 and found("gift") == "gifts"
  })
}

test "takedowns that race all go out, and each article's just once" {
  with_server(() => {
    ann = open_pinned_shop()
    articles = ["gifts", "gifts", "news"]
    statuses = simulate(only: [], () => tasks.map_index(3, i => {
      ann.with_header("idempotency-key", "k{i}").delete("/articles/{articles[i]}").status()
    }))

    expect statuses == [200, 404, 200] or statuses == [404, 200, 200]
    expect record_count(ann) == 3
    expect ann.get("/pins").json_at("pins.1") == `{"query":"refund","articles":["cart"]}`
  })
}

test "a takedown that races a release never leaves the article, or a pin to it" {
  with_server(() => {
    ann = open_shop()
    draft = draft_of(ann, [("gifts", "Gift cards", "No refunds.")])
    pin(ann, draft, "gift", ["gifts"])
    stamp = stamp_of(ann, draft)
    statuses = simulate(only: [], () => tasks.map_index(2, i => {
      if i == 0 {
        ann.post("/releases", stamp).status()
      } else {
        ann.delete("/articles/gifts").status()
      }
    }))

    expect statuses == [201, 200] or statuses == [409, 200]
    expect found("gift") == "" and ann.get("/pins").json_at("pins") == "[]"
  })
}

test "a takedown can't slip past a release that makes its article a protected answer" {
  with_server(() => {
    ann = open_shop()
    _ = protect(ann, "voucher", "gifts", 1)
    draft = new_draft(ann)
    pin(ann, draft, "voucher", ["gifts"])
    stamp = stamp_of(ann, draft)
    statuses = simulate(only: [], () => tasks.map_index(2, i => {
      if i == 0 {
        ann.post("/releases", stamp).status()
      } else {
        ann.delete("/articles/gifts").status()
      }
    }))

    expect (statuses == [201, 409] and found("voucher") == "gifts")
      or (statuses == [409, 200] and found("gift") == "")
  })
}

test "whatever fails, a takedown is whole or absent, and a retry doesn't repeat it" {
  with_server(() => {
    ann = open_pinned_shop()
    retrying = ann.with_header("idempotency-key", "k")
    reply = simulate(() => retrying.delete("/articles/gifts"))
    seen = (found("refund"), ann.get("/pins").int_at("pins.size"), record_count(ann))
    expect seen == ("news cart refunds", 2, 2)
      or (seen == ("news gifts cart refunds", 3, 1) and reply.end is not :status(200))

    expect retrying.delete("/articles/gifts").int_at("number") == 2
    expect found("refund") == "news cart refunds" and record_count(ann) == 2
  })
}
