// Word forms and typing mistakes, as customers and staff meet them in a small shop's help center.
import server/scenarios { anonymous, kill, Reply, start, TestClient }
import ./scenes {
  draft_matching, hire_ann, new_draft, protect, publish, publish_matching, scores_in, setting,
  try_release, with_server,
}

with scenarios

fn open_shop() -> TestClient {
  ann = hire_ann()
  publish(ann, [
    ("refunds", "Refunds", "We refund your card."),
    ("gifts", "Gift cards", "No refund."),
    ("reset", "Reset your password", "Changing it is easy."),
    ("news", "News", "Cancelled deliveries."),
    ("cart", "Your cart", "Add a new item."),
  ])

  ann
}

fn open_forgiving_shop() -> TestClient {
  ann = open_shop()
  publish_matching(ann, setting(true, true))
  ann
}

// `target` is the change's path in its draft.
fn publish_change(ann: TestClient, target: Str, body: Str) {
  draft = new_draft(ann)
  expect ann.put("{draft}/{target}", body).status() == 200
  expect try_release(ann, draft).status() == 201
}

fn search(query: Str) -> Reply { anonymous().get("/search?q={query.percent_encode()}") }

fn scores(query: Str) -> Text { scores_in(search(query)) }

test "forms match once they're released, and not before" {
  with_server(() => {
    ann = open_shop()
    exact: List<Text> = ["gifts 1463, refunds 1458", "", ""]
    expect ["refund", "refunded", "pasword"].map(query => scores(query)) == exact
    draft = draft_matching(ann, setting(true, true))
    expect ["refund", "refunded", "pasword"].map(query => scores(query)) == exact

    _ = protect(ann, "refund", "refunds", 2)
    preview = ann.get("{draft}/preview")
    expect preview.text_at("searches.0.moves.0.summary")
      == "Rises from 2 to 1. On 'refund', refunds gains 371 points (the forms that match the word changed)."
    expect preview.json_at("searches.0.moves.0.reasons")
      == `[{"by":"word","word":"refund","rival":"gifts","change":{"points":371,"cause":"forms"}}]`

    expect try_release(ann, draft).status() == 201
    if each(false, true) {
      kill()
      start([])
    }

    for query in ["refund", "refunded"] { expect scores(query) == "refunds 1829, gifts 1463" }
  })
}

test "a literal word matches only itself, in a search or in an article" {
  with_server(() => {
    ann = open_forgiving_shop()
    expect scores("change") == "reset 2292" and scores("cancelling delivery") == "news 4648"
    for query in ["new", "news"] { expect scores(query) == "news 1814, cart 1453" }

    publish_matching(ann, setting(true, true, ["news", "pasword"]))
    expect scores("new") == "cart 2300" and scores("news") == "news 2872"
    expect scores("pasword") == ""
  })
}

test "a synonym matches its forms, but is looked up by its exact word" {
  with_server(() => {
    ann = open_forgiving_shop()
    publish_change(ann, "synonyms/voucher", `{"also":["gifts"]}`)
    expect scores("voucher") == "gifts 1436" and scores("vouchers") == ""
  })
}

test "suggestions aren't forgiving" {
  with_server(() => {
    _ = open_forgiving_shop()
    for typed in ["refunded", "pasword", "gifts+ca"] {
      expect anonymous().get("/suggest?q={typed}").json_at("suggestions") == "[]"
    }
  })
}
