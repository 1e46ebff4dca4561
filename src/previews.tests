import server/scenarios
import ./scenes { draft_of, hire_ann, protect, publish, with_server }

with scenarios

test "a preview explains a common search, and any other can be asked about" {
  with_server(() => {
    ann = hire_ann()
    publish(ann, [("policy", "Our policy", "Ask for a refund")])
    _ = protect(ann, "refund", "policy", 1)
    draft = draft_of(ann, [("gifts", "Refund a gift", "")])

    moves = ann.get("{draft}/preview").json_at("searches.0.moves")
    explained = ann.get("{draft}/explain?q=Refund")
    expect explained.json_at("moves") == moves and explained.int_at("moves.size") == 2
    expect explained.text_at("moves.1.direction") == "falls"
    expect explained.text_at("moves.1.reasons.0.word") == "refund"
    expect explained.text_at("moves.1.reasons.0.rival") == "gifts"
    expect explained.text_at("moves.1.reasons.0.rival_change.cause") == "added"
    expect explained.text_at("moves.1.reasons.0.change.cause") == "rarity"

    expect ann.get("{draft}/explain?q=policy").json_at("moves") == "[]"
    for route in ["preview", "explain?q=a", "search?q=a"] {
      expect ann.get("/drafts/unknown/{route}").status() == 404
    }
  })
}
