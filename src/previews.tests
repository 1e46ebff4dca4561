import server/scenarios
import ./scenes {
  draft_of, hire_ann, new_draft, open_shop_with, pin, protect, publish, with_server,
}

with scenarios

test "a preview explains a common search, and any other can be asked about" {
  with_server(() => {
    ann = hire_ann()
    publish(ann, [("policy", "Our policy", "Ask for a refund")])
    _ = protect(ann, "refund", "policy", 1)
    draft = draft_of(ann, [("gifts", "Refund a gift", "")])

    moves = ann.get("{draft}/preview").json_at("searches.0.moves")
    explained = ann.get("{draft}/explain?q=Refund")
    expect explained.json_at("moves") == moves and explained.int_at("moves.size") == 2
    expect explained.text_at("moves.1.direction") == "falls"
    expect explained.text_at("moves.1.reasons.0.word") == "refund"
    expect explained.text_at("moves.1.reasons.0.rival") == "gifts"
    expect explained.text_at("moves.1.reasons.0.rival_change.cause") == "added"
    expect explained.text_at("moves.1.reasons.0.change.cause") == "rarity"

    expect ann.get("{draft}/explain?q=policy").json_at("moves") == "[]"
    for route in ["preview", "explain?q=a", "search?q=a"] {
      expect ann.get("/drafts/unknown/{route}").status() == 404
    }
  })
}

test "an explanation has both first pages, and the article that's asked about below them" {
  with_server(() => {
    ann = hire_ann()
    publish(ann, "b c d e f g h i j k l".words().map(id => (id, "Tax", "")))
    draft = draft_of(ann, [("a", "Tax", "")])

    plain = ann.get("{draft}/explain?q=tax")
    expect plain.json_at("before") == `["b","c","d","e","f","g","h","i","j","k"]`
    expect plain.json_at("after") == `["a","b","c","d","e","f","g","h","i","j"]`
    expect plain.int_at("moves.size") == 11

    asked = ann.get("{draft}/explain?q=tax&article=l")
    expect asked.int_at("moves.size") == 12 and asked.text_at("moves.11.article") == "l"
    expect asked.int_at("moves.11.from") == 11 and asked.int_at("moves.11.to") == 12
  })
}

test "when two pins change places, each move has both as its reasons" {
  with_server(() => {
    ann = open_shop_with((writer, first) => pin(writer, first, "help", ["cart", "news"]))
    draft = new_draft(ann)
    pin(ann, draft, "help", ["news", "cart"])

    explained = ann.get("{draft}/explain?q=help")
    expect explained.int_at("moves.size") == 2
    for i, headline in ["Rises from 2 to 1", "Falls from 1 to 2"] {
      expect explained.text_at("moves.{i}.summary") == "{headline}. news goes from pin 2 to pin 1."
      expect explained.int_at("moves.{i}.reasons.size") == 2
      for n, (article, from, to) in [("news", 2, 1), ("cart", 1, 2)] {
        reason = "moves.{i}.reasons.{n}"
        expect explained.text_at("{reason}.by") == "pin"
        expect explained.text_at("{reason}.article") == article
        expect explained.int_at("{reason}.from") == from and explained.int_at("{reason}.to") == to
      }
    }
  })
}
