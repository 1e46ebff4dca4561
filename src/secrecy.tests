// Nothing that an outsider can ask gives a draft away.
import server/scenarios { anonymous }
import server/two_worlds
import ./scenes {
  draft_of, give_synonyms, hire, hire_ann, pin, publish, publish_matching, setting, with_server,
}

with scenarios

// This runs in two worlds, with the draft in only one, and fails if any reply to an outsider
// differs.
test "customers can't tell that there's a draft" {
  set_time_limit(5m)
  two_worlds.run(with_server, worlds => {
    (ann, nobody) = (hire_ann(), hire("nobody", []))
    publish(ann, [("fees", "Fees", "tax"), ("tax", "Tax form", "")])
    _ = worlds.secretly(owner: ann, outsiders: [anonymous(), nobody], () => {
      draft = draft_of(ann, [("merger", "Tax merger", "fees"), ("fees", "Form", "")])
      _ = ann.delete("{draft}/articles/tax")
      give_synonyms(ann, draft, "levy", ["tax"])
      pin(ann, draft, "tax", ["fees"])
      ann.get("{draft}/preview")
    })

    for route in ["search", "suggest"] {
      worlds.also_get(
        ["tax", "fees+form", "merger", "mer", "levy"].map(query => "/{route}?q={query}")
      )
    }
  })
}

// The draft's setting would change the first two searches, and its words the others' corrections.
test "nor that there's a draft that would change their corrections" {
  set_time_limit(5m)
  two_worlds.run(with_server, worlds => {
    ann = hire_ann()
    publish(ann, [("cart", "Cart", "card")])
    publish_matching(ann, setting(false, true))
    _ = worlds.secretly(owner: ann, outsiders: [anonymous()], () => {
      draft = draft_of(ann, [("merger", "Merger", "cart")])
      _ = ann.put("{draft}/matching", setting(true, true, ["carrt"]))
      ann.get("{draft}/search?q=mergr+cardt")
    })

    worlds.also_get(["carted", "carrt", "mergr", "cardt"].map(query => "/search?q={query}"))
  })
}
