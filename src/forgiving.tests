// Word forms and typing mistakes, as customers and staff meet them in a small shop's help center.
import json
import server/scenarios { anonymous, kill, start, TestClient }
import ./edits { search_name }
import ./forgiving_model { Edit, FewEdits, Id, Model, Page, Search, Setting }
import ./scenes {
  draft_matching, draft_of, found, give_synonyms, hire_ann, new_draft, open_shop, pin, protect,
  publish, publish_change, publish_matching, scores, scores_in, search_for, setting, try_drafting,
  try_release, with_server,
}

with scenarios

fn open_forgiving_shop() -> TestClient {
  ann = open_shop()
  publish_matching(ann, setting(true, true))
  ann
}

test "forms match once they're released, and not before" {
  with_server(() => {
    ann = open_shop()
    exact: List<Text> = ["gifts 1463, refunds 1458", "", ""]
    expect ["refund", "refunded", "pasword"].map(query => scores(query)) == exact
    draft = draft_matching(ann, setting(true, true))
    expect ["refund", "refunded", "pasword"].map(query => scores(query)) == exact

    _ = protect(ann, "refund", "refunds", 2)
    preview = ann.get("{draft}/preview")
    expect preview.text_at("searches.0.moves.0.summary")
      == "Rises from 2 to 1. On 'refund', refunds gains 371 points (the forms that match the word changed)."
    expect preview.json_at("searches.0.moves.0.reasons")
      == `[{"by":"word","word":"refund","rival":"gifts","change":{"points":371,"cause":"forms"}}]`

    expect try_release(ann, draft).status() == 201
    if each(false, true) {
      kill()
      start([])
    }

    for query in ["refund", "refunded"] { expect scores(query) == "refunds 1829, gifts 1463" }
  })
}

test "a literal word matches only itself, in a search or in an article" {
  with_server(() => {
    ann = open_forgiving_shop()
    expect scores("change") == "reset 2292" and scores("cancelling delivery") == "news 4648"
    for query in ["new", "news"] { expect scores(query) == "news 1814, cart 1453" }

    publish_matching(ann, setting(true, true, ["news", "pasword"]))
    expect scores("new") == "cart 2300" and scores("news") == "news 2872"
    expect scores("pasword") == ""
  })
}

test "a synonym matches its forms, but is looked up by its exact word" {
  with_server(() => {
    ann = open_forgiving_shop()
    publish_change(ann, draft => give_synonyms(ann, draft, "voucher", ["gifts"]))
    expect scores("voucher") == "gifts 1436" and scores("vouchers") == ""
  })
}

fn corrections(query: Str) -> Text? {
  reply = search_for(query)
  if reply.contains("corrections") { reply.json_at("corrections") } else { none }
}

const to_password = `[{"typed":"pasword","used":"password"}]`

test "a word that's one slip away is corrected" {
  with_server(() => {
    _ = open_forgiving_shop()
    for query in ["pasword", "passwrod", "pasword password", "pasword passwrod"] {
      expect scores(query) == "reset 2862"
    }

    expect corrections("pasword") == to_password and corrections("pasword password") == to_password
    for query in ["bassword", "paswrd", "crad"] {
      expect search_for(query).body == `{"total":0,"results":[]}`
    }
  })
}

test "corrections are in order of the typed word, on every page" {
  with_server(() => {
    ann = open_forgiving_shop()
    (route, offset) = (each("", new_draft(ann)), each(0, 1, 99))
    expect ann.get("{route}/search?q=Rezet+refnud+your&limit=1&offset={offset}")
        .json_at("corrections")
      == `[{"typed":"refnud","used":"refund"},{"typed":"rezet","used":"reset"}]`
  })
}

test "a correction goes to the word in more articles, and then alphabetically" {
  with_server(() => {
    ann = open_forgiving_shop()
    expect corrections("cardt") == `[{"typed":"cardt","used":"card"}]`
    expect scores("cardt") == "gifts 1812, refunds 1458"
    publish(ann, [("checkout", "Checkout", "Open your cart.")])
    expect corrections("cardt") == `[{"typed":"cardt","used":"cart"}]`
  })
}

test "a corrected search has its own pins, unless it has a pin as typed" {
  with_server(() => {
    ann = open_forgiving_shop()
    publish_change(ann, draft => pin(ann, draft, "password", ["cart"]))
    expect scores("pasword") == "cart pinned, reset 2862" and scores("passwords") == "reset 2862"
    publish_change(ann, draft => pin(ann, draft, "pasword", ["news"]))
    expect scores("pasword") == "news pinned" and corrections("pasword") is none
  })
}

test "a corrected search has its own synonyms, unless the typed word's find an article" {
  with_server(() => {
    ann = open_forgiving_shop()
    publish_change(ann, draft => give_synonyms(ann, draft, "password", ["cart"]))
    expect scores("pasword") == "reset 2862, cart 1434"
    publish_change(ann, draft => give_synonyms(ann, draft, "pasword", ["cart"]))
    expect scores("pasword") == "cart 1434" and corrections("pasword") is none
  })
}

test "an article that repeats a customers' mistake can't bury their answer" {
  with_server(() => {
    ann = open_forgiving_shop()
    _ = protect(ann, "pasword", "reset", 1)
    draft = draft_of(ann, [("tips", "Tips", "Keep your pasword safe.")])
    expect scores("pasword") == "reset 2862" and corrections("pasword") == to_password
    drafted = ann.get("{draft}/search?q=pasword")
    expect scores_in(drafted) == "tips 2564" and not drafted.contains("corrections")

    preview = ann.get("{draft}/preview")
    expect preview.text_at("searches.0.moves.0.reasons.0.change.cause") == "added"
    expect preview.json_at("searches.0.moves.1.reasons")
      == `[{"by":"word","word":"pasword","change":{"points":-2862,"cause":"spelling"}}]`
    expect preview.text_at("searches.0.moves.1.summary")
      == "Leaves the results. On 'pasword', reset loses 2,862 points (the word's correction changed)."
        + " 'pasword' was searched for as 'password', and now as 'pasword'."

    refusal = try_release(ann, draft)
    expect refusal.status() == 409 and refusal.text_at("error") == "blocked"
    expect refusal.text_at("blockers.0.problem") == "buried"
  })
}

test "suggestions aren't forgiving" {
  with_server(() => {
    _ = open_forgiving_shop()
    for typed in ["refunded", "pasword", "gifts+ca"] {
      expect anonymous().get("/suggest?q={typed}").json_at("suggestions") == "[]"
    }
  })
}

fn order_in(model: Model, words: Search) -> List<Text> {
  model.results(words).map(result => Text(result.0.name))
}

type Rounds = List<(FewEdits, Setting, Search)> where 2 <= it.size <= 5

// Each round drafts some edits and a setting, protects a search's first answer, and tries to
// release.
test "previews, refusals and releases agree with the model" (pages: [Page; 3], rounds: Rounds) {
  set_time_limit(5m)
  first = List.filled_by(3, i => Edit.write(Id.all[i], pages[i]))
    + [:matching(Setting { forms: false, typos: true, literal: [] })]

  with_server(() => {
    (ann, opening) = (hire_ann(), Model {})
    launch = new_draft(ann)
    var model =
      opening.after(first.filter(change => try_drafting(ann, launch, change, opening.content)))
    expect try_release(ann, launch).status() == 201

    var protected = List<(Search, Text)>()
    for (edits, matching, words) in rounds {
      draft = new_draft(ann)
      drawn = edits + [:matching(matching)]
      proposed = model.after(drawn.filter(it => try_drafting(ann, draft, it, model.content)))
      (query, answer) = (search_name(words), order_in(model, words).first() else "a")
      _ = protect(ann, query, answer, 1)
      protected.push((words, answer))

      preview = ann.get("{draft}/preview")
      var is_safe = not proposed.content.has_broken_pin()
      for i, (asked, expected) in protected {
        (before, after) = (order_in(model, asked), order_in(proposed, asked))
        expect preview.json_at("searches.{i}.before") == json.encode(before)
        expect preview.json_at("searches.{i}.after") == json.encode(after)
        if before.first() == expected and after.first() != expected { is_safe = false }
      }

      (live, drafted) = (search_for(query), ann.get("{draft}/search?q={query.percent_encode()}"))
      expect found(query) == order_in(model, words).join(" ")
      expect ann.post("/releases", preview.json_at("stamp")).status()
        == if is_safe { 201 } else { 409 }
      expect search_for(query).body == if is_safe { drafted.body } else { live.body }
      if is_safe { model = proposed }
    }
  })
}
