// Tests of the whole server, with generated requests.
import json
import server/scenarios { anonymous, kill, start, TestClient }
import ./model { Edit, Id, Model, Search, spelled, words_of }
import ./scenes { found, hire_ann, new_draft, protect, put_article, try_release, with_server }

with scenarios

data Protection { search: Search, expected: Id, top: Int } where 1 <= top <= 3

type FewEdits = List<Edit> where it.size <= 4
type Rounds = List<(FewEdits, Protection)> where it.size <= 5

// Each round drafts some edits, protects a search, and tries to release.
test "releases and searches agree with the model" (rounds: Rounds) {
  set_time_limit(5m)
  with_server(() => {
    ann = hire_ann()
    var model = Model {}, protections = List<Protection>()
    for (edits, protection) in rounds {
      draft = new_draft(ann)
      proposed = model.after(edits.filter(change => try_drafting(ann, draft, change, model)))
      _ = protect(
        ann,
        spelled(words_of(protection.search)),
        protection.expected.name,
        protection.top,
      )
      protections.push(protection)
      expect_published(model)

      is_safe = not proposed.has_broken_pin()
        and protections.all(it => is_met(proposed, it) or not is_met(model, it))
      expect ann.get("{draft}/preview").json_at("can_release") == "{is_safe}"
      previewed = ann.get("{draft}/search?q=fee+tax").body
      expect try_release(ann, draft).status() == if is_safe { 201 } else { 409 }
      if is_safe {
        model = proposed
        expect anonymous().get("/search?q=fee+tax").body == previewed
      }
    }

    kill()
    start([])
    expect_published(model)
  })
}

// Returns whether the edit was accepted.
fn try_drafting(writer: TestClient, draft: Str, change: Edit, published: Model) -> Bool {
  (reply, expected) = match change {
    :write(id, page) =>
      (put_article(writer, draft, id.name, page.title.name, spelled(page.body)), 200)
    :remove(id) =>
      (writer.delete("{draft}/articles/{id.name}"), if published.pages.has(id) { 200 } else { 404 })
    :synonyms(word, also) => {
      body = json.object().put("also", also.map(it => it.name)).finish()
      (writer.put("{draft}/synonyms/{word.name}", body), 200)
    }
    :pins(search, ids) => {
      body = json.object().put("articles", ids.map(id => id.name)).finish()
      path = "{draft}/pins/{spelled(words_of(search)).percent_encode()}"
      (writer.put(path, body), if Set.of(ids).size == ids.size { 200 } else { 400 })
    }
  }

  expect reply.status() == expected
  expected == 200
}

fn is_met(model: Model, protection: Protection) -> Bool {
  model.order(protection.search).first_items(protection.top).has(protection.expected)
}

fn expect_published(model: Model) {
  for search in 1..=7 {
    expect found(spelled(words_of(search))) == model.order(search).map(id => id.name).join(" ")
  }
}
