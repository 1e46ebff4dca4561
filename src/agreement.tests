// Compares the server's previews, releases, takedowns and searches with those of model.tests.
import json
import server/scenarios { anonymous, kill, Reply, start, TestClient }
import ./edits { spelled }
import ./model { Crowd, Edit, edit_among, FewEdits, Id, Model, Page, position_in, Search, words_of }
import ./scenes { found, hire_ann, new_draft, protect, try_drafting, with_server }

with scenarios

pub data Protection { search: Search, expected: Id, top: Int } where 1 <= top <= 10

type Rounds = List<(FewEdits, Protection)> where 3 <= it.size <= 8

test "releases and searches agree with the model" (pages: [Page; 4], rounds: Rounds) {
  set_time_limit(5m)
  play(
    List.filled_by(4, i => Edit.write(Id.all[i], pages[i])),
    rounds.map(
      ((edits, wish)) => (
        FewEdits(edits.map(it => edit_among(it, 4))),
        Protection { ..wish, expected: wish.expected.among(4), top: 1 + wish.top % 3 },
      )
    ),
  )
}

test "they agree with more than a page of results too" (crowd: Crowd, rounds: Rounds) {
  set_time_limit(5m)
  play(crowd.edits(), rounds)
}

// Publishes `first`. Then each round drafts some edits, protects a search, and tries to release.
// Last, it tries to take down each article that a round wished for.
fn play(first: [Edit], rounds: Rounds) {
  with_server(() => {
    ann = hire_ann()
    var model = Model {}, protections = List<Protection>()
    play_round(
      ann,
      first,
      Protection { search: 7, expected: :a, top: 1 },
      edit model,
      edit protections,
    )
    for (edits, wish) in rounds { play_round(ann, edits, wish, edit model, edit protections) }

    kill()
    start([])
    expect_published(model)
    for (_, wish) in rounds {
      _ = try_taking_down(ann, wish.expected, edit model, protections)
    }
  })
}

// Returns the kind and name of each thing that it changed.
pub fn try_taking_down(
  editor: TestClient,
  id: Id,
  edit model: Model,
  protections: [Protection],
) -> List<(Text, Text)> {
  reply = editor.delete("/articles/{id.name}")
  lost = protections.count(it => is_met(model, it) and not is_met(model.without(id), it))
  var changed = List<(Text, Text)>()
  if not model.content.pages.has(id) {
    expect reply.status() == 404
  } else if lost > 0 {
    expect reply.status() == 409 and reply.int_at("blockers.size") == lost
  } else {
    changed.push(("articles", id.name))
    for name in model.pinning(id).sorted() { changed.push(("pins", name)) }

    expect changed == List.filled_by(reply.int_at("changed.size"), i => {
      (reply.text_at("changed.{i}.kind"), reply.text_at("changed.{i}.name"))
    })

    model = model.without(id)
  }

  expect_published(model)
  changed
}

fn play_round(
  ann: TestClient,
  edits: [Edit],
  wish: Protection,
  edit model: Model,
  edit protections: List<Protection>,
) {
  // If there's an article at the last allowed position, protect that one, as it's most at risk.
  at_risk = model.order(wish.search).get(wish.top - 1)
  protection = Protection { ..wish, expected: at_risk else wish.expected }
  draft = new_draft(ann)
  proposed = model.after(edits.filter(change => try_drafting(ann, draft, change, model.content)))
  _ = protect(ann, spelled(words_of(protection.search)), protection.expected.name, protection.top)
  protections.push(protection)
  expect_published(model)

  is_safe = not proposed.content.has_broken_pin()
    and protections.all(it => is_met(proposed, it) or not is_met(model, it))
  preview = ann.get("{draft}/preview")
  expect preview.json_at("can_release") == "{is_safe}"
  for i, it in protections { expect_report(preview, "searches.{i}", it, model, proposed) }

  pages = ["q=fee+tax", "q=fee+tax&offset=10"]
  previewed = pages.map(page => ann.get("{draft}/search?{page}").body)
  reply = ann.post("/releases", preview.json_at("stamp"))
  if is_safe {
    expect reply.status() == 201
    expect pages.map(page => anonymous().get("/search?{page}").body) == previewed
    model = proposed
  } else {
    expect reply.status() == 409 and reply.json_at("blockers") == preview.json_at("blockers")
  }
}

fn expect_report(preview: Reply, path: Str, protection: Protection, was: Model, now: Model) {
  for (page, position, order) in [
    ("before", "from", was.order(protection.search)),
    ("after", "to", now.order(protection.search)),
  ] {
    expect preview.json_at("{path}.{page}") == json.encode(order.first_items(10).map(id => id.name))
    expect preview.json_at("{path}.{position}")
      == json.encode(position_in(order, protection.expected))
  }

  expect preview.text_at("{path}.outcome")
    == match (is_met(was, protection), is_met(now, protection)) {
      (true, true) => "kept"
      (true, false) => "lost"
      (false, true) => "gained"
      (false, false) => "still_missing"
    }
}

fn is_met(model: Model, protection: Protection) -> Bool {
  model.order(protection.search).first_items(protection.top).has(protection.expected)
}

pub fn expect_published(model: Model) {
  for search in 1..=7 {
    var first_page = model.order(search).map(id => id.name)
    rest = first_page.split_off(min(first_page.size, 10))
    expect found(spelled(words_of(search))) == first_page.join(" ")
    if not rest.is_empty() {
      expect found(spelled(words_of(search)), offset: 10) == rest.join(" ")
    }
  }
}
