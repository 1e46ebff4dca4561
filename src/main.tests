// Tests of the whole server, with generated requests.
import json
import server/access_test { Customer }
import server/request_search
import server/scenarios { anonymous, kill, Reply, start, TestClient }
import server/two_worlds
import ./model { Crowd, Edit, FewEdits, Id, Model, Page, position_in, Search, spelled, words_of }
import ./scenes {
  draft_of, found, give_synonyms, hire, hire_ann, logged_in, new_draft, pin, protect, publish,
  publish_matching, put_article, resolve, setting, try_release, with_server,
}

with scenarios

data Protection { search: Search, expected: Id, top: Int } where 1 <= top <= 10

type Rounds = List<(FewEdits, Protection)> where 3 <= it.size <= 8

test "releases and searches agree with the model" (pages: [Page; 4], rounds: Rounds) {
  set_time_limit(5m)
  play(
    List.filled_by(4, i => Edit.write(Id.all[i], pages[i])),
    rounds.map(
      ((edits, wish)) => (
        FewEdits(edits.map(it => it.among(4))),
        Protection { ..wish, expected: wish.expected.among(4), top: 1 + wish.top % 3 },
      )
    ),
  )
}

test "they agree with more than a page of results too" (crowd: Crowd, rounds: Rounds) {
  set_time_limit(5m)
  play(crowd.edits(), rounds)
}

// Publishes `first`. Then each round drafts some edits, protects a search, and tries to release.
// Last, it tries to take down each article that a round wished for.
fn play(first: [Edit], rounds: Rounds) {
  with_server(() => {
    ann = hire_ann()
    var model = Model {}, protections = List<Protection>()
    play_round(
      ann,
      first,
      Protection { search: 7, expected: :a, top: 1 },
      edit model,
      edit protections,
    )
    for (edits, wish) in rounds { play_round(ann, edits, wish, edit model, edit protections) }

    kill()
    start([])
    expect_published(model)
    for (_, wish) in rounds {
      _ = try_taking_down(ann, wish.expected, edit model, protections)
    }
  })
}

// Returns the kind and name of each thing that it changed.
fn try_taking_down(
  editor: TestClient,
  id: Id,
  edit model: Model,
  protections: [Protection],
) -> List<(Text, Text)> {
  reply = editor.delete("/articles/{id.name}")
  lost = protections.count(it => is_met(model, it) and not is_met(model.without(id), it))
  var changed = List<(Text, Text)>()
  if not model.pages.has(id) {
    expect reply.status() == 404
  } else if lost > 0 {
    expect reply.status() == 409 and reply.int_at("blockers.size") == lost
  } else {
    changed.push(("articles", id.name))
    for name in model.pinning(id).map(search => spelled(words_of(search))).sorted() {
      changed.push(("pins", name))
    }

    expect changed == List.filled_by(reply.int_at("changed.size"), i => {
      (reply.text_at("changed.{i}.kind"), reply.text_at("changed.{i}.name"))
    })

    model = model.without(id)
  }

  expect_published(model)
  changed
}

fn play_round(
  ann: TestClient,
  edits: [Edit],
  wish: Protection,
  edit model: Model,
  edit protections: List<Protection>,
) {
  // If there's an article at the last allowed position, protect that one, as it's most at risk.
  at_risk = model.order(wish.search).get(wish.top - 1)
  protection = Protection { ..wish, expected: at_risk else wish.expected }
  draft = new_draft(ann)
  proposed = model.after(edits.filter(change => try_drafting(ann, draft, change, model)))
  _ = protect(ann, spelled(words_of(protection.search)), protection.expected.name, protection.top)
  protections.push(protection)
  expect_published(model)

  is_safe = not proposed.has_broken_pin()
    and protections.all(it => is_met(proposed, it) or not is_met(model, it))
  preview = ann.get("{draft}/preview")
  expect preview.json_at("can_release") == "{is_safe}"
  for i, it in protections { expect_report(preview, "searches.{i}", it, model, proposed) }

  pages = ["q=fee+tax", "q=fee+tax&offset=10"]
  previewed = pages.map(page => ann.get("{draft}/search?{page}").body)
  reply = ann.post("/releases", preview.json_at("stamp"))
  if is_safe {
    expect reply.status() == 201
    expect pages.map(page => anonymous().get("/search?{page}").body) == previewed
    model = proposed
  } else {
    expect reply.status() == 409 and reply.json_at("blockers") == preview.json_at("blockers")
  }
}

fn expect_report(preview: Reply, path: Str, protection: Protection, was: Model, now: Model) {
  for (page, position, order) in [
    ("before", "from", was.order(protection.search)),
    ("after", "to", now.order(protection.search)),
  ] {
    expect preview.json_at("{path}.{page}") == json.encode(order.first_items(10).map(id => id.name))
    expect preview.json_at("{path}.{position}")
      == json.encode(position_in(order, protection.expected))
  }

  expect preview.text_at("{path}.outcome")
    == match (is_met(was, protection), is_met(now, protection)) {
      (true, true) => "kept"
      (true, false) => "lost"
      (false, true) => "gained"
      (false, false) => "still_missing"
    }
}

// Returns whether the edit was accepted.
fn try_drafting(writer: TestClient, draft: Str, change: Edit, published: Model) -> Bool {
  (reply, expected) = match change {
    :write(id, page) =>
      (put_article(writer, draft, id.name, page.title.name, spelled(page.body)), 200)
    :remove(id) =>
      (writer.delete("{draft}/articles/{id.name}"), if published.pages.has(id) { 200 } else { 404 })
    :synonyms(word, also) => {
      body = json.object().put("also", also.map(it => it.name)).finish()
      (writer.put("{draft}/synonyms/{word.name}", body), 200)
    }
    :pins(search, ids) => {
      body = json.object().put("articles", ids.map(id => id.name)).finish()
      path = "{draft}/pins/{spelled(words_of(search)).percent_encode()}"
      (writer.put(path, body), if Set.of(ids).size == ids.size { 200 } else { 400 })
    }
    :matching(forms, typos, literal) =>
      (writer.put("{draft}/matching", setting(forms, typos, literal.map(it => it.name))), 200)
  }

  expect reply.status() == expected
  expected == 200
}

fn is_met(model: Model, protection: Protection) -> Bool {
  model.order(protection.search).first_items(protection.top).has(protection.expected)
}

fn expect_published(model: Model) {
  for search in 1..=7 {
    var first_page = model.order(search).map(id => id.name)
    rest = first_page.split_off(min(first_page.size, 10))
    expect found(spelled(words_of(search))) == first_page.join(" ")
    if not rest.is_empty() {
      expect found(spelled(words_of(search)), offset: 10) == rest.join(" ")
    }
  }
}

type Step = save(Edit) | undo | resolve | release | take_down(Id)
type Turns = List<(Bool, Step)> where 20 <= it.size <= 40

// Its maps go by a change's kind and name. `missed` has the last release to change each since the
// draft was started, and `accepted` has the one that a writer has agreed to overwrite.
data OpenDraft {
  path: Text,
  edits: Map<(Text, Text), Edit> = Map(),
  missed: Map<(Text, Text), Int> = Map(),
  accepted: Map<(Text, Text), Int> = Map(),
}

fn OpenDraft.conflicts(self) -> List<(Text, Text, Int)> {
  @edits.keys().sorted().filter_map(target => {
    release = try @missed.get(target)
    if @accepted.get(target) == release { none } else { (target.0, target.1, release) }
  })
}

fn target_of(change: Edit) -> (Text, Text) {
  match change {
    :write(id, _) | :remove(id) => ("articles", id.name)
    :synonyms(word, _) => ("synonyms", word.name)
    :pins(search, _) => ("pins", spelled(words_of(search)))
    :matching(_, _, _) => ("matching", "all")
  }
}

fn conflicts_shown(preview: Reply) -> List<(Text, Text, Int)> {
  List
    .filled_by(preview.int_at("blockers.size"), i => "blockers.{i}")
    .filter(path => preview.text_at("{path}.problem") == "conflict")
    .map(
      path => (
        preview.text_at("{path}.kind"),
        preview.text_at("{path}.name"),
        preview.int_at("{path}.release"),
      )
    )
}

// Each draft starts with the `contested` edits, so that the two often change the same things.
test "two open drafts get just the conflicts that the model does" (
  contested: FewEdits,
  turns: Turns,
) {
  set_time_limit(5m)
  with_server(() => {
    ann = hire_ann()
    var model = Model {}, releases = 0
    var drafts = List.filled_by(2, _ => open_draft(ann, contested, model))
    for (is_first, step) in turns {
      (own, other) = if is_first { (0, 1) } else { (1, 0) }
      path = drafts[own].path
      match step {
        :save(change) => drafts[own].save(ann, change, model)
        :undo => if drafts[own].edits.keys().last() is some(target) {
          expect ann.delete("{path}/changes/{target.0}/{target.1.percent_encode()}").status() == 200
          _ = drafts[own].edits.swap_remove(target)
          _ = drafts[own].accepted.swap_remove(target)
        }
        :resolve => if drafts[own].conflicts().last() is some((kind, name, release)) {
          expect resolve(ann, path, kind, name, release).status() == 200
          drafts[own].accepted[(kind, name)] = release
        }
        :release => {
          proposed = model.after(drafts[own].edits.values())
          is_safe = drafts[own].conflicts().is_empty() and not proposed.has_broken_pin()
          expect try_release(ann, path).status() == if is_safe { 201 } else { 409 }
          if is_safe {
            (model, releases) = (proposed, releases + 1)
            for target in drafts[own].edits.keys() { drafts[other].missed[target] = releases }
            drafts[own] = open_draft(ann, contested, model)
          }

          expect_published(model)
        }
        :take_down(id) => {
          changed = try_taking_down(ann, id.among(2), edit model, [])
          if not changed.is_empty() { releases += 1 }
          for edit draft in drafts {
            for target in changed { draft.missed[target] = releases }
          }
        }
      }

      for draft in drafts {
        expect conflicts_shown(ann.get("{draft.path}/preview")) == draft.conflicts()
      }
    }
  })
}

fn open_draft(writer: TestClient, edits: [Edit], published: Model) -> OpenDraft {
  var draft = OpenDraft { path: new_draft(writer) }
  for change in edits { draft.save(writer, change, published) }
  draft
}

fn OpenDraft.save(edit self, writer: TestClient, drawn: Edit, published: Model) {
  change = drawn.among(2)
  if try_drafting(writer, @path, change, published) { @edits[target_of(change)] = change }
}

// This runs in two worlds, with the draft in only one, and fails if any reply to an outsider
// differs.
test "customers can't tell that there's a draft" {
  set_time_limit(5m)
  two_worlds.run(with_server, worlds => {
    (ann, nobody) = (hire_ann(), hire("nobody", []))
    publish(ann, [("fees", "Fees", "tax"), ("tax", "Tax form", "")])
    _ = worlds.secretly(owner: ann, outsiders: [anonymous(), nobody], () => {
      draft = draft_of(ann, [("merger", "Tax merger", "fees"), ("fees", "Form", "")])
      _ = ann.delete("{draft}/articles/tax")
      give_synonyms(ann, draft, "levy", ["tax"])
      pin(ann, draft, "tax", ["fees"])
      ann.get("{draft}/preview")
    })

    for route in ["search", "suggest"] {
      worlds.also_get(
        ["tax", "fees+form", "merger", "mer", "levy"].map(query => "/{route}?q={query}")
      )
    }
  })
}

// The draft's setting would change the first two searches, and its words the others' corrections.
test "nor that there's a draft that would change their corrections" {
  set_time_limit(5m)
  two_worlds.run(with_server, worlds => {
    ann = hire_ann()
    publish(ann, [("cart", "Cart", "card")])
    publish_matching(ann, setting(false, true))
    _ = worlds.secretly(owner: ann, outsiders: [anonymous()], () => {
      draft = draft_of(ann, [("merger", "Merger", "cart")])
      _ = ann.put("{draft}/matching", setting(true, true, ["carrt"]))
      ann.get("{draft}/search?q=mergr+cardt")
    })

    worlds.also_get(["carted", "carrt", "mergr", "cardt"].map(query => "/search?q={query}"))
  })
}

// All staff work on the one help center, so each "customer" here is a team that shares it.
fn set_up_team(name: Str) -> Customer {
  (writer, lead) = (hire("{name}-writer", ["writer"]), hire("{name}-lead", ["lead"]))
  (editor, nobody) = (hire("{name}-editor", ["editor"]), hire("{name}-nobody", []))
  overtaken = draft_of(writer, [("tax", "Old tax", name), ("fees", "Old fees", name)])
  first = draft_of(writer, [("tax", "Tax", name), ("fees", "Fees", name)])
  give_synonyms(writer, first, "vat", ["tax"])
  pin(writer, first, "fees", ["fees"])
  _ = writer.put("{first}/matching", setting(true, true, ["fees"]))
  released = try_release(editor, first)
  expect released.status() == 201
  expect resolve(writer, overtaken, "articles", "fees", released.int_at("number")).status() == 200
  _ = protect(lead, "tax", "tax", 1)

  draft = draft_of(writer, [("forms", "Tax tax", name), ("spare", "Spare", name)])
  _ = writer.delete("{draft}/articles/tax")
  _ = writer.delete("{draft}/changes/articles/spare")
  for path in ["/search", "/suggest", "{draft}/search", "{draft}/explain"] {
    _ = writer.get("{path}?q=tax")
  }

  Customer {
    people: [writer, lead, editor, nobody],
    staff: [logged_in("admin")],
    staff_only: ["/staff/*"],
    refused: [
      (writer, "POST PUT DELETE /* except /drafts/* /login /logout /password"),
      (lead, "POST PUT DELETE /* except /searches/* /login /logout /password"),
      (editor, "POST PUT DELETE /* except /releases /articles/* /login /logout /password"),
      (nobody, "/* except /search /suggest /articles/* /healthz /login /logout /password"),
      (nobody, "DELETE /articles/*"),
    ],
  }
}

// The search below finds a takedown by itself, and never gets a draft released if it starts here.
fn set_up_team_with_takedown(name: Str) -> Customer {
  team = set_up_team(name)
  [writer, _, editor, _] = team.people else panic("a team has four people")
  expect try_release(editor, draft_of(writer, [("old", "Old", name)])).status() == 201
  expect editor.delete("/articles/old").status() == 200
  team
}

test "each route refuses those without its role" {
  set_time_limit(5m)
  access_test.run(with_server, set_up_team_with_takedown, [
    :shared("/*"),
    :shared_reply("GET /articles/:article"),
  ])
}

// This fails if a generated request breaks a rule in state.stet, causes a panic or gets a 500.
test "no sequence of requests breaks a rule" (seed: request_search.Seed) {
  set_time_limit(5m)
  request_search.run(with_server, seed, set_up_team)
}
