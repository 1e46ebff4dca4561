// Helpers for the tests that run the real server on a simulated network, disk and clock.
import json
import server/scenarios { Reply, TestClient, anonymous, as_user }
import ./edits { Content, Edit, names, search_name, spelled }
import ./main

pub fn with_server(scene: fn()) {
  scenarios.run(
    main.main,
    settings: ["ADMIN_NAME=admin", "ADMIN_PASSWORD=admin secret phrase"],
    scene,
  )
}

pub fn logged_in(name: Str) -> TestClient {
  login = json.object().put("name", name).put("password", "{name} secret phrase").finish()
  as_user(name).with_login(anonymous().post("/login", login))
}

pub fn person(name: Str, roles: [Str]) -> Text {
  json.object()
    .put("name", name)
    .put("password", "{name} secret phrase")
    .put("roles", roles)
    .finish()
}

pub fn hire(name: Str, roles: [Str]) -> TestClient {
  expect logged_in("admin").post("/staff", person(name, roles)).status() == 201
  logged_in(name)
}

// One person with every role, for the tests that aren't about roles.
pub fn hire_ann() -> TestClient { hire("ann", ["writer", "lead", "editor"]) }

// Returns the draft's path.
pub fn new_draft(writer: TestClient) -> Text {
  "/drafts/{writer.post("/drafts", `{"name":"Spring"}`).text_at("id")}"
}

pub fn put_article(writer: TestClient, draft: Str, id: Str, title: Str, body: Str = "") -> Reply {
  writer.put("{draft}/articles/{id}", json.object().put("title", title).put("body", body).finish())
}

// Each article is its id, its title and its body. Returns the draft's path.
pub fn draft_of(writer: TestClient, articles: [(Str, Str, Str)]) -> Text {
  draft = new_draft(writer)
  for (id, title, body) in articles {
    expect put_article(writer, draft, id, title, body).status() == 200
  }

  draft
}

pub fn put_synonyms(writer: TestClient, draft: Str, word: Str, also: [Text]) -> Reply {
  writer.put("{draft}/synonyms/{word.percent_encode()}", json.object().put("also", also).finish())
}

pub fn give_synonyms(writer: TestClient, draft: Str, word: Str, also: [Text]) {
  expect put_synonyms(writer, draft, word, also).status() == 200
}

pub fn put_pins(writer: TestClient, draft: Str, query: Str, articles: [Text]) -> Reply {
  body = json.object().put("articles", articles).finish()
  writer.put("{draft}/pins/{query.percent_encode()}", body)
}

pub fn pin(writer: TestClient, draft: Str, query: Str, articles: [Text]) {
  expect put_pins(writer, draft, query, articles).status() == 200
}

pub fn setting(forms: Bool, typos: Bool, literal: [Text] = []) -> Text {
  json.object().put("forms", forms).put("typos", typos).put("literal", literal).finish()
}

// Returns the draft's path.
pub fn draft_matching(writer: TestClient, body: Str) -> Text {
  draft = new_draft(writer)
  expect writer.put("{draft}/matching", body).status() == 200
  draft
}

// Returns whether the edit was accepted.
pub fn try_drafting<I: Key + Plain + Shown, W: Key + Plain + Shown, n>(
  writer: TestClient,
  draft: Str,
  change: Edit<I, W, n>,
  published: Content<I, W, n>,
) -> Bool {
  (reply, expected) = match change {
    :write(id, page) =>
      (put_article(writer, draft, "{id}", "{page.title}", spelled(page.body)), 200)
    :remove(id) =>
      (writer.delete("{draft}/articles/{id}"), if published.pages.has(id) { 200 } else { 404 })
    :synonyms(word, also) => (put_synonyms(writer, draft, "{word}", names(also)), 200)
    :pins(words, ids) => {
      is_valid = not words.is_empty() and Set.of(ids).size == ids.size
      query = if words.is_empty() { Text("?") } else { search_name(words) }
      (put_pins(writer, draft, query, names(ids)), if is_valid { 200 } else { 400 })
    }
    :matching(it) =>
      (writer.put("{draft}/matching", setting(it.forms, it.typos, names(it.literal))), 200)
  }

  expect reply.status() == expected
  expected == 200
}

pub fn resolve(writer: TestClient, draft: Str, kind: Str, name: Str, release: Int) -> Reply {
  conflict = json.object().put("kind", kind).put("name", name).put("release", release)
  writer.post("{draft}/resolve", conflict.finish())
}

pub fn stamp_of(reader: TestClient, draft: Str) -> Text {
  reader.get("{draft}/preview").json_at("stamp")
}

pub fn try_release(editor: TestClient, draft: Str) -> Reply {
  editor.post("/releases", stamp_of(editor, draft))
}

pub fn publish(ann: TestClient, articles: [(Str, Str, Str)]) {
  expect try_release(ann, draft_of(ann, articles)).status() == 201
}

pub fn publish_matching(ann: TestClient, body: Str) {
  expect try_release(ann, draft_matching(ann, body)).status() == 201
}

// Releases whatever `change` adds to a new draft, whose path it's given.
pub fn publish_change(ann: TestClient, change: fn(Str)) {
  draft = new_draft(ann)
  change(draft)
  expect try_release(ann, draft).status() == 201
}

// Counts releases and takedowns, up to a page of them.
pub fn record_count(reader: TestClient) -> Int { reader.get("/releases").int_at("releases.size") }

// Release 1 has a small shop's five articles, and whatever `also` adds to its draft.
pub fn open_shop_with(also: fn(TestClient, Str)) -> TestClient {
  ann = hire_ann()
  draft = draft_of(ann, [
    ("refunds", "Refunds", "We refund your card."),
    ("gifts", "Gift cards", "No refund."),
    ("reset", "Reset your password", "Changing it is easy."),
    ("news", "News", "Cancelled deliveries."),
    ("cart", "Your cart", "Add a new item."),
  ])

  also(ann, draft)
  expect try_release(ann, draft).int_at("number") == 1
  ann
}

pub fn open_shop() -> TestClient {
  open_shop_with((_, _) => {})
}

pub fn search_for(query: Str) -> Reply { anonymous().get("/search?q={query.percent_encode()}") }

// The ids that a customer's search finds, with spaces between them.
pub fn found(query: Str, offset: Int = 0) -> Text {
  reply = anonymous().get("/search?q={query.percent_encode()}&offset={offset}")
  List.filled_by(reply.int_at("results.size"), i => reply.text_at("results.{i}.article")).join(" ")
}

// A page of results as each article's id and its score, or "pinned".
pub fn scores_in(reply: Reply) -> Text {
  List
    .filled_by(reply.int_at("results.size"), i => {
      is_pinned = reply.json_at("results.{i}.pinned") == "true"
      score = if is_pinned { "pinned" } else { reply.json_at("results.{i}.score") }
      "{reply.text_at("results.{i}.article")} {score}"
    })
    .join(", ")
}

pub fn scores(query: Str) -> Text { scores_in(search_for(query)) }

pub fn common_search(query: Str, expected: Str, top: Int, is_protected: Bool = true) -> Text {
  json.object()
    .put("query", query)
    .put("expected", expected)
    .put("top", top)
    .put("protected", is_protected)
    .finish()
}

// Returns the search's path.
pub fn protect(lead: TestClient, query: Str, expected: Str, top: Int) -> Text {
  "/searches/{lead.post("/searches", common_search(query, expected, top)).text_at("id")}"
}
