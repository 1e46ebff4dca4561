import json
import tasks
import server/scenarios { anonymous, kill, start, TestClient }
import ./scenes {
  draft_matching, draft_of, found, give_synonyms, hire, hire_ann, new_draft, open_shop, pin,
  publish, publish_change, publish_matching, put_pins, put_synonyms, setting, try_release,
  with_server,
}

with scenarios

test "synonyms are drafted, released and removed" {
  with_server(() => {
    ann = hire_ann()
    publish(ann, [("tax", "Tax", "")])
    draft = new_draft(ann)
    give_synonyms(ann, draft, "VAT", ["Tax", "tax", "vat", "duty"])
    expect ann.get("{draft}/search?q=vat").text_at("results.0.article") == "tax"
    expect found("vat") == ""

    expect try_release(ann, draft).status() == 201 and found("vat") == "tax"
    expect ann.get("/synonyms").json_at("synonyms") == `[{"word":"vat","also":["tax","duty"]}]`

    publish_change(ann, removal => give_synonyms(ann, removal, "vat", []))
    expect found("vat") == ""
    expect ann.get("/synonyms").json_at("synonyms") == "[]"
  })
}

test "synonyms are single words, and a word has at most five" {
  with_server(() => {
    ann = hire_ann()
    draft = new_draft(ann)
    expect put_synonyms(ann, draft, "log in", ["login"]).status() == 400
    expect put_synonyms(ann, draft, "login", ["log in"]).status() == 400
    expect put_synonyms(ann, draft, "a", ["b", "c", "d", "e", "f", "g"]).status() == 400
    give_synonyms(ann, draft, "a", ["b", "c", "d", "e", "f"])
  })
}

test "pins are drafted, released and removed" {
  with_server(() => {
    ann = hire_ann()
    publish(ann, [("form", "Tax form", ""), ("help", "Contact us", "")])
    draft = new_draft(ann)
    expect put_pins(ann, draft, "Tax form", ["help", "help"]).status() == 400
    expect put_pins(ann, draft, "?", ["help"]).status() == 400
    pin(ann, draft, "Tax form", ["help"])
    expect ann.get("{draft}/search?q=tax+form").json_at("results.0.pinned") == "true"
    expect found("tax form") == "form"

    expect try_release(ann, draft).status() == 201 and found("tax form") == "help form"
    expect ann.get("/pins").json_at("pins") == `[{"query":"form tax","articles":["help"]}]`

    publish_change(ann, removal => pin(ann, removal, "form tax", []))
    expect found("tax form") == "form"
    expect ann.get("/pins").json_at("pins") == "[]"
  })
}

test "a search that has a slash is pinned and unpinned as it's typed" {
  with_server(() => {
    ann = open_shop()
    draft = new_draft(ann)
    expect ann.put("{draft}/pins/24%2F7%20support", `{"articles":["cart"]}`).status() == 200
    expect ann.get(draft).json_at("changes")
      == `[{"kind":"pins","name":"24 7 support","articles":["cart"]}]`

    expect try_release(ann, draft).status() == 201
    for query in ["24%2F7+support", "support+24+7"] {
      expect anonymous().get("/search?q={query}").json_at("results")
        == `[{"position":1,"article":"cart","title":"Your cart","pinned":true,"score":0}]`
    }

    removal = new_draft(ann)
    expect ann.put("{removal}/pins/24%2F7%20support", `{"articles":[]}`).status() == 200
    expect try_release(ann, removal).status() == 201
    expect found("24/7 support") == "" and found("support 24 7") == ""
    expect ann.get("/pins").json_at("pins") == "[]"
  })
}

test "a pin can be removed by the name that its blocker gives, though no search is typed that way" {
  with_server(() => {
    ann = hire_ann()
    draft = draft_of(ann, [("tax", "Tax", "")])
    typed = "ß".repeat(101)  // Each ß is filed as two letters.
    pin(ann, draft, typed, ["tax"])
    expect try_release(ann, draft).status() == 201

    removal = new_draft(ann)
    _ = ann.delete("{removal}/articles/tax")
    name = try_release(ann, removal).text_at("blockers.0.query")
    pin(ann, removal, name, [])
    expect try_release(ann, removal).status() == 201
  })
}

// Splitting into words drops, joins or lengthens most of these.
table Piece  | text: Str {
  capital    | "A"
  sharp_s    | "ß"
  ligature   | "ﬃ"
  space      | " "
  apostrophe | "’"
  kana       | "か"
  voicing    | "\u{3099}"
  emoji      | "❤\u{fe0f}"
}

type Pieces = List<Piece> where 1 <= it.size <= 6

test "whatever synonyms and pins are listed can be removed by those names" (pieces: Pieces) {
  set_time_limit(2m)
  part = pieces.map(piece => piece.text).join("")
  with_server(() => {
    ann = hire_ann()
    draft = draft_of(ann, [("tax", "Tax", "")])
    for typed in [part, part.repeat(200 / part.char_count())] {
      _ = put_synonyms(ann, draft, typed, ["tax"])
      _ = put_pins(ann, draft, typed, ["tax"])
    }

    expect try_release(ann, draft).status() == 201
    for (kind, field, empty) in [
      ("synonyms", "word", `{"also":[]}`),
      ("pins", "query", `{"articles":[]}`),
    ] {
      listed = ann.get("/{kind}")
      publish_change(ann, removal => {
        for i in 0..listed.int_at("{kind}.size") {
          name = listed.text_at("{kind}.{i}.{field}")
          expect ann.put("{removal}/{kind}/{name.percent_encode()}", empty).status() == 200
        }
      })

      expect ann.get("/{kind}").json_at(kind) == "[]"
    }
  })
}

// Each of these separates words, and many mean something in an address.
fn separators() -> List<Text> {
  marks = List
    .filled_by(95, n => u8(32 + n))
    .filter(byte => not byte.is_letter() and not byte.is_digit() and byte != '\'')
  marks.map(byte => Text("{Char(byte)}")) + ["//", " / ", "/.../", "\u{ff0f}", "\u{2028}"]
}

test "punctuation that separates a search's words acts as a space does in a pin or a synonym" {
  set_time_limit(2m)
  (kind, field) = each(("pins", "articles"), ("synonyms", "also"))
  with_server(() => {
    ann = open_shop()
    for separator in separators() {
      expect found("gift{separator}card") == found("gift card")
      for spaced in ["gift card", " gift "] {
        for listed in [["cart"][..], []] {
          body = json.object().put(field, listed).finish()
          expect drafting(ann, kind, spaced.replace(" ", separator), body)
            == drafting(ann, kind, spaced, body)
        }
      }
    }
  })
}

// The library allows neither in a path, so NOTES.md says to type a space.
test "a pin's address can't have a control character, or just . or .. between slashes" {
  with_server(() => {
    ann = hire_ann()
    for odd in ["\u{0}", "\t", "\n", "\u{7f}", "/./", "/../"] {
      expect drafting(ann, "pins", "gift{odd}card", `{"articles":[]}`).contains("odd_path")
    }
  })
}

// Returns the changes that this makes in a new draft, or else the refusal.
fn drafting(writer: TestClient, kind: Str, typed: Str, body: Str) -> Text {
  draft = new_draft(writer)
  reply = writer.put("{draft}/{kind}/{typed.percent_encode()}", body)
  outcome = if reply.status() == 200 { writer.get(draft).json_at("changes") } else { reply.body }
  expect writer.delete(draft).status() == 204
  outcome
}

test "the matching is drafted, listed, undone and released" {
  with_server(() => {
    ann = hire_ann()
    exact = `{"forms":false,"typos":false,"literal":[]}`
    draft = draft_matching(ann, setting(false, true))
    expect ann.delete("{draft}/changes/matching/all").status() == 200
    expect ann.get(draft).json_at("changes") == "[]"

    _ = ann.put("{draft}/matching", setting(false, true))
    _ = ann.put("{draft}/matching", setting(true, false, ["News", "Café!", "news"]))
    expect ann.get(draft).json_at("changes")
      == `[{"kind":"matching","name":"all","forms":true,"typos":false,"literal":["news","cafe"]}]`
    expect ann.get("/matching").body == exact

    expect try_release(ann, draft).json_at("changed") == `[{"kind":"matching","name":"all"}]`
    kill()
    start([])
    expect ann.get("/matching").body == `{"forms":true,"typos":false,"literal":["news","cafe"]}`
    publish_matching(ann, exact)
    expect ann.get("/matching").body == exact
  })
}

test "the matching is two booleans and up to 200 single words, all required" {
  with_server(() => {
    ann = hire_ann()
    words = List.filled_by(201, i => "w{i}")
    draft = draft_matching(ann, setting(true, true, words[..200]))
    for bad in [
      `{"forms":true,"literal":[]}`,
      `{"typos":true,"literal":[]}`,
      `{"forms":true,"typos":true}`,
      `{"forms":true,"typos":true,"literal":null}`,
      `{"forms":null,"typos":true,"literal":[]}`,
      `{"forms":"true","typos":1,"literal":[]}`,
      `{"forms":true,"typos":true,"literal":"news"}`,
      `{"forms":true,"typos":true,"literal":["gift card"]}`,
      `{"forms":true,"typos":true,"literal":[""]}`,
      `{"forms":true,"typos":true,"literal":[],"plurals":true}`,
      setting(true, true, words),
      setting(true, true, words.map(_ => "same")),
    ] {
      expect ann.put("{draft}/matching", bad).status() == 400
    }

    expect ann.get(draft).int_at("changes.0.literal.size") == 200
    expect ann.put("/drafts/unknown/matching", setting(true, true)).status() == 404
  })
}

test "any role reads the matching, and only a writer drafts it" {
  with_server(() => {
    (draft, lee) = (new_draft(hire("wes", ["writer"])), hire("lee", ["lead"]))
    expect lee.put("{draft}/matching", setting(true, true)).status() == 403
    expect lee.get("/matching").status() == 200
    expect hire("nobody", []).get("/matching").status() == 403
    expect anonymous().get("/matching").status() == 401
  })
}
