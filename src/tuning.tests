import server/scenarios
import ./scenes { draft_of, found, hire_ann, new_draft, publish, try_release, with_server }

with scenarios

test "synonyms are drafted, released and removed" {
  with_server(() => {
    ann = hire_ann()
    publish(ann, [("tax", "Tax", "")])
    draft = new_draft(ann)
    expect ann.put("{draft}/synonyms/VAT", `{"also":["Tax","tax","vat","duty"]}`).status() == 200
    expect ann.get("{draft}/search?q=vat").text_at("results.0.article") == "tax"
    expect found("vat") == ""

    expect try_release(ann, draft).status() == 201 and found("vat") == "tax"
    expect ann.get("/synonyms").json_at("synonyms") == `[{"word":"vat","also":["tax","duty"]}]`

    removal = new_draft(ann)
    expect ann.put("{removal}/synonyms/vat", `{"also":[]}`).status() == 200
    expect try_release(ann, removal).status() == 201 and found("vat") == ""
    expect ann.get("/synonyms").json_at("synonyms") == "[]"
  })
}

test "synonyms are single words, and a word has at most five" {
  with_server(() => {
    ann = hire_ann()
    draft = new_draft(ann)
    expect ann.put("{draft}/synonyms/log%20in", `{"also":["login"]}`).status() == 400
    expect ann.put("{draft}/synonyms/login", `{"also":["log in"]}`).status() == 400
    expect ann.put("{draft}/synonyms/a", `{"also":["b","c","d","e","f","g"]}`).status() == 400
    expect ann.put("{draft}/synonyms/a", `{"also":["b","c","d","e","f"]}`).status() == 200
  })
}

test "pins are drafted, released and removed" {
  with_server(() => {
    ann = hire_ann()
    publish(ann, [("form", "Tax form", ""), ("help", "Contact us", "")])
    draft = new_draft(ann)
    expect ann.put("{draft}/pins/Tax%20form", `{"articles":["help","help"]}`).status() == 400
    expect ann.put("{draft}/pins/%3F", `{"articles":["help"]}`).status() == 400
    expect ann.put("{draft}/pins/Tax%20form", `{"articles":["help"]}`).status() == 200
    expect ann.get("{draft}/search?q=tax+form").json_at("results.0.pinned") == "true"
    expect found("tax form") == "form"

    expect try_release(ann, draft).status() == 201 and found("tax form") == "help form"
    expect ann.get("/pins").json_at("pins") == `[{"query":"form tax","articles":["help"]}]`

    removal = new_draft(ann)
    expect ann.put("{removal}/pins/form%20tax", `{"articles":[]}`).status() == 200
    expect try_release(ann, removal).status() == 201 and found("tax form") == "form"
    expect ann.get("/pins").json_at("pins") == "[]"
  })
}

test "a pin can be removed by the name that its blocker gives, though no search is typed that way" {
  with_server(() => {
    ann = hire_ann()
    draft = draft_of(ann, [("tax", "Tax", "")])
    typed = "ß".repeat(101)  // Each ß is filed as two letters.
    _ = ann.put("{draft}/pins/{typed.percent_encode()}", `{"articles":["tax"]}`)
    expect try_release(ann, draft).status() == 201

    removal = new_draft(ann)
    _ = ann.delete("{removal}/articles/tax")
    name = try_release(ann, removal).text_at("blockers.0.query")
    expect ann.put("{removal}/pins/{name.percent_encode()}", `{"articles":[]}`).status() == 200
    expect try_release(ann, removal).status() == 201
  })
}

// Splitting into words drops, joins or lengthens most of these.
table Piece  | text: Str {
  capital    | "A"
  sharp_s    | "ß"
  ligature   | "ﬃ"
  space      | " "
  apostrophe | "’"
  kana       | "か"
  voicing    | "\u{3099}"
  emoji      | "❤\u{fe0f}"
}

type Pieces = List<Piece> where 1 <= it.size <= 6

test "whatever synonyms and pins are listed can be removed by those names" (pieces: Pieces) {
  set_time_limit(2m)
  part = pieces.map(piece => piece.text).join("")
  with_server(() => {
    ann = hire_ann()
    draft = draft_of(ann, [("tax", "Tax", "")])
    for typed in [part, part.repeat(200 / part.char_count())] {
      _ = ann.put("{draft}/synonyms/{typed.percent_encode()}", `{"also":["tax"]}`)
      _ = ann.put("{draft}/pins/{typed.percent_encode()}", `{"articles":["tax"]}`)
    }

    expect try_release(ann, draft).status() == 201
    for (kind, field, empty) in [
      ("synonyms", "word", `{"also":[]}`),
      ("pins", "query", `{"articles":[]}`),
    ] {
      (listed, removal) = (ann.get("/{kind}"), new_draft(ann))
      for i in 0..listed.int_at("{kind}.size") {
        name = listed.text_at("{kind}.{i}.{field}")
        expect ann.put("{removal}/{kind}/{name.percent_encode()}", empty).status() == 200
      }

      expect try_release(ann, removal).status() == 201
      expect ann.get("/{kind}").json_at(kind) == "[]"
    }
  })
}
