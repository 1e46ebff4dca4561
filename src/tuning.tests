import server/scenarios
import ./scenes { found, hire_ann, new_draft, publish, try_release, with_server }

with scenarios

test "synonyms are drafted, released and removed" {
  with_server(() => {
    ann = hire_ann()
    publish(ann, [("tax", "Tax", "")])
    draft = new_draft(ann)
    expect ann.put("{draft}/synonyms/VAT", `{"also":["Tax","tax","vat","duty"]}`).status() == 200
    expect ann.get("{draft}/search?q=vat").text_at("results.0.article") == "tax"
    expect found("vat") == ""

    expect try_release(ann, draft).status() == 201 and found("vat") == "tax"
    expect ann.get("/synonyms").json_at("synonyms") == `[{"word":"vat","also":["tax","duty"]}]`

    removal = new_draft(ann)
    expect ann.put("{removal}/synonyms/vat", `{"also":[]}`).status() == 200
    expect try_release(ann, removal).status() == 201 and found("vat") == ""
    expect ann.get("/synonyms").json_at("synonyms") == "[]"
  })
}

test "synonyms are single words, and a word has at most five" {
  with_server(() => {
    ann = hire_ann()
    draft = new_draft(ann)
    expect ann.put("{draft}/synonyms/log%20in", `{"also":["login"]}`).status() == 400
    expect ann.put("{draft}/synonyms/login", `{"also":["log in"]}`).status() == 400
    expect ann.put("{draft}/synonyms/a", `{"also":["b","c","d","e","f","g"]}`).status() == 400
    expect ann.put("{draft}/synonyms/a", `{"also":["b","c","d","e","f"]}`).status() == 200
  })
}
