import server/scenarios { anonymous }
import ./scenes {
  found, hire_ann, new_draft, pin, publish_change, put_article, try_release, with_server,
}

with scenarios

test "a new help center has no articles" {
  with_server(() => {
    expect anonymous().get("/articles/refunds").status() == 404
    expect anonymous().get("/articles/Not_An_Id").status() == 404
  })
}

test "a search is checked as it comes in" {
  with_server(() => {
    expect anonymous().get("/search?q=refund").body == `{"total":0,"results":[]}`
    expect anonymous().get("/search?q=%3F").int_at("total") == 0
    for bad in ["", "q={"a".repeat(201)}", "q=a&limit=0", "q=a&limit=101", "q=a&offset=-1"] {
      expect anonymous().get("/search?{bad}").status() == 400
    }
  })
}

test "results come in pages, and an article can be read" {
  with_server(() => {
    ann = hire_ann()
    publish_change(ann, draft => {
      for i in 10..22 { _ = put_article(ann, draft, "a{i}", "Tax", "Part {i}") }
    })

    expect found("tax") == "a10 a11 a12 a13 a14 a15 a16 a17 a18 a19"
    rest = anonymous().get("/search?q=tax&offset=10")
    expect rest.int_at("total") == 12 and rest.int_at("results.size") == 2
    expect rest.int_at("results.0.position") == 11 and rest.text_at("results.0.article") == "a20"
    expect rest.text_at("results.0.title") == "Tax" and rest.json_at("results.0.pinned") == "false"
    expect anonymous().get("/search?q=tax&offset=4294967295").json_at("results") == "[]"
    expect anonymous().get("/articles/a21").body
      == `{"article":"a21","title":"Tax","body":"Part 21"}`
  })
}

test "a title is suggested once it's released, and until its removal is" {
  with_server(() => {
    ann = hire_ann()
    suggested = `[{"article":"merger","title":"Our merger"}]`
    draft = new_draft(ann)
    _ = put_article(ann, draft, "merger", "Our merger")
    expect anonymous().get("/suggest?q=mer").json_at("suggestions") == "[]"
    expect try_release(ann, draft).status() == 201

    removal = new_draft(ann)
    _ = ann.delete("{removal}/articles/merger")
    expect anonymous().get("/suggest?q=mer").json_at("suggestions") == suggested
    expect try_release(ann, removal).status() == 201
    expect anonymous().get("/suggest?q=mer").json_at("suggestions") == "[]"
  })
}

test "an emoji neither hides the word after it, nor counts as a word" {
  with_server(() => {
    ann = hire_ann()
    draft = new_draft(ann)
    _ = put_article(ann, draft, "scams", "⚠\u{fe0f}Warning about scams")
    _ = put_article(ann, draft, "thanks", "We ❤\u{fe0f} you")
    _ = put_article(ann, draft, "returns", "Returns")
    pin(ann, draft, "refund", ["returns"])
    expect try_release(ann, draft).status() == 201

    expect found("warning") == "scams"
    expect anonymous().get("/suggest?q=warn").text_at("suggestions.0.article") == "scams"
    expect found("refund ☹\u{fe0f}") == "returns"
  })
}
