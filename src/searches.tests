import server/scenarios
import ./scenes { common_search, hire, hire_ann, new_draft, protect, stamp_of, with_server }

with scenarios

test "a lead keeps the list, and other staff only read it" {
  with_server(() => {
    (lee, ed) = (hire("lee", ["lead"]), hire("ed", ["writer", "editor"]))
    path = protect(lee, "Tax form", "tax", 3)
    relaxed = common_search("Tax form", "tax", 10, is_protected: false)
    expect ed.post("/searches", relaxed).status() == 403
    expect ed.put(path, relaxed).status() == 403 and ed.delete(path).status() == 403
    expect ed.get("/searches")
      .contains(`"query":"Tax form","expected":"tax","top":3,"protected":true`)

    expect lee.put(path, relaxed).status() == 200
    expect ed.get("/searches").contains(`"top":10,"protected":false`)
    expect lee.delete(path).status() == 204
    expect lee.delete(path).status() == 404 and lee.put(path, relaxed).status() == 404
  })
}

test "a common search is checked as it comes in" {
  with_server(() => {
    ann = hire_ann()
    for bad in [
      common_search("tax", "tax", 0),
      common_search("tax", "tax", 11),
      common_search("?", "tax", 1),
      common_search("a b c d e f g h i j k l m", "tax", 1),
      common_search("tax", "Not an id", 1),
      Text(`{"query":"tax","expected":"tax","top":1}`),
    ] {
      expect ann.post("/searches", bad).status() == 400
    }

    for _ in 0..500 { _ = protect(ann, "a b c d e f g h i j k l", "tax", 10) }
    expect ann.post("/searches", common_search("tax", "tax", 1)).text_at("error")
      == "too_many_searches"
  })
}

test "a stamp is stale once the list changes" {
  with_server(() => {
    ann = hire_ann()
    stamp = stamp_of(ann, new_draft(ann))
    _ = protect(ann, "tax", "tax", 1)
    expect ann.post("/releases", stamp).text_at("error") == "stale_preview"
  })
}
