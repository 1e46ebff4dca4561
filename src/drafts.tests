import tasks
import server/scenarios { anonymous, kill, start }
import ./scenes { draft_of, hire, hire_ann, new_draft, with_server }

with scenarios

test "a draft keeps its latest change to each article, through a crash" {
  with_server(() => {
    ann = hire_ann()
    draft = draft_of(ann, [("tax", "Tax", "old"), ("fees", "Fees", ""), ("tax", "Tax", "new")])
    expect ann.delete("{draft}/changes/articles/fees").int_at("revision") == 4
    expect ann.delete("{draft}/changes/articles/fees").status() == 404

    kill()
    start([])
    expect ann.get(draft).json_at("changes")
      == `[{"kind":"articles","name":"tax","title":"Tax","body":"new"}]`

    expect anonymous().get("/articles/tax").status() == 404
    expect ann.delete(draft).status() == 204
    expect ann.get(draft).status() == 404 and ann.get("/drafts").int_at("drafts.size") == 0
    expect scenes.put_article(ann, draft, "tax", "Tax").status() == 404
  })
}

test "an article is checked as it comes in" {
  with_server(() => {
    ann = hire_ann()
    draft = new_draft(ann)
    expect scenes.put_article(ann, draft, "a", " ").status() == 400
    expect scenes.put_article(ann, draft, "a", "é".repeat(201)).status() == 400
    expect scenes.put_article(ann, draft, "a", "A", "x".repeat(20_001)).status() == 400
    expect scenes.put_article(ann, draft, "A", "A").status() == 404
    expect ann.delete("{draft}/articles/unpublished").status() == 404
    expect scenes.put_article(ann, draft, "a", "é".repeat(200), "\u{1}".repeat(20_000)).status()
      == 200
  })
}

test "staff read drafts, and only writers change them" {
  with_server(() => {
    draft = draft_of(hire("wes", ["writer"]), [("tax", "Tax", "")])
    (lee, nobody) = (hire("lee", ["lead", "editor"]), hire("nobody", []))
    expect lee.get(draft).status() == 200
    expect nobody.get(draft).status() == 403 and anonymous().get(draft).status() == 401
    expect lee.post("/drafts", `{"name":"Mine"}`).status() == 403
    expect scenes.put_article(lee, draft, "tax", "Mine").status() == 403
    expect lee.delete("{draft}/changes/articles/tax").status() == 403
    expect lee.delete(draft).status() == 403
  })
}

test "writers who edit one draft at once all keep their changes" {
  with_server(() => {
    writers = [hire("ann", ["writer"]), hire("bo", ["writer"]), hire("cy", ["writer"])]
    draft = new_draft(writers[0])
    revisions = simulate(only: [], () => tasks.map_index(3, i => {
      scenes.put_article(writers[i], draft, "a{i}", "Title").int_at("revision")
    }))

    expect revisions.sorted() == [1, 2, 3]
    expect writers[0].get(draft).int_at("changes.size") == 3
  })
}

test "there are at most 100 drafts, of 200 changes each" {
  with_server(() => {
    ann = hire_ann()
    for _ in 0..99 { _ = new_draft(ann) }
    draft = new_draft(ann)
    expect ann.post("/drafts", `{"name":"More"}`).text_at("error") == "too_many_drafts"

    for i in 0..200 {
      expect scenes.put_article(ann, draft, "a{i}", "A").status() == 200
    }

    expect scenes.put_article(ann, draft, "more", "A").text_at("error") == "too_many_changes"
    expect scenes.put_article(ann, draft, "a0", "Edited").int_at("revision") == 201
  })
}

test "the longest name that fits in a path is just not found" {
  with_server(() => {
    (ann, long) = (hire_ann(), "x".repeat(4_000))
    expect ann.delete("{new_draft(ann)}/changes/pins/{long}").status() == 404
    expect ann.get("/drafts/{long}").status() == 404
      and ann.delete("/drafts/{long}").status() == 404
  })
}
