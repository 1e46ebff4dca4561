import tasks
import server/scenarios { anonymous, kill, power_loss, start }
import ./scenes {
  draft_of, found, give_synonyms, hire, hire_ann, open_shop, pin, publish, put_article,
  record_count, search_for, stamp_of, try_release, with_server,
}

with scenarios

test "customers get the previewed results after the release, and the old ones until then" {
  with_server(() => {
    ann = hire_ann()
    publish(ann, [("m", "Tax", ""), ("old", "Tax forms", "")])
    published = search_for("tax forms").body

    draft = draft_of(ann, [("z", "Tax", ""), ("a", "Tax", "")])
    expect ann.delete("{draft}/articles/old").status() == 200
    previewed = ann.get("{draft}/search?q=tax+forms").body
    expect search_for("tax forms").body == published

    released = try_release(ann, draft)
    expect released.int_at("number") == 2 and released.int_at("changed.size") == 3
    power_loss()
    start([])
    expect search_for("tax forms").body == previewed
    expect found("tax forms") == "a m z"
    expect ann.get(draft).status() == 404
    expect ann.get("/releases").json_at("releases.0") == released.body
  })
}

test "a release has every change of its draft, and none of another's" {
  with_server(() => {
    ann = hire_ann()
    publish(ann, [("kept", "Kept", "")])

    // Each draft's three changes share a name.
    names = ["fees", "tax", "vat"]
    drafts = names.map(name => {
      draft = draft_of(ann, [(name, name, "")])
      give_synonyms(ann, draft, name, ["levy"])
      pin(ann, draft, name, ["kept"])
      draft
    })

    others = [ann.get(drafts[0]).body, ann.get(drafts[2]).body]
    expect try_release(ann, drafts[1]).int_at("changed.size") == 3
    expect found("fees kept tax vat") == "kept tax"
    expect ann.get("/synonyms").json_at("synonyms") == `[{"word":"tax","also":["levy"]}]`
    expect ann.get("/pins").json_at("pins") == `[{"query":"tax","articles":["kept"]}]`
    expect others == [ann.get(drafts[0]).body, ann.get(drafts[2]).body]
  })
}

test "a stamp is stale once its draft is edited, or another is released" {
  with_server(() => {
    ann = hire_ann()
    draft = draft_of(ann, [("a", "Tax", "")])
    before_edit = stamp_of(ann, draft)
    _ = put_article(ann, draft, "b", "Tax")
    expect ann.post("/releases", before_edit).text_at("error") == "stale_preview"

    before_other = stamp_of(ann, draft)
    publish(ann, [("c", "Tax", "")])
    expect ann.post("/releases", before_other).text_at("error") == "stale_preview"
    expect found("tax") == "c"
    expect try_release(ann, draft).status() == 201 and found("tax") == "a b c"
  })
}

test "it takes an editor to release" {
  with_server(() => {
    wes = hire("wes", ["writer", "lead"])
    draft = draft_of(wes, [("a", "Tax", "")])
    expect try_release(wes, draft).status() == 403
    expect try_release(hire("ed", ["editor"]), draft).text_at("editor") == "ed"
  })
}

test "when a release races an edit, what goes out is what was previewed" {
  with_server(() => {
    ann = hire_ann()
    draft = draft_of(ann, [("a", "Tax", "")])
    stamp = stamp_of(ann, draft)
    statuses = simulate(only: [], () => tasks.map_index(2, i => {
      if i == 0 {
        ann.post("/releases", stamp).status()
      } else {
        put_article(ann, draft, "b", "Tax").status()
      }
    }))

    expect (statuses == [201, 404] and found("tax") == "a")
      or (statuses == [409, 200] and found("tax") == "")
  })
}

test "whatever fails, a release is whole or absent, and a retry doesn't repeat it" {
  with_server(() => {
    ann = hire_ann()
    stamp = stamp_of(ann, draft_of(ann, [("a", "Tax", ""), ("b", "Tax", "")]))
    retrying = ann.with_header("idempotency-key", "k")
    reply = simulate(() => retrying.post("/releases", stamp))
    expect found("tax") == "a b" or (found("tax") == "" and reply.end is not :status(201))

    expect retrying.post("/releases", stamp).int_at("number") == 1
    expect found("tax") == "a b" and record_count(ann) == 1
  })
}

test "repeating a release's key after a takedown and a crash doesn't bring the article back" {
  with_server(() => {
    ann = open_shop()
    stamp = stamp_of(ann, draft_of(ann, [("tips", "Tips", "Hello")]))
    retrying = ann.with_header("idempotency-key", "one")
    first = retrying.post("/releases", stamp)
    expect first.status() == 201 and first.int_at("number") == 2
    expect ann.delete("/articles/tips").int_at("number") == 3

    kill()
    start([])
    repeat = retrying.post("/releases", stamp)
    expect repeat.status() == 201 and repeat.body == first.body
    expect anonymous().get("/articles/tips").status() == 404 and record_count(ann) == 3
  })
}
