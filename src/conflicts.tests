// A draft doesn't silently overwrite a release that came after it was started.
import tasks
import server/scenarios { anonymous, Reply, TestClient }
import ./agreement { expect_published, try_taking_down }
import ./edits { search_name }
import ./model { Edit, edit_among, FewEdits, Id, Model }
import ./scenes {
  draft_matching, draft_of, hire, hire_ann, new_draft, publish, put_article, resolve, setting,
  stamp_of, try_drafting, try_release, with_server,
}

with scenarios

test "a draft doesn't overwrite a later release until a writer resolves the conflict" {
  with_server(() => {
    ann = hire_ann()
    publish(ann, [("tax", "Tax", "first")])
    slow = draft_of(ann, [("tax", "Tax", "slow"), ("fees", "Fees", "")])
    publish(ann, [("tax", "Tax", "quick"), ("other", "Other", "")])

    conflict = `[{"problem":"conflict","kind":"articles","name":"tax","release":2}]`
    expect ann.get("{slow}/preview").json_at("blockers") == conflict
    _ = put_article(ann, slow, "fees", "Our fees")
    expect try_release(ann, slow).json_at("blockers") == conflict

    _ = put_article(ann, slow, "tax", "Tax", "quick and slow")
    unresolved = stamp_of(ann, slow)
    expect resolve(ann, slow, "articles", "tax", 2).status() == 200
    expect ann.post("/releases", unresolved).text_at("error") == "stale_preview"

    _ = put_article(ann, slow, "tax", "Tax", "quick, and slow")
    expect try_release(ann, slow).status() == 201
  })
}

test "no way of saving a change gets it past a release that its writer hasn't seen" {
  with_server(() => {
    ann = hire_ann()
    publish(ann, [("returns", "Returns", "30 days")])
    slow = new_draft(ann)
    way = each("saves again", "undoes and saves again", "saves late")
    if way != "saves late" {
      _ = put_article(ann, slow, "returns", "Returns", "30 days. Fre label")
    }

    publish(ann, [("returns", "Returns", "14 days")])
    if way == "undoes and saves again" {
      expect ann.delete("{slow}/changes/articles/returns").status() == 200
    }

    expect put_article(ann, slow, "returns", "Returns", "30 days. Free label").status() == 200
    refusal = try_release(ann, slow)
    expect refusal.status() == 409 and refusal.int_at("blockers.0.release") == 2
    expect anonymous().get("/articles/returns").text_at("body") == "14 days"
  })
}

test "a conflict is resolved by a writer, for one change, and for the one release that they name" {
  with_server(() => {
    ann = hire_ann()
    slow = draft_of(ann, [("fees", "Fees", "slow"), ("tax", "Tax", "slow")])
    expect resolve(ann, slow, "articles", "tax", 0).text_at("error") == "no_such_conflict"
    publish(ann, [("fees", "Fees", "first"), ("tax", "Tax", "first"), ("vat", "VAT", "")])
    expect resolve(hire("ed", ["lead", "editor"]), slow, "articles", "tax", 1).status() == 403
    expect resolve(ann, slow, "articles", "vat", 1).status() == 404
    expect resolve(ann, slow, "articles", "tax", 2).text_at("error") == "no_such_conflict"

    expect resolve(ann, slow, "articles", "tax", 1).status() == 200
    expect try_release(ann, slow).json_at("blockers")
      == `[{"problem":"conflict","kind":"articles","name":"fees","release":1}]`

    publish(ann, [("tax", "Tax", "second")])
    expect resolve(ann, slow, "articles", "fees", 1).status() == 200
    expect resolve(ann, slow, "articles", "tax", 1).text_at("error") == "no_such_conflict"
    expect try_release(ann, slow).json_at("blockers")
      == `[{"problem":"conflict","kind":"articles","name":"tax","release":2}]`
  })
}

test "a release that races a save and a resolution still isn't overwritten" {
  with_server(() => {
    ann = hire_ann()
    slow = draft_of(ann, [("tax", "Tax", "slow")])
    publish(ann, [("tax", "Tax", "first")])
    stamp = stamp_of(ann, draft_of(ann, [("tax", "Tax", "second")]))
    statuses = simulate(only: [], () => tasks.map_index(3, i => match i {
      0 => ann.post("/releases", stamp).status()
      1 => put_article(ann, slow, "tax", "Tax", "slow and first").status()
      else => resolve(ann, slow, "articles", "tax", 1).status()
    }))

    expect statuses == [201, 200, 200] or statuses == [201, 200, 409]
    expect try_release(ann, slow).int_at("blockers.0.release") == 2
  })
}

test "of two drafts that set the matching, the later has a conflict until it's undone or resolved" {
  with_server(() => {
    ann = hire_ann()
    bodies = [setting(true, false), setting(false, true)]
    drafts = bodies.map(body => draft_matching(ann, body))
    stamps = drafts.map(draft => stamp_of(ann, draft))
    statuses =
      simulate(only: [], () => tasks.map_index(2, i => ann.post("/releases", stamps[i]).status()))

    expect statuses.sorted() == [201, 409]
    (first, later) = if statuses[0] == 201 { (0, 1) } else { (1, 0) }
    expect try_release(ann, drafts[later]).json_at("blockers")
      == `[{"problem":"conflict","kind":"matching","name":"all","release":1}]`

    is_resolved = each(false, true)
    _ = if is_resolved {
      resolve(ann, drafts[later], "matching", "all", 1)
    } else {
      ann.delete("{drafts[later]}/changes/matching/all")
    }

    expect try_release(ann, drafts[later]).status() == 201
    expect ann.get("/matching").body == bodies[if is_resolved { later } else { first }]
  })
}

type Step = save(Edit) | undo | resolve | release | take_down(Id)
type Steps = List<(Bool, Step)> where 20 <= it.size <= 40

// Its maps go by a change's kind and name. `missed` has the last release to change each since the
// draft was started, and `accepted` has the one that a writer has agreed to overwrite.
data OpenDraft {
  path: Text,
  edits: Map<(Text, Text), Edit> = Map(),
  missed: Map<(Text, Text), Int> = Map(),
  accepted: Map<(Text, Text), Int> = Map(),
}

fn OpenDraft.conflicts(self) -> List<(Text, Text, Int)> {
  @edits.keys().sorted().filter_map(target => {
    release = try @missed.get(target)
    if @accepted.get(target) == release { none } else { (target.0, target.1, release) }
  })
}

fn target_of(change: Edit) -> (Text, Text) {
  match change {
    :write(id, _) | :remove(id) => ("articles", id.name)
    :synonyms(word, _) => ("synonyms", word.name)
    :pins(words, _) => ("pins", search_name(words))
    :matching(_) => ("matching", "all")
  }
}

fn conflicts_shown(preview: Reply) -> List<(Text, Text, Int)> {
  List
    .filled_by(preview.int_at("blockers.size"), i => "blockers.{i}")
    .filter(path => preview.text_at("{path}.problem") == "conflict")
    .map(
      path => (
        preview.text_at("{path}.kind"),
        preview.text_at("{path}.name"),
        preview.int_at("{path}.release"),
      )
    )
}

// Each draft starts with the `contested` edits, so that the two often change the same things.
test "two open drafts get just the conflicts that the model does" (
  contested: FewEdits,
  steps: Steps,
) {
  set_time_limit(5m)
  with_server(() => {
    ann = hire_ann()
    var model = Model {}, releases = 0
    var drafts = List.filled_by(2, _ => open_draft(ann, contested, model))
    for (is_first, step) in steps {
      (own, other) = if is_first { (0, 1) } else { (1, 0) }
      path = drafts[own].path
      match step {
        :save(change) => drafts[own].save(ann, change, model)
        :undo => if drafts[own].edits.keys().last() is some(target) {
          expect ann.delete("{path}/changes/{target.0}/{target.1.percent_encode()}").status() == 200
          _ = drafts[own].edits.swap_remove(target)
          _ = drafts[own].accepted.swap_remove(target)
        }
        :resolve => if drafts[own].conflicts().last() is some((kind, name, release)) {
          expect resolve(ann, path, kind, name, release).status() == 200
          drafts[own].accepted[(kind, name)] = release
        }
        :release => {
          proposed = model.after(drafts[own].edits.values())
          is_safe = drafts[own].conflicts().is_empty() and not proposed.content.has_broken_pin()
          expect try_release(ann, path).status() == if is_safe { 201 } else { 409 }
          if is_safe {
            (model, releases) = (proposed, releases + 1)
            for target in drafts[own].edits.keys() { drafts[other].missed[target] = releases }
            drafts[own] = open_draft(ann, contested, model)
          }

          expect_published(model)
        }
        :take_down(id) => {
          changed = try_taking_down(ann, id.among(2), edit model, [])
          if not changed.is_empty() { releases += 1 }
          for edit draft in drafts {
            for target in changed { draft.missed[target] = releases }
          }
        }
      }

      for draft in drafts {
        expect conflicts_shown(ann.get("{draft.path}/preview")) == draft.conflicts()
      }
    }
  })
}

fn open_draft(writer: TestClient, edits: [Edit], published: Model) -> OpenDraft {
  var draft = OpenDraft { path: new_draft(writer) }
  for change in edits { draft.save(writer, change, published) }
  draft
}

fn OpenDraft.save(edit self, writer: TestClient, drawn: Edit, published: Model) {
  change = edit_among(drawn, 2)
  if try_drafting(writer, @path, change, published.content) { @edits[target_of(change)] = change }
}
