import server/access_test { Customer }
import server/request_search
import server/scenarios
import ./scenes {
  draft_of, give_synonyms, hire, logged_in, open_shop, person, pin, protect, resolve, setting,
  stamp_of, try_release, with_server,
}

with scenarios

test "a change of roles applies at once to the tokens that a member already has" {
  with_server(() => {
    (ann, admin) = (open_shop(), logged_in("admin"))
    roles = "/staff/{admin.post("/staff", person("ed", ["editor"])).text_at("id")}/roles"
    ed = logged_in("ed")
    stamp = stamp_of(ed, draft_of(ann, [("tips", "Tips", "Hello")]))

    expect admin.put(roles, `{"roles":["writer"]}`).status() == 200
    for refusal in [ed.post("/releases", stamp), ed.delete("/articles/gifts")] {
      expect refusal.status() == 403 and refusal.text_at("error") == "wrong_role"
    }

    expect admin.put(roles, `{"roles":["editor"]}`).status() == 200
    expect ed.post("/releases", stamp).status() == 201
  })
}

// All staff work on the one help center, so each "customer" here is a team that shares it.
fn set_up_team(name: Str) -> Customer {
  (writer, lead) = (hire("{name}-writer", ["writer"]), hire("{name}-lead", ["lead"]))
  (editor, nobody) = (hire("{name}-editor", ["editor"]), hire("{name}-nobody", []))
  overtaken = draft_of(writer, [("tax", "Old tax", name), ("fees", "Old fees", name)])
  first = draft_of(writer, [("tax", "Tax", name), ("fees", "Fees", name)])
  give_synonyms(writer, first, "vat", ["tax"])
  pin(writer, first, "fees", ["fees"])
  _ = writer.put("{first}/matching", setting(true, true, ["fees"]))
  released = try_release(editor, first)
  expect released.status() == 201
  expect resolve(writer, overtaken, "articles", "fees", released.int_at("number")).status() == 200
  _ = protect(lead, "tax", "tax", 1)

  draft = draft_of(writer, [("forms", "Tax tax", name), ("spare", "Spare", name)])
  _ = writer.delete("{draft}/articles/tax")
  _ = writer.delete("{draft}/changes/articles/spare")
  for path in ["/search", "/suggest", "{draft}/search", "{draft}/explain"] {
    _ = writer.get("{path}?q=tax")
  }

  Customer {
    people: [writer, lead, editor, nobody],
    staff: [logged_in("admin")],
    staff_only: ["/staff/*"],
    refused: [
      (writer, "POST PUT DELETE /* except /drafts/* /login /logout /password"),
      (lead, "POST PUT DELETE /* except /searches/* /login /logout /password"),
      (editor, "POST PUT DELETE /* except /releases /articles/* /login /logout /password"),
      (nobody, "/* except /search /suggest /articles/* /healthz /login /logout /password"),
      (nobody, "DELETE /articles/*"),
    ],
  }
}

// The search below finds a takedown by itself, and never gets a draft released if it starts here.
fn set_up_team_with_takedown(name: Str) -> Customer {
  team = set_up_team(name)
  [writer, _, editor, _] = team.people else panic("a team has four people")
  expect try_release(editor, draft_of(writer, [("old", "Old", name)])).status() == 201
  expect editor.delete("/articles/old").status() == 200
  team
}

test "each route refuses those without its role" {
  set_time_limit(5m)
  access_test.run(with_server, set_up_team_with_takedown, [
    :shared("/*"),
    :shared_reply("GET /articles/:article"),
  ])
}

// This fails if a generated request breaks a rule in state.stet, causes a panic or gets a 500.
test "no sequence of requests breaks a rule" (seed: request_search.Seed) {
  set_time_limit(5m)
  request_search.run(with_server, seed, set_up_team)
}
