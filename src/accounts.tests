import server/scenarios { anonymous }
import ./scenes { hire, logged_in, person, with_server }

with scenarios

test "the admin adds staff, changes their roles and removes them" {
  with_server(() => {
    admin = logged_in("admin")
    added = admin.post("/staff", person("ann", ["editor", "writer", "editor"]))
    expect added.json_at("roles") == `["writer","editor"]`
    expect admin.post("/staff", person("ann", [])).status() == 409
    expect admin.post("/staff", person("bo", ["owner"])).status() == 400

    (ann, path) = (logged_in("ann"), "/staff/{added.text_at("id")}")
    expect admin.put("{path}/roles", `{"roles":["lead"]}`).status() == 200
    expect admin.get("/staff").contains(`"name":"ann","roles":["lead"]`)

    expect admin.delete(path).status() == 204
    expect ann.post("/logout", "").status() == 401
    expect admin.put("{path}/roles", `{"roles":["lead"]}`).status() == 404
    expect admin.get("/staff").int_at("staff.size") == 1
  })
}

test "nobody else manages staff" {
  with_server(() => {
    ann = hire("ann", ["writer", "lead", "editor"])
    expect ann.post("/staff", person("bo", [])).status() == 403
    expect ann.get("/staff").status() == 403
    expect anonymous().post("/staff", person("bo", [])).status() == 401
  })
}

test "staff replace the password that they were given" {
  with_server(() => {
    change = `{"old_password":"ann secret phrase","new_password":"only mine now"}`
    expect hire("ann", []).put("/password", change).status() == 200
    expect anonymous().post("/login", `{"name":"ann","password":"only mine now"}`).status() == 200
    expect anonymous().post("/login", `{"name":"ann","password":"ann secret phrase"}`).status()
      == 401
  })
}

test "logging out ends one session, and a new password ends the rest and gives a new token" {
  with_server(() => {
    sessions = [hire("wes", ["writer"]), logged_in("wes"), logged_in("wes")]
    expect sessions[0].post("/logout", "").status() == 204
    expect sessions.map(it => it.get("/drafts").status()) == [401, 200, 200]

    change = `{"old_password":"wes secret phrase","new_password":"only mine now"}`
    changed = sessions[1].put("/password", change)
    expect changed.status() == 200
    expect sessions.map(it => it.get("/drafts").status()) == [401, 401, 401]
    renewed = anonymous().with_header("authorization", "Bearer {changed.text_at("token")}")
    expect renewed.get("/drafts").status() == 200
    expect anonymous().get("/healthz").status() == 200
  })
}
