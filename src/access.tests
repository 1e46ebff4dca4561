import server/scenarios
import ./scenes { draft_of, logged_in, open_shop, person, stamp_of, with_server }

with scenarios

test "a change of roles applies at once to the tokens that a member already has" {
  with_server(() => {
    (ann, admin) = (open_shop(), logged_in("admin"))
    roles = "/staff/{admin.post("/staff", person("ed", ["editor"])).text_at("id")}/roles"
    ed = logged_in("ed")
    stamp = stamp_of(ed, draft_of(ann, [("tips", "Tips", "Hello")]))

    expect admin.put(roles, `{"roles":["writer"]}`).status() == 200
    for refusal in [ed.post("/releases", stamp), ed.delete("/articles/gifts")] {
      expect refusal.status() == 403 and refusal.text_at("error") == "wrong_role"
    }

    expect admin.put(roles, `{"roles":["editor"]}`).status() == 200
    expect ed.post("/releases", stamp).status() == 201
  })
}
