import server/scenarios { anonymous }
import ./scenes { with_server }

with scenarios

test "a new help center has no articles" {
  with_server(() => {
    expect anonymous().get("/articles/refunds").status() == 404
    expect anonymous().get("/articles/Not_An_Id").status() == 404
  })
}

test "a search is checked as it comes in" {
  with_server(() => {
    expect anonymous().get("/search?q=refund").body == `{"total":0,"results":[]}`
    expect anonymous().get("/search?q=%3F").int_at("total") == 0
    for bad in ["", "q={"a".repeat(201)}", "q=a&limit=0", "q=a&limit=101", "q=a&offset=-1"] {
      expect anonymous().get("/search?{bad}").status() == 400
    }
  })
}
