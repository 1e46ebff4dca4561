// These tests run the real server on a simulated network, disk and clock.
import server/scenarios { anonymous }

fn with_server(scene: fn()) { scenarios.run(main, scene) }

test "a new help center has no articles" with scenarios {
  with_server(() => {
    expect anonymous().get("/articles/refunds").status() == 404
    expect anonymous().get("/articles/Not_An_Id").status() == 404
  })
}
