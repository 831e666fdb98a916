// These tests run the real server on a simulated network, disk and clock.
import server/scenarios { TestClient, anonymous, as_user }

fn with_server(scene: fn()) { scenarios.run(main, scene) }

fn sign_up(name: Str) -> TestClient {
  as_user(name).with_login(anonymous().post("/join", "name={name}&password={name}+password", :form))
}

test "a new lab has no certificates, and a stranger can't ask" with scenarios {
  with_server(() => {
    expect sign_up("ann").get("/certificates").body == `{"certificates":[],"next":null}`
    expect anonymous().get("/certificates").status() == 401
  })
}
