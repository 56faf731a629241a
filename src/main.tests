// These tests run the real server on a simulated network, disk and clock.
import json
import server/scenarios { TestClient, anonymous, as_user }

fn with_server(scene: fn()) { scenarios.run(main, scene) }

fn credentials(email: Str) -> Text {
  json.object().put("email", email).put("password", "a long password").finish()
}

fn sign_up(name: Str) -> TestClient {
  as_user(name).with_login(anonymous().post("/join", credentials("{name}@example.com")))
}

test "an address has one account, however it's spelled" with scenarios {
  with_server(() => {
    _ = sign_up("zoë")
    respelled = credentials(" ZOE\u{308}@Example.com")
    expect anonymous().post("/join", respelled).status() == 409
    expect anonymous().post("/login", respelled).text_at("email") == "zoë@example.com"
    expect anonymous().post("/join", credentials("zoë")).status() == 400
  })
}

test "a workspace needs an account, a name and at least one place" with scenarios {
  with_server(() => {
    ann = sign_up("ann")
    expect anonymous().post("/workspaces", `{"name":"Acme","places":3}`).status() == 401
    expect ann.post("/workspaces", `{"name":" ","places":3}`).status() == 400
    expect ann.post("/workspaces", `{"name":"Acme","places":0}`).status() == 400
    expect ann.post("/workspaces", `{"name":"Acme","places":3}`).int_at("places") == 3
  })
}

test "an account creates at most 20 workspaces" with scenarios {
  with_server(() => {
    ann = sign_up("ann")
    for count in 1..=21 {
      status = ann.post("/workspaces", `{"name":"Acme","places":3}`).status()
      expect status == if count <= 20 { 201 } else { 409 }
    }
  })
}
