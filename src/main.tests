// These tests run the real server on a simulated network, disk and clock.
import json
import server/scenarios { TestClient, anonymous, as_user }

fn with_server(scene: fn()) { scenarios.run(main, scene) }

fn credentials(email: Str) -> Text {
  json.object().put("email", email).put("password", "a long password").finish()
}

fn sign_up(name: Str) -> TestClient {
  as_user(name).with_login(anonymous().post("/join", credentials("{name}@example.com")))
}

test "an address has one account, however it's spelled" with scenarios {
  with_server(() => {
    _ = sign_up("zoë")
    respelled = credentials(" ZOE\u{308}@Example.com")
    expect anonymous().post("/join", respelled).status() == 409
    expect anonymous().post("/login", respelled).text_at("email") == "zoë@example.com"
    expect anonymous().post("/join", credentials("zoë")).status() == 400
  })
}

test "a workspace needs an account, a name and at least one place" with scenarios {
  with_server(() => {
    ann = sign_up("ann")
    expect anonymous().post("/workspaces", `{"name":"Acme","places":3}`).status() == 401
    expect ann.post("/workspaces", `{"name":" ","places":3}`).status() == 400
    expect ann.post("/workspaces", `{"name":"Acme","places":0}`).status() == 400
    expect ann.post("/workspaces", `{"name":"Acme","places":3}`).int_at("places") == 3
  })
}

test "an account creates at most 20 workspaces" with scenarios {
  with_server(() => {
    ann = sign_up("ann")
    for count in 1..=21 {
      status = ann.post("/workspaces", `{"name":"Acme","places":3}`).status()
      expect status == if count <= 20 { 201 } else { 409 }
    }
  })
}

// Creates a workspace with the teams "design" and "sales", and returns its path.
fn found(admin: TestClient, places: Int) -> Text {
  created = admin.post(
    "/workspaces",
    json.object().put("name", "{admin.name}'s").put("places", places).finish(),
  )
  path = "/workspaces/{created.text_at("id")}"
  for team in ["design", "sales"] {
    expect admin.post("{path}/teams", json.object().put("name", team).finish()).status() == 201
  }

  path
}

test "the founder is a workspace's first member, and outsiders can't see it" with scenarios {
  with_server(() => {
    (ann, bo) = (sign_up("ann"), sign_up("bo"))
    acme = found(ann, 3)
    expect ann.get(acme).int_at("members") == 1
    expect ann.get("/workspaces").json_at("items.0.teams") == `["design","sales"]`
    expect bo.get(acme).status() == 404
    expect bo.post("{acme}/teams", `{"name":"legal"}`).status() == 404
    expect bo.get("/workspaces").int_at("items.size") == 0
  })
}

test "a workspace has up to 200 teams, with distinct plain names" with scenarios {
  with_server(() => {
    ann = sign_up("ann")
    teams = "{found(ann, 3)}/teams"
    expect ann.post(teams, `{"name":"design"}`).text_at("error") == "team_exists"
    expect ann.post(teams, `{"name":"Design"}`).status() == 400
    for count in 3..=201 {
      status = ann.post(teams, json.object().put("name", "team-{count}").finish()).status()
      expect status == if count <= 200 { 201 } else { 409 }
    }
  })
}
