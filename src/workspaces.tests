import server/scenarios { anonymous }
import ./requests { column, found, paste, sign_up }
import ./scenes { with_server }

with scenarios

test "a workspace needs an account, a name and at least one place" {
  with_server(() => {
    ann = sign_up("ann")
    expect anonymous().post("/workspaces", `{"name":"Acme","places":3}`).status() == 401
    expect ann.post("/workspaces", `{"name":" ","places":3}`).status() == 400
    expect ann.post("/workspaces", `{"name":"Acme","places":0}`).status() == 400
    expect ann.post("/workspaces", `{"name":"Acme","places":3}`).int_at("places") == 3
  })
}

test "a workspace has up to 10,000 places and 100 characters, and a team's name has 1 to 40" {
  with_server(() => {
    ann = sign_up("ann")
    for (length, places, status) in [(100, 10_000, 201), (101, 10_000, 400), (100, 10_001, 400)] {
      body = json.object().put("name", "é".repeat(length)).put("places", places).finish()
      expect Int(ann.post("/workspaces", body).status()) == status
    }

    teams = "{found(ann, 3)}/teams"
    for (length, status) in [(40, 201), (0, 400), (41, 400)] {
      body = json.object().put("name", "a".repeat(length)).finish()
      expect Int(ann.post(teams, body).status()) == status
    }
  })
}

test "an account creates at most 20 workspaces" {
  with_server(() => {
    ann = sign_up("ann")
    for count in 1..=21 {
      status = ann.post("/workspaces", `{"name":"Acme","places":3}`).status()
      expect status == if count <= 20 { 201 } else { 409 }
    }
  })
}

test "the founder is a workspace's first member, and outsiders can't see it" {
  with_server(() => {
    (ann, bo) = (sign_up("ann"), sign_up("bo"))
    acme = found(ann, 3)
    expect ann.get(acme).int_at("members") == 1
    expect ann.get("/workspaces").json_at("items.0.teams") == `["design","sales"]`
    expect bo.get(acme).status() == 404
    expect bo.post("{acme}/teams", `{"name":"legal"}`).status() == 404
    expect bo.get("/workspaces").int_at("items.size") == 0
  })
}

test "a workspace has up to 200 teams, with distinct plain names" {
  with_server(() => {
    ann = sign_up("ann")
    teams = "{found(ann, 3)}/teams"
    expect ann.post(teams, `{"name":"design"}`).text_at("error") == "team_exists"
    expect ann.post(teams, `{"name":"Design"}`).status() == 400
    for count in 3..=201 {
      status = ann.post(teams, json.object().put("name", "team-{count}").finish()).status()
      expect status == if count <= 200 { 201 } else { 409 }
    }
  })
}

test "new places go to the queue in order, and places that are held can't be taken away" {
  with_server(() => {
    ann = sign_up("ann")
    acme = found(ann, 1)
    _ = paste(ann, acme, "c@example.com b@example.com a@example.com", "design", "viewer")
    expect requests.set_places(ann, acme, 3).int_at("pending") == 2
    expect column(ann.get("{acme}/invitations"), "items", "status") == "queued pending pending"
    expect requests.set_places(ann, acme, 2).text_at("error") == "places_taken"
    expect requests.set_places(ann, acme, 9).int_at("pending") == 3
    expect requests.set_places(ann, acme, 4).int_at("places") == 4
  })
}
