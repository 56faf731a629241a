import server/scenarios { anonymous, as_user, power_loss, start }
import ./requests { accept, column, credentials, expect_refused, found, invite, sign_up }
import ./scenes { with_server }

with scenarios

test "an address has one account, however it's spelled" {
  with_server(() => {
    _ = sign_up("zoë")
    respelled = credentials(" ZOE\u{308}@Example.com")
    expect anonymous().post("/join", respelled).status() == 409
    expect anonymous().post("/login", respelled).text_at("email") == "zoë@example.com"
    expect anonymous().post("/join", credentials("zoë")).status() == 400
  })
}

test "only an account's own password logs in to it" {
  with_server(() => {
    _ = sign_up("ann")
    expect anonymous().post("/join", credentials("bo@example.com", "Bo's password")).status() == 201
    expect anonymous().post("/join", credentials("ann@example.com", "a second try")).status() == 409

    unknown = anonymous().post("/login", credentials("cy@example.com"))
    expect_refused(unknown, 401, "bad_password")
    for wrong in ["Bo's password", "a second try", "A LONG PASSWORD", "a long passwor", ""] {
      refused = anonymous().post("/login", credentials("ann@example.com", wrong))
      expect refused.status() == 401 and refused.body == unknown.body
    }

    ann = as_user("ann").with_login(anonymous().post("/login", credentials("ann@example.com")))
    expect column(ann.get("{found(ann, 1)}/members"), "items", "email") == "ann@example.com"
  })
}

test "logging out ends that token for good, and no other" {
  with_server(() => {
    (ann, bo) = (sign_up("ann"), sign_up("bo"))
    code = invite(ann, found(ann, 2), "bo", "design", "viewer")
    elsewhere = as_user("bo").with_login(anonymous().post("/login", credentials("bo@example.com")))
    expect bo.get("/workspaces").status() == 200
    expect bo.post("/logout", "").status() == 204
    if each(false, true) {
      power_loss()
      start([])
    }

    expect bo.get("/workspaces").status() == 401
    expect accept(bo, code).status() == 401
    expect bo.post("/logout", "").status() == 401
    expect accept(elsewhere, code).status() == 200
    expect ann.get("/workspaces").status() == 200
  })
}
