import json
import server/scenarios { Reply, TestClient, anonymous, power_loss, start, wait }
import ./replies
import ./requests {
  Paste, accept, at, column, counts, deadline_of, found, hire, just_before, paste, send_decline,
  send_paste, set_deadline, set_roles, sign_up, today, with_exact_times,
}

with scenarios

data SmallCompany { acme: Text, ann: TestClient, dee: TestClient, gil: TestClient, hal: TestClient }

// A workspace with 3 places and a period of an hour. Ann is its admin, and Dee leads design.
fn small_company() -> SmallCompany {
  ann = sign_up("ann")
  acme = found(ann, 3)
  expect ann.post("{acme}/teams", `{"name":"finance"}`).status() == 201
  dee = hire(ann, acme, "dee", "design", "lead")
  expect set_deadline(ann, acme, 3600).status() == 200
  SmallCompany { acme, ann, dee, gil: sign_up("gil"), hal: sign_up("hal") }
}

// Gil gets the last place at 09:00, and Hal and Ida are queued. Returns Gil's code and Hal's.
fn invite_three(dee: TestClient, acme: Str) -> (Text, Text) {
  just_before("09:00:00")
  pasted = paste(dee, acme, "gil@example.com hal@example.com ida@example.com", "design", "viewer")
  (pasted.text_at("entries.0.code"), pasted.text_at("entries.1.code"))
}

// Each offer is a team and a role.
fn expect_declined(reply: Reply, acme: Str, sender: Str, offers: [(Text, Text)]) {
  expect reply.status() == 200
  expect json.decode_strict<replies.Declined>(reply.body) == replies.Declined {
    workspace_id: acme.trim_prefix("/workspaces/"),
    offers: offers.map(((team, role)) => replies.EndedOffer {
      sender: "{sender}@example.com",
      team,
      role,
    }),
  }
}

// Nobody else is on the list of invitations.
fn expect_ida_waits_behind(ann: TestClient, acme: Str, name: Str, deadline: Str) {
  expect counts(ann, acme) == (2, 1, 1)
  listed = ann.get("{acme}/invitations")
  expect column(listed, "items", "email") == "{name}@example.com ida@example.com"
  expect column(listed, "items", "status") == "pending queued"
  expect listed.int_at("items.1.queue_position") == 1
  expect deadline_of(ann, acme, name) == today(deadline)
}

test "a guest who declines is gone at once, and the next guest's period begins" {
  with_exact_times(() => {
    SmallCompany { acme, ann, dee, gil, .. } = small_company()
    (code, _) = invite_three(dee, acme)
    just_before("09:20:00")
    expect_declined(send_decline(gil, code), acme, "dee", [("design", "viewer")])
    if each(false, true) {
      power_loss()
      start([])
    }

    wait(each(0s, 41m))
    expect_ida_waits_behind(ann, acme, "hal", "10:20:00")
    expect ann.get("{acme}/expired").int_at("items.size") == 0
    expect accept(gil, code).status() == 404 and send_decline(gil, code).status() == 404
  })
}

test "a queued guest can decline, and those behind move up" {
  with_exact_times(() => {
    SmallCompany { acme, ann, dee, hal, .. } = small_company()
    (_, code) = invite_three(dee, acme)
    at("09:20:00")
    expect_declined(send_decline(hal, code), acme, "dee", [("design", "viewer")])
    expect_ida_waits_behind(ann, acme, "gil", "10:00:00")
  })
}

test "declining takes both the invited account and its current code" {
  with_exact_times(() => {
    SmallCompany { acme, ann, dee, gil, hal } = small_company()
    (code, hals_code) = invite_three(dee, acme)
    listed = ann.get("{acme}/invitations").body
    for other in [hal, dee, ann] { expect send_decline(other, code).status() == 404 }
    expect send_decline(anonymous(), code).status() == 401
    expect gil.post("/decline", "\{}").status() == 400
    for wrong in [hals_code, "", "{code}0", "a".repeat(20_000)] {
      expect send_decline(gil, wrong).status() == 404
    }

    new_code = paste(dee, acme, "gil@example.com", "design", "viewer", new_codes: true)
      .text_at("entries.0.code")
    expect send_decline(gil, code).status() == 404
    expect ann.get("{acme}/invitations").body == listed

    expect accept(gil, new_code).json_at("roles") == `{"design":"viewer"}`
    expect send_decline(gil, new_code).status() == 404
    expect gil.get("{acme}/members").json_at("items.2.roles") == `{"design":"viewer"}`

    expect requests.withdraw(dee, acme, "hal").status() == 204
    expect send_decline(hal, hals_code).status() == 404
  })
}

test "declined offers are listed by team, and their guest can be invited again as a newcomer" {
  with_exact_times(() => {
    SmallCompany { acme, ann, gil, .. } = small_company()
    code = send_paste(ann, acme, Paste {
      list: "Gil Roy <gil@example.com>\nhal@example.com",
      roles: Map.of_pairs([("finance", "editor"), ("design", "lead")]),
      new_codes: false,
    }).text_at("entries.0.code")

    expect_declined(send_decline(gil, code), acme, "ann", [
      ("design", "lead"),
      ("finance", "editor"),
    ])

    again = paste(ann, acme, "gil@example.com", "design", "viewer")
    entry = json.decode_strict<replies.Pasted>(again.body).entries[0]
    expect entry.result == "invited" and entry.status == "queued" and entry.queue_position == 1
    expect entry.code is some(new_code) and new_code != code

    listed = ann.get("{acme}/invitations")
    expect column(listed, "items.0.offers", "role") == "viewer"
    expect listed.text_at("items.0.name") == ""
    expect accept(gil, code).status() == 404 and send_decline(gil, code).status() == 404
  })
}

test "an offer that would lapse can be declined" {
  with_exact_times(() => {
    SmallCompany { acme, ann, dee, gil, .. } = small_company()
    (code, _) = invite_three(dee, acme)
    expect set_roles(ann, acme, "dee", "\{}").status() == 200
    just_before("09:20:00")
    expect_declined(send_decline(gil, code), acme, "dee", [("design", "viewer")])
    expect_ida_waits_behind(ann, acme, "hal", "10:20:00")
  })
}

test "from the deadline on, declining gets 410 and the guest expires" {
  with_exact_times(() => {
    SmallCompany { acme, ann, dee, gil, hal } = small_company()
    (code, _) = invite_three(dee, acme)
    at("10:00:00")
    for pause in [0s, 10s] {
      wait(pause)
      refused = send_decline(gil, code)
      expect refused.status() == 410 and refused.text_at("error") == "expired"
      expect send_decline(hal, code).status() == 404
    }

    expired = ann.get("{acme}/expired")
    expect column(expired, "items", "email") == "gil@example.com"
    expect expired.text_at("items.0.expired_at") == today("10:00:00")
  })
}

test "a guest who declines in the last second never expires" {
  with_exact_times(() => {
    SmallCompany { acme, ann, dee, gil, .. } = small_company()
    (code, _) = invite_three(dee, acme)
    at(each("09:59:59", "09:59:59.990"))
    expect send_decline(gil, code).status() == 200
    wait(11s)
    expect ann.get("{acme}/expired").int_at("items.size") == 0
  })
}
