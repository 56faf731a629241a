import json
import tasks
import server/scenarios {
  Reply, TestClient, anonymous, checkpoint, count_writes_containing, power_loss, start, wait,
}
import ./replies
import ./requests {
  Paste, accept, column, counts, deadline_of, expect_refused, found, invite, paste, send_decline,
  send_paste, set_deadline, update_member, sign_up,
}
import ./scenes { Company, at, company, just_before, today, with_exact_times, with_server }

with scenarios

// Gil gets the last place at 09:00, and Hal and Ida are queued. Returns Gil's code and Hal's.
fn invite_three(sender: TestClient, acme: Str) -> (Text, Text) {
  just_before("09:00:00")
  pasted =
    paste(sender, acme, "gil@example.com hal@example.com ida@example.com", "design", "viewer")
  (pasted.text_at("entries.0.code"), pasted.text_at("entries.1.code"))
}

// Each offer is a team and a role.
fn expect_declined(reply: Reply, acme: Str, sender: Str, offers: [(Text, Text)]) {
  expect reply.status() == 200
  expect json.decode_strict<replies.Declined>(reply.body) == replies.Declined {
    workspace_id: acme.trim_prefix("/workspaces/"),
    offers: offers.map(((team, role)) => replies.EndedOffer {
      sender: "{sender}@example.com",
      team,
      role,
    }),
  }
}

// Nobody else is on the list of invitations.
fn expect_ida_waits_behind(ann: TestClient, acme: Str, name: Str, deadline: Str) {
  expect counts(ann, acme) == (3, 1, 1)
  listed = ann.get("{acme}/invitations")
  expect column(listed, "items", "email") == "{name}@example.com ida@example.com"
  expect column(listed, "items", "status") == "pending queued"
  expect listed.int_at("items.1.queue_position") == 1
  expect deadline_of(ann, acme, name) == today(deadline)
}

test "a guest who declines is gone at once, and the next guest's period begins" {
  with_exact_times(() => {
    Company { acme, ann, dee, gil, .. } = company(period: 3600)
    (code, _) = invite_three(dee, acme)
    just_before("09:20:00")
    expect_declined(send_decline(gil, code), acme, "dee", [("design", "viewer")])
    if each(false, true) {
      power_loss()
      start([])
    }

    wait(each(0s, 41m))
    expect_ida_waits_behind(ann, acme, "hal", "10:20:00")
    expect ann.get("{acme}/expired").int_at("items.size") == 0
    expect accept(gil, code).status() == 404 and send_decline(gil, code).status() == 404
  })
}

test "a queued guest can decline, and those behind move up" {
  with_exact_times(() => {
    Company { acme, ann, dee, hal, .. } = company(period: 3600)
    (_, code) = invite_three(dee, acme)
    at("09:20:00")
    expect_declined(send_decline(hal, code), acme, "dee", [("design", "viewer")])
    expect_ida_waits_behind(ann, acme, "gil", "10:00:00")
  })
}

test "declining takes both the invited account and its current code" {
  with_exact_times(() => {
    Company { acme, ann, dee, gil, hal, .. } = company(period: 3600)
    (code, hals_code) = invite_three(dee, acme)
    listed = ann.get("{acme}/invitations").body
    for other in [hal, dee, ann] { expect send_decline(other, code).status() == 404 }
    expect send_decline(anonymous(), code).status() == 401
    expect gil.post("/decline", "\{}").status() == 400
    for wrong in [hals_code, "", "{code}0", "a".repeat(20_000)] {
      expect send_decline(gil, wrong).status() == 404
    }

    new_code = paste(dee, acme, "gil@example.com", "design", "viewer", new_codes: true)
      .text_at("entries.0.code")
    expect send_decline(gil, code).status() == 404
    expect ann.get("{acme}/invitations").body == listed

    expect accept(gil, new_code).json_at("roles") == `{"design":"viewer"}`
    expect send_decline(gil, new_code).status() == 404
    expect gil.get("{acme}/members").json_at("items.3.roles") == `{"design":"viewer"}`

    expect requests.withdraw(dee, acme, "hal").status() == 204
    expect send_decline(hal, hals_code).status() == 404
  })
}

test "declined offers are listed by team, and their guest can be invited again as a newcomer" {
  with_exact_times(() => {
    Company { acme, ann, gil, .. } = company(period: 3600)
    code = send_paste(ann, acme, Paste {
      list: "Gil Roy <gil@example.com>\nhal@example.com",
      roles: Map.of_pairs([("finance", "editor"), ("design", "lead")]),
      new_codes: false,
    }).text_at("entries.0.code")

    expect_declined(send_decline(gil, code), acme, "ann", [
      ("design", "lead"),
      ("finance", "editor"),
    ])

    again = paste(ann, acme, "gil@example.com", "design", "viewer")
    entry = json.decode_strict<replies.Pasted>(again.body).entries[0]
    expect entry.result == "invited" and entry.status == "queued" and entry.queue_position == 1
    expect entry.code is some(new_code) and new_code != code

    listed = ann.get("{acme}/invitations")
    expect column(listed, "items.0.offers", "role") == "viewer"
    expect listed.text_at("items.0.name") == ""
    expect accept(gil, code).status() == 404 and send_decline(gil, code).status() == 404
  })
}

test "an offer that would lapse can be declined" {
  with_exact_times(() => {
    Company { acme, ann, dee, gil, .. } = company(period: 3600)
    (code, _) = invite_three(dee, acme)
    expect update_member(ann, acme, "dee", "\{}").status() == 200
    just_before("09:20:00")
    expect_declined(send_decline(gil, code), acme, "dee", [("design", "viewer")])
    expect_ida_waits_behind(ann, acme, "hal", "10:20:00")
  })
}

test "from the deadline on, declining gets 410 and the guest expires" {
  with_exact_times(() => {
    Company { acme, ann, dee, gil, hal, .. } = company(period: 3600)
    (code, _) = invite_three(dee, acme)
    at("10:00:00")
    for pause in [0s, 10s] {
      wait(pause)
      expect_refused(send_decline(gil, code), 410, "expired")
      expect send_decline(hal, code).status() == 404
    }

    expired = ann.get("{acme}/expired")
    expect column(expired, "items", "email") == "gil@example.com"
    expect expired.text_at("items.0.expired_at") == today("10:00:00")
  })
}

test "a guest who declines in the last second never expires" {
  with_exact_times(() => {
    Company { acme, ann, dee, gil, .. } = company(period: 3600)
    (code, _) = invite_three(dee, acme)
    at(each("09:59:59", "09:59:59.990"))
    expect send_decline(gil, code).status() == 200
    wait(11s)
    expect ann.get("{acme}/expired").int_at("items.size") == 0
  })
}

test "a guest with another sender's offer keeps their place or turn until they decline that too" {
  with_exact_times(() => {
    Company { acme, ann, dee, gil, hal, .. } = company(period: 3600)
    (gil_from_dee, hal_from_dee) = invite_three(dee, acme)
    from_ann = paste(ann, acme, "gil@example.com hal@example.com", "design", "lead")
    if each(false, true) {
      expect update_member(ann, acme, "dee", "\{}").status() == 200
    }

    at("09:20:00")
    for index, guest in [gil, hal] {
      code = from_ann.text_at("entries.{index}.code")
      expect_declined(send_decline(guest, code), acme, "ann", [("design", "lead")])
    }

    listed = ann.get("{acme}/invitations")
    expect counts(ann, acme) == (3, 1, 2) and listed.int_at("items.1.queue_position") == 1
    expect deadline_of(ann, acme, "gil") == today("10:00:00")

    expect_declined(send_decline(hal, hal_from_dee), acme, "dee", [("design", "viewer")])
    expect_declined(send_decline(gil, gil_from_dee), acme, "dee", [("design", "viewer")])
    expect column(ann.get("{acme}/invitations"), "items", "status") == "pending"
  })
}

test "another sender's code doesn't open an offer that was declined" {
  with_exact_times(() => {
    Company { acme, ann, dee, gil, .. } = company(period: 3600)
    (declined_sender, other) = each((ann, dee), (dee, ann))
    declined = invite(declined_sender, acme, "gil", "design", "lead")
    kept = invite(other, acme, "gil", "design", "viewer")
    expect send_decline(gil, declined).status() == 200
    expect accept(gil, declined).status() == 404

    report = accept(gil, kept)
    expect report.json_at("roles") == `{"design":"viewer"}` and report.int_at("offers.size") == 1
  })
}

test "a member who declines further offers keeps their place and roles" {
  with_exact_times(() => {
    Company { acme, ann, dee, .. } = company(period: 3600)
    _ = invite_three(dee, acme)
    paths = [acme, "{acme}/members", "{acme}/invitations"]
    shown = paths.map(path => ann.get(path).body)
    member = each(ann, dee)
    code = invite(ann, acme, member.name, "finance", "lead")
    expect_declined(send_decline(member, code), acme, "ann", [("finance", "lead")])
    expect accept(member, code).status() == 404
    expect paths.map(path => ann.get(path).body) == shown
  })
}

test "when the rest of an invitation expires, what was declined isn't part of it" {
  with_exact_times(() => {
    Company { acme, ann, dee, gil, .. } = company(period: 3600)
    (from_dee, _) = invite_three(dee, acme)
    from_ann = invite(ann, acme, "gil", "finance", "editor")
    expect send_decline(gil, from_dee).status() == 200
    wait(61m)
    expect column(ann.get("{acme}/expired"), "items.0.offers", "sender") == "ann@example.com"
    expect send_decline(gil, from_dee).status() == 404
    expect send_decline(gil, from_ann).status() == 410
  })
}

test "a declined code isn't stored, logged or shown, even with a repeat or a mistake" {
  with_exact_times(() => {
    Company { acme, dee, gil, hal, .. } = company(period: 3600)
    (code, _) = invite_three(dee, acme)
    secret = code.cut('.').1 else panic("a code has a dot")
    since = checkpoint()
    keyed = gil.with_header("idempotency-key", "k")
    answers = [
      send_decline(hal, code),
      gil.post("/decline", "\{\"code\":\"{code}\" ?}"),
      send_decline(keyed, code),
      send_decline(keyed, code),
    ]
    expect answers.map(answer => Int(answer.status())) == [404, 400, 200, 409]
    expect answers[3].text_at("error") == "already_done"
    expect not answers.any(answer => answer.contains(secret))
    expect count_writes_containing(secret) == 0
    expect since.was_logged("POST /decline") and since.places_reached(secret).is_empty()
  })
}

test "a decline that races an acceptance falls before or after it, while the queue declines too" {
  with_server(() => {
    Company { acme, ann, dee, gil, hal, .. } = company(period: 3600)
    (code, hals_code) = invite_three(dee, acme)
    late_turn = each(0..3)
    statuses = simulate(only: [], () => tasks.map_index(3, turn => {
      if turn == late_turn { wait(10ms) }
      match turn {
        0 => accept(gil, code)
        1 => send_decline(gil, code)
        else => send_decline(hal, hals_code)
      }
    })).map(answer => Int(answer.status()))

    if statuses[0] == 200 {
      expect statuses == [200, 404, 200] and counts(ann, acme) == (4, 0, 1)
    } else {
      expect statuses == [404, 200, 200] and counts(ann, acme) == (3, 1, 0)
    }

    expect column(ann.get("{acme}/invitations"), "items", "email") == "ida@example.com"
  })
}

// This runs many times, with a crash, a power loss, a full disk or a failed sync at each write.
test "whatever fails, a decline and the handing on of its place are saved together" {
  with_server(() => {
    ann = sign_up("ann")
    acme = found(ann, 2)
    (code, _) = invite_three(ann, acme)
    gil = sign_up("gil")
    declined = simulate(() => send_decline(gil, code))

    is_gone = not ann.get("{acme}/invitations").contains("gil@example.com")
    if declined.end is :status(200) { expect is_gone }
    expect counts(ann, acme) == if is_gone { (1, 1, 1) } else { (1, 1, 2) }

    // Someone who got no reply tries again.
    expect send_decline(gil, code).status() == if is_gone { 404 } else { 200 }
    expect accept(gil, code).status() == 404 and counts(ann, acme) == (1, 1, 1)
  })
}
