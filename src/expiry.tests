import tasks
import server/scenarios { TestClient, becomes_true, kill, send_sigterm, start, wait }
import ./replies
import ./requests {
  accept, column, counts, deadline_of, expect_refused, found, invite, numbered_guests, paste,
  set_deadline, sign_up, withdraw,
}
import ./scenes { Company, at, company, just_before, today, with_exact_times, with_server }

with scenarios

data GilAndHal { gil_from_dee: Text, gil_from_fay: Text, hal_from_dee: Text }

// Gil gets the last place at 09:00, and Hal is queued. Returns their codes.
fn invite_gil_and_hal(acme: Str, dee: TestClient, fay: TestClient) -> GilAndHal {
  just_before("09:00:00")
  first = paste(dee, acme, "Gil Roy <gil@example.com>\nhal@example.com", "design", "viewer")
  at("09:30:00")
  second = paste(fay, acme, "gil@example.com", "finance", "editor")
  expect second.text_at("entries.0.result") == "combined"
  expect second.text_at("entries.0.expires_at") == today("10:00:00")
  GilAndHal {
    gil_from_dee: first.text_at("entries.0.code"),
    gil_from_fay: second.text_at("entries.0.code"),
    hal_from_dee: first.text_at("entries.1.code"),
  }
}

fn is_between(deadline: Text?, earliest: Str, latest: Str) -> Bool {
  deadline is some(shown) and today(earliest) <= shown <= today(latest)
}

test "a silent guest's place goes to the front of the queue, with no request" {
  with_exact_times(() => {
    Company { acme, ann, dee, fay, gil, hal } = company(period: 3600)
    given = invite_gil_and_hal(acme, dee, fay)
    wait(30m)
    wait(30m)
    expect counts(ann, acme) == (3, 1, 0)
    expect column(ann.get("{acme}/invitations"), "items", "email") == "hal@example.com"
    expect is_between(deadline_of(ann, acme, "hal"), "11:00:00", "11:00:10")
    expect replies.read_all<replies.Expired>(fay, "{acme}/expired") == [
      replies.Expired {
        email: "gil@example.com",
        name: "Gil Roy",
        expired_at: today("10:00:00"),
        offers: [
          replies.EndedOffer { sender: "dee@example.com", team: "design", role: "viewer" },
          replies.EndedOffer { sender: "fay@example.com", team: "finance", role: "editor" },
        ],
      },
    ]

    for code in [given.gil_from_dee, given.gil_from_fay] {
      expect_refused(accept(gil, code), 410, "expired")
      expect accept(hal, code).status() == 404 and accept(gil, "{code}0").status() == 404
    }

    expect accept(hal, given.hal_from_dee).json_at("roles") == `{"design":"viewer"}`
    expect_refused(hal.get("{acme}/expired"), 403, "not_lead")
    expect gil.get("{acme}/expired").status() == 404
  })
}

test "a guest who accepts in the last second is a member, whose other offers never expire" {
  with_exact_times(() => {
    Company { acme, ann, dee, fay, gil, .. } = company(period: 3600)
    given = invite_gil_and_hal(acme, dee, fay)
    at(each("09:59:59", "09:59:59.990"))
    expect accept(gil, given.gil_from_dee).json_at("is_member") == "true"
    expect column(ann.get("{acme}/invitations"), "items.0.offers", "sender") == "fay@example.com"
    expect deadline_of(ann, acme, "gil") is none

    wait(24h * 7)
    expect accept(gil, given.gil_from_fay).text_at("roles.finance") == "editor"
    expect ann.get("{acme}/invitations").int_at("items.0.queue_position") == 1
    expect ann.get("{acme}/expired").int_at("items.size") == 0
  })
}

test "from its deadline an invitation is over, even before the guest has left the counts" {
  with_exact_times(() => {
    Company { acme, ann, dee, fay, gil, .. } = company(period: 3600)
    given = invite_gil_and_hal(acme, dee, fay)
    at("10:00:00")

    // The background work takes about as long as one request, so each of these goes first.
    match each(0..5) {
      0 => expect_refused(accept(gil, given.gil_from_dee), 410, "expired")
      1 => expect accept(ann, given.gil_from_dee).status() == 404
      2 => expect accept(gil, given.hal_from_dee).status() == 404
      3 => expect withdraw(each(ann, dee), acme, "gil").status() == 404
      else => expect set_deadline(ann, acme, 0).status() == 200
    }

    expect_refused(accept(gil, given.gil_from_dee), 410, "expired")
    wait(10s)
    expect counts(ann, acme) == (3, 1, 0)
    expect ann.get("{acme}/expired").int_at("items.0.offers.size") == 2

    // Nor does a clock that's set back revive it.
    at("09:45:00")
    expect_refused(accept(gil, given.gil_from_fay), 410, "expired")
  })
}

test "a code that had ended before the deadline still gets 404" {
  with_exact_times(() => {
    Company { acme, dee, fay, gil, .. } = company(period: 3600)
    given = invite_gil_and_hal(acme, dee, fay)
    expect withdraw(fay, acme, "gil").status() == 204
    replaced = paste(dee, acme, "gil@example.com", "design", "viewer", new_codes: true)
    at("10:00:00")
    wait(each(0s, 10s))
    expect_refused(accept(gil, replaced.text_at("entries.0.code")), 410, "expired")
    for code in [given.gil_from_dee, given.gil_from_fay] {
      expect accept(gil, code).status() == 404
    }
  })
}

test "after a long stop, the next guest still gets a whole period" {
  with_exact_times(() => {
    Company { acme, ann, dee, .. } = company(period: 3600)
    just_before("09:00:00")
    _ = paste(dee, acme, "gil@example.com hal@example.com ida@example.com", "design", "viewer")
    at("09:10:00")
    if each(false, true) { kill() } else { send_sigterm() }
    at("15:00:00")
    start([])
    wait(9s)

    expired = ann.get("{acme}/expired")
    expect column(expired, "items", "email") == "gil@example.com"
    expect expired.text_at("items.0.expired_at") == today("10:00:00")
    listed = ann.get("{acme}/invitations")
    expect column(listed, "items", "status") == "pending queued"
    expect listed.int_at("items.1.queue_position") == 1
    expect is_between(deadline_of(ann, acme, "hal"), "16:00:00", "16:00:10")
  })
}

test "from the deadline on, a paste makes the guest a newcomer at the back of the queue" {
  with_exact_times(() => {
    Company { acme, ann, dee, fay, gil, .. } = company(period: 3600)
    given = invite_gil_and_hal(acme, dee, fay)
    at("10:00:00")
    wait(each(0s, 10s))
    keyed = dee.with_header("idempotency-key", "k")
    entry = json.decode_strict<replies.Pasted>(
      paste(keyed, acme, "gil@example.com", "design", "editor").body
    ).entries[0]
    expect entry.result == "invited" and entry.status == "queued" and entry.queue_position == 1
    expect entry.expires_at is none
    expect paste(keyed, acme, "gil@example.com", "design", "editor").text_at("error")
      == "already_done"

    listed = ann.get("{acme}/invitations")
    expect column(listed, "items", "status") == "queued pending"
    expect column(listed, "items.0.offers", "role") == "editor"
      and listed.text_at("items.0.name") == ""
    expect ann.get("{acme}/expired").int_at("items.size") == 0
    for code in [given.gil_from_dee, given.gil_from_fay] {
      expect accept(gil, code).status() == 404
    }

    expect accept(gil, entry.code else "none").text_at("error") == "queued"
  })
}

test "with nobody queued, a guest who is invited again has a place and a whole new period" {
  with_exact_times(() => {
    Company { acme, dee, gil, .. } = company(period: 3600)
    just_before("09:00:00")
    first_code = invite(dee, acme, "gil", "design", "lead")
    just_before("10:00:01")
    again = paste(dee, acme, "gil@example.com", "design", "viewer")
    expect again.text_at("entries.0.expires_at") == today("11:00:01")
    expect accept(gil, first_code).status() == 404
    expect accept(gil, again.text_at("entries.0.code")).json_at("roles") == `{"design":"viewer"}`
  })
}

test "an expired guest's offers are listed as they were made, and stay if the queue is full" {
  with_exact_times(() => {
    ann = sign_up("ann")
    acme = found(ann, 2, ["design", "finance"])
    expect set_deadline(ann, acme, 1).status() == 200
    code = invite(ann, acme, "gil", "finance", "editor")
    _ = paste(ann, acme, "gil@example.com", "design", "viewer")
    wait(12s)
    expired = ann.get("{acme}/expired")
    expect column(expired, "items.0.offers", "team") == "finance design"

    expect set_deadline(ann, acme, 0).status() == 200
    for list in ["hal@example.com", numbered_guests(1, 1_000), numbered_guests(1_001, 2_000)] {
      expect paste(ann, acme, list, "design", "viewer").status() == 200
    }

    twice = paste(ann, acme, "gil@example.com\ngil@example.com", "design", "viewer")
    expect column(twice, "entries", "result") == "queue_full duplicate"
    expect counts(ann, acme) == (1, 1, 2_000) and ann.get("{acme}/expired").body == expired.body
    expect_refused(accept(sign_up("gil"), code), 410, "expired")
  })
}

test "an acceptance and two pastes that race the deadline each fall on one side of it" {
  with_server(() => {
    Company { acme, ann, dee, fay, gil, .. } = company(period: 3600)
    at("08:59:59.500")
    code = paste(dee, acme, "gil@example.com hal@example.com", "design", "lead")
      .text_at("entries.0.code")
    at(each("09:59:59.900", "09:59:59.990", "10:00:00"))
    hesitation = each(0s, 100ms)
    answers = simulate(only: [], () => tasks.map_index(3, turn => match turn {
      0 => {
        wait(hesitation)
        accept(gil, code)
      }
      1 => paste(fay, acme, "gil@example.com", "finance", "viewer")
      else => paste(ann, acme, "gil@example.com", "finance", "editor")
    }))

    wait(10s)
    statuses = answers[1..].map(answer => answer.text_at("entries.0.status"))
    is_listed = ann.get("{acme}/expired").int_at("items.size") == 1
    if answers[0].status() == 200 {
      expect counts(ann, acme) == (4, 0, 1) and not is_listed and not statuses.has("queued")
    } else if statuses.has("queued") {
      expect answers[0].status() is 404 | 410
      expect counts(ann, acme) == (3, 1, 1) and not is_listed
    } else {
      expect_refused(answers[0], 410, "expired")
      expect counts(ann, acme) == (3, 1, 0) and is_listed
    }
  })
}

// This runs many times, with a crash, a power loss, a full disk or a failed sync at each write.
test "whatever fails, an expiry is saved whole, and only once" {
  with_server(() => {
    Company { acme, ann, dee, gil, .. } = company(period: 3600)
    at("08:59:59.500")
    list = "gil@example.com hal@example.com ida@example.com"
    code = paste(dee, acme, list, "design", "lead").text_at("entries.0.code")
    at("10:00:00")

    // With the clock set back, the paste would rightly come before the deadline.
    pasted =
      simulate(except: [:clock_jump], () => paste(dee, acme, "gil@example.com", "design", "viewer"))

    expect becomes_true(2m, () => ann.get("{acme}/invitations").contains("T11:"))
    expect (deadline_of(ann, acme, "hal") else "") >= today("11:00:00")
    is_listed = ann.get("{acme}/expired").int_at("items.size") == 1
    if pasted.end is :status(200) { expect not is_listed }
    expect counts(ann, acme) == if is_listed { (3, 1, 1) } else { (3, 1, 2) }
    expect accept(gil, code).status() == if is_listed { 410 } else { 404 }
  })
}
