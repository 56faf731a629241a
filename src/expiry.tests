import server/scenarios { Reply, TestClient, kill, send_sigterm, start, wait }
import ./replies
import ./requests {
  Company, just_before, set_deadline, with_exact_times, accept, at, column, company, counts,
  deadline_of, invite, paste, sign_up, today, withdraw,
}

with scenarios

data GilAndHal { gil_from_dee: Text, gil_from_fay: Text, hal_from_dee: Text }

// Gil gets the last place at 09:00, and Hal is queued. Returns their codes.
fn invite_gil_and_hal(acme: Str, dee: TestClient, fay: TestClient) -> GilAndHal {
  just_before("09:00:00")
  first = paste(dee, acme, "Gil Roy <gil@example.com>\nhal@example.com", "design", "viewer")
  at("09:30:00")
  second = paste(fay, acme, "gil@example.com", "finance", "editor")
  expect second.text_at("entries.0.result") == "combined"
  expect second.text_at("entries.0.expires_at") == today("10:00:00")
  GilAndHal {
    gil_from_dee: first.text_at("entries.0.code"),
    gil_from_fay: second.text_at("entries.0.code"),
    hal_from_dee: first.text_at("entries.1.code"),
  }
}

fn expect_expired(reply: Reply) {
  expect reply.status() == 410 and reply.text_at("error") == "expired"
}

fn is_between(deadline: Text?, earliest: Str, latest: Str) -> Bool {
  deadline is some(shown) and today(earliest) <= shown <= today(latest)
}

test "a silent guest's place goes to the front of the queue, with no request" {
  with_exact_times(() => {
    Company { acme, ann, dee, fay, gil } = company(period: 3600)
    given = invite_gil_and_hal(acme, dee, fay)
    wait(30m)
    wait(30m)
    expect counts(ann, acme) == (3, 1, 0)
    expect column(ann.get("{acme}/invitations"), "items", "email") == "hal@example.com"
    expect is_between(deadline_of(ann, acme, "hal"), "11:00:00", "11:00:10")
    expect replies.read_all<replies.Expired>(fay, "{acme}/expired") == [
      replies.Expired {
        email: "gil@example.com",
        name: "Gil Roy",
        expired_at: today("10:00:00"),
        offers: [
          replies.ExpiredOffer { sender: "dee@example.com", team: "design", role: "viewer" },
          replies.ExpiredOffer { sender: "fay@example.com", team: "finance", role: "editor" },
        ],
      },
    ]

    hal = sign_up("hal")
    for code in [given.gil_from_dee, given.gil_from_fay] {
      expect_expired(accept(gil, code))
      expect accept(hal, code).status() == 404 and accept(gil, "{code}0").status() == 404
    }

    expect accept(hal, given.hal_from_dee).json_at("roles") == `{"design":"viewer"}`
    refused = hal.get("{acme}/expired")
    expect refused.status() == 403 and refused.text_at("error") == "not_lead"
    expect gil.get("{acme}/expired").status() == 404
  })
}

test "a guest who accepts in the last second is a member, whose other offers never expire" {
  with_exact_times(() => {
    Company { acme, ann, dee, fay, gil } = company(period: 3600)
    given = invite_gil_and_hal(acme, dee, fay)
    at(each("09:59:59", "09:59:59.990"))
    expect accept(gil, given.gil_from_dee).json_at("is_member") == "true"
    expect column(ann.get("{acme}/invitations"), "items.0.offers", "sender") == "fay@example.com"
    expect deadline_of(ann, acme, "gil") is none

    wait(24h * 7)
    expect accept(gil, given.gil_from_fay).text_at("roles.finance") == "editor"
    expect ann.get("{acme}/invitations").int_at("items.0.queue_position") == 1
    expect ann.get("{acme}/expired").int_at("items.size") == 0
  })
}

test "from its deadline an invitation is over, even before the guest has left the counts" {
  with_exact_times(() => {
    Company { acme, ann, dee, fay, gil } = company(period: 3600)
    given = invite_gil_and_hal(acme, dee, fay)
    at("10:00:00")

    // The background work takes about as long as one request, so each of these goes first.
    match each(0..5) {
      0 => expect_expired(accept(gil, given.gil_from_dee))
      1 => expect accept(ann, given.gil_from_dee).status() == 404
      2 => expect accept(gil, given.hal_from_dee).status() == 404
      3 => expect withdraw(each(ann, dee), acme, "gil").status() == 404
      else => expect set_deadline(ann, acme, 0).status() == 200
    }

    expect_expired(accept(gil, given.gil_from_dee))
    wait(10s)
    expect counts(ann, acme) == (3, 1, 0)
    expect ann.get("{acme}/expired").int_at("items.0.offers.size") == 2

    // Nor does a clock that's set back revive it.
    at("09:45:00")
    expect_expired(accept(gil, given.gil_from_fay))
  })
}

test "a code that had ended before the deadline still gets 404" {
  with_exact_times(() => {
    Company { acme, dee, fay, gil, .. } = company(period: 3600)
    given = invite_gil_and_hal(acme, dee, fay)
    expect withdraw(fay, acme, "gil").status() == 204
    replaced = paste(dee, acme, "gil@example.com", "design", "viewer", new_codes: true)
    at("10:00:00")
    wait(each(0s, 10s))
    expect_expired(accept(gil, replaced.text_at("entries.0.code")))
    for code in [given.gil_from_dee, given.gil_from_fay] {
      expect accept(gil, code).status() == 404
    }
  })
}

test "after a long stop, the next guest still gets a whole period" {
  with_exact_times(() => {
    Company { acme, ann, dee, .. } = company(period: 3600)
    just_before("09:00:00")
    _ = paste(dee, acme, "gil@example.com hal@example.com ida@example.com", "design", "viewer")
    at("09:10:00")
    if each(false, true) { kill() } else { send_sigterm() }
    at("15:00:00")
    start([])
    wait(9s)

    expired = ann.get("{acme}/expired")
    expect column(expired, "items", "email") == "gil@example.com"
    expect expired.text_at("items.0.expired_at") == today("10:00:00")
    listed = ann.get("{acme}/invitations")
    expect column(listed, "items", "status") == "pending queued"
    expect listed.int_at("items.1.queue_position") == 1
    expect is_between(deadline_of(ann, acme, "hal"), "16:00:00", "16:00:10")
  })
}
