import server/scenarios { TestClient, kill, send_sigterm, start, wait }
import ./replies
import ./requests {
  Company, with_exact_times, accept, at, column, company, counts, deadline_of, invite, paste,
  sign_up, today,
}

with scenarios

data GilAndHal { gil_from_dee: Text, gil_from_fay: Text, hal_from_dee: Text }

// Gil gets the last place at 09:00, and Hal is queued. Returns their codes.
fn invite_gil_and_hal(acme: Str, dee: TestClient, fay: TestClient) -> GilAndHal {
  at("09:00:00")
  first = paste(dee, acme, "Gil Roy <gil@example.com>\nhal@example.com", "design", "viewer")
  at("09:30:00")
  second = paste(fay, acme, "gil@example.com", "finance", "editor")
  expect second.text_at("entries.0.result") == "combined"
  expect second.text_at("entries.0.expires_at") == today("10:00:00")
  GilAndHal {
    gil_from_dee: first.text_at("entries.0.code"),
    gil_from_fay: second.text_at("entries.0.code"),
    hal_from_dee: first.text_at("entries.1.code"),
  }
}

fn is_between(deadline: Text?, earliest: Str, latest: Str) -> Bool {
  deadline is some(shown) and today(earliest) <= shown <= today(latest)
}

test "a silent guest's place goes to the front of the queue, with no request" {
  with_exact_times(() => {
    Company { acme, ann, dee, fay, gil } = company(period: 3600)
    given = invite_gil_and_hal(acme, dee, fay)
    wait(30m)
    wait(30m)
    expect counts(ann, acme) == (3, 1, 0)
    expect column(ann.get("{acme}/invitations"), "items", "email") == "hal@example.com"
    expect is_between(deadline_of(ann, acme, "hal"), "11:00:00", "11:00:10")
    expect replies.read_all<replies.Expired>(fay, "{acme}/expired") == [
      replies.Expired {
        email: "gil@example.com",
        name: "Gil Roy",
        expired_at: today("10:00:00"),
        offers: [
          replies.ExpiredOffer { sender: "dee@example.com", team: "design", role: "viewer" },
          replies.ExpiredOffer { sender: "fay@example.com", team: "finance", role: "editor" },
        ],
      },
    ]

    hal = sign_up("hal")
    expect accept(hal, given.hal_from_dee).json_at("roles") == `{"design":"viewer"}`
    refused = hal.get("{acme}/expired")
    expect refused.status() == 403 and refused.text_at("error") == "not_lead"
    expect gil.get("{acme}/expired").status() == 404
  })
}

test "a guest who accepts in the last second is a member, whose other offers never expire" {
  with_exact_times(() => {
    Company { acme, ann, dee, fay, gil } = company(period: 3600)
    given = invite_gil_and_hal(acme, dee, fay)
    at(each("09:59:59", "09:59:59.999"))
    expect accept(gil, given.gil_from_dee).json_at("is_member") == "true"
    expect column(ann.get("{acme}/invitations"), "items.0.offers", "sender") == "fay@example.com"
    expect deadline_of(ann, acme, "gil") is none

    wait(24h * 7)
    expect accept(gil, given.gil_from_fay).text_at("roles.finance") == "editor"
    expect ann.get("{acme}/invitations").int_at("items.0.queue_position") == 1
    expect ann.get("{acme}/expired").int_at("items.size") == 0
  })
}

test "after a long stop, the next guest still gets a whole period" {
  with_exact_times(() => {
    Company { acme, ann, dee, .. } = company(period: 3600)
    at("09:00:00")
    _ = paste(dee, acme, "gil@example.com hal@example.com ida@example.com", "design", "viewer")
    at("09:10:00")
    if each(false, true) { kill() } else { send_sigterm() }
    at("15:00:00")
    start([])
    wait(9s)

    expired = ann.get("{acme}/expired")
    expect column(expired, "items", "email") == "gil@example.com"
    expect expired.text_at("items.0.expired_at") == today("10:00:00")
    listed = ann.get("{acme}/invitations")
    expect column(listed, "items", "status") == "pending queued"
    expect listed.int_at("items.1.queue_position") == 1
    expect is_between(deadline_of(ann, acme, "hal"), "16:00:00", "16:00:10")
  })
}
