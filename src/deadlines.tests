import server/scenarios { wait }
import ./state { Person }
import ./requests {
  accept, column, counts, deadline_of, expect_refused, invite, paste, remove, send_renewal,
  set_deadline, set_places, update_member, sign_up, withdraw,
}
import ./scenes { Company, at, company, just_before, today, with_exact_times }

with scenarios

test "a first period starts everyone's, another moves no deadline, and 0 removes them" {
  with_exact_times(() => {
    Company { acme, ann, dee, gil, .. } = company()
    expect ann.get(acme).int_at("deadline_seconds") == 0
    at("07:00:00")
    pasted = paste(dee, acme, "gil@example.com hal@example.com", "design", "viewer")
    expect not pasted.contains("expires_at")
    expect_refused(set_deadline(dee, acme, 3600), 403, "not_admin")
    for seconds in ["-1", "31536001", `"7"`, "1.5", "null"] {
      expect ann.put("{acme}/deadline", "\{\"seconds\":{seconds}}").status() == 400
    }

    expect ann.put("{acme}/deadline", "\{}").status() == 400

    just_before("09:00:00")
    expect set_deadline(ann, acme, 3600).int_at("deadline_seconds") == 3600
    expect deadline_of(ann, acme, "gil") == today("10:00:00")
    expect deadline_of(ann, acme, "hal") is none
    for seconds in [60, 31_536_000] {
      expect set_deadline(ann, acme, seconds).int_at("deadline_seconds") == seconds
      expect deadline_of(ann, acme, "gil") == today("10:00:00")
    }

    at("09:30:00")
    expect set_deadline(ann, acme, 0).int_at("deadline_seconds") == 0
    expect deadline_of(ann, acme, "gil") is none
    at("11:00:00")
    expect accept(gil, pasted.text_at("entries.0.code")).json_at("is_member") == "true"
  })
}

test "a period starts with the place, rounded up to a second, and only a pending guest has one" {
  with_exact_times(() => {
    Company { acme, ann, dee, fay, .. } = company(period: 3600)
    at("09:00:00.001")
    list = "gil@example.com hal@example.com ida@example.com jo@example.com fay@example.com"
    pasted = paste(dee, acme, list, "design", "viewer")
    expect pasted.text_at("entries.0.expires_at") == today("10:00:01")
    expect pasted.body.count("expires_at") == 1

    at("09:10:00")
    again = paste(fay, acme, "gil@example.com", "finance", "viewer", new_codes: true)
    expect again.text_at("entries.0.expires_at") == today("10:00:01")
    expect withdraw(dee, acme, "gil").status() == 204
    expect deadline_of(ann, acme, "gil") == today("10:00:01")

    // Each way of freeing a place starts the next guest's period.
    just_before("09:15:00")
    expect withdraw(fay, acme, "gil").status() == 204
    just_before("09:20:00")
    expect set_places(ann, acme, 5).status() == 200
    just_before("09:30:00")
    expect remove(ann, acme, "fay").status() == 204
    expect ["hal", "ida", "jo"].map(name => deadline_of(ann, acme, name) else "none")
      == [today("10:15:00"), today("10:20:00"), today("10:30:00")]

    // Gil's old deadline doesn't follow him into the queue.
    expect not paste(dee, acme, "gil@example.com", "design", "viewer").contains("expires_at")
  })
}

test "a sender renews a guest while nobody waits, and an admin at any time before the deadline" {
  with_exact_times(() => {
    Company { acme, ann, dee, fay, .. } = company(period: 3600)
    just_before("09:00:00")
    _ = invite(dee, acme, "gil", "design", "viewer")
    just_before("09:30:00")
    expect send_renewal(dee, acme, "gil").body
      == `{"email":"gil@example.com","expires_at":"2027-03-02T10:30:00Z"}`
    expect send_renewal(fay, acme, "gil").status() == 404
    _ = invite(fay, acme, "hal", "finance", "viewer")
    expect_refused(send_renewal(fay, acme, "hal"), 409, "no_deadline")

    at("09:39:00")
    expect_refused(send_renewal(dee, acme, "gil"), 409, "others_waiting")
    again = paste(dee, acme, "gil@example.com", "design", "viewer", new_codes: true)
    expect again.text_at("entries.0.expires_at") == today("10:30:00")
    just_before("09:40:00")
    renewed = send_renewal(ann, acme, "GIL")
    expect renewed.text_at("email") == "gil@example.com"
    expect renewed.text_at("expires_at") == today("10:40:00")
    expect set_deadline(ann, acme, 60).status() == 200
    expect send_renewal(ann, acme, "gil").text_at("expires_at") == today("10:40:00")

    expect update_member(ann, acme, "dee", "\{}").status() == 200
    expect send_renewal(dee, acme, "gil").status() == 404
    at("10:40:00")
    expect send_renewal(ann, acme, "gil").status() == 404
  })
}

test "a renewal keeps a guest's code, and needs an open invitation with a deadline" {
  with_exact_times(() => {
    Company { acme, ann, dee, gil, .. } = company()
    code = invite(dee, acme, "gil", "design", "viewer")
    _ = invite(dee, acme, "fay", "design", "viewer")
    for name in ["gil", "fay"] {
      expect_refused(send_renewal(dee, acme, name), 409, "no_deadline")
    }

    for name in ["dee", "nobody", "not an "] {
      expect send_renewal(ann, acme, name).status() == 404
    }

    just_before("09:00:00")
    expect set_deadline(ann, acme, 3600).status() == 200
    expect_refused(send_renewal(ann, acme, "fay"), 409, "no_deadline")
    expect send_renewal(gil, acme, "gil").status() == 404
    at("09:59:00")
    expect send_renewal(dee, acme, "gil").status() == 200
    at("10:58:00")
    wait(10s)
    expect accept(gil, code).json_at("roles") == `{"design":"viewer"}`
  })
}

// A store in which Gil is pending, and whose workspace is given a period.
fn with_guest(period: Period, now: Moment) -> State {
  var state = State {}
  state.workspaces.put("w", Workspace { name: "Acme", places: 2, founder_id: "ann" })
  state.people.put(("w", Address("gil")), Person { standing: :pending })
  set_period(edit state, "w", period, now)
  state
}

test "going to 0 and back doesn't revive a deadline that has passed" {
  key = (Text("w"), Address("gil"))
  deadline = Moment.from_seconds(100)
  var state = with_guest(100, Moment.epoch())
  for period in [0, 3600] {
    set_period(edit state, "w", period, deadline)
    expect state.deadlines.get(key) == deadline
  }
}

test "a whole second isn't rounded up, and a guest is overdue from the deadline itself" {
  key = (Text("w"), Address("gil"))
  (start, end) = each((7_000, 67_000), (7_001, 68_000), (7_999, 68_000))
  state = with_guest(60, Moment.from_ms(start))
  expect not state.is_overdue(key, Moment.from_ms(end - 1))
  expect state.is_overdue(key, Moment.from_ms(end))
}
