// These tests break each rule in rules.stet on purpose. The routes never do, so nothing else would
// notice if a rule were weakened.

import ./codes
import ./samples { holding, offer }

fn State.set(edit self, name: Str, standing: Standing, offers: List<Offer> = []) {
  invitation = Invitation {
    offers,
    codes: Map.of(offers, made => (made.sender, codes.hash("first"))),
  }

  @people.put(("w", Address(name)), Person { standing, invitation })
}

// Changes only the standing of someone who is there. A newcomer has an offer from Ann.
fn State.move(edit self, name: Str, standing: Standing) {
  if not @people.update(("w", Address(name)), person => { person.standing = standing }) {
    @set(name, standing, [offer("ann", "sales", :viewer)])
  }
}

fn State.change_invitation(edit self, name: Str, change: fn(edit Invitation)) {
  expect @people.update(("w", Address(name)), person => change(edit person.invitation))
}

fn State.drop_person(edit self, name: Str) { @people.remove(("w", Address(name))) }

fn State.resize(edit self, places: Places) {
  @workspaces.put("w", Workspace { name: "Acme", places, founder_id: "ann" })
}

// Returns the rule that the edit breaks, or "". The workspace is full: Ann is its admin, Bo leads
// design, Cy is pending, and Dee and then Eve are queued.
fn broken_rule(user_id: Str, make_edit: fn(edit State)) -> Text {
  broken_between(acme(), user_id, Moment.epoch(), make_edit)
}

fn acme() -> State {
  var before = State {}
  for name in ["ann", "bo", "cy", "dee", "eve", "outsider"] {
    before.addresses.put(name, Address(name))
  }

  before.resize(3)
  before.set("ann", :member(Membership { is_admin: true }))
  before.set("bo", :member(holding([("design", :lead)])), [offer("ann", "design", :viewer)])
  before.set("cy", :pending, [offer("bo", "design", :editor), offer("bo", "sales", :editor)])
  before.move("dee", :queued(2))
  before.move("eve", :queued(4))
  before
}

fn broken_between(before: State, user_id: Str, now: Moment, make_edit: fn(edit State)) -> Text {
  var after = copy before, tx = saved_state.fake_tx(user_id, now)
  make_edit(edit after)
  saved_state.run_rules(before, after, edit tx)
  "{(tx.broken_rule else return "").text()}"
}

// ---- Accounts and access

test "a workspace keeps an admin, who alone can change it, and an account keeps its address" {
  expect broken_rule("ann", state => state.set("ann", :member(holding([]))))
    .contains("needs an admin")
  expect broken_rule("bo", state => make_room_for(edit state, "dee")).contains("only an admin")
  expect broken_rule("bo", state => state.addresses.put("bo", Address("ann")))
    .contains("its address")
}

test "someone who is outside the workspace, or isn't signed in, can't even change a name" {
  for user_id in ["ann", "outsider", ""] {
    broken = broken_rule(user_id, state => {
      expect state.people.update(("w", Address("cy")), person => { person.name = "Cy" })
    })

    expect if user_id == "ann" { broken == "" } else { broken.contains("only members and guests") }
  }

  expect broken_by_invitation("", "cy", open => open.retain(kept => kept.team == "sales"))
    .contains("only members and guests")
}

// ---- Places and the queue

fn make_room_for(edit state: State, name: Str) {
  state.resize(4)
  state.move(name, :pending)
}

test "places are neither overbooked nor left empty, and go in turn" {
  expect broken_rule("ann", state => make_room_for(edit state, "dee")) == ""
  expect broken_rule("ann", state => state.move("dee", :pending)).contains("outnumber")
  expect broken_rule("ann", state => state.resize(2)).contains("outnumber")
  expect broken_rule("ann", state => state.resize(4)).contains("nobody waits")
  expect broken_rule("ann", state => state.drop_person("cy")).contains("nobody waits")
  name = each("eve", "newcomer")
  expect broken_rule("ann", state => make_room_for(edit state, name)).contains("jumps")
}

test "nobody holds a place or a turn without an offer" {
  (name, standing) =
    each(("cy", Standing.pending), ("dee", :queued(2)), ("bo", :pending), ("newcomer", :queued(5)))
  expect broken_rule("ann", state => state.set(name, standing)).contains("has an open offer")
}

test "a newcomer's ticket is later than all the others" {
  expect broken_rule("ann", state => state.move("fay", :queued(5))) == ""
  for ticket in -1..=4 {
    expect broken_rule("ann", state => state.move("fay", :queued(ticket))).contains("the back")
  }

  gus_ticket = each(5, 6)
  broken = broken_rule("ann", state => {
    state.move("fay", :queued(5))
    state.move("gus", :queued(gus_ticket))
  })

  expect if gus_ticket == 5 { broken.contains("the back") } else { broken == "" }
}

test "not even an admin changes a ticket, or sends a guest or a member back to the queue" {
  ticket = each(1, 3, 5)
  for name in ["dee", "eve"] {
    expect broken_rule("ann", state => state.move(name, :queued(ticket))).contains("is moved")
  }

  for name in ["bo", "cy"] {
    expect broken_rule("ann", state => {
      state.move(name, :queued(5))
      state.move("dee", :pending)
    }).contains("sent back")
  }
}

// ---- Offers and codes

fn broken_by_invitation(user_id: Str, guest: Str, change: fn(edit Invitation)) -> Text {
  broken_rule(user_id, state => state.change_invitation(guest, change))
}

fn send(edit invitation: Invitation, made: Offer) {
  invitation.add(made)
  issue_code(edit invitation, Text(made.sender))
}

fn issue_code(edit invitation: Invitation, sender: Str) {
  invitation.codes[Address(sender)] = codes.hash("second")
}

test "an offer can't be forged, or made without authority" {
  design = offer("bo", "design", :lead)
  expect broken_by_invitation("bo", "dee", open => send(edit open, design)) == ""
  expect broken_by_invitation("ann", "dee", open => send(edit open, design))
    .contains("made by its sender")
  expect broken_by_invitation("bo", "dee", open => send(edit open, offer("bo", "sales", :lead)))
    .contains("made by its sender")
}

test "not even an admin replaces or removes another sender's code" {
  expect broken_by_invitation("bo", "cy", open => issue_code(edit open, "bo")) == ""
  user_id = each("ann", "cy", "dee")
  expect broken_by_invitation(user_id, "cy", open => issue_code(edit open, "bo"))
    .contains("replaces a code")
  expect broken_by_invitation(user_id, "cy", open => open.codes.clear()).contains("a code lasts")
}

test "there's no code without an offer, and no offer without a code" {
  expect broken_by_invitation("bo", "dee", open => issue_code(edit open, "bo"))
    .contains("a code lasts")
  expect broken_by_invitation("ann", "bo", open => open.offers.clear()).contains("a code lasts")
  expect broken_by_invitation("bo", "dee", open => open.add(offer("bo", "design", :lead)))
    .contains("a code lasts")
}

test "only its sender or an admin takes an offer away, and with the last one the guest" {
  for user_id in ["ann", "bo", "dee"] {
    broken = broken_by_invitation(user_id, "cy", open => open.retain(kept => kept.team == "sales"))
    expect if user_id is "ann" | "bo" { broken == "" } else { broken.contains("an offer stays") }
  }

  expect broken_rule("ann", state => state.drop_person("dee")) == ""
  expect broken_rule("bo", state => state.drop_person("dee")).contains("an offer stays")
  expect broken_rule("bo", state => state.set("dee", :queued(2), [offer("bo", "design", :lead)]))
    .contains("an offer stays")
}

test "a guest loses an offer that stands only by getting its role, declining or leaving" {
  expect broken_by_invitation("cy", "cy", open => open.retain(kept => kept.team == "design")) == ""
  expect broken_by_invitation("cy", "cy", open => open.retain(kept => kept.team == "sales"))
    .contains("an offer stays")
  expect broken_rule("cy", state => state.set("cy", :member(holding([]))))
    .contains("an offer stays")
  expect broken_rule("dee", state => state.drop_person("dee")) == ""
  expect broken_rule("bo", state => {
    state.drop_person("bo")
    state.move("dee", :pending)
  }) == ""
}

test "only its guest declines an offer, along with just the same sender's others" {
  var before = acme()
  before.set("dee", :queued(2), [
    offer("ann", "design", :viewer),
    offer("ann", "sales", :viewer),
    offer("bo", "design", :editor),
  ])

  (user_id, ending) = (each("dee", "eve"), each(0..4))
  broken = broken_between(before, user_id, Moment.epoch(), state => match ending {
    0 => state.change_invitation("dee", open => open.retain(kept => kept.sender == Address("bo")))
    1 => state.change_invitation("dee", open => open.retain(kept => kept.team == "design"))
    2 => state.change_invitation("dee", open => open.retain(kept => kept.team == "sales"))
    else => state.drop_person("dee")
  })

  is_allowed = user_id == "dee" and ending == 0
  expect if is_allowed { broken == "" } else { broken.contains("an offer stays") }
}

// ---- Members' roles and names

test "a guest gets only what a standing offer gives, and loses nothing" {
  editor = Standing.member(holding([("design", :editor)]))
  expect broken_rule("cy", state => state.set("cy", editor)) == ""
  expect broken_rule("bo", state => state.set("cy", editor)).contains("roles change")
  expect broken_rule("bo", state => state.set("bo", :member(holding([("design", :viewer)]))))
    .contains("roles change")

  unearned = each(
    Standing.member(holding([("design", :lead)])),
    :member(holding([("sales", :editor)])),
    :member(Membership { is_admin: true }),
  )
  expect broken_rule("cy", state => state.move("cy", unearned)).contains("roles change")
}

test "only an admin changes a member's name, even their own" {
  (user_id, named) = (each("ann", "bo", "cy"), each("ann", "bo", "cy", "dee"))
  broken = broken_rule(user_id, state => {
    expect state.people.update(("w", Address(named)), person => { person.name = "Kim" })
  })

  is_allowed = user_id == "ann" or named is "cy" | "dee"
  expect if is_allowed { broken == "" } else { broken.contains("a member's name") }
}

// ---- Deadlines

fn State.set_deadline(edit self, name: Str, second: Int) {
  @deadlines.put(("w", Address(name)), Moment.from_seconds(second))
}

fn State.drop_deadline(edit self, name: Str) { @deadlines.remove(("w", Address(name))) }

// The same workspace with a period of 60, in which Cy's deadline is second 100.
fn timed_acme() -> State {
  var state = acme()
  state.workspaces.put("w", Workspace { ..state.workspace("w"), deadline_seconds: 60 })
  state.set_deadline("cy", 100)
  state
}

fn broken_at(second: Int, user_id: Str, make_edit: fn(edit State)) -> Text {
  broken_between(timed_acme(), user_id, Moment.from_seconds(second), make_edit)
}

fn State.replace_cy_with_dee(edit self, deadline: Int) {
  @drop_person("cy")
  @drop_deadline("cy")
  @move("dee", :pending)
  @set_deadline("dee", deadline)
}

fn State.list_as_expired(edit self, name: Str, second: Int) {
  guest = Expired { name: "", expired_at: Moment.from_seconds(second), invitation: Invitation {} }
  @expired.put(("w", Address(name)), guest)
}

test "from its deadline an invitation gives no role, and not even an admin revives it" {
  (second, revival) = (each(99, 100), each(0..4))
  broken = broken_at(second, if revival == 0 { "cy" } else { "ann" }, state => match revival {
    0 => {
      state.set("cy", :member(holding([("design", :editor)])))
      state.drop_deadline("cy")
    }
    1 => state.drop_deadline("cy")
    2 => state.set_deadline("cy", 200)
    else => state.change_invitation("cy", open => send(edit open, offer("ann", "sales", :lead)))
  })

  expect if second == 99 { broken == "" } else { broken.contains("nothing revives") }
}

test "expiry takes only an overdue guest, and changes nothing else" {
  expect broken_at(100, "", state => state.replace_cy_with_dee(160)) == ""
  expect broken_at(99, "", state => state.replace_cy_with_dee(160)).contains("only members")
  expect broken_at(99, "dee", state => state.replace_cy_with_dee(160)).contains("an offer stays")
  expect broken_at(100, "outsider", state => state.replace_cy_with_dee(160))
    .contains("only members")
  expect broken_at(99, each("", "outsider"), state => state.set_deadline("cy", 200))
    .contains("only members")

  (name, is_removed) = (each("bo", "dee", "eve"), each(false, true))
  expect broken_at(100, "", state => {
    state.replace_cy_with_dee(160)
    if is_removed {
      state.drop_person(name)
    } else {
      expect state.people.update(("w", Address(name)), person => { person.name = "Kim" })
    }
  }).contains("only members")
}

test "a deadline is a whole period away, never comes forward, and is only a pending guest's" {
  expect broken_at(500, "", state => state.replace_cy_with_dee(560)) == ""
  expect broken_at(500, "", state => state.replace_cy_with_dee(559)).contains("whole period")
  expect broken_at(0, "ann", state => state.set_deadline("cy", 99)).contains("whole period")
  expect broken_rule("ann", state => state.set_deadline("cy", 99)).contains("whole period")
  expect broken_at(0, "ann", state => state.set_deadline(each("bo", "dee", "outsider"), 100))
    .contains("only a pending guest")
  expect broken_at(0, "cy", state => state.set("cy", :member(holding([("design", :editor)]))))
    .contains("only a pending guest")
}

test "while anyone is queued, only an admin puts off a deadline or removes it" {
  (user_id, has_queue, is_removed) = (each("ann", "bo", "cy"), each(false, true), each(false, true))
  var before = timed_acme()
  if not has_queue {
    for name in ["dee", "eve"] { before.drop_person(name) }
  }

  broken = broken_between(before, user_id, Moment.epoch(), state => {
    if is_removed { state.drop_deadline("cy") } else { state.set_deadline("cy", 101) }
  })

  expect if user_id == "ann" or not has_queue { broken == "" } else { broken.contains("puts off") }
}

test "the expired list takes only an overdue guest, and keeps them until they're invited again" {
  (name, second) = (each("cy", "dee"), each(100, 101))
  broken = broken_at(101, "", state => {
    state.replace_cy_with_dee(161)
    state.list_as_expired(name, second)
  })

  expect if name == "cy" and second == 100 { broken == "" } else { broken.contains("expired list") }

  var before = acme()
  before.list_as_expired("fay", 0)
  is_invited = each(false, true)
  unlisted = broken_between(before, "ann", Moment.epoch(), state => {
    state.expired.remove(("w", Address("fay")))
    if is_invited { state.move("fay", :queued(5)) }
  })

  expect if is_invited { unlisted == "" } else { unlisted.contains("expired list") }
}
