// How long a pending guest has to accept.
import error
import json { Json }
import time { Timestamp }
import server/http { Request, Response, SignedIn }
import server/verbs { Verbs }
import ./access { Member }
import ./address { Address }
import ./places
import ./state { database, Period, State, Workspace }
import ./workspaces

pub fn add_routes(edit router: http.Router<Text>) {
  router.write("POST /workspaces/:id/renewals", renew_guest)

  // This may give a deadline to every pending guest.
  router.with(http.Options { cpu: 3s }, group => {
    group.write("PUT /workspaces/:id/deadline", change_period)
  })
}

// A person's deadline, as a reply shows it.
pub fn expires_at(state: State, id: Str, address: Address) -> Timestamp? {
  Timestamp.of(try state.deadlines.get((id, address)))
}

data NewPeriod is Json { seconds: Period }

fn change_period(caller: SignedIn<Text>, request: Request, id: Str, new: NewPeriod) -> Response {
  database.write(request, caller, (state, tx) => {
    _ = access.admin(state, tx.user_id, id)
    set_period(edit state, id, new.seconds, tx.now)
    http.json_of(200, workspaces.view(state, id))
  })
}

// No deadline differs, except that pending guests who had none may have a whole period, and those
// that haven't passed may be gone if there's no limit.
spec fn only_follows_period(before: State, after: State, id: Str, now: Moment) -> Bool {
  every key: (Text, Address) {
    after.deadlines.row(key) == before.deadlines.row(key)
      or (key.0 == id
        and before.spec_is_pending(key)
        and not before.spec_is_overdue(key, now)
        and (before.deadlines.row(key) is none or after.deadlines.row(key) is none)
        and after.workspaces.row(id) is some(workspace)
        and workspace.is_whole_period(after.deadlines.row(key), now))
  }
}

// A deadline that has been given doesn't move, and one that has passed isn't removed.
fn set_period(edit state: State, id: Str, period: Period, now: Moment) {
  claim state.workspaces.differs_only_at(old state.workspaces, id)
  claim (old state).workspaces.row(id) is some(was)
    and identical(state.workspaces.row(id), some(Workspace { ..was, deadline_seconds: period }))
  claim only_follows_period(old state, state, id, now)

  state.workspaces.put(id, Workspace { ..state.workspace(id), deadline_seconds: period })
  new_deadline = state.workspace(id).deadline_from(now)
  for key in state.people.all_with_key(it => it.pending, id).keys() {
    invariant only_follows_period(old state, state, id, now)

    match (state.deadlines.get(key), new_deadline) {
      (none, some(deadline)) => state.deadlines.put(key, deadline)
      (some(deadline), none) if now < deadline => state.deadlines.remove(key)
      else => {}
    }
  }
}

data Renewal is Json { email: Text }
data RenewalView is Json { email: Address, expires_at: Timestamp }

fn renew_guest(caller: SignedIn<Text>, request: Request, id: Str, sent: Renewal) -> Response {
  email = error.found(Address.read(sent.email))
  database.write(request, caller, (state, tx) => {
    deadline = renew(edit state, access.member(state, tx.user_id, id), email, tx.now)
    http.json_of(200, RenewalView { email, expires_at: Timestamp.of(deadline) })
  })
}

// Gives a pending guest a whole period from now, unless they have longer. Returns their deadline.
fn renew(edit state: State, member: Member, address: Address, now: Moment) -> Moment {
  id = member.workspace_id
  offers = error.found(state.people.get((id, address))).invitation.offers
  may_renew = offers.any(offer => {
    member.is_admin() or (offer.sender == member.address and state.lapse(id, offer) is none)
  })

  if not may_renew or state.is_overdue((id, address), now) { fail error.not_found() }
  current = state.deadlines.get((id, address))
    else fail error.conflict("That person has no deadline.", code: "no_deadline")
  if not member.is_admin() and places.queue_length(state, id) > 0 {
    fail error.conflict("Only an admin can renew while others are queued.", code: "others_waiting")
  }

  whole = state.workspace(id).deadline_from(now) else panic("going to 0 removes open deadlines")
  deadline = max(current, whole)
  state.deadlines.put((id, address), deadline)
  deadline
}
