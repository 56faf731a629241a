// Ends the invitations whose deadlines have passed, and lists them.
import json { Json }
import time { Timestamp }
import server/http { Request, SignedIn }
import server/jobs
import server/rules
import server/saved_state { Tx }
import server/verbs { Verbs }
import ./access
import ./address { Address }
import ./offers { OfferView }
import ./paging { Listing, Wanted }
import ./places
import ./state { database, Expired, max_expired, State }

// Other writers wait for a change, but a change for each guest would take too long in all.
const batch_size = 100

pub fn add_routes(edit router: http.Router<Text>) {
  router.read("GET /workspaces/:id/expired", list)
  router.background(() => {
    jobs.when_due(database, state => state.deadlines.times(it => it.due), expire_with_others)
  })
}

// The job calls this for an overdue guest. It takes others in their workspace along.
fn expire_with_others(edit state: State, edit tx: Tx, guest: (Text, Address)) {
  (id, address) = guest
  earliest = state.deadlines.all_by(it => it.by_time).under(id).limit(batch_size).keys()
  expire(edit state, edit tx, id, [address] + earliest.map(key => key.1))
}

// Expires those of these people who are overdue, without waiting for the job.
pub fn catch_up(id: Str, addresses: [Address]) {
  for batch in addresses.chunks(batch_size) {
    database.change(rules.no_caller(), (state, tx) => expire(edit state, edit tx, id, batch))
  }
}

// Moves those of these people who are overdue to the expired list, and hands their places on.
fn expire(edit state: State, edit tx: Tx, id: Str, addresses: [Address]) {
  tx.allow_when_full()  // Rows only move from one table to another.
  remove_overdue(edit state, id, addresses, tx.now)

  excess = state.expired.count_under(id) - max_expired
  if excess > 0 {
    _ = state.expired.remove_range_by(it => it.by_time, :under(id), limit: excess)
  }

  places.fill(edit state, id, tx.now)
}

// No person or deadline differs, except that some of this workspace's overdue guests are gone.
spec fn only_removes_overdue(before: State, after: State, id: Str, now: Moment) -> Bool {
  every key: (Text, Address) {
    (identical(after.people.row(key), before.people.row(key))
        and after.deadlines.row(key) == before.deadlines.row(key))
      or (key.0 == id
        and before.spec_is_overdue(key, now)
        and after.people.row(key) is none
        and after.deadlines.row(key) is none)
  }
}

fn remove_overdue(edit state: State, id: Str, addresses: [Address], now: Moment) {
  claim only_removes_overdue(old state, state, id, now)
  claim every address in addresses { not state.spec_is_overdue((id, address), now) }
  claim places.spec_places_taken(state, id) <= places.spec_places_taken(old state, id)

  for address in addresses { expire_if_overdue(edit state, id, address, now) }
}

fn expire_if_overdue(edit state: State, id: Str, address: Address, now: Moment) {
  if not state.is_overdue((id, address), now) { return }
  expired_at = state.deadlines.get((id, address)) else panic("an overdue guest has a deadline")
  person = state.person(id, address)
  state.expired.put((id, address), Expired {
    name: person.name,
    expired_at,
    invitation: person.invitation,
  })

  state.people.remove((id, address))
  state.deadlines.remove((id, address))
}

pub data ExpiredView is Json {
  email: Address,
  name: Text,
  expired_at: Timestamp,
  offers: List<OfferView>,
}

fn view(email: Address, guest: Expired) -> ExpiredView {
  ExpiredView {
    email,
    name: guest.name,
    expired_at: Timestamp.of(guest.expired_at),
    offers: guest.invitation.offers.map(offer => offer.view()),
  }
}

fn list(caller: SignedIn<Text>, request: Request, id: Str, wanted: Wanted) -> Listing<ExpiredView> {
  database.read(request, state => list_for(state, caller.id, id, wanted))
}

pub fn list_for(state: State, user_id: Str, id: Str, wanted: Wanted) -> Listing<ExpiredView> {
  member = access.lead_or_admin(state, user_id, id)
  rows = state.expired.all().under(member.workspace_id)
  paging.listing(rows.page(wanted.from, wanted.limit, ((_, email), guest) => view(email, guest)))
}
