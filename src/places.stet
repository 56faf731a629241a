// Who holds a place, and who waits for one.
import ./address { Address }
import ./state { only_starts_periods, Person, Places, Standing, State }

// A whole queue of the largest invitations has to fit in the one change that gives it places.
const max_queue = 2_000

// Members and pending guests.
pub fn places_taken(state: State, workspace_id: Str) -> Int {
  state.people.count_by(it => it.holders, workspace_id)
}

// The same, for proofs only. In an invariant, a proof can't tell that `count_by` returns.
pub spec fn spec_places_taken(state: State, workspace_id: Str) -> Int {
  state.people.rows_with(it => it.holders, workspace_id).size()
}

pub fn queue_length(state: State, workspace_id: Str) -> Int {
  state.people.count_by(it => it.waiting, workspace_id)
}

pub fn has_free_place(state: State, workspace_id: Str) -> Bool {
  places_taken(state, workspace_id) < state.workspace(workspace_id).places
}

// Returns none if the queue is full too.
pub fn newcomer_standing(state: State, workspace_id: Str) -> Standing? {
  claim if result is some(:pending) { has_free_place(state, workspace_id) }
  claim result is not some(:member(_))
  claim every guest: Address {
    if state.ticket(workspace_id, guest) is some(ticket) and result is some(standing) {
      standing is :queued(given) and ticket < given
    }
  }

  last = last_ticket(state, workspace_id)
  if last is none and has_free_place(state, workspace_id) { return :pending }
  if queue_length(state, workspace_id) >= max_queue { return none }
  :queued((last else 0) + 1)
}

fn last_ticket(state: State, id: Str) -> Int? {
  claim every guest: Address {
    if state.ticket(id, guest) is some(ticket) { result is some(last) and ticket <= last }
  }

  keys = state.people.all_by(it => it.queue).under(id).reversed().limit(1).keys()
  if keys.is_empty() { return none }
  state.people.get(keys[0])?.ticket() else panic("the queue has only queued guests")
}

// Returns the keys of the first `count` guests in the queue, or of all of them if there are fewer.
fn front_of_queue(state: State, id: Str, count: Places) -> List<(Text, Address)> {
  claim result.size <= count
  claim every key in result { key.0 == id }
  claim every guest: Address {
    if state.ticket(id, guest) is some(left_out) and not result.has((id, guest)) {
      result.size == count and every key in result {
        state.ticket(id, key.1) is some(ticket) and ticket <= left_out
      }
    }
  }

  state.people.all_by(it => it.queue).under(id).limit(count).keys()
}

// It counts from 1, and is none for someone who has a place.
pub fn queue_position(state: State, workspace_id: Str, standing: Standing) -> Int? {
  :queued(ticket) = standing else return none
  state.people.all_by(it => it.queue).under(workspace_id).through((workspace_id, ticket)).count()
}

// No row differs, except that some of this workspace's queued guests are now pending.
spec fn only_promotes(before: State, after: State, workspace_id: Str) -> Bool {
  every key: (Text, Address) {
    identical(after.people.row(key), before.people.row(key))
      or (key.0 == workspace_id
        and before.people.row(key) is some(person)
        and person.standing is :queued(_)
        and identical(after.people.row(key), some(Person { ..person, standing: :pending })))
  }
}

// Gives the free places to the front of the queue. Call it in each change that may free one.
pub fn fill(edit state: State, workspace_id: Str, now: Moment) {
  claim only_promotes(old state, state, workspace_id)
  claim only_starts_periods(old state, state, now)
  claim spec_places_taken(state, workspace_id) <= max(
    spec_places_taken(old state, workspace_id),
    state.workspaces.row(workspace_id)?.places else 0,
  )

  // Nobody gets a place before someone whose ticket is earlier.
  claim every first: Address, second: Address {
    if state.ticket(workspace_id, first) is some(earlier)
        and (old state).ticket(workspace_id, second) is some(later)
        and earlier < later {
      state.ticket(workspace_id, second) == later
    }
  }

  // Nobody is left waiting while a place is free.
  claim if has_free_place(state, workspace_id) {
    every guest: Address { state.ticket(workspace_id, guest) is none }
  }

  taken = places_taken(state, workspace_id)
  free = state.workspace(workspace_id).places - taken
  if free <= 0 { return }

  // The queue is walked once, since each new walk would pass over all the rows that have just left.
  front = front_of_queue(state, workspace_id, free)
  for done, (_, address) in front {
    invariant only_promotes(old state, state, workspace_id)
    invariant only_starts_periods(old state, state, now)
    invariant spec_places_taken(state, workspace_id) == taken + done
    invariant every guest: Address {
      state.ticket(workspace_id, guest)
        == if front[..done].has((workspace_id, guest)) {
          none
        } else {
          (old state).ticket(workspace_id, guest)
        }
    }

    promote(edit state, workspace_id, address, now)
  }
}

fn promote(edit state: State, workspace_id: Str, address: Address, now: Moment) {
  claim only_promotes(old state, state, workspace_id)
  claim only_starts_periods(old state, state, now)
  claim state.people.differs_only_at(old state.people, (workspace_id, address))
  claim state.ticket(workspace_id, address) is none
  claim places_taken(state, workspace_id) == min(places_taken(old state, workspace_id) + 1, 1 << 50)

  var person = state.person(workspace_id, address)
  if person.standing is not :queued(_) { panic("the queue has only queued guests") }
  person.standing = :pending
  state.people.put((workspace_id, address), person)
  state.start_period(workspace_id, address, now)
}
