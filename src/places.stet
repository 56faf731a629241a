// Who holds a place, and who waits for one.
import ./state { Standing, State }

const max_queue = 10_000

// Members and pending guests.
pub fn places_taken(state: State, workspace_id: Str) -> Int {
  state.people.count_by(it => it.holders, workspace_id)
}

pub fn queue_length(state: State, workspace_id: Str) -> Int {
  state.people.count_by(it => it.waiting, workspace_id)
}

pub fn has_free_place(state: State, workspace_id: Str) -> Bool {
  places_taken(state, workspace_id) < state.workspace(workspace_id).places
}

// Returns none if the queue is full too.
pub fn newcomer_standing(state: State, workspace_id: Str) -> Standing? {
  if has_free_place(state, workspace_id) { return :pending }
  if queue_length(state, workspace_id) >= max_queue { return none }
  last = state.people.all_by(it => it.queue).under(workspace_id).reversed().limit(1).values()
  :queued((last.first()?.ticket() else 0) + 1)
}

// It counts from 1, and is none for someone who has a place.
pub fn queue_position(state: State, workspace_id: Str, standing: Standing) -> Int? {
  :queued(ticket) = standing else return none
  state.people.all_by(it => it.queue).under(workspace_id).through((workspace_id, ticket)).count()
}

// Gives the free places to the front of the queue. Call it in each change that may free one.
pub fn fill(edit state: State, workspace_id: Str) {
  while queue_length(state, workspace_id) > 0 and has_free_place(state, workspace_id) {
    front = state.people.all_by(it => it.queue).under(workspace_id).limit(1).keys()
    (_, address) = front.first() else panic("the queue isn't empty")
    var person = state.person(workspace_id, address)
    if person.standing is not :queued(_) { panic("the queue has only queued guests") }
    person.standing = :pending
    state.people.put((workspace_id, address), person)
  }
}
