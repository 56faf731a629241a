// How long a pending guest has to accept.
import time { Timestamp }
import ./address { Address }
import ./state { Period, State, Workspace }

// A person's deadline, as a reply shows it.
pub fn expires_at(state: State, id: Str, address: Address) -> Timestamp? {
  Timestamp.of(try state.deadlines.get((id, address)))
}

// A deadline that has been given doesn't move, and one that has passed isn't removed.
pub fn set_period(edit state: State, id: Str, period: Period, now: Moment) {
  state.workspaces.put(id, Workspace { ..state.workspace(id), deadline_seconds: period })
  new_deadline = state.workspace(id).deadline_from(now)
  for key in state.people.all_with_key(it => it.pending, id).keys() {
    match (state.deadlines.get(key), new_deadline) {
      (none, some(deadline)) => state.deadlines.put(key, deadline)
      (some(deadline), none) if now < deadline => state.deadlines.remove(key)
      else => {}
    }
  }
}
