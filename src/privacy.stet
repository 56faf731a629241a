// Proves that asking about a workspace tells an outsider nothing. Nothing calls this.
import ./expiry
import ./membership
import ./open_invitations
import ./paging { Wanted }
import ./state { State }
import ./workspaces

type Answer<T, E> = replied(T) | refused(E)

fn answer<T, E>(ask: fn() -> T fails E) -> Answer<T, E> {
  :replied(ask() catch failure { return :refused(failure) })
}

fn is_outsider(state: State, user_id: Str, id: Str) -> Bool {
  state.people.get((id, state.address_of(user_id)))?.standing is not some(:member(_))
}

// Someone who isn't a member gets the same answers from any two stores, even if the workspace is in
// only one of them.
pub fn outsider_learns_nothing(
  one: State,
  other: State,
  user_id: Str,
  id: Str,
  wanted: Wanted,
) -> ProofOnly<Bool> fails nothing {
  claim result

  if not is_outsider(one, user_id, id) or not is_outsider(other, user_id, id) {
    return proof_only(true)
  }

  from_one = (
    answer(() => workspaces.view_for(one, user_id, id)),
    answer(() => membership.list_for(one, user_id, id, wanted)),
    answer(() => open_invitations.list_for(one, user_id, id, wanted)),
    answer(() => expiry.list_for(one, user_id, id, wanted)),
  )
  from_other = (
    answer(() => workspaces.view_for(other, user_id, id)),
    answer(() => membership.list_for(other, user_id, id, wanted)),
    answer(() => open_invitations.list_for(other, user_id, id, wanted)),
    answer(() => expiry.list_for(other, user_id, id, wanted)),
  )
  proof_only(identical(from_one, from_other))
}
