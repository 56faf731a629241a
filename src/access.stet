// Who may do what. Every route about a workspace starts from a Viewer.
import error
import ./address { Address }
import ./roles { Membership }
import ./state { State }

// A current member of one workspace. It can't be saved, so each read or change makes its own.
pub check Viewer {
  pub readonly workspace_id: Text,
  pub readonly address: Address,
  membership: Membership,
}

// Anyone else gets 404, as if the workspace didn't exist.
pub fn member(state: State, user_id: Str, workspace_id: Str) -> Viewer {
  address = state.address_of(user_id)
  membership = error.found(state.membership(workspace_id, address))
  Viewer { workspace_id, address, membership }
}

pub fn admin(state: State, user_id: Str, workspace_id: Str) -> Viewer {
  viewer = member(state, user_id, workspace_id)
  if not viewer.membership.is_admin {
    fail error.forbidden("Only an admin can do that.", code: "not_admin")
  }

  viewer
}
