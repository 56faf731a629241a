// Who may do what. Every route about a workspace starts from a Member or a CodeHolder.
import error
import ./address { Address }
import ./codes
import ./offers { Offer }
import ./roles { Membership, Role, Team }
import ./state { State }

// A current member of one workspace. It can't be saved, so each read or change makes its own.
pub check Member {
  pub readonly workspace_id: Text,
  pub readonly address: Address,
  membership: Membership,
}

// Anyone else gets 404, as if the workspace didn't exist.
pub fn member(state: State, user_id: Str, workspace_id: Str) -> Member {
  address = state.address_of(user_id)
  membership = error.found(state.membership(workspace_id, address))
  Member { workspace_id, address, membership }
}

pub fn admin(state: State, user_id: Str, workspace_id: Str) -> Member {
  caller = member(state, user_id, workspace_id)
  if not caller.membership.is_admin {
    fail error.forbidden("Only an admin can do that.", code: "not_admin")
  }

  caller
}

pub fn lead_or_admin(state: State, user_id: Str, workspace_id: Str) -> Member {
  caller = member(state, user_id, workspace_id)
  if not (caller.membership.is_admin or caller.membership.roles.any((_, role) => role == :lead)) {
    fail error.forbidden("Only a lead or an admin can do that.", code: "not_lead")
  }

  caller
}

pub fn Member.is_admin(self) -> Bool { @membership.is_admin }

pub fn Member.may_withdraw(self, offer: Offer) -> Bool {
  @membership.is_admin or offer.sender == @address
}

// Fails unless the sender may make every one of these offers.
pub fn make_offers(state: State, sender: Member, choice: Map<Team, Role>) -> List<Offer> {
  state.workspace(sender.workspace_id).check_teams(choice)
  if choice.any((team, _) => offers.lapse(sender.membership, team) is not none) {
    fail error.forbidden("Only a team's leads and the admins can invite to it.", code: "not_lead")
  }

  choice.map((team, role) => Offer { sender: sender.address, team, role })
}

// Someone who has shown both the invited account and a code of its invitation.
pub check CodeHolder {
  pub readonly workspace_id: Text,
  pub readonly address: Address,
  pub readonly code_sender: Address,
}

// A code that's wrong, used up or meant for someone else gets the same 404. One that has expired
// gets 410.
pub fn code_holder(state: State, user_id: Str, code: Str, now: Moment) -> CodeHolder {
  claim if succeeds {
    state.addresses.row(user_id) == result.address
      and state.people.row((result.workspace_id, result.address))?.invitation.codes
          .get(result.code_sender)
        == codes.hash(code)
      and not state.spec_is_overdue((result.workspace_id, result.address), now)
  }

  (workspace_id, address) = (codes.workspace_id(code), state.address_of(user_id))
  key = (workspace_id, address)
  open = state.people.get(key)?.invitation
  invitation = error.found(open else state.expired.get(key)?.invitation)
  code_sender = error.found(invitation.sender_of(codes.hash(code)))
  if open is none or state.is_overdue(key, now) {
    fail error.new(410, "This invitation has expired. Ask for a new one.", code: "expired")
  }

  CodeHolder { workspace_id, address, code_sender }
}
