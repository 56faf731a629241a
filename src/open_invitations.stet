// The routes that list and withdraw invitations.
import error
import json { Json }
import time { Timestamp }
import server/http { Request, Response, SignedIn, WithSlashes }
import server/verbs { Verbs }
import ./access { Member }
import ./address { Address }
import ./deadlines
import ./offers { Lapse }
import ./paging { Listing, Wanted }
import ./places
import ./roles { Role, Team }
import ./state { database, Person, State }

pub fn add_routes(edit router: http.Router<Text>) {
  router.read("GET /workspaces/:id/invitations", list)
  router.write("DELETE /workspaces/:id/invitations/:email*", withdraw)
}

pub data OpenOfferView is Json { sender: Address, team: Team, role: Role, would_lapse: Lapse? }

pub data InvitationView is Json {
  email: Address,
  name: Text,
  status: Text,
  queue_position: Int?,
  expires_at: Timestamp?,
  offers: List<OpenOfferView>,
}

fn view(state: State, id: Str, email: Address, person: Person) -> InvitationView {
  InvitationView {
    email,
    name: person.name,
    status: person.standing.label(),
    queue_position: places.queue_position(state, id, person.standing),
    expires_at: deadlines.expires_at(state, id, email),
    offers: person.invitation.offers.map(offer => {
      OpenOfferView {
        sender: offer.sender,
        team: offer.team,
        role: offer.role,
        would_lapse: state.lapse(id, offer),
      }
    }),
  }
}

fn list(
  caller: SignedIn<Text>,
  request: Request,
  id: Str,
  wanted: Wanted,
) -> Listing<InvitationView> {
  database.read(request, state => list_for(state, caller.id, id, wanted))
}

pub fn list_for(state: State, user_id: Str, id: Str, wanted: Wanted) -> Listing<InvitationView> {
  member = access.lead_or_admin(state, user_id, id)
  rows = state.people.all_with_key(it => it.invited, member.workspace_id)
  paging.listing(
    rows.page(wanted.from, wanted.limit, ((_, email), person) => view(state, id, email, person))
  )
}

fn withdraw(caller: SignedIn<Text>, request: Request, id: Str, email: WithSlashes) -> Response {
  address = error.found(Address.read(email.text))
  database.write(request, caller, (state, tx) => {
    member = access.member(state, tx.user_id, id)
    if state.is_overdue((id, address), tx.now) { fail error.not_found() }
    withdraw_offers(edit state, member, address)
    places.fill(edit state, id, tx.now)
    http.empty(204)
  })
}

// Withdraws all the offers to this person that the member may.
fn withdraw_offers(edit state: State, member: Member, address: Address) {
  // The member's own offers end, and an admin ends everyone's.
  claim if succeeds {
    every offer in state.invitation(member.workspace_id, address).offers {
      offer.sender != member.address and not member.is_admin()
    }
  }

  claim places.places_taken(state, member.workspace_id)
    <= places.places_taken(old state, member.workspace_id)

  id = member.workspace_id
  var person = error.found(state.people.get((id, address)))
  if not person.invitation.offers.any(offer => member.may_withdraw(offer)) {
    fail error.not_found()
  }

  person.invitation.retain(offer => not member.may_withdraw(offer))
  state.save_person(id, address, person)
}
