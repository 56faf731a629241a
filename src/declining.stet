// Declining one sender's offers.
import json { Json }
import server/http { Request, Response, SignedIn }
import server/verbs { Verbs }
import ./access { CodeHolder }
import ./offers { OfferView }
import ./places
import ./state { database, State }

pub fn add_routes(edit router: http.Router<Text>) {
  router.with(http.Options { sensitive: true }, group => group.write("POST /decline", decline_code))
}

data Decline is Json { code: Text }
data Report is Json { workspace_id: Text, offers: List<OfferView> }

fn decline_code(caller: SignedIn<Text>, request: Request, sent: Decline) -> Response {
  database.write(request, caller, (state, tx) => {
    guest = access.code_holder(state, tx.user_id, sent.code, tx.now)
    ended = decline(edit state, guest)
    places.fill(edit state, guest.workspace_id, tx.now)
    http.json_of(200, Report { workspace_id: guest.workspace_id, offers: ended })
  })
}

// Ends the offers that the code's sender made to the guest, and lists them.
//
// Nothing confirms an address, so the guest may really be the code's sender. That's why the other
// senders' offers stay, and with them the guest's place or turn.
fn decline(edit state: State, guest: CodeHolder) -> List<OfferView> {
  spec key = (guest.workspace_id, guest.address)
  spec earlier = (old state).invitation(key.0, key.1)

  // Just that sender's offers end, and just their code.
  claim state.invitation(key.0, key.1).offers
    == earlier.offers.filter(offer => offer.sender != guest.code_sender)
  claim not state.invitation(key.0, key.1).codes.has(guest.code_sender)
  claim every sender, hash in state.invitation(key.0, key.1).codes {
    earlier.codes.get(sender) == hash
  }

  claim if earlier.codes_match_offers() { state.invitation(key.0, key.1).codes_match_offers() }

  // Another sender's offer can still be accepted: with the same code, place or turn, and deadline.
  claim every offer in earlier.offers {
    if offer.sender != guest.code_sender {
      state.invitation(key.0, key.1).codes.get(offer.sender) == earlier.codes.get(offer.sender)
        and identical(state.people.row(key)?.standing, (old state).people.row(key)?.standing)
        and (state.deadlines.row(key) == (old state).deadlines.row(key)
          or not state.spec_is_pending(key))
    }
  }

  // No name or role changes, and a guest who has no offer left is gone.
  claim if state.people.row(key) is some(after) { (old state).people.row(key)?.name == after.name }
  claim identical(state.membership(key.0, key.1), (old state).membership(key.0, key.1))
  claim if state.membership(key.0, key.1) is none
      and state.invitation(key.0, key.1).offers.size == 0 {
    state.people.row(key) is none and state.deadlines.row(key) is none
  }

  // Nobody else is touched, and nobody is listed as expired.
  claim state.people.differs_only_at(old state.people, key)
  claim state.deadlines.differs_only_at(old state.deadlines, key)
  claim identical(state.expired, old state.expired)
  claim places.places_taken(state, key.0) <= places.places_taken(old state, key.0)

  var person = state.person(guest.workspace_id, guest.address)
  ended = person.invitation.offers.filter(offer => offer.sender == guest.code_sender)
  person.invitation.retain(offer => offer.sender != guest.code_sender)
  state.save_person(guest.workspace_id, guest.address, person)
  ended.map(offer => offer.view()).sorted_by(view => view.team)
}
