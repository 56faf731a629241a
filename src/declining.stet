// Declining one sender's offers.
import json { Json }
import server/http { Request, Response, SignedIn }
import server/verbs { Verbs }
import ./access
import ./address { Address }
import ./places
import ./roles { Role, Team }
import ./state { database, State }

pub fn add_routes(edit router: http.Router<Text>) {
  router.with(http.Options { sensitive: true }, group => group.write("POST /decline", decline_code))
}

data Decline is Json { code: Text }
data OfferView is Json { sender: Address, team: Team, role: Role }
data Report is Json { workspace_id: Text, offers: List<OfferView> }

fn decline_code(caller: SignedIn<Text>, request: Request, sent: Decline) -> Response {
  database.write(request, caller, (state, tx) => {
    report = decline(edit state, tx.user_id, sent.code, tx.now)
    places.fill(edit state, report.workspace_id, tx.now)
    http.json_of(200, report)
  })
}

// Ends the offers that the code's sender made to this account's address, and lists them.
//
// Nothing confirms an address, so the guest may really be the code's sender. That's why the other
// senders' offers stay, and with them the guest's place or turn.
fn decline(edit state: State, user_id: Str, code: Str, now: Moment) -> Report {
  guest = access.guest(state, user_id, code, now)
  var person = state.person(guest.workspace_id, guest.address)
  ended = person.invitation.offers.filter(offer => offer.sender == guest.code_sender)
  person.invitation.retain(offer => offer.sender != guest.code_sender)
  state.save_person(guest.workspace_id, guest.address, person)

  views = ended.map(offer => OfferView { sender: offer.sender, team: offer.team, role: offer.role })
  Report { workspace_id: guest.workspace_id, offers: views.sorted_by(view => view.team) }
}
