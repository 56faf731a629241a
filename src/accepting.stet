// Accepting an invitation, which is when each sender's authority is checked again.
import error
import json { Json }
import server/http { Request, Response, SignedIn }
import server/verbs { Verbs }
import ./access
import ./address { Address }
import ./offers { Offer, Outcome }
import ./places
import ./roles { Membership, Role, Team }
import ./state { database, State }

pub fn add_routes(edit router: http.Router<Text>) {
  router.with(http.Options { sensitive: true }, group => group.write("POST /accept", accept_code))
}

data Acceptance is Json { code: Text }
data Verdict is Json { sender: Address, team: Team, role: Role, outcome: Outcome }

data Report is Json {
  workspace_id: Text,
  is_member: Bool,
  roles: Map<Team, Role>,
  offers: List<Verdict>,
}

fn accept_code(caller: SignedIn<Text>, request: Request, sent: Acceptance) -> Response {
  database.write(request, caller, (state, tx) => {
    guest = access.code_holder(state, tx.user_id, sent.code, tx.now)
    (id, address) = (guest.workspace_id, guest.address)
    if places.queue_position(state, id, state.person(id, address).standing) is some(position) {
      fail error.conflict("You're number {position} in the queue. Keep your code.", code: "queued")
    }

    verdicts = accept(edit state, id, address, guest.code_sender)
    membership = state.membership(id, address)
    roles = (membership else Membership {}).roles
    places.fill(edit state, id, tx.now)
    http.json_of(200, Report {
      workspace_id: id,
      is_member: membership is not none,
      roles,
      offers: verdicts,
    })
  })
}

// Ends the offers that the code opens or that have lapsed, and says what became of each offer.
//
// Nothing confirms an address, so the guest may really be the code's sender. That's why a code
// opens only offers that its sender could make, and none unless one of their own stands.
fn accept(edit state: State, id: Str, guest: Address, code_sender: Address) -> List<Verdict> {
  spec offered = (old state).invitation(id, guest).offers
  spec opens_any = any own in offered {
    own.sender == code_sender and (old state).lapse(id, own) is none
  }

  // No role goes down, not even an admin's, and no role goes up without an offer that stands.
  claim if (old state).membership(id, guest) is some(before) {
    state.membership(id, guest) is some(after)
      and after.is_admin == before.is_admin
      and every team: Team { after.rank_in(team) >= before.rank_in(team) }
  }

  claim if state.membership(id, guest) is some(after) {
    every team, role in after.roles {
      (old state).membership(id, guest)?.roles.get(team) == role or any offer in offered {
        offer.team == team and offer.role == role and (old state).lapse(id, offer) is none
      }
    }
  }

  // A code gives no role that its sender couldn't offer.
  claim every team: Team {
    state.membership(id, guest)?.roles.get(team)
        == (old state).membership(id, guest)?.roles.get(team)
      or (old state).may_offer(id, code_sender, team)
  }

  // An offer that stands, and that this code doesn't open, stays with its sender's code.
  claim every offer in offered {
    if (old state).lapse(id, offer) is none
        and not (opens_any and (old state).may_offer(id, code_sender, offer.team)) {
      state.invitation(id, guest).offers.has(offer)
        and state.invitation(id, guest).codes.get(offer.sender)
          == (old state).invitation(id, guest).codes.get(offer.sender)
    }
  }

  // A code whose sender has an offer that stands gets the guest every offer that does, in the
  // teams where that sender may make offers. Those are used up.
  claim if opens_any {
    state.membership(id, guest) is some(after) and every offer in offered {
      if (old state).lapse(id, offer) is none
          and (old state).may_offer(id, code_sender, offer.team) {
        after.rank_in(offer.team) >= offer.role.rank
          and not state.invitation(id, guest).offers.has(offer)
      }
    }
  } else {
    identical(state.membership(id, guest), (old state).membership(id, guest))
  }

  // Lapsed offers end too, and so does this code.
  claim every offer in state.invitation(id, guest).offers { (old state).lapse(id, offer) is none }
  claim not state.invitation(id, guest).codes.has(code_sender)

  // No code is issued, and nobody becomes an admin.
  claim every sender, hash in state.invitation(id, guest).codes {
    (old state).invitation(id, guest).codes.get(sender) == hash
  }

  claim if state.membership(id, guest)?.is_admin == true {
    (old state).membership(id, guest)?.is_admin == true
  }

  // The report lists every offer, and the guest has each role that it calls granted.
  claim result.size == offered.size
  claim every verdict in result {
    if verdict.outcome == :granted {
      state.membership(id, guest)?.roles.get(verdict.team) == verdict.role
    }
  }

  // A guest who has a place takes no second one, and nobody else is touched.
  claim if (old state).people.row((id, guest))?.ticket() is none {
    places.places_taken(state, id) <= places.places_taken(old state, id)
  }

  claim state.people.differs_only_at(old state.people, (id, guest))

  // A guest who is still pending keeps their deadline, and one who has joined has none.
  claim state.deadlines.differs_only_at(old state.deadlines, (id, guest))
  claim state.deadlines.row((id, guest))
    == if state.spec_is_pending((id, guest)) {
      (old state).deadlines.row((id, guest))
    } else {
      none
    }

  var person = state.person(id, guest)
  held = person.membership() else Membership {}
  unlapsed = person.invitation.offers.filter(offer => state.lapse(id, offer) is none)
  has_own_offer = unlapsed.any(offer => offer.sender == code_sender)
  authority = state.membership(id, code_sender)
  opened = unlapsed.filter(offer => has_own_offer and offers.lapse(authority, offer.team) is none)
  raised = offers.honor(held, opened)
  verdicts = person.invitation.offers.map(offer => {
    outcome = offers.outcome(offer, state.lapse(id, offer), opened.has(offer), held, raised)
    Verdict { sender: offer.sender, team: offer.team, role: offer.role, outcome }
  })

  if has_own_offer { person.standing = :member(raised) }
  person.invitation.retain(offer => unlapsed.has(offer) and not opened.has(offer))
  state.save_person(id, guest, person)
  verdicts
}
