// The route that invites a pasted list of people.
import error
import json { Json }
import server/http { Request, Response, SignedIn }
import server/verbs { Verbs }
import ./access { Member }
import ./address { Address }
import ./codes
import ./expiry
import ./invitation { Invitation, max_offers }
import ./offers { Offer }
import ./paste { Entry, Contact }
import ./paste_report { Offered, Outcome }
import ./places
import ./roles { Role, Team }
import ./state { database, keeps_member_name, nobody_overtakes, only_starts_periods, Person, State }

const max_entries = 1_000

pub fn add_routes(edit router: http.Router<Text>) {
  router.with(http.Options { max_body: 1 << 20, cpu: 3s }, group => {
    group.write("POST /workspaces/:id/invitations", invite_list)
  })
}

type Choice = Map<Team, Role> where 1 <= it.size <= 20, "must have 1 to 20 teams"

// `new_codes` replaces the codes that the sender already has for these people, as when they're
// lost.
data Paste is Json { list: Text, roles: Choice, new_codes: Bool = false }

fn invite_list(caller: SignedIn<Text>, request: Request, id: Str, sent: Paste) -> Response {
  // Other writers wait for a change, so the list is read before it.
  entries = request.compute(() => paste.read_list(sent.list))
  if not 1 <= entries.size <= max_entries {
    fail error.bad_request("The list must have 1 to {max_entries} entries.", code: "list_size")
  }

  // An overdue guest is invited as a newcomer, so their old invitation has to be expired first.
  // That takes changes of its own, since it may move as many rows as the paste does.
  loop {
    match save_paste(caller, request, id, sent, entries) {
      :saved(response) => return response
      :has_overdue_guest => expiry.catch_up(id, entries.filter_map(entry => entry.address()))
    }
  }
}

// What a paste asks for each person in its list.
data Terms { sender: Member, offers: List<Offer>, wants_new_codes: Bool }

type Attempt = saved(Response) | has_overdue_guest

// Saves nothing if the list has a guest whose deadline has passed.
fn save_paste(
  caller: SignedIn<Text>,
  request: Request,
  id: Str,
  sent: Paste,
  entries: [Entry],
) -> Attempt {
  response = database.write(request, caller, (state, tx) => {
    sender = access.member(state, tx.user_id, id)
    offers = access.make_offers(state, sender, sent.roles)
    if has_overdue_guest(state, id, entries, tx.now) {
      // The store lets a request write again only if it rolled back and then refused with an Error.
      // This one is caught below, so no client gets it.
      tx.rollback()
      fail error.new_with_cause(409, "The list has an overdue guest.", :not_started)
    }

    terms = Terms { sender, offers, wants_new_codes: sent.new_codes }
    outcomes = invite_all(edit state, terms, entries, tx.now)
    tx.mark_response_secret()
    http.json_of(200, paste_report.report(state, id, entries, outcomes))
  }) catch error.Error { status: 409, cause: :not_started, .. } {
    return :has_overdue_guest
  }

  :saved(response)
}

fn has_overdue_guest(state: State, id: Str, entries: [Entry], now: Moment) -> Bool {
  entries.any(entry => entry.address() is some(address) and state.is_overdue((id, address), now))
}

// No row differs, except that some people in the sender's workspace have been made these offers.
spec fn only_invites(before: State, after: State, terms: Terms) -> Bool {
  every key: (Text, Address) {
    identical(after.people.row(key), before.people.row(key))
      or (key.0 == terms.sender.workspace_id
        and after.people.row(key) is some(person)
        and is_invited(before.people.row(key), person, terms.sender.address, terms.offers)
        and (terms.sender.is_admin() or keeps_member_name(before.people.row(key), person)))
  }
}

spec fn is_invited(was: Person?, person: Person, sender: Address, offers: [Offer]) -> Bool {
  earlier = was?.invitation else Invitation {}
  (if was is some(known) {
    identical(person.standing, known.standing)
  } else {
    person.standing is not :member(_)
  })
    and (any offer in person.invitation.offers { offer.sender == sender })
    and person.invitation.codes.has(sender)
    and (person.invitation.codes_match_offers() or not earlier.codes_match_offers())
    and (every other: Address {
      other == sender or person.invitation.codes.get(other) == earlier.codes.get(other)
    })
    and (every offer in person.invitation.offers { earlier.offers.has(offer) or offers.has(offer) })
    and (every offer in earlier.offers {
      offer.sender == sender or person.invitation.offers.has(offer)
    })
}

// Whoever isn't in the list is left alone.
spec fn only_touches(before: State, after: State, id: Str, entries: [Entry]) -> Bool {
  every key: (Text, Address) {
    (identical(after.people.row(key), before.people.row(key))
        and identical(after.expired.row(key), before.expired.row(key)))
      or (key.0 == id and any entry in entries { entry.address() == key.1 })
  }
}

// Returns an outcome for each entry.
fn invite_all(edit state: State, terms: Terms, entries: [Entry], now: Moment) -> List<Outcome> {
  require terms.offers.size > 0
  proved require every offer in terms.offers { offer.sender == terms.sender.address }
  spec id = terms.sender.workspace_id
  claim only_invites(old state, state, terms)
  claim only_starts_periods(old state, state, now)
  claim only_touches(old state, state, id, entries)
  claim nobody_overtakes(old state, state)
  claim if (old state).is_within_places(id) { state.is_within_places(id) }

  names = first_names(entries)
  var outcomes = List<Outcome>(), first_lines = Map<Address, Int>()
  spec limit = max(places.spec_places_taken(state, id), state.workspaces.row(id)?.places else 0)
  for entry in entries {
    invariant only_invites(old state, state, terms)
    invariant only_starts_periods(old state, state, now)
    invariant nobody_overtakes(old state, state)  // Each newcomer joins behind all who wait.
    invariant places.spec_places_taken(state, id) <= limit

    outcome: Outcome = match entry.reading {
      :unreadable(problem) => :unreadable(problem)
      :contact(Contact { address, .. }) => if first_lines.get(address) is some(first_line) {
        :duplicate(first_line)
      } else {
        first_lines[address] = entry.line
        invite(edit state, terms, Contact { address, name: names.get(address) else "" }, now)
      }
    }

    outcomes.push(outcome)
  }

  outcomes
}

// A duplicate may have the name that the first entry lacks.
fn first_names(entries: [Entry]) -> Map<Address, Text> {
  var names = Map<Address, Text>()
  for entry in entries {
    if entry.reading is :contact(contact)
        and contact.name != ""
        and not names.has(contact.address) {
      names[contact.address] = contact.name
    }
  }

  names
}

// Adds the offers to this person's invitation. If a quota stops that, nothing changes.
fn invite(edit state: State, terms: Terms, contact: Contact, now: Moment) -> Outcome {
  require terms.offers.size > 0
  proved require every offer in terms.offers { offer.sender == terms.sender.address }
  spec key = (terms.sender.workspace_id, contact.address)
  claim only_invites(old state, state, terms)
  claim only_starts_periods(old state, state, now)
  claim state.people.differs_only_at(old state.people, key)
  claim state.expired.differs_only_at(old state.expired, key)
  claim nobody_overtakes(old state, state)
  claim places.spec_places_taken(state, key.0)
    <= max(places.spec_places_taken(old state, key.0), state.workspaces.row(key.0)?.places else 0)

  sender = terms.sender
  (id, address) = (sender.workspace_id, contact.address)
  var person = state.people.get((id, address)) else newcomer(state, id) else return :queue_full
  is_combined = not person.invitation.is_empty()
  person.invitation.add_all(terms.offers)
  if person.invitation.offers.size > max_offers { return :too_many_offers }

  var code: Text? = none
  if terms.wants_new_codes or not person.invitation.codes.has(sender.address) {
    issued = codes.new_code(id)
    person.invitation.codes[sender.address] = codes.hash(issued)
    code = issued
  }

  may_name = sender.is_admin() or person.standing is not :member(_)
  if may_name and person.name == "" { person.name = contact.name }
  if person.standing is :pending and not state.people.has((id, address)) {
    state.start_period(id, address, now)
  }

  offered = Offered { address, standing: person.standing, is_combined, code }
  state.people.put((id, address), person)
  state.expired.remove((id, address))
  :offered(offered)
}

fn newcomer(state: State, workspace_id: Str) -> Person? {
  Person { standing: try places.newcomer_standing(state, workspace_id) }
}
