// The route that invites a pasted list of people.
import error
import json { Json }
import time { Timestamp }
import server/http { Request, Response, SignedIn }
import server/verbs { Verbs }
import ./access { Member }
import ./address { Address }
import ./codes
import ./deadlines
import ./expiry
import ./invitation { Invitation, max_offers }
import ./offers { Offer }
import ./paste { Entry, Contact }
import ./places
import ./roles { Role, Team }
import ./state { database, keeps_member_name, nobody_overtakes, only_starts_periods, Person, State }

const max_entries = 1_000

pub fn add_routes(edit router: http.Router<Text>) {
  router.with(http.Options { max_body: 1 << 20, cpu: 3s }, group => {
    group.write("POST /workspaces/:id/invitations", invite_list)
  })
}

type Choice = Map<Team, Role> where 1 <= it.size <= 20, "must have 1 to 20 teams"

// `new_codes` replaces the codes that the sender already has for these people, as when they're
// lost.
data Paste is Json { list: Text, roles: Choice, new_codes: Bool = false }

type Result =
  | invited
  | combined
  | duplicate
  | no_address
  | bad_address
  | name_too_long
  | queue_full
  | too_many_offers

data EntryView is Json {
  line: Int,
  text: Text,
  result: Result,
  email: Address? = none,
  first_line: Int? = none,  // where a duplicate was first seen
  status: Text? = none,
  queue_position: Int? = none,
  expires_at: Timestamp? = none,
  code: Text? = none,
}

data PasteView is Json { entries: List<EntryView> }

fn invite_list(caller: SignedIn<Text>, request: Request, id: Str, sent: Paste) -> Response {
  // Other writers wait for a change, so the list is read before it.
  entries = request.compute(() => paste.read_list(sent.list))
  if not 1 <= entries.size <= max_entries {
    fail error.bad_request("The list must have 1 to {max_entries} entries.", code: "list_size")
  }

  // An overdue guest is invited as a newcomer, so their old invitation has to be expired first.
  // That takes changes of its own, since it may move as many rows as the paste does.
  loop {
    match save_paste(caller, request, id, sent, entries) {
      :saved(response) => return response
      :has_overdue_guest => expiry.catch_up(id, entries.filter_map(entry => entry.address()))
    }
  }
}

type Attempt = saved(Response) | has_overdue_guest

// Saves nothing if the list has a guest whose deadline has passed.
fn save_paste(
  caller: SignedIn<Text>,
  request: Request,
  id: Str,
  sent: Paste,
  entries: [Entry],
) -> Attempt {
  response = database.write(request, caller, (state, tx) => {
    sender = access.member(state, tx.user_id, id)
    offers = access.make_offers(state, sender, sent.roles)
    if has_overdue_guest(state, id, entries, tx.now) {
      // The store lets a request write again only if it rolled back and then refused with an Error.
      // This one is caught below, so no client gets it.
      tx.rollback()
      fail error.new_with_cause(409, "The list has an overdue guest.", :not_started)
    }

    views = invite_all(edit state, sender, entries, offers, sent.new_codes, tx.now)
    tx.mark_response_secret()
    http.json_of(200, PasteView { entries: views })
  }) catch error.Error { status: 409, cause: :not_started, .. } {
    return :has_overdue_guest
  }

  :saved(response)
}

fn has_overdue_guest(state: State, id: Str, entries: [Entry], now: Moment) -> Bool {
  entries.any(entry => entry.address() is some(address) and state.is_overdue((id, address), now))
}

// No row differs, except that some people in the sender's workspace have been made these offers.
spec fn only_invites(before: State, after: State, sender: Member, offers: [Offer]) -> Bool {
  every key: (Text, Address) {
    identical(after.people.row(key), before.people.row(key))
      or (key.0 == sender.workspace_id
        and after.people.row(key) is some(person)
        and is_invited(before.people.row(key), person, sender.address, offers)
        and (sender.is_admin() or keeps_member_name(before.people.row(key), person)))
  }
}

spec fn is_invited(was: Person?, now: Person, sender: Address, offers: [Offer]) -> Bool {
  earlier = was?.invitation else Invitation {}
  (if was is some(known) {
    identical(now.standing, known.standing)
  } else {
    now.standing is not :member(_)
  })
    and (any offer in now.invitation.offers { offer.sender == sender })
    and now.invitation.codes.has(sender)
    and (now.invitation.codes_match_offers() or not earlier.codes_match_offers())
    and (every other: Address {
      other == sender or now.invitation.codes.get(other) == earlier.codes.get(other)
    })
    and (every offer in now.invitation.offers { earlier.offers.has(offer) or offers.has(offer) })
    and (every offer in earlier.offers {
      offer.sender == sender or now.invitation.offers.has(offer)
    })
}

// Whoever isn't in the list is left alone.
spec fn only_touches(before: State, after: State, id: Str, entries: [Entry]) -> Bool {
  every key: (Text, Address) {
    (identical(after.people.row(key), before.people.row(key))
        and identical(after.expired.row(key), before.expired.row(key)))
      or (key.0 == id and any entry in entries { entry.address() == key.1 })
  }
}

fn invite_all(
  edit state: State,
  sender: Member,
  entries: [Entry],
  offers: [Offer],
  wants_new_codes: Bool,
  now: Moment,
) -> List<EntryView> {
  require offers.size > 0
  proved require every offer in offers { offer.sender == sender.address }
  claim only_invites(old state, state, sender, offers)
  claim only_starts_periods(old state, state, now)
  claim only_touches(old state, state, sender.workspace_id, entries)
  claim nobody_overtakes(old state, state)
  claim if (old state).is_within_places(sender.workspace_id) {
    state.is_within_places(sender.workspace_id)
  }

  names = first_names(entries)
  spec id = sender.workspace_id
  var views = List<EntryView>(), first_lines = Map<Address, Int>()
  spec limit = max(places.spec_places_taken(state, id), state.workspaces.row(id)?.places else 0)
  for entry in entries {
    invariant only_invites(old state, state, sender, offers)
    invariant only_starts_periods(old state, state, now)
    invariant nobody_overtakes(old state, state)  // Each newcomer joins behind all who wait.
    invariant places.spec_places_taken(state, id) <= limit

    var view = EntryView { line: entry.line, text: entry.text, result: :duplicate }
    match entry.reading {
      :unreadable(:no_address) => view.result = :no_address
      :unreadable(:bad_address) => view.result = :bad_address
      :unreadable(:name_too_long) => view.result = :name_too_long
      :contact(Contact { address, .. }) => {
        view.email = address
        view.first_line = first_lines.get(address)
        if view.first_line is none {
          first_lines[address] = entry.line
          guest = Contact { address, name: names.get(address) else "" }
          invite(edit state, sender, guest, offers, wants_new_codes, now, edit view)
        }
      }
    }

    views.push(view)
  }

  views
}

// A duplicate may have the name that the first entry lacks.
fn first_names(entries: [Entry]) -> Map<Address, Text> {
  var names = Map<Address, Text>()
  for entry in entries {
    if entry.reading is :contact(contact)
        and contact.name != ""
        and not names.has(contact.address) {
      names[contact.address] = contact.name
    }
  }

  names
}

// Adds the offers to the guest's invitation, and says in `view` what happened.
fn invite(
  edit state: State,
  sender: Member,
  guest: Contact,
  offers: [Offer],
  wants_new_code: Bool,
  now: Moment,
  edit view: EntryView,
) {
  require offers.size > 0
  proved require every offer in offers { offer.sender == sender.address }
  claim only_invites(old state, state, sender, offers)
  claim only_starts_periods(old state, state, now)
  claim state.people.differs_only_at(old state.people, (sender.workspace_id, guest.address))
  claim state.expired.differs_only_at(old state.expired, (sender.workspace_id, guest.address))
  claim nobody_overtakes(old state, state)
  claim places.spec_places_taken(state, sender.workspace_id) <= max(
    places.spec_places_taken(old state, sender.workspace_id),
    state.workspaces.row(sender.workspace_id)?.places else 0,
  )

  id = sender.workspace_id
  var person = state.people.get((id, guest.address)) else newcomer(state, id) else {
    view.result = :queue_full
    return
  }

  view.result = if person.invitation.is_empty() { :invited } else { :combined }
  person.invitation.add_all(offers)
  if person.invitation.offers.size > max_offers {
    view.result = :too_many_offers
    return
  }

  if wants_new_code or not person.invitation.codes.has(sender.address) {
    code = codes.new_code(id)
    person.invitation.codes[sender.address] = codes.hash(code)
    view.code = code
  }

  may_name = sender.is_admin() or person.standing is not :member(_)
  if may_name and person.name == "" { person.name = guest.name }
  if person.standing is :pending and not state.people.has((id, guest.address)) {
    state.start_period(id, guest.address, now)
  }

  state.people.put((id, guest.address), person)
  state.expired.remove((id, guest.address))
  view.status = person.standing.label()
  view.queue_position = places.queue_position(state, id, person.standing)
  view.expires_at = deadlines.expires_at(state, id, guest.address)
}

fn newcomer(state: State, workspace_id: Str) -> Person? {
  Person { standing: try places.newcomer_standing(state, workspace_id) }
}
