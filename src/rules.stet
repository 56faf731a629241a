// The rules that run after every change, whichever route made it. If one is broken, nothing is
// saved. Those with a `proved require` are also proved never to be broken.
//
// They're grouped by subject, in the order of NOTES.md, and each group is followed by the
// functions that it uses.
part of state

pub State is saved_state.Stored {
  keeps_members = true

  fn rules(before: State, after: State, edit tx: Tx) {
    // A new table won't compile until it's listed here, as a reminder to give it rules.
    State { addresses: _, workspaces: _, people: _, deadlines: _, expired: _ } = after
    change = Change { before, after, actor: before.addresses.get(tx.user_id), now: tx.now }

    access_rules(change, edit tx)
    place_rules(change, edit tx)
    queue_rules(change, edit tx)
    offer_rules(change, edit tx)
    member_rules(change, edit tx)
    deadline_rules(change, edit tx)

    // Only the first broken rule is reported, so these come last, where their 409 can't hide a bug.
    refusal_rules(change, edit tx)

    // The queue's guards ask its index. This is proved of the rows themselves, and never runs.
    // Keep it here: without a `proved require` of its own, `rules` would have to prove the groups'
    // rules of any two states, instead of leaving them to each route.
    if not tx.skips_proof {
      proved require nobody_overtakes(before, after)
    }
  }
}

// `actor` is the address of the account that makes the change.
data Change { before: read State, after: read State, actor: Address?, now: Moment }

// Tests each person whose row was added, edited or removed. `holds` gets the key, and the row
// before and after.
inline fn Change.all_people(self, holds: fn((Text, Address), Person?, Person?) -> Bool) -> Bool {
  @after.people.all_changes(@before.people, holds)
}

// Tests the key of each person whose row or deadline changed.
inline fn Change.all_people_and_deadlines(self, holds: fn((Text, Address)) -> Bool) -> Bool {
  @all_people((key, _, _) => holds(key))
    and @after.deadlines.all_changes(@before.deadlines, (key, _, _) => holds(key))
}

// Tests the id of each workspace whose own row or people changed.
inline fn Change.all_workspaces(self, holds: fn(Str) -> Bool) -> Bool {
  @after.workspaces.all_changes(@before.workspaces, (id, _, _) => holds(id))
    and @all_people(((id, _), _, _) => holds(id))
}

// Whoever creates a workspace counts as its admin in that change too.
fn Change.is_by_admin(self, id: Str) -> Bool {
  address = @actor else return false
  not @before.workspaces.has(id) or @before.membership(id, address)?.is_admin == true
}

// ---- Accounts and access

fn access_rules(change: Change, edit tx: Tx) {
  Change { before, after, now, .. } = change

  kept_addresses = tx.keeps_rule(
    "an account keeps its address",
    after.addresses.all_old_rows(before.addresses, _ => false),
  )
  proved require kept_addresses

  only_admins =
    after.workspaces.all_changes(before.workspaces, (id, _, _) => change.is_by_admin(id))
  kept_only_admins = tx.keeps_rule("only an admin changes a workspace", only_admins)
  proved require kept_only_admins

  // Expiry has no caller. It may only remove overdue guests, list them and promote queued ones.
  has_no_caller = tx.user_id == ""
  only_insiders = change.all_people((key, old_row, new_row) => {
    change.is_by_insider(key.0)
      or (has_no_caller and (before.is_overdue(key, now) or is_promotion(old_row, new_row)))
  })
    and after.deadlines.all_changes(before.deadlines, (key, _, _) => {
      change.is_by_insider(key.0)
        or (has_no_caller and (before.is_overdue(key, now) or not before.is_pending(key)))
    })
    and after.expired.all_changes(
      before.expired,
      ((id, _), _, _) => change.is_by_insider(id) or has_no_caller,
    )

  kept_only_insiders =
    tx.keeps_rule("only members and guests change a workspace's people", only_insiders)
  proved require kept_only_insiders
}

fn Change.is_by_insider(self, id: Str) -> Bool {
  (@actor is some(address) and @before.people.has((id, address))) or @is_by_admin(id)
}

fn is_promotion(old_row: Person?, new_row: Person?) -> Bool {
  old_row is some(guest)
    and guest.standing is :queued(_)
    and new_row == Person { ..guest, standing: :pending }
}

// ---- Places

fn place_rules(change: Change, edit tx: Tx) {
  Change { before, after, .. } = change

  within_places = change.all_workspaces(id => stays_within_places(before, after, id))
  kept_within_places =
    tx.keeps_rule("members and pending guests never outnumber the places", within_places)
  proved require kept_within_places

  guests_have_offers =
    change.all_people((_, old_row, new_row) => not is_stranded(new_row) or is_stranded(old_row))
  kept_guests_have_offers = tx.keeps_rule("a guest has an open offer", guests_have_offers)
  proved require kept_guests_have_offers
}

// A proof starts from any rows at all, so it can only show that a change keeps this true. It's true
// of a new store.
fn stays_within_places(before: State, after: State, id: Str) -> Bool {
  after.is_within_places(id) or not before.is_within_places(id)
}

// The members and pending guests, found from the rows themselves and not by an index.
spec fn State.place_holders(self, id: Str) -> SpecMap<(Text, Address), Person> {
  @people.contents()
    .filter((key, person) => key.0 == id and person.standing is :member(_) | :pending)
}

pub fn State.is_within_places(self, id: Str) -> Bool {
  claim result == (@place_holders(id).size() <= (@workspaces.row(id)?.places else 0))

  count = @people.count_by(it => it.holders, id)
  spec indexed = @people.rows_with(it => it.holders, id)

  // The index has just those people, so neither outnumbers the other.
  prove every key: (Text, Address) { indexed.has(key) == @place_holders(id).has(key) }
  proof pigeonhole(indexed.keys(), key => key, @place_holders(id).keys())
  proof pigeonhole(@place_holders(id).keys(), key => key, indexed.keys())

  count <= (@workspaces.get(id)?.places else 0)
}

// Such a guest would hold a place or a turn that they could never use, and nobody could withdraw.
fn is_stranded(row: Person?) -> Bool {
  row is some(person) and person.standing is not :member(_) and person.invitation.offers.size == 0
}

// ---- The queue

fn queue_rules(change: Change, edit tx: Tx) {
  Change { before, after, .. } = change

  nobody_waits = change.all_workspaces(id => after.is_full_or_has_no_queue(id))
  tx.guard_rule("nobody waits while a place is free", nobody_waits)

  in_turn = change.all_people(
    ((id, _), old_row, new_row) => is_in_turn(before, after, id, old_row, new_row)
  )
  tx.guard_rule("nobody jumps the queue", in_turn)

  turns_are_kept = change.all_people((_, old_row, new_row) => keeps_turn(old_row, new_row))
  kept_turns = tx.keeps_rule("nobody is moved in the queue, or sent back to it", turns_are_kept)
  proved require kept_turns

  at_the_back = change.all_people(((id, _), old_row, new_row) => {
    old_row is not none or joins_at_the_back(before, after, id, new_row)
  })

  tx.guard_rule("a newcomer joins the back of the queue", at_the_back)
}

fn State.is_full_or_has_no_queue(self, id: Str) -> Bool {
  @people.count_by(it => it.waiting, id) == 0
    or (@workspaces.get(id) is some(workspace)
      and @people.count_by(it => it.holders, id) >= workspace.places)
}

// For each guest who is still waiting, all who were behind them or not yet there are still so.
pub spec fn nobody_overtakes(before: State, after: State) -> Bool {
  every id: Text, guest: Address, other: Address {
    if before.workspaces.row(id) is not none
        and before.ticket(id, guest) is some(ticket)
        and after.ticket(id, guest) is not none
        and before.is_behind(id, other, ticket) {
      after.is_behind(id, other, ticket)
    }
  }
}

spec fn State.is_behind(self, id: Str, address: Address, ticket: Int) -> Bool {
  @people.row((id, address)) is none or (@ticket(id, address) is some(own) and own > ticket)
}

// Whoever gets a place leaves nobody in the queue who came before them.
fn is_in_turn(before: State, after: State, id: Str, old_row: Person?, new_row: Person?) -> Bool {
  if not holds_place(new_row) or holds_place(old_row) { return true }
  ticket = old_row?.ticket() else return before.people.count_by(it => it.waiting, id) == 0
  after.people.all_by(it => it.queue).under(id).before((id, ticket)).count() == 0
}

fn holds_place(row: Person?) -> Bool { row is some(person) and person.standing is not :queued(_) }

fn keeps_turn(old_row: Person?, new_row: Person?) -> Bool {
  old_row is none or new_row?.ticket() is none or new_row?.ticket() == old_row?.ticket()
}

// The ticket is later than those of all who were waiting, and no other newcomer shares it.
fn joins_at_the_back(before: State, after: State, id: Str, newcomer: Person?) -> Bool {
  ticket = newcomer?.ticket() else return true
  before.people.all_by(it => it.queue).under(id).from((id, ticket)).count() == 0
    and after.people.count_by(it => it.queue, (id, ticket)) == 1
}

// ---- Offers and codes

fn offer_rules(change: Change, edit tx: Tx) {
  Change { before, actor, now, .. } = change

  offers_are_genuine = change.all_people(((id, _), old_row, new_row) => {
    (earlier, later) = (offers_to(old_row), offers_to(new_row))
    later == earlier or later.all(offer => {
      earlier.has(offer) or (actor == offer.sender and before.lapse(id, offer) is none)
    })
  })

  kept_offers_are_genuine =
    tx.keeps_rule("an offer is made by its sender, who may make it", offers_are_genuine)
  proved require kept_offers_are_genuine

  offers_stay = change.all_people(((id, address), old_row, new_row) => {
    (earlier, later) = (offers_to(old_row), offers_to(new_row))
    is_over = before.is_overdue((id, address), now)
    later == earlier or is_over or change.is_by_admin(id) or earlier.all(offer => {
      actor == offer.sender
        or later.has(offer)
        or (actor == address and is_settled(before, id, offer, old_row, new_row))
        or (actor == address and is_declined(offer, old_row, new_row))
    })
  })

  kept_offers_stay =
    tx.keeps_rule("an offer stays until it's withdrawn, settled, declined or expired", offers_stay)
  proved require kept_offers_stay

  codes_are_genuine =
    change.all_people((_, old_row, new_row) => only_issues_own_code(actor, old_row, new_row))
  kept_codes_are_genuine =
    tx.keeps_rule("only its sender issues or replaces a code", codes_are_genuine)
  proved require kept_codes_are_genuine

  codes_last =
    change.all_people((_, old_row, new_row) => has_its_codes(new_row) or not has_its_codes(old_row))
  kept_codes_last = tx.keeps_rule("a code lasts just as long as its sender's offers", codes_last)
  proved require kept_codes_last
}

fn offers_to(row: Person?) -> [Offer] {
  person = row else return []
  person.invitation.offers
}

// Its guest has got the role, or has found that the offer lapsed, or is a member who is leaving.
fn is_settled(before: State, id: Str, offer: Offer, old_row: Person?, new_row: Person?) -> Bool {
  (new_row?.membership() is some(raised) and raised.rank_in(offer.team) >= offer.role.rank)
    or before.lapse(id, offer) is not none
    or (old_row?.membership() is not none and new_row is none)
}

// All of its sender's offers end, and nobody else's, and the guest's roles stay as they were.
fn is_declined(offer: Offer, old_row: Person?, new_row: Person?) -> Bool {
  keeps_roles(old_row, new_row)
    and offers_to(new_row) == offers_to(old_row).filter(other => other.sender != offer.sender)
}

fn only_issues_own_code(actor: Address?, old_row: Person?, new_row: Person?) -> Bool {
  person = new_row else return true
  every sender, hash in person.invitation.codes {
    actor == sender or old_row?.invitation.codes.get(sender) == hash
  }
}

fn has_its_codes(row: Person?) -> Bool { row?.invitation.codes_match_offers() else true }

// ---- Members' roles and names

fn member_rules(change: Change, edit tx: Tx) {
  Change { before, actor, .. } = change

  roles_are_earned = change.all_people(((id, address), old_row, new_row) => {
    change.is_by_admin(id)
      or keeps_roles(old_row, new_row)
      or (actor == address
        and (new_row is none or is_fair_acceptance(before, id, old_row, new_row)))
  })

  kept_roles_are_earned = tx.keeps_rule(
    "roles change only by an admin, by leaving or by a fair acceptance",
    roles_are_earned,
  )
  proved require kept_roles_are_earned

  names_stay = change.all_people(((id, _), old_row, new_row) => {
    change.is_by_admin(id) or keeps_member_name(old_row, new_row)
  })

  kept_names_stay = tx.keeps_rule("only an admin changes a member's name", names_stay)
  proved require kept_names_stay
}

fn keeps_roles(old_row: Person?, new_row: Person?) -> Bool {
  old_row?.membership() == new_row?.membership()
}

// No role goes down, and each new one was offered by someone who could still offer it.
fn is_fair_acceptance(before: State, id: Str, old_row: Person?, new_row: Person?) -> Bool {
  held = old_row?.membership() else Membership {}
  raised = new_row?.membership() else return false
  raised.is_admin == held.is_admin
    and (every team, role in held.roles { raised.rank_in(team) >= role.rank })
    and (every team, role in raised.roles {
      held.roles.get(team) == role
        or offers_to(old_row).any(
          offer => offer.team == team and offer.role == role and before.lapse(id, offer) is none
        )
    })
    and (old_row?.membership() is not none
      or offers_to(old_row).any(offer => before.lapse(id, offer) is none))
}

pub fn keeps_member_name(old_row: Person?, new_row: Person?) -> Bool {
  old_row?.membership() is none or new_row is none or new_row?.name == old_row?.name
}

// ---- Deadlines

fn deadline_rules(change: Change, edit tx: Tx) {
  Change { before, after, now, .. } = change

  only_pending = change.all_people_and_deadlines(key => after.fits_deadline(key))
  tx.guard_rule("only a pending guest has a deadline", only_pending)

  // An overdue guest can't be kept by any change: not as a member, and not with more time.
  deadlines_are_final = change.all_people_and_deadlines(key => stays_over(before, after, key, now))
  kept_deadlines_are_final =
    tx.keeps_rule("nothing revives an expired invitation", deadlines_are_final)
  proved require kept_deadlines_are_final

  periods_are_whole =
    change.all_people_and_deadlines(key => has_whole_period(before, after, key, now))
  kept_periods_are_whole = tx.keeps_rule("a guest gets their whole period", periods_are_whole)
  proved require kept_periods_are_whole

  no_favors = after.deadlines.all_changes(before.deadlines, (key, old_row, new_row) => {
    not is_put_off(old_row, new_row)
      or change.is_by_admin(key.0)
      or not (before.is_pending(key) and after.is_pending(key))
      or before.people.count_by(it => it.waiting, key.0) == 0
  })

  kept_no_favors = tx.keeps_rule("only an admin puts off a deadline while others wait", no_favors)
  proved require kept_no_favors

  list_is_true = after.expired.all_changes(before.expired, (key, _, new_row) => {
    if new_row is some(guest) {
      before.is_overdue(key, now) and before.deadlines.get(key) == guest.expired_at
    } else {
      after.people.has(key) or after.expired.count_under(key.0) >= max_expired
    }
  })

  tx.guard_rule("the expired list has the latest guests who expired", list_is_true)
}

fn State.fits_deadline(self, key: (Text, Address)) -> Bool {
  not @deadlines.has(key) or @is_pending(key)
}

fn stays_over(before: State, after: State, key: (Text, Address), now: Moment) -> Bool {
  not before.is_overdue(key, now) or not after.people.has(key)
}

// A deadline never comes forward. A new one, or that of a guest who has just got their place, is a
// whole period away.
fn has_whole_period(before: State, after: State, key: (Text, Address), now: Moment) -> Bool {
  if not after.is_pending(key) { return true }
  deadline = after.deadlines.get(key) else return true
  if before.is_pending(key) and before.deadlines.get(key) is some(earlier) {
    return deadline >= earlier
  }

  seconds = after.workspaces.get(key.0)?.deadline_seconds else 0
  seconds > 0 and deadline >= now + Duration.from_seconds(seconds)
}

fn is_put_off(old_row: Moment?, new_row: Moment?) -> Bool {
  earlier = old_row else return false
  (new_row else return true) > earlier
}

// ---- Rules that an honest request can break, and is then told of

fn refusal_rules(change: Change, edit tx: Tx) {
  has_admin = change.all_workspaces(id => change.after.admin_count(id) > 0)
  tx.guard_rule("a workspace has an admin", has_admin, message: "A workspace needs an admin.")

  tx.guard_rule(
    "an account founds at most 20 workspaces",
    change.after.workspaces.count_by(it => it.founder, tx.user_id) <= 20,
    message: "An account can create at most 20 workspaces.",
  )
}
