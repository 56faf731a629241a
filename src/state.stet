// The stored data. rules.stet has the rules that every change to it has to follow.
part rules

import error
import server/saved_state { Tx }
import server/store
import ./address { Address }
import ./invitation { Invitation }
import ./offers { Lapse, Offer }
import ./roles { Membership, Role, Team }

pub const max_places = 10_000
pub const max_expired = 10_000

pub type Places = Int where 1 <= it <= max_places
pub type WorkspaceName = Text where not it.is_blank() and it.char_count() <= 100

// The seconds that a guest has to accept, or 0 for no limit.
pub type Period = Int where 0 <= it <= 31_536_000

pub data Workspace {
  name: WorkspaceName,
  places: Places,
  founder_id: Text,
  teams: List<Team> = [],
  deadline_seconds: Period = 0,
}

// The end of a whole period that begins now, or none if there's no limit.
pub fn Workspace.deadline_from(self, now: Moment) -> Moment? {
  claim @is_whole_period(result, now)

  if @deadline_seconds == 0 { return none }
  now.round_up(1s) + Duration.from_seconds(@deadline_seconds)
}

pub fn Workspace.check_teams(self, roles: Map<Team, Role>) {
  if not roles.all((team, _) => @teams.has(team)) {
    fail error.bad_request("The workspace has no such team.", code: "unknown_team")
  }
}

pub data WorkspaceIndexes { founder: store.Index<Text> }

pub WorkspaceIndexes is store.Indexes<Text, Workspace> {
  fn add_keys(edit self, _id: Text, workspace: Workspace) { @founder.add(workspace.founder_id) }
}

// A member or a pending guest holds a place. A guest in the queue has a ticket, and the lowest is
// next.
pub type Standing = member(Membership) | pending | queued(Int)

pub table Standing.label(self) -> Str {
  :member(_) => "member"
  :pending   => "pending"
  :queued(_) => "queued"
}

// Someone in one workspace. The key is the workspace's id and their address, so nobody can be there
// twice. A member can have an invitation too, to further teams or higher roles.
pub data Person { standing: Standing, name: Text = "", invitation: Invitation = Invitation {} }

pub fn Person.membership(self) -> Membership? {
  if @standing is :member(membership) { membership } else { none }
}

pub fn Person.ticket(self) -> Int? {
  if @standing is :queued(ticket) { ticket } else { none }
}

// An index of Text is by the workspace's id.
pub data PersonIndexes {
  holders: store.Index<Text>,
  members: store.Index<Text>,
  admins: store.Index<Text>,
  pending: store.Index<Text>,
  invited: store.Index<Text>,
  waiting: store.Index<Text>,
  queue: store.Index<(Text, Int)>,
  member_address: store.Index<Address>,
}

pub PersonIndexes is store.Indexes<(Text, Address), Person> {
  fn add_keys(edit self, key: (Text, Address), person: Person) {
    (workspace_id, address) = key
    if not person.invitation.is_empty() { @invited.add(workspace_id) }
    match person.standing {
      :member(membership) => {
        @holders.add(workspace_id)
        @members.add(workspace_id)
        @member_address.add(address)
        if membership.is_admin { @admins.add(workspace_id) }
      }
      :pending => {
        @holders.add(workspace_id)
        @pending.add(workspace_id)
      }
      :queued(ticket) => {
        @waiting.add(workspace_id)
        @queue.add((workspace_id, ticket))
      }
    }
  }
}

pub data DeadlineIndexes { due: store.Due, by_time: store.Index<(Text, Moment)> }

pub DeadlineIndexes is store.Indexes<(Text, Address), Moment> {
  fn add_keys(edit self, key: (Text, Address), deadline: Moment) {
    @due.add(deadline)
    @by_time.add((key.0, deadline))
  }
}

// A guest whose deadline passed. The codes are kept only so that they can be told so.
pub data Expired { name: Text, expired_at: Moment, invitation: Invitation }

pub data ExpiredIndexes { by_time: store.Index<(Text, Moment)> }

pub ExpiredIndexes is store.Indexes<(Text, Address), Expired> {
  fn add_keys(edit self, key: (Text, Address), guest: Expired) {
    @by_time.add((key.0, guest.expired_at))
  }
}

pub type State {
  pub addresses: store.Table<Text, Address> = store.Table(),  // by account id
  pub workspaces: store.Table<Text, Workspace, store.InMemory, WorkspaceIndexes> = store.Table(),
  pub people: store.Table<(Text, Address), Person, store.InMemory, PersonIndexes> = store.Table(),

  // Only a pending guest has one. They're apart from `people`, since setting a period changes them
  // all at once, and a whole workspace's invitations don't fit in one change.
  pub deadlines: store.Table<(Text, Address), Moment, store.InMemory, DeadlineIndexes> =
    store.Table(),
  pub expired: store.Table<(Text, Address), Expired, store.InMemory, ExpiredIndexes> =
    store.Table(),
}

pub State is store.Tables

pub const database = saved_state.Database<State>.new()

pub fn State.address_of(self, user_id: Str) -> Address {
  @addresses.get(user_id) else panic("signing up saves the address")
}

pub fn State.workspace(self, id: Str) -> Workspace {
  @workspaces.get(id) else panic("a workspace that has people exists")
}

pub fn State.membership(self, workspace_id: Str, address: Address) -> Membership? {
  (try @people.get((workspace_id, address))).membership()
}

pub spec fn State.ticket(self, workspace_id: Str, address: Address) -> Int? {
  @people.row((workspace_id, address))?.ticket()
}

pub spec fn State.invitation(self, workspace_id: Str, address: Address) -> Invitation {
  @people.row((workspace_id, address))?.invitation else Invitation {}
}

// A `spec_` function is for proofs only. The one without that prefix is what runs.
pub spec fn State.spec_is_pending(self, key: (Text, Address)) -> Bool {
  @people.row(key)?.standing is some(:pending)
}

pub spec fn State.spec_is_overdue(self, key: (Text, Address), now: Moment) -> Bool {
  @spec_is_pending(key) and @deadlines.row(key) is some(deadline) and now >= deadline
}

pub fn State.is_pending(self, key: (Text, Address)) -> Bool {
  claim result == @spec_is_pending(key)

  @people.read(key, person => person.standing is :pending) else false
}

// Such a guest's invitation is over, though expiry.stet may not have removed it yet.
pub fn State.is_overdue(self, key: (Text, Address), now: Moment) -> Bool {
  // The rules and the routes both call this, so only this claim would notice a mistake in it.
  claim result == @spec_is_overdue(key, now)

  @deadlines.get(key) is some(deadline) and deadline <= now and @is_pending(key)
}

pub fn State.admin_count(self, workspace_id: Str) -> Int {
  @people.count_by(it => it.admins, workspace_id)
}

pub fn State.person(self, workspace_id: Str, address: Address) -> Person {
  @people.get((workspace_id, address)) else panic("the caller has just found this person")
}

// Call this when a guest gets their place.
pub fn State.start_period(edit self, workspace_id: Str, address: Address, now: Moment) {
  if @workspace(workspace_id).deadline_from(now) is some(deadline) {
    @deadlines.put((workspace_id, address), deadline)
  } else {
    @deadlines.remove((workspace_id, address))
  }
}

// No deadline differs, except that each guest who has just got a place has a whole period.
pub spec fn only_starts_periods(before: State, after: State, now: Moment) -> Bool {
  every key: (Text, Address) {
    if after.spec_is_pending(key) and not before.spec_is_pending(key) {
      before.workspaces.row(key.0) is some(workspace)
        and workspace.is_whole_period(after.deadlines.row(key), now)
    } else {
      after.deadlines.row(key) == before.deadlines.row(key)
    }
  }
}

pub spec fn Workspace.is_whole_period(self, deadline: Moment?, now: Moment) -> Bool {
  if deadline is some(end) {
    @deadline_seconds > 0 and end >= now + Duration.from_seconds(@deadline_seconds)
  } else {
    @deadline_seconds == 0
  }
}

// A guest who has no offers left gives up their place or their turn.
pub fn State.save_person(edit self, workspace_id: Str, address: Address, take person: Person) {
  if person.standing is not :pending or person.invitation.is_empty() {
    @deadlines.remove((workspace_id, address))
  }

  if person.standing is not :member(_) and person.invitation.is_empty() {
    @people.remove((workspace_id, address))
  } else {
    @people.put((workspace_id, address), person)
  }
}

pub spec fn State.may_offer(self, workspace_id: Str, sender: Address, team: Team) -> Bool {
  @people.row((workspace_id, sender))?.standing is some(:member(held))
    and (held.is_admin or held.roles.get(team) == :lead)
}

// Returns none if the sender could make this offer now.
pub fn State.lapse(self, workspace_id: Str, offer: Offer) -> Lapse? {
  // The rules and the routes both call this, so only this claim would notice a mistake in it.
  claim (result is none) == @may_offer(workspace_id, offer.sender, offer.team)

  offers.lapse(@membership(workspace_id, offer.sender), offer.team)
}
