// The routes for a workspace's members.
import error
import json { Json }
import server/http { Request, Response, SignedIn, WithSlashes }
import server/verbs { Verbs }
import ./access
import ./address { Address }
import ./names { Name }
import ./paging { Listing, Wanted }
import ./places
import ./roles { Membership, Role, Team }
import ./state { database, Person, State }

pub fn add_routes(edit router: http.Router<Text>) {
  router.read("GET /workspaces/:id/members", list)
  router.write("PUT /workspaces/:id/members/:email*", update)
  router.write("DELETE /workspaces/:id/members/:email*", remove)
}

pub data MemberView is Json { email: Address, name: Text, is_admin: Bool, roles: Map<Team, Role> }

fn view(email: Address, person: Person) -> MemberView? {
  Membership { is_admin, roles } = try person.membership()
  MemberView { email, name: person.name, is_admin, roles }
}

fn list(caller: SignedIn<Text>, request: Request, id: Str, wanted: Wanted) -> Listing<MemberView> {
  database.read(request, state => list_for(state, caller.id, id, wanted))
}

pub fn list_for(state: State, user_id: Str, id: Str, wanted: Wanted) -> Listing<MemberView> {
  member = access.member(state, user_id, id)
  rows = state.people.all_with_key(it => it.members, member.workspace_id)
  paging.listing(rows.page(wanted.from, wanted.limit, ((_, email), person) => view(email, person)))
}

fn find_member(state: State, id: Str, email: WithSlashes) -> Address {
  address = error.found(Address.read(email.text))
  _ = error.found(state.membership(id, address))
  address
}

// Leaving a field out can't take anything away: the first two are required, and a name is kept.
data MemberUpdate is Json { is_admin: Bool, roles: Map<Team, Role>, name: Name? = none }

fn update(
  caller: SignedIn<Text>,
  request: Request,
  id: Str,
  email: WithSlashes,
  new: MemberUpdate,
) -> Response {
  database.write(request, caller, (state, tx) => {
    _ = access.admin(state, tx.user_id, id)
    address = find_member(state, id, email)
    state.workspace(id).check_teams(new.roles)
    var person = state.person(id, address)
    person.standing = :member(Membership { is_admin: new.is_admin, roles: new.roles })
    if new.name is some(name) { person.name = name }
    state.people.put((id, address), person)
    http.json_of(200, view(address, person) else panic("they're a member"))
  })
}

// The member's own invitation goes too, so they can't use it to get back in. The offers that they
// sent stay, and lapse when they're accepted.
fn remove(caller: SignedIn<Text>, request: Request, id: Str, email: WithSlashes) -> Response {
  database.write(request, caller, (state, tx) => {
    member = access.member(state, tx.user_id, id)
    address = find_member(state, id, email)
    if address != member.address { _ = access.admin(state, tx.user_id, id) }
    state.people.remove((id, address))
    places.fill(edit state, id, tx.now)
    http.empty(204)
  })
}
