// The routes for a workspace itself, and its teams.
import error
import json { Json }
import settings
import server/http { Created, Reply, Request, Response, SignedIn }
import server/verbs { Verbs }
import ./access
import ./founders { Founders }
import ./paging { Listing, Wanted }
import ./places { fill, places_taken, queue_length }
import ./roles { max_teams, Membership, Team }
import ./state { database, Person, Places, State, Workspace, WorkspaceName }

pub fn add_routes(edit router: http.Router<Text>) {
  router.write("POST /workspaces", create)
  router.read("GET /workspaces", list)
  router.read("GET /workspaces/:id", show)
  router.write("POST /workspaces/:id/teams", add_team)

  // This may give places to the whole queue.
  router.with(http.Options { cpu: 3s }, group => {
    group.write("PUT /workspaces/:id/places", set_places)
  })
}

pub data WorkspaceView is Json {
  id: Text,
  name: Text,
  teams: List<Team>,
  places: Int,
  deadline_seconds: Int,
  members: Int,
  pending: Int,
  queued: Int,
}

pub fn view(state: State, id: Str) -> WorkspaceView {
  Workspace { name, teams, places, deadline_seconds, .. } = state.workspace(id)
  members = state.people.count_by(it => it.members, id)
  pending = places_taken(state, id) - members
  queued = queue_length(state, id)
  WorkspaceView { id, name, teams, places, deadline_seconds, members, pending, queued }
}

// `founder_key` may be any JSON, since it's ignored unless FOUNDER_KEY is set.
data NewWorkspace is Json { name: WorkspaceName, places: Places, founder_key: json.RawJson? = none }

fn create(caller: SignedIn<Text>, request: Request, new: NewWorkspace) -> Response {
  settings.Given<Founders>.get().admit(json.try_decode<Text>(new.founder_key?.text() else ""))

  // An idempotency key is stored with a hash of the body, from which the key could be guessed.
  body = json.encode(NewWorkspace { ..new, founder_key: none })
  keyless = if new.founder_key is none { request } else { request.with_body(body) }
  database.write(keyless, caller, (state, tx) => {
    id = tx.new_id()
    state.workspaces.insert(id, Workspace {
      name: new.name,
      places: new.places,
      founder_id: tx.user_id,
    })

    founder = Person { standing: :member(Membership { is_admin: true }) }
    state.people.insert((id, state.address_of(tx.user_id)), founder)
    Created(view(state, id)).respond()
  })
}

fn list(caller: SignedIn<Text>, request: Request, wanted: Wanted) -> Listing<WorkspaceView> {
  database.read(request, state => {
    mine = state.people.all_with_key(it => it.member_address, state.address_of(caller.id))
    paging.listing(mine.page(wanted.from, wanted.limit, ((id, _), _) => view(state, id)))
  })
}

fn show(caller: SignedIn<Text>, request: Request, id: Str) -> WorkspaceView {
  database.read(request, state => view_for(state, caller.id, id))
}

pub fn view_for(state: State, user_id: Str, id: Str) -> WorkspaceView {
  view(state, access.member(state, user_id, id).workspace_id)
}

data NewPlaces is Json { places: Places }

fn set_places(caller: SignedIn<Text>, request: Request, id: Str, new: NewPlaces) -> Response {
  database.write(request, caller, (state, tx) => {
    _ = access.admin(state, tx.user_id, id)
    taken = places_taken(state, id)
    if new.places < taken {
      fail error.conflict("Members and pending guests hold {taken} places.", code: "places_taken")
    }

    state.workspaces.put(id, Workspace { ..state.workspace(id), places: new.places })
    fill(edit state, id, tx.now)
    http.json_of(200, view(state, id))
  })
}

data NewTeam is Json { name: Team }

fn add_team(caller: SignedIn<Text>, request: Request, id: Str, new: NewTeam) -> Response {
  database.write(request, caller, (state, tx) => {
    _ = access.admin(state, tx.user_id, id)
    var workspace = state.workspace(id)
    if workspace.teams.has(new.name) {
      fail error.conflict("That team exists.", code: "team_exists")
    }

    if workspace.teams.size >= max_teams {
      fail error.conflict("A workspace can have at most {max_teams} teams.", code: "too_many_teams")
    }

    workspace.teams.push(new.name)
    state.workspaces.put(id, workspace)
    Created(view(state, id)).respond()
  })
}
