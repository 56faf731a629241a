// The routes for a workspace itself.
import json { Json }
import server/http { Created, Reply, Request, Response, SignedIn }
import server/verbs { Verbs }
import ./state { database, Places, Workspace, WorkspaceName }

pub fn add_routes(edit router: http.Router<Text>) { router.write("POST /workspaces", create) }

data NewWorkspace is Json { name: WorkspaceName, places: Places }
data WorkspaceView is Json { id: Text, name: Text, places: Int }

fn create(caller: SignedIn<Text>, request: Request, new: NewWorkspace) -> Response {
  database.write(request, caller, (state, tx) => {
    id = tx.new_id()
    state.workspaces.insert(id, Workspace {
      name: new.name,
      places: new.places,
      founder_id: tx.user_id,
    })

    Created(WorkspaceView { id, name: new.name, places: new.places }).respond()
  })
}
