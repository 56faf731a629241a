// An HTTP service that invites people into workspaces with a limited number of places. NOTES.md
// lists the rules that must always hold.
import cores
import settings
import system
import server/auth
import server/config
import server/http
import server/members
import server/saved_state
import ./accepting
import ./accounts
import ./deadlines
import ./declining
import ./expiry
import ./founders
import ./inviting
import ./membership
import ./open_invitations
import ./privacy
import ./state { database }
import ./workspaces

fn add_routes(edit router: http.Router<Text>) {
  accounts.add_routes(edit router)
  workspaces.add_routes(edit router)
  inviting.add_routes(edit router)
  accepting.add_routes(edit router)
  declining.add_routes(edit router)
  membership.add_routes(edit router)
  open_invitations.add_routes(edit router)
  deadlines.add_routes(edit router)
  expiry.add_routes(edit router)
  router.health("/healthz", () => true)
}

fn sign_in(request: http.SignInRequest) -> auth.SignIn<Text> {
  members.identify_caller(request, database.members())
}

// HOSTS lists the names that the server answers to, and DATA is the folder for its data.
fn main() {
  system.private_file_modes()  // so that this machine's other users can't read what it saves
  host = settings.host("HOST") else "127.0.0.1"
  port = settings.port("PORT") else 8080
  who_may_found = founders.from_settings()
  http_config = http.Config { max_body: 65_536, logged_params: ["id"] }

  // Check the settings first, since opening the data may upgrade it, and that can't be undone.
  http_config.validate(host)
  store_options = saved_state.Options { members: members.Options { names: :emails } }
  with saved_state.Store = database.open(store_options),
      settings.Given = settings.give(who_may_found) {
    cores.each(config.core_count(port), _ => {
      http.serve(
        host,
        port,
        http_config,
        sign_in,
        http.coded_errors,
        add_routes,
        store: database.upkeep(),
      )
    })
  }
}
