// A short check of the built server, on real sockets and files. It runs in an empty folder, with
// the program's path in PROGRAM, a free port in PORT, and its address in URL.
import exec
import json { Json }
import settings
import web

data Joined is Json { token: Text }
data Workspace is Json { id: Text, places: Int }

// Starts the server, and waits until it says that it's ready.
fn start() -> exec.Child {
  program = settings.program("PROGRAM") else panic("PROGRAM isn't set")
  options = exec.Start { output: :pipe, error: :inherit, overrides: exec.any_environment() }
  :started(server) = exec.start(program, options) else panic("the server didn't start")
  if Exec.stream(server, :output)?.next() is none { panic("the server didn't start") }
  server
}

fn main() {
  url = settings.url("URL") else panic("URL isn't set")
  var api = web.Client { site: web.site(url) }, server = start()
  token =
    api.post_json<Joined>("/join", `{"email":"ann@example.com","password":"a long password"}`).token
  api.auth = web.bearer_from_secret(copy token, url)

  // The session is really on the disk.
  _ = exec.stop(server, :kill, 0s)
  server = start()
  workspace = api.post_json<Workspace>("/workspaces", `{"name":"Acme","places":3}`)
  if workspace.places != 3 { panic("the workspace has the wrong number of places") }

  if exec.stop(server, :term, 10s) is not :exited(0) { panic("the server didn't stop cleanly") }
}
