// Runs the built server at its largest sizes, on real sockets and files. It runs in an empty
// folder, with the program's path in PROGRAM, a free port in PORT, and its address in URL.
import exec
import json { Json }
import settings
import tasks
import web

data Joined is Json { token: Text }
data Workspace is Json { id: Text, members: Int, pending: Int, queued: Int }
data Paste is Json { list: Text, roles: Map<Text, Text> }
data Entry is Json { result: Text, status: Text?, code: Text? }
data Pasted is Json { entries: List<Entry> }
data Report is Json { roles: Map<Text, Text> }
data Offer is Json { team: Text }
data Declined is Json { offers: List<Offer> }
data Listed is Json { email: Text }
data Page is Json { items: List<Listed>, next: Text? }

// Starts the server, and waits until it says that it's ready.
fn start() -> exec.Child {
  program = settings.program("PROGRAM") else panic("PROGRAM isn't set")
  options = exec.Start { output: :pipe, error: :inherit, overrides: exec.any_environment() }
  :started(server) = exec.start(program, options) else panic("the server didn't start")
  if Exec.stream(server, :output)?.next() is none { panic("the server didn't start") }
  server
}

// These have the longest that are allowed: 254 bytes, and 40.
fn address(number: Int) -> Text {
  "{number.zero_pad(64)}@{"{"d".repeat(60)}.".repeat(3)}abcdef"
}

fn team(number: Int) -> Text { number.zero_pad(40) }

fn sign_up(url: Url, number: Int) -> web.Client {
  api = web.Client { site: web.site(url) }
  login = json.object().put("email", address(number)).put("password", "a long password")
  token = api.post_json<Joined>("/join", login.finish()).token
  web.Client { ..api, auth: web.bearer_from_secret(token, url) }
}

// Offers some teams to a thousand people, who have the longest names.
fn paste(
  admin: web.Client,
  id: Str,
  thousand: Int,
  first_team: Int,
  team_count: Size,
) -> List<Entry> {
  list =
    List.filled_by(1_000, at => "{"é".repeat(200)} <{address(thousand * 1_000 + at)}>").join("\n")
  roles =
    Map.of_pairs(List.filled_by<(Text, Text)>(team_count, at => (team(first_team + at), "lead")))
  admin.post_json<Pasted>("/workspaces/{id}/invitations", json.encode(Paste {
    list,
    roles,
  })).entries
}

// Pastes a line that holds just one person.
fn paste_line(admin: web.Client, id: Str, list: Str) -> Entry {
  body = json.encode(Paste { list, roles: Map.of_pairs([(team(0), "lead")]) })
  entries = admin.post_json<Pasted>("/workspaces/{id}/invitations", body).entries
  if entries.size != 1 { panic("one person was read as {entries.size}") }
  entries[0]
}

// Each is the start of a line, a filler to repeat, the line's end, and its entry's result.
const filled_lines: List<(Text, Text, Text, Text)> = [
  ("<", "a ", "a@x.com>", "bad_address"),
  ("", "&#39;", "a@x.com", "bad_address"),
  ("", "&#39;", "a", "no_address"),
  ("", "//:", "a@x.com", "bad_address"),
  ("", "//:", "a", "no_address"),
  ("", "www.:", "a@x.com", "name_too_long"),
  ("", "a<>", "a@x.com", "name_too_long"),
]

// Pastes lines of a megabyte, which have to be read in linear time. The first few have the admin's
// own address amid signs.
fn check_long_lines(admin: web.Client, id: Str) {
  for (opening, closing) in [("_", "."), ("“", "\u{200b}"), ("' ", " ’"), ("<", ">"), ("(", ")")] {
    count = 1_000_000 / (opening.size + closing.size)
    line = "{opening.repeat(count)}{address(0)}{closing.repeat(count)}{opening}"
    if paste_line(admin, id, line).status != "member" { panic("signs got into the address") }
  }

  for (opening, filler, closing, result) in filled_lines {
    line = "{opening}{filler.repeat(1_000_000 / filler.size)}{closing}"
    if paste_line(admin, id, line).result != result { panic("{filler} wasn't read as {result}") }
  }
}

fn code_body(entry: Entry) -> Text {
  json.object().put("code", entry.code else panic("a new guest gets a code")).finish()
}

fn check_counts(admin: web.Client, id: Str, members: Int, pending: Int, queued: Int) {
  if admin.get_json<Workspace>("/workspaces/{id}") != (Workspace { id, members, pending, queued }) {
    panic("the workspace has the wrong counts")
  }
}

fn found(admin: web.Client, places: Int, team_count: Int) -> Text {
  body = json.object().put("name", "Acme").put("places", places).finish()
  id = admin.post_json<Workspace>("/workspaces", body).id
  for number in 0..team_count {
    _ = admin.post_json<Workspace>(
      "/workspaces/{id}/teams",
      json.object().put("name", team(number)).finish(),
    )
  }

  id
}

fn set_period(admin: web.Client, id: Str, seconds: Int) {
  body = json.object().put("seconds", seconds).finish()
  _ = admin.request("/workspaces/{id}/deadline", web.Request { method: "PUT", body: :json(body) })
}

// Call this just after giving everyone `period`. It waits for no longer than expiry may take.
fn await_expiry(admin: web.Client, id: Str, period: Duration, pending: Int) {
  latest = Clock.now().round_up(1s) + period + 10s
  while admin.get_json<Workspace>("/workspaces/{id}").pending != pending {
    if Clock.now() > latest { panic("expiry took over 10 seconds") }
    _ = tasks.sleep(100ms)
  }
}

fn expired(admin: web.Client, id: Str) -> Set<Text> {
  var emails = Set<Text>(), from = ""
  loop {
    page = admin.get_json<Page>("/workspaces/{id}/expired?limit=200&from={from}")
    for item in page.items { emails.add(item.email) }
    from = page.next else return emails
  }
}

// A full workspace expires at once, behind a full queue, and then the queue does too.
fn check_expiry(admin: web.Client, edit server: exec.Child) {
  id = found(admin, 10_000, 20)
  for thousand in 0..12 { _ = paste(admin, id, thousand, 0, 20) }  // The first is the admin.
  check_counts(admin, id, 1, 9_999, 2_000)
  set_period(admin, id, 5)
  set_period(admin, id, 3_600)
  await_expiry(admin, id, 5s, 2_000)
  for is_restarted in [false, true] {
    if is_restarted {
      _ = exec.stop(server, :kill, 0s)
      server = start()
    }

    check_counts(admin, id, 1, 2_000, 0)
    if expired(admin, id) != Set.of(List.filled_by(9_999, at => address(1 + at))) {
      panic("the wrong guests expired")
    }
  }

  set_period(admin, id, 0)
  set_period(admin, id, 1)
  await_expiry(admin, id, 1s, 0)
  latest = expired(admin, id)
  if latest.size != 10_000
      or not latest.has_all(Set.of(List.filled_by(2_000, at => address(10_000 + at)))) {
    panic("the expired list doesn't have the latest 10,000")
  }
}

fn main() {
  url = settings.url("URL") else panic("URL isn't set")
  var server = start()
  admin = sign_up(url, 0)
  id = found(admin, 1, 200)
  check_long_lines(admin, id)

  // Fill the queue with people who have 50 offers each, and then give them all places at once.
  invited = paste(admin, id, 1, 0, 20)
  _ = paste(admin, id, 2, 0, 20)
  for thousand in 1..=2 {
    _ = paste(admin, id, thousand, 20, 20)
    _ = paste(admin, id, thousand, 40, 10)
  }

  if not paste(admin, id, 3, 0, 1).all(entry => entry.result == "queue_full") {
    panic("the queue has no limit")
  }

  check_counts(admin, id, 1, 0, 2_000)
  _ = admin.request("/workspaces/{id}/places", web.Request {
    method: "PUT",
    body: :json(`{"places":10000}`),
  })

  for thousand in 3..=10 { _ = paste(admin, id, thousand, 0, 1) }
  _ = admin.get("/workspaces/{id}/invitations?limit=200")

  // It's all really on the disk.
  _ = exec.stop(server, :kill, 0s)
  server = start()
  check_counts(admin, id, 1, 9_999, 1)
  report = sign_up(url, 1_000).post_json<Report>("/accept", code_body(invited[0]))
  if report.roles.size != 50 { panic("some offers were lost") }
  check_counts(admin, id, 2, 9_998, 1)

  declined = sign_up(url, 1_001).post_json<Declined>("/decline", code_body(invited[1]))
  if declined.offers.map(offer => offer.team) != List.filled_by(50, number => team(number)) {
    panic("the wrong offers were declined")
  }

  check_counts(admin, id, 2, 9_998, 0)

  check_expiry(admin, edit server)
  if exec.stop(server, :term, 10s) is not :exited(0) { panic("the server didn't stop cleanly") }
}
