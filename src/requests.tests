// The requests that the scenes and the model send.
import json { Json }
import sim
import time
import server/scenarios { Reply, TestClient, anonymous, as_user, checkpoint, move_clock }
import ./main
import ./replies

pub fn credentials(email: Str, password: Str = "a long password") -> Text {
  json.object().put("email", email).put("password", password).finish()
}

pub fn sign_up(name: Str) -> TestClient {
  as_user(name).with_login(anonymous().post("/join", credentials("{name}@example.com")))
}

// Creates a workspace with the teams "design" and "sales", and returns its path.
pub fn found(admin: TestClient, places: Int) -> Text {
  created = admin.post(
    "/workspaces",
    json.object().put("name", "{admin.name}'s").put("places", places).finish(),
  )
  path = "/workspaces/{created.text_at("id")}"
  for team in ["design", "sales"] {
    expect admin.post("{path}/teams", json.object().put("name", team).finish()).status() == 201
  }

  path
}

// `key` is JSON, so that it needn't be text.
pub fn found_with_key(founder: TestClient, key: Str) -> Reply {
  founder.post("/workspaces", "\{\"name\":\"Acme\",\"places\":3,\"founder_key\":{key}}")
}

pub fn paste(
  sender: TestClient,
  workspace: Str,
  list: Str,
  team: Str,
  role: Str,
  new_codes: Bool = false,
) -> Reply {
  roles = Map<Text, Text>.of_pairs([(team, role)])
  send_paste(sender, workspace, Paste { list, roles, new_codes })
}

pub data Paste is Json { list: Text, roles: Map<Text, Text>, new_codes: Bool }

pub fn send_paste(sender: TestClient, workspace: Str, body: Paste) -> Reply {
  sender.post("{workspace}/invitations", json.encode(body))
}

// One field of each item in a list, such as "invited duplicate".
pub fn column(reply: Reply, list: Str, field: Str) -> Text {
  List.filled_by(reply.int_at("{list}.size"), at => reply.text_at("{list}.{at}.{field}")).join(" ")
}

// Members, pending guests and queued guests.
pub fn counts(member: TestClient, workspace: Str) -> (Int, Int, Int) {
  shown = member.get(workspace)
  (shown.int_at("members"), shown.int_at("pending"), shown.int_at("queued"))
}

// Returns the code to hand out.
pub fn invite(sender: TestClient, workspace: Str, name: Str, team: Str, role: Str) -> Text {
  paste(sender, workspace, "{name}@example.com", team, role).text_at("entries.0.code")
}

pub fn accept(guest: TestClient, code: Str) -> Reply {
  guest.post("/accept", json.object().put("code", code).finish())
}

pub fn send_decline(guest: TestClient, code: Str) -> Reply {
  guest.post("/decline", json.object().put("code", code).finish())
}

pub fn hire(sender: TestClient, workspace: Str, name: Str, team: Str, role: Str) -> TestClient {
  guest = sign_up(name)
  expect accept(guest, invite(sender, workspace, name, team, role)).status() == 200
  guest
}

pub fn set_roles(
  admin: TestClient,
  workspace: Str,
  name: Str,
  roles: Str,
  is_admin: Bool = false,
  full_name: Text? = none,
) -> Reply {
  naming = if full_name is some(given) { ",\"name\":{json.quote(given)}" } else { "" }
  admin.put(
    "{workspace}/members/{name}@example.com",
    "\{\"is_admin\":{is_admin},\"roles\":{roles}{naming}}",
  )
}

pub fn remove(sender: TestClient, workspace: Str, name: Str) -> Reply {
  sender.delete("{workspace}/members/{name}@example.com")
}

pub fn withdraw(sender: TestClient, workspace: Str, name: Str) -> Reply {
  sender.delete("{workspace}/invitations/{name}@example.com")
}

pub fn set_places(admin: TestClient, workspace: Str, places: Int) -> Reply {
  admin.put("{workspace}/places", json.object().put("places", places).finish())
}

pub fn set_deadline(admin: TestClient, workspace: Str, seconds: Int) -> Reply {
  admin.put("{workspace}/deadline", json.object().put("seconds", seconds).finish())
}

pub fn send_renewal(sender: TestClient, workspace: Str, name: Str) -> Reply {
  sender.post("{workspace}/renewals", json.object().put("email", "{name}@example.com").finish())
}

// A person's deadline in the list of invitations, which they have to be on.
pub fn deadline_of(lead: TestClient, workspace: Str, name: Str) -> Text? {
  listed = replies.read_all<replies.Invitation>(lead, "{workspace}/invitations")
  own = listed.first_where(item => item.email == "{name}@example.com") else panic("isn't listed")
  own.expires_at
}

// Runs a scene in which a request reaches the store within about a millisecond.
pub fn with_exact_times(scene: fn()) {
  sim.set_max_delay(0ms)
  scenarios.run(main.main, scene)
}

// A time such as "09:00:00", on the day after the one on which a scene starts.
pub fn today(time_of_day: Str) -> Text { "2027-03-02T{time_of_day}Z" }

// Sets the clock, and gives the server no time to notice.
pub fn at(time_of_day: Str) {
  moment = time.parse(today(time_of_day)) else panic("not a time")
  move_clock(moment - Moment.from_ms(checkpoint().at))
}

// For a request that starts a period, and has to be rounded up to this second and not the next.
pub fn just_before(time_of_day: Str) {
  at(time_of_day)
  move_clock(-10ms)
}

pub data Company { acme: Text, ann: TestClient, dee: TestClient, fay: TestClient, gil: TestClient }

// A workspace with 4 places. Ann is its admin, Dee leads design and Fay leads finance. Gil has an
// account, but isn't a member.
pub fn company(period: Int = 0) -> Company {
  ann = sign_up("ann")
  acme = found(ann, 4)
  expect ann.post("{acme}/teams", `{"name":"finance"}`).status() == 201
  dee = hire(ann, acme, "dee", "design", "lead")
  fay = hire(ann, acme, "fay", "finance", "lead")
  if period > 0 { expect set_deadline(ann, acme, period).status() == 200 }
  Company { acme, ann, dee, fay, gil: sign_up("gil") }
}
