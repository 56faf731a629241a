// The requests that the scenes and the model send.
import json { Json }
import server/scenarios { Reply, TestClient, anonymous, as_user }
import ./replies

pub fn credentials(email: Str, password: Str = "a long password") -> Text {
  json.object().put("email", email).put("password", password).finish()
}

pub fn sign_up(name: Str) -> TestClient {
  as_user(name).with_login(anonymous().post("/join", credentials("{name}@example.com")))
}

// Creates a workspace with these teams, and returns its path.
pub fn found(admin: TestClient, places: Int, teams: [Text] = ["design", "sales"]) -> Text {
  created = admin.post(
    "/workspaces",
    json.object().put("name", "{admin.name}'s").put("places", places).finish(),
  )
  path = "/workspaces/{created.text_at("id")}"
  for team in teams {
    expect admin.post("{path}/teams", json.object().put("name", team).finish()).status() == 201
  }

  path
}

// The addresses from g{first}@x.com to g{last}@x.com, a line each.
pub fn numbered_guests(first: Int, last: Int) -> Text {
  List.filled_by<Text>(last - first + 1, at => "g{first + at}@x.com").join("\n")
}

// `key` is JSON, so that it needn't be text.
pub fn found_with_key(founder: TestClient, key: Str) -> Reply {
  founder.post("/workspaces", "\{\"name\":\"Acme\",\"places\":3,\"founder_key\":{key}}")
}

pub fn paste(
  sender: TestClient,
  workspace: Str,
  list: Str,
  team: Str,
  role: Str,
  new_codes: Bool = false,
) -> Reply {
  roles = Map<Text, Text>.of_pairs([(team, role)])
  send_paste(sender, workspace, Paste { list, roles, new_codes })
}

pub data Paste is Json { list: Text, roles: Map<Text, Text>, new_codes: Bool }

pub fn send_paste(sender: TestClient, workspace: Str, body: Paste) -> Reply {
  sender.post("{workspace}/invitations", json.encode(body))
}

pub fn expect_refused(reply: Reply, status: Int, code: Str) {
  expect Int(reply.status()) == status and reply.text_at("error") == code
}

// One field of each item in a list, such as "invited duplicate".
pub fn column(reply: Reply, list: Str, field: Str) -> Text {
  List.filled_by(reply.int_at("{list}.size"), at => reply.text_at("{list}.{at}.{field}")).join(" ")
}

// Members, pending guests and queued guests.
pub fn counts(member: TestClient, workspace: Str) -> (Int, Int, Int) {
  shown = member.get(workspace)
  (shown.int_at("members"), shown.int_at("pending"), shown.int_at("queued"))
}

// Returns the code to hand out.
pub fn invite(sender: TestClient, workspace: Str, name: Str, team: Str, role: Str) -> Text {
  paste(sender, workspace, "{name}@example.com", team, role).text_at("entries.0.code")
}

pub fn accept(guest: TestClient, code: Str) -> Reply {
  guest.post("/accept", json.object().put("code", code).finish())
}

pub fn send_decline(guest: TestClient, code: Str) -> Reply {
  guest.post("/decline", json.object().put("code", code).finish())
}

pub fn hire(sender: TestClient, workspace: Str, name: Str, team: Str, role: Str) -> TestClient {
  guest = sign_up(name)
  expect accept(guest, invite(sender, workspace, name, team, role)).status() == 200
  guest
}

pub fn update_member(
  admin: TestClient,
  workspace: Str,
  name: Str,
  roles: Str,
  is_admin: Bool = false,
  full_name: Text? = none,
) -> Reply {
  naming = if full_name is some(given) { ",\"name\":{json.quote(given)}" } else { "" }
  admin.put(
    "{workspace}/members/{name}@example.com",
    "\{\"is_admin\":{is_admin},\"roles\":{roles}{naming}}",
  )
}

pub fn remove(sender: TestClient, workspace: Str, name: Str) -> Reply {
  sender.delete("{workspace}/members/{name}@example.com")
}

pub fn withdraw(sender: TestClient, workspace: Str, name: Str) -> Reply {
  sender.delete("{workspace}/invitations/{name}@example.com")
}

pub fn set_places(admin: TestClient, workspace: Str, places: Int) -> Reply {
  admin.put("{workspace}/places", json.object().put("places", places).finish())
}

pub fn set_deadline(admin: TestClient, workspace: Str, seconds: Int) -> Reply {
  admin.put("{workspace}/deadline", json.object().put("seconds", seconds).finish())
}

pub fn send_renewal(sender: TestClient, workspace: Str, name: Str) -> Reply {
  sender.post("{workspace}/renewals", json.object().put("email", "{name}@example.com").finish())
}

// A person's deadline in the list of invitations, which they have to be on.
pub fn deadline_of(lead: TestClient, workspace: Str, name: Str) -> Text? {
  listed = replies.read_all<replies.Invitation>(lead, "{workspace}/invitations")
  own = listed.first_where(item => item.email == "{name}@example.com") else panic("isn't listed")
  own.expires_at
}
