// What untidy pastes do to a workspace. paste.tests has the finer points of reading them.
import server/members
import server/saved_state
import server/scenarios { anonymous, as_user, start }
import ./main
import ./requests { accept, column, counts, credentials, send_decline, sign_up }
import ./scenes { Company, company, with_server }

test "a mistyped address gives its role to nobody else" with scenarios {
  with_server(() => {
    Company { acme, ann, dee, .. } = company(places: 5)
    mistyped = requests.paste(ann, acme, "Gil Roy <gil. roy@example.com>", "design", "lead")
    expect column(mistyped, "entries", "result") == "bad_address"
    expect counts(ann, acme) == (3, 0, 0)

    pasted = requests.paste(dee, acme, "Roy Lee <roy@example.com>", "design", "viewer")
    expect column(pasted, "entries", "result") == "invited"
    report = accept(sign_up("roy"), pasted.text_at("entries.0.code"))
    expect report.json_at("roles") == `{"design":"viewer"}` and report.int_at("offers.size") == 1
    expect ann.get("{acme}/members").text_at("items.3.name") == "Roy Lee"
  })
}

test "a link with a port doesn't take a guest's place" with scenarios {
  with_server(() => {
    Company { acme, ann, .. } = company(places: 5)
    list = "Gil <gil@x.com> https://hr.example.com:8443/people?email=gil@x.com\nHal <hal@x.com>"
    expect column(requests.paste(ann, acme, list, "design", "viewer"), "entries", "result")
      == "invited bad_address invited"
    expect column(ann.get("{acme}/invitations"), "items", "email") == "gil@x.com hal@x.com"
    expect counts(ann, acme) == (3, 2, 0)
  })
}

// Invites each line of the list as it is, which is how earlier builds let junk in.
fn invite_anything(caller: SignedIn<Text>, request: Request, id: Str, sent: Paste) -> Response {
  entries = sent.list.lines().map(text => Entry {
    line: 1,
    text,
    reading: :guest(Guest { address: Address(text), name: "" }),
  })

  save_paste(caller, request, id, sent, entries)
}

// With BUILD=old, this is a server that has just that route.
fn either_build() -> u8 {
  if Env.get("BUILD") != "old" { return main.main() }
  options = saved_state.Options { members: members.Options { names: :emails } }
  with saved_state.Store = database.open(options) {
    http.serve(
      "127.0.0.1",
      scenarios.port,
      http.Config {},
      request => members.identify_caller(request, database.members()),
      http.coded_errors,
      router => router.write("POST /workspaces/:id/invitations", invite_anything),
      store: database.upkeep(),
    )
  }

  0
}

test "a junk address that's already stored can log in, answer, and be withdrawn or removed"
    with scenarios {
  scenarios.run(
    () => either_build() catch e { panic("the server failed: {e}") },
    () => {
      Company { acme, ann, .. } = company(places: 5)
      list = "gil..roy@x.com\nreact@18.2.0\nhal.@x.com"
      start(["BUILD=old"])
      stored = requests.paste(ann, acme, list, "design", "viewer")
      start(["BUILD=new"])
      expect counts(ann, acme) == (3, 2, 1)
      expect column(requests.paste(ann, acme, list, "design", "lead"), "entries", "result")
        == "bad_address bad_address bad_address"

      expect anonymous().post("/join", credentials("gil..roy@x.com")).status() == 201
      gil = as_user("gil").with_login(anonymous().post("/login", credentials("gil..roy@x.com")))
      expect accept(gil, stored.text_at("entries.0.code")).json_at("roles") == `{"design":"viewer"}`
      hal = as_user("hal").with_login(anonymous().post("/join", credentials("hal.@x.com")))
      expect send_decline(hal, stored.text_at("entries.2.code")).status() == 200
      expect ann.delete("{acme}/invitations/react@18.2.0").status() == 204
      expect ann.delete("{acme}/members/gil..roy@x.com").status() == 204
      expect counts(ann, acme) == (3, 0, 0)
    },
  )
}
