// What pastes do to a workspace. paste.tests has the finer points of reading them.
import tasks
import server/members
import server/saved_state
import server/scenarios { anonymous, as_user, start }
import ./main
import ./replies
import ./requests {
  accept, column, counts, credentials, found, hire, send_decline, send_paste, sign_up,
}
import ./scenes { Company, company, with_server }

with scenarios

// ---- Places, limits and names

test "a paste spots duplicates and mistakes, holds places and queues the overflow" {
  with_server(() => {
    ann = sign_up("ann")
    acme = found(ann, 3)
    list = "bo@example.com\nCy <cy@example.com>; BO@Example.com\nDee\ndee@example\neve@example.com fay@example.com"
    pasted = requests.paste(ann, acme, list, "design", "editor")
    expect column(pasted, "entries", "result")
      == "invited invited duplicate no_address bad_address invited invited"
    expect pasted.int_at("entries.2.first_line") == 1
    expect pasted.text_at("entries.1.status") == "pending"
    expect pasted.text_at("entries.5.status") == "queued"
    expect pasted.int_at("entries.6.queue_position") == 2
    expect counts(ann, acme) == (1, 2, 2)

    // Nobody takes a second place, or loses their turn.
    again =
      requests.paste(ann, acme, "Bo@example.com eve@example.com ann@example.com", "sales", "lead")
    expect column(again, "entries", "result") == "combined combined invited"
    expect column(again, "entries", "status") == "pending queued member"
    expect again.int_at("entries.1.queue_position") == 1
    expect counts(ann, acme) == (1, 2, 2)
  })
}

test "one person takes one place, however two leads write their address" {
  with_server(() => {
    ann = sign_up("ann")
    acme = found(ann, 9)
    bo = hire(ann, acme, "bo", "design", "lead")
    first =
      requests.paste(ann, acme, "«zoë@example.com»\nZOE\u{308}@EXAMPLE.COM…", "sales", "viewer")
    expect column(first, "entries", "result") == "invited duplicate"
    second =
      requests.paste(bo, acme, "（zo\u{ad}ë@example.com）\nZoë—zoë@example.com", "design", "editor")
    expect column(second, "entries", "result") == "combined bad_address"
    expect counts(ann, acme) == (2, 1, 0)

    zoe = sign_up("ZOË")
    expect accept(zoe, second.text_at("entries.0.code")).json_at("roles") == `{"design":"editor"}`
    report = accept(zoe, first.text_at("entries.0.code"))
    expect report.json_at("roles") == `{"design":"editor","sales":"viewer"}`
    expect counts(ann, acme) == (3, 0, 0)
  })
}

test "leads who paste at the same time share the last places, and combine their offers" {
  with_server(() => {
    ann = sign_up("ann")
    acme = found(ann, 4)
    senders = [ann, hire(ann, acme, "bo", "design", "lead")]
    replies = simulate(only: [], () => tasks.map_index(2, at => {
      requests.paste(
        senders[at],
        acme,
        "shared@example.com own-{at}@example.com",
        "design",
        "editor",
      )
    }))

    expect replies.map(reply => reply.text_at("entries.0.result")).sorted()
      == ["combined", "invited"]
    expect counts(ann, acme) == (2, 2, 1)
  })
}

test "a paste needs real teams and roles, and 1 to 1,000 entries" {
  with_server(() => {
    ann = sign_up("ann")
    acme = found(ann, 3)
    expect requests.paste(ann, acme, "bo@example.com", "legal", "editor").text_at("error")
      == "unknown_team"
    expect requests.paste(ann, acme, "bo@example.com", "design", "boss").status() == 400
    expect ann.post("{acme}/invitations", `{"list":"bo@example.com","roles":{}}`).status() == 400
    expect requests.paste(ann, acme, " \n", "design", "editor").text_at("error") == "list_size"
    expect requests.paste(ann, acme, "bo@example.com\n".repeat(1_001), "design", "editor")
        .text_at("error")
      == "list_size"
    expect counts(ann, acme) == (1, 0, 0)
    expect requests.paste(ann, acme, "bo@example.com\n".repeat(1_000), "design", "editor").status()
      == 200
  })
}

test "a person has at most 50 open offers" {
  with_server(() => {
    ann = sign_up("ann")
    acme = found(ann, 3)
    for count in 1..=51 {
      _ = ann.post("{acme}/teams", json.object().put("name", "team-{count}").finish())
      result = requests.paste(ann, acme, "bo@example.com", "team-{count}", "viewer")
        .text_at("entries.0.result")
      expect (result == "too_many_offers") == (count == 51)
    }
  })
}

// The teams from t{first} to t{last}.
fn teams(first: Int, last: Int) -> List<Text> {
  List.filled_by<Text>(last - first + 1, at => "t{first + at}")
}

fn as_viewer_in(chosen: [Text]) -> Map<Text, Text> { Map.of(chosen, team => (team, "viewer")) }

test "someone who would have too many offers gets no offer, code or name from that paste" {
  with_server(() => {
    ann = sign_up("ann")
    acme = found(ann, 3, teams(1, 51))
    pasted = [
      ("gil@example.com", teams(1, 21), false),
      ("gil@example.com", teams(1, 20), false),
      ("gil@example.com", teams(21, 40), false),
      ("Gil Roy <gil@example.com>\nhal@example.com", teams(41, 51), true),
    ].map(((list, chosen, new_codes)) => {
      send_paste(ann, acme, requests.Paste { list, roles: as_viewer_in(chosen), new_codes })
    })

    expect pasted.map(reply => Int(reply.status())) == [400, 200, 200, 200]
    entries = json.decode_strict<replies.Pasted>(pasted[3].body).entries
    expect entries[0] == replies.Entry {
      line: 1,
      text: "Gil Roy gil@example.com",
      result: "too_many_offers",
      email: "gil@example.com",
    }

    expect entries[1].result == "invited"
    expect ann.get("{acme}/invitations").text_at("items.0.name") == ""
    report = accept(sign_up("gil"), pasted[1].text_at("entries.0.code"))
    expect json.decode_strict<replies.Report>(report.body).roles == as_viewer_in(teams(1, 40))
  })
}

test "an entry whose name is too long isn't the first of its address" {
  with_server(() => {
    ann = sign_up("ann")
    acme = found(ann, 3)
    list = "{"a".repeat(201)} <gil@x.com>\nGil Roy <gil@x.com>"
    pasted = requests.paste(ann, acme, list, "design", "viewer")
    entries = json.decode_strict<replies.Pasted>(pasted.body).entries
    expect entries[0].result == "name_too_long" and entries[0].email is none
    expect entries[0].code is none
    expect entries[1].result == "invited" and entries[1].code is not none
    expect ann.get("{acme}/invitations").text_at("items.0.name") == "Gil Roy"
  })
}

test "only an admin's paste names a member, though a lead's names a guest" {
  with_server(() => {
    Company { acme, ann, dee, .. } = company()
    pasted = requests.paste(dee, acme, "Not The Boss <ann@example.com>", "design", "viewer")
    expect pasted.text_at("entries.0.result") == "invited"
      and pasted.text_at("entries.0.status") == "member"
    lists = ["{acme}/members", "{acme}/invitations"]
    for list in lists { expect ann.get(list).text_at("items.0.name") == "" }

    _ = requests.paste(ann, acme, "Ann Lee <ann@example.com>", "design", "viewer")
    for list in lists { expect ann.get(list).text_at("items.0.name") == "Ann Lee" }

    _ = requests.paste(dee, acme, "Gil Roy <gil@example.com>", "design", "viewer")
    expect ann.get("{acme}/invitations").text_at("items.1.name") == "Gil Roy"
  })
}

// ---- Codes

test "a lost code can be replaced" {
  with_server(() => {
    (ann, bo) = (sign_up("ann"), sign_up("bo"))
    acme = found(ann, 2)
    lost = requests.invite(ann, acme, "bo", "design", "viewer")
    replaced = requests.paste(ann, acme, "bo@example.com", "design", "viewer", new_codes: true)
    expect accept(bo, lost).status() == 404
    expect column(accept(bo, replaced.text_at("entries.0.code")), "offers", "outcome") == "granted"
  })
}

test "a reply with codes isn't stored for a repeat" {
  with_server(() => {
    ann = sign_up("ann")
    acme = found(ann, 2)
    keyed = ann.with_header("idempotency-key", "k")
    _ = requests.invite(keyed, acme, "bo", "design", "lead")
    expect requests.paste(keyed, acme, "bo@example.com", "design", "lead").text_at("error")
      == "already_done"
  })
}

// ---- Mistyped and unusable addresses

test "a mistyped address gives its role to nobody else" {
  with_server(() => {
    Company { acme, ann, dee, .. } = company(places: 5)
    mistyped = requests.paste(ann, acme, "Gil Roy <gil. roy@example.com>", "design", "lead")
    expect column(mistyped, "entries", "result") == "bad_address"
    expect counts(ann, acme) == (3, 0, 0)

    pasted = requests.paste(dee, acme, "Roy Lee <roy@example.com>", "design", "viewer")
    expect column(pasted, "entries", "result") == "invited"
    report = accept(sign_up("roy"), pasted.text_at("entries.0.code"))
    expect report.json_at("roles") == `{"design":"viewer"}` and report.int_at("offers.size") == 1
    expect ann.get("{acme}/members").text_at("items.3.name") == "Roy Lee"
  })
}

test "a link with a port doesn't take a guest's place" {
  with_server(() => {
    Company { acme, ann, .. } = company(places: 5)
    list = "Gil <gil@x.com> https://hr.example.com:8443/people?email=gil@x.com\nHal <hal@x.com>"
    expect column(requests.paste(ann, acme, list, "design", "viewer"), "entries", "result")
      == "invited bad_address invited"
    expect column(ann.get("{acme}/invitations"), "items", "email") == "gil@x.com hal@x.com"
    expect counts(ann, acme) == (3, 2, 0)
  })
}

test "a lead can't take a place with an address that no path can name" {
  with_server(() => {
    ann = sign_up("ann")
    acme = found(ann, 3)
    bo = hire(ann, acme, "bo", "design", "lead")
    pasted = requests.paste(bo, acme, "a/../b@example.com", "design", "viewer")
    expect pasted.text_at("entries.0.result") == "bad_address"
    expect counts(ann, acme) == (2, 0, 0)
  })
}

// Every text of up to `count` pieces.
fn mixes(pieces: [Text], count: Int) -> List<Text> {
  if count == 0 { return [""] }
  var all: List<Text> = [""]
  for rest in mixes(pieces, count - 1) { all.append(pieces.map<Text>(piece => piece + rest)) }
  all
}

test "whomever a paste invites, an admin can withdraw, and they can join and be removed" {
  set_time_limit(5m)
  with_server(() => {
    ann = sign_up("ann")
    acme = found(ann, 2)
    signs = List.filled_by<Text>(94, at => "{Char(u8(33 + at))}")
    middles = each(
      signs.flat_map<Text>(sign => [sign, "/{sign}/", "/..{sign}"]),
      mixes(["/", ".", "%2e", "\u{200b}"], 4),
    )

    (opening, closing) = each(("", ""), ("<", ">"))
    for number, middle in middles {
      list = "{opening}a{middle}b{number}@example.com{closing}"
      pasted = requests.paste(ann, acme, list, "design", "viewer")
      for entry in json.decode<replies.Pasted>(pasted.body).entries {
        email = entry.email else continue
        expect ann.delete("{acme}/invitations/{email.percent_encode()}").status() == 204

        again = requests.paste(ann, acme, "{opening}{email}{closing}", "design", "viewer")
        code = again.text_at("entries.0.code")
        guest = as_user("guest").with_login(anonymous().post("/join", credentials(email)))
        expect accept(guest, code).status() == 200
        expect ann.delete("{acme}/members/{email.percent_encode()}").status() == 204
      }
    }

    expect counts(ann, acme) == (1, 0, 0)
  })
}

// Invites each line of the list as it is, which is how earlier builds let junk in.
fn invite_anything(caller: SignedIn<Text>, request: Request, id: Str, sent: Paste) -> Response {
  entries = sent.list.lines().map(text => Entry {
    line: 1,
    text,
    reading: :contact(Contact { address: Address(text), name: "" }),
  })

  :saved(response) = save_paste(caller, request, id, sent, entries) else panic("nobody is overdue")
  response
}

// With BUILD=old, this is a server that has just that route.
fn either_build() -> u8 {
  if Env.get("BUILD") != "old" { return main.main() }
  options = saved_state.Options { members: members.Options { names: :emails } }
  with saved_state.Store = database.open(options) {
    http.serve(
      "127.0.0.1",
      scenarios.port,
      http.Config {},
      request => members.identify_caller(request, database.members()),
      http.coded_errors,
      router => router.write("POST /workspaces/:id/invitations", invite_anything),
      store: database.upkeep(),
    )
  }

  0
}

test "a junk address that's already stored can log in, answer, and be withdrawn or removed" {
  scenarios.run(
    () => either_build() catch e { panic("the server failed: {e}") },
    () => {
      Company { acme, ann, .. } = company(places: 5)
      list = "gil..roy@x.com\nreact@18.2.0\nhal.@x.com"
      start(["BUILD=old"])
      stored = requests.paste(ann, acme, list, "design", "viewer")
      start(["BUILD=new"])
      expect counts(ann, acme) == (3, 2, 1)
      expect column(requests.paste(ann, acme, list, "design", "lead"), "entries", "result")
        == "bad_address bad_address bad_address"

      expect anonymous().post("/join", credentials("gil..roy@x.com")).status() == 201
      gil = as_user("gil").with_login(anonymous().post("/login", credentials("gil..roy@x.com")))
      expect accept(gil, stored.text_at("entries.0.code")).json_at("roles") == `{"design":"viewer"}`
      hal = as_user("hal").with_login(anonymous().post("/join", credentials("hal.@x.com")))
      expect send_decline(hal, stored.text_at("entries.2.code")).status() == 200
      expect ann.delete("{acme}/invitations/react@18.2.0").status() == 204
      expect ann.delete("{acme}/members/gil..roy@x.com").status() == 204
      expect counts(ann, acme) == (3, 0, 0)
    },
  )
}
