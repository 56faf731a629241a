// These tests run the real server on a simulated network, disk and clock.
import json
import tasks
import server/access_test { Customer }
import server/request_search
import server/scenarios { anonymous, as_user, wait }
import server/two_worlds
import ./model
import ./replies
import ./requests {
  accept, column, counts, credentials, found, hire, invite, paste, remove, send_decline,
  send_renewal, set_deadline, set_places, set_roles, sign_up, withdraw,
}
import ./scenes { Company, company, with_server }

test "a paste spots duplicates and mistakes, holds places and queues the overflow" with scenarios {
  with_server(() => {
    ann = sign_up("ann")
    acme = found(ann, 3)
    list = "bo@example.com\nCy <cy@example.com>; BO@Example.com\nDee\ndee@example\neve@example.com fay@example.com"
    pasted = paste(ann, acme, list, "design", "editor")
    expect column(pasted, "entries", "result")
      == "invited invited duplicate no_address bad_address invited invited"
    expect pasted.int_at("entries.2.first_line") == 1
    expect pasted.text_at("entries.1.status") == "pending"
    expect pasted.text_at("entries.5.status") == "queued"
    expect pasted.int_at("entries.6.queue_position") == 2
    expect counts(ann, acme) == (1, 2, 2)

    // Nobody takes a second place, or loses their turn.
    again = paste(ann, acme, "Bo@example.com eve@example.com ann@example.com", "sales", "lead")
    expect column(again, "entries", "result") == "combined combined invited"
    expect column(again, "entries", "status") == "pending queued member"
    expect again.int_at("entries.1.queue_position") == 1
    expect counts(ann, acme) == (1, 2, 2)
  })
}

test "one person takes one place, however two leads write their address" with scenarios {
  with_server(() => {
    ann = sign_up("ann")
    acme = found(ann, 9)
    bo = hire(ann, acme, "bo", "design", "lead")
    first = paste(ann, acme, "«zoë@example.com»\nZOE\u{308}@EXAMPLE.COM…", "sales", "viewer")
    expect column(first, "entries", "result") == "invited duplicate"
    second = paste(bo, acme, "（zo\u{ad}ë@example.com）\nZoë—zoë@example.com", "design", "editor")
    expect column(second, "entries", "result") == "combined bad_address"
    expect counts(ann, acme) == (2, 1, 0)

    zoe = sign_up("ZOË")
    expect accept(zoe, second.text_at("entries.0.code")).json_at("roles") == `{"design":"editor"}`
    report = accept(zoe, first.text_at("entries.0.code"))
    expect report.json_at("roles") == `{"design":"editor","sales":"viewer"}`
    expect counts(ann, acme) == (3, 0, 0)
  })
}

test "a paste needs real teams and roles, and 1 to 1,000 entries" with scenarios {
  with_server(() => {
    ann = sign_up("ann")
    acme = found(ann, 3)
    expect paste(ann, acme, "bo@example.com", "legal", "editor").text_at("error") == "unknown_team"
    expect paste(ann, acme, "bo@example.com", "design", "boss").status() == 400
    expect ann.post("{acme}/invitations", `{"list":"bo@example.com","roles":{}}`).status() == 400
    expect paste(ann, acme, " \n", "design", "editor").text_at("error") == "list_size"
    expect paste(ann, acme, "bo@example.com\n".repeat(1_001), "design", "editor").text_at("error")
      == "list_size"
    expect counts(ann, acme) == (1, 0, 0)
    expect paste(ann, acme, "bo@example.com\n".repeat(1_000), "design", "editor").status() == 200
  })
}

test "a person has at most 50 open offers" with scenarios {
  with_server(() => {
    ann = sign_up("ann")
    acme = found(ann, 3)
    for count in 1..=51 {
      _ = ann.post("{acme}/teams", json.object().put("name", "team-{count}").finish())
      result =
        paste(ann, acme, "bo@example.com", "team-{count}", "viewer").text_at("entries.0.result")
      expect (result == "too_many_offers") == (count == 51)
    }
  })
}

test "a lost code can be replaced" with scenarios {
  with_server(() => {
    (ann, bo) = (sign_up("ann"), sign_up("bo"))
    acme = found(ann, 2)
    lost = invite(ann, acme, "bo", "design", "viewer")
    replaced = paste(ann, acme, "bo@example.com", "design", "viewer", new_codes: true)
    expect accept(bo, lost).status() == 404
    expect column(accept(bo, replaced.text_at("entries.0.code")), "offers", "outcome") == "granted"
  })
}

test "only an admin's paste names a member, though a lead's names a guest" with scenarios {
  with_server(() => {
    Company { acme, ann, dee, .. } = company()
    pasted = paste(dee, acme, "Not The Boss <ann@example.com>", "design", "viewer")
    expect pasted.text_at("entries.0.result") == "invited"
      and pasted.text_at("entries.0.status") == "member"
    lists = ["{acme}/members", "{acme}/invitations"]
    for list in lists { expect ann.get(list).text_at("items.0.name") == "" }

    _ = paste(ann, acme, "Ann Lee <ann@example.com>", "design", "viewer")
    for list in lists { expect ann.get(list).text_at("items.0.name") == "Ann Lee" }

    _ = paste(dee, acme, "Gil Roy <gil@example.com>", "design", "viewer")
    expect ann.get("{acme}/invitations").text_at("items.1.name") == "Gil Roy"
  })
}

test "a lead can't take a place with an address that no path can name" with scenarios {
  with_server(() => {
    ann = sign_up("ann")
    acme = found(ann, 3)
    bo = hire(ann, acme, "bo", "design", "lead")
    pasted = paste(bo, acme, "a/../b@example.com", "design", "viewer")
    expect pasted.text_at("entries.0.result") == "bad_address"
    expect counts(ann, acme) == (2, 0, 0)
  })
}

// Every text of up to `count` pieces.
fn mixes(pieces: [Text], count: Int) -> List<Text> {
  if count == 0 { return [""] }
  var all: List<Text> = [""]
  for rest in mixes(pieces, count - 1) { all.append(pieces.map<Text>(piece => piece + rest)) }
  all
}

test "whomever a paste invites, an admin can withdraw, and they can join and be removed"
    with scenarios {
  set_time_limit(5m)
  with_server(() => {
    ann = sign_up("ann")
    acme = found(ann, 2)
    signs = List.filled_by<Text>(94, at => "{Char(u8(33 + at))}")
    middles = each(
      signs.flat_map<Text>(sign => [sign, "/{sign}/", "/..{sign}"]),
      mixes(["/", ".", "%2e", "\u{200b}"], 4),
    )

    (opening, closing) = each(("", ""), ("<", ">"))
    for number, middle in middles {
      list = "{opening}a{middle}b{number}@example.com{closing}"
      pasted = paste(ann, acme, list, "design", "viewer")
      for entry in json.decode<replies.Pasted>(pasted.body).entries {
        email = entry.email else continue
        expect ann.delete("{acme}/invitations/{email.percent_encode()}").status() == 204

        again = paste(ann, acme, "{opening}{email}{closing}", "design", "viewer")
        code = again.text_at("entries.0.code")
        guest = as_user("guest").with_login(anonymous().post("/join", credentials(email)))
        expect accept(guest, code).status() == 200
        expect ann.delete("{acme}/members/{email.percent_encode()}").status() == 204
      }
    }

    expect counts(ann, acme) == (1, 0, 0)
  })
}

test "the server agrees with a plain model" (seed: u64) with scenarios {
  set_time_limit(5m)
  with_server(() => model.compare_with_server(seed))
}

test "leads who paste at the same time share the last places, and combine their offers"
    with scenarios {
  with_server(() => {
    ann = sign_up("ann")
    acme = found(ann, 4)
    senders = [ann, hire(ann, acme, "bo", "design", "lead")]
    replies = simulate(only: [], () => tasks.map_index(2, at => {
      paste(senders[at], acme, "shared@example.com own-{at}@example.com", "design", "editor")
    }))

    expect replies.map(reply => reply.text_at("entries.0.result")).sorted()
      == ["combined", "invited"]
    expect counts(ann, acme) == (2, 2, 1)
  })
}

// This runs many times, with a crash, a power loss, a full disk or a failed sync at each write.
test "whatever fails, a paste and an acceptance are each saved whole or not at all" with scenarios {
  with_server(() => {
    (ann, bo) = (sign_up("ann"), sign_up("bo"))
    acme = found(ann, 3)
    code = invite(ann, acme, "bo", "design", "lead")
    list = "cy@example.com dee@example.com"
    (accepted, pasted) =
      simulate(() => (accept(bo, code), paste(ann, acme, list, "sales", "viewer")))

    (members, pending, queued) = counts(ann, acme)
    if accepted.end is :status(200) { expect members == 2 }
    if pasted.end is :status(200) { expect queued == 1 }
    expect (members + pending, queued) == (2, 0) or (members + pending, queued) == (3, 1)

    // Someone who got no reply tries again.
    expect accept(bo, code).status() == if members == 2 { 404 } else { 200 }
    again = paste(ann, acme, list, "sales", "viewer", new_codes: true)
    expect accept(sign_up("cy"), again.text_at("entries.0.code")).status() == 200
    expect counts(ann, acme) == (3, 0, 1)
  })
}

test "a reply with codes isn't stored for a repeat" with scenarios {
  with_server(() => {
    ann = sign_up("ann")
    acme = found(ann, 2)
    keyed = ann.with_header("idempotency-key", "k")
    _ = invite(keyed, acme, "bo", "design", "lead")
    expect paste(keyed, acme, "bo@example.com", "design", "lead").text_at("error") == "already_done"
  })
}

// A workspace with each kind of member, and a pending, a queued and an expired guest. The next
// three tests find each route by themselves.
fn set_up_customer(name: Str) -> Customer {
  admin = sign_up(name)
  path = found(admin, 5)
  lead = hire(admin, path, "{name}-lead", "design", "lead")
  spare = hire(admin, path, "{name}-spare", "sales", "lead")
  viewer = hire(lead, path, "{name}-viewer", "design", "viewer")
  _ = set_roles(admin, path, "{name}-spare", `{"sales":"lead"}`, is_admin: true)
  _ = set_roles(admin, path, "{name}-viewer", `{"design":"viewer"}`, full_name: "{name} Park")
  _ = send_decline(viewer, invite(lead, path, "{name}-viewer", "design", "editor"))
  _ = set_deadline(admin, path, 1)
  _ = invite(lead, path, "{name}-expired", "design", "editor")
  _ = set_deadline(admin, path, 3600)
  wait(5s)
  _ = paste(
    lead,
    path,
    "{name}-pending@example.com {name}-queued@example.com {name}-gone@example.com",
    "design",
    "editor",
  )
  _ = withdraw(admin, path, "{name}-gone")
  _ = set_places(admin, path, 5)
  _ = send_renewal(admin, path, "{name}-pending")
  _ = anonymous().post("/login", credentials("{name}@example.com"))
  Customer {
    people: [admin, spare, lead, viewer],
    refused: [
      (lead, "PUT POST /workspaces/:id/* except /workspaces/:id/invitations"),
      (viewer, "GET POST PUT /workspaces/:id/* except /workspaces/:id /workspaces/:id/members"),
    ],
    leavers: [(spare, admin.new_request("DELETE", "{path}/members/{name}-spare@example.com", ""))],
  }
}

test "each route keeps workspaces apart" with scenarios {
  set_time_limit(5m)
  access_test.run(with_server, set_up_customer)
}

test "no sequence of requests breaks a rule or panics" (seed: request_search.Seed) with scenarios {
  set_time_limit(5m)
  request_search.run(with_server, seed, set_up_customer)
}

test "an outsider can't tell whom a workspace has invited" with scenarios {
  set_time_limit(5m)
  two_worlds.run(with_server, worlds => {
    (ann, bo) = (set_up_customer("ann").people[0], set_up_customer("bo").people[0])
    acme = "/workspaces/{ann.get("/workspaces").text_at("items.0.id")}"
    _ = worlds.secretly(
      owner: ann,
      outsiders: [bo, anonymous()],
      () => paste(ann, acme, "cy@example.com", "design", "editor"),
    )
  })
}

test "not even an admin can see a lead's code, or tell that it was replaced" with scenarios {
  set_time_limit(5m)
  two_worlds.run(with_server, worlds => {
    (ann, cy, dee) = (sign_up("ann"), sign_up("cy"), sign_up("dee"))
    acme = found(ann, 2)
    bo = hire(ann, acme, "bo", "design", "lead")
    first_code = invite(bo, acme, "dee", "design", "editor")
    _ = worlds.secretly(
      owner: dee,
      outsiders: [ann, cy],
      () => paste(bo, acme, "dee@example.com", "design", "editor", new_codes: true),
    )

    // Dee can tell, and since she's queued, trying changes nothing.
    _ = accept(dee, first_code)
    for outsider in [ann, cy] {
      _ = remove(outsider, acme, "dee")
      _ = send_renewal(outsider, acme, "dee")
    }
  })
}
