// Tests of the whole server. Those of one feature are beside its module.
import server/access_test { Customer }
import server/request_search
import server/scenarios { anonymous, wait }
import server/two_worlds
import ./model
import ./requests {
  accept, counts, credentials, found, hire, invite, paste, remove, send_decline, send_renewal,
  set_deadline, set_places, update_member, sign_up, withdraw,
}
import ./scenes { with_server }

with scenarios

test "the server agrees with a plain model" (seed: u64) {
  set_time_limit(5m)
  with_server(() => model.compare_with_server(seed))
}

// This runs many times, with a crash, a power loss, a full disk or a failed sync at each write.
test "whatever fails, a paste and an acceptance are each saved whole or not at all" {
  with_server(() => {
    (ann, bo) = (sign_up("ann"), sign_up("bo"))
    acme = found(ann, 3)
    code = invite(ann, acme, "bo", "design", "lead")
    list = "cy@example.com dee@example.com"
    (accepted, pasted) =
      simulate(() => (accept(bo, code), paste(ann, acme, list, "sales", "viewer")))

    (members, pending, queued) = counts(ann, acme)
    if accepted.end is :status(200) { expect members == 2 }
    if pasted.end is :status(200) { expect queued == 1 }
    expect (members + pending, queued) == (2, 0) or (members + pending, queued) == (3, 1)

    // Someone who got no reply tries again.
    expect accept(bo, code).status() == if members == 2 { 404 } else { 200 }
    again = paste(ann, acme, list, "sales", "viewer", new_codes: true)
    expect accept(sign_up("cy"), again.text_at("entries.0.code")).status() == 200
    expect counts(ann, acme) == (3, 0, 1)
  })
}

// A workspace with each kind of member, and a pending, a queued and an expired guest. The next
// three tests find each route by themselves.
fn set_up_customer(name: Str) -> Customer {
  admin = sign_up(name)
  path = found(admin, 5)
  lead = hire(admin, path, "{name}-lead", "design", "lead")
  spare = hire(admin, path, "{name}-spare", "sales", "lead")
  viewer = hire(lead, path, "{name}-viewer", "design", "viewer")
  _ = update_member(admin, path, "{name}-spare", `{"sales":"lead"}`, is_admin: true)
  _ = update_member(admin, path, "{name}-viewer", `{"design":"viewer"}`, full_name: "{name} Park")
  _ = send_decline(viewer, invite(lead, path, "{name}-viewer", "design", "editor"))
  _ = set_deadline(admin, path, 1)
  _ = invite(lead, path, "{name}-expired", "design", "editor")
  _ = set_deadline(admin, path, 3600)
  wait(5s)
  _ = paste(
    lead,
    path,
    "{name}-pending@example.com {name}-queued@example.com {name}-gone@example.com",
    "design",
    "editor",
  )
  _ = withdraw(admin, path, "{name}-gone")
  _ = set_places(admin, path, 5)
  _ = send_renewal(admin, path, "{name}-pending")
  _ = anonymous().post("/login", credentials("{name}@example.com"))
  Customer {
    people: [admin, spare, lead, viewer],
    refused: [
      (lead, "PUT POST /workspaces/:id/* except /workspaces/:id/invitations"),
      (viewer, "GET POST PUT /workspaces/:id/* except /workspaces/:id /workspaces/:id/members"),
    ],
    leavers: [(spare, admin.new_request("DELETE", "{path}/members/{name}-spare@example.com", ""))],
  }
}

test "each route keeps workspaces apart" {
  set_time_limit(5m)
  access_test.run(with_server, set_up_customer)
}

test "no sequence of requests breaks a rule or panics" (seed: request_search.Seed) {
  set_time_limit(5m)
  request_search.run(with_server, seed, set_up_customer)
}

test "an outsider can't tell whom a workspace has invited" {
  set_time_limit(5m)
  two_worlds.run(with_server, worlds => {
    (ann, bo) = (set_up_customer("ann").people[0], set_up_customer("bo").people[0])
    acme = "/workspaces/{ann.get("/workspaces").text_at("items.0.id")}"
    _ = worlds.secretly(
      owner: ann,
      outsiders: [bo, anonymous()],
      () => paste(ann, acme, "cy@example.com", "design", "editor"),
    )
  })
}

test "not even an admin can see a lead's code, or tell that it was replaced" {
  set_time_limit(5m)
  two_worlds.run(with_server, worlds => {
    (ann, cy, dee) = (sign_up("ann"), sign_up("cy"), sign_up("dee"))
    acme = found(ann, 2)
    bo = hire(ann, acme, "bo", "design", "lead")
    first_code = invite(bo, acme, "dee", "design", "editor")
    _ = worlds.secretly(
      owner: dee,
      outsiders: [ann, cy],
      () => paste(bo, acme, "dee@example.com", "design", "editor", new_codes: true),
    )

    // Dee can tell, and since she's queued, trying changes nothing.
    _ = accept(dee, first_code)
    for outsider in [ann, cy] {
      _ = remove(outsider, acme, "dee")
      _ = send_renewal(outsider, acme, "dee")
    }
  })
}
