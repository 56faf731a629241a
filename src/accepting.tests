import tasks
import server/scenarios { power_loss, start }
import ./requests { column, counts, found, hire, invite, paste, remove, update_member, sign_up }
import ./scenes { Company, company, with_server }

with scenarios

test "a code accepts its teams' offers, once, and only for the invited account" {
  with_server(() => {
    (ann, cy) = (sign_up("ann"), sign_up("cy"))
    acme = found(ann, 3)
    bo = hire(ann, acme, "bo", "design", "lead")
    expect paste(bo, acme, "cy@example.com", "sales", "viewer").text_at("error") == "not_lead"
    from_bo = invite(bo, acme, "cy", "design", "viewer")
    from_ann = invite(ann, acme, "cy", "design", "editor")
    expect not paste(ann, acme, "cy@example.com", "sales", "viewer").contains(`"code"`)
    expect cy.get(acme).status() == 404
    expect requests.accept(bo, from_bo).status() == 404
    expect requests.accept(cy, each("", "{from_bo}0", "a".repeat(20_000))).status() == 404

    report = requests.accept(cy, from_bo)
    expect column(report, "offers", "outcome") == "outranked granted needs_own_code"
    expect report.json_at("roles") == `{"design":"editor"}`
    rest = requests.accept(cy, from_ann)
    expect column(rest, "offers", "outcome") == "granted"
    expect rest.json_at("roles") == `{"design":"editor","sales":"viewer"}`
    expect counts(cy, acme) == (3, 0, 0)
    expect requests.accept(cy, from_bo).status() == 404
      and requests.accept(cy, from_ann).status() == 404
  })
}

test "a member who accepts keeps their higher roles, even in a full workspace" {
  with_server(() => {
    ann = sign_up("ann")
    acme = found(ann, 2)
    bo = hire(ann, acme, "bo", "design", "lead")
    code = invite(ann, acme, "bo", "design", "viewer")
    _ = paste(ann, acme, "bo@example.com", "sales", "editor")
    report = requests.accept(bo, code)
    expect column(report, "offers", "outcome") == "already_held granted"
    expect report.json_at("roles") == `{"design":"lead","sales":"editor"}`
    expect counts(ann, acme) == (2, 0, 0)
  })
}

test "a queued guest can't accept yet" {
  with_server(() => {
    ann = sign_up("ann")
    acme = found(ann, 1)
    refused = requests.accept(sign_up("bo"), invite(ann, acme, "bo", "design", "viewer"))
    expect refused.text_at("error") == "queued" and refused.contains("number 1")
    expect counts(ann, acme) == (1, 0, 1)
  })
}

test "offers lapse if their senders were demoted or have left" {
  with_server(() => {
    ann = sign_up("ann")
    acme = found(ann, 4)
    (bo, cy) = (hire(ann, acme, "bo", "design", "lead"), hire(ann, acme, "cy", "sales", "lead"))
    from_bo = invite(bo, acme, "dee", "design", "lead")
    _ = invite(cy, acme, "dee", "sales", "editor")
    from_ann = invite(ann, acme, "dee", "design", "viewer")
    expect update_member(ann, acme, "bo", `{"design":"editor"}`).status() == 200
    expect remove(cy, acme, "cy").status() == 204

    dee = sign_up("dee")
    report = requests.accept(dee, from_ann)
    expect column(report, "offers", "outcome") == "sender_not_lead sender_left granted"
    expect report.json_at("roles") == `{"design":"viewer"}`
    expect requests.accept(dee, from_bo).status() == 404
  })
}

test "if every offer lapses, the place goes to the front of the queue" {
  with_server(() => {
    ann = sign_up("ann")
    acme = found(ann, 3)
    bo = hire(ann, acme, "bo", "design", "lead")
    from_bo = invite(bo, acme, "cy", "design", "editor")
    (first, second) =
      (invite(ann, acme, "zed", "sales", "viewer"), invite(ann, acme, "dee", "sales", "viewer"))
    expect update_member(ann, acme, "bo", "\{}").status() == 200

    expect requests.accept(sign_up("cy"), from_bo).json_at("is_member") == "false"
    expect requests.accept(sign_up("dee"), second).contains("number 1")
    expect requests.accept(sign_up("zed"), first).json_at("is_member") == "true"
  })
}

test "a removed lead's code doesn't open the other leads' offers" {
  with_server(() => {
    (ann, cy) = (sign_up("ann"), sign_up("cy"))
    acme = found(ann, 3)
    bo = hire(ann, acme, "bo", "design", "lead")
    (from_bo, from_ann) =
      (invite(bo, acme, "cy", "design", "lead"), invite(ann, acme, "cy", "sales", "lead"))
    expect remove(ann, acme, "bo").status() == 204

    report = requests.accept(cy, from_bo)
    expect column(report, "offers", "outcome") == "sender_left needs_own_code"
    expect report.json_at("is_member") == "false" and counts(ann, acme) == (1, 1, 0)
    expect requests.accept(cy, from_bo).status() == 404
    expect requests.accept(cy, from_ann).json_at("roles") == `{"sales":"lead"}`
  })
}

test "a lead's code doesn't open an offer in another team, which waits for its own" {
  with_server(() => {
    Company { acme, ann, dee, gil, .. } = company()
    from_ann = invite(ann, acme, "gil", "finance", "lead")
    from_dee = invite(dee, acme, "gil", "design", "viewer")
    first = requests.accept(gil, from_dee)
    expect first.json_at("roles") == `{"design":"viewer"}` and first.json_at("is_member") == "true"
    expect column(first, "offers", "outcome") == "needs_own_code granted"

    listed = ann.get("{acme}/invitations")
    expect column(listed, "items", "status") == "member"
    expect column(listed, "items.0.offers", "sender") == "ann@example.com"
    expect requests.accept(gil, from_dee).status() == 404

    power_loss()
    start([])
    second = requests.accept(gil, from_ann)
    expect second.json_at("roles") == `{"design":"viewer","finance":"lead"}`
    expect column(second, "offers", "outcome") == "granted"
  })
}

test "a lead's code opens an admin's offer in the lead's own team" {
  with_server(() => {
    Company { acme, ann, dee, gil, .. } = company()
    from_ann = invite(ann, acme, "gil", "design", "editor")
    _ = paste(ann, acme, "gil@example.com", "finance", "viewer")
    first = requests.accept(gil, invite(dee, acme, "gil", "design", "viewer"))
    expect column(first, "offers", "outcome") == "granted needs_own_code outranked"
    second = requests.accept(gil, from_ann)
    expect column(second, "offers", "outcome") == "granted"
    expect second.json_at("roles") == `{"design":"editor","finance":"viewer"}`
  })
}

test "an admin's code opens every team's offers, and uses up every code" {
  with_server(() => {
    Company { acme, ann, dee, fay, gil, .. } = company()
    from_dee = invite(dee, acme, "gil", "design", "editor")
    from_fay = invite(fay, acme, "gil", "finance", "editor")
    from_ann = invite(ann, acme, "gil", "design", "viewer")
    expect column(requests.accept(gil, from_ann), "offers", "outcome")
      == "granted granted outranked"
    for code in [from_dee, from_fay, from_ann] { expect requests.accept(gil, code).status() == 404 }
  })
}

test "a guest's second code takes no further place, and doesn't wait" {
  with_server(() => {
    Company { acme, ann, dee, fay, gil, .. } = company()
    from_dee = invite(dee, acme, "gil", "design", "viewer")
    from_fay = invite(fay, acme, "gil", "finance", "editor")
    expect paste(ann, acme, "hal@example.com", "design", "viewer")
        .int_at("entries.0.queue_position")
      == 1
    expect requests.accept(gil, from_dee).status() == 200 and counts(ann, acme) == (4, 0, 1)
    expect requests.accept(gil, from_fay).text_at("roles.finance") == "editor"
    expect counts(ann, acme) == (4, 0, 1)

    listed = ann.get("{acme}/invitations")
    expect column(listed, "items", "email") == "hal@example.com"
    expect listed.int_at("items.0.queue_position") == 1
  })
}

test "a code stops opening a team's offers when its sender stops leading it" {
  with_server(() => {
    Company { acme, ann, dee, fay, gil, .. } = company()
    expect update_member(ann, acme, "dee", `{"design":"lead","finance":"lead"}`).status() == 200
    from_dee = invite(dee, acme, "gil", "design", "viewer")
    _ = paste(dee, acme, "gil@example.com", "finance", "viewer")
    from_fay = invite(fay, acme, "gil", "finance", "editor")
    expect update_member(ann, acme, "dee", `{"design":"lead"}`).status() == 200
    expect column(requests.accept(gil, from_dee), "offers", "outcome")
      == "granted sender_not_lead needs_own_code"
    expect column(ann.get("{acme}/invitations"), "items.0.offers", "sender") == "fay@example.com"

    expect remove(ann, acme, "fay").status() == 204
    report = requests.accept(gil, from_fay)
    expect column(report, "offers", "outcome") == "sender_left"
    expect report.json_at("is_member") == "true"
      and report.json_at("roles") == `{"design":"viewer"}`
  })
}

test "a guest who uses two teams' codes at the same time gets both roles, and one place" {
  with_server(() => {
    Company { acme, ann, dee, fay, gil, .. } = company()
    given = [
      invite(dee, acme, "gil", "design", "viewer"),
      invite(fay, acme, "gil", "finance", "editor"),
    ]
    replies = simulate(only: [], () => tasks.map_index(2, at => requests.accept(gil, given[at])))
    expect replies.map(reply => column(reply, "offers", "outcome").count("granted")) == [1, 1]
    members = ann.get("{acme}/members")
    expect members.text_at("items.3.roles.design") == "viewer"
      and members.text_at("items.3.roles.finance") == "editor"
    expect counts(ann, acme) == (4, 0, 0)
      and ann.get("{acme}/invitations").int_at("items.size") == 0
  })
}

test "a demotion that races two acceptances falls before or after the one that counts" {
  with_server(() => {
    (ann, cy) = (sign_up("ann"), sign_up("cy"))
    acme = found(ann, 3)
    code = invite(hire(ann, acme, "bo", "design", "lead"), acme, "cy", "design", "editor")
    _ = invite(ann, acme, "dee", "sales", "viewer")
    replies = simulate(only: [], () => tasks.map_index(3, at => {
      if at < 2 { requests.accept(cy, code) } else { update_member(ann, acme, "bo", "\{}") }
    }))

    expect replies.map(reply => Int(reply.status())).sorted() == [200, 200, 404]
    report = if replies[0].status() == 200 { replies[0] } else { replies[1] }
    outcome = column(report, "offers", "outcome")
    expect outcome == "granted" or outcome == "sender_not_lead"
    expect counts(ann, acme) == if outcome == "granted" { (3, 0, 1) } else { (2, 1, 0) }
  })
}
