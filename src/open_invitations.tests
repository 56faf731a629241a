import server/scenarios
import ./requests {
  accept, column, counts, found, hire, invite, numbered_guests, paste, update_member, sign_up,
}
import ./scenes { Company, company, with_server }

with scenarios

test "leads see the open invitations, and which offers would lapse" {
  with_server(() => {
    ann = sign_up("ann")
    acme = found(ann, 3)
    bo = hire(ann, acme, "bo", "design", "lead")
    _ = paste(
      bo,
      acme,
      "dee@example.com\ncy@example.com\nCy Young <CY@example.com>",
      "design",
      "viewer",
    )
    first = bo.get("{acme}/invitations?limit=1")
    expect first.text_at("items.0.name") == "Cy Young"
      and first.int_at("items.0.queue_position") == 1
    expect not first.contains("would_lapse")
    expect column(bo.get("{acme}/invitations?from={first.text_at("next")}"), "items", "email")
      == "dee@example.com"

    expect update_member(ann, acme, "bo", `{"design":"editor"}`).status() == 200
    expect bo.get("{acme}/invitations").status() == 403
    expect ann.get("{acme}/invitations").text_at("items.0.offers.0.would_lapse")
      == "sender_not_lead"
  })
}

test "a page has 50 items, unless its limit says 1 to 200" {
  with_server(() => {
    ann = sign_up("ann")
    acme = found(ann, 3)
    _ = paste(ann, acme, numbered_guests(10, 60), "design", "viewer")
    first = ann.get("{acme}/invitations")
    expect first.int_at("items.size") == 50
    last = ann.get("{acme}/invitations?from={first.text_at("next")}")
    expect column(last, "items", "email") == "g60@x.com" and last.json_at("next") == "null"
    expect [200, 0, 201].map(limit => Int(ann.get("{acme}/invitations?limit={limit}").status()))
      == [200, 400, 400]
  })
}

test "a lead withdraws their own offers, and an admin everyone's" {
  with_server(() => {
    (ann, cy) = (sign_up("ann"), sign_up("cy"))
    acme = found(ann, 3)
    bo = hire(ann, acme, "bo", "design", "lead")
    _ = invite(ann, acme, "cy", "sales", "viewer")
    from_bo = invite(bo, acme, "cy", "design", "viewer")
    _ = invite(bo, acme, "a/b", "design", "viewer")
    expect requests.withdraw(bo, acme, "cy").status() == 204
      and requests.withdraw(bo, acme, "cy").status() == 404
    expect accept(cy, from_bo).status() == 404 and counts(ann, acme) == (2, 1, 1)

    _ = invite(bo, acme, "cy", "design", "viewer")
    expect requests.withdraw(ann, acme, "cy").status() == 204 and counts(ann, acme) == (2, 1, 0)
    expect requests.withdraw(ann, acme, "a%2Fb").status() == 204 and counts(ann, acme) == (2, 0, 0)
  })
}

test "a withdrawn offer ends with its code, and the other lead's stay" {
  with_server(() => {
    Company { acme, ann, dee, fay, gil, .. } = company()
    from_dee = invite(dee, acme, "gil", "design", "viewer")
    from_fay = invite(fay, acme, "gil", "finance", "editor")
    expect requests.withdraw(dee, acme, "gil").status() == 204
    expect column(ann.get("{acme}/invitations"), "items.0.offers", "sender") == "fay@example.com"
    expect accept(gil, from_dee).status() == 404
    expect accept(gil, from_fay).json_at("roles") == `{"finance":"editor"}`
  })
}
