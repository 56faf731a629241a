import server/scenarios { Reply, TestClient }
import ./requests { accept, column, expect_refused, found, hire, invite, sign_up }
import ./scenes { Company, company, with_server }

with scenarios

test "only an admin manages members, and the last admin stays" {
  with_server(() => {
    ann = sign_up("ann")
    acme = found(ann, 3)
    bo = hire(ann, acme, "bo", "design", "lead")
    _ = invite(ann, acme, "cy", "design", "viewer")
    expect requests.update_member(bo, acme, "bo", "\{}", is_admin: true).status() == 403
    expect requests.remove(bo, acme, "ann").status() == 403
    expect requests.update_member(ann, acme, "cy", "\{}").status() == 404
    expect requests.update_member(ann, acme, "bo", `{"legal":"lead"}`).status() == 400
    expect requests.update_member(ann, acme, "ann", "\{}").status() == 409
      and requests.remove(ann, acme, "ann").status() == 409
    expect column(bo.get("{acme}/members"), "items", "email") == "ann@example.com bo@example.com"

    expect requests.update_member(ann, acme, "BO", "\{}", is_admin: true).status() == 200
    expect requests.remove(ann, acme, "ann").status() == 204
  })
}

test "a removed member can't get back in with a spare invitation" {
  with_server(() => {
    ann = sign_up("ann")
    acme = found(ann, 2)
    bo = hire(ann, acme, "bo", "design", "lead")
    spares = [invite(ann, acme, "bo", "sales", "viewer"), invite(bo, acme, "bo", "design", "lead")]
    expect requests.remove(ann, acme, "bo").status() == 204
    for code in spares { expect accept(bo, code).status() == 404 }
    expect bo.get(acme).status() == 404
  })
}

fn rename_dee(sender: TestClient, acme: Str, name: Str, roles: Str = `{"design":"lead"}`) -> Reply {
  requests.update_member(sender, acme, "dee", roles, full_name: name)
}

test "an admin corrects or clears a member's name, and leaving it out keeps it" {
  with_server(() => {
    Company { acme, ann, dee, .. } = company()
    members = "{acme}/members"
    expect rename_dee(ann, acme, "Dee Park").text_at("name") == "Dee Park"
    expect ann.get(members).text_at("items.1.name") == "Dee Park"
    expect rename_dee(ann, acme, "Dee Parker").status() == 200
    expect requests.update_member(ann, acme, "dee", `{"design":"lead"}`).text_at("name")
      == "Dee Parker"

    too_long = rename_dee(ann, acme, "é".repeat(201), roles: "\{}")
    expect too_long.status() == 400 and too_long.contains("can have at most 200 characters")
    expect_refused(rename_dee(dee, acme, "The Boss"), 403, "not_admin")
    _ = requests.paste(ann, acme, "Dee Other <dee@example.com>", "design", "viewer")
    expect ann.get(members).text_at("items.1.name") == "Dee Parker"
    expect ann.get(members).json_at("items.1.roles") == `{"design":"lead"}`

    expect rename_dee(ann, acme, "é".repeat(200)).text_at("name") == "é".repeat(200)
    expect rename_dee(ann, acme, "").status() == 200
    expect ann.get(members).text_at("items.1.name") == ""
  })
}

test "a null name is left out, a correction is stored as it's sent, and a paste fills a cleared one" {
  with_server(() => {
    ann = sign_up("ann")
    acme = found(ann, 3)
    pasted = requests.paste(ann, acme, "Dee Park <dee@example.com>", "design", "viewer")
    expect accept(sign_up("dee"), pasted.text_at("entries.0.code")).status() == 200
    unnamed = `{"is_admin":false,"roles":{"design":"viewer"},"name":null}`
    expect ann.put("{acme}/members/dee@example.com", unnamed).text_at("name") == "Dee Park"
    expect rename_dee(ann, acme, "  Dee  P. ").text_at("name") == "  Dee  P. "

    expect rename_dee(ann, acme, "").status() == 200
    _ = requests.paste(ann, acme, "Dee Parker <dee@example.com>", "design", "viewer")
    expect ann.get("{acme}/members").text_at("items.1.name") == "Dee Parker"
  })
}
