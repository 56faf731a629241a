// What untidy pastes do to a workspace. paste.tests has the finer points of reading them.
import server/scenarios { TestClient }
import ./main
import ./requests { accept, column, counts, found, hire, paste, sign_up }

data Design { acme: Text, ann: TestClient, dee: TestClient }

// A workspace with 4 places. Ann is its admin, and Dee leads design.
fn design() -> Design {
  ann = sign_up("ann")
  acme = found(ann, 4)
  Design { acme, ann, dee: hire(ann, acme, "dee", "design", "lead") }
}

test "a mistyped address gives its role to nobody else" with scenarios {
  scenarios.run(main.main, () => {
    Design { acme, ann, dee } = design()
    mistyped = paste(ann, acme, "Gil Roy <gil. roy@example.com>", "design", "lead")
    expect column(mistyped, "entries", "result") == "bad_address"
    expect counts(ann, acme) == (2, 0, 0)

    pasted = paste(dee, acme, "Roy Lee <roy@example.com>", "design", "viewer")
    expect column(pasted, "entries", "result") == "invited"
    report = accept(sign_up("roy"), pasted.text_at("entries.0.code"))
    expect report.json_at("roles") == `{"design":"viewer"}` and report.int_at("offers.size") == 1
    expect ann.get("{acme}/members").text_at("items.2.name") == "Roy Lee"
  })
}

test "a link with a port doesn't take a guest's place" with scenarios {
  scenarios.run(main.main, () => {
    Design { acme, ann, .. } = design()
    list = "Gil <gil@x.com> https://hr.example.com:8443/people?email=gil@x.com\nHal <hal@x.com>"
    expect column(paste(ann, acme, list, "design", "viewer"), "entries", "result")
      == "invited bad_address invited"
    expect column(ann.get("{acme}/invitations"), "items", "email") == "gil@x.com hal@x.com"
    expect counts(ann, acme) == (2, 2, 0)
  })
}
