import ./roles { Role, Team }

fn offer(sender: Str, team: Team, role: Role) -> Offer {
  Offer { sender: Address(sender), team, role }
}

test "a new offer replaces only its sender's offer in that team" {
  var invitation = Invitation {}
  invitation.add(offer("ann", "design", :lead))
  invitation.add(offer("ann", "sales", :lead))
  invitation.add(offer("bo", "design", :viewer))
  invitation.add(offer("ann", "design", :editor))
  expect invitation.offers == [
    offer("ann", "sales", :lead),
    offer("bo", "design", :viewer),
    offer("ann", "design", :editor),
  ]
}
