import ./samples { offer }

test "a new offer replaces only its sender's offer in that team" {
  var invitation = Invitation {}
  invitation.add(offer("ann", "design", :lead))
  invitation.add(offer("ann", "sales", :lead))
  invitation.add(offer("bo", "design", :viewer))
  invitation.add(offer("ann", "design", :editor))
  expect invitation.offers == [
    offer("ann", "sales", :lead),
    offer("bo", "design", :viewer),
    offer("ann", "design", :editor),
  ]
}

test "a code lasts as long as one of its sender's offers" {
  code = codes.hash("a code")
  var invitation = Invitation {
    offers: [
      offer("ann", "design", :lead),
      offer("ann", "sales", :lead),
      offer("bo", "legal", :lead),
    ],
    codes: Map.of_pairs([(Address("ann"), code)]),
  }

  invitation.retain(kept => kept.team != "design")
  expect invitation.sender_of(code) == Address("ann")
  invitation.retain(kept => kept.team != "sales")
  expect invitation.sender_of(code) is none
}
