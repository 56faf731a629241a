fn offer(team: Team, role: Role) -> Offer { Offer { sender: Address("ann@x.com"), team, role } }

fn holding(roles: [(Team, Role)]) -> Membership { Membership { roles: Map.of_pairs(roles) } }

test "an admin may make offers in any team, and a lead only in their own" {
  expect lapse(Membership { is_admin: true }, "design") is none
  expect lapse(holding([("design", :lead)]), "design") is none
  expect lapse(holding([("design", :editor), ("sales", :lead)]), "design") == :sender_not_lead
  expect lapse(none, "design") == :sender_left
}

test "the highest role in each team wins, in any order, and each offer is explained" {
  before = holding([("sales", :editor), ("legal", :viewer)])
  cases: List<(Offer, Outcome)> = [
    (offer("design", :viewer), :outranked),
    (offer("design", :lead), :granted),
    (offer("design", :lead), :granted),
    (offer("design", :editor), :outranked),
    (offer("sales", :viewer), :already_held),
    (offer("sales", :editor), :already_held),
  ]

  offers = cases.map(case => case.0)
  after = honor(before, if each(true, false) { offers.reversed() } else { offers })
  expect after == holding([("design", :lead), ("sales", :editor), ("legal", :viewer)])
  for (made, expected) in cases {
    expect outcome(made, none, is_opened: true, before, after) == expected
  }
}

test "a lapsed offer is reported as lapsed, even if another gave the same role" {
  after = holding([("design", :editor)])
  expect outcome(offer("design", :editor), :sender_left, is_opened: false, Membership {}, after)
    == :sender_left
}
