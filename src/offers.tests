import ./samples { holding, offer }

test "an admin may make offers in any team, and a lead only in their own" {
  expect lapse(Membership { is_admin: true }, "design") is none
  expect lapse(holding([("design", :lead)]), "design") is none
  expect lapse(holding([("design", :editor), ("sales", :lead)]), "design") == :sender_not_lead
  expect lapse(none, "design") == :sender_left
}

test "the highest role in each team wins, in any order, and each offer is explained" {
  before = holding([("sales", :editor), ("legal", :viewer)])
  cases: List<(Offer, Outcome)> = [
    (offer("ann", "design", :viewer), :outranked),
    (offer("ann", "design", :lead), :granted),
    (offer("ann", "design", :lead), :granted),
    (offer("ann", "design", :editor), :outranked),
    (offer("ann", "sales", :viewer), :already_held),
    (offer("ann", "sales", :editor), :already_held),
  ]

  offers = cases.map(case => case.0)
  after = honor(before, if each(true, false) { offers.reversed() } else { offers })
  expect after == holding([("design", :lead), ("sales", :editor), ("legal", :viewer)])
  for (made, expected) in cases {
    expect outcome(made, none, is_opened: true, before, after) == expected
  }
}

test "a lapsed offer is reported as lapsed, even if another gave the same role" {
  after = holding([("design", :editor)])
  expect outcome(
    offer("ann", "design", :editor),
    :sender_left,
    is_opened: false,
    Membership {},
    after,
  ) == :sender_left
}
