// Values that the tests of plain functions share.
import ./address { Address }
import ./offers { Offer }
import ./roles { Membership, Role, Team }

pub fn offer(sender: Str, team: Team, role: Role) -> Offer {
  Offer { sender: Address(sender), team, role }
}

pub fn holding(roles: [(Team, Role)]) -> Membership { Membership { roles: Map.of_pairs(roles) } }
