// What an offer is worth when it's accepted.
import json { Json }
import ./address { Address }
import ./roles { Membership, Role, Team }

pub data Offer { sender: Address, team: Team, role: Role }

// An offer that has ended, as a reply shows it.
pub data OfferView is Json { sender: Address, team: Team, role: Role }

pub fn Offer.view(self) -> OfferView { OfferView { sender: @sender, team: @team, role: @role } }

// Why someone can't make an offer. It's also why an offer that they once made lapses.
pub type Lapse = sender_left | sender_not_lead
pub Lapse is Json

// `sender` is what the sender holds now, or none if they aren't a member.
pub fn lapse(sender: Membership?, team: Team) -> Lapse? {
  claim (result is none)
    == (sender is some(held) and (held.is_admin or held.roles.get(team) == :lead))
  claim (result == :sender_left) == (sender is none)

  membership = sender else return :sender_left
  if membership.is_admin or membership.roles.get(team) == :lead { none } else { :sender_not_lead }
}

// Returns the membership with the highest role in each team, of those held and those offered.
pub fn honor(held: Membership, offers: [Offer]) -> Membership {
  claim result.is_admin == held.is_admin
  claim every team: Team { result.rank_in(team) >= held.rank_in(team) }
  claim every offer in offers { result.rank_in(offer.team) >= offer.role.rank }
  claim every team, role in result.roles {
    held.roles.get(team) == role
      or any offer in offers { offer.team == team and offer.role == role }
  }

  var raised = held
  for offer in offers {
    if offer.role.rank > raised.rank_in(offer.team) { raised.roles[offer.team] = offer.role }
  }

  raised
}

pub type Outcome =
  | granted
  | already_held
  | outranked
  | sender_left
  | sender_not_lead
  | needs_own_code

pub Outcome is Json

// What became of an offer, given the guest's membership before and after they accepted. If two
// senders offered the winning role, both offers are granted.
pub fn outcome(
  offer: Offer,
  lapsed: Lapse?,
  is_opened: Bool,
  before: Membership,
  after: Membership,
) -> Outcome {
  match lapsed {
    some(:sender_left) => :sender_left
    some(:sender_not_lead) => :sender_not_lead
    none => {
      if not is_opened { return :needs_own_code }
      if before.rank_in(offer.team) >= offer.role.rank { return :already_held }
      if after.rank_in(offer.team) > offer.role.rank { :outranked } else { :granted }
    }
  }
}
