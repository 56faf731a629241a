// All the open offers to one person, combined.
import ./address { Address }
import ./codes { CodeHash }
import ./offers { Offer }

pub const max_offers = 50

// Each sender has a code of their own, so that it can end with their offers.
pub data Invitation { offers: List<Offer> = [], codes: Map<Address, CodeHash> = Map() }

pub fn Invitation.is_empty(self) -> Bool { @offers.is_empty() }

// Each sender of an offer has a code, and nobody else does.
pub fn Invitation.codes_match_offers(self) -> Bool {
  @offers.all(offer => @codes.has(offer.sender))
    and (every sender, _ in @codes { @offers.any(offer => offer.sender == sender) })
}

// This replaces what the same sender offered in the same team. Other senders' offers stay, even if
// they're lower, since this one may lapse.
pub fn Invitation.add(edit self, offer: Offer) {
  claim every kept in @offers { kept == offer or (old @offers).has(kept) }
  claim every earlier in old @offers { earlier.sender == offer.sender or @offers.has(earlier) }

  @offers.retain(earlier => earlier.sender != offer.sender or earlier.team != offer.team)
  @offers.push(offer)
}

pub fn Invitation.add_all(edit self, offers: [Offer]) {
  claim every kept in @offers { offers.has(kept) or (old @offers).has(kept) }
  claim every earlier in old @offers {
    @offers.has(earlier) or offers.any(new => new.sender == earlier.sender)
  }

  claim if offers.last() is some(last) { @offers.has(last) }

  for offer in offers { @add(offer) }
}

// A sender who has no offers left loses their code.
pub fn Invitation.retain(edit self, keeps: fn(Offer) -> Bool) {
  claim @offers == (old @offers).filter(keeps)
  claim every sender, _ in @codes {
    any offer in @offers { offer.sender == sender }
  }

  claim every sender, hash in @codes { (old @codes).get(sender) == hash }
  claim if (old self).codes_match_offers() { @codes_match_offers() }

  @offers.retain(keeps)
  @codes.retain((sender, _) => @offers.any(offer => offer.sender == sender))
}

pub fn Invitation.sender_of(self, code: CodeHash) -> Address? {
  claim if result is some(sender) {
    @codes.get(sender) == code
  } else {
    every _, hash in @codes { hash != code }
  }

  for sender, hash in @codes {
    if hash == code { return sender }
  }

  none
}
