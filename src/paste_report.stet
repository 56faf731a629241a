// The reply to a paste, which says what became of each entry.
import json { Json }
import time { Timestamp }
import ./address { Address }
import ./deadlines
import ./paste { Entry, Problem }
import ./places
import ./state { Standing, State }

pub type Outcome =
  | offered(Offered)
  | duplicate(first_line: Int)
  | unreadable(Problem)
  | queue_full
  | too_many_offers

pub data Offered {
  address: Address,
  standing: Standing,
  is_combined: Bool,  // whether the offers joined an open invitation
  code: Text?,        // none if the sender's earlier code still works
}

pub type Result =
  | invited
  | combined
  | duplicate
  | no_address
  | bad_address
  | name_too_long
  | queue_full
  | too_many_offers

fn Outcome.result(self) -> Result {
  match self {
    :offered(offered) => if offered.is_combined { :combined } else { :invited }
    :duplicate(_) => :duplicate
    :unreadable(:no_address) => :no_address
    :unreadable(:bad_address) => :bad_address
    :unreadable(:name_too_long) => :name_too_long
    :queue_full => :queue_full
    :too_many_offers => :too_many_offers
  }
}

pub data EntryView is Json {
  line: Int,
  text: Text,
  result: Result,
  email: Address?,
  first_line: Int?,  // where a duplicate was first seen
  status: Text? = none,
  queue_position: Int? = none,
  expires_at: Timestamp? = none,
  code: Text? = none,
}

pub data PasteView is Json { entries: List<EntryView> }

// `state` is as the paste left it.
pub fn report(state: State, id: Str, entries: [Entry], outcomes: [Outcome]) -> PasteView {
  require outcomes.size == entries.size

  PasteView {
    entries: List.filled_by(entries.size, at => view(state, id, entries[at], outcomes[at])),
  }
}

fn view(state: State, id: Str, entry: Entry, outcome: Outcome) -> EntryView {
  plain = EntryView {
    line: entry.line,
    text: entry.text,
    result: outcome.result(),
    email: entry.address(),
    first_line: if outcome is :duplicate(line) { line } else { none },
  }

  :offered(offered) = outcome else return plain
  EntryView {
    ..plain,
    status: offered.standing.label(),
    queue_position: places.queue_position(state, id, offered.standing),
    expires_at: deadlines.expires_at(state, id, offered.address),
    code: offered.code,
  }
}
