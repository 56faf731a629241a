// The replies as a client sees them. They're read strictly, so that a test notices an extra field.
import json { Json }
import server/scenarios { TestClient }

pub data Member is Json { email: Text, name: Text, is_admin: Bool, roles: Map<Text, Text> }
pub data Offer is Json { sender: Text, team: Text, role: Text, would_lapse: Text? }

pub data Invitation is Json {
  email: Text,
  name: Text,
  status: Text,
  queue_position: Int?,
  expires_at: Text? = none,
  offers: List<Offer>,
}

pub data EndedOffer is Json { sender: Text, team: Text, role: Text }
pub data Expired is Json { email: Text, name: Text, expired_at: Text, offers: List<EndedOffer> }
pub data Declined is Json { workspace_id: Text, offers: List<EndedOffer> }

pub data Entry is Json {
  line: Int,
  text: Text,
  result: Text,
  email: Text? = none,
  first_line: Int? = none,
  status: Text? = none,
  queue_position: Int? = none,
  expires_at: Text? = none,
  code: Text? = none,
}

pub data Pasted is Json { entries: List<Entry> }
pub data Verdict is Json { sender: Text, team: Text, role: Text, outcome: Text }

pub data Report is Json {
  workspace_id: Text,
  is_member: Bool,
  roles: Map<Text, Text>,
  offers: List<Verdict>,
}

data Page<T> { items: List<T>, next: Text? }
Page<T: Json> is Json

// Reads a whole list, in pages so small that there are often several.
pub fn read_all<T: Json + Owned>(client: TestClient, path: Str) -> List<T> {
  var items = List<T>(), from = ""
  loop {
    page = json.decode_strict<Page<T>>(client.get("{path}?limit=3&from={from}").body)
    expect page.items.size <= 3
    items.append(page.items)
    from = page.next else return items
  }
}
