// A slow, plain model of one workspace, which calls none of the server's code. It has no tickets
// and no promotions: guests stand in one line, and those at the front have the places that are
// left. It takes one action a minute, and no deadline falls near one.
import json
import random
import time { Timestamp }
import server/scenarios { Reply, TestClient, checkpoint, kill, move_clock, start, wait }
import ./replies
import ./requests

type Name = ann | bo | cy | dee | eve
type Team = design | sales
type Role = viewer | editor | lead

// One line of a pasted list. A `mistyped` one invites nobody, though it may hold a guest's address.
type Mistake = no_dot | split_in_brackets | in_link | two_dots
type Style = bare | shouted | named(Text) | mistyped(Mistake)
data Line { guest: Name, style: Style }
data Paste { sender: Name, lines: List<Line>, roles: List<(Team, Role)>, new_codes: Bool }

// `accept` and `decline` use the nth code that the guest was ever given, counting back from the
// latest.
type Action =
  | invite(Paste)
  | accept(guest: Name, nth: Int)
  | decline(guest: Name, nth: Int)
  | withdraw(sender: Name, guest: Name)
  | update_member(sender: Name, member: Name, team: Team, role: Role, is_admin: Bool, name: Text?)
  | remove(sender: Name, member: Name)
  | set_places(sender: Name, places: Int)
  | set_period(sender: Name, seconds: Int)
  | renew(sender: Name, guest: Name)
  | crash

data Offer { sender: Name, guest: Name, team: Team, role: Role }
data Code { sender: Name, guest: Name, text: Text, works: Bool = true, has_expired: Bool = false }

data Model {
  path: Text,
  places: Int = 4,
  members: List<Name> = [:ann],
  admins: List<Name> = [:ann],
  grants: List<(Name, Team, Role)> = [],  // The highest in a team counts.
  line: List<Name> = [],
  offers: List<Offer> = [],
  codes: List<Code> = [],
  full_names: List<(Name, Text)> = [],  // A person's first counts.
  now: Moment,
  period: Duration = 0s,
  placed: List<Name> = [],  // the guests who have been seen to get a place
  deadlines: Map<Name, Moment> = Map(),
  expired: Map<Name, replies.Expired> = Map(),
}

fn Name.email(self) -> Text { "{@name}@example.com" }

fn Line.text(self) -> Text {
  match @style {
    :bare => @guest.email()
    :shouted => @guest.email().upper_ascii()
    :named(full_name) => "{full_name} {@guest.email()}"
    :mistyped(:no_dot) => "{@guest.name}@example"
    :mistyped(:split_in_brackets) => "<pat. {@guest.email()}>"
    :mistyped(:in_link) => "//pat:{@guest.email()}"
    :mistyped(:two_dots) => "pat..{@guest.email()}"
  }
}

fn Paste.body(self) -> requests.Paste {
  requests.Paste {
    list: @lines.map(line => line.text()).join("\n"),
    roles: Map.of_pairs(@roles.map<(Text, Text)>(((team, role)) => (team.name, role.name))),
    new_codes: @new_codes,
  }
}

fn Model.full_name(self, name: Name) -> Text {
  @full_names.first_where(given => given.0 == name)?.1 else ""
}

// It's -1 for no role.
fn Model.level(self, name: Name, team: Team) -> Int {
  @grants.filter(grant => grant.0 == name and grant.1 == team).map(grant => Int(grant.2)).max()
    else -1
}

fn Model.roles(self, name: Name) -> Map<Text, Text> {
  var roles = Map<Text, Text>()
  for team in Team.all {
    if Role.all.get(@level(name, team)) is some(role) { roles[team.name] = role.name }
  }

  roles
}

fn Model.may_invite(self, name: Name, team: Team) -> Bool {
  @admins.has(name) or @grants.has((name, team, :lead))
}

fn Model.lapse(self, offer: Offer) -> Text? {
  if not @members.has(offer.sender) { return "sender_left" }
  if @may_invite(offer.sender, offer.team) { none } else { "sender_not_lead" }
}

fn Model.pending(self) -> Int { min(@line.size, @places - @members.size) }

fn Model.queue_position(self, name: Name) -> Int? { (try @line[@pending()..].find(name)) + 1 }

fn Model.status(self, name: Name) -> Text {
  if @members.has(name) { return "member" }
  if @queue_position(name) is none { "pending" } else { "queued" }
}

fn Model.expires_at(self, name: Name) -> Text? { "{Timestamp.of(try @deadlines.get(name))}" }

// Returns the guests who have got a place since the last call, and starts their periods.
fn Model.note_places(edit self) -> List<Name> {
  holders = copy @line[..@pending()]
  newly_placed = holders.filter(name => not @placed.has(name))
  @deadlines.retain((name, _) => holders.has(name))
  for name in newly_placed {
    if @period > 0s { @deadlines[name] = @now + @period }
  }

  @placed = holders
  newly_placed
}

fn Model.expire(edit self, guest: Name) {
  @expired[guest] = replies.Expired {
    email: guest.email(),
    name: @full_name(guest),
    expired_at: @expires_at(guest) else panic("they have a deadline"),
    offers: @offers.filter(offer => offer.guest == guest).map(offer => replies.EndedOffer {
      sender: offer.sender.email(),
      team: offer.team.name,
      role: offer.role.name,
    }),
  }

  for edit code in @codes {
    if code.guest == guest and code.works { code.has_expired = true }
  }

  @offers.retain(offer => offer.guest != guest)
}

fn set_clock(moment: Moment) { move_clock(moment - Moment.from_ms(checkpoint().at)) }

// Goes on to the next minute. Just when a place is handed on, in its 10 seconds, is up to the
// server.
fn Model.tick(edit self, admin: TestClient) {
  @now += 1m
  overdue = Name.all.filter(name => @deadlines.get(name) is some(deadline) and deadline <= @now)
  if not overdue.is_empty() {
    set_clock(@now - 20s)
    wait(10s)
    for guest in overdue { @expire(guest) }
    @forget_ended()
    for guest in @note_places() {
      shown = time.parse(requests.deadline_of(admin, @path, guest.name) else continue)
        else panic("not a time")
      expect @now - 20s <= shown - @period <= @now - 10s
      @deadlines[guest] = shown
    }
  }

  set_clock(@now - 500ms)
}

fn Model.admin_refusal(self, sender: Name) -> Int? {
  if not @members.has(sender) { 404 } else if not @admins.has(sender) { 403 } else { none }
}

// Each action returns the status that its reply has to have.
fn Model.invite(edit self, paste: Paste, reply: Reply) -> Int {
  if not @members.has(paste.sender) { return 404 }
  if not paste.roles.all(((team, _)) => @may_invite(paste.sender, team)) { return 403 }

  shown = json.decode_strict<replies.Pasted>(reply.body).entries
  expect shown.size == paste.lines.size
  for at, line in paste.lines {
    guest = line.guest
    var entry = replies.Entry {
      line: at + 1,
      text: line.text().trim_chars(ascii_set("<>")),
      result: "bad_address",
    }

    may_name = @admins.has(paste.sender) or not @members.has(guest)
    if may_name and line.style is :named(full_name) { @full_names.push((guest, full_name)) }
    if line.style is not :mistyped(_) {
      entry.email = guest.email()
      earlier = paste.lines[..at].find_where(
        other => other.guest == guest and other.style is not :mistyped(_)
      )
      if earlier is some(first_at) {
        entry.result = "duplicate"
        entry.first_line = first_at + 1
      } else {
        @invite_one(paste, guest, shown[at].code else "a missing code", edit entry)
      }
    }

    expect shown[at] == entry
  }

  200
}

fn Model.invite_one(
  edit self,
  paste: Paste,
  guest: Name,
  shown_code: Str,
  edit entry: replies.Entry,
) {
  sender = paste.sender
  entry.result = if @offers.any(offer => offer.guest == guest) { "combined" } else { "invited" }
  if paste.new_codes or not @offers.any(offer => offer.sender == sender and offer.guest == guest) {
    expect @codes.all(code => code.text != shown_code)
    for edit code in @codes {
      if code.sender == sender and code.guest == guest { code.works = false }
    }

    @codes.push(Code { sender, guest, text: shown_code })
    entry.code = shown_code
  }

  for (team, role) in paste.roles {
    @offers.retain(offer => (offer.sender, offer.guest, offer.team) != (sender, guest, team))
    @offers.push(Offer { sender, guest, team, role })
  }

  if not @members.has(guest) { @line.push_unique(guest) }
  _ = @note_places()
  _ = @expired.swap_remove(guest)
  for edit code in @codes {
    if code.guest == guest { code.has_expired = false }
  }

  entry.expires_at = @expires_at(guest)
  entry.status = @status(guest)
  entry.queue_position = @queue_position(guest)
}

fn Model.accept(edit self, code: Code, reply: Reply) -> Int {
  guest = code.guest
  if code.has_expired { return 410 }
  if not code.works { return 404 }
  if @queue_position(guest) is not none { return 409 }

  all = @offers.filter(offer => offer.guest == guest)
  good = all.filter(offer => @may_invite(offer.sender, offer.team))
  opens = good.any(offer => offer.sender == code.sender)
  opened = good.filter(offer => opens and @may_invite(code.sender, offer.team))
  outcomes = all.map<Text>(offer => {
    if @lapse(offer) is some(reason) { return reason }
    if not opened.has(offer) { return "needs_own_code" }
    if @level(guest, offer.team) >= Int(offer.role) { return "already_held" }
    is_beaten = opened.any(other => other.team == offer.team and Int(other.role) > Int(offer.role))
    if is_beaten { "outranked" } else { "granted" }
  })

  @offers.retain(offer => offer.guest != guest or (good.has(offer) and not opened.has(offer)))
  for offer in opened {
    @members.push_unique(guest)
    @grants.push((guest, offer.team, offer.role))
  }

  expect json.decode_strict<replies.Report>(reply.body) == replies.Report {
    workspace_id: @path.trim_prefix("/workspaces/"),
    is_member: @members.has(guest),
    roles: @roles(guest),
    offers: List.filled_by(all.size, at => {
      Offer { sender, team, role, .. } = all[at]
      replies.Verdict {
        sender: sender.email(),
        team: team.name,
        role: role.name,
        outcome: outcomes[at],
      }
    }),
  }

  200
}

fn Model.decline(edit self, code: Code, reply: Reply) -> Int {
  if code.has_expired { return 410 }
  if not code.works { return 404 }

  var ended = List<replies.EndedOffer>()
  for team in Team.all {  // They're in the order of their names.
    at = @offers.find_where(
      offer => (offer.sender, offer.guest, offer.team) == (code.sender, code.guest, team)
    ) else continue
    role = @offers.remove(at).role
    ended.push(replies.EndedOffer { sender: code.sender.email(), team: team.name, role: role.name })
  }

  expect json.decode_strict<replies.Declined>(reply.body)
    == replies.Declined { workspace_id: @path.trim_prefix("/workspaces/"), offers: ended }
  200
}

fn Model.withdraw(edit self, sender: Name, guest: Name) -> Int {
  if not @members.has(sender) { return 404 }
  count = @offers.size
  @offers.retain(
    offer => offer.guest != guest or not (offer.sender == sender or @admins.has(sender))
  )
  if @offers.size < count { 204 } else { 404 }
}

fn Model.update_member(
  edit self,
  sender: Name,
  grant: (Name, Team, Role),
  is_admin: Bool,
  name: Text?,
) -> Int {
  member = grant.0
  if @admin_refusal(sender) is some(status) { return status }
  if not @members.has(member) { return 404 }
  if @admins == [member] and not is_admin { return 409 }
  @strip(member)
  @grants.push(grant)
  if is_admin { @admins.push(member) }
  if name is some(full_name) {
    @full_names.retain(given => given.0 != member)
    if full_name != "" { @full_names.push((member, full_name)) }
  }

  200
}

fn Model.remove(edit self, sender: Name, member: Name) -> Int {
  if not @members.has(member) { return 404 }
  if sender != member and @admin_refusal(sender) is some(status) { return status }
  if @admins == [member] { return 409 }
  @strip(member)
  @members.retain(name => name != member)
  @offers.retain(offer => offer.guest != member)
  204
}

fn Model.strip(edit self, member: Name) {
  @admins.retain(name => name != member)
  @grants.retain(grant => grant.0 != member)
}

fn Model.set_places(edit self, sender: Name, places: Int) -> Int {
  if @admin_refusal(sender) is some(status) { return status }
  if places < @members.size + @pending() { return 409 }
  @places = places
  200
}

fn Model.set_period(edit self, sender: Name, period: Duration) -> Int {
  if @admin_refusal(sender) is some(status) { return status }
  if period == 0s {
    @deadlines.clear()
  } else if @period == 0s {
    for name in @placed { @deadlines[name] = @now + period }
  }

  @period = period
  200
}

fn Model.renew(edit self, sender: Name, guest: Name, reply: Reply) -> Int {
  is_admin = @admins.has(sender)
  offers = @offers.filter(offer => offer.guest == guest)
  has_own = offers.any(offer => offer.sender == sender and @lapse(offer) is none)
  if offers.is_empty() or not (is_admin or has_own) { return 404 }
  deadline = @deadlines.get(guest) else {
    expect reply.text_at("error") == "no_deadline"
    return 409
  }

  if @line.size > @pending() and not is_admin {
    expect reply.text_at("error") == "others_waiting"
    return 409
  }

  if deadline < @now + @period { @deadlines[guest] = @now + @period }
  expect reply.text_at("expires_at") == @expires_at(guest)
  200
}

fn Model.nth_code(self, guest: Name, nth: Int) -> Code? {
  given = @codes.filter(code => code.guest == guest).reversed()
  if given.is_empty() { none } else { given[nth % given.size] }
}

// Takes the action in both the server and the model.
fn Model.step(edit self, clients: [TestClient], action: Action) {
  match action {
    :invite(paste) => {
      reply = requests.send_paste(clients[Int(paste.sender)], @path, paste.body())
      expect reply.status() == @invite(paste, reply)
    }
    :accept(guest, nth) => {
      code = @nth_code(guest, nth) else return
      reply = requests.accept(clients[Int(guest)], code.text)
      expect reply.status() == @accept(code, reply)
    }
    :decline(guest, nth) => {
      code = @nth_code(guest, nth) else return
      reply = requests.send_decline(clients[Int(guest)], code.text)
      expect reply.status() == @decline(code, reply)
    }
    :withdraw(sender, guest) => {
      reply = requests.withdraw(clients[Int(sender)], @path, guest.name)
      expect reply.status() == @withdraw(sender, guest)
    }
    :update_member(sender, member, team, role, is_admin, name) => {
      roles = json.object().put(team.name, role.name).finish()
      reply =
        requests.update_member(clients[Int(sender)], @path, member.name, roles, is_admin, name)
      expect reply.status() == @update_member(sender, (member, team, role), is_admin, name)
    }
    :remove(sender, member) => {
      reply = requests.remove(clients[Int(sender)], @path, member.name)
      expect reply.status() == @remove(sender, member)
    }
    :set_places(sender, places) => {
      reply = requests.set_places(clients[Int(sender)], @path, places)
      expect reply.status() == @set_places(sender, places)
    }
    :set_period(sender, seconds) => {
      reply = requests.set_deadline(clients[Int(sender)], @path, seconds)
      expect reply.status() == @set_period(sender, Duration.from_seconds(seconds))
    }
    :renew(sender, guest) => {
      reply = requests.send_renewal(clients[Int(sender)], @path, guest.name)
      expect reply.status() == @renew(sender, guest, reply)
    }
    :crash => {
      kill()
      start([])
    }
  }

  @forget_ended()
  _ = @note_places()
}

fn Model.forget_ended(edit self) {
  @line.retain(name => not @members.has(name) and @offers.any(offer => offer.guest == name))
  @full_names.retain(((name, _)) => @members.has(name) or @line.has(name))
  for edit code in @codes {
    if not @offers.any(offer => offer.sender == code.sender and offer.guest == code.guest) {
      code.works = false
    }
  }
}

fn Model.member(self, name: Name) -> replies.Member {
  replies.Member {
    email: name.email(),
    name: @full_name(name),
    is_admin: @admins.has(name),
    roles: @roles(name),
  }
}

fn Model.invitation(self, guest: Name) -> replies.Invitation? {
  offers = @offers.filter(offer => offer.guest == guest)
  if offers.is_empty() { return none }
  replies.Invitation {
    email: guest.email(),
    name: @full_name(guest),
    status: @status(guest),
    queue_position: @queue_position(guest),
    expires_at: @expires_at(guest),
    offers: offers.map(offer => replies.Offer {
      sender: offer.sender.email(),
      team: offer.team.name,
      role: offer.role.name,
      would_lapse: @lapse(offer),
    }),
  }
}

// Compares all that the reader may see, and expects the rest to be refused.
fn Model.compare(self, clients: [TestClient], reader: Name) {
  client = clients[Int(reader)]
  (members, invitations, expired) = ("{@path}/members", "{@path}/invitations", "{@path}/expired")
  if not @members.has(reader) {
    for path in [@path, members, invitations, expired] { expect client.get(path).status() == 404 }
    expect client.get("/workspaces").int_at("items.size") == 0
    return
  }

  shown = client.get(@path)
  expect ["places", "members", "pending", "queued"].map(field => shown.int_at(field))
    == [@places, @members.size, @pending(), @line.size - @pending()]
  expect shown.int_at("deadline_seconds") == @period.seconds()

  // The lists are in the order of the addresses, which is Name's.
  expect replies.read_all<replies.Member>(client, members)
    == Name.all.filter(name => @members.has(name)).map(name => @member(name))
  if Team.all.any(team => @may_invite(reader, team)) {
    expect replies.read_all<replies.Invitation>(client, invitations)
      == Name.all.filter_map(name => @invitation(name))
    expect replies.read_all<replies.Expired>(client, expired)
      == Name.all.filter_map(name => @expired.get(name))
  } else {
    for path in [invitations, expired] { expect client.get(path).status() == 403 }
  }
}

fn pick<T: Copy>(edit rng: random.Rng, items: [T]) -> T {
  rng.choice(items) else panic("there's a choice")
}

// It's usually one of `likely`, since an action by or about anyone else is just refused.
fn someone(edit rng: random.Rng, likely: [Name]) -> Name {
  if likely.is_empty() or rng.chance(0.15) {
    pick(edit rng, Name.all)
  } else {
    pick(edit rng, likely)
  }
}

fn pick_role(edit rng: random.Rng) -> Role { pick(edit rng, [Role.viewer, :editor, :lead, :lead]) }

fn Model.choose_paste(self, edit rng: random.Rng) -> Paste {
  teams = pick<List<Team>>(edit rng, [
    [:design],
    [:sales],
    [:design],
    [:sales],
    [:design, :sales],
    [:sales, :design],
  ])
  mistyped = Style.mistyped(pick(edit rng, Mistake.all))
  styles: List<Style> = [:bare, :bare, :shouted, :named("Kim"), :named("Zoë Lee"), mistyped]
  line_count = pick<Size>(edit rng, [1, 1, 2, 3, 6])
  Paste {
    sender: someone(edit rng, Name.all.filter(name => teams.any(team => @may_invite(name, team)))),
    lines: List.filled_by(line_count, _ => Line {
      guest: pick(edit rng, Name.all),
      style: pick(edit rng, styles),
    }),
    roles: teams.map(team => (team, pick_role(edit rng))),
    new_codes: rng.chance(0.25),
  }
}

fn Model.choose(self, edit rng: random.Rng) -> Action {
  (team, role) = (pick(edit rng, Team.all), pick_role(edit rng))
  (admin, member) = (someone(edit rng, @admins), someone(edit rng, @members))
  guest = someone(edit rng, @offers.map(offer => offer.guest) + @expired.keys())
  name = pick<Text?>(edit rng, [none, none, "", "Sam"])
  match rng.below(128) {
    0..=39 => :invite(@choose_paste(edit rng))
    40..=64 => :accept(guest, pick(edit rng, [0, 0, 1, 2]))
    65..=69 => :withdraw(member, guest)
    70..=81 => :update_member(admin, member, team, role, rng.chance(0.2), name)
    82..=93 => :remove(pick(edit rng, [admin, member]), member)
    94..=98 => :set_places(admin, rng.between(1, 5))
    99..=104 => :set_period(admin, pick(edit rng, [0, 0, 90, 330, 930]))
    105..=114 => :renew(member, guest)
    115..=126 => :decline(guest, pick(edit rng, [0, 0, 1, 2]))
    else => :crash
  }
}

// Call this in a scene.
pub fn compare_with_server(seed: u64) {
  clients = Name.all.map(name => requests.sign_up(name.name))
  now = Moment.from_ms(checkpoint().at).round_up(1m)
  var model = Model { path: requests.found(clients[0], 4), now }, rng = random.new(seed)
  for _ in 0..195 {
    model.tick(clients[Int(model.admins[0])])
    model.step(clients, model.choose(edit rng))
    model.compare(clients, model.admins[0])
    if rng.chance(0.2) { model.compare(clients, pick(edit rng, Name.all)) }
  }
}
