# Workspace Invitations

This is an HTTP service with which team leads invite people into a workspace that has a limited number
of places. A lead pastes an untidy list, chooses teams and roles, and gets codes to hand out. The
service spots duplicates, combines the offers to one person, holds a place for each guest and queues
the overflow. When a guest accepts, it checks that each sender could still make their offer, and
reports on every one. A guest can decline, and a workspace can give its guests a deadline, so that
silent ones hand their places on.

## Inviting someone
Build the service and start it:

    stet build
    tmp/main

It listens on `HOST`:`PORT` (127.0.0.1:8080), and keeps its data in the folder `DATA` (data). Run the
rest in another shell, with curl and jq:

    api=127.0.0.1:8080
    join() { curl -s $api/join --json "{\"email\":\"$1\",\"password\":\"a long password\"}" | jq -r .token; }

    # Ann creates a workspace with two places and a team. She takes the first place.
    ann="Authorization: Bearer $(join ann@example.com)"
    acme=$api/workspaces/$(curl -s $api/workspaces -H "$ann" --json '{"name":"Acme","places":2}' | jq -r .id)
    curl -s $acme/teams -H "$ann" --json '{"name":"design"}' | jq -c .teams

    # She pastes a list. Bo gets the last place, his second entry is a duplicate, and Cy is queued.
    pasted=$(curl -s $acme/invitations -H "$ann" --json '{
      "list": "Bo Kim <bo@example.com>; BO@example.com\ncy@example.com (Cy)",
      "roles": {"design": "editor"}}')
    echo "$pasted" | jq -c '.entries[] | [.email, .result, .status]'

    # She hands Bo his code, and he signs up and accepts.
    bo="Authorization: Bearer $(join bo@example.com)"
    curl -s $api/accept -H "$bo" --json "$(echo "$pasted" | jq '{code: .entries[0].code}')" | jq -c .roles

With a new data folder, that prints:

    ["design"]
    ["bo@example.com","invited","pending"]
    ["bo@example.com","duplicate",null]
    ["cy@example.com","invited","queued"]
    {"design":"editor"}

**Set `FOUNDER_KEY` whenever strangers can reach the service.** Without it, anyone can sign up,
create workspaces and paste until the server is full, and then everybody's pastes get 507. With it,
`POST /workspaces` needs exactly that text as `founder_key`, or gets 403 `needs_founder_key`. The
service refuses to start if it's set but empty. Choose a long random key, since guesses aren't
limited.

The key doesn't stop strangers from signing up, and takes away no workspace that already exists. So
whoever has the key, or is an admin or a lead of any workspace, can still use up room with pastes.

## Routes
A role in a team is `viewer`, `editor` or `lead`, from lowest to highest. A lead may offer any role
in their own team, even `lead`, and an admin in any team. `roles` is an object such as
`{"design": "editor"}`.

| Route | Body | Who may, and what it does |
|-|-|-|
| `POST /join`, `POST /login` | `email`, `password` | Anyone. Returns a bearer `token`, which `POST /logout` ends |
| `POST /workspaces` | `name`, `places`, perhaps `founder_key` | Any account, with the key if one is set. It becomes the admin, and takes a place |
| `GET /workspaces` | | Any account. Lists those that it's a member of |
| `GET /workspaces/ID` | | Members. Has the teams and `deadline_seconds`, and counts `members`, `pending` and `queued` |
| `PUT /workspaces/ID/places` | `places` | Admins |
| `PUT /workspaces/ID/deadline` | `seconds` | Admins. Sets the period that a guest has to accept: 1 to 31,536,000, or 0 for no limit |
| `POST /workspaces/ID/teams` | `name` | Admins |
| `GET /workspaces/ID/members` | | Members |
| `PUT /workspaces/ID/members/EMAIL` | `is_admin`, `roles`, perhaps `name` | Admins. Replaces each that's sent. A name has up to 200 characters, and `""` clears it |
| `DELETE /workspaces/ID/members/EMAIL` | | Admins, and a member who is leaving |
| `POST /workspaces/ID/invitations` | `list`, `roles`, perhaps `new_codes` | Admins, and leads of all those teams |
| `GET /workspaces/ID/invitations` | | Admins and leads. Says which offers `would_lapse` |
| `DELETE /workspaces/ID/invitations/EMAIL` | | A sender withdraws their offers, and an admin all of them |
| `POST /workspaces/ID/renewals` | `email` | Admins, and a sender whose offer still stands. Puts off a guest's deadline |
| `GET /workspaces/ID/expired` | | Admins and leads. Has `email`, `name`, `expired_at` and `offers` |
| `POST /accept` | `code` | The account with the invited address |
| `POST /decline` | `code` | The account with the invited address. Ends the offers that the code's sender made to it |

A list takes `?limit=` (50 by default, and up to 200) and `?from=`, and returns `items` and the `next`
value of `from`. A refusal is `{"error": CODE, "message": …}`. `GET /healthz` says whether the
service is up.

An account can create 20 workspaces. A workspace has up to 10,000 places and 200 teams, and its name
has up to 100 characters. A team's name is 1 to 40 of `a-z`, `0-9` and `-`.

## Addresses
A person is an email address. Case, Unicode composition and invisible characters don't count, but
dots and `+tags` do, since only some mail providers ignore them.

A few rare spellings count as different people, and each takes a place. They are `ß` and `ss`, Turkish
`ı` and `I` or `İ` and `i`, the two cases of some Greek letters with an iota below, the two widths of
katakana, and a domain and its `xn--` form.

**The service sends no mail, so it doesn't confirm addresses,** and someone else can sign up first with
a guest's address. They get nothing without a code, but a lead can get one by inviting that address,
and can then join under it in the teams that they lead. Either way, the real guest needs an invitation
to another address. Whoever signs up with a guest's address, joins and leaves also ends every team's
offers to it.

## Pasting
The surest way to write a list is `"Name" <address>`, with a line, comma or semicolon for each person.
A paste has up to 1 MiB, 1,000 entries and 20 teams. Each entry in the reply has a `result`:

| Result | Meaning |
|-|-|
| `invited`, `combined` | The offers began an invitation, or joined an open one. `status` is `pending`, `queued` (with a `queue_position`) or `member` |
| `duplicate` | The address was already on `first_line` of this list |
| `no_address` | The entry has no @, as in `Ida Wu <ida.x.com>` |
| `bad_address` | It's mistyped or damaged, as in `<gil. roy@x.com>`, or it's a link or junk. NOTES.md has the exact rules |
| `name_too_long` | The name has over 200 characters |
| `queue_full` | The queue already has 2,000 guests, so this person got no offers |
| `too_many_offers` | This person would have had over 50 open offers, so they got none of these |

**Some of the reading is guesswork,** so check each entry's `email` before you hand out its code:
- Without brackets, `gil. roy@x.com` invites `roy@x.com`.
- Someone with neither an @ nor brackets can become part of a neighbor's name, and loose words between
  addresses can go to the wrong one.
- What follows a comma or semicolon in a link is read as another column.
- Anything else with an address's shape is invited, such as `gil@x.comです`.
- Two stray quotes can pass for a quoted name, and hide someone whose address has no @. So
  `'t Hooft <hooft.x.com>, James' <james@x.com>` is one person.

## Codes and accepting
A sender gets one `code` for each person, and is shown it once. It goes on working as they add
offers. To replace lost codes, paste those people again with `"new_codes": true`. That also ends the
sender's codes for them that were already handed out.

A queued guest gets their code at once, but accepting gets 409 `queued` until they have a place.
Nobody is notified when they get one.

**A code opens** the offers that its sender could make at that moment, whoever sent them: all of them
for an admin, and for a lead those in the teams that they lead. It opens none unless one of its
sender's own offers stands. So a guest may need a code from each team. The first that opens anything
makes them a member, and the others take no further place and never wait.

**Each offer in an acceptance** has an `outcome`:

| Outcome | Meaning |
|-|-|
| `granted` | The guest now has this role |
| `already_held` | They already had this role, or a higher one |
| `outranked` | Another offer gave them a higher role in the team |
| `sender_left`, `sender_not_lead` | It lapsed, since its sender could no longer make it |
| `needs_own_code` | This code didn't open it. It's still open, and its sender's code still works |

**A demoted member keeps their open offers,** and can regain a role by accepting one. So an admin
should withdraw those too.

**Removing a sender frees no place, turn or quota.** Their offers would lapse, but stay open until
they're withdrawn, answered or expired.

## Declining
`POST /decline` ends the code, and the offers that its sender made to that person, whether they stand
or would lapse. It returns `workspace_id` and `offers`, which has the `sender`, `team` and `role` of
each offer that ended, in order of team name. A queued guest needn't wait for a place to decline.

A guest who has no offer left leaves the counts and the list of invitations at once. Their place goes
to the front of the queue, and that guest's period begins. If they were queued, those behind them move
up. They don't go on the expired list, and can be invited again, as a newcomer with a new code.

**Other senders' offers stay,** even if the code is an admin's, and with them the guest's place or
turn and their deadline. That holds even for an offer that would lapse. So to leave, a guest declines
with each sender's code. A member who declines further offers keeps their place and roles.

A code that's wrong, replaced, used, withdrawn, declined or meant for someone else gets 404. An
expired one gets 410 `expired`, just when accepting would. A refusal changes nothing.

## Deadlines
A workspace begins with no limit. Once an admin sets a period, a guest's deadline is the moment that
they get their place, rounded up to a second, plus the period. Paste entries and the list of
invitations show it as `expires_at`, like `2027-01-06T10:00:00Z`. Further offers and new codes don't
move it. Queued guests and members have none, and a member's open offers never expire.

**A queued guest isn't told when their period starts.** It starts when a place comes free, and can
run out before they know of it. So senders should watch the list of invitations and tell them, and
admins should choose a period that leaves time for that.

**A period runs on while the service is stopped, is full or can't save,** though a guest may then be
unable to sign up or accept. `GET /healthz` doesn't report failed saves.

| Changing the period | Does this to pending guests |
|-|-|
| From 0 | Gives each the whole period from now |
| From one period to another | Nothing |
| To 0 | Removes the deadlines that haven't passed |

**From `expires_at` on, the whole invitation is over,** whoever sent its offers. Within 10 seconds, or
within 10 of the service's start, the guest leaves the counts and the list of invitations, and their
place goes to the front of the queue. They go on the expired list, which keeps a workspace's 10,000
latest. From the deadline, and while they're on it, their codes get 410 `expired` from their own
account. A paste takes them off it, as a newcomer at the back of the queue, with only the new offers
and a new code.

On a 4-core machine, 10,000 guests who expire together took 2 seconds with 20 offers each, and 6
with the largest invitations. Several such workspaces at the same moment could take over 10 seconds
to hand their places on, though the codes still stop working on time.

**A renewal** gives a pending guest the whole period from now, unless their deadline is already later,
and returns `email` and `expires_at`. It gets 404 unless the person has an open invitation and the
caller may renew it, then 409 `no_deadline` if they have none, and then 409 `others_waiting` if
anyone is queued and the caller isn't an admin.

## What is proved, and what is only tested
SPEC.md makes four promises.

- **Members and pending guests never outnumber the places.** It's proved that no route, and no expiry,
  takes a workspace over its places.
- **One person takes only one place.** An address has one row in a workspace, so it can't hold two.
  That its different spellings become one address is only tested.
- **An offer is honored only if its sender could still make it,** and **accepting never lowers a
  role.** Both are proved of the function that accepts. For anyone but an admin, who may set roles
  anyway, they're also proved of every route.

The proofs trust the store and its indexes, the machine's clock, and the library that says who is
signed in. `stet prove` checks them, and `stet test --scripts` runs the tests.

### Proved for every route, and for expiry
These are in src/rules.stet. They say whose account can make a change, so they don't prove that
accepting or declining needs a code.

- **Access.** Only an admin changes a workspace's places, period or teams, a member's name, or someone
  else's membership. Only its members and guests change anything else in it. Expiry has no caller, and
  only removes overdue guests, gives places and deadlines to the queue, and edits the expired list.
- **The queue.** No change leaves a guest pending or queued without an open offer, though it may be one
  that would lapse. While a guest waits, nobody who was behind them or came in a later paste gets ahead
  of them. Nobody who has a place is sent back.
- **Offers.** A new offer is in the name of whoever is signed in, who is an admin or that team's lead.
  Only expiry, its sender, an admin or its guest can end it. The guest can do so only if it has lapsed,
  if they then have at least its role, by leaving as a member, or by declining. That ends all of one
  sender's offers and nobody else's, and changes no role.
- **Codes.** Only its sender issues or replaces a code, and they have one for a person just as long as
  they have an offer open to them.
- **Deadlines.** A new deadline is at least a whole period away. It's never brought forward, though an
  admin can remove it and then set a shorter period. While anyone is queued, only an admin puts it off
  or removes it. Once it has come, the only change to that guest is their removal.

### Proved of single functions
That the routes call these functions with the right values is only tested. That includes
`POST /accept` checking its code.

- **Checking a code** passes only if its hash is stored for the account's own address. Declining can
  only be called after that check.
- **Accepting** gives no role that the code's sender couldn't offer. If one of that sender's offers
  stands, the guest gets at least the role of each offer that stands in the sender's teams. Those
  offers, the lapsed ones and the code end, and every other offer stays with its code. The guest has
  each role that's reported as `granted`. A guest who is still pending keeps their deadline, and a
  member has none.
- **Declining** ends just that sender's offers and code, and changes neither a role nor the expired
  list. A guest keeps their place or turn and their deadline while another offer stays, and is gone
  if none does.
- **Withdrawing** ends a sender's own offers to that person, or all of them for an admin.
- **Filling places** gives them to the front of the queue, and leaves none free while someone waits.
  Whoever gets a place that way or by a paste gets a deadline just if there's a period, and no other
  deadline moves.
- **Showing a workspace or its three lists** gives someone who isn't a member the same answer whatever
  it holds, and whether or not it exists (src/privacy.stet). That says nothing of timing.

### Checked after every change
A change isn't saved if it would leave someone waiting while a place is free, give two guests the same
turn, leave a workspace without an admin, or give an account more than 20 workspaces. Nor is one saved
that gives a deadline to anyone but a pending guest, or puts anyone but an overdue guest on the expired
list. Nobody leaves that list unless they're invited again or it's full.

### Only tested
Everything else is only tested, including that valid requests succeed and get the right replies.
Random histories are compared with a plain model (src/model.tests), other tests have crashes and
simultaneous requests, and test/run.stet runs the built server at its largest sizes.

- **Pasting.** Reading a list is only tested, and so is queueing its guests in its order. So is that an
  invited address, or a junk one that's already stored, can sign up, accept, and be withdrawn or removed.
- **Secrets.** Passwords, logging out and `FOUNDER_KEY` are only tested. So is that a wrong code has
  another hash, and that codes and the key aren't stored, logged or shown to others. Codes are as hard
  to guess as the library's random bytes.
- **Privacy.** `GET /workspaces` and the refusals of writes are only tested for leaks. So is that among
  members, only admins and leads see the invitations and the expired list.
- **Offers.** It's only tested that a new offer or code ends the one that it replaces, and that the
  outcomes other than `granted` are right.
- **Deadlines.** It's only tested that a deadline is no later than it should be, that a change of the
  period reaches every pending guest, and who may renew while nobody is queued. So is that expiry happens
  within 10 seconds, that the expired list keeps the latest 10,000, and which codes get 410.
