# Workspace Invitations

An HTTP service with which team leads invite people into a workspace that has a limited number of
places. A lead pastes an untidy list, chooses teams and roles, and gets codes to hand out. The service
spots duplicates, combines the offers to one person, holds a place for each guest and queues the
overflow. When a guest accepts, it checks each sender's authority again, and reports on every offer.
A guest can decline, and a workspace can give its guests a deadline, so that silent ones hand their
places on.

It sends no mail, so it doesn't confirm addresses, and someone else can sign up first with a guest's
address. They get nothing without a code, but a lead can get one by inviting that address, and can
then join under it in the teams that they lead. Either way, the real guest needs an invitation to
another address. Whoever signs up with a guest's address, joins and leaves also ends every team's
offers to it.

A few rare spellings of an address count as different people, and each takes a place: `ß` and `ss`,
Turkish `ı` and `I` or `İ` and `i`, the two cases of some Greek letters with an iota below, the two
widths of katakana, and a domain and its `xn--` form. NOTES.md has the finer rules.

## Running it

    stet build
    tmp/main

It listens on `HOST`:`PORT` (127.0.0.1:8080), and keeps its data in the folder `DATA` (data). In
another shell, with curl and jq:

    api=127.0.0.1:8080
    join() { curl -s $api/join --json "{\"email\":\"$1\",\"password\":\"a long password\"}" | jq -r .token; }
    ann="Authorization: Bearer $(join ann@example.com)"
    acme=$api/workspaces/$(curl -s $api/workspaces -H "$ann" --json '{"name":"Acme","places":2}' | jq -r .id)
    curl -s $acme/teams -H "$ann" --json '{"name":"design"}'

    # Bo gets the last place, his second entry is a duplicate, and Cy is queued.
    pasted=$(curl -s $acme/invitations -H "$ann" --json '{
      "list": "Bo Kim <bo@example.com>; BO@example.com\ncy@example.com (Cy)",
      "roles": {"design": "editor"}}')
    echo "$pasted" | jq .

    bo="Authorization: Bearer $(join bo@example.com)"
    curl -s $api/accept -H "$bo" --json "$(echo "$pasted" | jq '{code: .entries[0].code}')"

**Set `FOUNDER_KEY` whenever strangers can reach the service.** Without it, anyone can sign up,
create workspaces and paste until the server is full, and then everybody's pastes get 507. With it,
`POST /workspaces` needs exactly that text as `founder_key`, or gets 403 `needs_founder_key`. The
service refuses to start if it's set but empty. Choose a long random key, since guesses aren't
limited.

The key doesn't stop strangers from signing up, and takes away no workspace that already exists. So
whoever has the key, or is an admin or a lead of any workspace, can still use up room with pastes.

## Routes
A role in a team is `viewer`, `editor` or `lead`, from lowest to highest. A lead may offer any role
in their own team, even `lead`, and an admin in any team. `roles` is an object such as
`{"design": "editor"}`.

| Route | Body | Who may, and what it does |
|-|-|-|
| `POST /join`, `POST /login` | `email`, `password` | Anyone. Returns a bearer `token`, which `POST /logout` ends |
| `POST /workspaces` | `name`, `places`, perhaps `founder_key` | Any account, with the key if one is set. It becomes the admin, and takes a place |
| `GET /workspaces` | | Any account. Lists those that it's a member of |
| `GET /workspaces/ID` | | Members. Has the teams and `deadline_seconds`, and counts `members`, `pending` and `queued` |
| `PUT /workspaces/ID/places` | `places` | Admins |
| `PUT /workspaces/ID/deadline` | `seconds` | Admins. Sets the period that a guest has to accept: 1 to 31,536,000, or 0 for no limit |
| `POST /workspaces/ID/teams` | `name` | Admins |
| `GET /workspaces/ID/members` | | Members |
| `PUT /workspaces/ID/members/EMAIL` | `is_admin`, `roles`, perhaps `name` | Admins. Replaces each that's sent. A name has up to 200 characters, and `""` clears it |
| `DELETE /workspaces/ID/members/EMAIL` | | Admins, and a member who is leaving |
| `POST /workspaces/ID/invitations` | `list`, `roles`, perhaps `new_codes` | Admins, and leads of all those teams |
| `GET /workspaces/ID/invitations` | | Admins and leads. Says which offers `would_lapse` |
| `DELETE /workspaces/ID/invitations/EMAIL` | | A sender withdraws their offers, and an admin all of them |
| `POST /workspaces/ID/renewals` | `email` | Admins, and a sender whose offer still stands. Puts off a guest's deadline |
| `GET /workspaces/ID/expired` | | Admins and leads. Has `email`, `name`, `expired_at` and `offers` |
| `POST /accept` | `code` | The account with the invited address |
| `POST /decline` | `code` | The account with the invited address. Ends the offers that the code's sender made to it |

A list takes `?limit=` (up to 200) and `?from=`, and returns `items` and the `next` value of `from`.
A refusal is `{"error": CODE, "message": …}`. `GET /healthz` says whether the service is up.

**Each entry of a paste** has a `result`:

| Result | Meaning |
|-|-|
| `invited`, `combined` | The offers began an invitation, or joined an open one. `status` is `pending`, `queued` (with a `queue_position`) or `member` |
| `duplicate` | The address was already on `first_line` of this list |
| `no_address`, `bad_address`, `name_too_long` | The entry couldn't be read |
| `queue_full`, `too_many_offers` | A quota was reached, and this person got no offers |

A sender gets one `code` for each person, and is shown it once. It goes on working as they add
offers. To replace lost codes, paste those people again with `"new_codes": true`. That also ends the
sender's codes for them that were already handed out.

**A code opens** the offers that its sender could make at that moment, whoever sent them: all of them
for an admin, and for a lead those in the teams that they lead. It opens none unless one of its
sender's own offers stands. So a guest may need a code from each team. The first that opens anything
makes them a member, and the others take no further place and never wait.

**Each offer in an acceptance** has an `outcome`:

| Outcome | Meaning |
|-|-|
| `granted` | The guest now has this role |
| `already_held` | They already had this role, or a higher one |
| `outranked` | Another offer gave them a higher role in the team |
| `sender_left`, `sender_not_lead` | It lapsed, since its sender could no longer make it |
| `needs_own_code` | This code didn't open it. It's still open, and its sender's code still works |

**A demoted member keeps their open offers,** and can regain a role by accepting one. So an admin
should withdraw those too.

**Removing a sender frees no place, turn or quota.** Their offers would lapse, but stay open until
they're withdrawn, answered or expired.

## Pasting
The surest way to write a list is `"Name" <address>`, with a line, comma or semicolon for each person.

- A lone address in angle brackets is invited whole or not at all, so `<gil. roy@x.com>` is a
  `bad_address`.
- Everyone written as `Name <…>`, and divided by commas or semicolons, gets an entry of their own. It's
  `no_address` if the brackets have no @.
- A name written as `"Name" <address>` never goes to anyone else.
- A link with an @ is a `bad_address`. So is an address that touches U+FFFD or directly follows a
  reference such as `&#39;`, and one like `gil..roy@x.com`, `gil.@x.com` or `react@18.2.0`.

**Some of the reading is guesswork,** so check each entry's `email` before you hand out its code:
- Without brackets, `gil. roy@x.com` invites `roy@x.com`.
- Someone with neither an @ nor brackets can become part of a neighbor's name, and loose words between
  addresses can go to the wrong one.
- What follows a comma or semicolon in a link is read as another column.
- Anything else with an address's shape is invited, such as `gil@x.comです`.
- Two stray quotes can pass for a quoted name, and hide someone whose address has no @. So
  `'t Hooft <hooft.x.com>, James' <james@x.com>` is one person.

## Declining
`POST /decline` ends the code, and the offers that its sender made to that person, whether they stand
or would lapse. It returns `workspace_id` and `offers`, which has the `sender`, `team` and `role` of
each offer that ended, in order of team name. A queued guest needn't wait for a place to decline.

A guest who has no offer left leaves the counts and the list of invitations at once. Their place goes
to the front of the queue, and that guest's period begins. If they were queued, those behind them move
up. They don't go on the expired list, and can be invited again, as a newcomer with a new code.

**Other senders' offers stay,** even if the code is an admin's, and with them the guest's place or
turn and their deadline. That holds even for an offer that would lapse. So to leave, a guest declines
with each sender's code. A member who declines further offers keeps their place and roles.

A code that's wrong, replaced, used, withdrawn, declined or meant for someone else gets 404. An
expired one gets 410 `expired`, just when accepting would. A refusal changes nothing.

## Deadlines
A workspace begins with no limit. Once an admin sets a period, a guest's deadline is the moment that
they get their place, rounded up to a second, plus the period. Paste entries and the list of
invitations show it as `expires_at`, like `2027-01-06T10:00:00Z`. Further offers and new codes don't
move it. Queued guests and members have none, and a member's open offers never expire.

**A queued guest isn't told when their period starts.** It starts when a place comes free, and can
run out before they know of it. So senders should watch the list of invitations and tell them, and
admins should choose a period that leaves time for that.

**A period runs on while the service is full or can't save,** though a guest may then be unable to sign
up or accept. `GET /healthz` doesn't report failed saves.

| Changing the period | Does this to pending guests |
|-|-|
| From 0 | Gives each the whole period from now |
| From one period to another | Nothing |
| To 0 | Removes the deadlines that haven't passed |

**From `expires_at` on, the whole invitation is over,** whoever sent its offers. Within 10 seconds, or
within 10 of the service's start, the guest leaves the counts and the list of invitations, and their
place goes to the front of the queue. They go on the expired list, which keeps a workspace's 10,000
latest. From the deadline, and while they're on it, their codes get 410 `expired` from their own
account. A paste takes them off it, as a newcomer at the back of the queue, with only the new offers
and a new code.

On a 4-core machine, 10,000 guests who expire together took 2 seconds with 20 offers each, and 6
with the largest invitations. Several such workspaces at the same moment could take over 10 seconds
to hand their places on, though the codes still stop working on time.

**A renewal** gives a pending guest the whole period from now, unless their deadline is already later,
and returns `email` and `expires_at`. It gets 404 unless the person has an open invitation and the
caller may renew it, then 409 `no_deadline` if they have none, and then 409 `others_waiting` if
anyone is queued and the caller isn't an admin.

## How the rules are checked
The proofs trust the store and its indexes, the machine's clock, and the library that says who is
signed in.

**Proved for every route, and for expiry** (src/rules.stet):
- No change takes a workspace's members and pending guests over its places. Exactly those people are
  counted.
- No change leaves a guest pending or queued without an open offer. That offer may be one that would
  lapse.
- While a guest waits, nobody who was behind them, or who came in a later paste, gets a place or
  moves ahead of them. Nobody who has a place is sent back to the queue.
- A new offer is in the name of whoever is signed in, and they're an admin or that team's lead.
- Only expiry, an offer's sender, an admin or its guest can end the offer. The guest can do so only
  if it has lapsed, if they then have at least its role, by leaving as a member, or by declining.
  Declining ends all of one sender's offers to them, ends nobody else's, and changes no role.
- Once a pending guest's deadline has come, the only change to them is their removal. So that
  invitation gives no role, and gets no more time or offers.
- A guest's deadline is at least a whole period away when they're given it. It's never brought
  forward, though an admin can remove it and then set a shorter period.
- While anyone is queued, only an admin puts off or removes a pending guest's deadline.
- Only its sender can issue or replace a code. A sender has a code for a person just as long as they
  have an offer open to them.
- Only an admin changes someone else's membership or roles. Anyone else can only leave, or take up an
  offer whose sender is still an admin or that team's lead, which lowers none of their roles.
- Only an admin changes a member's name.
- Only an admin changes a workspace's places, period or teams, and only its members and guests
  change anything else in it. The exception is expiry, which has no caller. It only removes overdue
  guests, gives places and deadlines to the queue, and edits the expired list.

Those rules say whose account can make a change, and not whether it has to show a code. So they
don't prove that accepting or declining needs one.

**Proved of single functions.** That the routes call them with the right values is only tested. That
includes `POST /accept` checking its code.
- Accepting, for admins too:
  - No role goes down. None is gained without an offer that stands, or in a team where the code's
    sender couldn't offer it.
  - If that sender has an offer that stands, the guest gets at least the role of every offer that
    stands in the sender's teams, and those offers end.
  - Lapsed offers end too, and so does the code. Every other offer stays, with its sender's code.
  - A guest who is still pending keeps their deadline, and a member has none.
  - The guest has each role that's reported as `granted`. The other outcomes are only tested.
- Declining:
  - It can only be called for an account and a code that have passed "Checking a code" below.
  - The sender's code and their offers to that person are removed, so no code can open those offers.
  - Every other offer stays, with its code. While one does, the guest keeps their place or turn, and
    their deadline. A guest who has none left is gone.
  - No role changes, and nor does the expired list.
- Withdrawing: a sender's own offers to that person end, and an admin ends all of them.
- Checking a code: it passes only if its hash is stored for the account's own address. That a wrong
  code has another hash is only tested, and codes are as hard to guess as the library's random bytes.
- Filling free places: they go to the front of the queue, and none stays free while someone waits.
- Filling places and pasting: whoever gets a place gets a deadline just if there's a period, and no
  other deadline moves.
- Showing a workspace, its members, its invitations or its expired list: someone who isn't a member
  gets the same answer whatever it holds, and whether or not it exists (src/privacy.stet). That says
  nothing of timing. `GET /workspaces`, and the refusals of writes, are only tested for leaks.

**Checked after every change,** which isn't saved if it fails: nobody waits while a place is free, no
two guests get the same turn, a workspace has an admin, and an account creates at most 20 workspaces.
Only a pending guest has a deadline. Only an overdue guest joins the expired list, and nobody leaves
it unless they're invited again or it's full.

**Only tested:**
- Reading pasted lists, and that one paste's guests are queued in its order. Every punctuation mark
  and symbol in Unicode is tried around an address, every punctuation mark inside a bracketed one, and
  every control character in a name. Lists are drawn from mixes of styles, slips and links, and each
  person's entry and name are compared with what was meant.
- That an address which a paste now refuses as junk, but which is already stored, can still log in,
  accept, decline, and be withdrawn or removed.
- That an address's spellings become one address, which as a row's key can't hold two places. Every
  pair of cases, letter that has parts, and invisible character is tried. The rare spellings that
  stay apart are listed above.
- That an invited address can sign up, accept, and be named in a path to withdraw or remove it. Each
  ASCII sign is tried inside one, and short mixes of slashes, dots and escapes.
- That a wrong password is refused, that logging out ends a token, and that nobody else sees a
  sender's code.
- That among members, only admins and leads see the invitations and the expired list.
- That a new offer or code ends the one that it replaces. The proofs say who may replace these, and
  not that they do end.
- That only `FOUNDER_KEY`'s exact text creates a workspace, and that it isn't stored, logged or
  shown.
- That a deadline is no later than it should be, that changing the period reaches every pending
  guest, and who may renew while nobody is queued.
- That expiry does happen within 10 seconds, that the expired list keeps the latest 10,000, and which
  codes get 410.
- That a code that's sent to decline isn't stored, logged or shown.
- That crashes and simultaneous requests lose nothing.
- That valid requests succeed, with the right replies. Over random histories, each paste's entries,
  the report of each acceptance and decline, and the lists of members, invitations and expired guests
  are compared whole with a plain model. test/run.stet runs the built server at its largest sizes.
