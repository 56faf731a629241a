# Reviews

## 2027-01-06, at d8ceb07
I found two bugs, both in reading a pasted list. All that follows was seen on the built server.

### Bugs
Each input is the `list` of an admin's paste, into a new workspace with 3 places.

**1. Part of a link is invited, and takes a place, if the link has a second colon before its @.**

    Gil <gil@x.com> https://hr.example.com:8443/people?email=gil@x.com
    Hal <hal@x.com>

- Right: the link is a `bad_address`, and Gil and Hal are pending. NOTES.md says "A pasted link with
  an @ is a `bad_address`", and that's the answer without `:8443`.
- Seen: three entries are `invited`. `8443/people?email=gil@x.com` holds the last place, and Hal is
  queued.

| Other links | What was invited |
|-|-|
| `https://docs.example.com/:x:/g/abc?email=gil@x.com` | `/g/abc?email=gil@x.com` |
| `https://teams.example.com/l/channel/19:abc123@thread.tacv2` | `abc123@thread.tacv2` |
| `ftp://deploy:Hunter2@files.example.com` | `hunter2@files.example.com`, which puts the password on the list of invitations |
| `https://x.com/chat?users=gil@x.com,hal@x.com`, with a comma instead | `hal@x.com` |

**2. People get each other's names, on a line that has several of them and no commas.**

    gil@x.com "Hal Ito" <hal@x.com> "Ida Wu" <ida@x.com>

- Right: Gil has no name, Hal is "Hal Ito" and Ida is "Ida Wu". NOTES.md allows a line that's split
  between addresses, and `"Name" <address>` leaves no doubt whose name it is.
- Seen: Gil is "Hal Ito", Hal is "Ida Wu" and Ida has no name, and all three are `invited`. It's the
  same without the quotes. The admin's later paste of `Gil Roy <gil@x.com>` doesn't correct it, so Gil
  joins the list of members as "Hal Ito".

Names also move the other way. `New hires: gil@x.com (Gil Roy) hal@x.com (Hal Ito) ida@x.com (Ida Wu)`
names Gil "New hires", Hal "Gil Roy" and Ida "Hal Ito Ida Wu". Without `New hires:`, all three are
right.

### For the owner to decide
These follow from what README.md or NOTES.md allows, but could hurt a user.

1. **Should a guest who declines keep a place for an offer that would lapse?** Dee and Fay invite Gil,
   Fay is removed, and Gil declines with Dee's code. He gets 200, with no word of Fay's offer, and
   stays pending while Ida waits. With no period, that lasts until he uses Fay's code, which he may
   never have been given, or an admin withdraws him. This is the open question in NOTES.md.
2. **Should a lead be able to end another team's invitation?** Fay offers finance to vic@x.com, who has
   no account yet. Dee, who leads only design, invites that address, signs up with it, accepts with
   her own code and leaves. Fay's offer and Vic's place are gone, though Dee never had Fay's code.
3. **Should an offer that's older than a demotion undo it?** Dee makes a second account of hers a
   design lead, and has it offer her design lead. The admin takes away Dee's roles. She accepts, and
   leads design again. An unused offer from the admin does the same.
4. **Should words in a script without spaces join an address?** `gil@x.comです` and `张三gil@x.com` are
   invited whole. Beside `gil@x.com`, each takes a second place, and the next guest is queued. They
   have an address's shape, but README.md's rare spellings don't mention them.
5. **Should a guest's period run while the server is too full for them to sign up?** With
   `STET_MEMORY=200M`, one account filled it in about 90 pastes. README.md warns that pastes then get
   507, but `POST /join` also got 503 at each of 8 tries in 21 seconds. Logging in, accepting,
   declining and expiry all went on.
6. **Should guesses at `FOUNDER_KEY` be limited?** One account made 3,000 in under 2 seconds.

### Tried, with no fault found
- Strangers and pending guests on a workspace's routes, other people's codes, odd and huge codes, and
  another workspace's page cursor.
- Repeats of declining, accepting and pasting, with and without an `idempotency-key`.
- 150 races of accepting, declining and withdrawing. Each had one winner, and the right counts.
- Four callers who pasted the same 1,000 people for 15 seconds, under a period of 1 second.
- A kill after a decline, and across a deadline. A data folder behind a link worked. A second server
  on the same data, and a data file cut in half, were both refused at the start.
- About 90 untidy lists, ten pastes of up to a megabyte (each under 0.3 seconds), and signing up with
  the rare spellings.
- The longest addresses, with 50 offers from 50 senders each. A queue of 2,000 got places in 0.8
  seconds, a decline in a full workspace took under 0.01, and 9,949 guests expired in 5.9.
- Twelve full workspaces that expired together, with 20 offers a guest. They took about 9.5 seconds,
  which is close to the 10 that README.md warns of.

## 2027-01-06, second review, at a69bf53
I looked where the review above didn't, and found two more bugs in reading a pasted list. Both need a
mistyped address. All that follows was seen on the built server.

### Bugs
Each input is the `list` of an admin's paste, into a new workspace with 3 places.

**1. A mistyped address is cut short, and its offers go to someone else.**

    Gil Roy <gil. roy@x.com>
    Roy Lee <roy@x.com>

- Right: the first entry is a `bad_address`, and Roy Lee is `invited`. The brackets show where the
  address begins, and `gil. roy@x.com` isn't one. NOTES.md makes a line's other words the name, but
  `gil.` is part of the address.
- Seen: the first entry invites `roy@x.com` as "Gil Roy gil.", and Roy Lee is its `duplicate`.

The first line does the same by itself, and its code gets 404 from `gil.roy@x.com`. It can also give
the wrong person a role. With 5 places, the admin pasted that line as design lead, and a design lead
pasted Roy Lee as design viewer. Roy accepted with his own code, and became design lead.

| Other lines | What was invited |
|-|-|
| `Gil Roy <gil,roy@x.com>`, `Gil Roy <gil roy@x.com>` | `roy@x.com` |
| `Gil <gil@x.co m>` | `gil@x.co` |
| `pat.o&#39;neil@x.com`, from a page's source | `neil@x.com` |

**2. Someone whose address has no @ gets no entry, and becomes part of a neighbor's name.**

    Gil Roy <gil@x.com>; Hal Ito <hal@x.com>, Ida Wu <ida.x.com>

- Right: Gil and Hal are `invited`, and Ida is a `no_address`. NOTES.md says that a line with several
  addresses "is split at semicolons, then at commas", and that's the answer with a comma for the `;`.
- Seen: there are two entries, both `invited`, so no result says that Ida was left out. Hal is named
  "Hal Ito Ida Wu ida.x.com".

### For the owner to decide
These follow from what README.md or NOTES.md allows, but could hurt a user.

1. **Should a line with one address always be one person?** `Gil Roy <gil@x.com>; Hal Ito <hal.x.com>`
   gives one entry, `invited`, named "Gil Roy Hal Ito hal.x.com". That's the harm of bug 2, from a
   likelier input. A wrapped line that ends `<gil@x.com>, Hal` also adds "Hal" to Gil's name.
2. **Should everything with an address's shape take a place?** Each of these invites an address that
   is nobody's: `[cid:image001.png@01D9A1B2.C3D4E5F0]` from a mail's signature,
   `www.x.com/people?email=gil@x.com`, `Gil Roy.....gil@x.com`, `gil..roy@x.com` and `react@18.2.0`.
3. **Should a damaged first letter be dropped as a symbol?** If a wrong encoding turns the `é` of
   `émile@x.com` into U+FFFD, `mile@x.com` is invited. Inside an address, it makes a `bad_address`.
4. **Should removing a sender free what their offers hold?** A lead filled 7 places and the whole
   queue, and was removed. The admin's next guest was queued at 2,000, behind offers that would all
   lapse, and each of those guests takes a request to withdraw. A removed sender's 50 offers to one
   person also get everyone else `too_many_offers`, even an admin.
5. **Should a guest's period run while the disk refuses writes?** Gil accepted in time and got 507.
   His deadline passed, and he lost his place as soon as writes worked again. `GET /healthz` still
   said `ok` after 40 seconds of failed writes. I made them fail with a limit on the size of files.
6. **Should getting a lost reply's codes end those already handed out?** Dee gives Gil his code, pastes
   Gil and Hal, and loses the reply. A repeat shows no codes, and calls both `combined`, so it doesn't
   say whose was lost. A repeat with `new_codes` gets Hal's, and the code that Gil holds then gets 404.

### Tried, with no fault found
- Data from the first release (96f3710): its tokens, codes and offers worked, its guests got deadlines,
  and addresses that are now refused could be withdrawn. Going back was refused, and lost nothing.
- Eight sign-ups at once with one address's spellings, 23 tokens for one account, logging out across a
  kill, common passwords, and a wrong password under a login's `idempotency-key`.
- 60 races of two admins who stepped down or demoted each other. Just one succeeded each time.
- A removed admin's repeat under an `idempotency-key`, which got their old reply and changed nothing.
- Paging one row at a time while withdrawing each, and bodies with repeated fields or odd numbers.
- A server paused across a deadline, with a renewal and two copies of one paste waiting for it.
- 281 pastes of 1,000 people while a full workspace kept expiring. The expired list ended at 10,000.
- Leads of 200 teams who gave 2,000 guests 50 offers each. No request took over 0.3 seconds.
- Failed writes, and a data folder replaced while in use. Writes were refused, and no count was off
  after a restart.
- A megabyte of combining accents in an address, which was read in under 0.1 seconds.

I didn't try setting the machine's clock back.
