# Notes

## Rules that must always hold
1. Our members and our pending guests together never outnumber our places.
2. I take only one place, however many leads invite me and however they spell my address, apart
   from the rare spellings that README.md lists.
3. An offer gives me a role only if its sender could still make it when I accept, and then I get it
   if my code opens it.
4. Accepting an invitation never lowers a role that I have.
5. I don't wait while a place is free, and nobody who was queued after me gets a place before me.
6. Nobody outside our workspace can see or change it, and it always has an admin.
7. I keep my place or my turn for just as long as I'm a member or have an open offer. If my
   invitation expires, my place goes on within 10 seconds, or within 10 of the service's start.
8. My offer stays open until I or an admin take it back, or its guest accepts, declines it with
   my code, leaves or reaches their deadline.
9. Only I can replace my code for someone, and it lasts just as long as my offers to them.
10. Only my password logs in to my account, and a token that I've logged out with never works again.
11. No paste invites an address that couldn't sign up, or that an admin couldn't withdraw or remove.
12. A code never gives me a role that its sender couldn't offer me at that moment.
13. An offer that stands, and that my code didn't open, is still there for me to accept with its
    sender's code. If the first code made me a member, it never expires.
14. An offer that's withdrawn, declined or used ends, and so does the code of a sender who has no
    offer left.
15. Only an admin can change the name of someone who is already a member.
16. While `FOUNDER_KEY` is set, nobody creates a workspace without it. The key is never stored,
    logged or shown.
17. Once my deadline has passed, that invitation never gives me a role.
18. Expiry takes only a pending guest's place, and never before they've had their whole period,
    however long they queued or the service was stopped before they got it.
19. While anyone is queued, only an admin can put off a guest's deadline.
20. Nobody can decline for me without both my account and my code.
21. An offer that I've declined never gives me a role.
22. A lone address that I paste in angle brackets is invited whole or not at all.
23. Everyone whom I paste as `Name <…>`, divided by commas or semicolons, gets an entry of their own,
    even if their address has no @, unless two stray quotes make them pass for part of a quoted name.
24. A name that I write as `"Name" <address>` never goes to anyone else.

## Other rules
- A person is an email address. Case, Unicode composition and invisible characters don't count, but
  dots and `+tags` do, since only some mail providers ignore them.
- A password has at least 8 characters, and can't be a common one.
- A token lasts 30 days, and an account has at most 20. Logging out ends one, and leaves the others.
- An account's address can't be changed, and an account can't be deleted.
- Authority counts only at the moment of acceptance. An offer stands if its sender lost the right to
  make it and has since regained it.
- Accepting ends the lapsed offers in every team, even if the code opens nothing. If every offer
  lapses, a guest doesn't join, and their place goes to the queue.
- A queued guest gets their code at once, but it's refused with 409 `queued` until they have a place.
  Nobody is notified when they get one.
- A guest who never answers holds a place or a turn until their invitation expires or is withdrawn,
  even if all its offers would lapse.
- A guest who declines, and still has another sender's offer, keeps their place or turn, their
  deadline and their name, even if that offer would lapse. An admin's code declines only that admin's
  own offers.
- A member can decline further offers, and keeps their place and roles.
- A guest who has gone by declining doesn't keep their old name if they're invited again.
- A period goes on running while the service is stopped, for a guest who already has their place.
- Deadlines go by the machine's clock. Setting it back doesn't revive a guest on the expired list.
- For up to 10 seconds after a deadline, the guest may still be counted and listed. Their invitation
  is over all the same: accepting and declining get 410, withdrawing and renewing get 404, a paste
  makes them a newcomer, and no change of the period saves them.
- The expired list is in the order of addresses, like the others. When it's full, the earliest
  deadline goes, and that person's codes get 404 from then on.
- An expired guest who is invited again doesn't keep their old name. One whose entry gets
  `queue_full` wasn't invited, and stays on the expired list.
- A renewal whose `email` isn't an address gets 404, as a withdrawal does.
- The queue is in the order of pasting, and further offers don't move a guest.
- A sender's new offer replaces their own earlier one in that team, even if it's lower.
- A member can be invited to further teams or higher roles, which takes no place and never waits.
- A member who leaves or is removed loses their own open invitation too.
- An admin can't lower the places below the number that are held. No offer makes someone an admin,
  and the last admin can't leave or step down.
- A paste is refused whole if it names a team that's unknown or that the sender can't invite to.
- Any of Unicode's line breaks ends a pasted line, a bare carriage return too.
- A pasted line with several addresses is split at semicolons, then at commas, then between addresses.
  On a line with one, all the other words are the name, except as the next two lines say.
- Outside a quoted name, a comma or semicolon that follows `>`, perhaps after spaces, ends a person.
- `Name <…>` with no @ is a `no_address` wherever a comma or semicolon divides it from the next
  address, as in `gil@x.com, Hal <hal.x.com>`. A comma or semicolon inside its brackets divides nothing.
  With its name in quotes, it's a person even where nothing divides them.
- Where no comma or semicolon divides two addresses, words in parentheses straight after the first
  belong to it. The other words between them belong to the second if it's in angle brackets, even
  unclosed ones. Otherwise they follow their address if an address comes first, and else precede it.
- A paste only fills an empty name, which may be one that an admin cleared. Any paste can name a
  guest. Only an admin's can name a member, and anyone else's just makes its offers.
- An admin's correction of a member's name is stored just as it's sent, and a null `name` counts as
  left out. A guest's name can't be corrected until they join.
- What's in single or double quotes just before a `<` is a name, even if it has an address in it.
  Without the quotes, `bo@old.com <bo@x.com>` is two people.
- Angle brackets with exactly one @ between them hold one whole address. If anything but spaces,
  `mailto:` and punctuation is around it, it's a `bad_address`. So is one with a further bracket typed
  into it, as in `<gil>roy@x.com>`.
- A pasted address is a `bad_address` if its word has U+FFFD in it, or if it directly follows a numeric
  character reference such as `&#39;` or `&#x27;`.
- Other punctuation and symbols around a pasted address are dropped. Any of `#$%&+/=^_~` can begin
  an address, so it stays at the front unless it also follows the address. An address with a sign
  beyond ASCII inside it, such as a long dash or a curly apostrophe, is a `bad_address`.
- A pasted address with a styled form of an ASCII letter or digit, such as `ﬁ` or a full-width `ｘ`,
  is a `bad_address`. An account can be made with one, but can't be invited.
- A pasted link runs from its `//` to the next space, tab, comma, semicolon, `|`, double quote or angle
  bracket. If it has an @, it's one `bad_address`. So is a word with an @ that begins with `www.` and
  has a `/`, which runs as far as a link does, and a word with `/@` in it. Inside a word, `//` begins a
  link only if a dot follows it before any @, so `a//b@x.com` is an address.
- A pasted address is a `bad_address` if it has two dots in a row, a dot just before its @, or only
  digits, of any script, after its domain's last dot. An account can still be made with one. One that's
  already stored can log in, accept, decline, and be withdrawn or removed, but gets no further offers.
- Control characters are dropped from a pasted name before its length is counted. A tab divides words,
  even in quotes. Names that are already stored stay as they are.
- An address that has `/./` or `/../` in it is a `bad_address`, since no path can name it. To withdraw
  one that's already stored, put a zero-width space (`%E2%80%8B`) before each such run of dots.
- A paste that's repeated under an `idempotency-key` gets 409 `already_done`, since codes aren't
  stored.
- A `founder_key` that isn't text counts as a wrong one. A bad `name` or `places` gets its 400 first.
  A repeat under an `idempotency-key` needs the key too, and then gets the first reply.
- Teams can't be renamed or deleted, and nor can workspaces.
- Quotas: 20 workspaces created by an account; 10,000 places, 2,000 queued guests and 200 teams in a
  workspace; 1 MiB, 1,000 entries and 20 teams in a paste; 50 open offers to a person; 200 characters
  in a person's name, and 100 in a workspace's. A team's name is 1 to 40 of `a-z`, `0-9` and `-`.
