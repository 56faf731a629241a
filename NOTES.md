# Notes

## Rules that must always hold

### Accounts and access
1. Nobody outside our workspace can see or change it, and it always has an admin.
2. Only my password logs in to my account, and a token that I've logged out with never works again.
3. While `FOUNDER_KEY` is set, nobody creates a workspace without it. The key is never stored,
   logged or shown.

### Places and the queue
4. Our members and our pending guests together never outnumber our places.
5. I take only one place, however many leads invite me and however they spell my address, apart
   from the rare spellings that README.md lists.
6. I keep my place or my turn for just as long as I'm a member or have an open offer, even one that
   would lapse.
7. I don't wait while a place is free, and nobody who was queued after me gets a place before me.

### Offers and codes
8. My offer stays open until I or an admin take it back, or its guest uses it, accepts when it would
   lapse, declines it with my code, leaves or reaches their deadline. Then it ends, and gives no role
   from then on. An offer that stands, and that another code didn't open, can still be accepted with
   mine, and never expires once its guest is a member. My code lasts just as long as my offers to that
   person, and only I can replace it.
9. Nobody can decline for me without both my account and my code.

### Members' roles and names
10. An offer gives me a role only if both its sender and my code's sender could make it when I accept.
    If its sender could, and my code opens it, I get that role.
11. Accepting an invitation never lowers a role that I have.
12. Only an admin can change the name of someone who is already a member.

### Deadlines
13. Once my deadline has passed, that invitation never gives me a role, and my place goes on within 10
    seconds, or within 10 of the service's start.
14. Expiry takes only a pending guest's place, and never before they've had their whole period,
    however long they queued or the service was stopped before they got it.
15. While anyone is queued, only an admin can put off a guest's deadline.

### Pasting
16. No paste invites an address that couldn't sign up, or that an admin couldn't withdraw or remove.
17. A lone address that I paste in angle brackets is invited whole or not at all.
18. Everyone whom I paste as `Name <…>`, divided by commas or semicolons, gets an entry of their own,
    even if their address has no @, unless two stray quotes make them pass for part of a quoted name.
19. A name that I write as `"Name" <address>` never goes to anyone else.

## Other rules

### Accounts and workspaces
- A password has at least 8 characters, and can't be a common one.
- A token lasts 30 days, and an account has at most 20. Logging out ends one, and leaves the others.
- An account's address can't be changed, and an account can't be deleted. Teams and workspaces can't be
  renamed or deleted.
- A `founder_key` that isn't text counts as a wrong one. A bad `name` or `places` gets its 400 first.
  A repeat under an `idempotency-key` needs the key too, and then gets the first reply.
- No offer makes someone an admin, and the last admin can't leave or step down.

### Places and the queue
- An admin can't lower the places below the number that are held.
- The queue is in the order of pasting, and further offers don't move a guest.
- A member can be invited to further teams or higher roles, which takes no place and never waits.

### Offers and codes
- A paste is refused whole if it names a team that's unknown or that the sender can't invite to.
- A paste that's repeated under an `idempotency-key` gets 409 `already_done`, since codes aren't
  stored.
- A sender's new offer replaces their own earlier one in that team, even if it's lower.
- An offer stands if its sender lost the right to make it and has since regained it.
- Accepting ends the lapsed offers in every team, even if the code opens nothing. If every offer
  lapses, a guest doesn't join, and their place goes to the queue.
- A member who leaves or is removed loses their own open invitation too.

### Names
- A paste only fills an empty name, which may be one that an admin cleared. Any paste can name a
  guest. Only an admin's can name a member, and anyone else's just makes its offers.
- Control characters are dropped from a pasted name before its length is counted. A tab divides words,
  even in quotes.
- An admin's correction of a member's name is stored just as it's sent, and a null `name` counts as
  left out. A guest's name can't be corrected until they join.
- A guest keeps their name while they have an offer. One who has gone by declining or expiring doesn't
  get it back if they're invited again.

### Deadlines
- Deadlines go by the machine's clock. Setting it back doesn't revive a guest on the expired list.
- While an overdue guest is still counted and listed, withdrawing and renewing get 404, and a paste
  already makes them a newcomer.
- The expired list is in the order of addresses, like the others, and a guest's offers are in the order
  that they were made. When it's full, the earliest deadline goes, and that person's codes get 404.
- An expired guest whose entry gets `queue_full` wasn't invited, and stays on the expired list.
- A renewal whose `email` isn't an address gets 404, as a withdrawal does.

### Dividing a pasted list into people
- Any of Unicode's line breaks ends a line, a bare carriage return too.
- A line with several addresses is split at semicolons, then at commas, then between addresses. On a
  line with one, all the other words are the name, except as the next two rules say.
- Outside a quoted name, a comma or semicolon that follows `>`, perhaps after spaces, ends a person.
- `Name <…>` with no @ is a `no_address` wherever a comma or semicolon divides it from the next
  address, as in `gil@x.com, Hal <hal.x.com>`. A comma or semicolon inside its brackets divides nothing.
  With its name in quotes, it's a person even where nothing divides them.
- Where no comma or semicolon divides two addresses, words in parentheses straight after the first
  belong to it. The other words between them belong to the second if it's in angle brackets, even
  unclosed ones. Otherwise they follow their address if an address comes first, and else precede it.
- What's in single or double quotes just before a `<` is a name, even if it has an address in it.
  Without the quotes, `bo@old.com <bo@x.com>` is two people.

### Judging a pasted address
Punctuation and symbols around an address are dropped. Any of `#$%&+/=^_~` can begin one, so it stays at
the front unless it also follows the address. Each of these is a `bad_address`:
- Angle brackets with exactly one @, if anything but spaces, `mailto:` and punctuation is around the
  address, or a further bracket is typed into it, as in `<gil>roy@x.com>`.
- An address whose word has U+FFFD in it, or that directly follows a numeric character reference such
  as `&#39;` or `&#x27;`.
- An address with a sign beyond ASCII inside it, such as a long dash or a curly apostrophe.
- A link with an @. It runs from its `//` to the next space, tab, comma, semicolon, `|`, double quote or
  angle bracket. A word that begins with `www.` and has a `/` is a link too, and so is one with `/@` in
  it. Inside a word, `//` begins a link only if a dot follows it before any @, so `a//b@x.com` is an
  address.
- An address with a styled form of an ASCII letter or digit, such as `ﬁ` or a full-width `ｘ`. An account
  can be made with one, but can't be invited.
- Junk, which has two dots in a row, a dot just before its @, or only digits, of any script, after its
  domain's last dot. An account can be made with such an address. One that's already stored can log in,
  accept, decline, and be withdrawn or removed, but gets no further offers.
- An address that has `/./` or `/../` in it, since no path can name it. To withdraw one that's already
  stored, put a zero-width space (`%E2%80%8B`) before each such run of dots.
