# Notes

## Open questions
- **Who vouches for an address?** SPEC.md has leads hand out codes and calls for no mail, so nothing
  confirms that an account's address is its owner's. Accepting takes both a code and the account
  with the invited address. But until a guest has signed up, a lead who holds a code for them could
  sign up in their name, and collect the other leads' offers too. A stranger could also take the
  address first: that lets nobody in, but the guest then needs an invitation to another address.
  Confirming addresses by mail would close both gaps.
- **Should invitations expire?** SPEC.md gives no deadline, so there is none. A guest who never
  answers holds a place until the invitation is withdrawn, even if all its offers would lapse.
- **May a lead appoint another lead?** Here they may, in their own team.

## Rules that must always hold
1. Our members and our pending guests together never outnumber our places.
2. I take only one place, however many leads invite me and however they spell my address.
3. An offer gives me a role only if its sender could still make it when I accept, and then I get it.
4. Accepting an invitation never lowers a role that I have.
5. I don't wait while a place is free, and nobody who was queued after me gets a place before me.
6. Nobody outside our workspace can see or change it, and it always has an admin.

## Other rules
- A person is an email address. Case, Unicode composition and invisible characters don't count, but
  dots and `+tags` do, since only some mail providers ignore them.
