# Notes

## Open questions about the spec
- **Can an addendum come before its item?** The spec only speaks of late ones. We refuse it with `ERR unknown_item`, keep nothing, and leave the feed to send it again.
- **How are addenda numbered?** We take an item that expects n to expect the numbers 1 to n, in any order. Another number is refused, so that a stray addendum can't stand in for a missing one and earn a full grade.
- **Does a wait outlast a restart?** We count a restart as a disconnect, so every waiting item clears downgraded, with the addenda that it had.
- **Is a repeat that comes after clearing "late"?** We log every arrival after clearing, as the spec says, and mark those that were already applied, so that nobody bills them again by hand.
- **May a total be negative?** Corrections can lower an amount and the spec sets no floor, so we allow it.
- **Who may submit, post and list?** The spec has no sign-in, so anyone who can reach the port may do all three.

## Rules that must always hold
1. An item clears exactly once, and its grade and total never change afterward.
2. An item gets the full grade only if every addendum that it expected came while its submitter was still waiting. If they all did, it gets it.
3. A total is the base amount plus the applied addenda, to the cent. An addendum that would overflow it is refused.
4. A sequence number counts once for an item, however often it's sent.
5. An addendum that comes after its item has cleared is listed as late.
6. Whatever the server has told a client is still true after a crash or a power cut.
