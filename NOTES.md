# Notes

## Rules that must always hold
1. An item clears exactly once, and its grade and total never change afterward.
2. An item gets the full grade only if every addendum that it expected was either held when it was submitted, or came or was moved to it while its submitter was still waiting. If they all were, it gets it. One that was set aside or refused doesn't count.
3. A total is the base amount plus the applied addenda, to the cent. An addendum that would overflow it is refused, or set aside if it was held.
4. A sequence number counts once for an item, however often it's sent.
5. An addendum that comes, or is moved, after its item has cleared is listed as late.
6. Whatever the server has told a client is still true after a crash or a power cut.
7. A clerk who is still connected is told promptly, and once, that the item has cleared, whatever it sent afterward. A `SUBMIT` has one reply, so a clerk who got `ERR unsure` has to ask with `STATUS`.
8. However many clerks try to wait, their waits alone never keep a feed or an operator from connecting.
9. A submission that's turned away has changed nothing, and no clerk who is already waiting pays for it. Within README.md's limits, a clerk who has been let in to wait is never downgraded, cut off or denied its addenda because of clerks who came later.
10. An addendum that got `HELD` is never lost or counted twice. At every moment, and after any crash, it's in exactly one place: still held, in its item's total, or on the late list. A move changes which item is its own. If that item is still to clear and already has its number and amount, the two are one addendum.
11. However an `ADD` or a `MOVE` races a `SUBMIT` or a `DISCARD`, nothing stays held under a name that has been submitted.
12. A move happens whole or not at all, even across a crash, and no `STATUS` shows half of one.

## Other rules that a user would notice
- A wait is counted from when the server reads the `SUBMIT`, on a clock that a change of the date doesn't move. An addendum whose turn comes at the deadline or after it is late.
- An addendum counts from its turn, and not from when it arrives. A feed's addenda are saved one at a time, at some 1,000 to 10,000 a second by the disk, so one that arrived in time behind thousands of others can be late. A busy feed should use several connections.
- A hang-up counts from when it reaches the server. Closing just the sending side is a hang-up too, though that submitter is still told how its item cleared.
- A hang-up travels behind the requests that were sent ahead of it. The server reads 64 KB of those at once, and 4 MB once a wait has lasted 50 ms, unless memory is short. Behind more than that, a hang-up may go unseen, and the item can still get the full grade.
- In those first 50 ms, a hang-up behind more than 64 KB goes unseen too. So if a clerk sends 20,000 submissions and hangs up, and the feed answers each sooner than that, most get the full grade.
- The requests that reached the server before their sender hung up are all carried out. Each such submission that expects addenda clears downgraded, and can't be sent again.
- A restart counts as a disconnect, so every waiting item clears downgraded, with the addenda that it had.
- A connection's requests are carried out one at a time, so those behind a `SUBMIT` wait for it. Its reply doesn't wait for them, even if it's an error, but other replies may be held back and sent together. To wait for several items at once, use a connection for each.
- A clerk is let in for one wait at a time. So once it has been told of one clearing, its next `SUBMIT` gets `ERR server_full` if a later clerk has just taken the last place, or `ERR unavailable` if memory is short. Nothing is recorded for that submission.
- A waiting clerk's place is free as soon as the wait ends, for any reason, even if the clearing isn't yet on disk. A submission that's refused keeps none.
- When no place is free, or there's no memory for a new clerk, a `SUBMIT` that would have to wait gets `ERR server_full` even if its name is in use. A clerk whose hang-up has already reached the server needs no place, so its items clear downgraded.
- A clerk who is turned away holds a connection for as long as it's still sending, up to 8 seconds. So a rush of clerks with large batches can fill the rest for a moment, and a feed that gets `ERR server_full` should try again.
- A clerk is turned away without waiting for the disk, unless its item's numbers all seemed to be held: one would overflow, was just being discarded or moved away, or was part of a request that got `ERR unsure`. They all seem held while a `MOVE` to that name is under way, and until the next restart if one got `ERR unsure`. That clerk holds its connection for one write, as does one whose item clears at once.
- Once the server is stopping, a submission that would have to wait gets `ERR unavailable`, even if it was sent earlier.
- When short memory interrupts a wait with over 64 KB of requests behind it, those requests aren't carried out. Until then, such batches count as memory in use, so they can keep new clerks out.
- An item that expects no addenda clears at once, at full grade.
- An item's name can never be used again, and names that differ in case are different items.
- An addendum that comes before its item is held until the item is submitted, or the name is discarded or moved to an item that has been. Its number must be 1 to 10,000, and at most 50,000 are held in all. When that many are, a repeat still gets `HELD`, and a bad number or a conflict still gets its own error.
- An accepted submission takes all that's held under its name, in the order that it first arrived, and sets aside any that it doesn't expect or that would overflow its total. If it then has every addendum, it hasn't had to wait: it needs no place, and is carried out even while the server is stopping.
- Held addenda are in the order that the server took them in, even if the date was set back meanwhile. A move doesn't change that order, so a submission takes a name's own addenda and those that were moved to it by when each first arrived.
- A `MOVE` to an item that has cleared, or whose wait is over, succeeds and lists every addendum as late, with the time of the move. So are those that are left once a move has given an item its last addendum, whatever their numbers. A move can't be undone once an item has taken it.
- A copy that a `MOVE` merges with one that `to` already holds is listed nowhere, even if it's the older.
- A `MOVE` is judged by its words first, then by `from`, and then by `to`. So a bad name gets `ERR bad_item` even if it's given twice, and a good one given twice gets `ERR bad_arguments` even if it has been submitted.
- A `LIST HELD` that's being sent during a move shows each addendum that stays held once, but may show some under the old name and the rest under the new.
- A waiting item takes the sequence numbers 1 to `expected`, in any order, and refuses any other, so a stray addendum can't stand in for a missing one.
- A total may be negative.
- Overflow is judged as each addendum arrives. A refused one doesn't count as received, so its number can be sent again.
- After an item clears, every well-formed addendum for it is logged as late, even a repeat of one that was applied, or one whose number it never expected.
- If a wait ends while the disk is failing, the submitter gets `ERR unsure`. `STATUS` says `WAITING` until the disk recovers, and the item then clears downgraded. No addendum is applied meanwhile.
- If an item's last addendum gets `ERR unsure` but was saved, the submitter hears of the full grade within five seconds of when `STATUS` would first say so. The feed needn't send it again, and nothing is logged as late unless it does. If it wasn't saved, or wasn't the last, the wait goes on.
- A client that closes without reading its replies can lose the end of a large batch, since its own system then stops sending. To be sure of a request, read its reply.
- A client that reads none of its replies for a minute, while the server has more to send, is cut off. Its remaining requests aren't carried out.
- A list that's cut short has no `END` line. A list includes the rows that are added while it's being sent, so it may not end while hundreds of connections are adding them without a pause.
- There's no limit for each address, so one address's idle connections can fill all that waiting clerks leave.
- A connection that's silent for an hour is closed, unless it's waiting for an item. None is closed to make room for another, even if it has never sent anything.
- A line has 30 seconds to arrive in full, or its connection is closed. A line that's cut short isn't carried out.
- No item or late arrival is ever removed, and all records are also kept in memory. When that's short, waits still end and `DISCARD` still works. A waiting item whose addenda come on several connections at once may get a few more than its 100.
- There's no sign-in, so anyone who can reach the port may submit, post, list, move and discard.
