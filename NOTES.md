# Notes

## Rules that must always hold
1. An item clears exactly once, and its grade and total never change afterward. An addendum that comes, or is moved, after that is listed as late.
2. An item gets the full grade exactly when every addendum that it expected was either held when it was submitted, or came or was moved to it while its clerk was still waiting. One that was set aside or refused doesn't count.
3. A total is the base amount plus the applied addenda, to the cent, and each sequence number counts once. An addendum that would overflow it is refused, or set aside if it was held.
4. Whatever the server has told a client is still true after a crash or a power cut.
5. A clerk who is still connected is told promptly, and once, that the item has cleared, whatever it sent afterward. A `SUBMIT` has one reply, so a clerk who got `ERR unsure` has to ask with `STATUS`.
6. However many clerks try to wait, their waits alone never keep a feed or an operator from connecting.
7. A submission that's turned away has changed nothing. Within README.md's limits, a clerk who has been let in to wait is never downgraded, cut off or denied its addenda because of clerks who came later.
8. An addendum that got `HELD` is never lost or counted twice. Through any race or crash, it's in exactly one place: held under a name that nobody has submitted, in its item's total, or on the late list. A move changes which item is its own. If that item is still to clear and already has its number and amount, the two are one addendum.
9. A move happens whole or not at all, even across a crash, and no `STATUS` shows half of one.

## Other rules that a user would notice

### Requests and connections
- Names that differ in case are different items.
- Words may have any spaces or tabs around them. Any number may have leading zeros, but only an amount may have a sign.
- A line with several faults gets the error for its number of words, or else for its first bad word. Only a well-formed request is judged against the records, and a `MOVE` by `from` before `to`.
- A `SUBMIT` holds up the requests behind it, so waiting for several items at once takes a connection for each. Its reply, even an error, doesn't wait for those requests, but other replies may be held back and sent together.
- A line has 30 seconds to arrive in full, or its connection is closed. A line that's cut short isn't carried out.
- A connection that's silent for an hour is closed, unless it's waiting for an item. None is closed to make room for another.
- A connection whose first line looks like HTTP, such as `MOVE /b HTTP/1.1`, is closed with no reply.
- A client that reads none of its replies for a minute, while the server has more to send, is cut off. Unless it had hung up, its remaining requests aren't carried out.
- A client that closes without reading its replies can lose the end of a large batch, since its own system then stops sending.
- A list that's cut short has no `END` line. A list includes the rows that are added while it's being sent, so it may not end while hundreds of connections keep adding them.

### Waits
- A wait is counted from when the server reads the `SUBMIT`, on a clock that a change of the date doesn't move.
- An addendum counts from its turn, and is late if that comes at the deadline or after. A connection's addenda are saved one at a time, at some 1,000 to 10,000 a second, so one that was sent in time behind thousands of others can be late. A busy feed should use several connections.
- A waiting item takes its numbers in any order. Overflow is judged as each arrives, and the number of one that overflowed can be sent again.
- After an item clears, every well-formed addendum for it is late, even one whose number it never expected. That includes the rest of a move that has just completed it, which are listed with the time of the move.
- A hang-up counts from when it reaches the server. Closing just the sending side is one too, though that clerk is still told how its item cleared.
- A hang-up travels behind the requests that were sent ahead of it. The server reads 64 KB of those at once, and 4 MB once a wait has lasted 50 ms, unless memory is short. Behind more than that, a hang-up may go unseen, and the item can get the full grade.
- The requests that reached the server before their sender hung up are all carried out. Each such submission that still lacks addenda needs no place, and clears downgraded.
- Once the server is stopping, a submission that would have to wait gets `ERR unavailable`, even if it was sent earlier. One that has all its addenda is carried out.

### Places for waiting clerks
- A place is free as soon as its wait ends, even if the clearing isn't yet on disk. A submission that's refused keeps none.
- When there's no place or no memory for a new clerk, it gets `ERR server_full` even if its item's name is in use.
- A clerk who is turned away holds its connection while it's still sending, for up to 8 seconds. So a rush of clerks can fill the rest for a moment, and a feed that gets `ERR server_full` should try again.
- A clerk is turned away without a wait for the disk, unless its item's numbers all seem to be held. They may seem so if one would overflow, is being discarded or moved away, or got `ERR unsure`. They all do during a `MOVE` to that name, and until a restart if that got `ERR unsure`.

### Held addenda
- When 50,000 are held, a repeat gets `HELD`, and a bad number or a conflict gets its own error.
- Held addenda are in the order that they first arrived, under whatever name, even if the date was set back meanwhile. `LIST HELD` gives that first time.
- When a `MOVE` merges a copy with one that `to` holds, the one that was there stays as it was. The copy is listed nowhere, even if it's older or was meant for another item.
- Without `skip`, `LIST HELD` shows exactly once each addendum that stays held while it's sent. During a move, it may show some under the old name and the rest under the new.

### The disk
- If a wait ends while the disk is failing, the clerk gets `ERR unsure`. `STATUS` says `WAITING` until the disk recovers, and the item then clears downgraded. No addendum is applied meanwhile.
- If an item's last addendum or move gets `ERR unsure` but was saved, the clerk hears of the full grade within five seconds of when `STATUS` would first say so. If it wasn't saved, or wasn't the last, the wait goes on.
- With millions of items on record, requests may pause for about a second now and then, and a start or a stop takes a few seconds.
- A log that's cut short after a crash opens with the records that are left, and only the server's own log mentions it. After a clean stop, the same damage is refused.
- Don't replace the data folder while the server is running. It may acknowledge a request that's saved only in the old folder, before it starts to answer `ERR unavailable`.
