# Reviews

## 2027-01-07, at 0e2f741 (after `MOVE`)
**No bug found.** All of this was tried on the built server, over real sockets.
- 90,000 random steps against a separately written model, with moves, discards, amounts at both 64-bit limits, hang-ups, kills and stops. Every reply and list matched.
- 15 feeds, operators and clerks racing for the same names, through 60 kills, stops and spells of refused disk writes. Each of 114,300 acknowledged addenda ended in just one place, and none of 6,992 clearings changed.
- Odd names, numbers and lines at each limit, and requests or half a line queued behind a 75-second wait.
- The largest sizes: moving 10,000 addenda with 50,000 held (13 ms), and a SIGTERM with 8,952 clerks waiting (1.2 s, and each was told).
- Memory filled at limits from 16 to 64 MB, and then a discard, a hang-up and both kinds of restart.
- The previous build's data, data reached through a link, a second server on the same data, and files that were cut, changed, removed or replaced.

### For the owner to decide
README.md or NOTES.md already gives each of these, so none counts as a bug. Each was seen, and could hurt a user.
1. **A move to the wrong item can't be undone.** After `SUBMIT a1 10 0 0` and `ADD b 1 5`, `MOVE b a1` gets `MOVED 1`, just as a good move does, but the addendum is now late and can't be moved again. The same happens if the right item's wait has just run out. Should the reply say so, or the move be refused?
2. **A move can merge two addenda and leave no trace.** After `ADD p0 1 500` and `ADD po 1 500`, `MOVE p0 po` gets `MOVED 1`. One 500 is held and the other is on no list. That's right for a resend, but hides 500 cents if `p0` was meant for another item. This is NOTES.md's open question.
3. **A clerk who has hung up can still get the full grade.** One sent 20,000 submissions and closed its sending side, while a feed answered each at once. 17,073 cleared `full`.
4. **An addendum that's sent in time can be late.** One that was sent behind 30,000 others on its connection got `LATE`, and its item, with a wait of one second, was downgraded.
5. **Full memory downgrades items that are already waiting.** Their `ADD` and `MOVE` get `ERR unavailable` while their waits run on. No record is ever removed, so every server gets there in the end. With 16 MB, that took 52,488 items.
6. **Idle connections can shut out a feed.** With 1,024 open files, 704 silent connections from one address left the next with `ERR server_full`. There's no sign-in either, so anyone who can connect may discard or move any held addendum.
7. **A `LIST HELD` can show half a move.** One showed 741 addenda under the old name and 9,259 under the new.

NOTES.md also says that a rush of clerks with large batches can keep a feed out for a moment. 300 of them didn't.

### Seen, and left to the server library
- After a kill, a log that was then cut in half by hand opens with 154 of its 300 items, and only the server's log mentions the cut. After a clean stop, the same damage is refused with exit code 4.
- When the data folder was swapped for a copy while in use, one more item was acknowledged before requests got `ERR unavailable`. It was saved only in the folder that had been moved away.
- A connection whose first line looks like HTTP, such as `MOVE /b HTTP/1.1`, is closed with no reply, though both names are valid.
