# Reviews

## 2027-01-07, at 0e2f741 (after `MOVE`)
**No bug found.** All of this was tried on the built server, over real sockets.
- 90,000 random steps against a separately written model, with moves, discards, amounts at both 64-bit limits, hang-ups, kills and stops. Every reply and list matched.
- 15 feeds, operators and clerks racing for the same names, through 60 kills, stops and spells of refused disk writes. Each of 114,300 acknowledged addenda ended in just one place, and none of 6,992 clearings changed.
- Odd names, numbers and lines at each limit, and requests or half a line queued behind a 75-second wait.
- The largest sizes: moving 10,000 addenda with 50,000 held (13 ms), and a SIGTERM with 8,952 clerks waiting (1.2 s, and each was told).
- Memory filled at limits from 16 to 64 MB, and then a discard, a hang-up and both kinds of restart.
- The previous build's data, data reached through a link, a second server on the same data, and files that were cut, changed, removed or replaced.

### For the owner to decide
README.md or NOTES.md already gives each of these, so none counts as a bug. Each was seen, and could hurt a user.
1. **A move to the wrong item can't be undone.** After `SUBMIT a1 10 0 0` and `ADD b 1 5`, `MOVE b a1` gets `MOVED 1`, just as a good move does, but the addendum is now late and can't be moved again. The same happens if the right item's wait has just run out. Should the reply say so, or the move be refused?
2. **A move can merge two addenda and leave no trace.** After `ADD p0 1 500` and `ADD po 1 500`, `MOVE p0 po` gets `MOVED 1`. One 500 is held and the other is on no list. That's right for a resend, but hides 500 cents if `p0` was meant for another item. This is NOTES.md's open question.
3. **A clerk who has hung up can still get the full grade.** One sent 20,000 submissions and closed its sending side, while a feed answered each at once. 17,073 cleared `full`.
4. **An addendum that's sent in time can be late.** One that was sent behind 30,000 others on its connection got `LATE`, and its item, with a wait of one second, was downgraded.
5. **Full memory downgrades items that are already waiting.** Their `ADD` and `MOVE` get `ERR unavailable` while their waits run on. No record is ever removed, so every server gets there in the end. With 16 MB, that took 52,488 items.
6. **Idle connections can shut out a feed.** With 1,024 open files, 704 silent connections from one address left the next with `ERR server_full`. There's no sign-in either, so anyone who can connect may discard or move any held addendum.
7. **A `LIST HELD` can show half a move.** One showed 741 addenda under the old name and 9,259 under the new.

NOTES.md also says that a rush of clerks with large batches can keep a feed out for a moment. 300 of them didn't.

### Seen, and left to the server library
- After a kill, a log that was then cut in half by hand opens with 154 of its 300 items, and only the server's log mentions the cut. After a clean stop, the same damage is refused with exit code 4.
- When the data folder was swapped for a copy while in use, one more item was acknowledged before requests got `ERR unavailable`. It was saved only in the folder that had been moved away.
- A connection whose first line looks like HTTP, such as `MOVE /b HTTP/1.1`, is closed with no reply, though both names are valid.

## 2027-01-07, at d7ea262 (a second look, where the first didn't go)
**Three bugs found,** all in how a waiting clerk is treated. No record was lost, and no total was wrong. Each was seen on the built server, over real sockets.

### Bugs, worst first
1. **New clerks get waiting clerks downgraded and cut off, when memory is limited.**
   - *Input.* Start with `STET_MEMORY=64M` and no data. Connect 1,228 clerks one after another, the number that README.md gives for that limit. Clerk I sends `SUBMIT cI-J 1000 1 600000` for each J from 0 to 799 in one write (25 KB), and stays connected. Ask `STATUS cI-0` before the next connects, and for them all at the end.
   - *Right answer.* A clerk who doesn't fit is turned away, and those who are waiting go on waiting and are told how their items clear (NOTES.md's rules 7 and 9). NOTES.md lets short memory interrupt only a wait with over 64 KB behind it, and that clerk is told.
   - *What it did.* 214 items that had been `WAITING`, the very first among them, became `downgraded interrupted` within seconds. Their clerks' connections were reset, with no reply at all. The other 992 then got their addenda and cleared `full`, but 6 of those clerks were reset too, and never told.
   - With 1,000 submissions each, it downgraded 212 to 226 in four runs, and 404 of 4,914 at 256 MB. At 64 MB with 160,000 items on record, 300 each (9 KB) downgraded 320. With no data and 500 each, nobody was hurt.
2. **A clerk whose network has vanished can count as waiting for 16 minutes, and get the full grade.**
   - *Input.* A clerk sends `SUBMIT a1 100 1 3600000` and `SUBMIT a2 100 1 3600000` together. Once `a1` is waiting, the clerk's network vanishes. (On loopback, give the clerk's socket an `SO_ATTACH_FILTER` that drops every packet.) A feed then sends `ADD a1 1 5` at once, and `ADD a2 1 5` ten minutes later.
   - *Right answer.* The second gets `LATE`, and `a2` is `CLEARED a2 100 0/1 downgraded hangup`. NOTES.md says that such a submitter counts as waiting for another 100 to 200 seconds.
   - *What it did.* It got `APPLIED`, and `a2` is `CLEARED a2 105 1/1 full`. With no second addendum, the hang-up took 947 seconds. It was missed too where the first item timed out. A clerk who vanished with just one submission was noticed after 193 seconds, as it should be.
3. **A clerk isn't told of its clearing until thousands of its later requests have been carried out.**
   - *Input.* One connection sends `SUBMIT x 100 1 600000`, and behind it `ADD nI 1 5` for each I from 0 to 14,999. It then reads. A second later, another connection sends `ADD x 1 5`.
   - *Right answer.* The clerk gets `CLEARED x 105 1/1 full` promptly (rule 7), as it does within 10 ms when nothing is behind the `SUBMIT`. NOTES.md has later requests wait for a `SUBMIT`, and not the other way around.
   - *What it did.* `STATUS x` showed the clearing at once, and the clerk heard 3.4 seconds later. With 20 other feeds busy that was 5.2 seconds, and with 1 ms added to each disk sync it was 26. With 5 ms added, just 3,000 addenda made it 20 seconds. A timeout's reply is as late: a wait of 500 ms was answered after 3.1 seconds.

### For the owner to decide
These add to the seven above.
1. **A crowd of clerks can use up the memory that their own addenda need.** At 64 MB there's room for 236,197 items. With only 160,000 on record, 1,022 clerks with one submission each were let in to wait. Every `ADD` then got `ERR unavailable`, and all 1,022 timed out. After they had left, just 4,867 more items fitted, and 70,308 after a restart. Should the server let in fewer clerks as its records grow?
2. **One name that isn't UTF-8 closes a feed's connection.** `ADD café 1 5` in Latin-1 gets `ERR unknown_command`, and the addenda behind it aren't carried out. In UTF-8 it gets `ERR bad_item`, and the connection stays open. A blank line closes it too.

### Tried, and found sound
- 11,000 waiting clerks that all timed out, hung up or were completed at once. Each was told within a second.
- Disk syncs that failed now and then, for a spell and for good, under 8 racing feeds and clerks, and then a kill. In 1,440 orders with a move each, every reply was still true, `ERR unavailable` and `ERR unsure` included.
- 3,000,000 items. Listing them took 4 s, a stop 2.3 s and a start after a kill 2.4 s. The longest pause in a `STATUS` as they were added was 0.9 s.
- Memory filled with items, late arrivals or both, at eight limits from 16 to 48 MB, and then discards, a hang-up and both kinds of restart. Also discarding up to 50,000 held addenda with memory full.
- Clerks that stayed for seven minutes with 24 MB of requests behind a wait, or with replies unread. None was taken for a hang-up.
- A SIGTERM with 15,000 addenda behind a wait. The clerk was told, and as many were held as had been answered.
- A restart with addenda whose own sum is over 64 bits, though their item's total isn't.

Real power cuts still haven't been tried.
