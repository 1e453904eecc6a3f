# Addendum Wait Server

A TCP server where a submitter waits for a purchase item's addenda. If they all arrive, the item clears at full grade. If the wait runs out or the submitter hangs up, it clears downgraded with the addenda so far, and any that come afterward are logged as late. Any that come before the item are held for it. Records are kept on disk.

    stet build
    tmp/main --listen 127.0.0.1:7000 --data data

There's no sign-in, so listen only where everyone who can connect is trusted. SIGTERM stops the server. Stop it that way before an upgrade, since after a crash only the same build will open the data. A build from before held addenda can't open this one's data.

## The protocol
A request is one line of words, and any connection may send any request. Amounts are whole cents, which may be negative. With a submitter, a feed and an operator connected, as by `nc 127.0.0.1 7000`:

    submitter> SUBMIT po-1 1000 2 60000
    feed>      ADD po-1 1 250
    feed<      APPLIED
    submitter< CLEARED po-1 1250 1/2 downgraded timeout       (a minute later)
    feed>      ADD po-1 2 -75
    feed<      LATE
    operator>  LIST LATE
    operator<  LATE po-1 2 -75 unapplied 2027-01-07T09:01:30.250134Z
    operator<  END 1

| Request | Reply |
|-|-|
| `SUBMIT item base expected wait_ms` | A clearing, once the item has cleared |
| `ADD item sequence cents` | `APPLIED`, `DUPLICATE` or `LATE`, or `HELD` if nobody has submitted the item. An item's addenda are numbered from 1 to `expected` |
| `STATUS item` | A clearing, or `WAITING item total applied/expected` |
| `LIST CLEARED [skip]` | Each clearing, oldest first, and then `END count` |
| `LIST LATE [skip]` | `LATE item sequence cents kind time` for each late arrival, oldest first, and then `END count` |
| `LIST HELD [skip]` | `HELD item sequence cents time` for each addendum that's still held, oldest first, and then `END count` |
| `DISCARD item` | `DISCARDED count`, once all that was held under that name is set aside |
| `MOVE from to` | `MOVED count`, once all that was held under `from` has been given to `to` |

A clearing is `CLEARED item total applied/expected` and then `full`, or `downgraded` and why: `timeout`, `hangup`, or `interrupted` if the server stopped or failed during the wait. An addendum that came after its item had cleared has the kind `repeat` if that very addendum is already in the total, and otherwise `unapplied`. A held one that was set aside has `unexpected`, `overflow` or `discarded`. `skip` leaves out that many lines from the start.

An item's name is 1 to 64 printable ASCII characters. It may expect up to 10,000 addenda, and wait up to 24 hours. Amounts and totals are signed 64-bit numbers.

| `ERR` and then | Meaning |
|-|-|
| `exists`, `busy` | The item was submitted before, or another submission of it is under way. Ask with `STATUS` |
| `unknown_item` | Nobody has submitted the item yet. For a `DISCARD`, or a `MOVE`'s `from`, nothing is held for it either |
| `conflict` | That sequence number was applied or held with another amount |
| `held_full` | The addendum would have to be held, and 50,000 already are |
| `overflow` | The addendum would overflow the total |
| `bad_arguments`, `bad_item`, `bad_amount`, `bad_count`, `bad_wait`, `bad_sequence`, `bad_skip` | That part is malformed or out of range |
| `unavailable` | The disk is full or failing, memory is short, or the server is stopping. Try again later |
| `unsure` | The request may have taken effect. Send an `ADD` again, follow a `SUBMIT` with `STATUS`, and a `DISCARD` or a `MOVE` with `LIST HELD` |
| `unknown_command`, `line_too_long`, `server_full` | The server then closes the connection. A line may have 256 bytes |

A request that gets any error but `unsure` has changed nothing. A line whose first word is a command gets the error for its malformed part, whatever its bytes. Any other line, even a blank one, gets `unknown_command`.

## Clerks who vanish
A clerk whose machine or network vanishes counts as having hung up about three minutes later. That's within 200 seconds of when it vanished, or of the first reply that it missed, if that's later. A clerk who is only quiet goes on waiting, even if it leaves replies unread.

But once a client has left so much unread that its own system takes no more, usually over 64 KB, it's treated as gone too. Unless it reads some within three minutes, its connection is reset, and an item that it's waiting for clears as `downgraded hangup`.

## Addenda that come first
    feed>      ADD po-2 1 100
    feed<      HELD
    submitter> SUBMIT po-2 500 1 0
    submitter< CLEARED po-2 600 1/1 full

An `ADD` for a name that nobody has submitted is saved, and never expires. Its number must be 1 to 10,000. The same number and amount again gets `HELD` and changes nothing. Holding doesn't submit the item, so `STATUS` still gets `ERR unknown_item`. The server holds at most 50,000 addenda in all, which take about 30 MB.

An accepted `SUBMIT` takes all that's held under its name at once, in the order that it first arrived. One that's refused or turned away leaves it all held.
- Each addendum is applied, unless its number is above `expected` or it would overflow the total at that point. Those are set aside: they go on the end of `LIST LATE`, as `unexpected` or `overflow`, with the time of the submission. They don't count as received, so an overflowing one's number can be sent again.
- If the item then has every addendum that it expects, it clears at once at full grade, even if its wait is 0, its clerk has hung up or no place is free. Otherwise it waits for the rest.

A mistyped name is held like any other, so look through `LIST HELD` now and then. It gives the time that each addendum first arrived. Without `skip`, one that stays held while the list is sent appears exactly once. `DISCARD` puts a name's addenda on the end of `LIST LATE`, oldest first, as `discarded` and with the time of the discard. The name and its numbers can then be used again. It gets `ERR exists` if the item has been submitted.

## Moving addenda to the right name
    feed>      ADD p0-3 1 100
    feed<      HELD
    operator>  MOVE p0-3 po-3
    operator<  MOVED 1

`MOVE` gives all that's held under `from` to `to`, oldest first, with the same numbers and amounts. It happens whole or not at all, even across a crash. Nothing is listed as discarded, and `from` can be used again.
- If nobody has submitted `to`, they're held under it, beside any that it has. Each keeps its time and its place in `LIST HELD`. This works even when 50,000 are held.
- Otherwise the item gets them at once, as if the feed had just sent them. If they're the last that it was waiting for, it clears at full grade. Any that reach it after it has cleared go on `LIST LATE`, so check `STATUS` first.
- If `to` already holds or has applied the same number and amount, that addendum still counts once, and the one that was there stays as it was. `count` includes such copies.
- If `to` can't take one of them, nothing is moved. The reply is the error that an `ADD` would have got for the first such one, at that point in the move: `bad_sequence`, `conflict` or `overflow`.

It gets `ERR exists` if `from` has been submitted, `ERR unknown_item` if nothing is held under it, and `ERR bad_arguments` if the two names are the same.

## How many clerks can wait
Waiting clerks may hold three quarters, rounded down, of the connections that the server can take, which leaves room for feeds and operators. When they hold that many, a `SUBMIT` that would have to wait gets `ERR server_full`, and its connection is closed. Nothing is recorded and the requests behind it aren't carried out, so send them all again later. A `SUBMIT` that expects no addenda, whose addenda are all held, or whose wait is 0, is still carried out.

Connections that aren't waiting can still fill the rest, and a feed that connects then gets `ERR server_full` too. So have clerks disconnect once they've been answered.

The number of connections is set at the start, by the limit on open files or on memory, whichever allows fewer.

| Limit | Connections | Waiting clerks |
|-|-:|-:|
| 1,024 open files | 704 | 528 |
| 4,096 open files | 3,008 | 2,256 |
| 16,000 open files | 11,936 | 8,952 |
| 16 MB of memory | 64 | 48 |
| 64 MB of memory | 256 | 192 |
| 256 MB of memory | 1,024 | 768 |

To allow more, raise the hard limit on open files (`ulimit -Hn`, or `LimitNOFILE` under systemd) and restart the server. Allow about two files and 350 KB for each waiting clerk, beside the records. The memory limit is `STET_MEMORY`, as in `STET_MEMORY=2G`, or else the container's or the machine's.

## When memory is short
The records are all in memory, so fewer clerks fit as they grow. The server keeps 88 KB free for each waiting clerk, and 1.5 MB for them all. Counting that:
- A new clerk is turned away with `ERR server_full` if the records would pass 62% of the limit, or all that's in use 68%. Those who are waiting go on waiting, and are told.
- While anyone is waiting, memory is *short* once the records pass 66%, or all that's in use 76%. With nobody waiting, it's short once the records take 70%. Submissions then get `ERR unavailable`, as do addenda and moves that aren't for a waiting item. A clerk who has already waited on its connection is only refused then, and stays connected.
- **A waiting item can still take 100 addenda by `ADD` while memory is short,** beside those that it had. Repeats and refusals don't count, and no other item can use them up. After that, its `ADD`s get `ERR unavailable` too. A `MOVE` to it always works, whatever its size.

| Limit | Items on record | Waiting clerks, with one submission each | With 64 KB behind each wait |
|-|-:|-:|-:|
| 16 MB | 30,000 | about 17 | about 13 |
| 16 MB | 33,000 | none | none |
| 64 MB | 60,000 | 192 | about 170 |
| 64 MB | 100,000 | about 145 | about 105 |
| 64 MB | 160,000 | about 40 | about 40 |
| 64 MB | 170,000 | none | none |

Those items had short names and no addenda. No record is ever removed, so raise the limit before they take half of it.

A wait with up to 64 KB of requests behind it is safe from later clerks. One with more may be `interrupted` when memory is nearly used up. Its clerk is told so, and then gets `ERR server_full`.

## What's proved
**The records.** These rules are about the records in memory, for a request that has reached them (src/item.stet, src/addendum.stet, src/holds.stet, src/intake.stet, src/delivery.stet, src/book.stet and src/commands.stet).
- Once an item has cleared, its grade, total and addenda never change, and it's on the list of cleared items exactly once. That list and the late list only grow at the end.
- An item has the full grade exactly when every addendum that it expected was applied.
- A total is exactly the base amount plus the applied addenda.
- A submission is accepted unless its name has been used. The server may first try to clear it without a wait, which works exactly when the name is unused and its held addenda give it the full grade.
- A waiting item applies each expected addendum that's new to it, or refuses it if it would overflow the total. A repeated sequence number changes nothing.
- An addendum for an item that has cleared, or whose wait the server knows is over, is listed as late and isn't applied. It's marked as a repeat exactly when that number and amount are in the total.
- An addendum for a name that nobody has submitted is held, with its time, unless its number is out of range, that number is held with another amount, or 50,000 are held. There are never more, and holding one again changes nothing.
- A submission takes its name's held addenda in order. Each is applied or put on the late list, by the rules above, and no cent is lost or counted twice. A discard puts them all on the late list. Nothing is ever held under a name that has been submitted.
- A move is refused only for the reasons above, with the error given there. Otherwise it leaves nothing under `from`, and each addendum is held under `to`, in its total or on the late list.
- Moved addenda that stay held keep their times and order, unless `to` already held a copy. An item gets moved addenda in order, and applies none once it has cleared or the server knows that its wait is over.
- An item whose wait ends keeps the addenda that it has.
- A request that the records refuse changes nothing. No request changes the item or the held addenda of a name that it doesn't give.
- A status has the item's own total, grade and counts. Lists are read a page at a time, and each page has just the rows that were asked for, in order.
- No change or lookup in the records can panic.

**Waits** (src/waits.stet, src/submitter.stet, src/posting.stet, src/clearing.stet and src/main.stet). A *place* is room for one waiting clerk.
- A wait is over from the moment of its deadline. Once the server has noted why a wait ended, that reason never changes.
- An item's wait begins before the item is saved, unless its held addenda clear it at once.
- Every addendum and every move is checked against its item's wait, and an item is downgraded only once the server has found that wait to be over.
- The places are three quarters of the number of connections, rounded down, and no more are ever taken. A clerk keeps its place until the server notes that its wait is over, and no longer.
- A submission that doesn't clear at once needs a place exactly when it expects addenda, its wait isn't 0 and no hang-up has been seen. It's denied one only when none is free or the server finds no memory for it, and never gets one without that check. Its item then isn't saved, and no other wait is touched.
- A `MOVE` or an `ADD` is marked to go ahead when memory is short exactly when the server finds that its item is still waiting and, for an `ADD`, has some of its 100 left. Finding and counting those is only tested.

**Requests and replies** (src/protocol.stet, src/talk.stet and src/engine.stet).
- A `SUBMIT`, `ADD` or `MOVE` that's well formed and within the limits above is read with the names and numbers that were sent. A `MOVE` is one change to the records.
- Such a `SUBMIT` or `ADD` fails only if the records refuse it, memory is short, or saving it or the connection fails. A `SUBMIT` may also fail because the server is stopping, no place is free or another clerk is waiting for that name.
- A successful `SUBMIT` is answered with the clearing that it saved or that ended its wait, and a `STATUS` with the status that the records gave. The line for a status, a late arrival or a held addendum shows its own numbers and grade or kind.
- The reply to a successful `ADD`, `DISCARD` or `MOVE` is made from the records' own answer. That it puts that answer in the right words is only tested.

The proofs cover what the `state_machine` library is sent and the functions that it runs, but not the call that sets it up. They cover each step of a wait by itself, and not the order in which different connections take those steps.

## What's only tested
- Noticing a clerk who has vanished. That each connection asks the system for a limit on unanswered replies, before it reads a request, is proved.
- Sending a `SUBMIT`'s reply ahead of the requests behind it.
- Noticing a timeout, a hang-up or a shutdown, and ending a wait early for no other reason. Also working out a deadline, waking the submitter, and keeping a wait until its clearing is on disk.
- Telling a clerk, within five seconds, of a clearing whose last addendum or move got `ERR unsure`.
- That the places are worked out from the server's real number of connections. Also letting feeds and operators in past a crowd of clerks, from any address, closing a clerk who is turned away, and closing no quiet feed.
- Noticing that an item's addenda are all held, so that it needs no place, and going on to wait if they turn out not to be. Other clerks are turned away without a wait for the disk (src/tally.stet).
- Carrying out each line once and in order, including what a client sent before it left, and taking on no item that can't be waited for.
- Reading a `STATUS`, `DISCARD` or `LIST` as it was sent, so that it acts on the right name or list, and joining a list's pages.
- Which names are valid, refusing malformed requests, and the limits on lines and silent connections.
- Sending the right error, including the choice between `ERR unavailable`, which says that nothing changed, and `ERR unsure`.
- That a move stays whole through races, crashes and power cuts, and that no `STATUS` shows half of one.
- Saving the records, held addenda included, bringing them back after a restart or a crash, and opening an older build's.
- Judging when memory is short, and that what's kept for waiting clerks is enough. Those figures come from measuring the built server. That only submissions, addenda and moves are marked to be refused then is proved.

The tests compare both the records and the whole server with a plain model, and run the server with scripted peers, races, crashes, power cuts and a full, failing or slow disk. test/run.py and test/held.py run the built server on real sockets at its largest sizes, test/upgrade.py starts it on older builds' data, test/crowd.py fills it with clerks, and the other scripts there fill its memory, with records, batches and drawn crowds. slow/vanish.py makes clerks' networks vanish. It takes five minutes, so it's run by hand.

## What's checked at run time
An item's total and grade are checked against its addenda whenever it's read from a snapshot, and the server won't start from a snapshot that has an item twice, or an addendum that couldn't have been held.
