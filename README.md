# Addendum Wait Server

Order clerks clear purchase items, but an item's addenda, such as quantity corrections and surcharges, often come minutes later from a separate feed. This TCP server lets a clerk submit an item and wait for them. If they all arrive, the item clears at full grade. If the wait runs out or the clerk hangs up, it clears downgraded with the addenda so far, and a later addendum never upgrades it. The records are kept on disk.

## A first item
Build the server and start it:

    stet build
    tmp/main --listen 127.0.0.1:7000

Run `nc 127.0.0.1 7000` in two other terminals, one for a clerk and one for a feed, and type what follows each `>`. The clerk submits an item of 1,000 cents that expects two addenda, and will wait ten minutes for them. It hears nothing until the feed has sent both.

    clerk> SUBMIT po-1 1000 2 600000
    feed>  ADD po-1 1 250
    feed<  APPLIED
    feed>  STATUS po-1
    feed<  WAITING po-1 1250 1/2
    feed>  ADD po-1 2 -75
    feed<  APPLIED
    clerk< CLEARED po-1 1175 2/2 full

## Running the server
| Option | Meaning |
|-|-|
| `--listen HOST:PORT` | The address for clerks, feeds and operators. It's required. |
| `--data FOLDER` | The folder for the records, which is `data` by default. A new one is private to the server's user. |
| `--help` | This lists the options. |

There's no sign-in, and anyone who can connect may send any request, so listen only where everyone is trusted. SIGTERM stops the server. After a stop or a crash, every item that was waiting clears downgraded, with the addenda that it had.

| Exit code | Meaning |
|-|-|
| 0 | The server was stopped cleanly. |
| 1 | It failed for a reason that isn't below, such as a port that's in use. |
| 2 | An option is missing or wrong, or another build left the data at a crash. |
| 3 | Another server is using the data. |
| 4 | The data is damaged. |
| 101, 102 | The server hit a bug of its own (101), or ran out of memory (102). |

**To upgrade,** stop the old build with SIGTERM, and start the new one on the same folder. If the old build crashed, the new one refuses to start, so first start the old build and stop it with SIGTERM. The error also offers `DATA_NEW_RULES=1`. Don't use that, because the new build may be unable to read the old one's log, or may get other results from it. You can't go back to a build from before addenda were held.

## The protocol
A request is one line of words, of at most 256 bytes, which ends in LF or CR LF. A connection's requests are carried out in order.

| Request | Reply |
|-|-|
| `SUBMIT item base expected wait_ms` | A clearing, once the item has cleared |
| `ADD item sequence cents` | `APPLIED`, `DUPLICATE`, `LATE`, or `HELD` if nobody has submitted the item |
| `STATUS item` | A clearing, or `WAITING item total applied/expected` |
| `LIST CLEARED [skip]` | Each clearing |
| `LIST LATE [skip]` | `LATE item sequence cents kind time` for each late arrival |
| `LIST HELD [skip]` | `HELD item sequence cents time` for each held addendum |
| `DISCARD item` | `DISCARDED count` |
| `MOVE from to` | `MOVED count` |

An item's name is 1 to 64 printable ASCII characters, and can be submitted only once. An item may expect up to 10,000 addenda, numbered from 1 to `expected`, and wait up to 24 hours. One that expects none clears at once, at full grade. Amounts and totals are whole cents, which may be negative and have to fit in a signed 64-bit number.

A clearing is `CLEARED item total applied/expected`, followed by `full`, or by `downgraded` and a reason. The reason is `timeout`, `hangup`, or `interrupted` if the server stopped or failed during the wait.

A list comes oldest first, leaves out its first `skip` lines, and ends with `END count`. An addendum that came after its item had cleared has the kind `repeat` if that very addendum is in the total, and otherwise `unapplied`. A held one that was set aside has the kind `unexpected`, `overflow` or `discarded`, and the time when that happened.

| `ERR` and then | Meaning |
|-|-|
| `exists`, `busy` | The item was submitted before, or another submission of it is under way. Ask with `STATUS`. |
| `unknown_item` | Nobody has submitted the item. For a `DISCARD`, or a `MOVE`'s `from`, nothing is held for it either. |
| `conflict` | That sequence number was applied or held with another amount. |
| `held_full` | The addendum would have to be held, and 50,000 already are. |
| `overflow` | The addendum would overflow the total. |
| `bad_arguments`, `bad_item`, `bad_amount`, `bad_count`, `bad_wait`, `bad_sequence`, `bad_skip` | That part of a command is malformed or out of range, whatever its bytes. |
| `unavailable` | The disk is full or failing, memory is short, or the server is stopping. Try again later. |
| `unsure` | The request may have taken effect. Send an `ADD` again, follow a `SUBMIT` with `STATUS`, and follow a `DISCARD` or a `MOVE` with `LIST HELD`. |
| `unknown_command` | The line is blank, or its first word isn't a command in capitals. |
| `line_too_long`, `server_full` | The line has over 256 bytes, or there's no room for the clerk or the connection. |

A request that gets any error but `unsure` has changed nothing. After `unknown_command`, `line_too_long` or `server_full`, the server closes the connection without carrying out the requests behind it.

### Addenda that come first
An `ADD` for a name that nobody has submitted is held, and never expires. Its number must be 1 to 10,000. Sending it again gets `HELD` and changes nothing.

An accepted `SUBMIT` takes all that's held under its name, in the order that it first arrived. An addendum whose number is above `expected`, or that would overflow the total at its turn, is set aside on the late list and doesn't count as received. If the item then has all that it expects, it clears at once at full grade, even if its wait is 0, its clerk has hung up or no more clerks can wait.

A mistyped name is held like any other, so look through `LIST HELD` now and then. `DISCARD` sets aside all that's held under a name, oldest first. `MOVE` gives it all to another name, oldest first, and happens whole or not at all. Either one frees the old name, and gets `ERR exists` if that name has been submitted.
- If nobody has submitted `to`, the moved addenda are held under it with their old times and places in the list, even when 50,000 are held.
- Otherwise the item gets them as if the feed had just sent them, and that can't be undone. Any that reach it after it has cleared are listed as late, though the reply is still `MOVED`, so check `STATUS` first.
- If `to` already holds or has applied the same number and amount, that addendum counts once, though `count` includes the copy.
- If `to` can't take one of them, nothing is moved, and the error is what an `ADD` would have got for the first such one. A move from a name to itself gets `ERR bad_arguments`.

### Clerks who vanish
A clerk whose machine or network vanishes counts as having hung up within 200 seconds, counted from the first reply that it missed if that's later. A clerk who is only quiet goes on waiting. But a client that leaves so much unread that its own system takes no more, usually over 64 KB, is treated as gone unless it reads some within three minutes.

## Limits on clerks and memory
The number of connections is set at the start, by the limit on open files or on memory, whichever allows fewer. Waiting clerks may hold three quarters of them, rounded down, which leaves room for feeds and operators. Beyond that, a `SUBMIT` that would have to wait gets `ERR server_full`. Idle connections can still fill the rest, even from one address, so have clerks disconnect once they've been answered.

| Limit | Connections | Waiting clerks |
|-|-:|-:|
| 1,024 open files | 704 | 528 |
| 4,096 open files | 3,008 | 2,256 |
| 16,000 open files | 11,936 | 8,952 |
| 16 MB of memory | 64 | 48 |
| 64 MB of memory | 256 | 192 |
| 256 MB of memory | 1,024 | 768 |

To allow more, raise the hard limit on open files (`ulimit -Hn`, or `LimitNOFILE` under systemd) or the memory limit, and restart. The memory limit is `STET_MEMORY`, as in `STET_MEMORY=2G`, or else the container's or the machine's. Allow about two files and 350 KB for each waiting clerk, and 30 MB for 50,000 held addenda.

The records are all in memory and none is ever removed, so fewer clerks fit as they grow. A crowd of clerks can also leave less room for records until the next restart. Raise the limit before the records take half of it. These figures are for items with short names and no addenda:

| Limit | Items on record | Waiting clerks | If each has sent 64 KB more |
|-|-:|-:|-:|
| 16 MB | 30,000 | about 17 | about 13 |
| 16 MB | 33,000 | none | none |
| 64 MB | 60,000 | 192 | about 170 |
| 64 MB | 100,000 | about 145 | about 105 |
| 64 MB | 160,000 | about 40 | about 40 |
| 64 MB | 170,000 | none | none |

The server keeps 88 KB free for each waiting clerk and 1.5 MB for them all, and counts that in these shares of the limit:
- A new clerk gets `ERR server_full` if the records would pass 62%, or all that's in use 68%.
- Memory is *short* once the records pass 66% or all that's in use 76%, or with nobody waiting, once the records take 70%. `SUBMIT`, `ADD` and `MOVE` then get `ERR unavailable`, but waits still end and `DISCARD` still works.
- While memory is short, a waiting item can still take any `MOVE`, and 100 more addenda by `ADD`. Repeats and refusals don't count, and no other item can use them up. Several feeds at once may get a few more in.

A clerk is let in for one wait at a time. Its next `SUBMIT` gets `ERR server_full` if another clerk has taken the last place, or `ERR unavailable` if it would make memory short.

A wait with up to 64 KB of requests behind it is safe from later clerks. A larger batch can keep new clerks out, and its wait may be `interrupted` when memory is nearly used up. That clerk is told so, and then gets `ERR server_full`.

## What's proved
The compiler proves these rules about the records in memory, for every request that reaches them:
- An item that has cleared never changes, and is listed exactly once. The cleared and late lists only grow at the end.
- An item has the full grade exactly when every addendum that it expected was applied.
- A total is exactly the base amount plus the applied addenda. A repeated number changes nothing, and no total overflows.
- An addendum that comes once its item has cleared, or once the server knows that its wait is over, is listed as late and isn't applied.
- A submission applies or sets aside each addendum that was held for it, and loses no cent and counts none twice. A discard lists them all as late. A move leaves each one held under the new name, in its item's total or on the late list. Nothing stays held under a submitted name.
- The records refuse a request only for the reasons given above, and then nothing changes. No request changes the item or the held addenda of a name that it doesn't give.
- A status has the item's own numbers and grade, and each page of a list has the right rows in order.
- No change or lookup in the records can panic.

It proves these about each step of a wait by itself, but not about the order in which different connections take their steps:
- A wait is over from the moment of its deadline, and an item is downgraded only once the server has found its wait to be over. Every `ADD` and `MOVE` is checked against that wait first.
- Waiting clerks never hold more than their three quarters of the connections. A submission that expects no addenda, or whose wait is 0, needs no place among them. One that's denied a place isn't saved, and disturbs no other wait.
- The server's check for short memory never refuses a `MOVE` to an item whose clerk is waiting, or an `ADD` while the item has some of its 100 left. Counting those is only tested.

And it proves these about a single request:
- A well-formed `SUBMIT`, `ADD` or `MOVE` is read with the names and numbers that were sent. A `SUBMIT` or an `ADD` fails only if the records refuse it, memory is short, or saving it or the connection fails. A `SUBMIT` may also find the server stopping, no place free or its name busy.
- A successful `SUBMIT`, `ADD`, `STATUS`, `DISCARD` or `MOVE` is answered from what the records said. A clearing, a status or a listed line shows its own numbers. The words for the other replies are only tested.

The proofs don't cover the call that connects the records to the library that saves them.

## What's only tested
- Saving the records is only tested. That includes getting them back after a stop, a crash or a power cut, keeping a move whole through those, and opening an older build's data. No real power cut has been tried.
- Only tests show that the server notices a timeout, a hang-up, a vanished clerk or a shutdown, works out the right deadline, ends a wait early for no other reason, and tells the clerk promptly.
- Only tests cover races between connections, finding the real number of connections, letting feeds in past a crowd, and noticing that an item's addenda are all held.
- The figures for memory come from measuring the built server. Only tests show that it judges a shortage well, and keeps enough for waiting clerks.
- Only tests cover taking each line once and in order, reading a `STATUS`, `DISCARD` or `LIST` as it was sent, joining a list's pages, and the limits on names, lines and silence. The same goes for sending the right error, including the choice between `unavailable` and `unsure`.

The tests compare the server with a plain model, and run it through simulated races, crashes, power cuts and disk faults. The scripts in test/ run the built server at its largest sizes and fill its memory. To check all of this, run `stet prove --thorough` and then `stet test --thorough --scripts`. slow/vanish.py takes five minutes, so it's run by hand.

A saved snapshot is also checked as it's read. The server won't start from one whose totals or grades don't match their addenda, or that has an item twice or an addendum that couldn't have been held.

NOTES.md has the finer rules, and AGENTS.md says where things are in the code.
