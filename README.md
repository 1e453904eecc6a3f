# Addendum Wait Server

A TCP server where a submitter waits for a purchase item's addenda. If they all arrive, the item clears at full grade. If the wait runs out or the submitter hangs up, it clears downgraded with the addenda so far, and any that come afterward are logged as late. Records are kept on disk.

    stet build
    tmp/main --listen 127.0.0.1:7000 --data data

There's no sign-in, so listen only where everyone who can connect is trusted. SIGTERM stops the server. Stop it that way before an upgrade, since after a crash only the same build will open the data.

## The protocol
A request is one line of words, and any connection may send any request. Amounts are whole cents, which may be negative. With a submitter, a feed and an operator connected, as by `nc 127.0.0.1 7000`:

    submitter> SUBMIT po-1 1000 2 60000
    feed>      ADD po-1 1 250
    feed<      APPLIED
    submitter< CLEARED po-1 1250 1/2 downgraded timeout       (a minute later)
    feed>      ADD po-1 2 -75
    feed<      LATE
    operator>  LIST LATE
    operator<  LATE po-1 2 -75 unapplied 2027-01-07T09:01:30.250134Z
    operator<  END 1

| Request | Reply |
|-|-|
| `SUBMIT item base expected wait_ms` | A clearing, once the item has cleared |
| `ADD item sequence cents` | `APPLIED`, `DUPLICATE` or `LATE`. An item's addenda are numbered from 1 to `expected` |
| `STATUS item` | A clearing, or `WAITING item total applied/expected` |
| `LIST CLEARED [skip]` | Each clearing, oldest first, and then `END count` |
| `LIST LATE [skip]` | `LATE item sequence cents kind time` for each late arrival, oldest first, and then `END count` |

A clearing is `CLEARED item total applied/expected` and then `full`, or `downgraded` and why: `timeout`, `hangup`, or `interrupted` if the server stopped or failed during the wait. A late arrival's kind is `repeat` if that very addendum is already in the total, and otherwise `unapplied`. `skip` leaves out that many lines from the start.

An item's name is 1 to 64 printable ASCII characters. It may expect up to 10,000 addenda, and wait up to 24 hours. Amounts and totals are signed 64-bit numbers.

| `ERR` and then | Meaning |
|-|-|
| `exists`, `busy` | The item was submitted before, or another submission of it is under way. Ask with `STATUS` |
| `unknown_item` | Nobody has submitted the item yet |
| `conflict` | That sequence number was applied with another amount |
| `overflow` | The addendum would overflow the total |
| `bad_arguments`, `bad_item`, `bad_amount`, `bad_count`, `bad_wait`, `bad_sequence`, `bad_skip` | That part is malformed or out of range |
| `unavailable` | The disk is full or failing, or memory is short. Try again later |
| `unsure` | The request may have taken effect. Send an `ADD` again, and follow a `SUBMIT` with `STATUS` |
| `unknown_command`, `line_too_long`, `server_full` | The server then closes the connection. A line may have 256 bytes |

A request that gets any error but `unsure` has changed nothing.

## What's proved
These hold for the records in the server's memory (src/item.stet and src/book.stet), whatever is submitted or posted.
- Once an item has cleared, its grade, total and addenda never change, and it's on the list of cleared items exactly once.
- An item has the full grade exactly when every addendum that it expected was applied.
- A total is exactly the base amount plus the applied addenda. An expected addendum that's new to a waiting item is applied, unless it would overflow the total, and then it's refused.
- A repeated sequence number changes nothing in a waiting item.
- An addendum for an item that has cleared, or whose wait is known to be over, is logged as late and isn't applied.

## What's only tested
Noticing a timeout, a hang-up or a shutdown, waking the submitter, reading requests, wording replies and lists, and bringing the records back after a restart. The tests compare the records with a plain model, and run the whole server with scripted peers, races, crashes, power cuts and a full or slow disk. test/run.py runs the built server on real sockets. An item's total and grade are also checked against its addenda whenever it's read from a snapshot.
