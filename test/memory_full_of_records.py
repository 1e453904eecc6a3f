#!/usr/bin/env python3
"""Fills the built server's memory, which a simulated server has no limit on.

Submissions and addenda then have to be refused and leave no trace, and waits have to end as usual.
"""
from filling import LONG_HELD, LONG_ITEM, Filler, late_for
from harness import Client, fresh_server, without_times

LIMIT = "16M"
FEEDS, BATCH = 40, 25
FIRST_ITEM = f"{1:064}"
LATE = late_for(FIRST_ITEM)

with fresh_server(STET_MEMORY=LIMIT) as server:
    operator, clerks = Client(), [Client() for _ in range(5)]
    for i, clerk in enumerate(clerks):
        clerk.send(f"SUBMIT po-{i} 100 2 86400000")
        operator.await_status(f"po-{i}", f"WAITING po-{i} 100 0/2")
        assert operator.ask(f"ADD po-{i} 1 5") == "APPLIED"

    filler, ended = Filler(FEEDS, BATCH), []
    for i, clerk in enumerate(clerks[:-1]):
        filler.fill(LONG_ITEM, LATE)
        ended.append(f"CLEARED po-{i} 105 1/2 downgraded hangup")
        assert clerk.hang_up() == ended[-1]

    filler.fill(LONG_ITEM, LATE)
    server.stop()
    ended.append("CLEARED po-4 105 1/2 downgraded interrupted")
    assert clerks[-1].read() == ended[-1]

    server.start()
    cleared = [LONG_ITEM.reply.format(n) for n in filler.accepted[LONG_ITEM]]
    assert sorted(Client().list("CLEARED")) == sorted(cleared + ended)
    late = [f"LATE {FIRST_ITEM} {n} 5 unapplied" for n in filler.accepted[LATE]]
    assert sorted(without_times(Client().list("LATE"))) == sorted(late)

# Held addenda can fill it too. They can still be discarded then, and they all fit at a restart.
with fresh_server(STET_MEMORY=LIMIT) as server:
    filler = Filler(FEEDS, BATCH)
    filler.fill(LONG_HELD)
    names = [f"h{n:063}" for n in filler.accepted[LONG_HELD]]
    assert filler.feeds[0].ask(f"DISCARD {names.pop()}") == "DISCARDED 1"
    server.stop()

    server.start()
    assert sorted(without_times(Client().list("HELD"))) == sorted(f"HELD {n} 1 5" for n in names)
