#!/usr/bin/env python3
"""Runs the built server short of memory with clerks' batches, which it reads ahead as they wait.

That may interrupt a clerk's wait, but mustn't downgrade the items that are queued behind it.
"""
import itertools
import select

from harness import Client, add_records, is_let_in, start

LIMIT = "16M"
BATCH = 60_000  # far over the 64 KB that a connection may hold however short memory is
CLERKS = 2


def fill_memory_until_a_clerk_is_answered():
    """Returns the number of that clerk, and all of the clerks."""
    operator, clerks = Client(), [Client() for _ in range(CLERKS)]
    for number, clerk in enumerate(clerks):
        clerk.send("\n".join(f"SUBMIT {number}-{i} 1 1 600000" for i in range(BATCH)))
        assert is_let_in(clerk, f"{number}-0", operator)

    add_records("ADD h{} 1 5", itertools.count())
    sockets = [clerk.socket for clerk in clerks]
    ready, _, _ = select.select(sockets, [], [], 30)
    assert ready, "no wait was interrupted"
    return sockets.index(ready[0]), clerks


server = start(STET_MEMORY=LIMIT)
try:
    number, clerks = fill_memory_until_a_clerk_is_answered()
    assert clerks[number].read() == f"CLEARED {number}-0 1 0/1 downgraded interrupted"
    assert (reply := clerks[number].read()) == "ERR server_full", reply

    server.terminate()
    assert server.wait(60) == 0
    server = start()
    cleared = Client().list("CLEARED")
    assert all(line.split()[1].endswith("-0") for line in cleared), "a queued item was downgraded"
finally:
    server.kill()
    server.wait()
