#!/usr/bin/env python3
"""Runs the built server short of memory with clerks' batches, which it reads ahead as they wait.

That may interrupt a clerk's wait, but mustn't downgrade the items that are queued behind it.
"""
import contextlib
import select
import socket

from harness import Client, start

LIMIT = "16M"
BATCH = 4000  # over the 64 KB that a connection may hold however short memory is
MAX_CLERKS = 400  # far more than fit in the limit


def has_clearing(clerk):
    with contextlib.suppress(ConnectionError):
        return clerk.socket.recv(1, socket.MSG_PEEK) == b"C"


def add_clerks_until_one_is_answered():
    """Returns the number of that clerk, and all of the clerks."""
    clerks = []
    for number in range(MAX_CLERKS):
        clerks.append(Client())
        with contextlib.suppress(ConnectionError):  # There may be no room for this one.
            clerks[-1].send("\n".join(f"SUBMIT {number}-{i} 1 1 600000" for i in range(BATCH)))

        ready, _, _ = select.select([clerk.socket for clerk in clerks], [], [], 0.02)
        for at, clerk in enumerate(clerks):
            if clerk.socket in ready and has_clearing(clerk):
                return at, clerks
    raise AssertionError("no wait was interrupted")


server = start(STET_MEMORY=LIMIT)
try:
    number, clerks = add_clerks_until_one_is_answered()
    assert clerks[number].read() == f"CLEARED {number}-0 1 0/1 downgraded interrupted"
    assert (reply := clerks[number].read()) == "ERR server_full", reply

    server.terminate()
    assert server.wait(60) == 0
    server = start()
    cleared = Client().list("CLEARED")
    assert all(line.split()[1].endswith("-0") for line in cleared), "a queued item was downgraded"
finally:
    server.kill()
    server.wait()
