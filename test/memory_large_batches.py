#!/usr/bin/env python3
"""Runs the built server short of memory with clerks' batches, which it reads ahead as they wait.

That may interrupt a clerk's wait, but mustn't downgrade the items that are queued behind it.
"""
import contextlib
import select
import time

from filling import HELD, Filler
from harness import Client, fresh_server, is_let_in

LIMIT = "16M"


def let_in_with_batch(number, size):
    clerk, operator = Client(), Client()
    clerk.send("\n".join(f"SUBMIT {number}-{i} 1 1 600000" for i in range(size)))
    assert is_let_in(clerk, f"{number}-0", operator)
    return clerk


def expect_interrupted(clerk, number, server):
    assert (reply := clerk.read()) == f"CLEARED {number}-0 1 0/1 downgraded interrupted", reply
    assert (reply := clerk.read()) == "ERR server_full", reply

    server.stop()
    del server.variables["STET_MEMORY"]
    server.start()
    cleared = Client().list("CLEARED")
    assert all(line.split()[1].endswith("-0") for line in cleared), "a queued item was downgraded"


def check_stopped_by_the_runtime(server):
    """These batches are so large that the runtime stops a connection as the records grow."""
    clerks = [let_in_with_batch(number, 60_000) for number in range(2)]
    with Filler() as filler:
        filler.fill(HELD)
    sockets = [clerk.socket for clerk in clerks]
    ready, _, _ = select.select(sockets, [], [], 30)
    assert ready, "no wait was interrupted"
    number = sockets.index(ready[0])
    expect_interrupted(clerks[number], number, server)


@contextlib.contextmanager
def unread_lists(count):
    """These take memory until the runtime stops some of them, so it may take a few tries."""
    operators = [Client() for _ in range(count)]
    for operator in operators:
        with contextlib.suppress(ConnectionError):
            operator.send("\n".join(["LIST HELD"] * 5000))
    yield
    for operator in operators:
        operator.close()


def check_wait_that_gives_up(server):
    """This batch is over 64 KB, but too small for the runtime to stop. So the wait itself fails,
    which sets Submitter.is_out_of_memory. Records are refused before there's that little memory, so
    lists that nobody reads take the rest."""
    clerk = let_in_with_batch(0, 4000)
    time.sleep(0.2)  # The whole batch is read once the wait has lasted 50 ms.
    with Filler() as filler:
        filler.fill(HELD)
    deadline = time.monotonic() + 60
    while not clerk.has_news():
        assert time.monotonic() < deadline, "the wait wasn't interrupted"
        with unread_lists(36):
            for _ in range(50):
                clerk.send("STATUS 0-0")  # A wait looks at memory when more arrives.
                if select.select([clerk.socket], [], [], 0.01)[0]:
                    break
    expect_interrupted(clerk, 0, server)


for check in (check_stopped_by_the_runtime, check_wait_that_gives_up):
    with fresh_server(STET_MEMORY=LIMIT) as server:
        check(server)
