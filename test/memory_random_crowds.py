#!/usr/bin/env python3
"""Draws ways for later clerks to use up the built server's memory while others are waiting.

Whatever they do, a clerk who was let in, with up to 64 KB behind its wait, goes on waiting, gets
its addenda and is told. To draw other rounds, give the first seed and the number of rounds.
"""
import contextlib
import itertools
import random
import sys
import time

from filling import ITEM, LONG_DOWNGRADED, LONG_HELD, Filler, late_for
from harness import Client, allow_many_clients, fresh_server, is_let_in

MAX_BEHIND = 64_000
EXPECTED = 10
RECORDS = [ITEM, LONG_DOWNGRADED, late_for("used"), LONG_HELD]
BATCHES = ["SUBMIT {} 1 1 600000", "SUBMIT {} 1 0 600000", "ADD {} 1 5", "STATUS {}"]
names = (f"n{n}" for n in itertools.count())


def batch(request, size):
    """Returns as many whole requests as fit in that many bytes."""
    text = ""
    while len(text) + len(line := request.format(next(names)) + "\n") <= size:
        text += line
    return text.encode()


def let_clerks_in(rng, operator):
    """Returns the clerks by their items, and how much more each may send."""
    waiting, behind = {}, rng.choice([0, 9000, 25_000, MAX_BEHIND])
    for item in itertools.islice(names, rng.choice([1, 10, 400])):
        clerk = Client()
        first = f"SUBMIT {item} 1000 {EXPECTED} 600000\n".encode()
        clerk.socket.sendall(first + batch("STATUS {}", behind))
        if not is_let_in(clerk, item, operator):
            clerk.close()
            break
        waiting[item] = clerk
    return waiting, MAX_BEHIND - behind


def send_latecomers(rng, server):
    """They read nothing, and may leave. A rush arrives while the server is held up."""
    request, size = rng.choice(BATCHES), rng.choice([0, 40, 25_000, MAX_BEHIND, 500_000])
    is_rush, do_leave, clerks = rng.random() < 0.5, rng.random() < 0.3, []
    batches = [batch(request, size) for _ in range(20 if size > MAX_BEHIND else 400)]
    with server.paused() if is_rush else contextlib.nullcontext():
        for requests in batches:
            clerks.append(Client())
            with contextlib.suppress(ConnectionError, BlockingIOError):
                clerks[-1].socket.setblocking(False)
                clerks[-1].socket.send(requests)
            if do_leave:
                clerks.pop().close()
    return clerks


def play(rng, server):
    operator, latecomers = Client(), []
    assert operator.ask("SUBMIT used 1 0 0") == "CLEARED used 1 0/0 full"
    with Filler() as filler:
        filler.add(rng.choice(RECORDS), rng.choice([0, 5000, 20_000]))
    waiting, spare = let_clerks_in(rng, operator)
    if rng.random() < 0.7:
        with Filler() as filler:
            filler.fill(rng.choice(RECORDS))

    for wave in range(2):
        latecomers += send_latecomers(rng, server)
        if wave == 0 and rng.random() < 0.7:
            for clerk in waiting.values():
                clerk.socket.sendall(batch("STATUS {}", spare))
        time.sleep(0.6)

    for item, clerk in waiting.items():
        status = operator.ask(f"STATUS {item}")
        assert status == f"WAITING {item} 1000 0/{EXPECTED}", status
        assert not clerk.has_news(), item
        if rng.random() < 0.2:
            assert clerk.hang_up() == f"CLEARED {item} 1000 0/{EXPECTED} downgraded hangup"
            continue
        for sequence in range(1, EXPECTED + 1):
            assert (reply := operator.ask(f"ADD {item} {sequence} 1")) == "APPLIED", reply
        assert clerk.read() == f"CLEARED {item} {1000 + EXPECTED} {EXPECTED}/{EXPECTED} full"
    return len(waiting)


allow_many_clients()
first, rounds = map(int, sys.argv[1:] or [0, 10])
waits = 0
for seed in range(first, first + rounds):
    print("seed", seed, flush=True)
    rng = random.Random(seed)
    with fresh_server(STET_MEMORY=f"{rng.randint(16, 24)}M") as server:
        waits += play(rng, server)
assert waits >= rounds, "too few clerks were let in to show anything"
