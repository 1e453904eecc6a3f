#!/usr/bin/env python3
"""Crowds the built server with waiting clerks, under a real limit on its files or its memory."""
import itertools

from harness import Client, allow_many_clients, fresh_server

# Each limit, with the numbers of connections and of waiting clerks that README.md gives for it.
LIMITS = [({"max_files": 1024}, 704, 528), ({"STET_MEMORY": "16M"}, 64, 48)]


def turned_away(requests, client=None):
    client = client or Client()
    assert (reply := client.ask(requests)) == "ERR server_full", reply
    assert client.replies.read() == ""
    return client


def waiting(item, base, operator):
    clerk = Client()
    clerk.send(f"SUBMIT {item} {base} 1 600000")
    operator.await_status(item, f"WAITING {item} {base} 0/1")
    return clerk


def check_crowd(connections, places):
    operator = Client()
    clerks = {n: waiting(f"po-{n}", 1000, operator) for n in range(1, places + 1)}
    operator.close()

    # `others` keeps the sockets open at this end.
    others = [turned_away("SUBMIT extra 500 1 600000\nSUBMIT behind 5 0 0")]
    operator = Client()
    assert operator.ask("STATUS extra") == operator.ask("STATUS behind") == "ERR unknown_item"

    others += [turned_away(f"SUBMIT more-{n} 1 1 600000") for n in range(connections)]
    assert operator.list("CLEARED") == []

    hasty = Client()
    assert hasty.ask("SUBMIT none 700 0 600000") == "CLEARED none 700 0/0 full"
    assert hasty.ask("SUBMIT now 800 2 0") == "CLEARED now 800 0/2 downgraded timeout"

    assert hasty.ask("ADD early 1 11") == "HELD"
    others.append(turned_away("SUBMIT early 400 2 600000"))
    assert hasty.ask("ADD early 2 4") == "HELD"
    assert hasty.ask("SUBMIT early 400 2 600000") == "CLEARED early 415 2/2 full"

    feed = Client()
    assert feed.ask("ADD po-1 1 250") == "APPLIED"
    assert clerks[1].read() == "CLEARED po-1 1250 1/1 full"
    others.append(waiting("extra", 500, operator))
    turned_away("SUBMIT again 1 1 600000", clerks[1])

    clerks[2].close()
    operator.await_status("po-2", "CLEARED po-2 1000 0/1 downgraded hangup")
    refused = Client()
    assert refused.ask("SUBMIT po-1 1 1 600000") == "ERR exists"
    others.append(waiting("again", 1, operator))

    # Connections that aren't waiting can have all the rest, and no more.
    for _ in range(connections - places - len([operator, hasty, feed, refused])):
        others.append(Client())
        assert others[-1].ask("STATUS again") == "WAITING again 1 0/1"
    turned_away("STATUS again")

    for n in range(3, places + 1):
        assert feed.ask(f"ADD po-{n} 1 250") == "APPLIED"
        assert clerks[n].read() == f"CLEARED po-{n} 1250 1/1 full"


def check_rush(server, held):
    """More clerks than there are connections arrive at once, with a feed right behind them."""
    operator = Client()
    first = waiting("first", 1000, operator)
    for n, sequence in itertools.product(range(800), held):
        assert operator.ask(f"ADD po-{n} {sequence} 5") == "HELD"
    operator.close()

    with server.paused():
        clerks = [Client() for _ in range(800)]
        for n, clerk in enumerate(clerks):
            clerk.send(f"SUBMIT po-{n} 1000 1 600000")
        feed = Client()
        feed.send("ADD first 1 250")
    assert (reply := feed.read()) == "APPLIED", reply
    assert first.read() == "CLEARED first 1250 1/1 full"


allow_many_clients()
for limit, connections, places in LIMITS:
    with fresh_server(**limit):
        check_crowd(connections, places)
    for held in ([], [2]):  # the numbers that are held for each item, which expects just number 1
        with fresh_server(**limit) as server:
            check_rush(server, held)
