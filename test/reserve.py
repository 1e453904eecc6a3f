#!/usr/bin/env python3
"""Fills the built server's memory with records. A waiting item must still get its addenda."""
import itertools

from harness import Client, start

LIMIT = "16M"


def send_until_refused(client, requests):
    assert any(client.ask(request) == "ERR unavailable" for request in requests)


server = start(STET_MEMORY=LIMIT)
try:
    feed, clerk, filler = Client(), Client(), Client()
    assert feed.ask("ADD typo 2 7") == "HELD"
    clerk.send("SUBMIT w 100 2 600000")
    feed.await_status("w", "WAITING w 100 0/2")
    send_until_refused(filler, (f"SUBMIT f{n} 1 0 0" for n in range(1, 500_000)))
    send_until_refused(filler, itertools.repeat("ADD f1 1 5", 500_000))

    assert (reply := feed.ask("ADD w 1 5")) == "APPLIED", reply
    assert (reply := feed.ask("MOVE typo w")) == "MOVED 1", reply
    assert clerk.read() == "CLEARED w 112 2/2 full"

    server.kill()
    server.wait()
    server = start(STET_MEMORY=LIMIT)
    assert Client().ask("STATUS w") == "CLEARED w 112 2/2 full"
finally:
    server.kill()
    server.wait()
