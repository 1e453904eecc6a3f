#!/usr/bin/env python3
"""Fills the built server's memory with records. A waiting item must still get its addenda."""
from filling import ITEM, Filler, late_for
from harness import Client, fresh_server

LIMIT = "16M"

with fresh_server(STET_MEMORY=LIMIT) as server:
    feed, clerk = Client(), Client()
    assert feed.ask("ADD typo 2 7") == "HELD"
    clerk.send("SUBMIT w 100 2 600000")
    feed.await_status("w", "WAITING w 100 0/2")
    filler = Filler()  # Closing its feeds would give some memory back.
    filler.fill(ITEM, late_for("f1"))

    assert (reply := feed.ask("ADD w 1 5")) == "APPLIED", reply
    assert (reply := feed.ask("MOVE typo w")) == "MOVED 1", reply
    assert clerk.read() == "CLEARED w 112 2/2 full"

    server.kill()
    server.start()
    assert Client().ask("STATUS w") == "CLEARED w 112 2/2 full"
