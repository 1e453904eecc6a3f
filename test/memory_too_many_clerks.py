#!/usr/bin/env python3
"""Sends the built server more clerks than its memory has room for. Those who wait mustn't pay."""
from filling import ITEM, Filler
from harness import Client, allow_many_clients, fresh_server, is_let_in

CLERKS = 1228


def check(records, submissions):
    operator, feed = Client(), Client()
    with Filler(feeds=48) as filler:
        filler.add(ITEM, records)
    assert len(filler.accepted[ITEM]) == records

    clerks, waiting = [], []
    for i in range(CLERKS):
        clerks.append(Client())
        clerks[i].send("\n".join(f"SUBMIT c{i}-{j} 1000 1 600000" for j in range(submissions)))
        if is_let_in(clerks[i], f"c{i}-0", operator):
            waiting.append(i)

    assert waiting[0] == 0
    assert (cleared := operator.list(f"CLEARED {records}")) == [], (len(cleared), cleared[0])
    for i in waiting:
        assert (reply := feed.ask(f"ADD c{i}-0 1 5")) == "APPLIED", reply
        assert clerks[i].read() == f"CLEARED c{i}-0 1005 1/1 full"
        if submissions > 1:
            operator.await_status(f"c{i}-1", f"WAITING c{i}-1 1000 0/1")
    print(f"{len(waiting)} clerks waited, with {records} items on record")


allow_many_clients()
for records, submissions in [(0, 800), (160_000, 300), (160_000, 1)]:
    with fresh_server(STET_MEMORY="64M"):
        check(records, submissions)
