#!/usr/bin/env python3
"""Fills the built server's memory, which a simulated server has no limit on.

Submissions and addenda then have to be refused and leave no trace, and waits have to end as usual.
"""
import itertools

from harness import Client, fresh_server, without_times

LIMIT = "16M"
FEEDS, BATCH = 40, 25
MAX_REQUESTS = 500_000  # far more than fit in the limit
REFUSED = "ERR unavailable"


class Filler:
    """Adds records, and keeps those that the server accepted."""

    def __init__(self):
        self.feeds = [Client() for _ in range(FEEDS)]
        self.numbers = itertools.count()
        self.cleared, self.late, self.held = [], [], []

    def submission(self):
        item = f"{next(self.numbers):064}"
        line = f"CLEARED {item} 1 0/0 full"
        return f"SUBMIT {item} 1 0 0", line, self.cleared, line

    def late_addendum(self):
        addendum = f"{0:064} {next(self.numbers)} 1"
        return f"ADD {addendum}", "LATE", self.late, f"LATE {addendum} unapplied"

    def early_addendum(self):
        addendum = f"{next(self.numbers):064} 1 1"
        return f"ADD {addendum}", "HELD", self.held, f"HELD {addendum}"

    def send_until_refused(self, request, feeds):
        """Stops once a whole round is refused, since memory goes up and down near the limit."""
        for _ in range(MAX_REQUESTS // (len(feeds) * BATCH)):
            batches = [(feed, [request() for _ in range(BATCH)]) for feed in feeds]
            for feed, batch in batches:
                feed.send("\n".join(line for line, *_ in batch))

            accepted = 0
            for feed, batch in batches:
                for _, success, records, record in batch:
                    reply = feed.read()
                    assert reply in (success, REFUSED), reply
                    if reply == success:
                        records.append(record)
                        accepted += 1
            if accepted == 0:
                return
        raise AssertionError("the server never refused to grow")

    def fill(self):
        # Many feeds fill it quickly, but hold memory themselves. So one alone takes what's left.
        for feeds in (self.feeds, self.feeds[:1]):
            self.send_until_refused(self.submission, feeds)
            self.send_until_refused(self.late_addendum, feeds)


with fresh_server(STET_MEMORY=LIMIT) as server:
    operator, clerks = Client(), [Client() for _ in range(5)]
    for i, clerk in enumerate(clerks):
        clerk.send(f"SUBMIT po-{i} 100 2 86400000")
        operator.await_status(f"po-{i}", f"WAITING po-{i} 100 0/2")
        assert operator.ask(f"ADD po-{i} 1 5") == "APPLIED"

    filler, ended = Filler(), []
    for i, clerk in enumerate(clerks[:-1]):
        filler.fill()
        ended.append(f"CLEARED po-{i} 105 1/2 downgraded hangup")
        assert clerk.hang_up() == ended[-1]

    filler.fill()
    server.stop()
    ended.append("CLEARED po-4 105 1/2 downgraded interrupted")
    assert clerks[-1].read() == ended[-1]

    server.start()
    assert sorted(Client().list("CLEARED")) == sorted(filler.cleared + ended)
    assert sorted(without_times(Client().list("LATE"))) == sorted(filler.late)

# Held addenda can fill it too. They can still be discarded then, and they all fit at a restart.
with fresh_server(STET_MEMORY=LIMIT) as server:
    filler = Filler()
    for feeds in (filler.feeds, filler.feeds[:1]):
        filler.send_until_refused(filler.early_addendum, feeds)
    assert filler.feeds[0].ask(f"DISCARD {filler.held.pop().split()[1]}") == "DISCARDED 1"
    server.stop()

    server.start()
    assert sorted(without_times(Client().list("HELD"))) == sorted(filler.held)
