"""Fills the built server's memory with records, for the memory_ scripts."""
import collections
import itertools

from harness import Client

MAX_REQUESTS = 500_000  # far more than fit in any script's limit
REFUSED = "ERR unavailable"

# A request that adds a record, and its reply. Each is formatted with a number that's used once.
Kind = collections.namedtuple("Kind", ["request", "reply"])
numbers = itertools.count(1)

ITEM = Kind("SUBMIT f{} 1 0 0", "CLEARED f{} 1 0/0 full")
LONG_ITEM = Kind("SUBMIT {:064} 1 0 0", "CLEARED {:064} 1 0/0 full")
LONG_DOWNGRADED = Kind("SUBMIT {:064} 1 1 0", "CLEARED {:064} 1 0/1 downgraded timeout")
HELD = Kind("ADD h{} 1 5", "HELD")
LONG_HELD = Kind("ADD h{:063} 1 5", "HELD")


def late_for(item):
    """The item has to have cleared."""
    return Kind(f"ADD {item} {{}} 5", "LATE")


class Filler:
    """Adds records on several connections, so that they share a sync."""

    def __init__(self, feeds=12, batch=100):
        self.feeds, self.batch = [Client() for _ in range(feeds)], batch
        self.accepted = collections.defaultdict(list)  # the numbers, for each kind

    def __enter__(self):
        return self

    def __exit__(self, *_):
        for feed in self.feeds:
            feed.close()

    def add(self, kind, count, feeds=None):
        """Sends that many and returns True, unless a whole round is refused first. One refusal
        says little, since memory goes up and down near the limit."""
        left, accepted = itertools.islice(numbers, count), self.accepted[kind]
        while True:
            batches = [(f, list(itertools.islice(left, self.batch))) for f in feeds or self.feeds]
            if not batches[0][1]:
                return True
            for feed, batch in batches:
                feed.socket.sendall("".join(kind.request.format(n) + "\n" for n in batch).encode())

            before = len(accepted)
            for feed, batch in batches:
                for number in batch:
                    if (reply := feed.read()) != REFUSED:
                        assert reply == kind.reply.format(number), reply
                        accepted.append(number)
            if len(accepted) == before:
                return False

    def fill(self, *kinds):
        # Many feeds fill it quickly, but hold memory themselves. So one alone takes what's left.
        for feeds, kind in itertools.product([self.feeds, self.feeds[:1]], kinds):
            assert not self.add(kind, MAX_REQUESTS, feeds), "the server never refused to grow"
