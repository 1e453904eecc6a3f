#!/usr/bin/env python3
"""Has clerks' networks vanish from the built server, and other clerks stay quiet. Takes 5 minutes.

Run it in an empty folder, with PROGRAM and PORT set as for the scripts in test/. It needs Linux.
"""
import ctypes
import os
import socket
import struct
import sys
import time
from concurrent.futures import ThreadPoolExecutor

sys.path.insert(0, os.path.join(os.path.dirname(os.path.abspath(__file__)), "..", "test"))
from harness import Client, fresh_server

SO_ATTACH_FILTER = 26
DROP_ALL = ctypes.create_string_buffer(struct.pack("HBBI", 0x06, 0, 0, 0))
HOUR = 3_600_000
LARGE_BATCH = "\nSTATUS a1" * 100_000


def vanish(clerk):
    """Nothing more reaches the clerk, so it acknowledges nothing."""
    time.sleep(0.5)  # so that it has nothing left to send again
    program = struct.pack("HP", 1, ctypes.addressof(DROP_ALL))
    clerk.socket.setsockopt(socket.SOL_SOCKET, SO_ATTACH_FILTER, program)


def submit_two(name, first_wait=HOUR, between="", behind=""):
    clerk, feed = Client(), Client()
    clerk.send(f"SUBMIT {name}1 100 1 {first_wait}\n{between}SUBMIT {name}2 100 1 {HOUR}{behind}")
    feed.await_status(f"{name}1", f"WAITING {name}1 100 0/1")
    return clerk, feed


def expect_hang_up(feed, item, since):
    time.sleep(since + 200 - time.monotonic())
    status = feed.ask(f"STATUS {item}")
    assert status == f"CLEARED {item} 100 0/1 downgraded hangup", status
    assert feed.ask(f"ADD {item} 1 5") == "LATE"


def check_missed_clearing(name, delay=0, **requests):
    clerk, feed = submit_two(name, **requests)
    vanish(clerk)
    time.sleep(delay)
    assert feed.ask(f"ADD {name}1 1 5") == "APPLIED"
    expect_hang_up(feed, f"{name}2", time.monotonic())


def check_missed_timeout(name):
    deadline = time.monotonic() + 2
    clerk, feed = submit_two(name, first_wait=2000)
    vanish(clerk)
    expect_hang_up(feed, f"{name}2", deadline)


def check_no_reply_due(name, **requests):
    clerk, feed = submit_two(name, **requests)
    since = time.monotonic()
    vanish(clerk)
    expect_hang_up(feed, f"{name}1", since)


def check_backed_up(name):
    """The clerk has left more unread than its own system holds, and then vanishes."""
    clerk, feed = submit_two(name, between="ADD\n" * 12_000)
    assert feed.ask(f"ADD {name}1 1 5") == "APPLIED"
    feed.await_status(f"{name}2", f"WAITING {name}2 100 0/1")
    since = time.monotonic()
    vanish(clerk)
    expect_hang_up(feed, f"{name}2", since)


def check_quiet_clerk(name, behind=""):
    clerk, feed = submit_two(name, behind=behind)
    assert feed.ask(f"ADD {name}1 1 5") == "APPLIED"
    time.sleep(300)
    assert feed.ask(f"ADD {name}2 1 5") == "APPLIED"
    assert [clerk.read(), clerk.read()] == [f"CLEARED {name}{n} 105 1/1 full" for n in (1, 2)]


CHECKS = [
    lambda: check_missed_clearing("a"),
    lambda: check_missed_timeout("timed"),
    lambda: check_missed_clearing("later", delay=90),
    lambda: check_missed_clearing("chatty", between="STATUS a1\n" * 500),
    lambda: check_missed_clearing("large", behind=LARGE_BATCH),
    lambda: check_no_reply_due("lone"),
    lambda: check_no_reply_due("lone-large", behind=LARGE_BATCH),
    lambda: check_backed_up("deaf"),
    lambda: check_quiet_clerk("b"),
    lambda: check_quiet_clerk("quiet-large", behind=LARGE_BATCH),
]

with fresh_server(), ThreadPoolExecutor(len(CHECKS)) as pool:
    outcomes = [future.exception() for future in [pool.submit(check) for check in CHECKS]]
    assert not any(outcomes), outcomes
