#!/usr/bin/env python3
"""Runs the built server on real sockets and a real disk, at the largest sizes that it allows."""
import time

from harness import PORT, Client, all_lists, exit_code, fresh_server, restart_and_compare

MAX_ADDENDA = 10_000
MAX_CENTS = 2**63 - 1
CLERKS = 300
MAX_BATCH_BYTES = 4 << 20


def check_largest_item():
    clerk, feed, item = Client(), Client(), "x" * 64
    base = MAX_CENTS - MAX_ADDENDA
    clerk.send(f"SUBMIT {item} {base} {MAX_ADDENDA} 86400000")
    feed.await_status(item, f"WAITING {item} {base} 0/{MAX_ADDENDA}")
    for sequence in range(1, MAX_ADDENDA):
        assert feed.ask(f"ADD {item} {sequence} 1") == "APPLIED"
    assert feed.ask(f"ADD {item} {MAX_ADDENDA} 2") == "ERR overflow"
    assert feed.ask(f"ADD {item} {MAX_ADDENDA} 1") == "APPLIED"
    assert clerk.read() == f"CLEARED {item} {MAX_CENTS} {MAX_ADDENDA}/{MAX_ADDENDA} full"


def check_many_clerks():
    """All of them wait at once. Then half hang up, and half get their addendum in time."""
    clerks, feed = [Client() for _ in range(CLERKS)], Client()
    for i, clerk in enumerate(clerks):
        clerk.send(f"SUBMIT po-{i} {i} 1 600000")
    for i in range(CLERKS):
        feed.await_status(f"po-{i}", f"WAITING po-{i} {i} 0/1")

    for i, clerk in enumerate(clerks):
        if i % 2:
            clerk.close()
            feed.await_status(f"po-{i}", f"CLEARED po-{i} {i} 0/1 downgraded hangup")
            assert feed.ask(f"ADD po-{i} 1 5") == "LATE"
        else:
            assert feed.ask(f"ADD po-{i} 1 5") == "APPLIED"
            assert clerk.read() == f"CLEARED po-{i} {i + 5} 1/1 full"


def check_hang_up_behind_a_batch():
    """A hang-up only arrives once the server has read all that was sent before it."""
    clerk, feed, request = Client(), Client(), "STATUS batch\n"
    clerk.send("SUBMIT batch 3 1 600000")
    feed.await_status("batch", "WAITING batch 3 0/1")
    clerk.send((request * (MAX_BATCH_BYTES // len(request))).rstrip())
    clerk.close()
    feed.await_status("batch", "CLEARED batch 3 0/1 downgraded hangup")
    assert feed.ask("ADD batch 1 5") == "LATE"


def check_feed_that_leaves():
    """It sends more than the server reads at a time, and closes without reading any reply."""
    clerk, feed, operator, count = Client(), Client(), Client(), 1500
    clerk.send(f"SUBMIT unread 0 {count} 30000")
    operator.await_status("unread", f"WAITING unread 0 0/{count}")
    feed.send("\n".join(f"ADD unread {i + 1} 1" for i in range(count)))
    feed.close()
    assert (reply := clerk.read()) == f"CLEARED unread {count} {count}/{count} full", reply


def check_hang_up_while_busy(server):
    """The server comes back to find the feed's socket ready first, though the hang-up came first."""
    clerk, feed = Client(), Client()
    clerk.send("SUBMIT stalled 3 1 600000")
    feed.await_status("stalled", "WAITING stalled 3 0/1")
    with server.paused():
        feed.socket.sendall(b"ADD stalled")
        clerk.close()
        time.sleep(0.1)
        feed.send(" 1 5")
        time.sleep(0.1)
    assert (reply := feed.read()) == "LATE", reply
    assert feed.ask("STATUS stalled") == "CLEARED stalled 3 0/1 downgraded hangup"


with fresh_server() as server:
    check_largest_item()
    check_many_clerks()
    check_hang_up_behind_a_batch()
    check_feed_that_leaves()
    check_hang_up_while_busy(server)
    assert Client().ask("SUBMIT brief 7 1 50") == "CLEARED brief 7 0/1 downgraded timeout"
    second = ["--listen", f"127.0.0.1:{PORT + 1}", "--data", "records"]
    assert exit_code(*second) == 3, "the data isn't locked"

    clerk, operator = Client(), Client()
    clerk.send("SUBMIT cut-off 9 1 600000")
    operator.await_status("cut-off", "WAITING cut-off 9 0/1")
    lists = all_lists()
    lists["CLEARED"].append("CLEARED cut-off 9 0/1 downgraded interrupted")
    assert (len(lists["CLEARED"]), len(lists["LATE"])) == (CLERKS + 6, CLERKS // 2 + 2)
    restart_and_compare(server, lists)
