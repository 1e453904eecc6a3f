#!/usr/bin/env python3
"""Has the built server hold as many addenda as it may, under many names and under few."""
import shutil
import subprocess

from harness import Client, start

MAX_HELD, MAX_ADDENDA = 50_000, 10_000
FEEDS = 100  # Their addenda share a sync.


def hold(addenda):
    feeds = [Client() for _ in range(FEEDS)]
    for i, feed in enumerate(feeds):
        feed.send("\n".join(f"ADD {addendum}" for addendum in addenda[i::FEEDS]))
    for i, feed in enumerate(feeds):
        assert all(feed.read() == "HELD" for _ in addenda[i::FEEDS])
        feed.close()


def without_times(lines):
    return [line.rpartition(" ")[0] for line in lines]


def restart_and_compare():
    """After a kill the server reads its log, and after a SIGTERM its snapshot."""
    global server
    lists = {name: Client().list(name) for name in ("HELD", "LATE", "CLEARED")}
    for stop, exit_code in [(subprocess.Popen.kill, -9), (subprocess.Popen.terminate, 0)]:
        stop(server)
        assert server.wait(60) == exit_code
        server = start()
        assert lists == {name: Client().list(name) for name in lists}


def check_many_names():
    addenda = [f"n-{n} 1 5" for n in range(1, MAX_HELD + 1)]
    hold(addenda)
    restart_and_compare()

    feed, clerk = Client(), Client()
    held = feed.list("HELD")
    assert sorted(without_times(held)) == sorted(f"HELD {addendum}" for addendum in addenda)
    assert feed.list(f"HELD {MAX_HELD - 1}") == held[-1:]

    assert feed.ask("ADD more 1 5") == "ERR held_full"
    assert feed.ask("ADD n-1 1 5") == "HELD"
    clerk.send("SUBMIT live 10 1 600000")
    feed.await_status("live", "WAITING live 10 0/1")
    assert feed.ask("ADD live 1 5") == "APPLIED"
    assert feed.ask("SUBMIT n-1 10 1 0") == "CLEARED n-1 15 1/1 full"
    assert feed.ask("ADD more 1 5") == "HELD"
    assert feed.ask("ADD more 2 5") == "ERR held_full"


def check_largest_items():
    names = [letter * 64 for letter in "abcde"]
    hold([f"{name} {n} {n}" for name in names for n in range(1, MAX_ADDENDA + 1)])
    client = Client()
    assert client.ask("ADD more 1 5") == "ERR held_full"
    held = without_times(client.list("HELD"))

    whole, unexpected, discarded = names[:3]
    total = sum(range(MAX_ADDENDA + 1))
    assert (
        client.ask(f"SUBMIT {whole} 0 {MAX_ADDENDA} 0")
        == f"CLEARED {whole} {total} {MAX_ADDENDA}/{MAX_ADDENDA} full"
    )
    assert client.ask(f"SUBMIT {unexpected} 0 0 0") == f"CLEARED {unexpected} 0 0/0 full"
    assert client.ask(f"DISCARD {discarded}") == f"DISCARDED {MAX_ADDENDA}"

    assert without_times(client.list("LATE")) == [
        f"LATE {line.removeprefix('HELD ')} {kind}"
        for name, kind in [(unexpected, "unexpected"), (discarded, "discarded")]
        for line in held
        if name in line
    ]
    assert without_times(client.list("HELD")) == [
        line for line in held if line.split()[1] in names[3:]
    ]
    restart_and_compare()


for check in (check_many_names, check_largest_items):
    server = start()
    try:
        check()
    finally:
        server.kill()
        server.wait()
        shutil.rmtree("records")
