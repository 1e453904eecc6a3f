#!/usr/bin/env python3
"""Has the built server hold as many addenda as it may, under many names and few, and move them."""
import time

from harness import Client, all_lists, fresh_server, restart_and_compare, without_times

MAX_HELD, MAX_ADDENDA = 50_000, 10_000
FEEDS = 100  # Their addenda share a sync.


def hold(addenda):
    feeds = [Client() for _ in range(FEEDS)]
    for i, feed in enumerate(feeds):
        feed.send("\n".join(f"ADD {addendum}" for addendum in addenda[i::FEEDS]))
    for i, feed in enumerate(feeds):
        assert all(feed.read() == "HELD" for _ in addenda[i::FEEDS])
        feed.close()


def check_many_names(server):
    addenda = [f"n-{n} 1 5" for n in range(1, MAX_HELD + 1)]
    hold(addenda)
    restart_and_compare(server, all_lists())

    feed, clerk = Client(), Client()
    held = feed.list("HELD")
    assert sorted(without_times(held)) == sorted(f"HELD {addendum}" for addendum in addenda)
    assert feed.list(f"HELD {MAX_HELD - 1}") == held[-1:]

    assert feed.ask("ADD more 1 5") == "ERR held_full"
    assert feed.ask("ADD n-1 1 5") == "HELD"
    clerk.send("SUBMIT live 10 1 600000")
    feed.await_status("live", "WAITING live 10 0/1")
    assert feed.ask("ADD live 1 5") == "APPLIED"
    assert feed.ask("SUBMIT n-1 10 1 0") == "CLEARED n-1 15 1/1 full"
    assert feed.ask("ADD more 1 5") == "HELD"
    assert feed.ask("ADD more 2 5") == "ERR held_full"


def check_largest_items(server):
    names = [letter * 64 for letter in "abcde"]
    hold([f"{name} {n} {n}" for name in names for n in range(1, MAX_ADDENDA + 1)])
    client = Client()
    assert client.ask("ADD more 1 5") == "ERR held_full"
    held = without_times(client.list("HELD"))

    whole, unexpected, discarded = names[:3]
    total = sum(range(MAX_ADDENDA + 1))
    assert (
        client.ask(f"SUBMIT {whole} 0 {MAX_ADDENDA} 0")
        == f"CLEARED {whole} {total} {MAX_ADDENDA}/{MAX_ADDENDA} full"
    )
    assert client.ask(f"SUBMIT {unexpected} 0 0 0") == f"CLEARED {unexpected} 0 0/0 full"
    assert client.ask(f"DISCARD {discarded}") == f"DISCARDED {MAX_ADDENDA}"

    assert without_times(client.list("LATE")) == [
        f"LATE {line.removeprefix('HELD ')} {kind}"
        for name, kind in [(unexpected, "unexpected"), (discarded, "discarded")]
        for line in held
        if name in line
    ]
    assert without_times(client.list("HELD")) == [
        line for line in held if line.split()[1] in names[3:]
    ]
    restart_and_compare(server, all_lists())


def check_move_when_full(_server):
    hold([f"n-{n} 1 5" for n in range(1, MAX_HELD + 1)])
    client = Client()
    assert client.ask("MOVE n-1 right") == "MOVED 1"
    assert client.ask("ADD more 1 5") == "ERR held_full"
    assert client.ask("SUBMIT right 10 1 0") == "CLEARED right 15 1/1 full"
    assert client.ask("ADD more 1 5") == "HELD"


def check_largest_moves(server):
    odd, even, twin, other, late, right, waiting = [letter * 64 for letter in "abcdefg"]
    numbers = range(1, MAX_ADDENDA + 1)
    hold([f"{name} {n} {n}" for n in numbers for name in (odd if n % 2 else even, other, late)])
    hold([f"{name} {n} {n}" for n in numbers for name in (twin, "stays")])
    operator, clerk = Client(), Client()
    assert operator.ask("ADD more 1 5") == "ERR held_full"
    held = operator.list("HELD")

    assert operator.ask(f"MOVE {odd} {even}") == f"MOVED {MAX_ADDENDA // 2}"
    assert operator.ask(f"MOVE {even} {right}") == f"MOVED {MAX_ADDENDA}"
    assert operator.ask(f"MOVE {twin} {right}") == f"MOVED {MAX_ADDENDA}"
    held = [line.replace(odd, right).replace(even, right) for line in held if twin not in line]
    assert operator.list("HELD") == held

    # Statuses are asked for all through the move.
    before = f"WAITING {waiting} 0 0/{MAX_ADDENDA}"
    after = f"CLEARED {waiting} {sum(numbers)} {MAX_ADDENDA}/{MAX_ADDENDA} full"
    clerk.send(f"SUBMIT {waiting} 0 {MAX_ADDENDA} 600000")
    watcher = Client()
    watcher.await_status(waiting, before)
    operator.send(f"MOVE {other} {waiting}")
    deadline = time.monotonic() + 60
    while (status := watcher.ask(f"STATUS {waiting}")) != after:
        assert status == before and time.monotonic() < deadline, status
    assert operator.read() == f"MOVED {MAX_ADDENDA}" and clerk.read() == after

    assert operator.ask(f"MOVE {late} {waiting}") == f"MOVED {MAX_ADDENDA}"
    assert without_times(operator.list("LATE")) == [
        f"LATE {line.removeprefix('HELD ').replace(late, waiting)} repeat"
        for line in without_times(held)
        if late in line
    ]
    restart_and_compare(server, all_lists())
    assert Client().ask(f"SUBMIT {right} 0 {MAX_ADDENDA} 0") == after.replace(waiting, right)


for check in (check_many_names, check_largest_items, check_move_when_full, check_largest_moves):
    with fresh_server() as server:
        check(server)
