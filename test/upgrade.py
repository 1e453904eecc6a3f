#!/usr/bin/env python3
"""Starts the built server on the data that older builds left at a clean stop."""
from harness import Client, fresh_server

BEFORE_HOLDING = {
    "state_machine.0": b"\n" * 47 + bytes.fromhex(
        "373036303233333439202333203236300a0a3335363730313531323920302052c2deac436f6c6485030d2d96"
        "04a9f2a972d2601864186401c139f7c07e14c2deac4577686f6c6585030d2d9604a9f2a972d26402384a0118"
        "fa19970419e80302c0454cc2deac4363757485030d2d9604a9f2a972d2620203fb4a0702c139f7c07001c1fa"
        "cf83ad42684b73a51e0495fc277c640683d85d64632bd3436f6c64050100c1facf83ad42684b73a51e249afc"
        "277c640683d85d64632bd34577686f6c6518fa01010a0a323138343231333439362031200a"
    ),
    "state_machine.1": b"\n" + b"-" * 62 + b"\n",
}

# What that build listed.
CLEARED = [
    "CLEARED old 100 0/1 downgraded timeout",
    "CLEARED whole 1175 2/2 full",
    "CLEARED cut 10 1/2 downgraded interrupted",
]
LATE = [
    "LATE old 1 5 unapplied 2027-01-07T15:04:29.850884Z",
    "LATE whole 1 250 repeat 2027-01-07T15:04:29.852196Z",
]

# The second time around, it has read this build's own snapshot of those records.
with fresh_server(BEFORE_HOLDING) as server:
    for run in range(2):
        operator = Client()
        assert operator.ask("STATUS old") == CLEARED[0]
        assert operator.list("CLEARED") == CLEARED
        assert operator.list("LATE") == LATE
        assert operator.list("HELD") == []
        assert operator.ask(f"SUBMIT new-{run} 1 0 0") == f"CLEARED new-{run} 1 0/0 full"
        CLEARED.append(f"CLEARED new-{run} 1 0/0 full")
        server.stop()
        server.start()

BEFORE_MOVING = {
    "state_machine.0": b"\n" + b"-" * 62 + b"\n",
    "state_machine.1": b"\n" * 46 + bytes.fromhex(
        "33353634373733333736202332203234320a0a3432353833393131323520302052c2deac4577686f6c658503"
        "0d2d9604a9f2a972d2620118fa19e20419e80301c0454cc1facf840000503bad42684b02c0278b1eaddb4dfa"
        "7c640683d85d64632bd344676f6e650701c1facf840000503bad42684b02c0ed8d1e8ddc4dfa7c640683d85d"
        "64632bd34577686f6c650902c10fa083b416ad42684b001e31d94dfa7c640683d85d64632bd343306c640501"
        "c104fa040a0a323138343231333439362031200a"
    ),
}

with fresh_server(BEFORE_MOVING):
    operator = Client()
    assert operator.list("HELD") == ["HELD 0ld 1 5 2027-01-07T16:03:18.392113Z"]
    assert operator.ask("MOVE 0ld old") == "MOVED 1"
    assert operator.list("HELD") == ["HELD old 1 5 2027-01-07T16:03:18.392113Z"]
    assert operator.list("CLEARED") == ["CLEARED whole 1250 1/1 full"]
    assert operator.list("LATE") == [
        "LATE gone 1 7 discarded 2027-01-07T16:03:18.392749Z",
        "LATE whole 2 9 unexpected 2027-01-07T16:03:18.392973Z",
    ]

# This build had commands of its own for a waiting item's addenda, and `w` got one of each.
WITH_AWAITED_COMMANDS = {
    "state_machine.0": b"\n" + b"-" * 62 + b"\n",
    "state_machine.1": b"\n" * 46 + bytes.fromhex(
        "32353939343336373634202332203230320a0a3235333939373537313020302052c2deac417785030d2d9604"
        "a9f2a972d264010502071870186403c139f7c07001c1facf840000503bad42684b02c0278b1e41b704418064"
        "0683d85d64632bd3446a756e6b0101c10fa083b416ad42684b011ea3b6044180640683d85d64632bd3446b65"
        "70740901c104fa030a0a323138343231333439362031200a"
    ),
}

with fresh_server(WITH_AWAITED_COMMANDS):
    operator = Client()
    assert operator.list("CLEARED") == ["CLEARED w 112 2/3 downgraded interrupted"]
    assert operator.list("HELD") == ["HELD kept 1 9 2027-01-07T19:57:49.683363Z"]
    assert operator.list("LATE") == ["LATE junk 1 1 discarded 2027-01-07T19:57:49.683521Z"]
