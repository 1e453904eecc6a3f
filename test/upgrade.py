#!/usr/bin/env python3
"""Starts the built server on the data that a build from before held addenda left at a clean stop."""
import os

from harness import Client, start

OLD_FILES = {
    "state_machine.0": b"\n" * 47 + bytes.fromhex(
        "373036303233333439202333203236300a0a3335363730313531323920302052c2deac436f6c6485030d2d96"
        "04a9f2a972d2601864186401c139f7c07e14c2deac4577686f6c6585030d2d9604a9f2a972d26402384a0118"
        "fa19970419e80302c0454cc2deac4363757485030d2d9604a9f2a972d2620203fb4a0702c139f7c07001c1fa"
        "cf83ad42684b73a51e0495fc277c640683d85d64632bd3436f6c64050100c1facf83ad42684b73a51e249afc"
        "277c640683d85d64632bd34577686f6c6518fa01010a0a323138343231333439362031200a"
    ),
    "state_machine.1": b"\n" + b"-" * 62 + b"\n",
}

# What that build listed.
CLEARED = [
    "CLEARED old 100 0/1 downgraded timeout",
    "CLEARED whole 1175 2/2 full",
    "CLEARED cut 10 1/2 downgraded interrupted",
]
LATE = [
    "LATE old 1 5 unapplied 2027-01-07T15:04:29.850884Z",
    "LATE whole 1 250 repeat 2027-01-07T15:04:29.852196Z",
]

os.mkdir("records", 0o700)
for name, contents in OLD_FILES.items():
    with open(f"records/{name}", "wb") as file:
        file.write(contents)

# The second start reads this build's own snapshot of those records.
for run in range(2):
    server = start()
    try:
        operator = Client()
        assert operator.ask("STATUS old") == CLEARED[0]
        assert operator.list("CLEARED") == CLEARED
        assert operator.list("LATE") == LATE
        assert operator.list("HELD") == []
        assert operator.ask(f"SUBMIT new-{run} 1 0 0") == f"CLEARED new-{run} 1 0/0 full"
        CLEARED.append(f"CLEARED new-{run} 1 0/0 full")
        server.terminate()
        assert server.wait(60) == 0
    finally:
        server.kill()
        server.wait()
