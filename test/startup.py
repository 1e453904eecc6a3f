#!/usr/bin/env python3
"""Starts the built server with good and bad options, and checks its exit codes and its folder."""
import os
import pathlib

from harness import PORT, Client, exit_code, fresh_server

LISTEN = ["--listen", f"127.0.0.1:{PORT}"]


def check_exit_codes():
    assert exit_code() == 2
    assert exit_code(*LISTEN, "--colour") == 2
    with fresh_server():
        assert exit_code(*LISTEN, "--data", "other") == 1


def check_default_folder():
    """It's private, even under a umask that would let anyone in."""
    folder = pathlib.Path("data")
    assert not folder.exists()
    os.umask(0)
    with fresh_server(folder=None) as server:
        assert Client().ask("SUBMIT a 2 0 0") == "CLEARED a 2 0/0 full"
        server.stop()

    files = list(folder.rglob("*"))
    assert files
    for path in [folder, *files]:
        assert path.stat().st_mode & 0o077 == 0, path


check_exit_codes()
check_default_folder()
