#!/usr/bin/env python3
"""Starts the built server with good and bad options, and checks its exit codes and its folder."""
import pathlib
import subprocess

from harness import PORT, PROGRAM, Client, fresh_server

LISTEN = ["--listen", f"127.0.0.1:{PORT}"]


def exit_code(*options):
    return subprocess.run([PROGRAM, *options], timeout=60).returncode


def check_exit_codes():
    assert exit_code() == 2
    assert exit_code(*LISTEN, "--colour") == 2
    with fresh_server():
        assert exit_code(*LISTEN, "--data", "other") == 1


def check_default_folder():
    """It's private, even under a umask that would let anyone in."""
    folder = pathlib.Path("data")
    assert not folder.exists()
    server = subprocess.Popen([PROGRAM, *LISTEN], stdout=subprocess.PIPE, umask=0)
    try:
        assert server.stdout.readline().startswith(b"listening")
        assert Client().ask("SUBMIT a 2 0 0") == "CLEARED a 2 0/0 full"
        server.terminate()
        assert server.wait(60) == 0
    finally:
        server.kill()
        server.wait()

    files = list(folder.rglob("*"))
    assert files
    for path in [folder, *files]:
        assert path.stat().st_mode & 0o077 == 0, path


check_exit_codes()
check_default_folder()
