"""Starts the built server and talks to it, for the scripts in this folder.

The test runner starts each script in an empty folder, and sets PROGRAM and PORT.
"""
import os
import resource
import socket
import subprocess
import time

PROGRAM, PORT = os.environ["PROGRAM"], int(os.environ["PORT"])


def command(port):
    return [PROGRAM, "--listen", f"127.0.0.1:{port}", "--data", "records"]


def start(max_files=None, **variables):
    def limit_files():
        if max_files:
            resource.setrlimit(resource.RLIMIT_NOFILE, (max_files, max_files))

    process = subprocess.Popen(
        command(PORT), stdout=subprocess.PIPE, env=os.environ | variables, preexec_fn=limit_files
    )
    assert process.stdout.readline().startswith(b"listening")
    return process


class Client:
    def __init__(self):
        self.socket = socket.create_connection(("127.0.0.1", PORT), timeout=120)
        self.replies = self.socket.makefile("r")

    def send(self, line):
        self.socket.sendall(f"{line}\n".encode())

    def read(self):
        line = self.replies.readline()
        assert line, "the server closed the connection"
        return line.rstrip("\n")

    def ask(self, line):
        self.send(line)
        return self.read()

    def list(self, name):
        lines = [self.ask(f"LIST {name}")]
        while not lines[-1].startswith("END"):
            lines.append(self.read())
        assert lines.pop() == f"END {len(lines)}"
        return lines

    def await_status(self, item, expected):
        deadline = time.monotonic() + 60
        while (status := self.ask(f"STATUS {item}")) != expected:
            assert time.monotonic() < deadline, status
            time.sleep(0.01)

    def hang_up(self):
        """Closes only the sending side, and returns the reply."""
        self.socket.shutdown(socket.SHUT_WR)
        return self.read()

    def close(self):
        self.replies.close()
        self.socket.close()
