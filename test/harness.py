"""Starts the built server and talks to it, for the scripts in this folder.

The test runner starts each script in an empty folder, and sets PROGRAM and PORT.
"""
import contextlib
import os
import pathlib
import resource
import select
import shutil
import signal
import socket
import subprocess
import time

PROGRAM, PORT = os.environ["PROGRAM"], int(os.environ["PORT"])


class Server:
    """The built program. Unless `folder` is None, it's given that for its data."""

    def __init__(self, folder="records", max_files=None, **variables):
        self.options = ["--listen", f"127.0.0.1:{PORT}"] + (["--data", folder] if folder else [])
        self.max_files, self.variables, self.process = max_files, variables, None

    def start(self):
        def limit_files():
            if self.max_files:
                resource.setrlimit(resource.RLIMIT_NOFILE, (self.max_files, self.max_files))

        self.process = subprocess.Popen(
            [PROGRAM, *self.options],
            stdout=subprocess.PIPE,
            env=os.environ | self.variables,
            preexec_fn=limit_files,
        )
        assert self.process.stdout.readline().startswith(b"listening")

    def stop(self):
        self.process.terminate()
        assert self.process.wait(60) == 0

    def kill(self):
        self.process.kill()
        assert self.process.wait(60) == -signal.SIGKILL

    @contextlib.contextmanager
    def paused(self):
        """Holds the server up, as a long snapshot would."""
        self.process.send_signal(signal.SIGSTOP)
        os.waitpid(self.process.pid, os.WUNTRACED)
        yield
        self.process.send_signal(signal.SIGCONT)


@contextlib.contextmanager
def fresh_server(files=None, **settings):
    """Starts a server with no data, or with just these files, and leaves nothing behind."""
    if files:
        os.mkdir("records", 0o700)
        for name, contents in files.items():
            pathlib.Path("records", name).write_bytes(contents)

    server = Server(**settings)
    try:
        server.start()
        yield server
    finally:
        if server.process:
            server.process.kill()
            server.process.wait()
        shutil.rmtree("records", ignore_errors=True)


def exit_code(*options):
    """Runs the program with options that it shouldn't start with."""
    return subprocess.run([PROGRAM, *options], timeout=60).returncode


class Client:
    def __init__(self):
        self.socket = socket.create_connection(("127.0.0.1", PORT), timeout=120)
        self.replies = self.socket.makefile("r")

    def send(self, line):
        self.socket.sendall(f"{line}\n".encode())

    def read(self):
        line = self.replies.readline()
        assert line, "the server closed the connection"
        return line.rstrip("\n")

    def ask(self, line):
        self.send(line)
        return self.read()

    def has_news(self):
        """Says whether anything has arrived since the last read, even a reset."""
        poll = select.poll()
        poll.register(self.socket, select.POLLIN)
        return bool(poll.poll(0))

    def list(self, name):
        lines = [self.ask(f"LIST {name}")]
        while not lines[-1].startswith("END"):
            lines.append(self.read())
        assert lines.pop() == f"END {len(lines)}"
        return lines

    def await_status(self, item, expected):
        deadline = time.monotonic() + 60
        while (status := self.ask(f"STATUS {item}")) != expected:
            assert time.monotonic() < deadline, status
            time.sleep(0.01)

    def hang_up(self):
        """Closes only the sending side, and returns the reply."""
        self.socket.shutdown(socket.SHUT_WR)
        return self.read()

    def close(self):
        self.replies.close()
        self.socket.close()


def without_times(lines):
    return [line.rpartition(" ")[0] for line in lines]


def all_lists():
    return {name: Client().list(name) for name in ("HELD", "LATE", "CLEARED")}


def restart_and_compare(server, lists):
    """After a kill the server reads its log, and after a SIGTERM its snapshot."""
    for end in (server.kill, server.stop):
        end()
        server.start()
        assert all_lists() == lists


def allow_many_clients():
    _, most_files = resource.getrlimit(resource.RLIMIT_NOFILE)
    resource.setrlimit(resource.RLIMIT_NOFILE, (most_files, most_files))


def is_let_in(clerk, item, operator):
    """Waits until the clerk's item is waiting, or the clerk has been turned away."""
    deadline = time.monotonic() + 60
    while not clerk.has_news():
        if operator.ask(f"STATUS {item}").startswith("WAITING"):
            return True
        assert time.monotonic() < deadline
    assert (reply := clerk.read()) == "ERR server_full", reply
    assert (status := operator.ask(f"STATUS {item}")) == "ERR unknown_item", status
    return False
