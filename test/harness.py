"""What the scripts share. The test runner sets PROGRAM and PORT."""
import contextlib
import os
import resource
import socket
import subprocess
from datetime import datetime

TOKEN = "a-token-for-the-tests"
PORT = int(os.environ["PORT"])
MAX_BOATS, MAX_STARTS, MAX_FLEETS_IN_START = 10_000, 200, 32


def launch(data, host="127.0.0.1", port=PORT, token=TOKEN, files=None, **options):
    """Starts the broker, with no --data or no token if that's None. `options` are for Popen."""
    command = [os.environ["PROGRAM"], "--listen", f"{host}:{port}"]
    if data:
        command += ["--data", data]
    if files:
        command = ["sh", "-c", f'ulimit -n {files} && exec "$@"', "sh", *command]
    environment = {name: value for name, value in os.environ.items() if name != "COMMITTEE_TOKEN"}
    if token:
        environment["COMMITTEE_TOKEN"] = token
    return subprocess.Popen(command, env=environment, stdout=subprocess.PIPE, text=True, **options)


@contextlib.contextmanager
def broker(data, **options):
    """Runs the broker for the length of the block, and then kills it, as a crash would."""
    with launch(data, **options) as process:
        try:
            assert process.stdout.readline().startswith("listening"), "the broker didn't start"
            yield process
        finally:
            process.kill()


def fail_to_start(data, **options):
    """Returns the exit code and the log of a broker that ends without listening."""
    with launch(data, stderr=subprocess.PIPE, **options) as process:
        try:
            output, log = process.communicate(timeout=30)
        finally:
            process.kill()
    assert "listening" not in output, output
    return process.returncode, log


class Client:
    def __init__(self, greeting):
        self.socket = socket.create_connection(("127.0.0.1", PORT), timeout=30)
        self.input = self.socket.makefile()
        self.welcome = self.ask(greeting)

    def ask(self, line):
        self.socket.sendall(f"{line}\n".encode())
        return self.read()

    def read(self):
        line = self.input.readline()
        assert line, "the broker closed the connection"
        return line.split()

    def command(self, line):
        reply = self.ask(line)
        assert reply[0] == "OK", (line, reply)
        return reply[1:]

    def commands(self, *lines):
        for line in lines:
            self.command(line)

    def order(self):
        return [self.read() for _ in range(int(self.command("ORDER")[0]))]

    def penalties(self, start):
        count, _, flag = self.command(f"PENALTIES {start}")
        return flag, [self.read() for _ in range(int(count))]

    def next_signal(self):
        while (words := self.read())[0] == "ENDED":
            pass
        assert words[0] == "SIGNAL", words
        return words[1:]

    def wait_for_gun(self):
        while self.next_signal()[0] != "STARTED":
            pass

    def expect(self, *words):
        heard = self.next_signal()
        assert heard == list(words), (heard, words)


def sign_in():
    officer = Client(f"COMMITTEE {TOKEN}")
    assert officer.welcome == ["OK"], officer.welcome
    return officer


def seconds(text):
    return datetime.strptime(text, "%Y-%m-%dT%H:%M:%S%z").timestamp()


def enter(sails):
    committee = sign_in()
    for first in range(0, len(sails), 100):
        committee.command(f"ENTER laser {' '.join(sails[first:][:100])}")


def room_for_boats():
    """Boats can have a little over half of the broker's files, so this many can connect."""
    _, most = resource.getrlimit(resource.RLIMIT_NOFILE)
    files = 2 * MAX_BOATS if most == resource.RLIM_INFINITY else min(most, 2 * MAX_BOATS)
    resource.setrlimit(resource.RLIMIT_NOFILE, (files, most))
    return files // 2
