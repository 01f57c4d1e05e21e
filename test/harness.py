"""Starts a built server and talks to it, for the scripts here and in slow/."""
import contextlib
import hashlib
import itertools
import os
import socket
import subprocess
import time
from pathlib import Path

ADDRESS = ("127.0.0.1", int(os.environ["PORT"]))
PROGRAM = os.environ["PROGRAM"]
LONGEST_SEED = "0123456789" * 10


def write_list(name, batches):
    """Saves a batch list with a row for each (box, batch, ballots), and returns its path."""
    path = Path(f"{name}.csv")
    path.write_text("box,batch,ballots\n" + "".join(f"{a},{b},{n}\n" for a, b, n in batches))
    return path


class Audit:
    def __init__(self, folder, list_file, seed, teams):
        self.folder, self.list_file, self.seed, self.teams = folder, list_file, seed, teams
        self.fingerprint = hashlib.sha256(list_file.read_bytes()).hexdigest()

    def command(self, size, program=PROGRAM):
        return [
            program, "--listen", "%s:%d" % ADDRESS, "--batches", self.list_file,
            "--seed", self.seed, "--sample", str(size), "--teams", str(self.teams),
            "--data", self.folder,
        ]

    @contextlib.contextmanager
    def running(self, size, program=PROGRAM, ends_in_crash=False):
        began = time.monotonic()
        command = self.command(size, program)
        with subprocess.Popen(command, stdout=subprocess.PIPE, text=True) as server:
            try:
                assert any(line.startswith("listening") for line in server.stdout)
                print(f"{self.folder}: {size} picks were ready in {time.monotonic() - began:.1f} s")
                yield
                if not ends_in_crash:
                    server.terminate()
                    assert server.wait(20) == 0
            finally:
                server.kill()

    def ask(self, verb, rest=""):
        """Returns the fields of each line after OK. Any other reply fails the script."""
        tag = os.urandom(8).hex()
        with socket.socket(type=socket.SOCK_DGRAM) as client:
            client.settimeout(2)
            for _ in range(10):
                client.sendto(f"{verb} {tag} {self.fingerprint} {rest}".ljust(1400).encode(), ADDRESS)
                with contextlib.suppress(TimeoutError):
                    status, *lines = client.recv(2000).decode().splitlines()
                    assert status == f"OK\t{tag}", status
                    return [line.split("\t") for line in lines]
        raise AssertionError("the server didn't answer")

    def walk(self, team, bookmark="start"):
        """Returns a team's pulls from a bookmark on, and its last bookmark."""
        pulls = []
        while True:
            _, *page, (_, bookmark) = self.ask("NEXT", f"{team} {bookmark}")
            if not page:
                return pulls, bookmark
            pulls += page

    def report_all(self, reports):
        """Sends each (team, pick, outcome, number) until it gets OK, with many under way at once."""
        unsent, waiting = enumerate(reports), {}
        with socket.socket(type=socket.SOCK_DGRAM) as client:
            client.connect(ADDRESS)
            client.settimeout(1)
            silences = 0
            while True:
                for tag, report in itertools.islice(unsent, 200 - len(waiting)):
                    request = "REPORT %d %s %s %s %s %s %s" % (tag, self.fingerprint, self.seed, *report)
                    waiting[tag] = (request.encode(), "OK\t%d\noutcome\t%s\t%s\n" % (tag, *report[2:]))
                    client.send(waiting[tag][0])
                if not waiting:
                    return
                try:
                    reply = client.recv(2000).decode()
                except TimeoutError:
                    silences += 1
                    assert silences < 30, "the server didn't answer"
                    for request, _ in waiting.values():
                        client.send(request)
                    continue
                silences = 0
                if answered := waiting.pop(int(reply.split()[1]), None):
                    assert reply == answered[1], reply
