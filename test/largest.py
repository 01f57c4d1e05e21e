#!/usr/bin/env python3
"""Runs the built server at its largest sizes, with several handhelds at once, and compares what
they're told with picks that are worked out here from README.md's description."""
import bisect
import contextlib
import hashlib
import itertools
import os
import socket
import subprocess
import time
from concurrent.futures import ThreadPoolExecutor

SEED = "0123456789" * 10
ADDRESS = ("127.0.0.1", int(os.environ["PORT"]))


def published_picks(ballot_count, size):
    picks = {}
    for draw in itertools.count(1):
        digest = hashlib.sha256(f"{SEED},{draw}".encode()).digest()
        picks.setdefault(int.from_bytes(digest, "big") % ballot_count + 1)
        if len(picks) == size:
            return list(picks)


class Audit:
    def __init__(self, name, batches, teams):
        self.name, self.batches, self.teams = name, batches, teams
        self.starts = [0, *itertools.accumulate(size for _, _, size in batches)]
        text = "box,batch,ballots\n" + "".join(f"{a},{b},{n}\n" for a, b, n in batches)
        with open(f"{name}.csv", "w") as file:
            file.write(text)
        self.fingerprint = hashlib.sha256(text.encode()).hexdigest()

    @contextlib.contextmanager
    def running(self, size):
        began = time.monotonic()
        command = [
            os.environ["PROGRAM"], "--listen", "%s:%d" % ADDRESS, "--batches", f"{self.name}.csv",
            "--seed", SEED, "--sample", str(size), "--teams", str(self.teams), "--data", self.name,
        ]
        with subprocess.Popen(command, stdout=subprocess.PIPE, text=True) as server:
            try:
                assert any(line.startswith("listening") for line in server.stdout)
                print(f"{self.name}: {size} picks were ready in {time.monotonic() - began:.1f} s")
                yield
                server.terminate()
                assert server.wait(20) == 0
            finally:
                server.kill()

    def ask(self, verb, rest):
        tag = os.urandom(8).hex()
        with socket.socket(type=socket.SOCK_DGRAM) as client:
            client.settimeout(2)
            for _ in range(10):
                client.sendto(f"{verb} {tag} {self.fingerprint} {rest}".ljust(1400).encode(), ADDRESS)
                with contextlib.suppress(TimeoutError):
                    status, *lines = client.recv(2000).decode().splitlines()
                    assert status == f"OK\t{tag}", status
                    return [line.split("\t") for line in lines]
        raise AssertionError("the server didn't answer")

    def walk(self, team, bookmark="start"):
        """Returns a team's pulls from a bookmark on, and its last bookmark."""
        pulls = []
        while True:
            _, *page, (_, bookmark) = self.ask("NEXT", f"{team} {bookmark}")
            if not page:
                return pulls, bookmark
            pulls += page

    def walk_all(self, bookmarks):
        with ThreadPoolExecutor(4) as pool:
            return zip(*pool.map(self.walk, range(1, self.teams + 1), bookmarks))

    def report_all(self, reports):
        """Sends each (team, pick, outcome, number) until it gets OK, with many under way at once."""
        unsent, waiting = enumerate(reports), {}
        with socket.socket(type=socket.SOCK_DGRAM) as client:
            client.connect(ADDRESS)
            client.settimeout(1)
            silences = 0
            while True:
                for tag, report in itertools.islice(unsent, 200 - len(waiting)):
                    request = "REPORT %d %s %s %s %s %s %s" % (tag, self.fingerprint, SEED, *report)
                    waiting[tag] = (request.encode(), "OK\t%d\noutcome\t%s\t%s\n" % (tag, *report[2:]))
                    client.send(waiting[tag][0])
                if not waiting:
                    return
                try:
                    reply = client.recv(2000).decode()
                except TimeoutError:
                    silences += 1
                    assert silences < 30, "the server didn't answer"
                    for request, _ in waiting.values():
                        client.send(request)
                    continue
                silences = 0
                if answered := waiting.pop(int(reply.split()[1]), None):
                    assert reply == answered[1], reply

    def tick_off(self, team, route):
        """Sends a PULLED for every ten pulls, a few at a time. Returns all of the answers' lines."""
        def send(at):
            picks = " ".join(pull[1] for pull in route[at : at + 10])
            return self.ask("PULLED", f"{SEED} {team} {picks}")

        with ThreadPoolExecutor(4) as pool:
            return [line for lines in pool.map(send, range(0, len(route), 10)) for line in lines]

    def check_round(self, routes, picks, earlier):
        numbers = sorted(int(pull[1]) for route in routes for pull in route)
        assert numbers == list(range(earlier + 1, len(picks) + 1))

        closed = set()
        for route in routes:
            open_box = None
            for _, number, box, batch, size, position, end, count, then in route:
                ballot = picks[int(number) - 1]
                at = bisect.bisect_left(self.starts, ballot) - 1
                assert (box, batch, int(size)) == self.batches[at]
                assert int(position) == ballot - self.starts[at]
                counts = {"top": int(position), "bottom": int(size) - int(position) + 1}
                assert int(count) == counts[end] == min(counts.values())
                assert box not in closed and open_box in (None, box)
                open_box = box if then == "keep" else None
                if then == "close":
                    closed.add(box)
            assert open_box is None


def longest_pages():
    """The longest names and numbers, in two rounds that reach the largest sample."""
    batches = [(f"{at % 1500:b>40}", f"{at:t>40}", 1_000_000) for at in range(180_000)]
    audit = Audit("longest", batches, teams=1000)
    picks = published_picks(audit.starts[-1], 1_000_000)
    with audit.running(20_000):
        first, bookmarks = audit.walk_all(["start"] * audit.teams)
        audit.check_round(first, picks[:20_000], 0)
    with audit.running(1_000_000):
        second, _ = audit.walk_all(bookmarks)
        audit.check_round(second, picks, 20_000)
        assert audit.walk(1)[0] == first[0] + second[0]
        assert ["ballot", str(picks[-1])] in audit.ask("PICK", 1_000_000)

        route = first[-1] + second[-1]
        _, *page = audit.ask("TODO", 1000)
        assert page and page == [pull + ["0"] for pull in route[: len(page)]]
        audit.report_all((1000, pull[1], "missing", 1) for pull in route)
        assert audit.ask("TODO", 1000) == [["progress", str(len(route)), str(len(route))]]
        lowest = sorted(route, key=lambda pull: int(pull[1]))[:10]
        assert audit.ask("MISSING", 0) == [["missing", *pull[1:4], pull[5], "1000"] for pull in lowest]

        assert audit.tick_off(1000, route) == [["pick", pull[1], "missing", "1"] for pull in route]
        route = first[-2] + second[-2]
        assert audit.tick_off(999, route) == [["pick", pull[1], "pulled", "1"] for pull in route]
        assert audit.ask("TODO", 999) == [["progress", str(len(route)), str(len(route))]]
        assert audit.ask("STATUS", "")[0] == ["pulled", str(len(route))]


def full_count():
    """The most draws and boxes: every one of a million ballots, each in a box of its own."""
    audit = Audit("full", [(str(at), "1", 1) for at in range(1_000_000)], teams=1000)
    with audit.running(1_000_000):
        assert len(audit.walk(1000)[0]) == 1000
        last = {line[0]: line[1] for line in audit.ask("PICK", 1_000_000)}
        digest = hashlib.sha256(f"{SEED},{last['draw']}".encode()).hexdigest()
        assert last["sha256"] == digest
        assert int(last["box"]) == int(digest, 16) % 1_000_000


if __name__ == "__main__":
    longest_pages()
    full_count()
