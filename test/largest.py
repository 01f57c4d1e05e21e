#!/usr/bin/env python3
"""Runs the built server at its largest sizes, with several handhelds at once, and compares what
they're told with picks that are worked out here from README.md's description."""
import bisect
import hashlib
import itertools
from concurrent.futures import ThreadPoolExecutor

from harness import LONGEST_SEED as SEED, Audit, write_list


def published_picks(ballot_count, size):
    picks = {}
    for draw in itertools.count(1):
        digest = hashlib.sha256(f"{SEED},{draw}".encode()).digest()
        picks.setdefault(int.from_bytes(digest, "big") % ballot_count + 1)
        if len(picks) == size:
            return list(picks)


def walk_all(audit, bookmarks):
    with ThreadPoolExecutor(4) as pool:
        return zip(*pool.map(audit.walk, range(1, audit.teams + 1), bookmarks))


def tick_off(audit, team, route):
    """Sends a PULLED for every ten pulls, a few at a time. Returns all of the answers' lines."""
    def send(at):
        picks = " ".join(pull[1] for pull in route[at : at + 10])
        return audit.ask("PULLED", f"{SEED} {team} {picks}")

    with ThreadPoolExecutor(4) as pool:
        return [line for lines in pool.map(send, range(0, len(route), 10)) for line in lines]


def check_round(batches, routes, picks, earlier):
    starts = [0, *itertools.accumulate(size for _, _, size in batches)]
    numbers = sorted(int(pull[1]) for route in routes for pull in route)
    assert numbers == list(range(earlier + 1, len(picks) + 1))

    closed = set()
    for route in routes:
        open_box = None
        for _, number, box, batch, size, position, end, count, then in route:
            ballot = picks[int(number) - 1]
            at = bisect.bisect_left(starts, ballot) - 1
            assert (box, batch, int(size)) == batches[at]
            assert int(position) == ballot - starts[at]
            counts = {"top": int(position), "bottom": int(size) - int(position) + 1}
            assert int(count) == counts[end] == min(counts.values())
            assert box not in closed and open_box in (None, box)
            open_box = box if then == "keep" else None
            if then == "close":
                closed.add(box)
        assert open_box is None


def longest_pages():
    """The longest names and numbers, in two rounds that reach the largest sample."""
    batches = [(f"{at % 1500:b>40}", f"{at:t>40}", 1_000_000) for at in range(180_000)]
    audit = Audit("longest", write_list("longest", batches), SEED, teams=1000)
    picks = published_picks(sum(size for _, _, size in batches), 1_000_000)
    with audit.running(20_000):
        first, bookmarks = walk_all(audit, ["start"] * audit.teams)
        check_round(batches, first, picks[:20_000], 0)
    with audit.running(1_000_000):
        second, _ = walk_all(audit, bookmarks)
        check_round(batches, second, picks, 20_000)
        assert audit.walk(1)[0] == first[0] + second[0]
        assert ["ballot", str(picks[-1])] in audit.ask("PICK", 1_000_000)

        route = first[-1] + second[-1]
        _, *page = audit.ask("TODO", 1000)
        assert page and page == [pull + ["0"] for pull in route[: len(page)]]
        audit.report_all((1000, pull[1], "missing", 1) for pull in route)
        assert audit.ask("TODO", 1000) == [["progress", str(len(route)), str(len(route))]]
        lowest = sorted(route, key=lambda pull: int(pull[1]))[:10]
        assert audit.ask("MISSING", 0) == [["missing", *pull[1:4], pull[5], "1000"] for pull in lowest]

        assert tick_off(audit, 1000, route) == [["pick", pull[1], "missing", "1"] for pull in route]
        route = first[-2] + second[-2]
        assert tick_off(audit, 999, route) == [["pick", pull[1], "pulled", "1"] for pull in route]
        assert audit.ask("TODO", 999) == [["progress", str(len(route)), str(len(route))]]
        assert audit.ask("STATUS")[0] == ["pulled", str(len(route))]


def full_count():
    """The most draws and boxes: every one of a million ballots, each in a box of its own."""
    batches = [(str(at), "1", 1) for at in range(1_000_000)]
    audit = Audit("full", write_list("full", batches), SEED, teams=1000)
    with audit.running(1_000_000):
        assert len(audit.walk(1000)[0]) == 1000
        last = {line[0]: line[1] for line in audit.ask("PICK", 1_000_000)}
        digest = hashlib.sha256(f"{SEED},{last['draw']}".encode()).hexdigest()
        assert last["sha256"] == digest
        assert int(last["box"]) == int(digest, 16) % 1_000_000


longest_pages()
full_count()
