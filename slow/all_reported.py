#!/usr/bin/env python3
"""Reports a million picks, all of one team, and checks that requests take about as long as in a
small audit. Run it in an empty folder, with the built server in PROGRAM and a free port in PORT."""
import statistics
import sys
import time
import timeit
from pathlib import Path

sys.path.insert(0, str(Path(__file__).resolve().parent.parent / "test"))
from harness import LONGEST_SEED, Audit, write_list

REQUESTS = [("TODO", 1), ("STATUS", ""), ("STATUS", 1), ("MISSING", 0), ("PICK", 1)]


def seconds_for(audit, request):
    return statistics.median(timeit.repeat(lambda: audit.ask(*request), number=1, repeat=300))


def timings(size):
    """Leaves open only what a search reaches last: the route's last pick, and the sample's."""
    name, batches = f"count-{size}", [(str(at), "1", 1) for at in range(size)]
    audit = Audit(name, write_list(name, batches), LONGEST_SEED, teams=1)
    with audit.running(size):
        route, _ = audit.walk(1)
        *done, last = [pull for pull in route if int(pull[1]) < size - 1]
        began = time.monotonic()
        audit.report_all((1, pull[1], "pulled", 1) for pull in done)
        audit.report_all([(1, size - 1, "missing", 1)])
        print(f"{len(done) + 1} reports took {time.monotonic() - began:.1f} s")
        answers = [audit.ask(*request) for request in REQUESTS]
        seconds = [seconds_for(audit, request) for request in REQUESTS]

    todo, status, team_status, missing, _ = answers
    still_open = [pull + ["0"] for pull in route if pull[1] in (last[1], str(size))]
    assert todo == [["progress", str(size - 2), str(size)], *still_open]
    counts = [["pulled", str(size - 3)], ["missing", "1"], ["open", "2"], ["finished", "0"]]
    assert status == team_status == counts
    assert [line[1] for line in missing] == [str(size - 1)]
    with audit.running(size):
        assert [audit.ask(*request) for request in REQUESTS] == answers
    return seconds


for request, small, large in zip(REQUESTS, timings(100), timings(1_000_000)):
    print(*request, f"takes {small * 1e6:.0f} µs with 100 picks, and {large * 1e6:.0f} with a million")
    assert large < 3 * small
