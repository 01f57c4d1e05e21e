#!/usr/bin/env python3
"""Builds the server with one edit at a time, and starts it on audits that the unedited build
began. It has to be refused exactly where it would change a route."""
import hashlib
import os
import shutil
import socket
import subprocess
import tempfile
from pathlib import Path

PROJECT = Path(__file__).resolve().parent.parent
BATCHES = PROJECT / "example/batches.csv"
LIST = hashlib.sha256(BATCHES.read_bytes()).hexdigest()
SEED = "3546311556112163624615351222"
ADDRESS = ("127.0.0.1", int(os.environ["PORT"]))

# An edit is a file in src/, some text in it, and that text's replacement.
OTHER_TIE_BREAK = ("teams.stet", "(-entry.value, entry.key)", "(-entry.value, -Int(entry.key))")
OTHER_ORDER = ("teams.stet", "is :bottom, directions.count)", "is :bottom, -directions.count)")
OTHER_NAMES = ("batch_list.stet", "Name.of(unicode.trim(cell))", "Name.of(cell.lower_ascii())")
ROUNDS_MERGED = (
    "audit.stet",
    "  @teams.add_round(pulls)\n",
    """  for route in @teams.routes {
    for pull in route { pulls.push(Pull { ..pull, round: @round_sizes.size }) }
  }
  var merged = Teams(TeamCount.of(@teams.routes.size) else panic("no teams"))
  for _ in 1..@round_sizes.size { merged.add_round([]) }
  merged.add_round(pulls)
  @teams = merged
""",
)
SMALLER_PAGES = ("pages.stet", "page_size = 10", "page_size = 3")


def build(edit):
    folder = Path(tempfile.mkdtemp(dir="."))
    shutil.copy(PROJECT / "package.stet", folder)
    for part in ["src", "saved"]:
        shutil.copytree(PROJECT / part, folder / part, ignore=shutil.ignore_patterns("*.tests"))
    name, before, after = edit
    source = (folder / "src" / name).read_text()
    assert source.count(before) == 1, f"the edit no longer fits {name}"
    (folder / "src" / name).write_text(source.replace(before, after))
    subprocess.run("stet build src/main.stet --dev -o main".split(), cwd=folder, check=True)
    return folder / "main"


def command(program, data, size):
    return [
        program, "--listen", "%s:%d" % ADDRESS, "--batches", BATCHES, "--seed", SEED,
        "--sample", str(size), "--teams", "2", "--data", data,
    ]


def ask(verb, rest=""):
    with socket.socket(type=socket.SOCK_DGRAM) as client:
        client.settimeout(5)
        client.sendto(f"{verb} t1 {LIST} {rest}".ljust(1400).encode(), ADDRESS)
        return [line.split("\t") for line in client.recv(2000).decode().splitlines()[1:]]


def walk(team):
    pulls, bookmark = [], "start"
    while True:
        _, *page, (_, bookmark) = ask("NEXT", f"{team} {bookmark}")
        if not page:
            return pulls
        pulls += page


def served(program, data, size):
    """Runs the server, and returns its number of rounds and each team's pulls."""
    words = command(program, data, size)
    with subprocess.Popen(words, stdout=subprocess.PIPE, text=True) as server:
        try:
            assert any(line.startswith("listening") for line in server.stdout)
            return int(dict(ask("INFO"))["rounds"]), [walk(1), walk(2)]
        finally:
            server.kill()


def check_refused(program, data, size, round):
    run = subprocess.run(command(program, data, size), capture_output=True, text=True, timeout=30)
    assert run.returncode == 2 and run.stdout == "", run
    assert f"round {round}." in run.stderr and "go back to the earlier build" in run.stderr, run


unedited = os.environ["PROGRAM"]
shutil.copytree(PROJECT / "test/data_before_route_hashes", "older")
four = served(unedited, "four", 4)
assert [[pull[1] for pull in route] for route in four[1]] == [["2", "3"], ["1", "4"]]
assert served(unedited, "older", 4) == four
served(unedited, "two rounds", 4)
two_rounds = served(unedited, "two rounds", 12)

edited = build(OTHER_TIE_BREAK)
for data in ["four", "older"]:
    for size in [4, 12]:
        check_refused(edited, data, size, round=1)

# No stack has two picks of the first round, so this edit leaves that round alone.
edited = build(OTHER_ORDER)
assert served(edited, "four", 4) == four
check_refused(edited, "two rounds", 12, round=2)

check_refused(build(OTHER_NAMES), "four", 4, round=1)

# This edit moves the first round's pulls only as it adds a second.
edited = build(ROUNDS_MERGED)
assert served(edited, "four", 4) == four
check_refused(edited, "four", 12, round=1)

assert served(build(SMALLER_PAGES), "two rounds", 12) == two_rounds
assert served(unedited, "four", 4) == served(unedited, "older", 4) == four
