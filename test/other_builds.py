#!/usr/bin/env python3
"""Builds the server with one edit at a time, and starts it on audits that the unedited build
began. It has to be refused exactly where it would change a route."""
import shutil
import subprocess
import tempfile
from pathlib import Path

from harness import PROGRAM, Audit

PROJECT = Path(__file__).resolve().parent.parent
BATCHES = PROJECT / "example/batches.csv"
SEED = "3546311556112163624615351222"

# An edit is a file in src/, some text in it, and that text's replacement.
OTHER_TIE_BREAK = ("teams.stet", "(-entry.value, entry.key)", "(-entry.value, -Int(entry.key))")
OTHER_ORDER = ("teams.stet", "is :bottom, directions.count)", "is :bottom, -directions.count)")
OTHER_NAMES = ("names.stet", "Name.of(unicode.trim(cell))", "Name.of(cell.lower_ascii())")
ROUNDS_MERGED = (
    "audit.stet",
    "  @teams.add_round(pulls)\n",
    """  for route in @teams.routes {
    for pull in route { pulls.push(Pull { ..pull, round: @round_sizes.size }) }
  }
  var merged = Teams(TeamCount.of(@teams.routes.size) else panic("no teams"))
  for _ in 1..@round_sizes.size { merged.add_round([]) }
  merged.add_round(pulls)
  @teams = merged
""",
)
SMALLER_PAGES = ("pages.stet", "page_size = 10", "page_size = 3")


def build(edit):
    folder = Path(tempfile.mkdtemp(dir="."))
    shutil.copy(PROJECT / "package.stet", folder)
    for part in ["src", "saved"]:
        shutil.copytree(PROJECT / part, folder / part, ignore=shutil.ignore_patterns("*.tests"))
    name, before, after = edit
    source = (folder / "src" / name).read_text()
    assert source.count(before) == 1, f"the edit no longer fits {name}"
    (folder / "src" / name).write_text(source.replace(before, after))
    subprocess.run("stet build src/main.stet --dev -o main".split(), cwd=folder, check=True)
    return folder / "main"


def audit_in(folder):
    return Audit(folder, BATCHES, SEED, teams=2)


def served(program, folder, size):
    """Runs the server, and returns its number of rounds and each team's pulls."""
    audit = audit_in(folder)
    with audit.running(size, program, ends_in_crash=True):
        return int(dict(audit.ask("INFO"))["rounds"]), [audit.walk(team)[0] for team in (1, 2)]


def check_refused(program, folder, size, round):
    command = audit_in(folder).command(size, program)
    run = subprocess.run(command, capture_output=True, text=True, timeout=30)
    assert run.returncode == 2 and run.stdout == "", run
    assert f"round {round}." in run.stderr and "go back to the earlier build" in run.stderr, run


unedited = PROGRAM
shutil.copytree(PROJECT / "test/data_before_route_hashes", "before hashes")
four = served(unedited, "four", 4)
assert [[pull[1] for pull in route] for route in four[1]] == [["2", "3"], ["1", "4"]]
assert served(unedited, "before hashes", 4) == four
served(unedited, "two rounds", 4)
two_rounds = served(unedited, "two rounds", 12)

edited = build(OTHER_TIE_BREAK)
for folder in ["four", "before hashes"]:
    for size in [4, 12]:
        check_refused(edited, folder, size, round=1)

# No stack has two picks of the first round, so this edit leaves that round alone.
edited = build(OTHER_ORDER)
assert served(edited, "four", 4) == four
check_refused(edited, "two rounds", 12, round=2)

check_refused(build(OTHER_NAMES), "four", 4, round=1)

# This edit moves the first round's pulls only as it adds a second.
edited = build(ROUNDS_MERGED)
assert served(edited, "four", 4) == four
check_refused(edited, "four", 12, round=1)

assert served(build(SMALLER_PAGES), "two rounds", 12) == two_rounds
assert served(unedited, "four", 4) == served(unedited, "before hashes", 4) == four
