# Notes

## Open questions
SPEC.md is a short brief, so these were decided here. The owner should check them.

- **Does a team leave a placeholder sheet where it pulls a ballot?** We assume so. Every count is
  of the stack as the batch list describes it, so a missing sheet would shift later counts.
- **Which sampling method does the jurisdiction require?** We use Rivest's SHA-256 sampler, which
  observers can run with their own tools, and we never pick a ballot twice. An audit whose
  statistics assume sampling with replacement would also need the repeated draws.
- **Do handhelds have to sign in?** We assume not. All that the server says follows from public
  facts, and no request changes anything. Replies aren't signed, and a flood of datagrams can crowd
  out real requests while it lasts, so use a network that you trust.
- **Can the number of teams change during an audit?** We assume not, since that would move ballots
  from one team to another. Any crew can take over a team's number.
- **Will the server be upgraded during an audit?** We assume not. Routes aren't saved, so a build
  that gave out boxes another way would accept the old bookmarks, and silently skip some picks and
  repeat others. The alternative is to save a hash of each round's routes, and refuse to start if
  it differs.
- **Does someone check the list's totals before the seed is rolled?** We assume so. A row of totals
  that names a box and a batch counts as a batch, a file that's cut short may still be a valid
  list, and `01` and `1`, `A 1` and `A1`, or a Latin and a Cyrillic `A` are two boxes. The
  alternative is to require the expected numbers of boxes and ballots as options.
- **Is a record of each round's size kept outside the data folder?** We assume so. If the folder is
  lost, restored from an old copy, or cut short in its last save after a crash, the server starts
  without those rounds. A lost first round takes the seed, list and number of teams with it. The
  alternative is to give every round's size on the command line, and check them against the folder.

## Rules that must always hold
1. The same seed and batch list always give the same picks, and anyone can work them out.
2. Enlarging the sample keeps every earlier pick, with the same team and in the same order.
3. Each selected ballot is assigned to exactly one team, once.
4. A request based on a different batch list is refused.
5. A team's directions lead to the ballot that was drawn, counting from the nearer end of its stack.
6. Only one team ever opens a box, and it opens it at most once in each round.
7. Nobody can use the server to flood someone else: a reply is never larger than its request.
8. A handheld that follows its pages is given its team's route exactly once, in order. An observer
   is told the same ballot and team, and the round that added the pick.
9. A round is saved before any of its picks is given out, and only by a server that has its port.

## Other rules
- A list is known by its file's exact bytes, so a copy with other line endings is a different list.
  A refusal doesn't give the right fingerprint, so that a handheld can't adopt it without the list.
- Names are trimmed, and may not be blank or hold control characters. A batch may be empty.
- A list is refused if it repeats a batch within a box, or spells one box in two ways. Two names are
  the same if they differ only in case, invisible characters, the kind or number of spaces between
  words, or the style of a letter, dash or apostrophe, as a full-width `Ａ` does from `A`.
- A list is refused if a quoted cell has a line break and as many commas as a row, since two stray
  quotes may be hiding rows in it. That goes for the columns that are otherwise ignored too.
- Leading zeros in a seed count. No minimum length is enforced, so roll the 20 digits that are usual.
- A route takes boxes and batches in the list's order. Within a stack it counts inward from the top,
  and then from the bottom. A stack's middle ballot is counted from the top.
- When boxes tie for the most picks, the first in the list is given out first. When teams tie for the
  fewest in a round, it goes to the one with the fewest in earlier rounds, and then the lowest number.
- A box is never split, so a team can have no picks, or far more than another.
- A team finishes one round before it begins the next, even if that means opening a box again.
- A page ends where a box is closed, unless one box fills the whole page.
- A bookmark works in any audit that has the same list, seed and number of teams, and the same
  rounds up to the bookmark's own, since those give the same pulls.
- The server doesn't record what has been pulled. A handheld that loses its bookmark pages forward
  from `start`, and two handhelds that use one team's number get the same picks.
