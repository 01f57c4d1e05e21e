# Notes

## Rules that must always hold
1. The same seed and batch list always give the same picks, and anyone can work them out.
2. Enlarging the sample keeps every earlier pick, with the same team and in the same order.
3. Each selected ballot is assigned to exactly one team, once.
4. A request based on a different batch list is refused.
5. A team's directions lead to the ballot that was drawn, counting from the nearer end of its stack.
6. Only one team ever opens a box, and it opens it at most once in each round, unless it goes back
   for a pick that it skipped or reopened.
7. Nobody can use the server to flood someone else: a reply is never larger than its request.
8. A handheld that follows `NEXT`'s pages is given its team's route exactly once, in order. An
   observer is told the same ballot and team, and the round that added the pick.
9. A round is saved before any of its picks is given out, and only by a server that has its port.
10. If a total is given, no pick is ever given out from a list that disagrees with it.
11. Once a round is saved, every server that starts on that folder gives each team the same pulls
    for it, in the same order.
12. A start that's refused for its list, its totals or its routes begins no audit, and leaves a
    saved one as it was.
13. A report that got `OK` stands until that pick's team sends the next one. No late or repeated
    datagram, and no crash, undoes it or counts it twice. A refused report changes nothing.
14. No reply shows a report that isn't saved yet.
15. `TODO` never lists a pick that's pulled or missing, and is empty only when the team has no open
    pick. `STATUS`, `MISSING` and `PICK` agree with it.
16. No report changes a pick, its team or its place in the route.
17. A `PULLED` is saved whole or not at all, even in a crash.
18. A `PULLED` never changes a pick that it doesn't name, or one that's missing.
19. A `PULLED` leaves a reopened pick open. It has no report numbers, so it may be a late copy from
    before that pick was reopened, and ticking the pick off would break rule 13.
20. If a list is accepted, every line after its header that isn't blank is exactly one batch.
21. A list that an earlier build accepted, and that's still accepted, gives the same picks, routes
    and bookmarks, and its data folder opens with its reports.

## Other rules
- A team leaves a placeholder sheet where it pulls a ballot, so every count is of the stack as the
  batch list describes it.
- The required method is Rivest's SHA-256 sampler, without repeats.
- Handhelds don't sign in, even to report, and the network is trusted. Replies aren't signed, and a
  flood of datagrams can crowd out real requests while it lasts.
- The number of teams is fixed for an audit. Any crew can take over a team's number.
- The supervisor writes each round's size in the audit's minutes, and restores a lost folder from
  those. The server can't tell that its folder was lost, replaced by an old copy, or cut short in
  its last save after a crash, and starts without those rounds and reports.
- After an old copy of the folder is restored, every team goes over its whole route again, which
  reopens its boxes. Until then, rule 15 holds only of the reports that the copy has.
- `--ballots` and `--boxes` are checked at each start that gives them, and aren't saved. If both
  disagree with the list, the message names both.
- Totals are counted as `INFO` counts them. A row of totals that names a box and a batch is a batch,
  a box with no ballots is a box, and `01` and `1`, `A 1` and `A1`, or a Latin and a Cyrillic `A`
  are two boxes.
- A build that would change a saved round's routes exits with code 2, names the first such round,
  and says to go back to the earlier build. Two routes are the same if each place in them has the
  same pick, box and batch names, batch size, position, end and count.
- A folder from before routes were checked takes its routes from the first build that starts on it
  and checks them, and is protected from then on.
- A list is known by its file's exact bytes, so a copy with other line endings is a different list.
  A refusal doesn't give the right fingerprint, so that a handheld can't adopt it without the list.
- Names are trimmed, and may not hold control characters. A batch may be empty.
- A name's letter or digit may be any that Unicode calls a letter or a number, such as `Ⅳ` or `〇`,
  or a style of one, such as `Ⓐ` or `№`. An invisible one doesn't count.
- Names are compared in Unicode's NFKD form, so a character counts as whatever that makes of it. `″`
  is two apostrophes, and the Greek `΄` is one, since it has the same form as `´`.
- A blank line in a list has nothing on it. One with only spaces or commas is a row, and is refused.
- Leading zeros in a seed count. No minimum length is enforced, so roll the 20 digits that are usual.
- A route takes boxes and batches in the list's order. Within a stack it counts inward from the top,
  and then from the bottom. A stack's middle ballot is counted from the top.
- When boxes tie for the most picks, the first in the list is given out first. When teams tie for the
  fewest in a round, it goes to the one with the fewest in earlier rounds, and then the lowest number.
- A box is never split, so a team can have no picks, or far more than another.
- A team finishes one round before it begins the next, even if that means opening a box again.
- A page ends where a box is closed, unless one box fills the whole page.
- A bookmark works in any audit that has the same list, seed and number of teams, and the same
  rounds up to the bookmark's own, since those give the same pulls.
- Two handhelds that use one team's number get the same picks. If they send different reports under
  one number, the first to be saved stands, and the other is `out_of_step`.
- Only a pick's latest report is kept. A report may give the outcome that the pick already has, and
  is counted like any other.
- While the disk is full or failing, a repeat or a late copy of a saved report is still answered. So
  is a `PULLED` that would change nothing.
- A `PULLED` is a report under rule 13, so one that's refused as `needs_padding` changes nothing.
- A `PULLED` names a pick twice if two of its numbers are equal, as `20` and `020` are.
- A report's seed is compared as text, so any other word is `wrong_seed`, even one that isn't digits.
- A number that's negative, or 2^63 or more, is `bad_request` in every request, even as `after`.
- A round in which a team has no picks counts toward its `finished`, once its earlier rounds do.
