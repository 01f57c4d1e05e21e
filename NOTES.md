# Notes

## Rules that must always hold
1. The same seed and batch list always give the same picks, and anyone can work them out.
2. Neither a larger sample nor a report changes an earlier pick, its team or its place in the route.
3. Each selected ballot is assigned to exactly one team, once.
4. A request based on a different batch list is refused.
5. A team's directions lead to the ballot that was drawn, counting from the nearer end of its stack.
6. Only one team ever opens a box, and it opens it at most once in each round, unless it goes back
   for a pick that it skipped or reopened.
7. Nobody can use the server to flood someone else: a reply is never larger than its request.
8. A handheld that follows `NEXT`'s pages is given its team's route exactly once, in order. An
   observer is told the same ballot and team, and the round that added the pick.
9. No reply shows a round's picks, or a report, until that's saved. Only a server that has its port
   saves a round.
10. If a total is given, no pick is ever given out from a list that disagrees with it.
11. Every build that accepts a list gives the same picks, routes and bookmarks for it, and opens an
    earlier build's folder with its reports. Once a round is saved, no server starts on that folder
    that would give a team other pulls for it, or another order.
12. A start that's refused for its list, its totals or its routes begins no audit, and leaves a
    saved one as it was.
13. A report that got `OK` stands until that pick's team sends the next one. No late or repeated
    datagram, and no crash, undoes it or counts it twice. A refused report changes nothing.
    - A `PULLED` has no report numbers, and may be a late copy. So it changes only the picks that it
      names and that have had no report: a missing pick stays missing, and a reopened one stays open.
    - A late copy of an `out_of_step` report is saved if its number has become the next one, so a
      handheld mustn't number ahead.
14. A `PULLED` is saved whole or not at all, even in a crash.
15. `TODO` never lists a pick that's pulled or missing, and is empty only when the team has no open
    pick. `STATUS`, `MISSING` and `PICK` agree with it.
16. If a list is accepted, every line after its header that isn't blank is exactly one batch.

Rules 11, 13 and 15 hold of the saves that the data folder still has. An old copy has none since it
was made, and a file that's cut short after a crash loses every save after the cut.

## Other rules
**The list and the options**
- A blank line in a list has nothing on it. One with only spaces or commas is a row, and is refused.
- Names are trimmed, and may not hold control characters. A batch may be empty.
- A name's letter or digit may be any that Unicode calls a letter or a number, such as `Ⅳ` or `〇`,
  or a style of one, such as `Ⓐ` or `№`. An invisible one doesn't count.
- Names are compared in Unicode's NFKD form, so a character counts as whatever that makes of it. `″`
  is two apostrophes, and the Greek `΄` is one, since it has the same form as `´`.
- Totals are counted as `INFO` counts them. A row of totals that names a box and a batch is a batch,
  a box with no ballots is a box, and `01` and `1`, or `A 1` and `A1`, are two boxes.
- If `--ballots` and `--boxes` both disagree with the list, the message names both.
- Leading zeros in a seed count. No minimum length is enforced, so roll the 20 digits that are usual.

**Routes and pages**
- A route takes boxes and batches in the list's order. Within a stack it counts inward from the top,
  and then from the bottom. A stack's middle ballot is counted from the top.
- When boxes tie for the most picks, the first in the list is given out first. When teams tie for the
  fewest in a round, it goes to the one with the fewest in earlier rounds, and then the lowest number.
- A box is never split, so a team can have no picks, or far more than another.
- A team finishes one round before it begins the next, even if that means opening a box again.
- A page ends where a box is closed, unless one box fills the whole page.
- A bookmark works in any audit that has the same list, seed and number of teams, and the same
  rounds up to the bookmark's own, since those give the same pulls.

**Requests and reports**
- Replies aren't signed, and a flood of datagrams can crowd out real requests while it lasts.
- `wrong_list` doesn't give the right hash, so that a handheld can't adopt it without the list.
- A number that's negative, or 2^63 or more, is `bad_request` in every request, even as `after`.
- Numbers are compared by value, so a `PULLED` with `20` and `020` names a pick twice. A seed is
  compared as text, so any other word is `wrong_seed`, even one that isn't digits.
- Any crew can take over a team's number, and two handhelds that use one number get the same picks.
  If they send different reports under one report number, the first to be saved stands, and the
  other is `out_of_step`.
- Only a pick's latest report is kept. A report may give the outcome that the pick already has, and
  is counted like any other.
- While the disk is full or failing, a repeat or a late copy of a saved report is still answered. So
  is a `PULLED` that would change nothing.
