# Which Ballot to Pull

A UDP server for auditing paper ballots. From a batch list and a seed that was rolled in public, it
draws a random sample, and tells each team the box, batch and position of the ballots to retrieve.
Teams report each ballot as pulled or missing, so the supervisor can tell when a round is done.
Observers can ask how any pick was derived, and check it with their own tools.

## Running it
Build it with `stet build`, and start it:

    tmp/main --listen 127.0.0.1:7400 --batches example/batches.csv --data data \
      --ballots 876 --boxes 3 --seed 3546311556112163624615351222 --sample 12 --teams 2

The batch list is CSV with the columns `box`, `batch` and `ballots`. Other columns are ignored.
- **Each of those three headings appears once.** Other columns may share a heading.
- **A row is one line.** A list is refused if any cell has a line feed or a carriage return, in any
  column or in the header, since two stray quotes could be hiding a row. That includes an honest
  note of two lines. Within a line, a quoted cell may have commas and doubled quotes.
- **A box's or a batch's name needs a letter or a digit,** of any script, so a ditto mark or a dash
  isn't a name. The apostrophes below aren't letters. A word such as `ditto` is still a name.
- **A box is spelled in one way, and a batch is listed once in its box.** Two names are the same if
  they differ only in case, invisible characters, the kind or number of spaces between words, or the
  style of a letter, as a full-width `Ａ` does from `A`, or in these:
  - `'`, the backtick, U+00B4, U+02BB, U+02BC, U+2018, U+2019, U+201B and U+2032 are one apostrophe.
  - `-`, U+2010 to U+2015, U+2043 and U+2212 are one dash.
  - `I`, `i`, `İ` and `ı` are one letter.

  Other look-alikes, such as a Latin and a Cyrillic `A`, are different names. Replies spell each name
  as the list does.

A list that breaks one of these rules gets exit code 2, and a message that says what's wrong and names
the line on which the row begins. No audit is begun, and a saved one is left as it was. **That holds
even if an audit is under way on that list.** Finish it with the earlier build, since a mended file
is a different list.

**Only `--boxes` catches a box called `ditto`, or a look-alike that these rules don't cover,** since
the list then has a box too many, and may have the right number of ballots. It can't catch those in
a batch's name, so read that column yourself.

**Take the numbers for `--ballots` and `--boxes` from the center's own records, and not from the
list.** The server won't start on a list that has another number, as it may if it has a row of totals
or was cut short. Either option may be left out, at any start. Every start that succeeds prints the
list's totals, as in `boxes 3, batches 4, ballots 876`, and the picks' outcomes, as in
`pulled 3, missing 1, open 8`.

To ask the server something, from bash in another terminal:

    list=$(sha256sum example/batches.csv | cut -c1-64)
    ask() {
      exec 3<> /dev/udp/127.0.0.1/7400
      printf '%-1400s' "$*" >&3
      timeout 2 dd bs=1400 count=1 status=none <&3
    }
    ask NEXT t1 "$list" 2 start

That's team 2's first page:

    OK        t1
    progress  0   6
    pull      6   South  1  300  72   top     72  keep
    pull      8   South  1  300  235  bottom  66  keep
    pull      11  South  1  300  220  bottom  81  close
    pull      1   West   1  200  64   top     64  keep
    pull      9   West   1  200  85   top     85  keep
    pull      4   West   1  200  113  bottom  88  close
    next      6-a2c1a9c5

So the team opens box South, and takes the 72nd ballot from the top of batch 1, and then the 66th
from the bottom. **It leaves a placeholder sheet for each ballot that it takes,** and counts those
sheets as ballots, in this round and in later ones.

**Each pick's *outcome* is `open` until its team reports it as `pulled` or `missing`:**

    ask REPORT t2 "$list" 3546311556112163624615351222 2 6 pulled 1

`TODO` then gives team 2 its other picks, with no bookmark, so a replacement handheld can take over.
`STATUS` says which rounds are finished, and `MISSING` lists the ballots that can't be found. A
missing ballot stays in the sample, and nothing is drawn in its place.

**To tick off a page at once,** a team reports anything that's missing, waits for that `OK`, and then
names the page's picks:

    ask PULLED t4 "$list" 3546311556112163624615351222 2 6 8 11 1 9 4

**Anyone who can reach the port can report for any team.** Handhelds don't sign in, even to report,
and the list and the seed are public. So run the server only on a network that you trust.

**To enlarge the sample,** stop the server and start it with a larger `--sample`. That adds a
*round*, whose picks go at the end of each team's route, and handhelds go on from where they were.
The earlier picks keep their outcomes, and needn't be finished first.
The `--data` folder remembers the audit, so the server won't start with another seed, list or number
of teams, or a smaller sample. Keep that folder until the audit is over. With `DATA_THERE=1` in the
environment, a mistyped folder is an error and not a new audit. Write each round's size in the
audit's minutes. If the folder is lost, start the build that last ran with each of those sizes, in
order, to get the same routes back.

**A lost folder loses its reports,** so every pick is open again. To carry on from the placeholders:
1. Before you start the server, clear each handheld's report numbers and any reports that it hasn't
   sent. Every pick's reports count from 1 again.
2. Each team follows `TODO` from the beginning, which means opening its boxes again.
3. Where the count ends on a placeholder, that ballot has been pulled. **The team takes nothing,** and
   reports the pick as `pulled`.
4. Anywhere else, it pulls the ballot as usual, or reports it as `missing` if it still can't be found.

A folder from before reports begins with every pick open, and its teams catch up in that way too.

**An old copy of the folder loses every report since it was made, corrections included.** So it may
show a pick as done that was later reopened or found missing, and the server can't tell. **`STATUS`,
`TODO` and `MISSING` can't be trusted until every team has done all of this:**
1. Before you start the server, clear each handheld's report numbers, its bookmark and any reports
   that it hasn't sent. If rounds were added since the copy, start with each of their sizes, in order.
2. Each team follows its whole route by `NEXT`, from `start`, and checks every pick against the
   placeholders, even one that's shown as pulled or missing.
3. Where the count ends on a placeholder, **the team takes nothing,** and the outcome is `pulled`.
   Anywhere else, it pulls the ballot as usual, or the outcome is `missing` if it still can't be found.
4. It asks `PICK` about each pick. If that has the wrong outcome, it sends the right one by `REPORT`,
   with the pick's next report number. So after `outcome pulled 1`, a correction is `missing 2`.

**A new build can be installed during an audit.** The folder keeps a hash of each round's routes. A
build that would give any team other pulls, or another order, doesn't start. It names the first round
that differs, and you go back to the earlier build. A folder from before these hashes gets them at
its next start, so make that start with a build whose routes haven't been changed. Builds from before
the hashes then refuse the folder. In the same way, builds from before reports refuse a folder that
has any. Don't use the `go-back:` line in their log, since it drops that data.

The exit code is 2 for a bad option or list, or a build that would change a route, 3 if the data is
in use, 4 if it's damaged, and 1 for any other failure. The limits are 1,000,000 picks, 1,000 teams,
1,000,000 ballots in a batch, 100 digits in the seed, 40 bytes in a name and 16 MiB in the list. The
largest audit, a full count of a million ballots, takes about 10 seconds to start and 500 MB of
memory. Its requests take about as long as a small audit's, however many picks have been reported.

## The protocol
A request is one datagram of words, **padded with spaces to 1,400 bytes**. A reply is one datagram of
lines, whose fields are separated by tabs. Only `REPORT` and `PULLED` change anything, and a repeat of
one doesn't, so if no reply comes, send the request again.

| Request | Lines after `OK tag` |
|-|-|
| `INFO tag list` | `boxes`, `batches`, `ballots`, `seed`, `sample`, `rounds` and `teams` |
| `NEXT tag list team bookmark` | `progress done total`, up to ten `pull` lines, and `next bookmark` |
| `PICK tag list number` | `pick`, `draw`, `input`, `sha256`, `ballots`, `ballot`, `box`, `batch`, `before`, `size`, `position`, `count end n`, `round`, `team` and `outcome outcome reports` |
| `REPORT tag list seed team pick outcome number` | `outcome outcome number` |
| `PULLED tag list seed team pick ...` | `pick number outcome reports` for each pick, in the order named |
| `TODO tag list team` | `progress done total`, and up to eight `pull` lines |
| `STATUS tag list`, `STATUS tag list team` | `pulled`, `missing`, `open` and `finished`, of all the picks or of that team's |
| `MISSING tag list after` | `missing pick box batch position team`, for the first ten missing picks numbered above `after` |

- `tag` is 1 to 16 ASCII letters and digits. Use a new one for each question, and ignore a reply
  that has another.
- `list` is the SHA-256, in hex, of the client's own copy of the batch list's file.
- `bookmark` is `start` at first, and then the last page's `next`, once that page has been pulled.
  A page with no `pull` lines means that the team is done for now. Teams are numbered from 1.
- A `pull` line has the pick's number, the box, the batch, the batch's size, the position from the
  top, the end to count from, the count, and whether to `keep` the box open or `close` it.
- `outcome` is `open`, `pulled` or `missing`. A report may give any of them, so a mistake can be taken
  back. Its `number` counts that pick's reports, from 1. It's saved if that's one more than the pick's
  reports so far, and a repeat of the latest gets the same answer. `OK` means that it's on disk.
- `PULLED` names one to ten different picks, in any order, from any of the team's boxes and rounds.
  Each that has had no report becomes `pulled 1`, just as if `REPORT` had sent that, and the others
  are left as they are. The answer shows how they all now stand, and `OK` means that's on disk. It's
  saved whole or not at all. If a refusal applies to any of its picks, none of them changes.
- **`PULLED` leaves a reopened pick open,** since it may be a late copy from before that pick was
  reopened. Its line then says so, as in `pick 6 open 2`, and the team reports it with `REPORT`.
- `TODO` gives a team's first open picks, in its route's order, and `done` counts those that aren't
  open. Each `pull` line ends with one more field, the pick's reports so far, and says `close` if no
  later open pick is from that box in that round. `NEXT` takes no notice of reports.
- `finished` is how many rounds, counting from the first, have no open pick.

A refusal is `ERR tag reason`, with the first of these that applies:

| Reason | Meaning |
|-|-|
| `bad_request` | The words after the tag are malformed, or a `PULLED` names no picks, over ten, or one twice |
| `wrong_list` | The request is based on a different batch list |
| `wrong_seed` | The report's seed isn't exactly this audit's |
| `no_such_team`, `no_such_pick` | The number is out of range |
| `not_your_pick` | The report is on another team's pick |
| `out_of_step` | The report is neither the pick's next one nor a repeat of its latest |
| `bad_bookmark` | It's from another team or another audit, or it has been altered |
| `needs_padding` | The reply would be larger than the request |

A datagram gets no reply if it doesn't begin with a verb and a tag, isn't UTF-8, is over 1,400 bytes,
or is too small even for a refusal. Nor does a `REPORT` or `PULLED` that can't be saved, and the log
says why.

## How picks are made
1. Ballots are numbered from 1, through the list's rows in order, and from the top of each stack.
2. Draw k, counting from 1, takes the SHA-256 of the text `SEED,k` as a number. Its remainder by the
   number of ballots, plus 1, is the ballot. This is Rivest's sampler.
3. A draw that repeats a ballot is skipped. The others are picks 1, 2, 3 and so on.
4. Each box goes to one team for the whole audit. In each round, the new box with the most picks goes
   to the team with the fewest, and so on until all are given out.

`ask PICK t3 "$list" 1` says that pick 1 came from draw 1, and is ballot 740. There are 676 ballots
`before` its batch, so it's at position 64. To check the draw:

    python3 -c 'import hashlib; print(int(hashlib.sha256(b"3546311556112163624615351222,1").hexdigest(), 16) % 876 + 1)'

## What's proved
**The list**
- A list that's accepted has as many batches as it has lines after the header that aren't blank, so
  stray quotes can't join two lines into one row.

**Picks and routes**
- The picks follow from the seed and the number of ballots, as steps 2 and 3 above say, and no
  ballot is picked twice. They're the same however the sample was enlarged.
- A new round keeps every earlier pick's number, its team and its place in that team's route.
- Each pick is in exactly one team's route, once, in the round that added it.
- The batch, position and count in a route lead to the ballot that was drawn, and no count goes past
  the middle of its stack.
- No two boxes have the same name, and nor do two batches in a box. Which spellings count as the
  same name is only tested.
- A box is in only one team's route, which doesn't leave it and come back within a round.

**Requests and replies,** from the bytes of one to the bytes of the other
- A well-formed request gets `wrong_list` exactly when its `list` differs from the server's, and no
  datagram gets `OK` without the whole of the right `list`.
- A handheld that follows `NEXT`'s pages from `start` is given its team's route, once and in order,
  whatever is reported meanwhile, and gets an empty page only at the end. A line says `close` exactly
  when it's the round's last from that box.
- `PICK` answers for every pick in the sample, with its true draw, hash, ballot and round. It names
  the same box, batch, position, count and team as `NEXT` does.
- A bookmark is accepted only if it's the one that this audit gives that team for that many pulls,
  and it stands for the same pulls after the sample is enlarged. It includes a hash of the list, the
  seed, the number of teams, the team, the count of pulls and each round's size up to its own.
- A padded request never gets `needs_padding`, and no name can split a line or a field.
- No datagram can cause a panic or a hang while it's read or its reply is written. The code that
  saves its reports is only tested for that.
- The server sends nothing over UDP but replies: at most one for each request, to its sender, and
  never larger than that request.

**Reports**
- A `REPORT` or `PULLED` is saved only if it has this audit's list and seed, and names the team that
  has all of its picks. A start leaves the saved reports as they are.
- A saved report is never removed, and is replaced only by the one with the next number. The store
  also checks this at each save.
- A `REPORT` gets `OK` only once it's saved as its pick's latest. Replies show only saved reports,
  and a pick's outcome never goes back to an earlier report while the server runs.
- A `PULLED`'s save makes each named pick that has no report `pulled 1`, and the answer shows the
  picks as they were saved. If the answer is `needs_padding` instead, that save changes nothing.
- That save never changes a pick that isn't named, one that's missing, or any other that has a
  report. That a `PULLED` makes no other save is only tested.
- `TODO` gives a team's first open picks, in its route's order, with `close` and the page's end as
  described. It never lists a pick that's pulled or missing, and is empty only if the team has no
  open pick. `STATUS`, `MISSING` and `PICK` are worked out from the same reports, as described.
- No report changes a pick, its team, its place in the route, or the saved terms, rounds or hashes.

**Starting**
- The check of the totals refuses exactly those lists that disagree with `--ballots` or `--boxes`.
  Nothing is saved or served from such a list.
- An audit's *terms* are its seed, list and number of teams. The check of the terms refuses exactly
  those starts that change one of them, or shrink the sample.
- The check of the routes refuses exactly when a round's hash isn't the saved one, and finds the
  first such round. The hash covers each of the round's pulls: its team, place in the route, pick,
  box, batch, batch size, position, end and count.
- An audit is served only once its own terms and routes have passed those checks. That the checks
  are made against the data folder, and that what passed is then saved there, is only tested.
- No save changes the terms, an earlier round or its hash, or adds a round with no picks or no hash.
  The store also checks this at each save.
- No round is saved until the port is open, or if it has more picks than the list has ballots.

**Where the proofs stop**
- They assume that the *store*, the library that keeps the data folder, works as its authors say.
  They take the command line, the file and each datagram as the libraries hand them over.
- They start from the list as it was read. That each batch has its own line's names and size, and
  which lists are refused, are only tested.
- They follow one request at a time, from its datagram to the disk and the reply. That requests
  which overlap get answers that agree is only tested.
- They don't say that a reply arrives, or that drawing the sample ever finishes.
- What's proved of routes and pages holds within one run of the server. Across a restart, it also
  relies on the saved hashes, and on no two texts having the same SHA-256.
- A bookmark's hash has 32 bits, and is of public facts. So a wrong bookmark passes about one time
  in four billion, and anyone can make a right one.
- Each build checks its own routes, and nothing else checks it. One that left out the check, or whose
  pages didn't follow its routes, could still start. So install only builds that pass both
  `stet prove` and `stet test --scripts`.

**Only tested**
- That the audit uses the seed and number of teams on the command line, and that the limits are the
  ones given here, such as ten picks in a `PULLED`.
- Which team gets a box, how evenly that shares the work, and the order of pulls within a box.
  src/teams.tests compares these with a plain version.
- The exit codes and messages of a refused start, that it leaves the saved audit as it was, and that
  a folder from before the hashes, reports or `PULLED` opens. test/other_builds.py tries builds with
  real edits.
- Getting the same routes and reports back after a restart, a crash or a power failure, and refusing
  to start on a full disk or damaged data. But after a crash, a data file that has been cut short can
  pass for an unfinished save. The server then starts without any of the saves after the cut, and
  its log doesn't say how many were lost.
- That the steps for an old copy of the folder put every pick's outcome right.
- That a crash or a failing disk leaves all of a `PULLED` or none of it.
- Which reason a `REPORT` or `PULLED` is refused for, other than `wrong_list`, and that a refused
  `REPORT` saves nothing.
- `INFO`'s numbers, the totals and outcomes that are printed, and the replies to requests that are
  malformed or not padded, apart from what's said of `PULLED` above.

test/largest.py compares the pages for a million picks with a separate implementation in Python.
slow/all_reported.py reports a million picks, and times the requests. The gate doesn't run it.
