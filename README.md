# Which Ballot to Pull

This is a UDP server for auditing paper ballots. A ballot center gives it a list of its boxes and
batches, and a seed that was rolled with dice in public. The server draws a random sample, and tells
each team's handheld the box, batch and position of the ballots to retrieve. Teams report each ballot
as pulled or missing, so the supervisor can tell when a round is done. Observers can ask how any pick
was derived, and check it with their own tools.

The picks, the directions to them and the rules for saving reports are proved. Reading the list,
sharing the work evenly and recovering from a crash are mostly only tested.
[What's proved](#whats-proved) and [What's only tested](#whats-only-tested) draw the line exactly.

- **To run an audit,** see [A first audit](#a-first-audit), [Running an audit](#running-an-audit) and
  [The batch list](#the-batch-list).
- **In a hurry,** see [If something goes wrong](#if-something-goes-wrong) or
  [Changing builds during an audit](#changing-builds-during-an-audit).
- **To write a client or check a pick,** see [The protocol](#the-protocol) and
  [How picks are made](#how-picks-are-made).

## A first audit
**1. Build the server,** from the project's top folder. This writes `tmp/main`, and ends by printing
`build: passed.`

    stet build

**2. Start it** on example/batches.csv, which lists 876 ballots in three boxes. This draws 12 of them
for two teams, and keeps the audit in a new folder called `data`.

    tmp/main --listen 127.0.0.1:7400 --batches example/batches.csv --data data \
      --ballots 876 --boxes 3 --seed 3546311556112163624615351222 --sample 12 --teams 2

It logs that the folder is new and has no backup. Then it prints the list's hash and totals, the
round and the picks' outcomes, and runs until you press Ctrl-C.

    batch list b911f2a26b6162ce1b034c33cc20ff94fcf0a6e6b6f5a0aefa503e264a62da00
    boxes 3, batches 4, ballots 876
    round 1, with 12 picks in all
    pulled 0, missing 0, open 12
    listening on 127.0.0.1:7400

**3. Stand in for a handheld,** from bash in another terminal, in the same folder. These lines print
nothing. They hash the list, and define `ask`, which sends one request and prints the reply.

    list=$(sha256sum example/batches.csv | cut -c1-64)
    seed=3546311556112163624615351222
    ask() {
      exec 3<> /dev/udp/127.0.0.1/7400
      printf '%-1400s' "$*" >&3
      timeout 2 dd bs=1400 count=1 status=none <&3
    }

**4. Ask for team 2's first page.** `t1` is a tag of your choosing, which the reply repeats.

    ask NEXT t1 "$list" 2 start

The reply has a `pull` line for each ballot. Its fields are separated by tabs.

    OK        t1
    progress  0   6
    pull      6   South  1  300  72   top     72  keep
    pull      8   South  1  300  235  bottom  66  keep
    pull      11  South  1  300  220  bottom  81  close
    pull      1   West   1  200  64   top     64  keep
    pull      9   West   1  200  85   top     85  keep
    pull      4   West   1  200  113  bottom  88  close
    next      6-a2c1a9c5

So the team opens box South, and finds batch 1, which has 300 ballots. Pick 6 is the 72nd from the
top, and pick 8 is the 66th from the bottom. After pick 11, the team closes the box.

**5. Report that team 2 has pulled pick 6.** The final 1 says that this is that pick's first report.

    ask REPORT t2 "$list" "$seed" 2 6 pulled 1

The reply comes once the report is on disk.

    OK       t2
    outcome  pulled  1

**6. See how the audit stands.**

    ask STATUS t3 "$list"

One pick is pulled, and no round is finished yet.

    OK        t3
    pulled    1
    missing   0
    open      11
    finished  0

## Running an audit
### Before you start
**Run the server only on a network that you trust.** Anyone who can reach the port can report for any
team, since handhelds don't sign in, and the list and the seed are public.

**Take the numbers for `--ballots` and `--boxes` from the center's own records, and not from the
list.** The server won't start on a list that has another number. Either option may be left out, at
any start, but [some mistakes](#mistakes-that-only-the-totals-catch) then go unnoticed.

**Keep the `--data` folder until the audit is over.** It remembers the audit, so the server won't
start with another seed, list or number of teams, or a smaller sample. After the first start, set
`DATA_THERE=1` in the environment, so that a mistyped folder is an error and not a new audit.

**Stop the server before you move or replace that folder.** A folder that's moved aside while the
server runs goes on getting its reports, so they won't be in one that's put in its place.

**Write each round's size in the audit's minutes.** You'll need them if the folder is lost.

### Pulling and reporting
**A team leaves a placeholder sheet for each ballot that it takes,** and counts those sheets as
ballots, in this round and in later ones.

Each pick's *outcome* is `open` until its team reports it as `pulled` or `missing`. A missing ballot
stays in the sample, and nothing is drawn in its place. `TODO` gives a team its open picks, with no
bookmark, so a replacement handheld can take over. `STATUS` says which rounds are finished, and
`MISSING` lists the ballots that can't be found.

To tick off a page at once, a team reports anything that's missing, waits for that `OK`, and then
names the page's picks:

    ask PULLED t4 "$list" "$seed" 2 6 8 11 1 9 4

### Enlarging the sample
Stop the server, and start it with a larger `--sample`. That adds a *round*, whose picks go at the end
of each team's route, and handhelds go on from where they were. The earlier picks keep their
outcomes, and needn't be finished first.

**Check the number before you start, since a round can't be taken back.** One Ctrl-C during a start
doesn't stop its round from being saved.

### Limits
The limits are 1,000,000 picks, 1,000 teams, 1,000,000 ballots in a batch, 100 digits in the seed,
40 bytes in a name and 16 MiB in the list. The largest audit, a full count of a million ballots,
takes about 10 seconds to start and 500 MB of memory. Its requests take about as long as a small
audit's, however many picks have been reported.

## The batch list
The batch list is CSV with the columns `box`, `batch` and `ballots`. Other columns are ignored.
- **Each of those three headings appears once.** Other columns may share a heading.
- **A row is one line.** A list is refused if any cell has a line feed or a carriage return, in any
  column or in the header, since two stray quotes could be hiding a row. That includes an honest
  note of two lines. Within a line, a quoted cell may have commas and doubled quotes.
- **A box's or a batch's name needs a letter or a digit,** of any script, so a ditto mark or a dash
  isn't a name. The apostrophes below aren't letters. A word such as `ditto` is still a name.
- **A box is spelled in one way, and a batch is listed once in its box.** Replies spell each name as
  the list does.

A list that breaks one of these rules gets exit code 2, and a message that says what's wrong and names
the line on which the row begins. No audit is begun, and a saved one is left as it was. **That holds
even if an audit is under way on that list.** Finish it with the earlier build, since a mended file
is a different list.

### Which names are the same
Two names are the same if they differ only in case, invisible characters, the kind or number of
spaces between words, or the style of a letter, as a full-width `Ａ` does from `A`, or in these:
- `'`, the backtick, U+00B4, U+02BB, U+02BC, U+2018, U+2019, U+201B and U+2032 are one apostrophe.
- `-`, U+2010 to U+2015, U+2043 and U+2212 are one dash.
- `I`, `i`, `İ` and `ı` are one letter.

Other look-alikes, such as a Latin and a Cyrillic `A`, are different names.

### Mistakes that only the totals catch
A list can keep all of those rules and still be wrong.
- It may have a row of totals, or have been cut short. `--ballots` catches both.
- **Without `--ballots`, a thousands separator can shrink a batch unnoticed.** Under the header
  `box,batch,ballots,note`, the row `A,1,1,200` is a batch of one ballot, with the note `200`.
- **Only `--boxes` catches a box called `ditto`, or a look-alike that the rules don't cover,** since
  the list then has a box too many, and may have the right number of ballots. It can't catch those in
  a batch's name, so read that column yourself.

## If something goes wrong
### The server won't start
It logs the reason, and exits with one of these codes.

| Code | Meaning |
|-|-|
| 2 | An option or the list is bad or doesn't match the saved audit, or this build would change a route |
| 3 | Another server is using the data folder |
| 4 | The data is damaged |
| 1 | Anything else went wrong, such as a port that's in use or a full disk |

### The server crashed, or the power failed
Start it again with the same options. It has the same routes, and every report that got `OK`.

The exception is a data file that has been cut short after the crash, which can pass for an
unfinished save. The server then starts without any of the saves after the cut, and its log doesn't
say how many were lost. If you suspect that, treat the folder as an old copy.

### The data folder is lost
Every report is lost with it, so every pick is open again. To carry on from the placeholders:
1. Before you start the server, clear each handheld's report numbers and any reports that it hasn't
   sent. Every pick's reports count from 1 again.
2. Start the build that last ran with each round's size from the minutes, in order, to get the same
   routes back. Leave `DATA_THERE` unset for the first of those starts.
3. Each team follows `TODO` from the beginning, which means opening its boxes again.
4. Where the count ends on a placeholder, that ballot has been pulled. **The team takes nothing,** and
   reports the pick as `pulled`.
5. Anywhere else, it pulls the ballot as usual, or reports it as `missing` if it still can't be found.

### You have only an old copy of the folder
An old copy loses every report since it was made, corrections included. So it may show a pick as done
that was later reopened or found missing, and the server can't tell. **`STATUS`, `TODO` and `MISSING`
can't be trusted until every team has done all of this:**
1. Before you start the server, clear each handheld's report numbers, its bookmark and any reports
   that it hasn't sent. If rounds were added since the copy, start with each of their sizes, in order.
   Skipping one can move picks to another team.
2. Each team follows its whole route by `NEXT`, from `start`, and checks every pick against the
   placeholders, even one that's shown as pulled or missing.
3. Where the count ends on a placeholder, **the team takes nothing,** and the outcome is `pulled`.
   Anywhere else, it pulls the ballot as usual, or the outcome is `missing` if it still can't be found.
4. It asks `PICK` about each pick. If that has the wrong outcome, it sends the right one by `REPORT`,
   with the pick's next report number. So after `outcome pulled 1`, a correction is `missing 2`.

## Changing builds during an audit
A new build can be installed during an audit. The folder keeps a hash of each round's routes, and a
build that would give any team other pulls, or another order, doesn't start. It names the first round
that differs, and you go back to the earlier build.

Two kinds of older folder need care:
- **A folder from before these hashes** gets them at its next start, so make that start with a build
  whose routes haven't been changed. Builds from before the hashes then refuse the folder.
- **A folder from before reports** begins with every pick open, so its teams catch up as they would
  [for a lost folder](#the-data-folder-is-lost). Builds from before reports refuse a folder that has
  any.

If an earlier build refuses a folder, **don't use the `go-back:` line in its log,** since it drops the
hashes or the reports.

## The protocol
A request is one datagram of words, **padded with spaces to 1,400 bytes**. A reply is one datagram of
lines, whose fields are separated by tabs. Only `REPORT` and `PULLED` change anything, and neither
is ever counted twice, so if no reply comes, send the request again.

| Request | Lines after `OK tag` |
|-|-|
| `INFO tag list` | `boxes`, `batches`, `ballots`, `seed`, `sample`, `rounds` and `teams` |
| `NEXT tag list team bookmark` | `progress done total`, up to ten `pull` lines, and `next bookmark` |
| `PICK tag list number` | `pick`, `draw`, `input`, `sha256`, `ballots`, `ballot`, `box`, `batch`, `before`, `size`, `position`, `count end n`, `round`, `team` and `outcome outcome reports` |
| `REPORT tag list seed team pick outcome number` | `outcome outcome number` |
| `PULLED tag list seed team pick ...` | `pick number outcome reports` for each pick, in the order named |
| `TODO tag list team` | `progress done total`, and up to eight `pull` lines |
| `STATUS tag list`, `STATUS tag list team` | `pulled`, `missing`, `open` and `finished`, of all the picks or of that team's |
| `MISSING tag list after` | `missing pick box batch position team`, for the first ten missing picks numbered above `after` |

- `tag` is 1 to 16 ASCII letters and digits. Use a new one for each question, and ignore a reply
  that has another.
- `list` is the SHA-256, in hex, of the client's own copy of the batch list's file.
- `bookmark` is `start` at first, and then the last page's `next`, once that page has been pulled.
  A page with no `pull` lines means that the team is done for now. Teams are numbered from 1.
- A `pull` line has the pick's number, the box, the batch, the batch's size, the position from the
  top, the end to count from, the count, and whether to `keep` the box open or `close` it.
- `outcome` is `open`, `pulled` or `missing`. A report may give any of them, so a mistake can be taken
  back. Its `number` counts that pick's reports, from 1. It's saved if that's one more than the pick's
  reports so far, and a repeat of the latest gets the same answer. `OK` means that it's on disk.
- **A handheld mustn't number ahead.** A late copy of an `out_of_step` report is saved if its number
  has become the next one, and replaces the report that got `OK` meanwhile. So wait for a report's
  `OK` before you send that pick's next one.
- `PULLED` names one to ten different picks, in any order, from any of the team's boxes and rounds.
  Each that has had no report becomes `pulled 1`, just as if `REPORT` had sent that, and the others
  are left as they are. The answer shows how they all now stand, and `OK` means that's on disk. It's
  saved whole or not at all. If a refusal applies to any of its picks, none of them changes.
- **`PULLED` leaves a reopened pick open,** since it may be a late copy from before that pick was
  reopened. Its line then says so, as in `pick 6 open 2`, and the team reports it with `REPORT`.
- `TODO` gives a team's first open picks, in its route's order, and `done` counts those that aren't
  open. Each `pull` line ends with one more field, the pick's reports so far, and says `close` if no
  later open pick is from that box in that round. `NEXT` takes no notice of reports.
- `finished` is how many rounds, counting from the first, have no open pick.

A refusal is `ERR tag reason`, with the first of these that applies:

| Reason | Meaning |
|-|-|
| `bad_request` | The words after the tag are malformed, or a `PULLED` names no picks, over ten, or one twice |
| `wrong_list` | The request is based on a different batch list |
| `wrong_seed` | The report's seed isn't exactly this audit's |
| `no_such_team`, `no_such_pick` | The number is out of range |
| `not_your_pick` | The report is on another team's pick |
| `out_of_step` | The report is neither the pick's next one nor a repeat of its latest |
| `bad_bookmark` | It's from another team or another audit, or it has been altered |
| `needs_padding` | The reply would be larger than the request |

A datagram gets no reply if it doesn't begin with a verb and a tag, isn't UTF-8, is over 1,400 bytes,
or is too small even for a refusal. Nor does a `REPORT` or `PULLED` that can't be saved, and the log
says why.

## How picks are made
1. Ballots are numbered from 1, through the list's rows in order, and from the top of each stack.
2. Draw k, counting from 1, takes the SHA-256 of the text `SEED,k` as a number. Its remainder by the
   number of ballots, plus 1, is the ballot. This is Rivest's sampler.
3. A draw that repeats a ballot is skipped. The others are picks 1, 2, 3 and so on.
4. Each box goes to one team for the whole audit. In each round, the new box with the most picks goes
   to the team with the fewest, and so on until all are given out.

`ask PICK t5 "$list" 1` says that pick 1 came from draw 1, and is ballot 740. There are 676 ballots
`before` its batch, so it's at position 64. To check the draw:

    python3 -c 'import hashlib; print(int(hashlib.sha256(b"3546311556112163624615351222,1").hexdigest(), 16) % 876 + 1)'

## What's proved
`stet prove` checks each of these for every input, within the limits given
[at the end](#where-the-proofs-stop).

### The list
- A list that's accepted has as many batches as it has lines after the header that aren't blank, so
  stray quotes can't join two lines into one row.

### Picks and routes
- The picks follow from the seed and the number of ballots, as steps 2 and 3 above say, and no
  ballot is picked twice. They're the same however the sample was enlarged.
- A new round keeps every earlier pick's number, its team and its place in that team's route.
- Each pick is in exactly one team's route, once, in the round that added it.
- The batch, position and count in a route lead to the ballot that was drawn, and no count goes past
  the middle of its stack.
- No two boxes have the same name, and nor do two batches in a box. Which spellings count as the
  same name is only tested.
- A box is in only one team's route, which doesn't leave it and come back within a round.

### Requests and replies
These hold from the bytes of a request to the bytes of its reply.
- A well-formed request gets `wrong_list` exactly when its `list` differs from the server's, and no
  datagram gets `OK` without the whole of the right `list`.
- A handheld that follows `NEXT`'s pages from `start` is given its team's route, once and in order,
  whatever is reported meanwhile, and gets an empty page only at the end. A line says `close` exactly
  when it's the round's last from that box.
- `PICK` answers for every pick in the sample, with its true draw, hash, ballot and round. It names
  the same box, batch, position, count and team as `NEXT` does.
- A bookmark is accepted only if it's the one that this audit gives that team for that many pulls,
  and it stands for the same pulls after the sample is enlarged. It includes a hash of the list, the
  seed, the number of teams, the team, the count of pulls and each round's size up to its own.
- A padded request never gets `needs_padding`, and no name can split a line or a field.
- No datagram can cause a panic or a hang while it's read or its reply is written. The code that
  saves its reports is only tested for that.
- The server sends nothing over UDP but replies: at most one for each request, to its sender, and
  never larger than that request.

### Reports
- A `REPORT` or `PULLED` is saved only if it has this audit's list and seed, and names the team that
  has all of its picks. A start leaves the saved reports as they are.
- A saved report is never removed, and is replaced only by the one with the next number. The store
  also checks this at each save.
- A `REPORT` gets `OK` only once it's saved as its pick's latest. Replies show only saved reports,
  and a pick's outcome never goes back to an earlier report while the server runs.
- A `PULLED`'s save makes each named pick that has no report `pulled 1`, and the answer shows the
  picks as they were saved. If the answer is `needs_padding` instead, that save changes nothing.
- That save never changes a pick that isn't named, one that's missing, or any other that has a
  report. That a `PULLED` makes no other save is only tested.
- `TODO` gives a team's first open picks, in its route's order, with `close` and the page's end as
  described. It never lists a pick that's pulled or missing, and is empty only if the team has no
  open pick. `STATUS`, `MISSING` and `PICK` are worked out from the same reports, as described.
- No report changes a pick, its team, its place in the route, or the saved terms, rounds or hashes.

### Starting
- The check of the totals refuses exactly those lists that disagree with `--ballots` or `--boxes`.
  Nothing is saved or served from such a list.
- An audit's *terms* are its seed, list and number of teams. The check of the terms refuses exactly
  those starts that change one of them, or shrink the sample.
- The check of the routes refuses exactly when a round's hash isn't the saved one, and finds the
  first such round. The hash covers each of the round's pulls: its team, place in the route, pick,
  box, batch, batch size, position, end and count.
- An audit is served only once its own terms and routes have passed those checks. That the checks
  are made against the data folder, and that what passed is then saved there, is only tested.
- No save changes the terms, an earlier round or its hash, or adds a round with no picks or no hash.
  The store also checks this at each save.
- No round is saved until the port is open, or if it has more picks than the list has ballots.

### Where the proofs stop
- They assume that the *store*, the library that keeps the data folder, works as its authors say.
  They take the command line, the file and each datagram as the libraries hand them over.
- They start from the list as it was read. That each batch has its own line's names and size, and
  which lists are refused, are only tested.
- They follow one request at a time, from its datagram to the disk and the reply. That requests
  which overlap get answers that agree is only tested.
- They don't say that a reply arrives, or that drawing the sample ever finishes.
- What's proved of routes and pages holds within one run of the server. Across a restart, it also
  relies on the saved hashes, and on no two texts having the same SHA-256.
- A bookmark's hash has 32 bits, and is of public facts. So a wrong bookmark passes about one time
  in four billion, and anyone can make a right one.
- Each build checks its own routes, and nothing else checks it. One that left out the check, or whose
  pages didn't follow its routes, could still start. So install only builds that pass both
  `stet prove` and `stet test --scripts`.

## What's only tested
`stet test --scripts` tries each of these on some inputs, and no proof covers them.
- The audit uses the seed and number of teams on the command line, and the limits are the ones given
  here, such as ten picks in a `PULLED`.
- Boxes go to the teams, and share out the work, as described, and pulls are in the right order
  within a box. src/teams.tests compares these with a plain version.
- A refused start has the right exit code and message, and leaves the saved audit as it was. A folder
  from before the hashes, reports or `PULLED` opens. test/other_builds.py tries builds with real edits.
- The same routes and reports come back after a restart, a crash or a power failure, unless a data
  file [has been cut short](#the-server-crashed-or-the-power-failed). The server refuses to start on
  a full disk or damaged data.
- The steps for an old copy of the folder put every pick's outcome right.
- A crash or a failing disk leaves all of a `PULLED` or none of it.
- A refused `REPORT` saves nothing, and a `REPORT` or `PULLED` is refused for the right reason. Of
  those reasons, `wrong_list` is proved.
- `INFO`'s numbers are right, and so are the totals and outcomes that are printed, and the replies to
  requests that are malformed or not padded. What's said of an unpadded `PULLED` above is proved.

test/largest.py compares the pages for a million picks with a separate implementation in Python.
slow/all_reported.py reports a million picks, and times the requests. It has to be run by hand.
