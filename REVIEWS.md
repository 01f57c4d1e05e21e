# Reviews
Each review describes the commit that it names. Bugs 1 to 3 and gaps 7 and 10 have since been mended,
and gap 5 is now rule 19 in NOTES.md.

## 2027-01-09, of f8f88b5
Two bugs, both in reading the batch list. None was found in the requests, the reports or `PULLED`.
S is README.md's seed, and each start has `--seed S --sample 12 --teams 2` unless it says otherwise.

### Bugs
**1. Ditto marks can still hide a row, so its ballots are never picked.** Start on this list, without
`--ballots` or `--boxes`. Every line has six cells.

    box,batch,ballots,date,clerk,seal
    North,1,200,Jan 5,Ann,red
    South,1,300,Jan 6,",blue
    West,1,200,",","

- Right: refuse the list, or read 3 boxes and 700 ballots. README.md says that stray quotes can't
  hide a row, and that other columns are ignored.
- Seen: it starts with `boxes 2, batches 2, ballots 500` and no warning, saves the audit, and gives
  out picks. West is gone. `--boxes 3` does catch it.

Two more lists lose a row in the same way:
- `box,date,clerk,seal,batch,ballots`, then `North,Jan 5,Ann,red,1,200`, `South,Jan 6,",blue,1,300`
  and `West,",",",2,150`, gives 350 ballots and not 650. Team 2 is sent to `South 2 150`, a batch
  that doesn't exist.
- `box,batch,ballots,note`, then `A,1,50,"` and `B,1,50"`, gives 50 ballots, with no box B.

**2. One box, typed with two styles of apostrophe, goes to two teams.** The second row has U+02BC,
the modifier letter apostrophe:

    box,batch,ballots
    O'Hare,1,200
    OʼHare,2,200

- Right: refuse the list, as it does with `’`. NOTES.md says that two names are the same if they
  differ only in the style of an apostrophe, and its rule 6 says that only one team opens a box.
- Seen: it starts with `boxes 2`, and sends team 1 to `OʼHare` and team 2 to `O'Hare`. With batch 1
  in both rows, it counts that batch twice, as 400 ballots.

The list is also accepted with `´`, a backtick, U+02BB, U+201B or U+2032 for the apostrophe, with
`A-1` beside `A⁃1` (U+2043), and with the Turkish `IŞIK` beside `Işık`, which differ only in case.

### For the owner to decide
Each of these is a gap that README.md or NOTES.md names, and each was tried.
1. **After a crash, a data file that's cut short can lose many reports, and not just its last save.**
   With `--sample 40 --teams 1`, 40 `REPORT`s got `OK`, the server was killed, and `state.1` was cut
   to 2,686 bytes. It started with `pulled 19`, and logged only that 17 bytes were removed. After a
   clean stop, the same cut is refused with exit code 4. NOTES.md speaks only of the last save.
2. **An old copy of the folder can move picks to another team.** An audit of 20 boxes of 100 had
   rounds of 12, 20 and 40. A copy from round 1, started with `--sample 40`, gave 6 picks to the
   other team with no warning, and then refused `--sample 20`. README.md says to go through each size
   in order for a lost folder, but doesn't plainly say so for an old copy.
3. **A folder that's moved aside while the server runs goes on getting its reports.** With a copy put
   in its place, a `PULLED` of two picks got `OK`, and both were open after a restart. If the folder
   is deleted instead, reports rightly get no reply.
4. **Without `--ballots`, a thousands separator can shrink a batch.** Under `box,batch,ballots,note`,
   the row `A,1,1,200` is a batch of 1. Should the totals be required for a new audit?
5. **`PULLED` answers `OK` but leaves a reopened pick open,** with the line `pick 6 open 2`. That's
   NOTES.md's open question. A handheld that reads only the `OK` would show the pick as done.
6. **Anyone who can reach the port can mark any ballot as pulled,** which takes it off `TODO`. `INFO`
   gives them the seed. The last ticket accepts this.

### What was tried, and held
- 27,000 random `REPORT`s and `PULLED`s, in 60 audits of three rounds with a kill between rounds.
  Those answers, and `NEXT`, `TODO`, `STATUS` and `MISSING`, matched a separate model in Python.
- Eight clients racing `PULLED` against `REPORT … missing`, with 20 kills. No report that got `OK`
  was lost, and no `PULLED` was half saved.
- 30,000 datagrams of random words, padded and not, and numbers at each limit. There was no panic,
  and no reply was larger than its request.
- A disk that refuses writes and then recovers, each data file removed or emptied, flipped bits, and
  a folder deleted while in use.
- About 50 other odd lists, bad options, a list on standard input, and README.md's `NEXT` and `PULLED`.
- A million picks, all ticked off, and then a kill. A start took 8 to 9 s and under 500 MB. The
  longest list, of 1,480,000 boxes, took about 560 MB.

## 2027-01-09, again, of e853406
This looked where the review above didn't. The code is the same, so its two bugs are still open. One
more was found, a minor one. Starts have the same options as above, and requests leave out the tag
and the list.

### Bug
**3. A list is refused if two of the columns that should be ignored have the same heading,** as when
two people initial each batch:

    box,batch,ballots,initials,initials
    North,1,200,AB,CD

- Right: start with 1 box and 200 ballots. README.md says that other columns are ignored, and this
  isn't among the refusals in NOTES.md. Renaming a column gives a published list another fingerprint.
- Seen: exit code 2, with `two columns have the same name, on line 1`. Nothing is lost.

### For the owner to decide
7. **README.md's steps for an old copy of the folder miss any correction made since the copy.** On
   example/batches.csv, team 2 sent `PULLED S 2 6 8 11 1 9 4`, and the folder was copied. Then
   `REPORT S 2 6 open 2` and `REPORT S 2 8 missing 2` got `OK`. On the copy, `TODO 2` is empty,
   `MISSING 0` is empty and `STATUS 2` says `finished 1`. The steps only follow `TODO`, so nobody is
   sent for pick 6, and pick 8 stays pulled. Should they have teams check all of `NEXT`'s picks?
8. **Ctrl-C during a start doesn't stop a mistyped round from being saved for good.** An audit of
   2,000 boxes of 500 had 400 picks, and was started with `--sample 1000000`. One Ctrl-C, or SIGTERM,
   after half a second had no effect until the round was saved, about 7 s later. It then exited with
   0, and `--sample 400` was refused. A second Ctrl-C does stop it. This is the server library's way
   of stopping, but a round can't be taken back. Should a start that's told to stop save nothing?
9. **A late copy of a refused report can replace one that got `OK`.** `REPORT S 2 8 pulled 2` is
   `out_of_step`, and `REPORT S 2 8 missing 1` then gets `OK`. A copy of the first now gets `OK` too,
   and pick 8 leaves `MISSING`. It takes a handheld whose numbers ran ahead, as after a lost report.
   That's the numbering that the ticket asked for, but rule 13 says that no late datagram undoes a
   report, and README.md says that a repeat changes nothing.
10. **A ditto mark that a spreadsheet saved in the box column is a box named `"`.** The rows were
    `North,1,200`, `"""",2,176`, `South,1,300` and `"""",3,200`. With `--ballots 876` it starts, and
    sends team 1 to box `"` for batches that are in team 2's North and South. `--boxes 2` catches it.

### What was tried, and held
- Folders from the builds before the hashes, before reports and before `PULLED`, each opened by this
  build and then by the old one again, after a stop or a kill. Each opened with its data, or was
  refused as README.md says. A start that was refused for its seed didn't lock the old build out.
- A kill at each of 78 file calls in a start that adds a round. Every route and report came back.
- Syncs that fail, and one that takes 40 s. Nothing that got `OK` was lost. `STATUS` was answered
  during the stall until about 10,000 reports were waiting, and again after it.
- 40 copies of the folder, made during 620,000 reports. Each opened, with the last 50 that had got
  `OK` before it was made.
- A data folder that's reached by a link, is inside another or holds other files, `DATA_THERE`, and a
  second server on the same port or folder. IPv6, and datagrams of 0 and 65,507 bytes.
- About 40 more lists, with other encodings, line endings and headings, names like `null` and `close`,
  a million columns, and exactly 16 MiB. A million boxes among 1,000 teams took 11 s to start. Also
  300 rounds, and a million picks ticked off with `STET_MEMORY=512M`.
