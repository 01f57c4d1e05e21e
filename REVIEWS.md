# Reviews

## 2027-01-09, of f8f88b5
Two bugs, both in reading the batch list. None was found in the requests, the reports or `PULLED`.
S is README.md's seed, and each start has `--seed S --sample 12 --teams 2` unless it says otherwise.

### Bugs
**1. Ditto marks can still hide a row, so its ballots are never picked.** Start on this list, without
`--ballots` or `--boxes`. Every line has six cells.

    box,batch,ballots,date,clerk,seal
    North,1,200,Jan 5,Ann,red
    South,1,300,Jan 6,",blue
    West,1,200,",","

- Right: refuse the list, or read 3 boxes and 700 ballots. README.md says that stray quotes can't
  hide a row, and that other columns are ignored.
- Seen: it starts with `boxes 2, batches 2, ballots 500` and no warning, saves the audit, and gives
  out picks. West is gone. `--boxes 3` does catch it.

Two more lists lose a row in the same way:
- `box,date,clerk,seal,batch,ballots`, then `North,Jan 5,Ann,red,1,200`, `South,Jan 6,",blue,1,300`
  and `West,",",",2,150`, gives 350 ballots and not 650. Team 2 is sent to `South 2 150`, a batch
  that doesn't exist.
- `box,batch,ballots,note`, then `A,1,50,"` and `B,1,50"`, gives 50 ballots, with no box B.

**2. One box, typed with two styles of apostrophe, goes to two teams.** The second row has U+02BC,
the modifier letter apostrophe:

    box,batch,ballots
    O'Hare,1,200
    OʼHare,2,200

- Right: refuse the list, as it does with `’`. NOTES.md says that two names are the same if they
  differ only in the style of an apostrophe, and its rule 6 says that only one team opens a box.
- Seen: it starts with `boxes 2`, and sends team 1 to `OʼHare` and team 2 to `O'Hare`. With batch 1
  in both rows, it counts that batch twice, as 400 ballots.

The list is also accepted with `´`, a backtick, U+02BB, U+201B or U+2032 for the apostrophe, with
`A-1` beside `A⁃1` (U+2043), and with the Turkish `IŞIK` beside `Işık`, which differ only in case.

### For the owner to decide
Each of these is a gap that README.md or NOTES.md names, and each was tried.
1. **After a crash, a data file that's cut short can lose many reports, and not just its last save.**
   With `--sample 40 --teams 1`, 40 `REPORT`s got `OK`, the server was killed, and `state.1` was cut
   to 2,686 bytes. It started with `pulled 19`, and logged only that 17 bytes were removed. After a
   clean stop, the same cut is refused with exit code 4. NOTES.md speaks only of the last save.
2. **An old copy of the folder can move picks to another team.** An audit of 20 boxes of 100 had
   rounds of 12, 20 and 40. A copy from round 1, started with `--sample 40`, gave 6 picks to the
   other team with no warning, and then refused `--sample 20`. README.md says to go through each size
   in order for a lost folder, but doesn't plainly say so for an old copy.
3. **A folder that's moved aside while the server runs goes on getting its reports.** With a copy put
   in its place, a `PULLED` of two picks got `OK`, and both were open after a restart. If the folder
   is deleted instead, reports rightly get no reply.
4. **Without `--ballots`, a thousands separator can shrink a batch.** Under `box,batch,ballots,note`,
   the row `A,1,1,200` is a batch of 1. Should the totals be required for a new audit?
5. **`PULLED` answers `OK` but leaves a reopened pick open,** with the line `pick 6 open 2`. That's
   NOTES.md's open question. A handheld that reads only the `OK` would show the pick as done.
6. **Anyone who can reach the port can mark any ballot as pulled,** which takes it off `TODO`. `INFO`
   gives them the seed. The last ticket accepts this.

### What was tried, and held
- 27,000 random `REPORT`s and `PULLED`s, in 60 audits of three rounds with a kill between rounds.
  Those answers, and `NEXT`, `TODO`, `STATUS` and `MISSING`, matched a separate model in Python.
- Eight clients racing `PULLED` against `REPORT … missing`, with 20 kills. No report that got `OK`
  was lost, and no `PULLED` was half saved.
- 30,000 datagrams of random words, padded and not, and numbers at each limit. There was no panic,
  and no reply was larger than its request.
- A disk that refuses writes and then recovers, each data file removed or emptied, flipped bits, and
  a folder deleted while in use.
- About 50 other odd lists, bad options, a list on standard input, and README.md's `NEXT` and `PULLED`.
- A million picks, all ticked off, and then a kill. A start took 8 to 9 s and under 500 MB. The
  longest list, of 1,480,000 boxes, took about 560 MB.
