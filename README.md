# Which Ballot to Pull

A UDP server for auditing paper ballots. From a batch list and a seed that was rolled in public, it
draws a random sample, and tells each team the box, batch and position of the ballots to retrieve.
Observers can ask how any pick was derived, and check it with their own tools.

## Running it
Build it with `stet build`, and start it:

    tmp/main --listen 127.0.0.1:7400 --batches example/batches.csv --data data \
      --seed 3546311556112163624615351222 --sample 12 --teams 2

The batch list is CSV with the columns `box`, `batch` and `ballots`. Other columns are ignored. To
ask the server something, from bash in another terminal:

    list=$(sha256sum example/batches.csv | cut -c1-64)
    ask() {
      exec 3<> /dev/udp/127.0.0.1/7400
      printf '%-1400s' "$*" >&3
      timeout 2 dd bs=1400 count=1 status=none <&3
    }
    ask NEXT t1 "$list" 2 start

That's team 2's first page:

    OK        t1
    progress  0   6
    pull      6   South  1  300  72   top     72  keep
    pull      8   South  1  300  235  bottom  66  keep
    pull      11  South  1  300  220  bottom  81  close
    pull      1   West   1  200  64   top     64  keep
    pull      9   West   1  200  85   top     85  keep
    pull      4   West   1  200  113  bottom  88  close
    next      6-a2c1a9c5

So the team opens box South, and takes the 72nd ballot from the top of batch 1, and then the 66th
from the bottom. **It leaves a placeholder sheet for each ballot that it takes,** and counts those
sheets as ballots, in this round and in later ones.

**To enlarge the sample,** stop the server and start it with a larger `--sample`. That adds a
*round*, whose picks go at the end of each team's route, and handhelds go on from where they were.
The `--data` folder remembers the audit, so the server won't start with another seed, list or number
of teams, or a smaller sample. Keep that folder until the audit is over. With `DATA_THERE=1` in the
environment, a mistyped folder is an error and not a new audit.

The exit code is 2 for a bad option or list, 3 if the data is in use, 4 if it's damaged, and 1 for
any other failure. The limits are 1,000,000 picks, 1,000 teams, 1,000,000 ballots in a batch, 100
digits in the seed, 40 bytes in a name and 16 MiB in the list. The largest audit, a full count of a
million ballots, takes about 10 seconds to start and 500 MB of memory.

## The protocol
A request is one datagram of words, **padded with spaces to 1,400 bytes**. A reply is one datagram of
lines, whose fields are separated by tabs. No request changes anything, so if no reply comes, send it
again.

| Request | Lines after `OK tag` |
|-|-|
| `INFO tag list` | `boxes`, `batches`, `ballots`, `seed`, `sample`, `rounds` and `teams` |
| `NEXT tag list team bookmark` | `progress done total`, up to ten `pull` lines, and `next bookmark` |
| `PICK tag list number` | `pick`, `draw`, `input`, `sha256`, `ballots`, `ballot`, `box`, `batch`, `before`, `size`, `position`, `count end n`, `round` and `team` |

- `tag` is 1 to 16 ASCII letters and digits. Use a new one for each question, and ignore a reply
  that has another.
- `list` is the SHA-256, in hex, of the client's own copy of the batch list's file.
- `bookmark` is `start` at first, and then the last page's `next`, once that page has been pulled.
  A page with no `pull` lines means that the team is done for now. Teams are numbered from 1.
- A `pull` line has the pick's number, the box, the batch, the batch's size, the position from the
  top, the end to count from, the count, and whether to `keep` the box open or `close` it.

A refusal is `ERR tag reason`:

| Reason | Meaning |
|-|-|
| `wrong_list` | The request is based on a different batch list |
| `no_such_pick`, `no_such_team` | The number is out of range |
| `bad_bookmark` | It's from another team or another audit, or it has been altered |
| `bad_request` | The words after the tag are malformed |
| `needs_padding` | The reply would be larger than the request |

A datagram gets no reply if it doesn't begin with a verb and a tag, isn't UTF-8, is over 1,400 bytes,
or is too small even for a refusal.

## How picks are made
1. Ballots are numbered from 1, through the list's rows in order, and from the top of each stack.
2. Draw k, counting from 1, takes the SHA-256 of the text `SEED,k` as a number. Its remainder by the
   number of ballots, plus 1, is the ballot. This is Rivest's sampler.
3. A draw that repeats a ballot is skipped. The others are picks 1, 2, 3 and so on.
4. Each box goes to one team for the whole audit. In each round, the new box with the most picks goes
   to the team with the fewest, and so on until all are given out.

`ask PICK t2 "$list" 1` says that pick 1 came from draw 1, and is ballot 740. There are 676 ballots
`before` its batch, so it's at position 64. To check the draw:

    python3 -c 'import hashlib; print(int(hashlib.sha256(b"3546311556112163624615351222,1").hexdigest(), 16) % 876 + 1)'

## What's proved
- The picks follow from the draws' hashes as steps 2 and 3 say, and no ballot is picked twice. The
  same seed and number of ballots give the same picks, however the sample was enlarged.
- A new round keeps every earlier pick's number, its team and its place in that team's route.
- Each pick is in exactly one team's route, once.
- The batch, position and count in a route lead to the ballot that was drawn, and no count goes past
  the middle of its stack.
- A box is in only one team's route, which doesn't leave it and come back within a round.
- A page is empty only at the end of a route.
- A well-formed request gets `wrong_list` exactly when its `list` differs from the server's.
- A reply is never larger than its request.
- The check at startup refuses exactly those terms that change the seed, list or number of teams, or
  shrink the sample.

The store also checks, at each save, that the terms and the earlier rounds haven't changed.

The rest is only tested: the text that's hashed, reading the CSV and requests, writing routes and
derivations into replies, the `keep` and `close` marks, bookmarks, how evenly the work is shared, and
getting the same routes back after a restart, a crash or a power failure. test/largest.py compares
the pages for a million picks with a separate implementation in Python.
