# Notes

## Open questions
SPEC.md is a short brief, so these were decided here. The owner should check them.

- **Does a team leave a placeholder sheet where it pulls a ballot?** We assume so. Every count is
  of the stack as the batch list describes it, so a missing sheet would shift later counts.
- **Which sampling method does the jurisdiction require?** We use Rivest's SHA-256 sampler, which
  observers can run with their own tools, and we never pick a ballot twice. An audit whose
  statistics assume sampling with replacement would also need the repeated draws.
- **Do handhelds have to sign in?** We assume not. All that the server says follows from public
  facts, and no request changes anything. Replies aren't signed, so use a network that you trust.
- **Can the number of teams change during an audit?** We assume not, since that would move ballots
  from one team to another. Any crew can take over a team's number.

## Rules that must always hold
1. The same seed and batch list always give the same picks, and anyone can work them out.
2. Enlarging the sample keeps every earlier pick, with the same team and in the same order.
3. Each selected ballot is assigned to exactly one team, once.
4. A request based on a different batch list is refused.
5. A team's directions lead to the ballot that was drawn, counting from the nearer end of its stack.
6. Only one team ever opens a box, and it opens it at most once in each round.
7. Nobody can use the server to flood someone else: a reply is never larger than its request.
