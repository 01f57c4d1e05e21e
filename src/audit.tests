import ./fixtures { audit_of }

// A box's rows are spread through the list, which always has some ballots.
fn list_of(sizes: [u8]) -> Text {
  var text = "box,batch,ballots\nbox 0,first,9\n"
  for at, size in sizes { text.add("box {at % 7},{at},{size % 12}\n") }
  text
}

// Follows every route through stacks of numbered ballots, and leaves a placeholder of 0 for each
// ballot that it takes. Returns each pick's number with the ballot that was found.
fn pull_by_hand(audit: Audit) -> List<(Int, Int)> {
  var stacks = List<List<Int>>(), numbered = 0
  for batch in audit.list.batches {
    stacks.push(List.filled_by(batch.size, at => numbered + at + 1))
    numbered += batch.size
  }

  var found = List<(Int, Int)>()
  for pull in audit.teams.routes.join([]) {
    edit stack = stacks[pull.location.batch]
    count = pull.location.directions.count
    at = if pull.location.directions.end is :top { count - 1 } else { stack.size - count }
    found.push((pull.pick, replace(edit stack[at], 0)))
  }

  found
}

test "teams that follow their routes come back with exactly the sample" (
  sizes: List<u8>,
  seed: u32,
  team_count: u8,
  additions: List<u8>,
) {
  var audit = audit_of([], list_of(sizes), "{seed}", Int(team_count % 5) + 1)
  for addition in additions {
    size = audit.sample.picks.size + addition % 20 + 1
    if size <= audit.list.ballot_count { audit.add_round(size) }
  }

  picks = audit.sample.picks
  expect pull_by_hand(audit).sorted()
    == List.filled_by(picks.size, at => (at + 1, picks[at].ballot))
  expect audit.teams.routes.join([]).all(pull => audit.round_of(pull.pick) == pull.round)
}
