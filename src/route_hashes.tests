import ./fixtures { audit_of, example }

// Data folders hold these hashes. If this fails, mend the code and not the text.
test "the text that's hashed is the one that earlier builds hashed" {
  first = """
    1 1 2 North 1 200 180 bottom 21
    1 2 3 North 2 176 64 top 64
    2 1 1 West 1 200 64 top 64
    2 2 4 West 1 200 113 bottom 88
    """
  second = """
    1 3 5 North 2 176 38 top 38
    2 3 6 South 1 300 72 top 72
    """
  expect of_each_round(audit_of([4, 6]))
    == [first, second].map(lines => sha256.sha256("{lines.replace(" ", "\t")}\n"))
}

test "a list that's read another way changes the hashes of just the rounds that it affects" {
  hashes = of_each_round(audit_of([4, 6]))
  renamed = of_each_round(audit_of([4, 6], example.replace("South", "south")))
  expect renamed[0] == hashes[0] and renamed[1] != hashes[1]

  // This gives every box and batch another index, and no team another pull.
  expect of_each_round(audit_of([4, 6], example.replace("ballots\n", "ballots\nEast,1,0\n")))
    == hashes
}

type Additions = List<u8> where it.size <= 6

test "a new round leaves the earlier rounds' hashes as they were" (
  seed: u32,
  team_count: u8,
  additions: Additions,
) {
  var audit = audit_of([], seed: "{seed}", team_count: Int(team_count % 5) + 1)
  for addition in additions {
    earlier = of_each_round(audit)
    audit.add_round(audit.sample.picks.size + addition % 20 + 1)
    expect of_each_round(audit)[..earlier.size] == earlier
  }
}
