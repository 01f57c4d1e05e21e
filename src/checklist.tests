expect Checklist([]).find(:open, 3) == []
expect Checklist([:open, :pulled, :open, :open]).find(:open, 2) == [0, 2]
expect Checklist([:missing, :open, :missing]).find(:missing, 10, from: 1) == [2]
expect Checklist([:missing]).find(:missing, 10, from: Int.max_value()) == []

test "a checklist counts and finds what a plain list does" (
  first: List<Outcome>,
  changes: List<(u8, Outcome)>,
  limit: u8,
  from: u8,
) {
  var plain = first + List.filled(200, Outcome.pulled)
  var checklist = Checklist(plain)
  for (number, outcome) in changes {
    at = Int(number) % plain.size
    plain[at] = outcome
    checklist.set(at, outcome)
  }

  for kind in Outcome.all {
    places = List.filled_by(plain.size, at => at).filter(at => plain[at] == kind)
    expect checklist.count(kind) == places.size
    expect checklist.find(kind, limit, from).map(at => Int(at))
      == places.filter(at => at >= from).first_items(limit)
  }
}
