import big

fn sample_of(seed: Seed, ballot_count: Size, size: SampleSize) -> Sample {
  var sample = Sample(seed, ballot_count)
  sample.enlarge(size)
  sample
}

// These were worked out with Python's hashlib.
test "the picks match another implementation's, and a repeated ballot is skipped" {
  picks = sample_of("3546311556112163624615351222", 876, 33).picks
  expect picks[..8].map(pick => pick.ballot) == [740, 180, 264, 789, 238, 448, 272, 611]

  // Draw 32 selects ballot 611 again.
  expect picks[30..].map(pick => (pick.draw, pick.ballot)) == [(31, 461), (33, 251), (34, 471)]
}

expect sample_of("007", 1000, 5).picks != sample_of("7", 1000, 5).picks

test "a sample can be a full count" {
  count = each(1, 2, 300)
  ballots = sample_of("1", count, count).picks.map(pick => pick.ballot)
  expect ballots.sorted() == List.filled_by(count, at => at + 1)
}

test "enlarging in steps gives the same picks as drawing them at once" (seed: u64, first: u8) {
  var sample = sample_of("{seed}", 400, Int(first) + 1)
  sample.enlarge(300)
  expect sample.picks == sample_of("{seed}", 400, 300).picks
}

test "the remainder is that of the whole 256-bit number" (hash: [u8; 32], divisor: Size) {
  division = big.Nat.from_bytes(hash).div_rem(big.Nat.from_u64(u64(divisor))) else return
  expect division.remainder.to_u64() == u64(remainder(hash, divisor))
}

expect remainder([0xff; 32], (1 << 56) - 1) == 0xffff_ffff
