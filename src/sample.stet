// Turns the seed into picks, by Rivest's SHA-256 sampler. Ballots are numbered from 1. Draw k
// hashes the text "SEED,k", and selects ballot (hash mod the number of ballots) + 1. A draw that
// selects a ballot which is already in the sample is skipped.
import sha256

// The dice rolls. They're hashed as text, so leading zeros count.
pub type Seed = Text
  where 1 <= it.size <= 100 and it.bytes.all(b => b.is_digit()), "must be 1 to 100 digits"

pub type SampleSize = Int where 1 <= it <= 1_000_000

pub data Pick { draw: Int, ballot: Int }

pub type Sample {
  pub readonly seed: Seed,
  pub readonly ballot_count: Size,
  pub readonly picks: List<Pick> = [],
  draws_made: Int = 0,
  picked: Set<Int> = Set(),
} where ballot_count >= 1 and draws_made >= 0
  // The picks are the ones that the published method gives.
  claim @picks.map(pick => (pick.draw, pick.ballot))
    == published_picks(@seed, @ballot_count, @draws_made)
  // Every pick is a ballot on the list, and no ballot is picked twice.
  claim every pick in @picks { 1 <= pick.ballot <= @ballot_count }
  claim every ballot: Int {
    @picks.count(pick => pick.ballot == ballot) == if @picked.has(ballot) { 1 } else { 0 }
  }

// The method as an observer would follow it. Each item is a draw and its ballot.
spec fn published_picks(seed: Seed, ballot_count: Int, draws: Int) -> [(Int, Int)] {
  if draws <= 0 or draws > Int.max_value() or ballot_count <= 0 { return [] }
  earlier = published_picks(seed, ballot_count, draws - 1)
  ballot = big_endian(hash_of(seed, draws)) % ballot_count + 1
  if earlier.any(pick => pick.1 == ballot) { earlier } else { earlier + [(draws, ballot)] }
}

pub fn hash_input(seed: Seed, draw: Int) -> Text { "{seed},{draw}" }

pub fn hash_of(seed: Seed, draw: Int) -> [u8; 32] {
  // `published_picks` calls this too, so only this claim ties the picks to the published text.
  claim result[..] == sha256.sha256_of(seed + "," + signed_decimal(draw))

  sha256.sha256(hash_input(seed, draw))
}

fn remainder(hash: [u8; 32], divisor: Size) -> Int {
  require divisor >= 1
  claim result == big_endian(hash) % divisor

  var rest = u64(0)  // 256 times a Size fits in a u64, but not in an Int.
  for at, byte in hash {
    invariant rest == big_endian(hash[..at]) % divisor

    rest = (rest * 256 + byte) % u64(divisor)
  }

  Int(rest)
}

pub fn Sample.new(seed: Seed, ballot_count: Size) -> Sample {
  require ballot_count >= 1

  Sample { seed, ballot_count }
}

pub fn Sample.enlarge(edit self, size: SampleSize) uses nothing {
  require @picks.size <= size <= @ballot_count
  claim @picks.size == size and (old @picks).is_prefix_of(@picks)

  while @picks.size < size { @draw() }
}

fn Sample.draw(edit self) {
  @draws_made += 1
  ballot = remainder(hash_of(@seed, @draws_made), @ballot_count) + 1
  if @picked.add(ballot) { @picks.push(Pick { draw: @draws_made, ballot }) }
}

// However two samples were enlarged, the larger one begins with the whole of the smaller. So two of
// one size are the same.
pub proof fn same_seed_gives_same_picks(small: Sample, large: Sample) {
  require small.seed == large.seed and small.ballot_count == large.ballot_count
  require small.picks.size <= large.picks.size
  claim every at, pick in small.picks { large.picks[at] == pick }

  more_draws_only_add_picks(small.seed, small.ballot_count, small.draws_made, large.draws_made)
  more_draws_only_add_picks(small.seed, small.ballot_count, large.draws_made, small.draws_made)
}

proof fn more_draws_only_add_picks(seed: Seed, ballot_count: Int, fewer: Int, more: Int) {
  claim if 0 <= fewer <= more <= Int.max_value() {
    published_picks(seed, ballot_count, fewer)
      .is_prefix_of(published_picks(seed, ballot_count, more))
  }

  if 0 <= fewer < more {
    more_draws_only_add_picks(seed, ballot_count, fewer, more - 1)
  }
}
