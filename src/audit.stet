// One audit: a batch list, and the sample that's been drawn from it so far.
import ./batch_list { BatchList }
import ./sample { Sample, SampleSize, Seed }

pub type Audit { pub readonly list: BatchList, pub readonly sample: Sample }
  claim @sample.ballot_count == @list.ballot_count

pub fn Audit.new(take list: BatchList, seed: Seed) -> Audit {
  require list.ballot_count >= 1

  Audit { sample: Sample(seed, list.ballot_count), list }
}

// Enlarges the sample to `size` picks in all.
pub fn Audit.add_round(edit self, size: SampleSize) {
  require @sample.picks.size < size <= @list.ballot_count

  @sample.enlarge(size)
}
