// The list of boxes and batches that the sample is drawn from. Ballots are numbered from 1, through
// the batches in the order that they're listed, and from the top of each stack to its bottom.
import ./names { Name, label_key }
import ./stacks { Directions }

// This limit, and the one on a name, keep a page of picks inside one datagram.
const max_batch_size = 1_000_000

pub type BatchSize = Int where 0 <= it <= max_batch_size

// The SHA-256 of a batch list's file.
pub type Fingerprint = [u8; 32]

// One stack of ballots. `box` is an index into the list's `boxes`.
pub data Batch { box: Size, name: Name, size: BatchSize }

pub type BatchList {
  pub readonly fingerprint: Fingerprint,
  pub readonly boxes: List<Name> = [],  // in the order that the file first names them
  pub readonly batches: List<Batch> = [],
  pub readonly ballot_count: Size = 0,
  starts: List<Size> = [],  // the number of ballots before each batch
}
  claim @ballot_count == @batches.sum(batch => batch.size)
  claim every batch in @batches { batch.box < @boxes.size }
  // Teams go by names, so no two boxes' names read the same, and nor do two batches' in a box.
  claim every later, name in @boxes {
    every earlier in 0..later { label_key(@boxes[earlier]) != label_key(name) }
  }
  claim every later, batch in @batches {
    every earlier in 0..later {
      @batches[earlier].box != batch.box
        or label_key(@batches[earlier].name) != label_key(batch.name)
    }
  }
  claim @starts.size == @batches.size
  claim every at, start in @starts { start == @batches[..at].sum(batch => batch.size) }

// Where a ballot is. `box` and `batch` are indexes into the list, and `position` is from the top.
pub data Location { box: Size, batch: Size, position: Int, directions: Directions }

pub fn BatchList.new(fingerprint: Fingerprint) -> BatchList { BatchList { fingerprint } }

pub fn BatchList.add_box(edit self, take name: Name) {
  proved require every other in @boxes { label_key(other) != label_key(name) }

  @boxes.push(name)
}

pub fn BatchList.add_batch(edit self, take batch: Batch) {
  require batch.box < @boxes.size
  proved require every other in @batches {
    other.box != batch.box or label_key(other.name) != label_key(batch.name)
  }

  @starts.push(@ballot_count)
  @ballot_count += batch.size
  @batches.push(batch)
}

// Whether someone who goes to a location and follows its directions finds this ballot.
pub spec fn BatchList.leads_to(self, location: Location, ballot: Int) -> Bool {
  batch = @batches.get(location.batch) else return false
  location.box == batch.box
    and 1 <= location.position <= batch.size
    and @batches[..location.batch].sum(earlier => earlier.size) + location.position == ballot
    and location.directions == stacks.directions_to(location.position, batch.size)
}

pub fn BatchList.locate(self, ballot: Int) -> Location {
  require 1 <= ballot <= @ballot_count
  claim @leads_to(result, ballot)

  // No other location leads to it.
  claim every other: Location {
    if @leads_to(other, ballot) { other == result }
  }

  index = @starts.partition_point(start => start < ballot) - 1
  batch = @batches[index]
  position = ballot - @starts[index]
  directions = stacks.directions_to(position, batch.size)
  Location { box: batch.box, batch: index, position, directions }
}
