// A list of outcomes that can be counted and searched without reading each one, so that a request
// takes about as long in a large audit as in a small one.
import bitset { BitSet }
import ./reports { Outcome }

pub type Checklist {
  pub readonly outcomes: List<Outcome> = [],
  // Each of these has an item for each kind of outcome.
  counts: [Size; 3] = [0; 3],
  places: [BitSet; 3] = [BitSet(), BitSet(), BitSet()],
}
  claim every kind: Outcome {
    @counts[Int(kind)] == @outcomes.count(outcome => outcome == kind)
  }
  claim every kind: Outcome {
    every at: Int { @places[Int(kind)].has(at) == (@outcomes.get(at) == kind) }
  }

pub fn Checklist.new(outcomes: [Outcome]) -> Checklist {
  claim result.outcomes == outcomes

  var checklist = Checklist {}
  for outcome in outcomes { checklist.push(outcome) }

  checklist
}

fn Checklist.push(edit self, outcome: Outcome) {
  claim @outcomes == old @outcomes + [outcome]

  @places[Int(outcome)].add(@outcomes.size)
  @counts[Int(outcome)] += 1
  @outcomes.push(outcome)
}

pub fn Checklist.set(edit self, at: Size, outcome: Outcome) {
  require at < @outcomes.size
  claim @outcomes == (old @outcomes).with_item_at(at, outcome)

  earlier = replace(edit @outcomes[at], outcome)
  @places[Int(earlier)].remove(at)
  @counts[Int(earlier)] -= 1
  @places[Int(outcome)].add(at)
  @counts[Int(outcome)] += 1
}

pub fn Checklist.count(self, kind: Outcome) -> Size {
  claim result == @outcomes.count(outcome => outcome == kind)

  @counts[Int(kind)]
}

// Returns the first place from `from` on that has this kind of outcome.
pub fn Checklist.first(self, kind: Outcome, from: Int = 0) -> Size? {
  claim if result is some(at) { from <= at and @outcomes.get(at) == kind }
  claim every at in from..(result else @outcomes.size) { @outcomes.get(at) != kind }

  @places[Int(kind)].first_from(from)
}

// The places in `from..to` that have this kind of outcome, in rising order.
pub spec fn places_with(outcomes: [Outcome], kind: Outcome, from: Int, to: Int) -> [Int] {
  range_list(from, to).filter(at => outcomes.get(at) == kind)
}

// Returns the first `limit` places from `from` on that have this kind of outcome, or all there are.
pub fn Checklist.find(self, kind: Outcome, limit: Size, from: Int = 0) -> List<Size> {
  spec all = places_with(@outcomes, kind, from, @outcomes.size)
  claim result.size == min(limit, all.size) and every rank, at in result { at == all[rank] }
  claim every at in result { at < @outcomes.size }

  var found = List<Size>(), next = from
  while found.size < limit {
    // What's been found, and then what's still ahead, is all there is.
    invariant found.map(at => Int(at)) + places_with(@outcomes, kind, next, @outcomes.size) == all
    decreases limit - found.size

    first = @first(kind, next)
    proof first_place_comes_first(@outcomes, kind, next, first else @outcomes.size)
    at = first else break
    found.push(at)
    next = at + 1
  }

  found
}

proof fn first_place_comes_first(outcomes: [Outcome], kind: Outcome, from: Int, first: Int) {
  require first == outcomes.size or (from <= first and outcomes.get(first) == kind)
  require every at in from..first { outcomes.get(at) != kind }
  claim places_with(outcomes, kind, from, outcomes.size)
    == if first == outcomes.size {
      []
    } else {
      [first] + places_with(outcomes, kind, first + 1, outcomes.size)
    }

  decreases first - from

  if from < outcomes.size {
    prove range_list(from, outcomes.size) == [from] + range_list(from + 1, outcomes.size)
  }

  if from < first { first_place_comes_first(outcomes, kind, from + 1, first) }
}
