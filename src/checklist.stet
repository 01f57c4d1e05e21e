// A list of outcomes that can be counted and searched without reading each one, so that a request
// takes about as long in a large audit as in a small one.
import bitset { BitSet }
import ./reports { Outcome }

pub type Checklist {
  pub readonly outcomes: List<Outcome> = [],
  // Each of these has an item for each kind of outcome.
  counts: [Size; 3] = [0; 3],
  places: [BitSet; 3] = [BitSet(), BitSet(), BitSet()],
}
  claim every kind: Outcome {
    @counts[Int(kind)] == @outcomes.count(outcome => outcome == kind)
  }
  claim every kind: Outcome {
    every at: Int { @places[Int(kind)].has(at) == (@outcomes.get(at) == kind) }
  }

pub fn Checklist.new(outcomes: [Outcome]) -> Checklist {
  claim result.outcomes == outcomes

  var checklist = Checklist {}
  for at, outcome in outcomes {
    invariant checklist.outcomes == outcomes[..at]

    checklist.push(outcome)
  }

  checklist
}

fn Checklist.push(edit self, outcome: Outcome) {
  claim @outcomes == old @outcomes + [outcome]

  @places[Int(outcome)].add(@outcomes.size)
  @counts[Int(outcome)] += 1
  @outcomes.push(outcome)
}

pub fn Checklist.set(edit self, at: Size, outcome: Outcome) {
  require at < @outcomes.size
  claim @outcomes == (old @outcomes).with_item_at(at, outcome)

  earlier = replace(edit @outcomes[at], outcome)
  @places[Int(earlier)].remove(at)
  @counts[Int(earlier)] -= 1
  @places[Int(outcome)].add(at)
  @counts[Int(outcome)] += 1
}

pub fn Checklist.count(self, kind: Outcome) -> Size {
  claim result == @outcomes.count(outcome => outcome == kind)

  @counts[Int(kind)]
}

// Whether `found` is places from `from` on that have this kind of outcome, in rising order, with
// none passed over.
pub spec fn are_first(found: [Size], outcomes: [Outcome], kind: Outcome, from: Int) -> Bool {
  (every at in found { from <= at < outcomes.size and outcomes[at] == kind })
    and (every later, at in found {
      every earlier in 0..later { found[earlier] < at }
    })
    and every at, outcome in outcomes {
      if outcome == kind and from <= at <= (found.last() else -1) { found.has(at) }
    }
}

// Returns the first `limit` places from `from` on that have this kind of outcome, or all there are.
pub fn Checklist.find(self, kind: Outcome, limit: Size, from: Int = 0) -> List<Size> {
  claim result.size <= limit and are_first(result, @outcomes, kind, from)
  claim result.size == limit or every at, outcome in @outcomes {
    if outcome == kind and at >= from { result.has(at) }
  }

  var found = List<Size>(), next = from
  while found.size < limit {
    invariant found.size <= limit and are_first(found, @outcomes, kind, from)
    invariant next == if found.last() is some(last) { last + 1 } else { from }

    at = @places[Int(kind)].first_from(next) else break
    found.push(at)
    next = at + 1
  }

  found
}
