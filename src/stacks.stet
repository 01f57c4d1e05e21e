// How to count to a ballot in its stack.

pub type End = top | bottom

// The ballot at the very end of a stack has a count of 1.
pub data Directions { end: End, count: Int }

// `position` is counted from the top. The middle ballot of a stack is counted from the top too.
pub fn directions_to(position: Int, stack_size: Size) -> Directions {
  require 1 <= position <= stack_size

  // Counting as directed arrives at that position.
  claim match result.end {
    :top => result.count == position
    :bottom => stack_size - (result.count - 1) == position
  }

  // Nobody counts past the middle of a stack.
  claim 1 <= result.count <= stack_size.ceil_div(2)

  from_bottom = stack_size - position + 1
  if position <= from_bottom {
    Directions { end: :top, count: position }
  } else {
    Directions { end: :bottom, count: from_bottom }
  }
}

expect directions_to(1, 1) == Directions { end: :top, count: 1 }
expect directions_to(3, 5) == Directions { end: :top, count: 3 }
expect directions_to(3, 6) == Directions { end: :top, count: 3 }
expect directions_to(4, 6) == Directions { end: :bottom, count: 3 }
expect directions_to(6, 6) == Directions { end: :bottom, count: 1 }
