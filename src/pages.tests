import ./batch_list { Location }
import ./stacks

// A route that makes this many pulls from each box in turn.
fn route_of(pulls_per_box: [Int], round: Size = 1) -> List<Pull> {
  var route = List<Pull>()
  for box, count in pulls_per_box {
    location = Location { box, batch: box, position: 1, directions: stacks.directions_to(1, 1) }
    route.grow_by(count, Pull { round, pick: 1, location })
  }

  route
}

expect page_end(route_of([4, 6, 1]), 0) == 10
expect page_end(route_of([4, 7]), 0) == 4
expect page_end(route_of([25, 2]), 10) == 20
expect page_end(route_of([25, 2]), 20) == 27
expect page_end([], 0) == 0

test "a box is closed at the end of a round, even if the next round begins with it" {
  route = route_of([2]) + route_of([2], round: 2)
  expect List.filled_by(4, at => closes_box(route, at)) == [false, true, false, true]
}
