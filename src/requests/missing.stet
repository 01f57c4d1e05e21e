// MISSING: a page of the picks whose ballots can't be found.
import ../audit { Audit }
import ../checklist
import ../names { max_name_size }
import ../progress { Place, Progress }
import ../protocol { Line, Reply }

const page_size = 10

// The longest that a line can be, with its two names and its team. No sample or batch is over a
// million.
const max_line_size =
  "missing 1000000 1000000\n".size + 2 * (max_name_size + 1) + protocol.max_number_size + 1

pub spec fn is_answer(reply: Reply, progress: Progress, after: Int) -> Bool {
  reply is :answer(lines) and shows_missing(lines, progress, after)
}

pub fn answer(progress: Progress, after: Int) -> Reply {
  claim is_answer(result, progress, after)

  :answer(page(progress, after))
}

// Whether these lines are the first ten missing picks above `after`, or as many as there are.
spec fn shows_missing(lines: [Line], progress: Progress, after: Int) -> Bool {
  indexes = checklist.places_with(progress.by_pick.outcomes, :missing, after, progress.latest.size)
  lines.size == min(10, indexes.size)
    and every at, line in lines { shows_missing_pick(line, progress.audit, indexes[at] + 1) }
}

spec fn shows_missing_pick(line: [[u8]], audit: Audit, number: Int) -> Bool {
  every team, route in audit.teams.routes {
    every pull in route {
      if pull.pick == number {
        audit.list.batches.get(pull.location.batch) is some(batch)
          and audit.list.boxes.get(batch.box) is some(box)
          and line == [
            "missing",
            signed_decimal(number),
            box,
            batch.name,
            signed_decimal(pull.location.position),
            signed_decimal(team + 1),
          ]
      }
    }
  }
}

fn page(progress: Progress, after: Int) -> List<Line> {
  claim shows_missing(result, progress, after)
  claim protocol.is_sendable(result)

  // Picks are numbered from 1, so the one after `after` has that index.
  indexes = progress.by_pick.find(:missing, page_size, from: after)
  indexes.map(index => missing_line(progress, index))
}

fn missing_line(progress: Progress, index: Size) -> Line {
  require index < progress.places.size
  claim shows_missing_pick(result, progress.audit, index + 1)
  claim protocol.is_one_line(result) and protocol.line_size(result) <= max_line_size

  Place { team, at } = progress.places[index]
  location = progress.audit.teams.routes[team][at].location
  list = progress.audit.list
  proof protocol.name_is_one_field(list.boxes[location.box])
  proof protocol.name_is_one_field(list.batches[location.batch].name)
  proof protocol.number_is_one_field(index + 1)
  proof protocol.number_is_one_field(location.position)
  proof protocol.number_is_one_field(team + 1)
  [
    "missing",
    "{index + 1}",
    list.boxes[location.box],
    list.batches[location.batch].name,
    "{location.position}",
    "{team + 1}",
  ]
}
