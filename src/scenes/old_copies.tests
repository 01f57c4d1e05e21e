// README.md's steps for carrying on from an old copy of the data folder.
import server/scenarios { read_file_bytes, write_file }
import ../main {
  arguments, ask, pick_numbers, pulled, report, restart, standing_of, walk, with_server,
}
import ../reports

with scenarios

// What's really in the boxes: the picks that have a placeholder, and those that can't be found.
type Boxes { placeholders: Set<Int> = Set(), lost: Set<Int> = Set() }

// Counts to a pick, pulls its ballot if that's there, and returns the outcome that's then true.
fn Boxes.visit(edit self, pick: Int) -> Str {
  if @lost.has(pick) { return "missing" }
  _ = @placeholders.add(pick)
  "pulled"
}

fn send_next_report(team: Int, pick: Int, outcome: Str) {
  number = standing_of(pick).1 + 1
  expect report("{team} {pick} {outcome} {number}") == "OK t1\noutcome {outcome} {number}"
}

// A team follows README.md's steps for an old copy of the folder. Change the two together.
fn catch_up(team: Int, edit boxes: Boxes) {
  for pick in pick_numbers(walk(team).0) {
    outcome = boxes.visit(pick)
    if standing_of(pick).0 != outcome { send_next_report(team, pick, outcome) }
  }
}

// Copies the running server's folder, and returns the arguments that start a server on the copy.
fn copy_folder() -> Text {
  for name in ["state.0", "state.1", "state.end"] {
    if read_file_bytes("data/{name}") is some(bytes) { write_file("copy/{name}", bytes) }
  }

  arguments(12, folder: "copy")
}

// The first four picks are in three boxes, and each team has two of them.
type EarlyPick = Int where 1 <= it <= 4
type Reported = List<(EarlyPick, reports.Outcome)> where it.size <= 5

// Sends these reports. Each puts right any earlier one, so the boxes are as the latest says.
fn work_through(reported: Reported, edit boxes: Boxes) {
  for (pick, outcome) in reported {
    send_next_report(if pick == 2 or pick == 3 { 1 } else { 2 }, pick, outcome.name)
    _ = boxes.placeholders.swap_remove(pick)
    _ = boxes.lost.swap_remove(pick)
    match outcome {
      :open => {}
      :pulled => _ = boxes.placeholders.add(pick)
      :missing => _ = boxes.lost.add(pick)
    }
  }
}

test "on an old copy of the folder, a team finds the picks that it had reopened or not found" {
  with_server(() => {
    _ = pulled("2 6 8 11 1 9 4")
    on_the_copy = copy_folder()
    for words in ["2 6 open 2", "2 8 missing 2"] { expect report(words).starts_with("OK") }
    var boxes = Boxes { placeholders: Set.of([11, 1, 9, 4]), lost: Set.of([8]) }

    restart(on_the_copy)
    expect ask("TODO", "2") == "OK t1\nprogress 6 6" and ask("STATUS", "2").ends_with("finished 1")
    expect pick_numbers(walk(2).0) == [6, 8, 11, 1, 9, 4]

    catch_up(2, edit boxes)
    expect boxes.placeholders.has(6)
    expect standing_of(6) == ("pulled", 1) and standing_of(8) == ("missing", 2)
    expect ask("MISSING", "0") == "OK t1\nmissing 8 South 1 235 2"
    expect ask("STATUS", "2") == "OK t1\npulled 5\nmissing 1\nopen 0\nfinished 1"
  })
}

test "whatever was reported since a copy, each ballot ends up pulled or missing, and is shown so" (
  before_copy: Reported,
  since_copy: Reported,
) {
  with_server(() => {
    var boxes = Boxes {}
    work_through(before_copy, edit boxes)
    on_the_copy = copy_folder()
    work_through(since_copy, edit boxes)

    restart(on_the_copy)
    for team in 1..=2 { catch_up(team, edit boxes) }
    for pick in 1..=12 {
      expect boxes.placeholders.has(pick) != boxes.lost.has(pick)
      expect standing_of(pick).0 == if boxes.lost.has(pick) { "missing" } else { "pulled" }
    }

    expect ask("STATUS")
      == "OK t1\npulled {boxes.placeholders.size}\nmissing {boxes.lost.size}\nopen 0\nfinished 1"
  })
}
