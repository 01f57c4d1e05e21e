// Which batch lists the server starts on, and how `--ballots` and `--boxes` check them.
import server/scenarios { checkpoint, read_file_bytes, send_sigterm, start, write_file }
import ../fixtures { example }
import ../main {
  arguments, ask, pick_numbers, printed_by, pulls_in, refusal_of, restart, with_folder, with_list,
  with_server,
}

with scenarios

const long_note = "box,batch,ballots,note\nA,1,50,\"sealed\nby Ann\"\nB,1,50,\n"

// An audit of that list, from the last build that let a note have two lines.
const data_with_long_note = embed "../../test/data_with_long_note/"

test "the server doesn't start with a bad batch list, and says which line is wrong" {
  with_server(() => {
    send_sigterm()
    write_file("batches.csv", "{example}North,2,50")
    since = checkpoint()
    start([])
    expect since.exit_codes() == [2]
    expect since.was_logged("line 6: an earlier line has the same box and batch")
  })
}

test "a start that's refused for its list says why and where, and begins no audit" {
  (list, reason) = each(
    (long_note, "line 2: a row must be one line"),
    ("box,batch,ballots,note\nA,1,50,\nB,1,50,\"a\rb\"\n", "line 3: a row must be one line"),
    ("{example}South,-,176\n", "line 6: a name needs a letter or digit"),
    ("{example}W\u{2043}1,1,5\nW-1,2,5\n", "line 7: an earlier line spells this box's name"),
    ("box,batch,ballots\nA,1,50\n,,\n", "line 3: a name needs a letter or digit"),
    (example.replace("\n", "\r"), "a CR isn't followed by an LF, on line 1"),
    ("box,batch,ballots,ballots\nNorth,1,200,200\n", "line 1: two columns have the same name"),
  )
  with_list(list, () => {
    expect refusal_of(arguments(20, seed: "1")).contains(reason)
    write_file("batches.csv", example)
    expect printed_by(arguments(12)).totals == "boxes 3, batches 4, ballots 876"
  })
}

test "a list is refused even if its audit is under way, and the folder is left as it was" {
  with_folder(data_with_long_note, long_note, () => {
    expect refusal_of(arguments(each(12, 20))).contains("line 2: a row must be one line")
    for (name, bytes) in data_with_long_note { expect read_file_bytes("data/{name}") == copy bytes }
  })
}

test "a list with ditto marks for boxes is refused, though its total is right" {
  ditto = `""""`
  with_list("box,batch,ballots\nNorth,1,200\n{ditto},2,176\nSouth,1,300\n{ditto},3,200\n", () => {
    expect refusal_of("{arguments(12)} --ballots 876").contains("line 3: a name needs a letter")
  })
}

test "a name may have 40 bytes and no more, even in a list that's saved untidily" {
  opening = "\u{feff}\nbox,batch,ballots\nA,1,050\n"
  longest = "é".repeat(20)
  with_list("{opening}{longest}x,1,5", () => {
    expect refusal_of(arguments(12)).contains("line 4: a name needs")
    write_file("batches.csv", "{opening}{longest},1,5")
    expect printed_by(arguments(12)).totals == "boxes 2, batches 2, ballots 55"
  })
}

test "names that differ by more than their style are different boxes, spelled as in the list" {
  list =
    "box,batch,ballots\nO\u{2bc}Hare,1,200\nO\u{2bc}Hare,2,200\nOHare,1,50\n1-11,1,50\n11-1,1,50\n"
  with_list(list, () => {
    expect printed_by(arguments(12)).totals == "boxes 4, batches 5, ballots 550"
    expect ask("PICK", "1", list: list).contains("ballot 106\nbox O\u{2bc}Hare\n")
  })
}

test "a list starts if two of its other columns share a heading" {
  list = """
    initials,box,batch,initials,ballots
    AB,North,1,CD,200
    AB,North,2,,176
    ,South,1,CD,300
    AB,West,1,CD,200
    """
  with_list(list, () => {
    expect printed_by(arguments(12)).totals == "boxes 3, batches 4, ballots 876"
    expect pick_numbers(pulls_in(ask("NEXT", "2 start", list: list))) == [6, 8, 11, 1, 9, 4]
  })
}

test "the server prints the list's totals, and a later start may drop or add the options" {
  with_list(example, () => {
    for totals in ["--ballots 876 --boxes 3", "", "--boxes 3", "--ballots 876"] {
      expect printed_by("{arguments(12)} {totals}").totals == "boxes 3, batches 4, ballots 876"
      page = ask("NEXT", "2 start")
      expect pick_numbers(pulls_in(page)) == [6, 8, 11, 1, 9, 4]
      expect page.ends_with("next 6-a2c1a9c5")
    }
  })
}

test "a list with a row of totals is refused, and doesn't begin an audit" {
  with_list("{example}Total,All,876\n", () => {
    too_many = "--ballots is 876, but the list has 1752"
    expect refusal_of("{arguments(12)} --ballots 876").contains(too_many)
    expect refusal_of("{arguments(12)} --ballots 876 --boxes 3")
      .contains("{too_many}; --boxes is 3, but the list has 4")

    write_file("batches.csv", example)
    restart("{arguments(12, seed: "1")} --ballots 876")
    expect ask("INFO").contains("seed 1\nsample 12\nrounds 1")
  })
}

test "a list that's cut short is refused only if its total is given" {
  with_list(example.replace("West,1,200\n", "West,1,20"), () => {
    // The total is the better clue, even if the list is now too short for the sample.
    for size in [12, 876] {
      expect refusal_of("{arguments(size)} --ballots 876")
        .contains("--ballots is 876, but the list has 696")
    }

    expect printed_by(arguments(12)).totals == "boxes 3, batches 4, ballots 696"
  })
}

test "a batch that a thousands separator has shrunk is refused only if the total is given" {
  with_list("box,batch,ballots,note\nA,1,1,200\nB,1,50,\n", () => {
    expect refusal_of("{arguments(12)} --ballots 1250")
      .contains("--ballots is 1250, but the list has 51")
    expect printed_by(arguments(12)).totals == "boxes 2, batches 2, ballots 51"
  })
}

test "a box that's numbered in two ways is caught by --boxes" {
  with_list("box,batch,ballots\n1,A,50\n01,B,50\n", () => {
    message = refusal_of("{arguments(12)} --ballots 100 --boxes 1")
    expect message.contains("--boxes is 1, but the list has 2")
      and not message.contains("--ballots")
    expect printed_by("{arguments(12)} --ballots 100 --boxes 2").totals
      == "boxes 2, batches 2, ballots 100"
  })
}

test "an empty box counts toward --boxes, as it does in INFO" {
  list = "{example}East,1,0\n"
  with_list(list, () => {
    expect printed_by("{arguments(12)} --boxes 4").totals == "boxes 4, batches 5, ballots 876"
    expect ask("INFO", list: list).contains("boxes 4\nbatches 5\nballots 876")
  })
}

test "a start with a wrong total doesn't add a round" {
  with_list(example, () => {
    restart("{arguments(12)} --ballots 876 --boxes 3")
    send_sigterm()
    total = each("--ballots 877", "--ballots 0", "--boxes 4", "--boxes 0")
    expect refusal_of("{arguments(20)} {total}").contains(total.replace(" ", " is "))

    restart(arguments(12))
    expect ask("INFO").contains("sample 12\nrounds 1")
  })
}
