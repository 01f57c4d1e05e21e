// Starting on a data folder that another build wrote.
import server/scenarios { power_loss, run_command, stored_rows }
import ../fixtures { dice, example }
import ../main {
  arguments, ask, printed_by, refusal_of, report_each, restart, todo_picks, told, with_folder,
  with_list,
}

with scenarios

// The folder that the last build without hashes wrote for the example, with `--sample 4`. The zeros
// at the end of its log are left off.
const data_before_route_hashes = embed "../../test/data_before_route_hashes/"

// The same as `data_before_route_hashes`, from the last build without reports.
const data_before_reports = embed "../../test/data_before_reports/"

// The folder that the first build with PULLED left at the end of whole_audit.tests.
const data_after_pulled = embed "../../test/data_after_pulled/"

test "a build with other routes is refused, names the first such round, and adds no round" {
  with_list(example, () => {
    round = each("1", "2")
    expect run_command("", program: round).exit_code == 0
    saved = stored_rows()
    for size in [6, 12] {
      message = refusal_of(arguments(size))
      expect message.contains("routes of round {round}.")
      expect message.contains("go back to the earlier build")
      expect stored_rows() == saved
    }
  })
}

test "a build with the same routes starts as usual" {
  with_list(example, () => {
    expect run_command("", program: "3").exit_code == 0
    restart(arguments(12))
    expect ask("INFO").contains("sample 12\nrounds 3")
  })
}

test "a folder from before routes were saved has the same routes, and is then protected" {
  with_folder(data_before_route_hashes, () => {
    restart(arguments(4))
    expect ask("NEXT", "1 2-73aeef52") == "OK t1\nprogress 2 2\nnext 2-73aeef52"
    expect ask("NEXT", "1 start")
      .contains("pull 2 North 1 200 180 bottom 21 keep\npull 3 North 2 176 64 top 64 close\nnext")
    expect ask("NEXT", "2 start")
      .contains("pull 1 West 1 200 64 top 64 keep\npull 4 West 1 200 113 bottom 88 close\nnext")

    power_loss()
    expect run_command("", program: "1").exit_code == 2
  })
}

test "a folder from before routes were saved keeps its terms, and can be enlarged at once" {
  with_folder(data_before_route_hashes, () => {
    expect refusal_of(arguments(4, seed: "1")).contains("seed is {dice}")
    restart(arguments(6))
    expect ask("NEXT", "1 2-73aeef52")
      == "OK t1\nprogress 2 3\npull 5 North 2 176 38 top 38 close\nnext 3-cb294a52"

    restart(arguments(6))
    expect ask("INFO").contains("sample 6\nrounds 2")
  })
}

test "a folder from before reports opens with every pick open" {
  with_folder(data_before_reports, () => {
    expect refusal_of(arguments(4, seed: "1")).contains("seed is {dice}")
    expect printed_by(arguments(4)).outcomes == "pulled 0, missing 0, open 4"
    expect told("NEXT 1 2-73aeef52") == "progress 2 2 / next 2-73aeef52"
    expect todo_picks(1) == "2 3."
    report_each(1, [2], "pulled")

    power_loss()
    expect printed_by(arguments(4)).outcomes == "pulled 1, missing 0, open 3"
  })
}

test "an earlier build's folder opens with its reports, and has the same bookmarks" {
  with_folder(data_after_pulled, () => {
    expect printed_by(arguments(40)).outcomes == "pulled 28, missing 2, open 10"
    expect told("TODO 2") == "progress 21 21"
    expect told("NEXT 1 start").ends_with("next 9-a74d820f")
    expect told("NEXT 2 start").ends_with("next 9-c76aa96d")
  })
}
