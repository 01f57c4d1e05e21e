// Starting and stopping. A start that's refused, or that fails, leaves the saved audit as it was.
import io
import server/scenarios {
  checkpoint, close, run_command, send_sigterm, set_disk_fault, udp_listen_at, write_file,
}
import ../fixtures { dice, example }
import ../main { arguments, ask, refusal_of, restart, told, walk, with_list, with_server }

with scenarios

test "the server doesn't start with a bad seed, sample size or number of teams" {
  with_server(() => {
    send_sigterm()
    expect run_command(arguments(12, seed: "12x4")).exit_code == 2
    expect run_command(arguments(0)).exit_code == 2
    expect run_command(arguments(12, team_count: 0)).exit_code == 2
    too_many = run_command(arguments(877))
    expect too_many.exit_code == 2 and too_many.stderr.contains("the list's 876 ballots")
  })
}

test "the server doesn't start on terms that would change an earlier pick" {
  with_server(() => {
    route = walk(1)
    send_sigterm()
    for (command_line, reason) in [
      (arguments(40, seed: "1"), "seed is {dice}"),
      (arguments(40, team_count: 3), "has 2 teams"),
      (arguments(11), "already has 12 picks"),
    ] {
      refused = run_command(command_line)
      expect refused.exit_code == 2 and refused.stderr.contains(reason)
    }

    write_file("batches.csv", example.replace("176", "177"))
    refused = run_command(arguments(40))
    expect refused.exit_code == 2 and refused.stderr.contains("a different batch list")

    write_file("batches.csv", example)
    restart(arguments(12))
    expect walk(1) == route
  })
}

test "leading zeros make another seed" {
  with_list(example, arguments(12, seed: "007"), () => {
    expect told("PICK 1").contains("/ input 007,1 /") and told("PICK 1").contains("/ ballot 411 /")

    restart(arguments(12, seed: "7", folder: "other"))
    expect told("PICK 1").contains("/ input 7,1 /") and told("PICK 1").contains("/ ballot 496 /")

    send_sigterm()
    expect refusal_of(arguments(12, seed: "007", folder: "other"))
      .contains("the saved audit's seed is 7")
  })
}

test "with DATA_THERE, a folder that doesn't exist isn't taken for a new audit" {
  with_list(example, () => {
    mistyped = arguments(12, folder: "dada")
    expect refusal_of("DATA_THERE=1 {mistyped}").contains("DATA_THERE")
    expect not io.list_names(".").has("dada")

    restart(mistyped)
    expect io.list_names(".").has("dada")
  })
}

test "a second server that can't start doesn't add a round" {
  with_server(() => {
    expect run_command(arguments(40).replace("8090", "8091")).exit_code == 3
    restart(arguments(12))
    expect ask("INFO").contains("sample 12\nrounds 1")
  })
}

test "a server whose port is taken doesn't add a round" {
  with_server(() => {
    send_sigterm()
    udp_listen_at("another program", 8090)
    expect run_command(arguments(40)).exit_code == 1

    close("another program")
    restart(arguments(12))
    expect ask("INFO").contains("sample 12\nrounds 1")
  })
}

test "a round that can't be saved isn't given out" {
  with_server(() => {
    route = walk(1)
    send_sigterm()
    set_disk_fault(:full)
    since = checkpoint()
    restart(arguments(40))
    expect since.exit_codes() == [1] and ask("NEXT", "1 {route.1}") == ""

    set_disk_fault(:ok)
    restart(arguments(12))
    expect walk(1) == route
  })
}

test "damaged data isn't taken for a new audit" {
  with_server(() => {
    send_sigterm()

    // The store alternates between two files. After one run, the audit is in the second.
    (file, exit_code, reason) = each(("state.0", 2, "seed is {dice}"), ("state.1", 4, "damaged"))
    write_file("data/{file}", "x".repeat(64))
    refused = run_command(arguments(12, seed: "1"))
    expect refused.exit_code == exit_code and refused.stderr.contains(reason)
  })
}

test "SIGTERM stops the server at once" {
  with_server(() => {
    since = checkpoint()
    send_sigterm()
    expect since.exit_codes() == [0] and checkpoint().at - since.at < 1000
  })
}
