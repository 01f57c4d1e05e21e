// PICK and NEXT, in one round and as the sample is enlarged.
import tasks
import server/scenarios { power_loss, start }
import ../fixtures { dice }
import ../main { arguments, ask, pick_numbers, pulls_in, restart, walk, with_server }

with scenarios

test "PICK shows each step from the seed to the ballot" {
  with_server(40, () => {
    expect ask("PICK", "32") == """
      OK t1
      pick 32
      draw 33
      input {dice},33
      sha256 641a2bfe36b0a94305504c95f777868f1ecf81a34ee2ecd920f4cf71d9fdd55e
      ballots 876
      ballot 251
      box North
      batch 2
      before 200
      size 176
      position 51
      count top 51
      round 1
      team 1
      outcome open 0
      """
    expect ask("PICK", "1").contains("box West\nbatch 1\nbefore 676\nsize 200\nposition 64\n")
    expect ask("PICK", "2").contains("position 180\ncount bottom 21")
  })
}

test "PICK shows only the picks that are in the sample" {
  with_server(() => {
    expect ask("PICK", "12").starts_with("OK")
    for number in ["0", "13"] { expect ask("PICK", number) == "ERR t1 no_such_pick" }
  })
}

test "NEXT gives a team its picks box by box, and says when to close each box" {
  with_server(() => {
    expect ask("NEXT", "2 start") == """
      OK t1
      progress 0 6
      pull 6 South 1 300 72 top 72 keep
      pull 8 South 1 300 235 bottom 66 keep
      pull 11 South 1 300 220 bottom 81 close
      pull 1 West 1 200 64 top 64 keep
      pull 9 West 1 200 85 top 85 keep
      pull 4 West 1 200 113 bottom 88 close
      next 6-a2c1a9c5
      """
  })
}

test "a team that has no picks gets an empty page" {
  with_server(1, () => {
    expect ask("NEXT", "2 start") == "OK t1\nprogress 0 0\nnext start"
  })
}

test "NEXT refuses an unknown team, and another team's bookmark" {
  with_server(() => {
    for team in [0, 3] { expect ask("NEXT", "{team} start") == "ERR t1 no_such_team" }
    expect ask("NEXT", "2 {walk(1).1}") == "ERR t1 bad_bookmark"
  })
}

test "a handheld that lost a reply gets the same page when it asks again" {
  with_server(40, () => {
    first = ask("NEXT", "1 start")
    _ = walk(1)
    expect ask("NEXT", "1 start", client: "spare handheld") == first
  })
}

test "teams that ask at the same time get each pick exactly once between them" {
  with_server(40, () => {
    routes = simulate(only: [], () => tasks.map_index(2, at => walk(at + 1, client: "team-{at}").0))
    expect pick_numbers(routes.join([])).sorted() == List.filled_by(40, at => at + 1)
  })
}

test "an observer is told the same team and place as the handheld, and the pick's round" {
  with_server(() => {
    for size in [13, 40] { restart(arguments(size)) }
    for team in 1..=2 {
      for line in walk(team).0 {
        [_, pick, box, batch, size, position, end, count, _] =
          line.words().list()[..] else panic("a pull has nine fields")
        round = match pick.to_int() {
          some(1..=12) => 1
          some(13) => 2
          else => 3
        }

        derivation = ask("PICK", pick)
        expect derivation.contains("box {box}\nbatch {batch}\n")
        expect derivation.ends_with(
          "size {size}\nposition {position}\ncount {end} {count}\nround {round}\nteam {team}"
            + "\noutcome open 0"
        )
      }
    }
  })
}

test "enlarging the sample keeps each team's picks, and a handheld goes on from its bookmark" {
  with_server(() => {
    (earlier, bookmark) = walk(1)
    first_pick = ask("PICK", "1")

    restart(arguments(40))
    expect ask("INFO").contains("sample 40\nrounds 2")
    expect ask("PICK", "1") == first_pick
    (added, _) = walk(1, from: bookmark)
    expect not added.is_empty() and pick_numbers(added).all(pick => pick > 12)
    expect walk(1).0 == earlier + added
    expect pick_numbers(walk(1).0 + walk(2).0).sorted() == List.filled_by(40, at => at + 1)
  })
}

test "after a power failure, every team has the same route as before" {
  with_server(() => {
    restart(arguments(40))
    routes = (walk(1), walk(2))
    power_loss()
    start([])
    expect (walk(1), walk(2)) == routes
    expect ask("INFO").contains("rounds 2")
  })
}

test "whatever fails while the sample is enlarged, no pick that was given out moves" {
  with_server(() => {
    (first_round, _) = walk(1)
    page = simulate(() => {
      restart(arguments(20))
      ask("NEXT", "1 start")
    })

    power_loss()
    restart(arguments(40))
    (route, _) = walk(1)
    expect route[..first_round.size] == first_round
    for at, pull in pulls_in(page) { expect route[at] == pull }

    expect page == "" or ask("INFO").contains("rounds 3")
  })
}
