import ./fixtures { with_header }
import ./list_file

test "a box's batches needn't be next to each other" {
  list = list_file.parse(with_header("North,1,5\nSouth,1,0\nNorth,2,7\n"))
  expect list.boxes == ["North", "South"]
  expect list.batches.map(batch => (batch.box, batch.size)) == [(0, 5), (1, 0), (0, 7)]
  expect list.ballot_count == 12
}

test "ballots are numbered through the batches, past any that are empty" (sizes: List<u8>) {
  var rows = ""
  for at, size in sizes { rows.add("box {at % 3},{at},{size % 5}\n") }
  list = list_file.parse(with_header(rows))

  var ballot = 0
  for at, size in sizes {
    for position in 1..=Int(size % 5) {
      ballot += 1
      location = list.locate(ballot)
      expect (location.box, location.batch, location.position) == (at % 3, at, position)
    }
  }

  expect ballot == list.ballot_count
}
