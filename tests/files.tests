// Making, writing and removing files on one machine.
import ../card { Card, block_size }
import ../cardfs { Entry }
import ../simulated { SimulatedCard }
import ./helpers/failing { fails_once_saved }
import ./helpers/machines { blocks_of, files_on_card, save, text_of, two_machines }

// Four regions, of 14 data blocks each.
with Card = SimulatedCard(66)

test "a new file is in memory until it's synced" {
  var (mine, _) = two_machines()
  log = mine.create("log")
  mine.append(log, "dry")
  mine.rename("log", "weather")
  expect mine.list("") == [Entry { name: "weather", kind: :file, size: 3 }]
  expect mine.unsaved_files() == ["weather"] and files_on_card().is_empty()

  mine.close(log)
  mine.sync()
  expect mine.unsaved_files().is_empty() and files_on_card() == [("weather", "dry")]
}

test "a file can span regions, and a small edit rewrites one block of it" {
  var (mine, theirs) = two_machines()
  save(edit theirs, "map", blocks_of('m', 30))
  _ = mine.wake()
  map = mine.open("map")
  mine.write(map, 5 * block_size, blocks_of('x', 1))
  expect mine.free_bytes() == 25 * block_size
  mine.sync()

  expect files_on_card() == [("map", blocks_of('m', 5) + blocks_of('x', 1) + blocks_of('m', 24))]
  expect mine.free_bytes() == 26 * block_size
}

test "gaps read as zeros, and bytes that were cut off don't come back" {
  var (mine, _) = two_machines()
  log = save(edit mine, "log", "secret")
  mine.resize(log, 1)
  mine.sync()
  mine.write(log, 3 * block_size, "!")
  mine.resize(log, 5 * block_size)
  mine.sync()

  gap = "\u{0}".repeat(3 * block_size - 1)
  expect files_on_card() == [("log", "s{gap}!" + gap[block_size..])]
  expect mine.free_bytes() == mine.capacity() - 2 * block_size
}

test "a write that doesn't fit changes nothing, and removing a file makes room" {
  var (mine, _) = two_machines()
  save(edit mine, "map", blocks_of('m', 55))
  log = save(edit mine, "log", "dry")
  expect mine.append(log, "!") fails :full
  expect mine.write(log, 1 << 56, "!") fails :too_large
  expect mine.resize(log, mine.capacity() + 1) fails :too_large
  expect mine.unsaved_files().is_empty() and text_of(edit mine, log) == "dry"

  mine.remove("map")
  mine.append(log, "!")
}

test "a handle follows a rename, and fails once its file is removed or it's closed" {
  var (mine, theirs) = two_machines()
  mine.make_folder("site")
  log = save(edit mine, "log", "dry")
  mine.append(log, "!")
  mine.rename("log", "site/log")
  expect mine.path_of(log) == "site/log" and files_on_card() == [("site/log", "dry")]
  expect mine.remove("site") fails :not_empty
  expect mine.open("site") fails :not_a_file
  expect mine.create("site/log/x") fails :not_a_folder
  expect theirs.size_of(log) fails :closed

  mine.remove("site/log")
  save(edit mine, "site/log", "another")
  expect mine.read_all(log) fails :gone
  mine.close(log)
  expect mine.close(log) fails :closed
}

test "removing a file that fails but reaches the card leaves its unsaved writes to be rescued"
    with Card = SimulatedCard(1026) {
  var (ana, _) = two_machines()
  ana.append(save(edit ana, "t", "T"), "x")
  with Card = fails_once_saved() { expect ana.remove("t") fails :card_failed }

  expect ana.wake().notices.map(notice => "{notice}")
    == ["t was removed, and its unsaved version is now t"]
  ana.sync()
  expect files_on_card() == [("t", "Tx")]
}
