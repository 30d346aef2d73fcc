// Making, writing and removing files on one machine.
import ../card { Card, block_size }
import ../cardfs { Entry }
import ../simulated { SimulatedCard }
import ./helpers/failing { fails_once_saved }
import ./helpers/machines { blocks_of, files_on_card, save, text_of, two_machines }

// Four regions, of 14 data blocks each.
with Card = SimulatedCard(66)

test "a new file is in memory until it's synced" {
  var (ana, _) = two_machines()
  log = ana.create("log")
  ana.append(log, "dry")
  ana.rename("log", "weather")
  expect ana.list("") == [Entry { name: "weather", kind: :file, size: 3 }]
  expect ana.unsaved_files() == ["weather"] and files_on_card().is_empty()

  ana.close(log)
  ana.sync()
  expect ana.unsaved_files().is_empty() and files_on_card() == [("weather", "dry")]
}

test "a file can span regions, and a small edit rewrites one block of it" {
  var (ana, ben) = two_machines()
  save(edit ben, "map", blocks_of('m', 30))
  _ = ana.wake()
  map = ana.open("map")
  ana.write(map, 5 * block_size, blocks_of('x', 1))
  expect ana.free_bytes() == 25 * block_size
  ana.sync()

  expect files_on_card() == [("map", blocks_of('m', 5) + blocks_of('x', 1) + blocks_of('m', 24))]
  expect ana.free_bytes() == 26 * block_size
}

test "gaps read as zeros, and bytes that were cut off don't come back" {
  var (ana, _) = two_machines()
  log = save(edit ana, "log", "secret")
  ana.resize(log, 1)
  ana.sync()
  ana.write(log, 3 * block_size, "!")
  ana.resize(log, 5 * block_size)
  ana.sync()

  gap = "\u{0}".repeat(3 * block_size - 1)
  expect files_on_card() == [("log", "s{gap}!" + gap[block_size..])]
  expect ana.free_bytes() == ana.capacity() - 2 * block_size
}

test "a write that doesn't fit changes nothing, and removing a file makes room" {
  var (ana, _) = two_machines()
  save(edit ana, "map", blocks_of('m', 55))
  log = save(edit ana, "log", "dry")
  expect ana.append(log, "!") fails :full
  expect ana.write(log, 1 << 56, "!") fails :too_large
  expect ana.resize(log, ana.capacity() + 1) fails :too_large
  expect ana.unsaved_files().is_empty() and text_of(edit ana, log) == "dry"

  ana.remove("map")
  ana.append(log, "!")
}

test "a handle follows a rename, and fails once its file is removed or it's closed" {
  var (ana, ben) = two_machines()
  ana.make_folder("site")
  log = save(edit ana, "log", "dry")
  ana.append(log, "!")
  ana.rename("log", "site/log")
  expect ana.path_of(log) == "site/log" and files_on_card() == [("site/log", "dry")]
  expect ana.remove("site") fails :not_empty
  expect ana.open("site") fails :not_a_file
  expect ana.create("site/log/x") fails :not_a_folder
  expect ben.size_of(log) fails :closed

  ana.remove("site/log")
  save(edit ana, "site/log", "another")
  expect ana.read_all(log) fails :gone
  ana.close(log)
  expect ana.close(log) fails :closed
}

test "removing a file that fails but reaches the card leaves its unsaved writes to be rescued"
    with Card = SimulatedCard(1026) {
  var (ana, _) = two_machines()
  ana.append(save(edit ana, "t", "T"), "x")
  with Card = fails_once_saved() { expect ana.remove("t") fails :card_failed }

  expect ana.wake().notices.map(notice => "{notice}")
    == ["t was removed, and its unsaved version is now t"]
  ana.sync()
  expect files_on_card() == [("t", "Tx")]
}
