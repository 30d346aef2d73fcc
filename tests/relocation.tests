// Unsaved blocks whose space another machine has taken.
import ../card { Card, block_size }
import ../cardfs { Report }
import ../simulated { SimulatedCard }
import ./helpers/machines { blocks_of, files_on_card, save, text_of, two_machines }

// Four regions, of 14 data blocks and 8 records each.
with Card = SimulatedCard(66)

test "only the unsaved blocks whose space was taken get new homes" {
  var (mine, theirs) = two_machines()
  mine.append(mine.create("mine"), blocks_of('m', 5))
  save(edit theirs, "theirs", blocks_of('t', 3))

  if each(true, false) {
    expect mine.wake() == Report { regions_reloaded: 1, blocks_relocated: 3 }
  }

  mine.sync()
  expect files_on_card() == [("mine", blocks_of('m', 5)), ("theirs", blocks_of('t', 3))]
  expect mine.free_bytes() == 48 * block_size
}

test "writes that no longer fit wait in memory, and don't hold up those that do" {
  var (mine, theirs) = two_machines()
  mine.append(mine.create("small"), blocks_of('s', 4))
  large = mine.create("large")
  mine.append(large, blocks_of('l', 52))
  save(edit theirs, "theirs", blocks_of('t', 10))

  expect mine.wake().blocks_homeless == 52
  expect mine.sync() fails :full
  expect files_on_card() == [("small", blocks_of('s', 4)), ("theirs", blocks_of('t', 10))]
  expect mine.unsaved_files() == ["large"] and text_of(edit mine, large) == blocks_of('l', 52)

  mine.remove("theirs")
  mine.sync()
  expect files_on_card() == [("large", blocks_of('l', 52)), ("small", blocks_of('s', 4))]
}

test "space that a sync frees goes to the writes that were waiting" {
  var (mine, theirs) = two_machines()
  map = save(edit mine, "map", blocks_of('m', 30))
  mine.resize(map, 0)
  mine.append(mine.create("log"), blocks_of('l', 20))
  _ = theirs.wake()
  save(edit theirs, "theirs", blocks_of('t', 26))

  mine.sync()
  expect files_on_card()
    == [("log", blocks_of('l', 20)), ("map", ""), ("theirs", blocks_of('t', 26))]
}

test "new files wait in memory if the records have run out" {
  var (mine, theirs) = two_machines()
  for name in ["a", "b"] { mine.append(mine.create(name), name) }
  for i in 0..31 { theirs.make_folder("{i}") }

  expect mine.sync() fails :too_many_files
  expect files_on_card() == [("a", "a")]
  _ = mine.wake()
  mine.remove("0")
  mine.sync()
  expect files_on_card() == [("a", "a"), ("b", "b")]
}

test "wake finds homes for waiting writes once room has been made" {
  var (mine, theirs) = two_machines()
  mine.append(mine.create("mine"), blocks_of('m', 50))
  save(edit theirs, "theirs", blocks_of('t', 10))
  expect mine.wake().blocks_homeless == 50

  mine.remove("theirs")
  expect mine.wake() == Report { blocks_relocated: 50 }
  expect mine.free_bytes() == 6 * block_size
}

test "a new file that has no record doesn't hold the space that another file needs" {
  var (mine, theirs) = two_machines()
  log = save(edit mine, "log", "")
  mine.append(log, blocks_of('l', 20))
  mine.append(mine.create("new"), blocks_of('n', 30))
  _ = theirs.wake()
  save(edit theirs, "theirs", blocks_of('t', 10))  // This takes some of the log's homes.
  for i in 0..30 { theirs.make_folder("{i}") }

  expect mine.sync() fails :full
  expect mine.unsaved_files() == ["new"]
  expect files_on_card() == [("log", blocks_of('l', 20)), ("theirs", blocks_of('t', 10))]
}
