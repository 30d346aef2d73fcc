// Unsaved blocks whose space another machine has taken.
import ../card { Card, block_size }
import ../cardfs { Report }
import ../simulated { SimulatedCard }
import ./helpers/machines { blocks_of, files_on_card, save, text_of, two_machines }

// Four regions, of 14 data blocks and 8 records each.
with Card = SimulatedCard(66)

test "only the unsaved blocks whose space was taken get new homes" {
  var (ana, ben) = two_machines()
  ana.append(ana.create("mine"), blocks_of('m', 5))
  save(edit ben, "theirs", blocks_of('t', 3))

  if each(true, false) {
    expect ana.wake() == Report { regions_reloaded: 1, blocks_relocated: 3 }
  }

  ana.sync()
  expect files_on_card() == [("mine", blocks_of('m', 5)), ("theirs", blocks_of('t', 3))]
  expect ana.free_bytes() == 48 * block_size
}

test "writes that no longer fit wait in memory, and don't hold up those that do" {
  var (ana, ben) = two_machines()
  ana.append(ana.create("small"), blocks_of('s', 4))
  large = ana.create("large")
  ana.append(large, blocks_of('l', 52))
  save(edit ben, "theirs", blocks_of('t', 10))

  expect ana.wake().blocks_homeless == 52
  expect ana.sync() fails :full
  expect files_on_card() == [("small", blocks_of('s', 4)), ("theirs", blocks_of('t', 10))]
  expect ana.unsaved_files() == ["large"] and text_of(edit ana, large) == blocks_of('l', 52)

  ana.remove("theirs")
  ana.sync()
  expect files_on_card() == [("large", blocks_of('l', 52)), ("small", blocks_of('s', 4))]
}

test "space that a sync frees goes to the writes that were waiting" {
  var (ana, ben) = two_machines()
  map = save(edit ana, "map", blocks_of('m', 30))
  ana.resize(map, 0)
  ana.append(ana.create("log"), blocks_of('l', 20))
  _ = ben.wake()
  save(edit ben, "theirs", blocks_of('t', 26))

  ana.sync()
  expect files_on_card()
    == [("log", blocks_of('l', 20)), ("map", ""), ("theirs", blocks_of('t', 26))]
}

test "new files wait in memory if the records have run out" {
  var (ana, ben) = two_machines()
  for name in ["a", "b"] { ana.append(ana.create(name), name) }
  for i in 0..31 { ben.make_folder("{i}") }

  expect ana.sync() fails :too_many_files
  expect files_on_card() == [("a", "a")]
  _ = ana.wake()
  ana.remove("0")
  ana.sync()
  expect files_on_card() == [("a", "a"), ("b", "b")]
}

test "wake finds homes for waiting writes once room has been made" {
  var (ana, ben) = two_machines()
  ana.append(ana.create("mine"), blocks_of('m', 50))
  save(edit ben, "theirs", blocks_of('t', 10))
  expect ana.wake().blocks_homeless == 50

  ana.remove("theirs")
  expect ana.wake() == Report { blocks_relocated: 50 }
  expect ana.free_bytes() == 6 * block_size
}

test "a new file that has no record doesn't hold the space that another file needs" {
  var (ana, ben) = two_machines()
  log = save(edit ana, "log", "")
  ana.append(log, blocks_of('l', 20))
  ana.append(ana.create("new"), blocks_of('n', 30))
  _ = ben.wake()
  save(edit ben, "theirs", blocks_of('t', 10))  // This takes some of the log's homes.
  for i in 0..30 { ben.make_folder("{i}") }

  expect ana.sync() fails :full
  expect ana.unsaved_files() == ["new"]
  expect files_on_card() == [("log", blocks_of('l', 20)), ("theirs", blocks_of('t', 10))]
}
