// What `wake` reads, keeps and reports.
import ../card { Card }
import ../cardfs { Notice, Report }
import ../simulated { SimulatedCard, Traffic }
import ./helpers/machines { blocks_of, files_on_card, save, text_of, two_machines }

// Four regions, of 14 data blocks each.
with Card = SimulatedCard(66)

test "an untouched card is ready after a single read" {
  var (ana, ben) = two_machines()
  ana.make_folder("site")
  _ = ben.wake()  // Looking at a card doesn't touch it.

  Card.take_traffic()
  expect ana.wake() == Report {}
  expect Card.take_traffic() == Traffic { reads: 1, blocks_read: 2 }
}

test "after a loan that touched nothing, one read serves every cached file" {
  var (ana, _) = two_machines()
  map = save(edit ana, "map", blocks_of('m', 20))
  log = save(edit ana, "log", "dry")
  ana.append(log, "!")

  Card.take_traffic()
  expect ana.wake() == Report {}
  expect text_of(edit ana, map) == blocks_of('m', 20) and text_of(edit ana, log) == "dry!"
  expect Card.take_traffic() == Traffic { reads: 1, blocks_read: 2 }
}

test "only the changed regions and the changed block are read again" {
  var (ana, ben) = two_machines()
  save(edit ana, "note", "hello")                  // This is in region 0,
  map = save(edit ana, "map", blocks_of('m', 14))  // and this ends with one block in region 1.
  _ = ben.wake()
  bens_map = ben.open("map")
  ben.write(bens_map, 13 * card.block_size, "x")
  ben.sync()

  Card.take_traffic()
  expect ana.wake().regions_reloaded == 2
  expect Card.take_traffic() == Traffic { reads: 3, blocks_read: 4 }
  note = ana.open("note")
  expect text_of(edit ana, note) == "hello" and Card.take_traffic() == Traffic {}
  expect text_of(edit ana, map) == text_of(edit ben, bens_map)
}

test "an edited file keeps its cached blocks in the regions that didn't change" {
  var (ana, ben) = two_machines()
  save(edit ana, "filler", blocks_of('f', 14))
  map = save(edit ana, "map", blocks_of('m', 14))  // This is all of region 1.
  _ = ben.wake()
  ben.append(ben.open("map"), "x")
  ben.sync()

  expect ana.wake() == Report { regions_reloaded: 2, notices: [:updated("map")] }
  Card.take_traffic()
  expect text_of(edit ana, map) == blocks_of('m', 14) + "x"
  expect Card.take_traffic() == Traffic { reads: 2, blocks_read: 3 }  // The header, and one block.
}

test "the cache is dropped where two copies of the card differ only in a block's contents" {
  var card = SimulatedCard(66)
  with Card = edit card {
    var (maker, _) = two_machines()

    // So the log's block isn't in its record's region.
    save(edit maker, "filler", blocks_of('f', 14))
    save(edit maker, "log", "dry")
  }

  var twin = copy card
  var (ana, ben) = with Card = edit card { (cardfs.mount(), cardfs.mount()) }
  log = ana.open("log")
  with Card = edit card {
    ana.append(log, "wet")
    ana.sync()
  }

  with Card = edit twin {
    ben.append(ben.open("log"), "icy")
    ben.sync()
    expect ana.wake().notices == [:updated("log")]
    expect text_of(edit ana, log) == "dryicy"
  }
}

test "a handle and its unsaved writes follow a file that moved" {
  var (ana, ben) = two_machines()
  ana.make_folder("site")
  log = save(edit ana, "log", "dry")
  photo = save(edit ana, "site/photo", "heron")
  ana.append(log, "!")
  _ = ben.wake()
  ben.rename("log", "site/weather")
  ben.rename("site", "done")

  expect ana.wake().notices == [:moved("log", "done/weather"), :moved("site/photo", "done/photo")]
  expect ana.path_of(photo) == "done/photo"
  ana.sync()
  expect files_on_card() == [("done/photo", "heron"), ("done/weather", "dry!")]
}

test "handles stay with their files when two names are swapped" {
  var (ana, ben) = two_machines()
  first = save(edit ana, "a", "first")
  save(edit ana, "b", "second")
  _ = ben.wake()
  for (from, to) in [("a", "c"), ("b", "a"), ("c", "b")] { ben.rename(from, to) }

  _ = ana.wake()
  expect ana.path_of(first) == "b" and text_of(edit ana, first) == "first"
}

test "a handle never attaches to a file that reuses its name, its record and its block" {
  cardfs.format(1)
  var ana = cardfs.mount(cardfs.Options { cache_bytes: 0 })
  log = save(edit ana, "log", "mine")
  var ben = cardfs.mount()
  ben.remove("log")
  save(edit ben, "log", "ours")

  if each(true, false) { expect ana.wake().notices == [:removed("log")] }
  expect ana.read_all(log) fails :gone
  expect ana.append(log, "!") fails :gone
  expect files_on_card() == [("log", "ours")]
}

test "a write waits for wake to report that the file has new contents" {
  var (ana, ben) = two_machines()
  save(edit ben, "log", "dry")
  _ = ana.wake()
  log = ana.open("log")
  ben.append(ben.open("log"), ", windy")
  ben.sync()

  for _ in 0..2 { expect ana.append(log, "!") fails :changed }
  expect ana.wake().notices == [:updated("log")]
  ana.append(log, "!")
  expect text_of(edit ana, log) == "dry, windy!"
}

test "a wake that's cut off changes nothing, and can be tried again" {
  var (ana, ben) = two_machines()
  log = save(edit ana, "log", "dry")
  _ = ben.wake()
  ben.rename("log", "weather")
  save(edit ben, "map", blocks_of('m', 20))

  Card.fail_after(each(0..4))
  expect ana.wake() fails :card_failed
  expect ana.path_of(log) == "log" and text_of(edit ana, log) == "dry"
  Card.stop_failing()
  expect ana.wake() == Report { regions_reloaded: 2, notices: [:moved("log", "weather")] }
}

test "another card is refused, and the unsaved writes wait for the right one" {
  var (ana, _) = two_machines()
  log = ana.create("log")
  ana.append(log, "dry")
  with Card = SimulatedCard(66) {
    expect ana.wake() fails :not_formatted
    cardfs.format(4)
    Card.take_traffic()
    expect ana.wake() fails :wrong_card
    expect ana.sync() fails :wrong_card
    expect Card.take_traffic().writes == 0
  }

  ana.sync()
  expect files_on_card() == [("log", "dry")]
}

test "each notice says which path is which" {
  notices: List<Notice> = [
    :moved("a", "b"),
    :updated("a"),
    :removed("a"),
    :kept_both("a", "b"),
    :rescued("a", "b"),
  ]
  expect notices.map(notice => "{notice}") == [
    "a was moved to b",
    "a has new contents",
    "a was removed",
    "a is the other machine's, and this one's is now b",
    "a was removed, and its unsaved version is now b",
  ]
}
