// What `wake` reads, keeps and reports.
import ../card { Card }
import ../cardfs { Notice, Report }
import ../simulated { SimulatedCard, Traffic }
import ./helpers/machines { blocks_of, files_on_card, save, text_of, two_machines }

// Four regions, of 14 data blocks each.
with Card = SimulatedCard(66)

test "an untouched card is ready after a single read" {
  var (mine, theirs) = two_machines()
  mine.make_folder("site")
  _ = theirs.wake()  // Looking at a card doesn't touch it.

  Card.take_traffic()
  expect mine.wake() == Report {}
  expect Card.take_traffic() == Traffic { reads: 1, blocks_read: 2 }
}

test "after a loan that touched nothing, one read serves every cached file" {
  var (mine, _) = two_machines()
  map = save(edit mine, "map", blocks_of('m', 20))
  log = save(edit mine, "log", "dry")
  mine.append(log, "!")

  Card.take_traffic()
  expect mine.wake() == Report {}
  expect text_of(edit mine, map) == blocks_of('m', 20) and text_of(edit mine, log) == "dry!"
  expect Card.take_traffic() == Traffic { reads: 1, blocks_read: 2 }
}

test "only the changed regions and the changed block are read again" {
  var (mine, theirs) = two_machines()
  save(edit mine, "note", "hello")                  // This is in region 0,
  map = save(edit mine, "map", blocks_of('m', 14))  // and this ends with one block in region 1.
  _ = theirs.wake()
  their_map = theirs.open("map")
  theirs.write(their_map, 13 * card.block_size, "x")
  theirs.sync()

  Card.take_traffic()
  expect mine.wake().regions_reloaded == 2
  expect Card.take_traffic() == Traffic { reads: 3, blocks_read: 4 }
  note = mine.open("note")
  expect text_of(edit mine, note) == "hello" and Card.take_traffic() == Traffic {}
  expect text_of(edit mine, map) == text_of(edit theirs, their_map)
}

test "an edited file keeps its cached blocks in the regions that didn't change" {
  var (mine, theirs) = two_machines()
  save(edit mine, "filler", blocks_of('f', 14))
  map = save(edit mine, "map", blocks_of('m', 14))  // This is all of region 1.
  _ = theirs.wake()
  theirs.append(theirs.open("map"), "x")
  theirs.sync()

  expect mine.wake() == Report { regions_reloaded: 2, notices: [:updated("map")] }
  Card.take_traffic()
  expect text_of(edit mine, map) == blocks_of('m', 14) + "x"
  expect Card.take_traffic() == Traffic { reads: 2, blocks_read: 3 }  // The header, and one block.
}

test "the cache is dropped where two copies of the card differ only in a block's contents" {
  var card = SimulatedCard(66)
  with Card = edit card {
    var (maker, _) = two_machines()

    // So the log's block isn't in its record's region.
    save(edit maker, "filler", blocks_of('f', 14))
    save(edit maker, "log", "dry")
  }

  var twin = copy card
  var (mine, theirs) = with Card = edit card { (cardfs.mount(), cardfs.mount()) }
  log = mine.open("log")
  with Card = edit card {
    mine.append(log, "wet")
    mine.sync()
  }

  with Card = edit twin {
    theirs.append(theirs.open("log"), "icy")
    theirs.sync()
    expect mine.wake().notices == [:updated("log")]
    expect text_of(edit mine, log) == "dryicy"
  }
}

test "a handle and its unsaved writes follow a file that moved" {
  var (mine, theirs) = two_machines()
  mine.make_folder("site")
  log = save(edit mine, "log", "dry")
  photo = save(edit mine, "site/photo", "heron")
  mine.append(log, "!")
  _ = theirs.wake()
  theirs.rename("log", "site/weather")
  theirs.rename("site", "done")

  expect mine.wake().notices == [:moved("log", "done/weather"), :moved("site/photo", "done/photo")]
  expect mine.path_of(photo) == "done/photo"
  mine.sync()
  expect files_on_card() == [("done/photo", "heron"), ("done/weather", "dry!")]
}

test "handles stay with their files when two names are swapped" {
  var (mine, theirs) = two_machines()
  first = save(edit mine, "a", "first")
  save(edit mine, "b", "second")
  _ = theirs.wake()
  for (from, to) in [("a", "c"), ("b", "a"), ("c", "b")] { theirs.rename(from, to) }

  _ = mine.wake()
  expect mine.path_of(first) == "b" and text_of(edit mine, first) == "first"
}

test "a handle never attaches to a file that reuses its name, its record and its block" {
  cardfs.format(1)
  var mine = cardfs.mount(cardfs.Options { cache_bytes: 0 })
  log = save(edit mine, "log", "mine")
  var theirs = cardfs.mount()
  theirs.remove("log")
  save(edit theirs, "log", "ours")

  if each(true, false) { expect mine.wake().notices == [:removed("log")] }
  expect mine.read_all(log) fails :gone
  expect mine.append(log, "!") fails :gone
  expect files_on_card() == [("log", "ours")]
}

test "a write waits for wake to report that the file has new contents" {
  var (mine, theirs) = two_machines()
  save(edit theirs, "log", "dry")
  _ = mine.wake()
  log = mine.open("log")
  theirs.append(theirs.open("log"), ", windy")
  theirs.sync()

  for _ in 0..2 { expect mine.append(log, "!") fails :changed }
  expect mine.wake().notices == [:updated("log")]
  mine.append(log, "!")
  expect text_of(edit mine, log) == "dry, windy!"
}

test "a wake that's cut off changes nothing, and can be tried again" {
  var (mine, theirs) = two_machines()
  log = save(edit mine, "log", "dry")
  _ = theirs.wake()
  theirs.rename("log", "weather")
  save(edit theirs, "map", blocks_of('m', 20))

  Card.fail_after(each(0..4))
  expect mine.wake() fails :card_failed
  expect mine.path_of(log) == "log" and text_of(edit mine, log) == "dry"
  Card.stop_failing()
  expect mine.wake() == Report { regions_reloaded: 2, notices: [:moved("log", "weather")] }
}

test "another card is refused, and the unsaved writes wait for the right one" {
  var (mine, _) = two_machines()
  log = mine.create("log")
  mine.append(log, "dry")
  with Card = SimulatedCard(66) {
    expect mine.wake() fails :not_formatted
    cardfs.format(4)
    Card.take_traffic()
    expect mine.wake() fails :wrong_card
    expect mine.sync() fails :wrong_card
    expect Card.take_traffic().writes == 0
  }

  mine.sync()
  expect files_on_card() == [("log", "dry")]
}

test "each notice says which path is which" {
  notices: List<Notice> = [
    :moved("a", "b"),
    :updated("a"),
    :removed("a"),
    :kept_both("a", "b"),
    :rescued("a", "b"),
  ]
  expect notices.map(notice => "{notice}") == [
    "a was moved to b",
    "a has new contents",
    "a was removed",
    "a is the other machine's, and this one's is now b",
    "a was removed, and its unsaved version is now b",
  ]
}
