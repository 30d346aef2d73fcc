import ../card { Card, block_size }
import ../cardfs
import ../simulated { SimulatedCard }
import ./helpers/failing { fails_once_saved }
import ./helpers/machines { blocks_of, files_on_card, save, text_of, two_machines }

// Four regions, of 14 data blocks each.
with Card = SimulatedCard(66)

test "if both machines changed a file, both versions survive, woken or not" {
  var (mine, theirs) = two_machines()
  log = save(edit mine, "log.txt", "dry")
  mine.append(log, ", mine")
  _ = theirs.wake()
  theirs.append(theirs.open("log.txt"), ", theirs")
  theirs.sync()

  if each(true, false) { mine.sync() }
  expect mine.wake().notices == [:kept_both("log.txt", "log (conflict 1).txt")]
  mine.append(log, "!")
  mine.sync()
  expect files_on_card() == [("log (conflict 1).txt", "dry, mine!"), ("log.txt", "dry, theirs")]
}

test "this machine's version is whole, though the blocks it never read have been reused" {
  var (mine, theirs) = two_machines()
  their_map = save(edit theirs, "map", blocks_of('m', 20))
  _ = mine.wake()
  mine.write(mine.open("map"), 0, blocks_of('x', 1))

  theirs.resize(their_map, 1)
  theirs.sync()
  save(edit theirs, "filler", blocks_of('f', 55))
  theirs.remove("filler")
  theirs.rename("map", "chart")

  expect mine.wake().notices == [:kept_both("chart", "chart (conflict 1)")]
  mine.sync()
  expect files_on_card()
    == [("chart", "m"), ("chart (conflict 1)", blocks_of('x', 1) + blocks_of('m', 19))]
}

test "two new files with one name both survive, and no third loses its name" {
  var (mine, theirs) = two_machines()
  for name in ["log", "log (conflict 1)"] { mine.append(mine.create(name), "my {name}") }
  save(edit theirs, "log", "their log")

  expect mine.wake().notices == [:kept_both("log", "log (conflict 2)")]
  mine.sync()
  expect files_on_card() == [
    ("log", "their log"),
    ("log (conflict 1)", "my log (conflict 1)"),
    ("log (conflict 2)", "my log"),
  ]
}

test "unsaved writes don't go into a new file that took the old one's name" {
  var (mine, theirs) = two_machines()
  log = save(edit mine, "log", "dry")
  mine.append(log, "!")
  _ = theirs.wake()
  theirs.remove("log")
  save(edit theirs, "log", "another")

  mine.sync()
  expect mine.path_of(log) == "log (conflict 1)"
  expect files_on_card() == [("log", "another"), ("log (conflict 1)", "dry!")]
}

test "unsaved writes outlive the removal of their file or folder" {
  var (mine, theirs) = two_machines()
  mine.make_folder("site")
  log = save(edit mine, "log", "dry")
  mine.append(log, "!")
  mine.append(mine.create("site/note"), "hello")
  _ = theirs.wake()
  theirs.remove("log")
  theirs.remove("site")

  expect mine.wake().notices == [:rescued("log", "log"), :rescued("site/note", "note")]
  mine.sync()
  expect files_on_card() == [("log", "dry!"), ("note", "hello")]
}

test "a sync that failed but reached the card isn't mistaken for another machine's work" {
  var (mine, _) = two_machines()
  log = if each(true, false) { save(edit mine, "log", "") } else { mine.create("log") }
  mine.append(log, "dry")
  Card.fail_after(each(0..9))  // This sync makes nine calls.
  expect mine.sync() fails :card_failed
  Card.stop_failing()

  more = each("", "!")
  mine.append(log, more)
  mine.sync()
  expect files_on_card() == [("log", "dry{more}")]

  mine.append(log, "?")
  mine.sync()
  expect mine.wake().notices.is_empty() and files_on_card() == [("log", "dry{more}?")]
  expect mine.free_bytes() == mine.capacity() - block_size
}

test "if a failed sync reached the card and was edited there, neither version is lost" {
  var (mine, theirs) = two_machines()
  mine.append(mine.create("log"), "dry")
  with Card = fails_once_saved() { expect mine.sync() fails :card_failed }
  _ = theirs.wake()
  theirs.write(theirs.open("log"), 0, "wet")
  theirs.sync()

  mine.sync()
  expect files_on_card() == [("log", "wet"), ("log (conflict 1)", "dry")]
}

test "a copy of the card that reached the same change number another way is noticed" {
  var card = SimulatedCard(66)
  var (mine, theirs) = with Card = edit card { two_machines() }
  log = with Card = edit card { save(edit mine, "log", "dry") }
  var twin = copy card

  with Card = edit card {
    mine.write(log, 0, "wet")
    mine.sync()
    mine.append(log, "!")
  }

  with Card = edit twin {
    _ = theirs.wake()
    theirs.write(theirs.open("log"), 0, "icy")
    theirs.sync()
    mine.sync()
    expect files_on_card() == [("log", "icy"), ("log (conflict 1)", "wet!")]
  }
}

test "a file that's resized after a failed sync reached the card is saved again" {
  var (mine, _) = two_machines()
  log = mine.create("log")
  mine.append(log, "dry and windy")
  with Card = fails_once_saved() { expect mine.sync() fails :card_failed }
  expect files_on_card() == [("log", "dry and windy")]

  (size, contents) = each((3, "dry"), (14, "dry and windy\u{0}"))
  mine.resize(log, size)
  mine.sync()
  expect files_on_card() == [("log", contents)]
}

test "the cache is dropped where two copies of the card differ only in a block's contents" {
  var card = SimulatedCard(66)
  with Card = edit card {
    var (maker, _) = two_machines()

    // So the log's block isn't in its record's region.
    save(edit maker, "filler", blocks_of('f', 14))
    save(edit maker, "log", "dry")
  }

  var twin = copy card
  var (mine, theirs) = with Card = edit card { (cardfs.mount(), cardfs.mount()) }
  log = mine.open("log")
  with Card = edit card {
    mine.append(log, "wet")
    mine.sync()
  }

  with Card = edit twin {
    theirs.append(theirs.open("log"), "icy")
    theirs.sync()
    expect mine.wake().notices == [:updated("log")]
    expect text_of(edit mine, log) == "dryicy"
  }
}

test "both versions survive if the file was closed before the loan" {
  var (mine, theirs) = two_machines()
  log = save(edit mine, "log", "dry")
  mine.append(log, ", mine")
  mine.close(log)
  _ = theirs.wake()
  theirs.append(theirs.open("log"), ", theirs")
  theirs.sync()

  expect mine.wake().notices == [:kept_both("log", "log (conflict 1)")]
  mine.sync()
  expect files_on_card() == [("log", "dry, theirs"), ("log (conflict 1)", "dry, mine")]
}

test "bytes that were cut off after a failed sync don't come back from that sync" {
  var (mine, _) = two_machines()
  log = save(edit mine, "log", "")
  mine.resize(log, 2 * block_size)
  mine.sync()
  mine.write(log, block_size, "secret")
  with Card = fails_once_saved() { expect mine.sync() fails :card_failed }

  for size in [block_size, 2 * block_size] { mine.resize(log, size) }
  mine.sync()
  expect files_on_card() == [("log", "\u{0}".repeat(2 * block_size))]
}

// A name that's saved but can't be read back would keep every machine from mounting the card.
test "both versions survive whatever the file's name is" (ending: Text, padding: u8) {
  var (mine, theirs) = two_machines()
  name = "é".repeat(padding / 2) + ending
  log = mine.create(name) catch :bad_path | :not_found { return }
  mine.append(log, "mine")
  their_log = save(edit theirs, name, "theirs")

  mine.sync()
  both: List<(Text, Text)> = [(theirs.path_of(their_log), "theirs"), (mine.path_of(log), "mine")]
  expect files_on_card() == both.sorted()
}

test "an earlier failed sync that turns up on a copy of the card is kept as a second version" {
  var card = SimulatedCard(66)
  var (mine, _) = with Card = edit card { two_machines() }
  log = with Card = edit card { save(edit mine, "log", "dry") }
  var twin = copy card

  with Card = edit twin {
    mine.append(log, "!")
    with Card = fails_once_saved() { expect mine.sync() fails :card_failed }
  }

  with Card = edit card {
    mine.append(log, "?")
    with Card = fails_once_saved() { expect mine.sync() fails :card_failed }
  }

  with Card = edit twin {
    mine.sync()
    expect files_on_card() == [("log", "dry!"), ("log (conflict 1)", "dry!?")]
  }
}
