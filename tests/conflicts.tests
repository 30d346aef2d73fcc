// Both machines change a file, or use its name.
import ../card { Card }
import ../simulated { SimulatedCard }
import ./helpers/machines { blocks_of, files_on_card, save, two_machines }

// Four regions, of 14 data blocks each.
with Card = SimulatedCard(66)

test "if both machines changed a file, both versions survive, woken or not" {
  var (mine, theirs) = two_machines()
  log = save(edit mine, "log.txt", "dry")
  mine.append(log, ", mine")
  _ = theirs.wake()
  theirs.append(theirs.open("log.txt"), ", theirs")
  theirs.sync()

  if each(true, false) { mine.sync() }
  expect mine.wake().notices == [:kept_both("log.txt", "log (conflict 1).txt")]
  mine.append(log, "!")
  mine.sync()
  expect files_on_card() == [("log (conflict 1).txt", "dry, mine!"), ("log.txt", "dry, theirs")]
}

test "this machine's version is whole, though the blocks it never read have been reused" {
  var (mine, theirs) = two_machines()
  their_map = save(edit theirs, "map", blocks_of('m', 20))
  _ = mine.wake()
  mine.write(mine.open("map"), 0, blocks_of('x', 1))

  theirs.resize(their_map, 1)
  theirs.sync()
  save(edit theirs, "filler", blocks_of('f', 55))
  theirs.remove("filler")
  theirs.rename("map", "chart")

  expect mine.wake().notices == [:kept_both("chart", "chart (conflict 1)")]
  mine.sync()
  expect files_on_card()
    == [("chart", "m"), ("chart (conflict 1)", blocks_of('x', 1) + blocks_of('m', 19))]
}

test "two new files with one name both survive, and no third loses its name" {
  var (mine, theirs) = two_machines()
  for name in ["log", "log (conflict 1)"] { mine.append(mine.create(name), "my {name}") }
  save(edit theirs, "log", "their log")

  expect mine.wake().notices == [:kept_both("log", "log (conflict 2)")]
  mine.sync()
  expect files_on_card() == [
    ("log", "their log"),
    ("log (conflict 1)", "my log (conflict 1)"),
    ("log (conflict 2)", "my log"),
  ]
}

test "unsaved writes don't go into a new file that took the old one's name" {
  var (mine, theirs) = two_machines()
  log = save(edit mine, "log", "dry")
  mine.append(log, "!")
  _ = theirs.wake()
  theirs.remove("log")
  save(edit theirs, "log", "another")

  mine.sync()
  expect mine.path_of(log) == "log (conflict 1)"
  expect files_on_card() == [("log", "another"), ("log (conflict 1)", "dry!")]
}

test "unsaved writes outlive the removal of their file or folder" {
  var (mine, theirs) = two_machines()
  mine.make_folder("site")
  log = save(edit mine, "log", "dry")
  mine.append(log, "!")
  mine.append(mine.create("site/note"), "hello")
  _ = theirs.wake()
  theirs.remove("log")
  theirs.remove("site")

  expect mine.wake().notices == [:rescued("log", "log"), :rescued("site/note", "note")]
  mine.sync()
  expect files_on_card() == [("log", "dry!"), ("note", "hello")]
}

test "a copy of the card that reached the same change number another way is noticed" {
  var card = SimulatedCard(66)
  var (mine, theirs) = with Card = edit card { two_machines() }
  log = with Card = edit card { save(edit mine, "log", "dry") }
  var twin = copy card

  with Card = edit card {
    mine.write(log, 0, "wet")
    mine.sync()
    mine.append(log, "!")
  }

  with Card = edit twin {
    _ = theirs.wake()
    theirs.write(theirs.open("log"), 0, "icy")
    theirs.sync()
    mine.sync()
    expect files_on_card() == [("log", "icy"), ("log (conflict 1)", "wet!")]
  }
}

test "both versions survive if the file was closed before the loan" {
  var (mine, theirs) = two_machines()
  log = save(edit mine, "log", "dry")
  mine.append(log, ", mine")
  mine.close(log)
  _ = theirs.wake()
  theirs.append(theirs.open("log"), ", theirs")
  theirs.sync()

  expect mine.wake().notices == [:kept_both("log", "log (conflict 1)")]
  mine.sync()
  expect files_on_card() == [("log", "dry, theirs"), ("log (conflict 1)", "dry, mine")]
}

// A name that's saved but can't be read back would keep every machine from mounting the card.
test "both versions survive whatever the file's name is" (ending: Text, padding: u8) {
  var (mine, theirs) = two_machines()
  name = "é".repeat(padding / 2) + ending
  log = mine.create(name) catch :bad_path | :not_found { return }
  mine.append(log, "mine")
  their_log = save(edit theirs, name, "theirs")

  mine.sync()
  both: List<(Text, Text)> = [(theirs.path_of(their_log), "theirs"), (mine.path_of(log), "mine")]
  expect files_on_card() == both.sorted()
}
