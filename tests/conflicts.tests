// Both machines change a file, or use its name.
import ../card { Card }
import ../simulated { SimulatedCard }
import ./helpers/machines { blocks_of, files_on_card, save, two_machines }

// Four regions, of 14 data blocks each.
with Card = SimulatedCard(66)

test "if both machines changed a file, both versions survive, woken or not" {
  var (ana, ben) = two_machines()
  log = save(edit ana, "log.txt", "dry")
  ana.append(log, ", mine")
  _ = ben.wake()
  ben.append(ben.open("log.txt"), ", theirs")
  ben.sync()

  if each(true, false) { ana.sync() }
  expect ana.wake().notices == [:kept_both("log.txt", "log (conflict 1).txt")]
  ana.append(log, "!")
  ana.sync()
  expect files_on_card() == [("log (conflict 1).txt", "dry, mine!"), ("log.txt", "dry, theirs")]
}

test "this machine's version is whole, though the blocks it never read have been reused" {
  var (ana, ben) = two_machines()
  bens_map = save(edit ben, "map", blocks_of('m', 20))
  _ = ana.wake()
  ana.write(ana.open("map"), 0, blocks_of('x', 1))

  ben.resize(bens_map, 1)
  ben.sync()
  save(edit ben, "filler", blocks_of('f', 55))
  ben.remove("filler")
  ben.rename("map", "chart")

  expect ana.wake().notices == [:kept_both("chart", "chart (conflict 1)")]
  ana.sync()
  expect files_on_card()
    == [("chart", "m"), ("chart (conflict 1)", blocks_of('x', 1) + blocks_of('m', 19))]
}

test "two new files with one name both survive, and no third loses its name" {
  var (ana, ben) = two_machines()
  for name in ["log", "log (conflict 1)"] { ana.append(ana.create(name), "my {name}") }
  save(edit ben, "log", "their log")

  expect ana.wake().notices == [:kept_both("log", "log (conflict 2)")]
  ana.sync()
  expect files_on_card() == [
    ("log", "their log"),
    ("log (conflict 1)", "my log (conflict 1)"),
    ("log (conflict 2)", "my log"),
  ]
}

test "unsaved writes don't go into a new file that took the old one's name" {
  var (ana, ben) = two_machines()
  log = save(edit ana, "log", "dry")
  ana.append(log, "!")
  _ = ben.wake()
  ben.remove("log")
  save(edit ben, "log", "another")

  ana.sync()
  expect ana.path_of(log) == "log (conflict 1)"
  expect files_on_card() == [("log", "another"), ("log (conflict 1)", "dry!")]
}

test "unsaved writes outlive the removal of their file or folder" {
  var (ana, ben) = two_machines()
  ana.make_folder("site")
  log = save(edit ana, "log", "dry")
  ana.append(log, "!")
  ana.append(ana.create("site/note"), "hello")
  _ = ben.wake()
  ben.remove("log")
  ben.remove("site")

  expect ana.wake().notices == [:rescued("log", "log"), :rescued("site/note", "note")]
  ana.sync()
  expect files_on_card() == [("log", "dry!"), ("note", "hello")]
}

test "a copy of the card that reached the same change number another way is noticed" {
  var card = SimulatedCard(66)
  var (ana, ben) = with Card = edit card { two_machines() }
  log = with Card = edit card { save(edit ana, "log", "dry") }
  var twin = copy card

  with Card = edit card {
    ana.write(log, 0, "wet")
    ana.sync()
    ana.append(log, "!")
  }

  with Card = edit twin {
    _ = ben.wake()
    ben.write(ben.open("log"), 0, "icy")
    ben.sync()
    ana.sync()
    expect files_on_card() == [("log", "icy"), ("log (conflict 1)", "wet!")]
  }
}

test "both versions survive if the file was closed before the loan" {
  var (ana, ben) = two_machines()
  log = save(edit ana, "log", "dry")
  ana.append(log, ", mine")
  ana.close(log)
  _ = ben.wake()
  ben.append(ben.open("log"), ", theirs")
  ben.sync()

  expect ana.wake().notices == [:kept_both("log", "log (conflict 1)")]
  ana.sync()
  expect files_on_card() == [("log", "dry, theirs"), ("log (conflict 1)", "dry, mine")]
}

// A name that's saved but can't be read back would keep every machine from mounting the card.
test "both versions survive whatever the file's name is" (ending: Text, padding: u8) {
  var (ana, ben) = two_machines()
  name = "é".repeat(padding / 2) + ending
  log = ana.create(name) catch :bad_path | :not_found { return }
  ana.append(log, "mine")
  bens_log = save(edit ben, name, "theirs")

  ana.sync()
  both: List<(Text, Text)> = [(ben.path_of(bens_log), "theirs"), (ana.path_of(log), "mine")]
  expect files_on_card() == both.sorted()
}
