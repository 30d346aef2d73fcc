// Throwing away one file's unsaved writes.
import ../card { Card, block_size }
import ../cardfs { Options }
import ../simulated { SimulatedCard }
import ./helpers/machines { blocks_of, files_on_card, names_in, save, text_of, two_machines }

with Card = SimulatedCard(1026)

test "a saved file goes back to its saved contents, and other files keep their writes" {
  var (ana, _) = two_machines()
  log = save(edit ana, "log.txt", "4 herons")
  ana.append(log, ", 1 kingfisher")
  ana.append(ana.create("notes"), "rain")

  ana.discard("log.txt")
  expect text_of(edit ana, log) == "4 herons" and ana.size_of(log) == 8
  expect ana.unsaved_files() == ["notes"]
  ana.sync()
  expect files_on_card() == [("log.txt", "4 herons"), ("notes", "rain")]
}

test "a new file is removed, and its handle doesn't follow its name" {
  var (ana, _) = two_machines()
  tmp = ana.create("tmp")
  ana.append(tmp, "x")

  ana.discard("tmp")
  expect ana.read_all(tmp) fails :gone
  expect names_in(ana).is_empty()
  _ = ana.create("tmp")
  expect ana.read_all(tmp) fails :gone
}

test "a closed file's room is free again" with Card = SimulatedCard(66) {
  var (ana, _) = two_machines(1)
  a = save(edit ana, "a", blocks_of('a', 10))
  ana.write(a, 0, blocks_of('b', 2))
  ana.append(a, blocks_of('c', 1))
  expect ana.free_bytes() == 192_512

  ana.close(a)
  ana.discard("a")
  expect ana.free_bytes() == 204_800
  Card.fail_after(0)  // So the sync fails, unless it makes no call.
  ana.sync()
}

test "a rename stays, and a path that leads to no file fails as it does for open" {
  var (ana, _) = two_machines()
  ana.make_folder("d")
  a = save(edit ana, "a", "one two")
  ana.resize(a, 3)
  ana.rename("a", "b")

  for _ in 0..2 {
    ana.discard("b")
    expect text_of(edit ana, a) == "one two" and ana.path_of(a) == "b"
    expect names_in(ana) == ["b", "d"] and ana.unsaved_files().is_empty()
  }

  expect ana.discard("a") fails :not_found
  expect ana.discard(each("d", "", "/")) fails :not_a_file
  expect ana.discard("b/c") fails :not_a_folder
  expect ana.discard("d/../b") fails :bad_path
}

test "it works while the card is away, and the other machine's edit is then no conflict" {
  var (ana, ben) = two_machines()
  t = save(edit ana, "t", "T")
  ana.append(t, "x")
  Card.fail_after(0)
  ana.discard("t")
  Card.stop_failing()

  _ = ben.wake()
  ben.append(ben.open("t"), "1")
  ben.sync()
  expect ana.wake().notices.map(notice => "{notice}") == ["t has new contents"]
  expect text_of(edit ana, t) == "T1"
  expect ana.conflicts().is_empty() and ana.unsaved_files().is_empty()
  expect ana.replace(t, ana.create("tmp")) fails :outdated
}

test "a file that's discarded while the card is away can't be read until it's back" {
  var (ana, _) = two_machines()
  a = save(edit ana, "a", "good")
  ana.append(a, "x")
  Card.fail_after(0)
  ana.discard("a")
  expect ana.size_of(a) == 4
  expect ana.read_all(a) fails :card_failed
  expect ana.append(a, "y") fails :card_failed

  Card.stop_failing()
  expect text_of(edit ana, a) == "good"
}

test "a conflict's copy that's waiting for its first sync is removed" {
  var (ana, ben) = two_machines()
  log = save(edit ana, "log.txt", "4 herons")
  ana.append(log, ", 1 kingfisher")
  _ = ben.wake()
  ben.append(ben.open("log.txt"), ", 2 otters")
  ben.sync()

  // Any call may find the conflict, but it has to have been reported.
  if each(true, false) {
    expect ana.remove("log.txt") fails :changed
    expect ana.discard("log (conflict 1).txt") fails :changed
  }

  _ = ana.wake()
  ana.discard("log (conflict 1).txt")
  expect ana.read_all(log) fails :gone
  expect ana.conflicts().is_empty() and ana.unsaved_files().is_empty()
  expect names_in(ana) == ["log.txt"]
  expect text_of(edit ana, ana.open("log.txt")) == "4 herons, 2 otters"
}

test "so is a rescued file" {
  var (ana, ben) = two_machines()
  t = save(edit ana, "t", "T")
  ana.append(t, "x")
  _ = ben.wake()
  ben.remove("t")

  expect ana.wake().notices == [:rescued("t", "t")]
  ana.discard("t")
  expect ana.read_all(t) fails :gone
  ana.sync()
  expect names_in(ana).is_empty() and files_on_card().is_empty()
}

test "a write to a file that's too large to hold stays, but cutting it short enough doesn't" {
  cardfs.format(4)
  var ana = cardfs.mount(Options { max_held_bytes: 2 * block_size })
  big = save(edit ana, "big", blocks_of('b', 4))
  ana.append(big, "tail")
  ana.discard("big")
  expect ana.size_of(big) == 16_388

  ana.resize(big, 1)
  ana.discard("big")
  expect text_of(edit ana, big) == blocks_of('b', 4) + "tail"
}

test "a write after a discard starts from the saved contents" {
  var (ana, _) = two_machines()
  t = save(edit ana, "t", "one two")
  ana.write(t, 0, "ONE TWO THREE")
  ana.discard("t")
  ana.write(t, 8, "!")
  ana.sync()
  expect files_on_card() == [("t", "one two\u{0}!")]
}

test "discarding a file that no longer fits lets a sync succeed" with Card = SimulatedCard(66) {
  var (ana, ben) = two_machines(1)
  ana.append(ana.create("large"), blocks_of('l', 20))
  save(edit ben, "theirs", blocks_of('t', 50))
  expect ana.sync() fails :full
  expect ana.discard("large") fails :changed

  _ = ana.wake()
  ana.discard("large")
  ana.sync()
  expect ana.wake().blocks_homeless == 0 and ana.free_bytes() == 10 * block_size
}
