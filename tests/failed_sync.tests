// The card fails in the middle of a sync, which may or may not have reached it.
import ../card { Card, block_size }
import ../cardfs
import ../simulated { SimulatedCard }
import ./helpers/failing { fails_once_saved }
import ./helpers/machines { blocks_of, files_on_card, save, two_machines }

// As one region it has 60 data blocks, and as four, 14 in each.
with Card = SimulatedCard(66)

test "a sync that failed but reached the card isn't mistaken for another machine's work" {
  var (ana, _) = two_machines()
  log = if each(true, false) { save(edit ana, "log", "") } else { ana.create("log") }
  ana.append(log, "dry")
  Card.fail_after(each(0..9))  // This sync makes nine calls.
  expect ana.sync() fails :card_failed
  Card.stop_failing()

  more = each("", "!")
  ana.append(log, more)
  ana.sync()
  expect files_on_card() == [("log", "dry{more}")]

  ana.append(log, "?")
  ana.sync()
  expect ana.wake().notices.is_empty() and files_on_card() == [("log", "dry{more}?")]
  expect ana.free_bytes() == ana.capacity() - block_size
}

test "if a failed sync reached the card and was edited there, neither version is lost" {
  var (ana, ben) = two_machines()
  ana.append(ana.create("log"), "dry")
  with Card = fails_once_saved() { expect ana.sync() fails :card_failed }
  _ = ben.wake()
  ben.write(ben.open("log"), 0, "wet")
  ben.sync()

  ana.sync()
  expect files_on_card() == [("log", "wet"), ("log (conflict 1)", "dry")]
}

test "a file that's resized after a failed sync reached the card is saved again" {
  var (ana, _) = two_machines()
  log = ana.create("log")
  ana.append(log, "dry and windy")
  with Card = fails_once_saved() { expect ana.sync() fails :card_failed }
  expect files_on_card() == [("log", "dry and windy")]

  (size, contents) = each((3, "dry"), (14, "dry and windy\u{0}"))
  ana.resize(log, size)
  ana.sync()
  expect files_on_card() == [("log", contents)]
}

test "bytes that were cut off after a failed sync don't come back from that sync" {
  var (ana, _) = two_machines()
  log = save(edit ana, "log", "")
  ana.resize(log, 2 * block_size)
  ana.sync()
  ana.write(log, block_size, "secret")
  with Card = fails_once_saved() { expect ana.sync() fails :card_failed }

  for size in [block_size, 2 * block_size] { ana.resize(log, size) }
  ana.sync()
  expect files_on_card() == [("log", "\u{0}".repeat(2 * block_size))]
}

test "an earlier failed sync that turns up on a copy of the card is kept as a second version" {
  var card = SimulatedCard(66)
  var (ana, _) = with Card = edit card { two_machines() }
  log = with Card = edit card { save(edit ana, "log", "dry") }
  var twin = copy card

  with Card = edit twin {
    ana.append(log, "!")
    with Card = fails_once_saved() { expect ana.sync() fails :card_failed }
  }

  with Card = edit card {
    ana.append(log, "?")
    with Card = fails_once_saved() { expect ana.sync() fails :card_failed }
  }

  with Card = edit twin {
    ana.sync()
    expect files_on_card() == [("log", "dry!"), ("log (conflict 1)", "dry!?")]
  }
}

test "one more byte takes one more block, wherever the first sync was cut" {
  var (ana, _) = two_machines(1)
  t = save(edit ana, "t", blocks_of('t', 40))
  ana.append(t, "x")
  Card.fail_after(each(0..9))  // This sync makes nine calls.
  expect ana.sync() fails :card_failed
  Card.stop_failing()

  ana.append(t, "y")
  ana.sync()
  expect files_on_card() == [("t", blocks_of('t', 40) + "xy")]
  expect ana.free_bytes() == 77_824 and cardfs.mount().free_bytes() == 77_824
}

test "what the failed sync wrote doesn't need room twice" {
  var (ana, _) = two_machines(1)
  t = if each(true, false) { save(edit ana, "t", "") } else { ana.create("t") }
  ana.append(t, blocks_of('x', 59))
  Card.fail_after(each(0..9))
  expect ana.sync() fails :card_failed
  Card.stop_failing()

  ana.append(t, "y")
  ana.sync()
  expect files_on_card() == [("t", blocks_of('x', 59) + "y")] and ana.free_bytes() == 0
}

test "a gap that's filled after a failed sync reached the card leaves the later blocks in place" {
  var (ana, _) = two_machines(1)
  t = ana.create("t")
  ana.write(t, 8192, "z")
  ana.write(t, 0, "a")
  with Card = fails_once_saved() { expect ana.sync() fails :card_failed }

  ana.write(t, 4096, "m")
  ana.sync()
  gap = "\u{0}".repeat(4095)
  expect files_on_card() == [("t", "a{gap}m{gap}z")] and cardfs.mount().free_bytes() == 233_472
}

type Offset = Int where 0 <= it <= 8 * block_size
type Calls = Int where 0 <= it <= 11
type Change = write(Offset, Offset) | resize(Offset)

// Some changes, and then a sync that's cut after this many calls, if it makes more.
data Round { changes: List<Change>, calls: Calls, wakes_first: Bool }

test "whichever syncs fail, only the blocks that I've written since the last success need room" (
  rounds: List<Round>,
) {
  var (ana, _) = two_machines(1)
  var contents = blocks_of('-', 8), written = Set<Int>(), turn = 0
  t = save(edit ana, "t", contents)

  for Round { changes, calls, wakes_first } in rounds {
    for change in changes {
      turn += 1
      (at, text): (Int, Text) = match change {
        :write(from, size) => (from, "{turn % 10}".repeat(1 + size / 4))
        :resize(size) => (size, "")
      }

      // To grow, a file has to clear the rest of its last block.
      if at > contents.size { written.add(contents.size / block_size) }
      start = contents.first_bytes(at).pad_end(at, '\u{0}')
      if text.is_empty() {
        ana.resize(t, at)
        contents = start
      } else {
        ana.write(t, at, text)
        contents = start + text + contents[min(at + text.size, contents.size)..]
        for index in at / block_size..(at + text.size).ceil_div(block_size) { written.add(index) }
      }
    }

    if wakes_first {
      _ = ana.wake()
      expect cardfs.mount().free_bytes() - ana.free_bytes() <= written.size * block_size
    }

    Card.fail_after(calls)
    ana.sync() catch :card_failed {}
    Card.stop_failing()
    if ana.unsaved_files().is_empty() { written.clear() }
  }

  ana.sync()
  expect files_on_card() == [("t", contents)] and ana.free_bytes() == cardfs.mount().free_bytes()
}
