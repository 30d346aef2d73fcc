// Discarding a file after a sync or a replace that failed, and may have reached the card.
import ../card { Card }
import ../cardfs { Handle, Volume }
import ../simulated { SimulatedCard }
import ./helpers/failing { fails_once_saved }
import ./helpers/machines { files_on_card, names_in, save, text_of, two_machines }

with Card = SimulatedCard(1026)

// Returns a machine and its handle to t, which it takes to be empty, though the card has "x".
fn machine_that_discarded() -> (Volume, Handle) {
  var (ana, _) = two_machines()
  t = save(edit ana, "t", "")
  ana.append(t, "x")
  with Card = fails_once_saved() { expect ana.sync() fails :card_failed }
  ana.discard("t")
  expect ana.size_of(t) == 0 and files_on_card() == [("t", "x")]
  (ana, t)
}

test "what a failed sync left on the card is all that stays, and it outdates no handle" {
  var (ana, _) = two_machines()
  t = save(edit ana, "t", "T")
  ana.append(t, "x")
  Card.fail_after(each(0..9))  // This sync makes nine calls.
  expect ana.sync() fails :card_failed
  Card.lose_power(each(0..6))
  Card.stop_failing()
  files = files_on_card()

  ana.append(t, each("", "y"))
  ana.discard("t")
  ana.sync()
  expect ana.wake().notices == if files == [("t", "Tx")] { [:updated("t")] } else { [] }
  ana.sync()
  expect files_on_card() == files and text_of(edit ana, t) == files[0].1
  expect ana.free_bytes() == cardfs.mount().free_bytes()
  ana.replace(t, ana.create("tmp"))
}

test "once a call has found my failed sync, a discard waits for wake, and goes back to that sync" {
  var (ana, _) = two_machines()
  t = save(edit ana, "t", "T")
  ana.append(t, "x")
  with Card = fails_once_saved() { expect ana.sync() fails :card_failed }
  ana.append(t, "y")
  ana.make_folder("d")

  var bytes = [u8(0); 3]
  expect ana.read(t, 0, edit bytes) == 3 and bytes.utf8() == "Txy"
  expect ana.discard("t") fails :changed
  expect ana.wake().notices.is_empty()
  ana.discard("t")
  expect text_of(edit ana, t) == "Tx" and ana.unsaved_files().is_empty()
}

test "what I write after the discard replaces that, with no conflict" {
  var (ana, t) = machine_that_discarded()
  match each(0..3) {
    0 => {}
    1 => {
      ana.append(ana.create("filler"), "f".repeat(ana.capacity()))
      expect ana.append(t, "z") fails :full
      ana.discard("filler")
    }
    else => {
      ana.append(t, "z")
      ana.discard("t")
    }
  }

  ana.append(t, "y")
  ana.sync()
  expect ana.wake().notices.is_empty() and files_on_card() == [("t", "y")]
}

test "but not if another machine has edited it since" {
  var (ana, t) = machine_that_discarded()
  var ben = cardfs.mount()
  ben.append(ben.open("t"), "1")
  ben.sync()

  ana.append(t, "y")
  ana.sync()
  expect files_on_card() == [("t", "x1"), ("t (conflict 1)", "y")]
}

test "a new file that reached the card comes back, and keeps its name" {
  var (ana, _) = two_machines()
  first = ana.create("t")
  ana.append(first, "x")
  with Card = fails_once_saved() { expect ana.sync() fails :card_failed }
  ana.discard("t")
  expect ana.size_of(first) fails :gone
  second = ana.create("t")

  expect ana.wake().notices == [:kept_both("t", "t (conflict 1)")]
  expect text_of(edit ana, first) == "x" and text_of(edit ana, second) == ""
  ana.replace(first, second)
}

test "a failed replace is still all or nothing, whichever file is discarded" {
  var (ana, _) = two_machines()
  (t, s) = (save(edit ana, "t", "T"), save(edit ana, "s", "S"))
  ana.append(t, "x")
  ana.append(s, "y")
  is_saved = each(true, false)
  if is_saved {
    with Card = fails_once_saved() { expect ana.replace(t, s) fails :card_failed }
  } else {
    Card.fail_after(3)
    expect ana.replace(t, s) fails :card_failed
    Card.stop_failing()
  }

  discarded = each("t", "s")
  ana.discard(discarded)
  ana.sync()
  expect files_on_card()
    == if is_saved {
      [("t", "Sy")]
    } else if discarded == "t" {
      [("s", "Sy"), ("t", "T")]
    } else {
      [("s", "S"), ("t", "Tx")]
    }

  _ = ana.wake()
  expect names_in(ana).has("s") != is_saved
  ana.replace(t, ana.create("tmp"))
}
