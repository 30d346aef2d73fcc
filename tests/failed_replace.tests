// The card fails in the middle of a replace, which may or may not have reached it.
import ../card { Card }
import ../cardfs { Handle, Volume }
import ../simulated { SimulatedCard }
import ./helpers/failing { fails_once_saved }
import ./helpers/machines { files_on_card, save, text_of, two_machines }

with Card = SimulatedCard(1026)

// Returns a machine, and its handles to t and s, which have "Tx" and "Sy" with the last letter
// unsaved.
fn machine_with_edits() -> (Volume, Handle, Handle) {
  var (ana, _) = two_machines()
  (t, s) = (save(edit ana, "t", "T"), save(edit ana, "s", "S"))
  ana.append(t, "x")
  ana.append(s, "y")
  (ana, t, s)
}

test "a card that's pulled has both files as they were or the result, and so has the machine" {
  var (ana, t, s) = machine_with_edits()
  _ = ana.create("other")
  calls = each(0..9)  // This replace makes nine calls.
  Card.fail_after(calls)
  expect ana.replace(t, s) fails :card_failed
  Card.lose_power(each(0..6))
  Card.stop_failing()

  files = files_on_card()
  notices = ana.wake().notices
  if files == [("t", "Sy")] {
    expect calls >= 5 and notices == [:updated("t"), :removed("s")]
    expect text_of(edit ana, t) == "Sy" and ana.unsaved_files() == ["other"]
    expect ana.read_all(s) fails :gone
  } else {
    expect calls < 7 and notices.is_empty() and files == [("s", "S"), ("t", "T")]
    expect text_of(edit ana, t) == "Tx" and text_of(edit ana, s) == "Sy"
    expect ana.unsaved_files() == ["other", "s", "t"]
    ana.replace(t, s)
  }

  ana.sync()
  expect files_on_card() == [("other", ""), ("t", "Sy")]
  expect ana.free_bytes() == cardfs.mount().free_bytes()
}

test "one that reached the card is found done, and outdates no handle, even for new files" {
  var (ana, _) = two_machines()
  t = if each(true, false) { save(edit ana, "t", "T") } else { ana.create("t") }
  s = ana.create("s")
  ana.append(s, "S")
  with Card = fails_once_saved() { expect ana.replace(t, s) fails :card_failed }
  later = ana.open("t")

  if each(true, false) { ana.sync() }
  expect ana.replace(t, s) fails :changed
  expect ana.wake().notices.map(notice => "{notice}").sorted()
    == ["s was removed", "t has new contents"]
  expect ana.unsaved_files().is_empty() and files_on_card() == [("t", "S")]
  ana.replace(each(t, later), ana.create("s"))
}

test "a write that finds the replace done isn't made at an offset in the old contents" {
  var (ana, _) = two_machines()
  save(edit ana, "t", "T")
  ana = cardfs.mount()
  (t, s) = (ana.open("t"), ana.create("s"))
  ana.append(s, "longer")
  with Card = fails_once_saved() { expect ana.replace(t, s) fails :card_failed }
  expect ana.append(t, "!") fails :changed
}

test "a file that I've written to since is kept, beside the result" {
  var (ana, t, s) = machine_with_edits()
  with Card = fails_once_saved() { expect ana.replace(t, s) fails :card_failed }

  (edits_target, edits_source) = each((true, false), (false, true), (true, true))
  var wanted: List<(Text, Text)> = [("t", "Sy")]
  if edits_target {
    ana.append(t, "!")
    wanted.push(("t (conflict 1)", "Tx!"))
  }

  if edits_source {
    ana.resize(s, 1)
    wanted.push(("s", "S"))
  }

  ana.sync()
  expect files_on_card() == wanted.sorted()
  _ = ana.wake()
  ana.replace(t, ana.create("tmp"))
}

test "it's still found done if another machine has moved the target, or used the source's name" {
  var (ana, t, s) = machine_with_edits()
  with Card = fails_once_saved() { expect ana.replace(t, s) fails :card_failed }
  var ben = cardfs.mount()
  ben.rename("t", "u")
  save(edit ben, "s", "theirs")

  expect ana.wake().notices == [:moved("t", "u"), :updated("u"), :removed("s")]
  expect ana.unsaved_files().is_empty() and text_of(edit ana, t) == "Sy"
}

test "nothing is lost if another machine has edited the target since" {
  var (ana, t, s) = machine_with_edits()
  with Card = fails_once_saved() { expect ana.replace(t, s) fails :card_failed }
  var ben = cardfs.mount()
  ben.write(ben.open("t"), 0, "12")
  ben.sync()

  ana.sync()
  expect files_on_card() == [("s", "Sy"), ("t", "12"), ("t (conflict 1)", "Tx")]
}

test "nor if another machine has saved the source again" {
  var (ana, ben) = two_machines()
  _ = ben.create("s")
  with Card = fails_once_saved() { expect ben.sync() fails :card_failed }
  _ = ana.wake()
  ana.sync()  // This writes the other header, or else the replace would fail there.
  (t, s) = (ana.create("t"), ana.open("s"))
  ana.append(s, "y")
  with Card = fails_once_saved() { expect ana.replace(t, s) fails :card_failed }
  ben.sync()  // He never learned that s was saved, so it's still a new file to him.

  expect ana.wake().notices == [:updated("t"), :kept_both("s", "s (conflict 1)")]
  ana.sync()
  expect files_on_card() == [("s", ""), ("s (conflict 1)", "y"), ("t", "y")]
}

test "one that didn't reach the card isn't mistaken for a later one that did" {
  var (ana, t, s) = machine_with_edits()
  Card.fail_after(3)
  expect ana.replace(t, s) fails :card_failed
  Card.stop_failing()

  second = ana.create("second")
  ana.append(second, "2")
  with Card = fails_once_saved() { expect ana.replace(t, second) fails :card_failed }
  ana.sync()
  expect files_on_card() == [("s", "Sy"), ("t", "2")]
}

test "nor for another machine's replace of the same two files" {
  var (ana, t, s) = machine_with_edits()
  Card.fail_after(3)
  expect ana.replace(t, s) fails :card_failed
  Card.stop_failing()
  var ben = cardfs.mount()
  ben.replace(ben.open("t"), ben.open("s"))

  ana.sync()
  expect files_on_card() == [("s", "Sy"), ("t", "S"), ("t (conflict 1)", "Tx")]
}
