// When replacing would destroy another machine's edit, and when it wouldn't.
import ../card { Card }
import ../cardfs { Handle, Options, Volume }
import ../simulated { SimulatedCard }
import ./helpers/failing { fails_once_saved }
import ./helpers/machines { append_elsewhere, files_on_card, save, text_of, two_machines }

with Card = SimulatedCard(1026)

fn new_version(edit volume: Volume, contents: Str) -> Handle {
  file = volume.create("tmp")
  volume.append(file, contents)
  file
}

test "a safe save is refused after another machine's edit, until the file is opened again" {
  var (ana, _) = two_machines()
  first = save(edit ana, "a.csv", "one")
  tmp = new_version(edit ana, "one two")
  append_elsewhere("a.csv", " three")

  expect ana.replace(first, tmp) fails :changed
  _ = ana.wake()
  expect ana.replace(first, tmp) fails :outdated
  expect text_of(edit ana, first) == "one three" and text_of(edit ana, tmp) == "one two"

  second = ana.open("a.csv")
  expect ana.replace(first, tmp) fails :outdated
  ana.replace(second, tmp)
  expect text_of(edit ana, first) == "one two" and text_of(edit ana, second) == "one two"
  expect ana.replace(first, second) fails :same_file
}

test "once wake has reported an edit, an old handle may overwrite it, but is still outdated" {
  var (ana, _) = two_machines()
  log = save(edit ana, "log", "L")
  append_elsewhere("log", "1")

  _ = ana.wake()
  ana.resize(log, 0)
  ana.append(log, "Lx")
  ana.sync()
  expect files_on_card() == [("log", "Lx")]
  expect ana.replace(log, ana.create("tmp")) fails :outdated
}

test "a move outdates nothing" {
  var (ana, ben) = two_machines()
  first = save(edit ana, "a.csv", "one")
  tmp = new_version(edit ana, "one two")
  _ = ben.wake()
  ben.rename("a.csv", "b.csv")

  _ = ana.wake()
  ana.replace(first, tmp)
  expect files_on_card() == [("b.csv", "one two")]
}

test "an outdated source is refused too, and stays so whatever is done with it" {
  var (ana, _) = two_machines()
  (t, s) = (save(edit ana, "t", "T"), save(edit ana, "s", "S"))
  append_elsewhere("s", "1")
  _ = ana.wake()
  expect ana.replace(t, s) fails :outdated

  ana.append(s, "x")
  if each(true, false) { append_elsewhere("s", "2") }
  ana.sync()
  _ = ana.wake()
  expect ana.replace(t, s) fails :outdated
}

test "an edit outdates the handles that are open when any call finds it" {
  var (ana, _) = two_machines()
  save(edit ana, "t", "T")
  append_elsewhere("t", "1")
  early = ana.open("t")
  ana.make_folder("d")
  late = ana.open("t")

  _ = ana.wake()
  tmp = new_version(edit ana, "new")
  expect ana.replace(early, tmp) fails :outdated
  ana.replace(late, tmp)
}

test "another machine's replace outdates the target, even if the bytes are the same" {
  var (ana, ben) = two_machines()
  t = save(edit ana, "t", "T")
  _ = ben.wake()
  bens_tmp = new_version(edit ben, "T")
  ben.replace(ben.open("t"), bens_tmp)

  _ = ana.wake()
  tmp = new_version(edit ana, "new")
  expect ana.replace(t, tmp) fails :outdated
}

test "being outdated comes before a lack of room" with Card = SimulatedCard(66) {
  var (ana, _) = two_machines(1)
  t = save(edit ana, "t", "")
  tmp = new_version(edit ana, "new")
  append_elsewhere("t", "x".repeat(ana.capacity()))
  _ = ana.wake()
  expect ana.replace(t, tmp) fails :outdated
  expect ana.replace(ana.open("t"), tmp) fails :full
}

test "a sync of my own that failed but reached the card outdates nothing" {
  var (ana, _) = two_machines()
  t = save(edit ana, "t", "T")
  ana.append(t, "x")
  with Card = fails_once_saved() { expect ana.sync() fails :card_failed }
  expect files_on_card() == [("t", "Tx")]

  ana.append(t, each("", "y"))
  _ = ana.wake()
  tmp = new_version(edit ana, "new")
  ana.replace(t, tmp)
}

test "nor does such a write to a large file, unless another machine has edited it since" {
  cardfs.format(4)
  var ana = cardfs.mount(Options { max_held_bytes: 0 })
  t = save(edit ana, "t", "T")
  with Card = fails_once_saved() { expect ana.append(t, "x") fails :card_failed }
  expect files_on_card() == [("t", "Tx")]

  is_edited = each(true, false)
  if is_edited { append_elsewhere("t", "1") }
  expect ana.wake().notices == [:updated("t")]
  tmp = new_version(edit ana, "new")
  if is_edited { expect ana.replace(t, tmp) fails :outdated } else { ana.replace(t, tmp) }
}

test "a handle is outdated if its file was removed, and is back with an edit on a copy of the card" {
  var card = SimulatedCard(66)
  var (ana, _) = with Card = edit card { two_machines() }
  t = with Card = edit card { save(edit ana, "t", "T") }
  var twin = copy card
  with Card = edit card { ana.remove("t") }

  with Card = edit twin {
    append_elsewhere("t", "1")
    _ = ana.wake()
    tmp = new_version(edit ana, "new")
    expect ana.replace(t, tmp) fails :outdated
  }
}
