// Throwing away one file's unsaved writes.
import ../card { Card, block_size }
import ../cardfs { Error, Handle, Options, Volume }
import ../simulated { SimulatedCard }
import ./helpers/failing { fails_once_saved }
import ./helpers/machines { blocks_of, files_on_card, names_in, save, text_of, two_machines }
import ./helpers/spy { Spy }

with Card = SimulatedCard(1026)

test "a saved file goes back to its saved contents, and other files keep their writes" {
  var (ana, _) = two_machines()
  log = save(edit ana, "log.txt", "4 herons")
  ana.append(log, ", 1 kingfisher")
  ana.append(ana.create("notes"), "rain")

  ana.discard("log.txt")
  expect text_of(edit ana, log) == "4 herons" and ana.size_of(log) == 8
  expect ana.unsaved_files() == ["notes"]
  ana.sync()
  expect files_on_card() == [("log.txt", "4 herons"), ("notes", "rain")]
}

test "a new file is removed, and its handle doesn't follow its name" {
  var (ana, _) = two_machines()
  tmp = ana.create("tmp")
  ana.append(tmp, "x")

  ana.discard("tmp")
  expect ana.read_all(tmp) fails :gone
  expect names_in(ana).is_empty()
  _ = ana.create("tmp")
  expect ana.read_all(tmp) fails :gone
}

test "a closed file's room is free again" with Card = SimulatedCard(66) {
  var (ana, _) = two_machines(1)
  a = save(edit ana, "a", blocks_of('a', 10))
  ana.write(a, 0, blocks_of('b', 2))
  ana.append(a, blocks_of('c', 1))
  expect ana.free_bytes() == 192_512

  ana.close(a)
  ana.discard("a")
  expect ana.free_bytes() == 204_800
  Card.fail_after(0)  // So the sync fails, unless it makes no call.
  ana.sync()
}

test "a rename stays, and a path that leads to no file fails as it does for open" {
  var (ana, _) = two_machines()
  ana.make_folder("d")
  a = save(edit ana, "a", "one two")
  ana.resize(a, 3)
  ana.rename("a", "b")

  for _ in 0..2 {
    ana.discard("b")
    expect text_of(edit ana, a) == "one two" and ana.path_of(a) == "b"
    expect names_in(ana) == ["b", "d"] and ana.unsaved_files().is_empty()
  }

  expect ana.discard("a") fails :not_found
  expect ana.discard(each("d", "", "/")) fails :not_a_file
  expect ana.discard("b/c") fails :not_a_folder
  expect ana.discard("d/../b") fails :bad_path
}

test "it works while the card is away, and the other machine's edit is then no conflict" {
  var (ana, ben) = two_machines()
  t = save(edit ana, "t", "T")
  ana.append(t, "x")
  Card.fail_after(0)
  ana.discard("t")
  Card.stop_failing()

  _ = ben.wake()
  ben.append(ben.open("t"), "1")
  ben.sync()
  expect ana.wake().notices.map(notice => "{notice}") == ["t has new contents"]
  expect text_of(edit ana, t) == "T1"
  expect ana.conflicts().is_empty() and ana.unsaved_files().is_empty()
  expect ana.replace(t, ana.create("tmp")) fails :outdated
}

test "a file that's discarded while the card is away can't be read until it's back" {
  var (ana, _) = two_machines()
  a = save(edit ana, "a", "good")
  ana.append(a, "x")
  Card.fail_after(0)
  ana.discard("a")
  expect ana.size_of(a) == 4
  expect ana.read_all(a) fails :card_failed
  expect ana.append(a, "y") fails :card_failed

  Card.stop_failing()
  expect text_of(edit ana, a) == "good"
}

test "a conflict's copy that's waiting for its first sync is removed" {
  var (ana, ben) = two_machines()
  log = save(edit ana, "log.txt", "4 herons")
  ana.append(log, ", 1 kingfisher")
  _ = ben.wake()
  ben.append(ben.open("log.txt"), ", 2 otters")
  ben.sync()

  // Any call may find the conflict, but it has to have been reported.
  if each(true, false) {
    expect ana.remove("log.txt") fails :changed
    expect ana.discard("log (conflict 1).txt") fails :changed
  }

  _ = ana.wake()
  ana.discard("log (conflict 1).txt")
  expect ana.read_all(log) fails :gone
  expect ana.conflicts().is_empty() and ana.unsaved_files().is_empty()
  expect names_in(ana) == ["log.txt"]
  expect text_of(edit ana, ana.open("log.txt")) == "4 herons, 2 otters"
}

test "so is a rescued file" {
  var (ana, ben) = two_machines()
  t = save(edit ana, "t", "T")
  ana.append(t, "x")
  _ = ben.wake()
  ben.remove("t")

  expect ana.wake().notices == [:rescued("t", "t")]
  ana.discard("t")
  expect ana.read_all(t) fails :gone
  ana.sync()
  expect names_in(ana).is_empty() and files_on_card().is_empty()
}

test "a write to a file that's too large to hold stays, but cutting it short enough doesn't" {
  cardfs.format(4)
  var ana = cardfs.mount(Options { max_held_bytes: 2 * block_size })
  big = save(edit ana, "big", blocks_of('b', 4))
  ana.append(big, "tail")
  ana.discard("big")
  expect ana.size_of(big) == 16_388

  ana.resize(big, 1)
  ana.discard("big")
  expect text_of(edit ana, big) == blocks_of('b', 4) + "tail"
}

test "a write after a discard starts from the saved contents" {
  var (ana, _) = two_machines()
  t = save(edit ana, "t", "one two")
  ana.write(t, 0, "ONE TWO THREE")
  ana.discard("t")
  ana.write(t, 8, "!")
  ana.sync()
  expect files_on_card() == [("t", "one two\u{0}!")]
}

test "discarding a file that no longer fits lets a sync succeed" with Card = SimulatedCard(66) {
  var (ana, ben) = two_machines(1)
  ana.append(ana.create("large"), blocks_of('l', 20))
  save(edit ben, "theirs", blocks_of('t', 50))
  expect ana.sync() fails :full
  expect ana.discard("large") fails :changed

  _ = ana.wake()
  ana.discard("large")
  ana.sync()
  expect ana.wake().blocks_homeless == 0 and ana.free_bytes() == 10 * block_size
}

// I forgot to wake, and discard by a path that I remember from before the loan.

// Returns a machine with unsaved writes to a and b, which another has renamed to old and a.
fn machine_that_missed_renames() -> Volume {
  var (ana, ben) = two_machines()
  (a, b) = (save(edit ana, "a", "A"), save(edit ana, "b", "B"))
  ana.append(a, " mess")
  ana.append(b, " keep")
  _ = ben.wake()
  ben.rename("a", "old")
  ben.rename("b", "a")
  ana
}

test "once a call has found the renames, any discard is refused until wake reports them" {
  var ana = machine_that_missed_renames()
  ana.make_folder("d")

  var spy = Spy { card: SimulatedCard(0) }
  with Card = edit spy {
    expect ana.discard(each("a", "nothing", "d", "..")) fails :changed
  }

  expect spy.calls.is_empty() and ana.unsaved_files() == ["a", "old"]

  _ = ana.wake()
  ana.discard("old")
  ana.sync()
  expect files_on_card() == [("a", "B keep"), ("old", "A")]
}

test "until a call has found them, the path means what I remember" {
  var ana = machine_that_missed_renames()
  Card.fail_after(0)
  ana.discard("a")
  Card.stop_failing()

  _ = ana.wake()
  ana.sync()
  expect files_on_card() == [("a", "B keep"), ("old", "A")]
}

test "a discard doesn't succeed and leave my writes in a conflict's copy" {
  var (ana, ben) = two_machines()
  ana.append(save(edit ana, "a", "A"), " mess")
  _ = ben.wake()
  ben.append(ben.open("a"), "1")
  ben.sync()

  ana.make_folder("d")
  expect ana.discard("a") fails :changed
  _ = ana.wake()
  ana.discard("a (conflict 1)")
  ana.sync()
  expect files_on_card() == [("a", "A1")]
}

type Name = a | b | c | d

// Ben's changes, and the calls of Ana's that may find them but leave her paths alone.
type Event =
  | rename(Name, Name)
  | append(Name)
  | remove(Name)
  | create(Name)
  | make_folder
  | read_unloaded
  | refused_replace

fn Event.happen(self, edit ana: Volume, edit ben: Volume) fails Error {
  _ = ben.wake()
  match self {
    :rename(from, to) => ben.rename(from.name, to.name)
    :append(file) => ben.append(ben.open(file.name), "1")
    :remove(file) => ben.remove(file.name)
    :create(file) => _ = ben.create(file.name)
    :make_folder => ana.make_folder("folder")
    :read_unloaded => _ = ana.read_all(ana.open("unloaded"))
    :refused_replace => ana.replace(ana.open("unloaded"), ana.open("unloaded"))
  }

  ben.sync()
}

test "whatever I missed, a discard drops the writes of the file that I knew, or of none" (
  events: List<Event>,
  discarded: Name,
) {
  var (_, ben) = two_machines()
  for name in ["a", "b", "c", "unloaded"] { save(edit ben, name, "saved") }
  var ana = cardfs.mount()
  files = Name.all.map(file => if file == :d { ana.create("d") } else { ana.open(file.name) })
  for file in files { ana.append(file, " unsaved") }

  // Many of them are refused, such as a rename to a name that's taken.
  for event in events {
    event.happen(edit ana, edit ben) catch _ {}
  }

  var dropped: List<Name> = [discarded]
  ana.discard(discarded.name) catch :changed { dropped.clear() }
  _ = ana.wake()
  ana.sync()
  expect Name.all.filter(name => {
    contents = ana.read_all(files[Int(name)]) catch :gone { return true }
    not contents.ends_with(" unsaved")
  }) == dropped
}

// A sync or a replace has failed, and may have reached the card.

// Returns a machine and its handle to t, which it takes to be empty, though the card has "x".
fn machine_that_discarded() -> (Volume, Handle) {
  var (ana, _) = two_machines()
  t = save(edit ana, "t", "")
  ana.append(t, "x")
  with Card = fails_once_saved() { expect ana.sync() fails :card_failed }
  ana.discard("t")
  expect ana.size_of(t) == 0 and files_on_card() == [("t", "x")]
  (ana, t)
}

test "what a failed sync left on the card is all that stays, and it outdates no handle" {
  var (ana, _) = two_machines()
  t = save(edit ana, "t", "T")
  ana.append(t, "x")
  Card.fail_after(each(0..9))  // This sync makes nine calls.
  expect ana.sync() fails :card_failed
  Card.lose_power(each(0..6))
  Card.stop_failing()
  files = files_on_card()

  ana.append(t, each("", "y"))
  ana.discard("t")
  ana.sync()
  expect ana.wake().notices == if files == [("t", "Tx")] { [:updated("t")] } else { [] }
  ana.sync()
  expect files_on_card() == files and text_of(edit ana, t) == files[0].1
  expect ana.free_bytes() == cardfs.mount().free_bytes()
  ana.replace(t, ana.create("tmp"))
}

test "once a call has found my failed sync, a discard waits for wake, and goes back to that sync" {
  var (ana, _) = two_machines()
  t = save(edit ana, "t", "T")
  ana.append(t, "x")
  with Card = fails_once_saved() { expect ana.sync() fails :card_failed }
  ana.append(t, "y")
  ana.make_folder("d")

  var bytes = [u8(0); 3]
  expect ana.read(t, 0, edit bytes) == 3 and bytes.utf8() == "Txy"
  expect ana.discard("t") fails :changed
  expect ana.wake().notices.is_empty()
  ana.discard("t")
  expect text_of(edit ana, t) == "Tx" and ana.unsaved_files().is_empty()
}

test "what I write after the discard replaces that, with no conflict" {
  var (ana, t) = machine_that_discarded()
  match each(0..3) {
    0 => {}
    1 => {
      ana.append(ana.create("filler"), "f".repeat(ana.capacity()))
      expect ana.append(t, "z") fails :full
      ana.discard("filler")
    }
    else => {
      ana.append(t, "z")
      ana.discard("t")
    }
  }

  ana.append(t, "y")
  ana.sync()
  expect ana.wake().notices.is_empty() and files_on_card() == [("t", "y")]
}

test "but not if another machine has edited it since" {
  var (ana, t) = machine_that_discarded()
  var ben = cardfs.mount()
  ben.append(ben.open("t"), "1")
  ben.sync()

  ana.append(t, "y")
  ana.sync()
  expect files_on_card() == [("t", "x1"), ("t (conflict 1)", "y")]
}

test "a new file that reached the card comes back, and keeps its name" {
  var (ana, _) = two_machines()
  first = ana.create("t")
  ana.append(first, "x")
  with Card = fails_once_saved() { expect ana.sync() fails :card_failed }
  ana.discard("t")
  expect ana.size_of(first) fails :gone
  second = ana.create("t")

  expect ana.wake().notices == [:kept_both("t", "t (conflict 1)")]
  expect text_of(edit ana, first) == "x" and text_of(edit ana, second) == ""
  ana.replace(first, second)
}

test "a failed replace is still all or nothing, whichever file is discarded" {
  var (ana, _) = two_machines()
  (t, s) = (save(edit ana, "t", "T"), save(edit ana, "s", "S"))
  ana.append(t, "x")
  ana.append(s, "y")
  is_saved = each(true, false)
  if is_saved {
    with Card = fails_once_saved() { expect ana.replace(t, s) fails :card_failed }
  } else {
    Card.fail_after(3)
    expect ana.replace(t, s) fails :card_failed
    Card.stop_failing()
  }

  discarded = each("t", "s")
  ana.discard(discarded)
  ana.sync()
  expect files_on_card()
    == if is_saved {
      [("t", "Sy")]
    } else if discarded == "t" {
      [("s", "Sy"), ("t", "T")]
    } else {
      [("s", "S"), ("t", "Tx")]
    }

  _ = ana.wake()
  expect names_in(ana).has("s") != is_saved
  ana.replace(t, ana.create("tmp"))
}
