// Discarding by a path that I remember from before a loan, when I forgot to wake.
import ../card { Card }
import ../cardfs { Error, Volume }
import ../simulated { SimulatedCard }
import ./helpers/machines { files_on_card, save, two_machines }
import ./helpers/spy { Spy }

with Card = SimulatedCard(1026)

// Returns a machine with unsaved writes to a and b, which another has renamed to old and a.
fn machine_that_missed_renames() -> Volume {
  var (ana, ben) = two_machines()
  (a, b) = (save(edit ana, "a", "A"), save(edit ana, "b", "B"))
  ana.append(a, " mess")
  ana.append(b, " keep")
  _ = ben.wake()
  ben.rename("a", "old")
  ben.rename("b", "a")
  ana
}

test "once a call has found the renames, any discard is refused until wake reports them" {
  var ana = machine_that_missed_renames()
  ana.make_folder("d")

  var spy = Spy { card: SimulatedCard(0) }
  with Card = edit spy {
    expect ana.discard(each("a", "nothing", "d", "..")) fails :changed
  }

  expect spy.calls.is_empty() and ana.unsaved_files() == ["a", "old"]

  _ = ana.wake()
  ana.discard("old")
  ana.sync()
  expect files_on_card() == [("a", "B keep"), ("old", "A")]
}

test "until a call has found them, the path means what I remember" {
  var ana = machine_that_missed_renames()
  Card.fail_after(0)
  ana.discard("a")
  Card.stop_failing()

  _ = ana.wake()
  ana.sync()
  expect files_on_card() == [("a", "B keep"), ("old", "A")]
}

test "a discard doesn't succeed and leave my writes in a conflict's copy" {
  var (ana, ben) = two_machines()
  ana.append(save(edit ana, "a", "A"), " mess")
  _ = ben.wake()
  ben.append(ben.open("a"), "1")
  ben.sync()

  ana.make_folder("d")
  expect ana.discard("a") fails :changed
  _ = ana.wake()
  ana.discard("a (conflict 1)")
  ana.sync()
  expect files_on_card() == [("a", "A1")]
}

type Name = a | b | c | d

// Ben's changes, and the calls of Ana's that may find them but leave her paths alone.
type Event =
  | rename(Name, Name)
  | append(Name)
  | remove(Name)
  | create(Name)
  | make_folder
  | read_unloaded
  | refused_replace

fn Event.happen(self, edit ana: Volume, edit ben: Volume) fails Error {
  _ = ben.wake()
  match self {
    :rename(from, to) => ben.rename(from.name, to.name)
    :append(file) => ben.append(ben.open(file.name), "1")
    :remove(file) => ben.remove(file.name)
    :create(file) => _ = ben.create(file.name)
    :make_folder => ana.make_folder("folder")
    :read_unloaded => _ = ana.read_all(ana.open("unloaded"))
    :refused_replace => ana.replace(ana.open("unloaded"), ana.open("unloaded"))
  }

  ben.sync()
}

test "whatever I missed, a discard drops the writes of the file that I knew, or of none" (
  events: List<Event>,
  discarded: Name,
) {
  var (_, ben) = two_machines()
  for name in ["a", "b", "c", "unloaded"] { save(edit ben, name, "saved") }
  var ana = cardfs.mount()
  files = Name.all.map(file => if file == :d { ana.create("d") } else { ana.open(file.name) })
  for file in files { ana.append(file, " unsaved") }

  // Many of them are refused, such as a rename to a name that's taken.
  for event in events {
    event.happen(edit ana, edit ben) catch _ {}
  }

  var dropped: List<Name> = [discarded]
  ana.discard(discarded.name) catch :changed { dropped.clear() }
  _ = ana.wake()
  ana.sync()
  expect Name.all.filter(name => {
    contents = ana.read_all(files[Int(name)]) catch :gone { return true }
    not contents.ends_with(" unsaved")
  }) == dropped
}
