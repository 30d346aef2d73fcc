// Which files `conflicts` pairs.
import ../card { Card }
import ../cardfs { Volume }
import ../simulated { SimulatedCard, Traffic }
import ./helpers/machines { save, two_machines }

with Card = SimulatedCard(1026)

fn machine_with_files(paths: [Text]) -> Volume {
  var (ana, _) = two_machines()
  for at in paths { _ = ana.create(at) }
  ana
}

test "a pair is two files in one folder, whose names a conflict could give" {
  var (ana, _) = two_machines()
  for folder in ["d", "d/b", "d/a (conflict 3).txt"] { ana.make_folder(folder) }
  for name in [
    "a.txt",
    "a (conflict 2).txt",
    "a (conflict 10).txt",
    "a (conflict 0).txt",
    "a (conflict 01).txt",
    "a.txt (conflict 1)",
    "b (conflict 1)",
    "c (conflict 1)",
  ] {
    _ = ana.create("d/{name}")
  }

  save(edit ana, "c", "")
  fresh = cardfs.mount()
  Card.take_traffic()
  expect fresh.conflicts()
    == [("d/a.txt", "d/a (conflict 10).txt"), ("d/a.txt", "d/a (conflict 2).txt")]
  expect Card.take_traffic() == Traffic {}
}

test "any machine sees a pair, until either file is renamed or removed" {
  var (ana, ben) = two_machines()
  ana.append(ana.create("log.txt"), "mine")
  save(edit ben, "log.txt", "theirs")
  _ = ana.wake()
  pair: (Text, Text) = ("log.txt", "log (conflict 1).txt")
  expect ana.conflicts() == [pair]

  ana.sync()
  _ = ben.wake()
  expect ben.conflicts() == [pair]
  at = each(pair.0, pair.1)
  if each(true, false) { ben.rename(at, "other") } else { ben.remove(at) }
  expect ben.conflicts().is_empty()
}

test "a shortened name pairs with each file that it fits, but not with itself" {
  stem = "x".repeat(242)
  short = "{stem} (conflict 1)"
  ana = machine_with_files(["{stem}b", short, "{stem}a", stem[1..]])
  expect ana.conflicts() == [("{stem}a", short), ("{stem}b", short)]
}

test "a copy may have a copy, and pairs are in order of the copy's whole path" {
  var ana =
    machine_with_files(["a", "a (conflict 1)", "a (conflict 1) (conflict 1)", "a (conflict 2)"])
  ana.make_folder("a (conflict 1) b")
  for name in ["c", "c (conflict 1)"] { _ = ana.create("a (conflict 1) b/{name}") }
  expect ana.conflicts() == [
    ("a", "a (conflict 1)"),
    ("a (conflict 1)", "a (conflict 1) (conflict 1)"),
    ("a (conflict 1) b/c", "a (conflict 1) b/c (conflict 1)"),
    ("a", "a (conflict 2)"),
  ]
}

test "a number that no conflict could give makes no pair" {
  number = each("", "+1", "-1", "1 ", "1_0", "one", "9".repeat(19), "9".repeat(242))
  expect machine_with_files(["a", "a (conflict {number})"]).conflicts().is_empty()
}

test "pairs whose paths come to more than the limit are refused" {
  names = List.filled_by(10, i => "x".repeat(241) + " (conflict {10 + i})")
  ana = machine_with_files(names)
  expect ana.conflicts(limit: 90 * 510).size == 90
  expect ana.conflicts(limit: 90 * 510 - 1) fails :too_large
}
