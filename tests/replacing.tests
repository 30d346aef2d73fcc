// Giving one file the contents of another.
import ../card { Card, block_size }
import ../cardfs { Handle, Options, Volume }
import ../simulated { SimulatedCard }
import ./helpers/machines { blocks_of, files_on_card, names_in, save, text_of, two_machines }

with Card = SimulatedCard(1026)

type State = new | saved | edited

// Returns a file that has these contents, which may be unsaved in whole or in part.
fn file_in(state: State, edit volume: Volume, at: Str, contents: Str) -> Handle {
  var other = cardfs.mount()
  if state != :new {
    save(
      edit other,
      at,
      contents.first_bytes(if state == :saved { contents.size } else { contents.size / 2 }),
    )
  }

  _ = volume.wake()
  file = if state == :new { volume.create(at) } else { volume.open(at) }
  volume.append(file, contents[volume.size_of(file)..])
  file
}

test "the target gets the source's contents, whether either is new, saved or edited" {
  var (ana, _) = two_machines()
  ana.make_folder("d")
  contents = each("", blocks_of('a', 2) + blocks_of('b', 2) + "end")
  target = file_in(each(State.all), edit ana, "t", each("", blocks_of('t', 6)))
  source = file_in(each(State.all), edit ana, "d/s", contents)
  second = ana.open("t")
  other = file_in(:edited, edit ana, "other", "ab")

  ana.replace(target, source)
  expect files_on_card() == [("other", "a"), ("t", contents)]
  expect text_of(edit ana, target) == contents and text_of(edit ana, second) == contents
  expect ana.path_of(target) == "t" and names_in(ana, "d").is_empty()
  expect ana.read_all(source) fails :gone
  expect ana.unsaved_files() == ["other"] and text_of(edit ana, other) == "ab"
  expect ana.free_bytes() == ana.capacity() - contents.size.round_up(block_size) - 2 * block_size
}

test "a conflict is settled by replacing the original with the copy" {
  var (ana, ben) = two_machines()
  anas_log = save(edit ana, "log.txt", "4 herons")
  ana.append(anas_log, ", 1 kingfisher")
  _ = ben.wake()
  bens_log = ben.open("log.txt")
  ben.append(bens_log, ", 2 otters")
  ben.sync()

  _ = ana.wake()
  expect ana.conflicts() == [("log.txt", "log (conflict 1).txt")]
  ana.append(anas_log, ", 2 otters")
  ana.replace(ana.open("log.txt"), anas_log)
  expect files_on_card() == [("log.txt", "4 herons, 1 kingfisher, 2 otters")]
  expect ana.conflicts().is_empty() and ana.unsaved_files().is_empty()
  expect ana.read_all(anas_log) fails :gone
  expect ben.wake().notices.map(notice => "{notice}") == ["log.txt has new contents"]
  expect text_of(edit ben, bens_log) == "4 herons, 1 kingfisher, 2 otters"
}

test "another machine sees an edit of the target and a removal of the source" {
  var (ana, ben) = two_machines()
  (t, s) = (save(edit ana, "t", "T"), save(edit ana, "s", "S"))
  _ = ben.wake()
  ben.append(ben.open("t"), "1")
  ben.append(ben.open("s"), "2")

  ana.replace(t, s)
  expect ben.wake().notices.map(notice => "{notice}") == [
    "t is the other machine's, and this one's is now t (conflict 1)",
    "s was removed, and its unsaved version is now s",
  ]

  ben.sync()
  expect files_on_card() == [("s", "S2"), ("t", "S"), ("t (conflict 1)", "T1")]
}

test "gaps stay gaps, and bytes that were cut off don't come back" {
  var (ana, _) = two_machines()
  t = save(edit ana, "t", blocks_of('t', 9))
  s = save(edit ana, "s", "s")
  ana.write(s, 5 * block_size, "secret")
  ana.sync()
  ana.resize(s, 5 * block_size + 1)
  if each(true, false) { ana.sync() }

  ana.replace(t, s)
  expect ana.free_bytes() == ana.capacity() - 2 * block_size
  ana.resize(t, 6 * block_size)
  expect text_of(edit ana, t)
    == "s".pad_end(5 * block_size, '\u{0}') + "s".pad_end(block_size, '\u{0}')
}

test "a closed or removed file is refused, target first, and then one file twice" {
  var (ana, ben) = two_machines()
  (t, closed, gone) = (save(edit ana, "t", "T"), ana.open("t"), ana.create("gone"))
  ana.close(closed)
  ana.remove("gone")
  ana.append(t, "x")
  save(edit ben, "news", "")

  expect ana.replace(closed, gone) fails :changed
  _ = ana.wake()
  expect ana.replace(closed, each(t, closed, gone)) fails :closed
  expect ana.replace(gone, each(t, closed, gone)) fails :gone
  expect ana.replace(t, closed) fails :closed
  expect ana.replace(t, gone) fails :gone
  expect ana.replace(t, ben.open("t")) fails :closed
  expect ana.replace(t, ana.open("t")) fails :same_file
  expect text_of(edit ana, t) == "Tx" and files_on_card() == [("news", ""), ("t", "T")]
}

test "saved blocks aren't copied, so it works on a full card" with Card = SimulatedCard(66) {
  var (ana, _) = two_machines(1)
  save(edit ana, "old", "o".repeat(81_920))
  save(edit ana, "new", "n".repeat(163_840))
  ana = cardfs.mount(Options { max_held_bytes: 8192 })
  expect ana.free_bytes() == 0

  Card.take_traffic()
  ana.replace(ana.open("old"), ana.open("new"))
  expect Card.take_traffic().blocks_written < 10
  expect files_on_card() == [("old", "n".repeat(163_840))] and cardfs.mount().free_bytes() == 81_920
}

test "it fails as full until there's room for the source's unsaved blocks"
    with Card = SimulatedCard(66) {
  var (ana, ben) = two_machines(1)
  log = save(edit ana, "log", "l".repeat(40_960))
  tmp = ana.create("tmp")
  ana.append(tmp, "t".repeat(81_920))
  save(edit ben, "big", "b".repeat(184_320))
  _ = ana.wake()

  expect ana.replace(log, tmp) fails :full
  expect text_of(edit ana, log) == "l".repeat(40_960)
    and text_of(edit ana, tmp) == "t".repeat(81_920)
  ana.remove("big")
  ana.replace(log, tmp)
  expect ana.free_bytes() == 163_840 and files_on_card() == [("log", "t".repeat(81_920))]
}

test "no other file's unsaved blocks need room" with Card = SimulatedCard(66) {
  var (ana, ben) = two_machines(1)
  t = save(edit ana, "t", blocks_of('t', 10))
  ana.write(t, 0, blocks_of('x', 5))
  ana.append(ana.create("other"), blocks_of('o', 5))
  s = ana.create("s")
  ana.append(s, blocks_of('s', 10))

  // This leaves just enough for the source, or else for the other two.
  save(edit ben, "big", blocks_of('b', 40))
  expect ana.wake().blocks_homeless == 10
  ana.replace(t, s)
  expect ana.unsaved_files() == ["other"]
  ana.sync()
  expect files_on_card()
    == [("big", blocks_of('b', 40)), ("other", blocks_of('o', 5)), ("t", blocks_of('s', 10))]
}

test "only two new files need a free record" with Card = SimulatedCard(66) {
  var (ana, ben) = two_machines(1)
  (target_state, source_state) = (each(State.all), each(State.all))
  target = file_in(target_state, edit ana, "t", "tt")
  source = file_in(source_state, edit ana, "s", "ss")
  _ = ana.create("other")
  _ = ben.wake()
  for number in names_in(ben).size..8 { save(edit ben, "{number}", "") }
  _ = ana.wake()

  if target_state == :new and source_state == :new {
    expect ana.replace(target, source) fails :too_many_files
    expect text_of(edit ana, target) == "tt" and text_of(edit ana, source) == "ss"
    ana.remove("0")
  }

  ana.replace(target, source)
  expect files_on_card().filter(((at, _)) => at.to_int() is none) == [("t", "ss")]
}
