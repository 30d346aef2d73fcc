// The card comes back with bookkeeping that has the right checksums, but that no machine would
// save.
import ../card { Card }
import ../cardfs
import ../simulated { SimulatedCard }
import ../src/ledger { Ledger, Record }
import ../src/tag { Tag }
import ./helpers/failing { fails_once_saved }
import ./helpers/forgery { as_folder, forge, forge_records, ledgers_on_card, record_at }
import ./helpers/machines { files_on_card, names_in, save, text_of, two_machines }

with Card = SimulatedCard(1026)

test "an open file whose record becomes a folder has been removed" {
  var (mine, _) = two_machines()
  log = save(edit mine, "log.txt", "4 herons")
  forge_records([as_folder(record_at("log.txt"))])

  expect mine.wake().notices == [:removed("log.txt")]
  expect mine.read_all(log) fails :gone
  expect mine.append(log, ", 1 otter") fails :gone
  mine.sync()
  expect names_in(cardfs.mount(), "log.txt").is_empty()
}

test "a write that's the first to see the folder fails as gone" {
  cardfs.format(4)
  var mine = cardfs.mount(cardfs.Options { cache_bytes: 0, max_held_bytes: each(0, 100) })
  log = save(edit mine, "log.txt", "4 herons")
  forge_records([as_folder(record_at("log.txt"))])

  expect mine.append(log, ", 1 otter") fails :gone
  expect mine.wake().notices == [:removed("log.txt")]
}

test "unsaved writes are kept beside a folder that has their file's record, of any version" {
  var (mine, _) = two_machines()
  log = save(edit mine, "log.txt", "4 herons")
  other = save(edit mine, "other", "x")
  mine.close(other)
  mine.append(log, ", 1 otter")
  var folder = as_folder(record_at("log.txt"))
  folder.version = each(folder.version, Tag { mount: 7, serial: 7 })
  forge_records([folder, Record { ..record_at("other"), parent: folder.id }])

  expect mine.wake().notices == [:kept_both("log.txt", "log (conflict 1).txt")]
  mine.sync()
  expect files_on_card() == [("log (conflict 1).txt", "4 herons, 1 otter"), ("log.txt/other", "x")]
}

test "unsaved writes don't follow the folder, and an open file that's put in it does" {
  var (mine, _) = two_machines()
  mine.make_folder("site")
  log = save(edit mine, "site/weather", "dry")
  note = save(edit mine, "note", "")
  mine.append(log, "!")

  // The file and its folder change places.
  folder = Record { ..as_folder(record_at("site/weather")), parent: tag.root }
  forge_records([
    folder,
    Record { ..record_at("site"), parent: folder.id },
    Record { ..record_at("note"), parent: folder.id },
  ])

  expect mine.wake().notices
    == [:moved("note", "weather/note"), :rescued("site/weather", "weather/site/weather")]
  mine.sync()
  expect mine.path_of(note) == "weather/note"
  expect files_on_card() == [("weather/note", ""), ("weather/site/weather", "dry!")]
}

test "a folder with the version of a failed sync isn't taken for that sync" {
  var (mine, _) = two_machines()
  log = if each(true, false) { save(edit mine, "log", "") } else { mine.create("log") }
  mine.append(log, "dry")
  with Card = fails_once_saved() { expect mine.sync() fails :card_failed }
  forge_records([Record { ..as_folder(record_at("log")), name: "site" }])

  more = each("", "!")
  mine.append(log, more)
  expect mine.wake().notices == [:rescued("log", "log")]
  mine.sync()
  expect files_on_card() == [("log", "dry{more}")] and names_in(mine) == ["log", "site"]
}

test "a folder that becomes a file is read from the card, and not from an old cached block" {
  var (mine, theirs) = two_machines()
  mine.make_folder("site")
  save(edit mine, "log", "dry")
  _ = theirs.wake()
  theirs.remove("log")
  save(edit theirs, "note", "wet")  // This reuses the log's block.

  site = record_at("site")
  var ledgers = ledgers_on_card()
  ledgers[0].records = [Record { ..site, kind: :file, size: 3 }]
  ledgers[0].runs[0].file = site.id
  forge(ledgers)

  _ = mine.wake()
  file = mine.open("site")
  expect text_of(edit mine, file) == "wet"
}

test "a card that has the next ids of this machine doesn't stop it from making files" {
  var (mine, _) = two_machines()
  log = save(edit mine, "log", "dry")
  mine.append(log, "!")

  // The log is removed, so waking needs a new id too.
  saved = record_at("log")
  var ledgers = List.filled(4, Ledger {})
  ledgers[0].records = List.filled_by(20, i => {
    Record { ..saved, id: Tag { ..saved.id, serial: saved.id.serial + 1 + u64(i) }, name: "{i}" }
  })

  forge(ledgers)
  expect mine.wake().notices == [:rescued("log", "log")]
  mine.make_folder("site")
  save(edit mine, "site/note", "hello")
  files = files_on_card()
  expect files.size == 22 and files[20..] == [("log", "dry!"), ("site/note", "hello")]
}

test "a handle on a removed file doesn't get a new one that's given its forged id" {
  var (mine, _) = two_machines()
  save(edit mine, "log", "")
  var ledgers = ledgers_on_card()
  ledgers[0].records[0].id.serial += u64(each(1..12))
  forge(ledgers)
  _ = mine.wake()
  log = mine.open("log")
  mine.remove("log")

  for number in 0..4 { _ = mine.create("{number}") }
  expect mine.path_of(log) fails :gone
}
