// The card comes back with bookkeeping that has the right checksums, but that no machine would
// save.
import ../card { Card }
import ../cardfs
import ../simulated { SimulatedCard }
import ../src/ledger { Ledger, Record }
import ../src/tag { Tag }
import ./helpers/failing { fails_once_saved }
import ./helpers/forgery { as_folder, forge, forge_records, ledgers_on_card, record_at }
import ./helpers/machines { files_on_card, names_in, save, text_of, two_machines }

with Card = SimulatedCard(1026)

test "an open file whose record becomes a folder has been removed" {
  var (ana, _) = two_machines()
  log = save(edit ana, "log.txt", "4 herons")
  forge_records([as_folder(record_at("log.txt"))])

  expect ana.wake().notices == [:removed("log.txt")]
  expect ana.read_all(log) fails :gone
  expect ana.append(log, ", 1 otter") fails :gone
  ana.sync()
  expect names_in(cardfs.mount(), "log.txt").is_empty()
}

test "a write that's the first to see the folder fails as gone" {
  cardfs.format(4)
  var ana = cardfs.mount(cardfs.Options { cache_bytes: 0, max_held_bytes: each(0, 100) })
  log = save(edit ana, "log.txt", "4 herons")
  forge_records([as_folder(record_at("log.txt"))])

  expect ana.append(log, ", 1 otter") fails :gone
  expect ana.wake().notices == [:removed("log.txt")]
}

test "unsaved writes are kept beside a folder that has their file's record, of any version" {
  var (ana, _) = two_machines()
  log = save(edit ana, "log.txt", "4 herons")
  other = save(edit ana, "other", "x")
  ana.close(other)
  ana.append(log, ", 1 otter")
  var folder = as_folder(record_at("log.txt"))
  folder.version = each(folder.version, Tag { mount: 7, serial: 7 })
  forge_records([folder, Record { ..record_at("other"), parent: folder.id }])

  expect ana.wake().notices == [:kept_both("log.txt", "log (conflict 1).txt")]
  ana.sync()
  expect files_on_card() == [("log (conflict 1).txt", "4 herons, 1 otter"), ("log.txt/other", "x")]
}

test "unsaved writes don't follow the folder, and an open file that's put in it does" {
  var (ana, _) = two_machines()
  ana.make_folder("site")
  log = save(edit ana, "site/weather", "dry")
  note = save(edit ana, "note", "")
  ana.append(log, "!")

  // The file and its folder change places.
  folder = Record { ..as_folder(record_at("site/weather")), parent: tag.root }
  forge_records([
    folder,
    Record { ..record_at("site"), parent: folder.id },
    Record { ..record_at("note"), parent: folder.id },
  ])

  expect ana.wake().notices
    == [:moved("note", "weather/note"), :rescued("site/weather", "weather/site/weather")]
  ana.sync()
  expect ana.path_of(note) == "weather/note"
  expect files_on_card() == [("weather/note", ""), ("weather/site/weather", "dry!")]
}

test "a folder with the version of a failed sync isn't taken for that sync" {
  var (ana, _) = two_machines()
  log = if each(true, false) { save(edit ana, "log", "") } else { ana.create("log") }
  ana.append(log, "dry")
  with Card = fails_once_saved() { expect ana.sync() fails :card_failed }
  forge_records([Record { ..as_folder(record_at("log")), name: "site" }])

  more = each("", "!")
  ana.append(log, more)
  expect ana.wake().notices == [:rescued("log", "log")]
  ana.sync()
  expect files_on_card() == [("log", "dry{more}")] and names_in(ana) == ["log", "site"]
}

test "a folder that becomes a file is read from the card, and not from an old cached block" {
  var (ana, ben) = two_machines()
  ana.make_folder("site")
  save(edit ana, "log", "dry")
  _ = ben.wake()
  ben.remove("log")
  save(edit ben, "note", "wet")  // This reuses the log's block.

  site = record_at("site")
  var ledgers = ledgers_on_card()
  ledgers[0].records = [Record { ..site, kind: :file, size: 3 }]
  ledgers[0].runs[0].file = site.id
  forge(ledgers)

  _ = ana.wake()
  file = ana.open("site")
  expect text_of(edit ana, file) == "wet"
}

test "a card that has the next ids of this machine doesn't stop it from making files" {
  var (ana, _) = two_machines()
  log = save(edit ana, "log", "dry")
  ana.append(log, "!")

  // The log is removed, so waking needs a new id too.
  saved = record_at("log")
  var ledgers = List.filled(4, Ledger {})
  ledgers[0].records = List.filled_by(20, i => {
    Record { ..saved, id: Tag { ..saved.id, serial: saved.id.serial + 1 + u64(i) }, name: "{i}" }
  })

  forge(ledgers)
  expect ana.wake().notices == [:rescued("log", "log")]
  ana.make_folder("site")
  save(edit ana, "site/note", "hello")
  files = files_on_card()
  expect files.size == 22 and files[20..] == [("log", "dry!"), ("site/note", "hello")]
}

test "a handle on a removed file doesn't get a new one that's given its forged id" {
  var (ana, _) = two_machines()
  save(edit ana, "log", "")
  var ledgers = ledgers_on_card()
  ledgers[0].records[0].id.serial += u64(each(1..12))
  forge(ledgers)
  _ = ana.wake()
  log = ana.open("log")
  ana.remove("log")

  for number in 0..4 { _ = ana.create("{number}") }
  expect ana.path_of(log) fails :gone
}
