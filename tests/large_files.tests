// Files that are too large to hold, so that each write is saved at once.
import ../card { Card, block_size }
import ../cardfs { Options, Volume }
import ../simulated { SimulatedCard }
import ../src/store { Store }
import ../src/tag
import ./helpers/failing { fails_once_saved }
import ./helpers/machines { blocks_of, files_on_card, save, text_of }

with Card = SimulatedCard(66)

// Returns a machine that holds files of up to four blocks, and has never read "film".
fn machine_with_film() -> Volume {
  cardfs.format(4)
  var maker = cardfs.mount()
  save(edit maker, "film", blocks_of('f', 40) + "end")
  cardfs.mount(Options { max_held_bytes: 4 * block_size })
}

test "a write to a large file is saved at once, without loading the file" {
  var ana = machine_with_film()
  film = ana.open("film")
  ana.append(ana.create("note"), "hello")
  Card.take_traffic()
  ana.write(film, block_size - 1, "xy")
  expect Card.take_traffic().blocks_read == 6  // The header twice, and the two blocks.

  ana.write(film, 42 * block_size, "!")
  gap = "\u{0}".repeat(2 * block_size - 3)
  start = blocks_of('f', 1)[1..] + "xy" + blocks_of('f', 39)[1..]
  expect files_on_card() == [("film", "{start}end{gap}!")] and ana.unsaved_files() == ["note"]
}

test "a large file that's cut down to a small one is held like any other" {
  var ana = machine_with_film()
  film = ana.open("film")
  ana.resize(film, 2)
  expect ana.unsaved_files() == ["film"] and text_of(edit ana, film) == "ff"
}

test "an append of several blocks is all there or not at all, even into the last free ones" {
  var ana = machine_with_film()
  film = ana.open("film")
  added = blocks_of('a', each(2, 14))
  Card.fail_after(each(0..20))
  ana.append(film, added) catch :card_failed {}
  Card.lose_power(each(0..3))
  Card.stop_failing()

  _ = ana.wake()
  if ana.size_of(film) == 40 * block_size + 3 { ana.append(film, added) }
  expect files_on_card() == [("film", blocks_of('f', 40) + "end" + added)]
  expect ana.free_bytes() == 15 * block_size - added.size
}

test "a write that the card fails is all there or not at all, and wake says which" {
  var ana = machine_with_film()
  film = ana.open("film")
  Card.fail_after(each(0..11))  // This write makes eleven calls.
  expect ana.append(film, "!") fails :card_failed
  Card.lose_power(each(0..3))
  Card.stop_failing()

  ending = if ana.wake().notices == [:updated("film")] { "end!" } else { "end" }
  expect text_of(edit ana, film) == blocks_of('f', 40) + ending and ana.unsaved_files().is_empty()
}

test "writing again after a failed write, without waking, can make a conflict with myself"
    with Card = SimulatedCard(1026) {
  cardfs.format(4)
  var ana = cardfs.mount(Options { max_held_bytes: 2 })
  big = save(edit ana, "big", "BIG")
  with Card = fails_once_saved() { expect ana.append(big, "x") fails :card_failed }

  ana.resize(big, 0)
  ana.append(big, "new")
  ana.sync()
  expect files_on_card() == [("big", "BIGx"), ("big (conflict 1)", "new")]
}

// A save takes time for each run of blocks that its file has, and writes whole ledgers of runs. So
// appends only keep their speed if they don't each add one.

type AppendSize = Int where 1 <= it <= 5 * block_size
type FileCount = Int where 1 <= it <= 4
type Regions = Int where 1 <= it <= 192

// What else happens after every tenth append.
type Aside = nothing | note_saved | restart

const options = Options { max_held_bytes: 0 }

fn check_appends(sizes: [AppendSize], file_count: FileCount, regions: Regions, aside: Aside) {
  cardfs.format(regions)
  var ana = cardfs.mount(options), files = List<(Text, Text)>()
  for number in 0..file_count {
    files.push(("{number}", "start"))
    save(edit ana, "{number}", "start")
  }

  for turn in 0..200 {
    edit file = files[turn % file_count]
    text = "{turn % 10}".repeat(sizes[turn / file_count % sizes.size])
    ana.append(ana.open(file.0), text)
    file.1.add(text)
    if turn % 10 == 9 and aside == :note_saved { save(edit ana, "note {turn}", "rain") }
    if turn % 10 == 9 and aside == :restart { ana = cardfs.mount(options) }
  }

  expect files_on_card().first_items(file_count) == files
  catalog = Store.mount().catalog
  for (name, _) in files {
    id = catalog.names.get(tag.root, name) else panic("it's on the card")
    expect catalog.runs_of(id).size <= 8
  }
}

test "appends of any sizes, to a few files in turn, leave each file in a few runs" (
  sizes: [AppendSize; 3],
  file_count: FileCount,
  regions: Regions,
  aside: Aside,
) with Card = SimulatedCard(1 << 18) {
  set_time_limit(120s)
  check_appends(sizes, file_count, regions, aside)
}

test "so they do if small appends put a last page just ahead of a large one"
    with Card = SimulatedCard(1 << 18) {
  check_appends([1, 10_221, 31], 2, 1, :restart)
}
