// A save takes time for each run of blocks that its file has, and writes whole ledgers of runs. So
// appends only keep their speed if they don't each add one.
import ../card { Card, block_size }
import ../cardfs { Options }
import ../simulated { SimulatedCard }
import ../src/store { Store }
import ../src/tag
import ./helpers/machines { files_on_card, save }

type AppendSize = Int where 1 <= it <= 5 * block_size
type FileCount = Int where 1 <= it <= 4
type Regions = Int where 1 <= it <= 192

// What else happens after every tenth append.
type Aside = nothing | note_saved | restart

const options = Options { max_held_bytes: 0 }

with Card = SimulatedCard(1 << 18)

fn check_appends(sizes: [AppendSize], file_count: FileCount, regions: Regions, aside: Aside) {
  cardfs.format(regions)
  var ana = cardfs.mount(options), files = List<(Text, Text)>()
  for number in 0..file_count {
    files.push(("{number}", "start"))
    save(edit ana, "{number}", "start")
  }

  for turn in 0..200 {
    edit file = files[turn % file_count]
    text = "{turn % 10}".repeat(sizes[turn / file_count % sizes.size])
    ana.append(ana.open(file.0), text)
    file.1.add(text)
    if turn % 10 == 9 and aside == :note_saved { save(edit ana, "note {turn}", "rain") }
    if turn % 10 == 9 and aside == :restart { ana = cardfs.mount(options) }
  }

  expect files_on_card().first_items(file_count) == files
  catalog = Store.mount().catalog
  for (name, _) in files {
    id = catalog.names.get(tag.root, name) else panic("it's on the card")
    expect catalog.runs_of(id).size <= 8
  }
}

test "appends of any sizes, to a few files in turn, leave each file in a few runs" (
  sizes: [AppendSize; 3],
  file_count: FileCount,
  regions: Regions,
  aside: Aside,
) {
  set_time_limit(120s)
  check_appends(sizes, file_count, regions, aside)
}

test "so they do if small appends put a last page just ahead of a large one" {
  check_appends([1, 10_221, 31], 2, 1, :restart)
}
