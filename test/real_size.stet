// Runs a loan on a 32 GiB card with 100,000 notes and a 512 MiB film, salvages it, and settles
// its conflicts. It checks the results, and prints how long each part took.
import cardfs { Salvage, Volume }
import random
import cardfs/card { Card, block_size }
import cardfs/simulated { SimulatedCard, Traffic }

const folders = 100
const notes = 100_000
const piece_size = 1 << 20
const film_pieces = 512

fn check(holds: Bool, what: Str) {
  if not holds { panic("expected that {what}") }
}

table Job        | title: Str {
  write_notes    | "write 100,000 notes"
  write_film     | "write the film"
  read_by_piece  | "read the film by the MiB"
  read_by_block  | "read the film by the block"
  read_at_random | "read 100,000 blocks at random"
  edit_notes     | "edit 2,000 notes"
  sync_each_note | "edit and sync 1,000 notes in turn"
  wake           | "wake"
  sync           | "sync"
  salvage        | "salvage and read every file"
  find_conflicts | "find 1,000 conflicts"
  keep_copies    | "find and settle 1,000 conflicts"
  discard_all    | "discard 100,000 notes and 512 MiB"
  replace_film   | "replace a note with the film"
  read_whole     | "read 1 GiB whole"
}

// Does the job with the card in the slot, and prints its time and its traffic.
fn timed(
  job: Job,
  edit volume: Volume,
  edit card: SimulatedCard,
  remark: Str = "",
) -> ignorable Traffic {
  card.take_traffic()
  start = Clock.monotonic()
  with Card = edit card {
    match job {
      :write_notes => write_notes(edit volume)
      :write_film => write_film(edit volume)
      :read_by_piece => read_film(edit volume, piece_size)
      :read_by_block => read_film(edit volume, block_size)
      :read_at_random => read_film_at_random(edit volume)
      :edit_notes => append_to_notes(edit volume, 2000, ", Ana", false)
      :sync_each_note => append_to_notes(edit volume, 1000, ", Ben", true)
      :wake => _ = volume.wake()
      :sync => volume.sync()
      :salvage => with Card = WornCard {} { read_salvaged_files(cardfs.salvage()) }
      :find_conflicts => check(volume.conflicts().size == 1000, "each conflict is found")
      :keep_copies => keep_copies(edit volume)
      :discard_all => for path in volume.unsaved_files() { volume.discard(path) }
      :replace_film => volume.replace(volume.open(note_path(0)), volume.open("film"))
      :read_whole => read_largest_whole_file(edit volume)
    }
  }

  elapsed = "{Clock.monotonic() - start}"
  traffic = card.take_traffic()
  Console.print("{"{job.title} {remark}".pad_end(36)}{elapsed.pad_start(10)}  {traffic}")
  traffic
}

fn note_path(number: Int) -> Text { "site {number % folders}/note {number}.txt" }

fn film_piece(number: Int) -> List<u8> { List.filled(piece_size, u8(number % 251)) }

fn write_notes(edit volume: Volume) {
  for folder in 0..folders { volume.make_folder("site {folder}") }
  for number in 0..notes {
    note = volume.create(note_path(number))
    volume.append(note, "note {number}")
    volume.close(note)
  }

  volume.sync()
}

fn write_film(edit volume: Volume) {
  film = volume.create("film")
  for piece in 0..film_pieces {
    volume.append(film, film_piece(piece))
    if piece % 8 == 7 { volume.sync() }
  }
}

fn read_film(edit volume: Volume, buffer_size: Size) {
  film = volume.open("film")
  var buffer = List.filled(buffer_size, u8(0))
  for i in 0..film_pieces * piece_size / buffer_size {
    size = volume.read(film, i * buffer_size, edit buffer)
    check(
      size == buffer_size and buffer[size - 1] == i * size / piece_size % 251,
      "the film is whole",
    )
  }
}

fn read_film_at_random(edit volume: Volume) {
  film = volume.open("film")
  var buffer = [u8(0); block_size], rng = random.new(1)
  for _ in 0..100_000 {
    at = rng.below(film_pieces * piece_size / block_size) * block_size
    _ = volume.read(film, at, edit buffer)
    check(buffer[0] == at / piece_size % 251, "the film is whole")
  }
}

fn append_to_notes(edit volume: Volume, count: Size, text: Str, sync_each: Bool) {
  for number in 0..count {
    volume.append(volume.open(note_path(number)), text)
    if sync_each { volume.sync() }
  }
}

fn keep_copies(edit volume: Volume) {
  for (original, other) in volume.conflicts() {
    volume.replace(volume.open(original), volume.open(other))
  }
}

// Every note gets an unsaved write, and a new file gets as much as the film has.
fn check_discarding(edit volume: Volume, edit card: SimulatedCard) {
  free_bytes = volume.free_bytes()
  with Card = edit card {
    append_to_notes(edit volume, notes, ", a mess", false)
    take_two = volume.create("take two")
    for piece in 0..film_pieces { volume.append(take_two, film_piece(piece)) }
  }

  check(timed(:discard_all, edit volume, edit card) == Traffic {}, "discarding needs no card")
  check(volume.unsaved_files().is_empty(), "nothing is left to save")
  check(volume.free_bytes() == free_bytes, "the promised room is free again")
}

// The first note has the film by now.
fn read_largest_whole_file(edit volume: Volume) {
  film = volume.open(note_path(0))
  volume.resize(film, 1 << 30)
  bytes = volume.read_all(film)
  for number in 0..film_pieces {
    check(bytes[number * piece_size..][..piece_size] == film_piece(number), "the film is whole")
  }

  check(bytes.size == 1 << 30, "a file at the limit is read")
}

// It won't read either of region 0's ledgers, which begin in the 1,000 blocks after the headers.
type WornCard {}

WornCard is Card {
  forward block_count, flush

  fn write(self, _first_block: Size, _bytes: [u8]) -> Card.write { panic("salvaging never writes") }

  fn read(self, first_block: Size, edit into: [u8]) -> Card.read {
    if 2 <= first_block < 1002 { :failed } else { Card.read(first_block, edit into) }
  }
}

// Region 0 is lost, with its blocks and some of the folders.
fn read_salvaged_files(salvage: Salvage) {
  var waiting: List<Text> = [""], piece = List.filled(piece_size, u8(0)), readable = 0
  while waiting.pop() is some(folder) {
    for entry in salvage.list(folder) {
      path = "{folder}/{entry.name}"
      if entry.kind == :folder {
        waiting.push(path)
      } else if entry.name == "film" {
        for number in 0..film_pieces {
          _ = salvage.read(path, number * piece_size, edit piece) catch :damaged { continue }
          check(piece == film_piece(number), "what's left of the film is right")
        }
      } else if entry.is_wholly_readable {
        title = entry.name.trim_suffix(".txt").trim_suffix(" (conflict 1)")
        check(salvage.read_all(path).utf8_lossy().cut(',').0 == title, "each note is its own")
        readable += 1
      }
    }
  }

  check(salvage.lost_regions() == 1 and readable > notes * 98 / 100, "most notes are salvaged")
}

// Each of these names pairs with all the others, which would take about 60 GB.
fn check_too_many_pairs(edit volume: Volume) {
  for number in 10_000..20_000 { _ = volume.create("x".repeat(238) + " (conflict {number})") }
  _ = volume.conflicts() catch :too_large { return }
  panic("expected that the pairs are refused")
}

fn text_at(edit volume: Volume, path: Str) -> Text {
  volume.read_all(volume.open(path)).utf8_lossy()
}

fn main() {
  var card = SimulatedCard(8 << 20)
  var (ana, ben) = with Card = edit card {
    cardfs.format()
    (cardfs.mount(), cardfs.mount())
  }

  for job in [Job.write_notes, :write_film] { timed(job, edit ana, edit card) }
  timed(:wake, edit ben, edit card, "to all of that")
  for job in [Job.read_by_piece, :read_by_block, :read_at_random] {
    timed(job, edit ben, edit card)
  }

  timed(:edit_notes, edit ana, edit card)
  untouched = timed(:wake, edit ana, edit card, "to an untouched card")
  check(untouched.reads == 1 and untouched.writes == 0, "an untouched card takes one read")

  with Card = edit card { append_to_notes(edit ben, 1, ", Ben", true) }
  touched = timed(:wake, edit ana, edit card, "to one edited note")
  check(touched.reads <= 4, "only the note's record, old block and new block are reloaded")

  syncs = timed(:sync_each_note, edit ben, edit card)
  check(syncs.blocks_written < 1000 * 60, "a small sync writes three short ledgers")
  timed(:wake, edit ana, edit card, "to 999 conflicts")
  timed(:sync, edit ana, edit card, "2,000 notes")

  with Card = edit card {
    var cleo = cardfs.mount()
    for number in 1..3000 {
      ending = if number < 1000 { ", Ben" } else if number < 2000 { ", Ana" } else { "" }
      check(text_at(edit cleo, note_path(number)) == "note {number}{ending}", "each note is right")
      if number >= 1000 { continue }
      copy_path = note_path(number).replace(".txt", " (conflict 1).txt")
      check(text_at(edit cleo, copy_path) == "note {number}, Ana", "Ana's versions survive")
    }
  }

  timed(:salvage, edit ana, edit card)
  for job in [Job.find_conflicts, :keep_copies] { timed(job, edit ana, edit card) }
  check_discarding(edit ana, edit card)
  moved = timed(:replace_film, edit ana, edit card)
  check(moved.blocks_written < 200, "replacing writes ledgers, and none of the film")
  timed(:read_whole, edit ana, edit card)

  with Card = edit card {
    var cleo = cardfs.mount()
    check(cleo.conflicts().is_empty(), "no conflict is left")
    for number in 1..1000 {
      check(
        text_at(edit cleo, note_path(number)) == "note {number}, Ana",
        "Ana's versions are kept",
      )
    }
  }

  check_too_many_pairs(edit ana)
}
