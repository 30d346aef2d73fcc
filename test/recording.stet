// Records up to 1.7 GB to large files on a 32 GiB card, in appends that are each saved at once. It
// checks every byte and that the appends don't slow down, and prints how long they took.
import cardfs { Handle, Volume }
import cardfs/card { Card }
import cardfs/simulated { SimulatedCard }

const start_size = 17 << 20
const piece_size = 1 << 20

// The bytes repeat every 251, so a block that's out of place shows.
const period = 251

fn check(holds: Bool, what: Str) {
  if not holds { panic("expected that {what}") }
}

// Returns what a file should have at an offset.
fn bytes_at(pattern: [u8], file: Size, at: Size, size: Size) -> [u8] {
  pattern[(file + at) % period..][..size]
}

fn record(file_count: Size, append_count: Size, append_size: Size) {
  pattern = List.filled_by(start_size + period, i => u8(i % period))
  cardfs.format()
  var volume = cardfs.mount(), files = List<Handle>()
  for number in 0..file_count {
    files.push(volume.create("{number}"))
    volume.append(files[number], bytes_at(pattern, number, 0, start_size))
  }

  volume.sync()

  var quarters = List<Duration>()
  for _ in 0..4 {
    start = Clock.monotonic()
    for turn in 0..append_count / 4 {
      file = files[turn % file_count]
      volume.append(file, bytes_at(pattern, turn % file_count, volume.size_of(file), append_size))
    }

    quarters.push(Clock.monotonic() - start)
  }

  Console.print("{append_count} appends of {append_size} to {file_count}, by quarters: {quarters}")

  // The two seconds allow for a busy machine.
  check(quarters[3] <= quarters[0] * 2 + 2s, "the last quarter takes at most twice the first")

  var fresh = cardfs.mount()
  for number in 0..file_count {
    check_file(edit fresh, number, start_size + append_count / file_count * append_size, pattern)
  }
}

fn check_file(edit volume: Volume, number: Size, size: Size, pattern: [u8]) {
  file = volume.open("{number}")
  check(volume.size_of(file) == size, "every append was saved")
  var piece = List.filled(piece_size, u8(0))
  for at in 0..size by piece_size {
    count = volume.read(file, at, edit piece)
    check(piece[..count] == bytes_at(pattern, number, at, count), "every byte is right")
  }
}

fn main() {
  with Card = SimulatedCard(8 << 20) { record(1, 200_000, 5000) }
  with Card = SimulatedCard(8 << 20) { record(2, 100_000, 16_384) }
}
