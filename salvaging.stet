// Getting the files off a card that may be damaged.

part of cardfs

// A card as it was when it was salvaged, for reading only.
pub type Salvage { remains: Remains }

pub data SalvagedEntry {
  name: Text,
  kind: Kind,
  size: Size,
  // It's false for a file that has a part which may have been lost.
  is_wholly_readable: Bool,
}

// Opens a card for reading, whether or not it's damaged. It needs one good header, and fails as
// damaged if the good ledgers contradict each other.
pub fn salvage() -> Salvage fails Error uses Card {
  claim Card.write never called and Card.flush never called

  Salvage { remains: Remains.read() }
}

// How many regions have a ledger that's bad or can't be read. Each takes the records and the blocks
// that it kept.
pub fn Salvage.lost_regions(self) -> Size { @remains.lost.size }

// Returns what's in a folder, in order of name. What was in a folder whose record is lost is in one
// named `lost N`, in the top folder.
pub fn Salvage.list(self, folder: Str) -> List<SalvagedEntry> fails Error {
  id = @find(folder)
  if not @remains.catalog.is_folder(id) { fail :not_a_folder }
  entries = @remains.children(id).map(record => {
    is_wholly_readable = record.kind == :folder or @remains.has_bytes(record.id, 0, record.size)
    SalvagedEntry { name: record.name, kind: record.kind, size: record.size, is_wholly_readable }
  })

  entries.sorted_by(entry => entry.name[..])
}

// Returns how many bytes were read, which is fewer than asked for only at the end of the file. It
// fails as damaged if they touch a block that may have been lost.
pub fn Salvage.read(self, file: Str, at: Size, edit into: [u8]) -> Size fails Error uses Card {
  claim Card.write never called and Card.flush never called

  record = @find_file(file)
  size = min(into.size, max(0, record.size - at))
  runs = @remains.runs_to_read(record.id, at, at + size)
  @read_runs(runs, at, edit into[..size])
  size
}

// Fails as too large if the file has more than `limit` bytes.
pub fn Salvage.read_all(self, file: Str, limit: Size = default_read_limit) -> List<u8> fails Error
    uses Card {
  claim Card.write never called and Card.flush never called
  claim if succeeds { result.size <= limit }

  record = @find_file(file)
  if record.size > limit { fail :too_large }
  runs = @remains.runs_to_read(record.id, 0, record.size)
  var bytes = List.filled(record.size, u8(0))
  @read_runs(runs, 0, edit bytes)
  bytes
}

// Nothing is cached or read ahead, so a bad block only fails the reads that need it.
fn Salvage.read_runs(self, runs: [Run], at: Size, edit into: [u8]) fails Error {
  var empty = Cache(@remains.catalog.shape, 0)
  empty.read_runs(runs, at, edit into)
}

fn Salvage.find_file(self, at: Str) -> read Record fails Error {
  @remains.catalog.file(@find(at)) else fail :not_a_file
}

fn Salvage.find(self, at: Str) -> Tag fails Error { @remains.catalog.find(path.split(at)) }
