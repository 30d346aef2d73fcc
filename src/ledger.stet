// A ledger is one region's bookkeeping: the records that are kept there, and which file owns each
// of its data blocks. A file's record and its blocks may be in different regions. Blocks that no
// run covers are free, so there's no bitmap on the card that could disagree with the files.
//
//     save 16 | record count 4 | run count 4 | records | runs
//     a record:  id 16 | parent 16 | version 16 | size 8 | kind 1 | name size 1 | name
//     a run:     file 16 | index 4 | block 4 | count 4

must not panic

import ../card { block_size }
import ./geometry { Geometry, Region, ledger_head_size, max_blocks, run_size }
import ./path { Name }
import ./tag { Tag }

const record_head_size = 58

pub type Kind = file | folder
pub type Blocks = Int where 0 <= it < max_blocks

// The id is the file's identity, wherever it moves. The version changes with its contents.
pub data Record { id: Tag, parent: Tag, name: Name, kind: Kind, version: Tag, size: Size = 0 }

// The file's blocks from `index` on are in the `count` data blocks that begin at `block`. A part of
// a file that no run covers is all zeros.
pub data Run { file: Tag, index: Blocks, block: Blocks, count: Blocks }

// The runs are in order of their blocks.
pub data Ledger { records: List<Record> = [], runs: List<Run> = [] }

// The save's tag makes the checksum differ even if only the contents of the data blocks do.
pub fn Ledger.encode(self, save: Tag) -> List<u8> {
  require @records.size < max_blocks, @runs.size < max_blocks

  var out = List<u8>()
  tag.put(edit out, save)
  out.put_le32(u32(@records.size))
  out.put_le32(u32(@runs.size))
  for record in @records {
    tag.put(edit out, record.id)
    tag.put(edit out, record.parent)
    tag.put(edit out, record.version)
    out.put_le64(u64(record.size))
    out.push(if record.kind == :file { 0 } else { 1 })
    out.push(u8(record.name.size))
    out.extend(record.name)
  }

  for run in @runs {
    tag.put(edit out, run.file)
    out.put_le32(u32(run.index))
    out.put_le32(u32(run.block))
    out.put_le32(u32(run.count))
  }

  out
}

// Returns none unless the bytes are a ledger that fits this region.
pub fn decode(bytes: [u8], shape: Geometry, region: Region) -> Ledger? {
  claim never panics

  if bytes.size < ledger_head_size { return none }
  record_count = bytes.load_le32(16)
  if record_count > shape.records_per_region { return none }

  var records = List<Record>(), rest = bytes[ledger_head_size..]
  for _ in 0..record_count {
    record = try decode_record(rest, shape)
    rest = try rest.slice(record_head_size + record.name.size, rest.size)
    records.push(record)
  }

  if rest.size != Int(bytes.load_le32(20)) * run_size { return none }
  Ledger { records, runs: try decode_runs(rest, shape, region) }
}

fn decode_record(bytes: [u8], shape: Geometry) -> Record? {
  if bytes.size < record_head_size { return none }
  id = tag.load(bytes, 0)
  size = try Size.of(bytes.load_le64(48))
  kind: Kind = match bytes[56] {
    0 => :file
    1 => :folder
    else => return none
  }

  name = try (try bytes.slice(record_head_size, record_head_size + Int(bytes[57]))).utf8()
  if id == tag.root or size > shape.data_blocks() * block_size { return none }
  if not path.is_name(name) { return none }
  Record { id, parent: tag.load(bytes, 16), name, kind, version: tag.load(bytes, 32), size }
}

fn decode_runs(bytes: [u8], shape: Geometry, region: Region) -> List<Run>? {
  var runs = List<Run>(), free_from = region * shape.data_per_region
  for i in 0..bytes.size / run_size {
    at = i * run_size
    run = Run {
      file: tag.load(bytes, at),
      index: bytes.load_le32(at + 16),
      block: bytes.load_le32(at + 20),
      count: bytes.load_le32(at + 24),
    }

    if run.count == 0 or run.block < free_from { return none }
    free_from = run.block + run.count
    if free_from > (region + 1) * shape.data_per_region { return none }
    runs.push(run)
  }

  runs
}
