// A ledger is one region's bookkeeping: the records that are kept there, and which file owns each
// of its data blocks. A file's record and its blocks may be in different regions. Blocks that no
// run covers are free, so there's no bitmap on the card that could disagree with the files.
//
//     save 16 | record count 4 | run count 4 | records | runs
//     a record:  id 16 | parent 16 | version 16 | size 8 | kind 1 | name size 1 | name
//     a run:     file 16 | index 4 | block 4 | count 4

must not panic

import ../card { block_size }
import ./geometry { Geometry, Region, ledger_head_size, max_blocks, run_size }
import ./path { Name }
import ./tag { Tag }

const record_head_size = 58

pub type Kind = file | folder
pub type Blocks = Int where 0 <= it < max_blocks

// The id is the file's identity, wherever it moves. The version changes with its contents.
pub data Record { id: Tag, parent: Tag, name: Name, kind: Kind, version: Tag, size: Size = 0 }

// The file's blocks from `index` on are in the `count` data blocks that begin at `block`. A part of
// a file that no run covers is all zeros.
pub data Run { file: Tag, index: Blocks, block: Blocks, count: Blocks }

// The runs are in order of their blocks.
pub data Ledger { records: List<Record> = [], runs: List<Run> = [] }

// Whether a card of this shape may have the record.
pub fn Record.is_allowed(self, shape: Geometry) -> Bool {
  @id != tag.root and path.is_name(@name) and @size <= shape.data_blocks() * block_size
}

// Whether it may be saved as this region's ledger.
pub spec fn Ledger.is_allowed(self, shape: Geometry, region: Region) -> Bool {
  @belongs_in(shape, region) and every record in @records { record.is_allowed(shape) }
}

// Whether the region has room for its records, and its runs are in order, apart, and in the region.
pub spec fn Ledger.belongs_in(self, shape: Geometry, region: Int) -> Bool {
  0 <= region < shape.regions
    and @records.size <= shape.records_per_region
    and are_between(@runs, region * shape.data_per_region, (region + 1) * shape.data_per_region)
}

spec fn are_between(runs: [Run], from: Int, to: Int) -> Bool {
  (every run in runs {
    run.count > 0 and from <= run.block and run.block + run.count <= to
  }) and are_apart(runs)
}

pub spec fn are_apart(runs: [Run]) -> Bool {
  every j in 0..runs.size {
    every i in 0..j { runs[i].block + runs[i].count <= runs[j].block }
  }
}

pub fn Ledger.fits(self, shape: Geometry, region: Region) -> Bool {
  claim result == @belongs_in(shape, region)

  if region >= shape.regions or @records.size > shape.records_per_region { return false }
  var free_from = region * shape.data_per_region
  for i, run in @runs {
    invariant region * shape.data_per_region <= free_from <= (region + 1) * shape.data_per_region
    invariant are_between(@runs[..i], region * shape.data_per_region, free_from)

    if run.count == 0 or run.block < free_from { return false }
    free_from = run.block + run.count
    if free_from > (region + 1) * shape.data_per_region { return false }
  }

  true
}

// Whether the bytes are this ledger, with each field in its place.
pub spec fn Ledger.is_spelled_by(self, bytes: [u8]) -> Bool {
  bytes.size == end_of(@records) + @runs.size * run_size
    and bytes.size >= ledger_head_size
    and bytes.load_le32(16) == @records.size
    and bytes.load_le32(20) == @runs.size
    and has_records(bytes, @records)
    and has_runs(bytes, end_of(@records), @runs)
}

spec fn end_of(records: [Record]) -> Int {
  ledger_head_size + records.sum(record => record_head_size + record.name.size)
}

spec fn has_records(bytes: [u8], records: [Record]) -> Bool {
  every i, record in records { record.is_at(bytes, end_of(records[..i])) }
}

spec fn has_runs(bytes: [u8], start: Int, runs: [Run]) -> Bool {
  every i, run in runs { run.is_at(bytes, start + i * run_size) }
}

spec fn Record.is_at(self, bytes: [u8], at: Int) -> Bool {
  0 <= at <= bytes.size - record_head_size - @name.size
    and @id.is_at(bytes, at)
    and @parent.is_at(bytes, at + 16)
    and @version.is_at(bytes, at + 32)
    and bytes.load_le64(at + 48) == @size
    and bytes[at + 56] == (if @kind == :file { 0 } else { 1 })
    and bytes[at + 57] == @name.size
    and bytes[at + record_head_size..at + record_head_size + @name.size] == @name.bytes
}

spec fn Run.is_at(self, bytes: [u8], at: Int) -> Bool {
  0 <= at <= bytes.size - run_size
    and @file.is_at(bytes, at)
    and bytes.load_le32(at + 16) == @index
    and bytes.load_le32(at + 20) == @block
    and bytes.load_le32(at + 24) == @count
}

// The save's tag makes the checksum differ even if only the contents of the data blocks do.
pub fn Ledger.encode(self, save: Tag) -> List<u8> {
  require @records.size < max_blocks, @runs.size < max_blocks
  claim @is_spelled_by(result) and save.is_at(result, 0)

  var out = List<u8>()
  tag.put(edit out, save)
  out.put_le32(u32(@records.size))
  out.put_le32(u32(@runs.size))
  spec head = out
  for i, record in @records {
    invariant head.is_prefix_of(out) and out.size == end_of(@records[..i])
    invariant has_records(out, @records[..i])

    put_record(edit out, record)
  }

  spec with_records = out
  for i, run in @runs {
    invariant with_records.is_prefix_of(out) and out.size == end_of(@records) + i * run_size
    invariant has_runs(out, end_of(@records), @runs[..i])

    put_run(edit out, run)
  }

  out
}

fn put_record(edit out: List<u8>, record: Record) {
  claim (old out).is_prefix_of(out)
    and out.size == old out.size + record_head_size + record.name.size
  claim record.is_at(out, old out.size)

  tag.put(edit out, record.id)
  tag.put(edit out, record.parent)
  tag.put(edit out, record.version)
  out.put_le64(u64(record.size))
  out.push(if record.kind == :file { 0 } else { 1 })
  out.push(u8(record.name.size))
  out.extend(record.name)
}

fn put_run(edit out: List<u8>, run: Run) {
  claim (old out).is_prefix_of(out) and out.size == old out.size + run_size
  claim run.is_at(out, old out.size)

  tag.put(edit out, run.file)
  out.put_le32(u32(run.index))
  out.put_le32(u32(run.block))
  out.put_le32(u32(run.count))
}

// Returns none unless the bytes are a ledger that fits this region.
pub fn decode(bytes: [u8], shape: Geometry, region: Region) -> Ledger? {
  claim never panics
  claim if result is some(ledger) {
    ledger.is_spelled_by(bytes) and ledger.is_allowed(shape, region)
  }

  claim every ledger: Ledger {
    if ledger.is_spelled_by(bytes) and ledger.is_allowed(shape, region) { result == ledger }
  }

  if bytes.size < ledger_head_size { return none }
  record_count = bytes.load_le32(16)
  if record_count > shape.records_per_region { return none }

  var records = List<Record>(), rest = bytes[ledger_head_size..]
  for done in 0..record_count {
    invariant records.size == done
      and end_of(records) <= bytes.size
      and rest == bytes[end_of(records)..]
    invariant every ledger: Ledger {
      if ledger.is_spelled_by(bytes) { records == ledger.records[..done] }
    }

    prove every ledger: Ledger {
      if ledger.is_spelled_by(bytes) { ledger.records[done].is_at(rest, 0) }
    }

    record = try decode_record(rest, shape)
    rest = try rest.slice(record_head_size + record.name.size, rest.size)
    records.push(record)
  }

  if rest.size != Int(bytes.load_le32(20)) * run_size { return none }
  ledger = Ledger { records, runs: decode_runs(rest) }
  prove ledger.is_spelled_by(bytes)
  prove every other: Ledger {
    if other.is_spelled_by(bytes) { other == ledger }
  } by {
    spelling_is_unique(other, ledger, bytes)
  }

  if ledger.fits(shape, region) { ledger } else { none }
}

fn decode_record(bytes: [u8], shape: Geometry) -> Record? {
  claim if result is some(record) { record.is_at(bytes, 0) and record.is_allowed(shape) }
  claim every record: Record {
    if record.is_at(bytes, 0) and record.is_allowed(shape) { result == record }
  }

  if bytes.size < record_head_size { return none }
  id = tag.load(bytes, 0)
  size = try Size.of(bytes.load_le64(48))
  kind: Kind = match bytes[56] {
    0 => :file
    1 => :folder
    else => return none
  }

  name = try (try bytes.slice(record_head_size, record_head_size + Int(bytes[57]))).utf8()
  if id == tag.root or size > shape.data_blocks() * block_size { return none }
  if not path.is_name(name) { return none }
  Record { id, parent: tag.load(bytes, 16), name, kind, version: tag.load(bytes, 32), size }
}

fn decode_runs(bytes: [u8]) -> List<Run> {
  claim result.size == bytes.size / run_size and has_runs(bytes, 0, result)

  List.filled_by(bytes.size / run_size, i => {
    at = i * run_size
    Run {
      file: tag.load(bytes, at),
      index: bytes.load_le32(at + 16),
      block: bytes.load_le32(at + 20),
      count: bytes.load_le32(at + 24),
    }
  })
}

// So a ledger that one machine writes never reads as a different one on another.
pub proof fn spelling_is_unique(first: Ledger, second: Ledger, bytes: [u8]) {
  require first.is_spelled_by(bytes), second.is_spelled_by(bytes)
  claim first == second

  records_are_unique(first.records, second.records, bytes)
}

proof fn records_are_unique(first: [Record], second: [Record], bytes: [u8]) {
  require first.size == second.size, has_records(bytes, first), has_records(bytes, second)
  claim first == second

  if first.size > 0 {
    records_are_unique(first[..first.size - 1], second[..first.size - 1], bytes)
  }
}

// A ledger that belongs in a region is never longer than its place there.
pub proof fn fits_its_place(ledger: Ledger, bytes: [u8], shape: Geometry, region: Region) {
  require ledger.belongs_in(shape, region), ledger.is_spelled_by(bytes)
  claim bytes.size <= shape.ledger_blocks * block_size

  runs_are_few(ledger.runs, region * shape.data_per_region, (region + 1) * shape.data_per_region)
}

proof fn runs_are_few(runs: [Run], from: Int, to: Int) {
  require from <= to, are_between(runs, from, to)
  claim runs.size <= to - from

  if runs.last() is some(last) { runs_are_few(runs[..runs.size - 1], from, last.block) }
}
