// Where things are on a card.
//
//     | header | header | region 0 | region 1 | ...
//     a region:  | ledger, side 0 | ledger, side 1 | data blocks |
//
// Data blocks are numbered from 0 across the whole card, skipping the headers and ledgers. A
// block's position on the card itself is called its address.

must not panic

import ../card { block_size }

pub const header_copies = 2
pub const max_regions = 192     // This many stamps fit in a header.
pub const max_blocks = 1 << 32  // A ledger stores a block's number in 32 bits.
pub const max_name_size = 255

// The sizes of a ledger's parts, in bytes.
pub const ledger_head_size = 24
pub const max_record_size = 58 + max_name_size
pub const run_size = 28

const min_region_blocks = 8
const blocks_per_record = 8
const default_region_blocks = 256

pub type RegionCount = Int where 1 <= it <= max_regions
pub type Region = Int where 0 <= it < max_regions
pub type Side = Int where 0 <= it <= 1
type BlockCount = Int where 1 <= it < max_blocks

pub type Geometry {
  pub readonly regions: RegionCount,
  pub readonly region_blocks: BlockCount,
  pub readonly records_per_region: BlockCount,
  pub readonly ledger_blocks: BlockCount,
  pub readonly data_per_region: BlockCount,
} where region_blocks == 2 * ledger_blocks + data_per_region
  // The rest follows from the two numbers that a header stores.
  claim min_region_blocks <= @region_blocks <= (max_blocks - header_copies) / @regions
  claim @records_per_region == max(8, @region_blocks / blocks_per_record)
  claim @ledger_blocks
    == (
      ledger_head_size + @records_per_region * max_record_size + @region_blocks * run_size
    ).ceil_div(block_size)
  // A ledger has room for all of its records even if every data block is a run of its own, so a
  // save never fails because a file is scattered or a name is long.
  claim ledger_head_size + @records_per_region * max_record_size + @data_per_region * run_size
    <= @ledger_blocks * block_size

// Returns none if the regions would be too small to use, or the card too large to number.
pub fn Geometry.new(regions: Int, region_blocks: Int) -> Geometry? {
  if not 1 <= regions <= max_regions { return none }
  if not min_region_blocks <= region_blocks <= (max_blocks - header_copies) / regions {
    return none
  }

  records_per_region = max(8, region_blocks / blocks_per_record)
  ledger_size = ledger_head_size + records_per_region * max_record_size + region_blocks * run_size
  ledger_blocks = ledger_size.ceil_div(block_size)
  data_per_region = region_blocks - 2 * ledger_blocks
  Geometry { regions, region_blocks, records_per_region, ledger_blocks, data_per_region }
}

// Divides a card into equal regions. By default they are of 1 MiB, or larger on a large card.
pub fn for_card(block_count: Size, wanted_regions: Int?) -> Geometry? {
  usable = block_count - header_copies
  regions = wanted_regions else (usable / default_region_blocks).clamp(1, max_regions)
  if regions < 1 { none } else { Geometry(regions, usable / regions) }
}

pub fn Geometry.data_blocks(self) -> Size { @regions * @data_per_region }

pub fn Geometry.max_records(self) -> Size { @regions * @records_per_region }

// The address of a region's first block. One past the last region, it's the size of the whole.
pub fn Geometry.region_address(self, region: Int) -> Size {
  require 0 <= region <= max_regions

  header_copies + region * @region_blocks
}

pub fn Geometry.ledger_address(self, region: Region, side: Side) -> Size {
  @region_address(region) + side * @ledger_blocks
}

pub fn Geometry.region_of(self, block: Int) -> Region {
  require 0 <= block < @data_blocks()

  block / @data_per_region
}

pub fn Geometry.data_address(self, block: Int) -> Size {
  require 0 <= block < @data_blocks()

  @ledger_address(@region_of(block), 1) + @ledger_blocks + block % @data_per_region
}

pub proof fn is_made_again(geometry: Geometry) {
  claim Geometry(geometry.regions, geometry.region_blocks) == geometry
}

// File data never lands on a header or a ledger.
pub proof fn data_avoids_bookkeeping(geometry: Geometry, block: Size, region: Region, side: Side) {
  require block < geometry.data_blocks()

  spec address = geometry.data_address(block)
  spec ledger = geometry.ledger_address(region, side)

  claim header_copies <= address < geometry.region_address(geometry.regions)
  claim not ledger <= address < ledger + geometry.ledger_blocks
}

// Two data blocks never share an address.
pub proof fn data_blocks_are_apart(geometry: Geometry, first: Size, second: Size) {
  require first < second < geometry.data_blocks()
  claim geometry.data_address(first) < geometry.data_address(second)
}
