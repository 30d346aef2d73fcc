// Why a save's writes miss all that the header leads to.

part of store

proof fn free_block_is_spare(current: Header, used: Bitmap, block: Size) {
  require block < used.size == current.geometry.data_blocks(), not used.has(block)

  spec address = current.geometry.data_address(block)
  claim spares(current, used, address, address + 1)

  prove spares_ledgers(current, address, address + 1) by {
    prove every region, stamp in current.stamps {
      not current.geometry.ledger_address(region, stamp.side)
        <= address
        < current.geometry.ledger_address(region, stamp.side) + current.geometry.ledger_blocks
    } by {
      geometry.data_avoids_bookkeeping(current.geometry, block, region, stamp.side)
    }
  }

  prove every other in 0..used.size {
    other == block or current.geometry.data_address(other) != address
  } by {
    if other != block {
      geometry.data_blocks_are_apart(current.geometry, min(block, other), max(block, other))
    }
  }
}

proof fn other_side_is_spare(current: Header, region: Region, blocks: Size) {
  require region < current.stamps.size, blocks <= current.geometry.ledger_blocks

  spec address = current.geometry.ledger_address(region, 1 - current.stamps[region].side)
  claim spares_ledgers(current, address, address + blocks)
  claim spares_all_data(current.geometry, address, address + blocks)

  prove every block in 0..current.geometry.data_blocks() {
    not address <= current.geometry.data_address(block) < address + blocks
  } by {
    geometry.data_avoids_bookkeeping(
      current.geometry,
      block,
      region,
      1 - current.stamps[region].side,
    )
  }
}
