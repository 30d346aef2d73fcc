fn sample(change: u64, regions: Int = 3) -> Header {
  shape = Geometry(regions, 64) else panic("it's large enough")
  stamps = List.filled_by(regions, i => Stamp { change, checksum: u64(i), size: 24, side: i % 2 })
  Header { card: Tag { mount: 7, serial: 1 }, change, geometry: shape, stamps }
}

test "a header reads back, even with the most regions" {
  header = sample(5, each(1, geometry.max_regions))
  expect newest(header.encode() + header.encode()) == Newest { header, side: 0 }
}

test "the later copy counts" {
  expect newest(sample(5).encode() + sample(6).encode()) == Newest { header: sample(6), side: 1 }
  expect newest(sample(6).encode() + sample(5).encode()) == Newest { header: sample(6), side: 0 }
}

test "a copy with a wrong bit is passed over" {
  var copies = sample(6).encode() + sample(5).encode()
  copies[each(0, 8, 32, 60, block_size - 1)] ^= 1
  expect newest(copies) == Newest { header: sample(5), side: 1 }

  copies[block_size + 60] ^= 1
  expect newest(copies) fails :damaged
}

test "a blank card isn't formatted" {
  expect newest(List.filled(2 * block_size, u8(0))) fails :not_formatted
}

test "a stamp can't claim a ledger larger than its place" {
  var header = sample(1)
  header.stamps[0].size = 1 << 20
  expect newest(header.encode() + header.encode()) fails :damaged
}
