test "a card is divided into regions of about 1 MiB, up to the most that a header can stamp" {
  expect for_card(100, none)?.regions == 1
  expect for_card(2 + 4 * 256, none)?.regions == 4
  expect for_card(8 << 20, none)?.regions == max_regions
  expect for_card(max_blocks, none)?.regions == max_regions
}

test "a card that's too small or too large has no geometry" {
  expect for_card(0, none) is none and for_card(9, none) is none and for_card(10, none) is not none
  expect for_card(2 * max_blocks, none) is none
  expect for_card(100, each(-1, 0, 13, max_regions + 1)) is none
}

test "data blocks skip the headers and ledgers" {
  geometry = Geometry(2, 8) else panic("it's large enough")
  expect List.filled_by(geometry.data_blocks(), block => Int(geometry.data_address(block)))
    == [4, 5, 6, 7, 8, 9, 12, 13, 14, 15, 16, 17]
  expect geometry.ledger_address(1, 0) == 10 and geometry.ledger_address(1, 1) == 11
}
