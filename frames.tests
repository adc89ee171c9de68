fn slot_in(block: u32) -> Slot { Slot { block, offset: 255 } }

fn Frames.blocks_ahead(self) -> List<u32> {
  List.filled_by(@count_ahead(), distance => @ahead(distance).block)
}

test "the slots and the hand are kept when the slots are lengthened" {
  var frames = Frames.new()
  frames.allow_blocks(65_536)
  for block in [u32(1), 2, 65_535] { frames.add(slot_in(block), 3) }
  for block in [u32(1), 4] { frames.turn(slot_in(block)) }
  expect not frames.is_long and frames.blocks_ahead() == [65_535]

  frames.allow_blocks(65_537)
  expect frames.ahead(0) == Slot { block: 65_535, offset: 255 }
  frames.turn(slot_in(65_536))
  expect frames.blocks_ahead() == [1, 4, 65_536]
}
