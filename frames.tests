fn arrivals_in(blocks: [u32]) -> List<Flight> {
  blocks.map(block => Flight { slot: Slot { block, offset: 255 }, arrives_at: 0 })
}

fn Frames.blocks_ahead(self) -> List<u32> {
  var blocks = List<u32>()
  @look_ahead(9, slot => blocks.push(slot.block))
  blocks
}

test "the slots and the hand are kept when the slots are lengthened" {
  var frames = Frames.new()
  frames.allow_blocks(65_536)
  frames.add(arrivals_in([1, 2, 65_535]), 3)
  frames.sweep(arrivals_in([4]), slot => slot.block != 1)
  expect not frames.is_long and frames.blocks_ahead() == [65_535]

  frames.allow_blocks(65_537)
  expect frames.ahead(0) == Slot { block: 65_535, offset: 255 }
  frames.sweep(arrivals_in([65_536]), _ => true)
  expect frames.blocks_ahead() == [1, 4, 65_536]
}
