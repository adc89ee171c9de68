import random
import ./block { absent }

test "it agrees with a Map, and keeps no stray that has been taken" (seed: u64) {
  var rng = random.new(seed), guessers = Guessers.new(), block = Block.new()
  var model = Map<Slot, u32>()
  guessers.add_block()
  spacing = 1 + rng.below(32)
  for _ in 0..300 {
    slot = Slot { block: 0, offset: u8(rng.below(8) * spacing) }
    task = u32(rng.below(3))
    if model.swap_remove(slot) is some(guesser) {
      expect guessers.get(slot) == guesser
      expect (if guessers.take_if_surely_for(slot, task) { task } else { guessers.take(slot) })
        == guesser
      block.change(slot.offset, guessed, absent)
    } else {
      guessers.add(slot, task, block)
      block.change(slot.offset, absent, guessed)
      model[slot] = task
    }

    expect guessers.strays.all((stray, guesser) => model.get(stray) == guesser)
  }
}
