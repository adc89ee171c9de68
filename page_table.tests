import random

fn PageTable.insert(edit self, page: Page, guesser: u32? = none) -> Slot {
  @add(page, @find(page), 0, guesser)
}

test "it agrees with a Map, as it grows and reuses blocks" (seed: u64) {
  var rng = random.new(seed), table = PageTable.new(), model = Map<Page, (Status, u32)>()
  stride = 1 << rng.below(if rng.chance(0.5) { 8 } else { 44 })
  for _ in 0..600 {
    page = rng.below(200) * stride
    slot = table.find(page)
    if model.swap_remove(page) is some((status, task)) {
      expect table.page(slot) == page and table.status(slot) == status
      if status == guessed { expect table.take_guesser(slot) == task }
      table.remove(slot, status)
    } else {
      expect table.status(slot) == absent
      (is_guess, task) = (rng.chance(0.5), u32(rng.below(3)))
      _ = table.insert(page, if is_guess { task } else { none })
      model[page] = (if is_guess { guessed } else { used }, task)
    }
  }

  expect table.strays.all((page, task) => model.get(page) == (guessed, task))
}

test "a steady turnover of pages needs no more memory" {
  var table = PageTable.new()
  for page in 0..1000 { table.remove(table.insert(page), used) }
  expect table.blocks.size == 2  // One of them is `no_block`.
}

test "no stride makes long chains" {
  stride = each(1, 3, 1000, 832_040) << each(0, 4, 8, 9, 14, 18, 20)
  var table = PageTable.new()
  for i in 0..4000 { _ = table.insert(i * stride) }

  var lengths = List.filled(table.buckets.size, 0)
  for block in table.blocks[1..] { lengths[table.bucket_of(block.number)] += 1 }
  expect lengths.all(length => length <= 10)
}
