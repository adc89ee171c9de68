import random

fn PageTable.insert(edit self, page: Page, guesser: u32? = none) -> Slot {
  @add(page, @find(page), guesser)
}

test "it agrees with a Map, as it grows and reuses blocks" (seed: u64) {
  var rng = random.new(seed), table = PageTable.new(), model = Map<Page, (Status, u32)>()
  stride = 1 << rng.below(if rng.chance(0.5) { 8 } else { 44 })
  var hint = Hint.new()
  for _ in 0..600 {
    page = rng.below(200) * stride
    slot = table.find(page)
    expect table.find_near(page, edit hint) == slot
    if model.swap_remove(page) is some((status, task)) {
      expect table.page(slot) == page and table.status(slot) == status
      if status == guessed { expect table.take_guess(slot) == task }
      table.remove(slot)
    } else {
      expect table.status(slot) == absent
      (is_guess, task) = (rng.chance(0.5), u32(rng.below(3)))
      _ = table.insert(page, if is_guess { task } else { none })
      model[page] = (if is_guess { guessed } else { used }, task)
    }
  }
}

test "a steady turnover of pages needs no more memory" {
  var table = PageTable.new()
  for page in 0..1000 { table.remove(table.insert(page)) }
  expect table.blocks.size == 2  // One of them is `no_block`.
}

test "a large table frees its empty blocks, but not one that was filled again" {
  var table = PageTable.new()
  for i in 0..5000 { _ = table.insert(i * block_pages) }
  for i in 0..5000 {
    for _ in 0..=i % 3 {
      table.remove(table.find(i * block_pages))
      _ = table.insert(i * block_pages)
    }

    if i % 2 == 0 {
      table.remove(table.find(i * block_pages))
      _ = table.insert((i + 5000) * block_pages)
    }
  }

  for i in 0..10_000 {
    is_kept = i % 2 == Int(i < 5000)
    expect table.status(table.find(i * block_pages)) == if is_kept { used } else { absent }
  }

  expect table.blocks.size <= 5005
}
