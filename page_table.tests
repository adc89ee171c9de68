import random

test "it agrees with a Map, as it grows and reuses slots" (seed: u64) {
  var rng = random.new(seed), table = PageTable<Int>.new(), model = Map<Page, Int>()
  stride = 1 << rng.below(44)
  for step in 0..600 {
    page = rng.below(200) * stride
    found = table.find(page)
    expect found.map(id => (table.page(id), table.value(id)))
      == model.get(page).map(value => (page, value))

    if found is some(id) {
      table.remove(id)
      model.swap_remove(page)
    } else {
      _ = table.insert(page, step)
      model[page] = step
    }
  }
}

test "a steady turnover of pages needs no more memory" {
  var table = PageTable<Int>.new()
  for page in 0..1000 { table.remove(table.insert(page, 0)) }
  expect table.slots.size == 1
}

test "no stride makes long chains" {
  stride = each(1, 3, 1000, 832_040) << each(0, 4, 9, 14, 18)
  var table = PageTable<Int>.new()
  for i in 0..4000 { _ = table.insert(i * stride, 0) }

  var lengths = List.filled(table.buckets.size, 0)
  for slot in table.slots { lengths[table.bucket_of(slot.page)] += 1 }
  expect lengths.all(length => length <= 10)
}
