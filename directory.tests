import random

test "it agrees with a Map, whether or not the numbers fit in a bucket" (seed: u64) {
  var rng = random.new(seed), directory = Directory.new(), model = Map<Size, BlockId>()
  stride = 1 << rng.below(38)
  for _ in 0..600 {
    number = rng.below(40) * stride + rng.below(5)
    expect directory.find(number) == (model.get(number) else no_block)
    if model.swap_remove(number) is some(id) {
      expect directory.number_of(id) == number
      directory.remove(id)
    } else {
      model[number] = directory.add(number)
    }
  }
}

test "numbers that differ only beyond 32 bits aren't confused" {
  var directory = Directory.new()
  added = each(0..4) << 32
  id = directory.add(added)
  for high in 0..1000 {
    expect directory.find(high << 32) == if high << 32 == added { id } else { no_block }
  }

  for low in 1..64 { expect directory.find(low) == no_block }
}

// The strides are in pages, of which a block has 256.
test "no stride makes long chains" {
  stride = each(1, 3, 1000, 832_040) << each(0, 4, 8, 9, 14, 18, 20)
  var directory = Directory.new()
  for i in 0..4000 {
    number = i * stride / 256
    if directory.find(number) == no_block { _ = directory.add(number) }
  }

  var lengths = List.filled(directory.buckets.count(), 0)
  for entry in directory.entries[1..] {
    lengths[bucket_of(entry.number, directory.buckets.bits)] += 1
  }

  expect lengths.all(length => length <= 10)
}
