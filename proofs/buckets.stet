// What the operations on a bucket's bits do.

part of buckets

proof fn matching_a_head(id: BlockId, stored: Size, number: Size, bits: BucketBits) {
  spec first = Int(head_of(id, stored, 1 << bits)) ^ (number & -(1 << bits))
  claim if id < 1 << bits and stored < 1 << 32 and first < 1 << bits {
    first == id and stored >> bits == number >> bits
  } by bits
}

proof fn unmixing(a: Size, b: Size, mix: Size, bits: BucketBits) {
  require a >> bits == b >> bits
  claim (a < 1 << bits) == (b < 1 << bits) by bits
  claim if (mix ^ a) & ((1 << bits) - 1) == (mix ^ b) & ((1 << bits) - 1) { a == b } by bits
}

proof fn head_names_its_block(id: BlockId, stored: Size, number: Size, bits: BucketBits) {
  spec first = Int(head_of(id, stored, 1 << bits)) ^ (number & -(1 << bits))

  require id < 1 << bits, stored < 1 << 32, bucket_of(stored, bits) == bucket_of(number, bits)

  claim if first < 1 << bits { first == id and stored == number }

  matching_a_head(id, stored, number, bits)
  if first < 1 << bits { unmixing(stored, number, mixed(number >> bits), bits) }
}
