// What the operations on a bucket's bits do.

part of buckets

proof fn setting_a_bit(word: u64, at: Int) {
  require 0 <= at < 64
  claim every other in 0..64 {
    has_bit_at(word | (u64(1) << at), other) == (other == at or has_bit_at(word, other))
  } by bits
}

proof fn head_holds_its_id(id: BlockId, number: Size, bits: BucketBits) {
  require id < 1 << bits
  claim id_in(head_of(id, number, 1 << bits), 1 << bits) == id by bits
}

proof fn matching_a_head(id: BlockId, stored: Size, number: Size, bits: BucketBits) {
  spec first = Int(head_of(id, stored, 1 << bits)) ^ (number & -(1 << bits))
  claim if id < 1 << bits and stored < 1 << 32 and first < 1 << bits {
    first == id and stored >> bits == number >> bits
  } by bits
}

proof fn unmixing(a: Size, b: Size, mix: Size, bits: BucketBits) {
  require a >> bits == b >> bits
  claim (a < 1 << bits) == (b < 1 << bits) by bits
  claim if (mix ^ a) & ((1 << bits) - 1) == (mix ^ b) & ((1 << bits) - 1) { a == b } by bits
}

proof fn head_names_its_block(id: BlockId, stored: Size, number: Size, bits: BucketBits) {
  spec first = Int(head_of(id, stored, 1 << bits)) ^ (number & -(1 << bits))

  require id < 1 << bits, stored < 1 << 32, bucket_of(stored, bits) == bucket_of(number, bits)

  claim if first < 1 << bits { first == id and stored == number }

  matching_a_head(id, stored, number, bits)
  if first < 1 << bits { unmixing(stored, number, mixed(number >> bits), bits) }
}
