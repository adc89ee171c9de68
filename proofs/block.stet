// What the operations on a word do to each page's status.

part of block

proof fn zero_is_absent() {
  claim every place in 0..32 { status_in(0, place) == absent } by bits
}

proof fn flipping(word: u64, place: Int, from: Status, to: Status) {
  require 0 <= place < 32, status_in(word, place) == from
  claim every other in 0..32 {
    status_in(word ^ (u64(from ^ to) << (2 * place)), other)
      == if other == place { to } else { status_in(word, other) }
  } by bits
}

proof fn counting_a_change(before: Block, after: Block, offset: u8) {
  require every other: Int {
    other == offset or after.status_at(other) == before.status_at(other)
  }

  claim after.page_count() - Int(after.status_at(offset) != absent)
    == before.page_count() - Int(before.status_at(offset) != absent)

  count_differs_at(
    range_list(0, block_pages),
    offset,
    at => after.status_at(at) != absent,
    at => before.status_at(at) != absent,
  )
}
