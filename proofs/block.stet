// What the operations on a word do to each page's status.

part of block

proof fn counting_a_change(before: Block, after: Block, offset: u8) {
  require every other: Int {
    other == offset or after.status_at(other) == before.status_at(other)
  }

  claim after.page_count() - Int(after.status_at(offset) != absent)
    == before.page_count() - Int(before.status_at(offset) != absent)

  count_differs_at(
    range_list(0, block_pages),
    offset,
    at => after.status_at(at) != absent,
    at => before.status_at(at) != absent,
  )
}
