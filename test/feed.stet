// Runs the feed builder's load until local memory has turned over a few times. The digest is of the
// answers that the pager gave before it was tuned.

import ../bench/feed as bench

fn main() {
  result = bench.run(5_000_000)
  if result.digest != 0xa831_3d3f_815a_8d06 { panic("the answers have changed: {result.report}") }
}
