// Runs the feed builder's load until local memory has turned over a few times. The digest is of the
// answers that tests/unbatched_pager.tests gives for the same load.

import ../bench/feed as bench

fn main() {
  result = bench.run(5_000_000)
  if result.digest != 0x3f70_91d6_11db_55c6 { panic("the answers have changed: {result.report}") }
}
