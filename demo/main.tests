test "scans wait far less, and a task with no trend is hardly held up" {
  set_time_limit(120s)
  jobs = feed_jobs()
  without = run(jobs, Options { frames: 4096, max_reach: 0 })
  guessing = run(jobs, Options { frames: 4096 })
  expect without.all(((report, _)) => report.guesses == 0)
  for i in 0..3 { expect 5 * guessing[i].1 < without[i].1 }

  (friends, waited) = guessing[3]
  expect friends.guesses == 0 and 100 * waited < 103 * without[3].1
}

test "a merge hardly waits for its lists once they and its lookups each have a stream" {
  options = Options { frames: 4096 }
  (one, waited_with_one) = run([merge_job(1)], options)[0]
  (five, waited_with_five) = run([merge_job(5)], options)[0]
  expect one.useful == 0 and five.useful > 15_900
  expect 4 * waited_with_five < waited_with_one
}

test "naming each profile a round ahead takes away nearly all the wait that's left" {
  options = Options { frames: 4096 }
  (report, waited) = run([naming_job()], options)[0]
  expect report.misses == 17  // These are the first profile, and four pages of each list.
  expect 100 * waited < run([merge_job(5)], options)[0].1
}

test "the last column is the wait with no naming either" {
  expect rows_for([naming_job()])[0].last() == "96.0 ms"
}
