# Reviews

## 2027-01-08, of 5f26bd4 (named pages)
One bug, which is slow work and needs a large `max_reach`. No wrong answer and no panic was seen.

### What was tried
- A caller outside the project, added by `stet add`, was compared with a separate model in 3,000 made-up runs. Every answer, refusal, event, report and stream summary agreed. The runs had 1 to 70 tasks at the start, 1 to 8 streams, 1 to 5,000 frames, pages up to the last, and a mix of naming, unmaps, shared pages, ties and watched calls. The model was written after reading the code, so it may share a misreading.
- For time and memory: up to 200,000 tasks that name pages behind a long queue of faults, strides from 1 to 2^32, and millions of scattered pages. All were quick, and took about the memory that README.md says.
- README.md's four examples and the demo print what it says. The feed load, which names no page, has the same digest and about the same time as before naming.

### Bug: with a large `max_reach`, the time for a run grows with the square of its length
**Input.** `Options { frames: 1 << 20, max_reach: 1 << 20 }`, as a user would give to leave the reach unlimited. One task, with one stream and every page mapped, reads a list in chunks of 16 pages, newest chunk first and each chunk forward. So for i from 0 to 999,999 it touches `100_000_000 - (i / 16 + 1) * 16 + i % 16`. The first touch is at 0, and each later one is 100 ns after the one before is ready.

**Right answer.** It should take seconds at most. With a `max_reach` of 32, the same touches give the same report and the same total wait in 0.13 s. The option is allowed, and README.md gives no cost for raising it.

**What it did.** It took 182 s. The first 125,000, 250,000 and 500,000 touches took 2.8, 12 and 51 s. With a `max_reach` of 65,536, the million took 28 s.

### For the owner to decide
Each follows the rules as they're written, but could hurt a user. The link and the reach are the defaults, unless it says otherwise.
1. **Guessing can make a loop that fits in memory wait 15 times as long.** With 4,096 frames and more pages mapped, a task reads pages 0 to 4,095 a hundred times, working 100 ns on each. With no guessing it fetches each page once, and waits 19.7 ms. With guessing it fetches every page again on every pass, 410,786 in all, and waits 287.7 ms. The report shows only 0.3% of the guesses as wasted. A loop of 4,064 pages is fine.
2. **A task that names badly can push out another task's pages for as long as it likes.** With 4,096 frames, one task makes 100,000 random touches among 3,000 pages, 10,000 ns apart, and has 3,000 misses. If a second names 8 new pages after each of those and never touches them, the first has 84,637. The second wastes 796,343 guesses, and is never held back.
3. **A named page can be fetched again after the task has read it.** With 2 frames and no latency, a task names 500 at time 0, and touches 500, 7 and 90 at 0, 800 and 1,600. Page 500 is a miss, is evicted, and is then sent as a guess at 2,400. NOTES.md reads as if a page that's touched before it's sent is always dropped.
4. **Naming a page that's here doesn't keep it here.** With 2 frames that hold 500 and then 7, a task names 500 and 90. Page 500 is dropped in its turn, page 90 evicts it, and its touch is a miss. Pages that are here also use up the 8 places until that turn, so naming 8 of them has a ninth, absent page refused. Both belong to the first open question in NOTES.md.
5. **A scan gets no help if every third page is already here.** With those pages of 0 to 2,999 touched first in random order, a scan of them all has 2,000 misses and no guess. NOTES.md names this gap.

### What's called proved
Three slips were tried in a copy, and each passed all the claims of the function that it was in: `advance` sending a guess at the very moment of a fault, the pager taking a nanosecond off the link's arrival times, and `Pager.unmap` stopping the streams' guesses everywhere. The program has none of these faults, but those parts are only tested.

## 2027-01-08, of cdcdb44 (a second look, where the first didn't)
One bug: a program that uses the `Pager` can't be released. No wrong answer and no panic was seen.

### What was tried
- An importer's own commands: `stet check`, `run`, `build` and `release`, in new projects that added the package as README.md says.
- 3,000 made-up runs were each repeated in 11 forms that should change no answer, and none did. The pages were mirrored at the last page, moved across 2^40, or spread up to 2^36 apart. The clock began near 2^62, or the link was slowed until its latency was near 2^32. The touches were watched, the advances were split, idle tasks were added, or the pager was copied as it ran. The options included 127 to 129 frames, the most frames and the largest `max_reach`.
- A lone `Predictor` and a single `Streams` agreed with each other and with a recount of every window in 2,000 runs, with unmaps and any `found`. None of their 636,154 guesses was unmapped or already fetched.
- With 5 million faults queued at once, each touch of a page in the backlog was ready at the time worked out by hand. That, 100 tasks that share one scan, and 117 strides chosen to crowd a hash table were all quick.
- A watcher can't leave a call half done by failing, since the compiler refuses one that may fail.

### Bug: a program that uses the `Pager` can't be released
**Input.** Make a project with `stet new DIR tool`, remove its sample's code and tests and its `limits` block, and run `stet add PATH/TO/THIS/FOLDER remote/prefetch`. Put README.md's first example in src/main.stet, unchanged, and run `stet release`.

**Right answer.** It should write out/main. SPEC.md asks for a package that other programs import, and `stet release` is how a program ships. `stet run` prints the example's answer.

**What it did.** It exited with 1, and built nothing:

```text
release: FAILED: 2 claims aren't proved (deps/remote.prefetch/buckets.stet:22, deps/remote.prefetch/buckets.stet:98).
```

It says that the search reached its limit in `Buckets.set_first`, and that this holds up 130 more claims. It's the same with `--fresh` on an idle machine (86 s), with the example of naming, under another scope's name, and with the package as it was before naming (23d0160). Copying this project's saved proof of that function into the importer's proofs/found/ didn't help. The examples of `Predictor` and `Streams` do release. So does the package itself, so nothing in this project shows the failure.

### For the owner to decide
The link and the reach are the defaults.
1. **One wasted guess can turn guessing off for as long as a task reads records of 9, 5 or 3 pages.** With 4,096 frames, a task reads 10,000 records of 9 pages, which begin 1,000 pages apart, and works 1,000 ns on each page. It has 20,002 misses, and waits 130 ms. If it first reads one record of 4 pages, all 90,000 touches are misses, all 10,000 guesses go unused, and it waits 432 ms. That follows README.md's rule, but the eighth fault that earns a trial is always a record's last page. The other lengths from 4 to 19 recover at once.
2. **Each call of `touch` in an importer's code adds seconds to its `stet check`.** With 10 calls in `main` it took about 35 s after each edit, and with 40 about 100 s. The 40 took 1 s as calls of `touch_watching`, and 8 s through one function of the caller's own. README.md doesn't mention this.
3. **`report()` takes time for every task that was ever added,** where README.md says about 100 ns. A program that adds a task for each of 100,000 requests of 10 touches takes 0.1 s, or 61 s if it reads `report()` after each request. NOTES.md does advise reusing tasks.
