# Reviews

## 2027-01-08, of 5f26bd4 (named pages)
One bug, which is slow work and needs a large `max_reach`. No wrong answer and no panic was seen.

### What was tried
- A caller outside the project, added by `stet add`, was compared with a separate model in 3,000 made-up runs. Every answer, refusal, event, report and stream summary agreed. The runs had 1 to 70 tasks at the start, 1 to 8 streams, 1 to 5,000 frames, pages up to the last, and a mix of naming, unmaps, shared pages, ties and watched calls. The model was written after reading the code, so it may share a misreading.
- For time and memory: up to 200,000 tasks that name pages behind a long queue of faults, strides from 1 to 2^32, and millions of scattered pages. All were quick, and took about the memory that README.md says.
- README.md's four examples and the demo print what it says. The feed load, which names no page, has the same digest and about the same time as before naming.

### Bug: with a large `max_reach`, the time for a run grows with the square of its length
**Input.** `Options { frames: 1 << 20, max_reach: 1 << 20 }`, as a user would give to leave the reach unlimited. One task, with one stream and every page mapped, reads a list in chunks of 16 pages, newest chunk first and each chunk forward. So for i from 0 to 999,999 it touches `100_000_000 - (i / 16 + 1) * 16 + i % 16`. The first touch is at 0, and each later one is 100 ns after the one before is ready.

**Right answer.** It should take seconds at most. With a `max_reach` of 32, the same touches give the same report and the same total wait in 0.13 s. The option is allowed, and README.md gives no cost for raising it.

**What it did.** It took 182 s. The first 125,000, 250,000 and 500,000 touches took 2.8, 12 and 51 s. With a `max_reach` of 65,536, the million took 28 s.

### For the owner to decide
Each follows the rules as they're written, but could hurt a user. The link and the reach are the defaults, unless it says otherwise.
1. **Guessing can make a loop that fits in memory wait 15 times as long.** With 4,096 frames and more pages mapped, a task reads pages 0 to 4,095 a hundred times, working 100 ns on each. With no guessing it fetches each page once, and waits 19.7 ms. With guessing it fetches every page again on every pass, 410,786 in all, and waits 287.7 ms. The report shows only 0.3% of the guesses as wasted. A loop of 4,064 pages is fine.
2. **A task that names badly can push out another task's pages for as long as it likes.** With 4,096 frames, one task makes 100,000 random touches among 3,000 pages, 10,000 ns apart, and has 3,000 misses. If a second names 8 new pages after each of those and never touches them, the first has 84,637. The second wastes 796,343 guesses, and is never held back.
3. **A named page can be fetched again after the task has read it.** With 2 frames and no latency, a task names 500 at time 0, and touches 500, 7 and 90 at 0, 800 and 1,600. Page 500 is a miss, is evicted, and is then sent as a guess at 2,400. NOTES.md reads as if a page that's touched before it's sent is always dropped.
4. **Naming a page that's here doesn't keep it here.** With 2 frames that hold 500 and then 7, a task names 500 and 90. Page 500 is dropped in its turn, page 90 evicts it, and its touch is a miss. Pages that are here also use up the 8 places until that turn, so naming 8 of them has a ninth, absent page refused. Both belong to the first open question in NOTES.md.
5. **A scan gets no help if every third page is already here.** With those pages of 0 to 2,999 touched first in random order, a scan of them all has 2,000 misses and no guess. NOTES.md names this gap.

### What's called proved
Three slips were tried in a copy, and each passed all the claims of the function that it was in: `advance` sending a guess at the very moment of a fault, the pager taking a nanosecond off the link's arrival times, and `Pager.unmap` stopping the streams' guesses everywhere. The program has none of these faults, but those parts are only tested.
