# Notes

## Rules that must always hold
They hold with any number of streams. A named page that's sent is a guess, though it's no stream's.
1. A stride is followed only when it holds a strict majority of its own stream's examined window.
2. A page that's already on its way, or already here, is never requested again.
3. A guess never leaves its task's mapped regions.
4. A guess never goes ahead of a queued real fault.
5. A decision takes tiny, fixed space, however long a task runs.
6. Every guess that's fetched is reported exactly once: as useful, late or wasted, or as pending until that's known.
7. A stream's reach widens when its guesses are used, and is withdrawn when they aren't. But reading records of one length, of three pages or more, never keeps its guessing off for good.
8. A fault goes to exactly one stream. No other stream's gaps, trend, scan or reach changes for it, and no stream's does for naming a page or sending a named page.
9. A task with one stream that names no page gets exactly the answers that a lone Predictor gives.
10. A task's named pages go out in the order in which it named them. Once it has touched a page, nothing is sent for having named that page earlier.

## Other rules that a user would notice
**Faults and streams**
- A task may touch another page while it's still waiting for one.
- A stream's second fault in a row on the same page isn't a gap. It still counts as a fault, and as the stream's latest.
- A stream looks ahead only when it's asked for a guess. It expects only pages that are ahead of its scan's latest fault, and not those that it has gone past.

**Mappings**
- Guesses stop at the first hole in a task's mappings, even if the stride would step over it. Mappings that touch count as one, but a scan's guesses go on into a newly mapped region only after its stream's next fault along the stride.
- An unmap applies to every stream. If it takes part of the stretch that one is scanning, that stream's guesses go on in the part that has its next page. If that page is unmapped too, they stop. Guesses that are unmapped count as left behind once the stream moves on.
- An unmapped page stays in local memory until it's evicted, and a fetch that has been sent isn't called back. A named page that an unmap drops doesn't come back if it's mapped again.

**Shared pages, and reports**
- A page number names one page of the remote machine, so tasks whose regions overlap share those pages. A guess is reported for the task that it was fetched for, whichever task touches it first. A stream's reach follows only its own faults, so a guess that another task uses doesn't widen it, and may be judged to have been skipped.
- A page that the task faults on before its guess could be sent is a miss, and not a late guess.

**Turns at the link**
- A task waits for a turn from when it faults, names a page or sends a guess until that turn comes, even if it has nothing to send. It keeps that place in line when it names a page, and when a touch drops a named page.
- A page that's here when it's named is sent if it's evicted before its turn. A page that's named twice takes two of the 8 places.

**Tasks**
- Tasks are never removed. Unmap a finished task's regions to reuse it. It then has no named pages, and its report stays readable.
