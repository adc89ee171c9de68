# Notes

## Open questions about the spec
- **Do tasks share pages?** The spec doesn't say. Here a page number names one page of the remote machine, so tasks whose regions overlap share those pages.
- **Can a guess delay a real fault?** "Go ahead of a queued real fault" is read as being about the order of sending. A guess that the link had already begun to send isn't cut off, so a fault may wait for the rest of that one page.
- **What is "the examined window"?** The last 4, 8, 16 and 32 gaps are examined in that order, and the first with a strict majority decides.
- **Should the reach go strictly by a task's own guesses?** It counts them, but doesn't remember which of the pages ahead they are. So a fault on a page that was passed over, being here already, is taken for a fault on a guess: it halves the reach if the page has been evicted since, and it can hide a skipped guess. A bit for each page would be exact up to a reach of 64. But with that, four tasks scanning the same pages wait about seven times as long, and the feed load has a few more misses.
- **Should a guess that another task uses widen its own task's reach?** It's reported as useful, but its own task only finds a hit, and may be judged to have skipped it. Tasks that scan the same pages together wait about ten times as long as one alone, though under 1% as long as with no guessing.
- **Should a stride step over holes in a task's mappings?** Here it doesn't, so a task whose every touch is in a separate region gets no guesses. Stepping over would take a lookup in the mappings for each guess, and a Predictor would have to be given them.
- **Must a task's id from another pager be refused?** If this pager has a task with that number, the call acts on that task. Telling pagers apart would take a name in `Options`, or a grant of `Random` from every importer.
- **Do tasks come and go?** Here they're never removed, and each takes about 700 bytes. A program that has a task for each request should reuse them, or would need a `remove_task`.

## Rules that must always hold
1. A stride is followed only when it holds a strict majority of the examined window.
2. A page that's already on its way, or already here, is never requested again.
3. A guess never leaves its task's mapped regions.
4. A guess never goes ahead of a queued real fault.
5. A decision takes tiny, fixed space, however long a task runs.
6. Every guess that's fetched is reported exactly once: as useful, late or wasted, or as pending until that's known.
7. The reach widens when guesses are used, and is withdrawn when they aren't.

## Other rules that a user would notice
- A fault is any touch that has to wait, or the first touch of a guessed page. Other touches don't feed the trend, so a scan over pages that are partly here may lose its majority.
- A task's second fault in a row on the same page isn't a gap.
- Guesses stop at the first hole in a task's mappings, even if the stride would step over it. Mappings that touch count as one.
- If a task unmaps part of the stretch that it's scanning, its guesses go on in the part that has its next page. If that page is unmapped too, they stop. Guesses that it unmaps count as left behind once it moves on.
- A scan's guesses go on into a newly mapped region only after the task's next fault along the stride.
- An unmapped page stays in local memory until it's evicted, and a fetch that has been sent isn't called back.
- A page takes its frame when it arrives. The oldest page is evicted, except that one which was touched again after its fault goes to the back once.
- A guess is reported for the task that it was fetched for, whichever task touches it first. A task's reach follows only its own faults.
- A page that the task faults on before its guess could be sent is a miss, and not a late guess.
- A real fault that comes at the very moment when the link falls idle goes before any guess.
- A task may touch another page while it's still waiting for one.
- Tasks are never removed. Unmap a finished task's regions, and its report stays readable.
- A pager can have up to 2^32 tasks, and track up to 2^32 - 1 blocks of 256 neighboring pages at once. Beyond that it panics.
