# Notes

## Open questions about the spec
- **Do tasks share pages?** The spec doesn't say. Here a page number names one page of the remote machine, so tasks whose regions overlap share those pages.
- **Can a guess delay a real fault?** "Go ahead of a queued real fault" is read as being about the order of sending. A guess that the link had already begun to send isn't cut off, so a fault may wait for the rest of that one page.
- **What is "the examined window"?** The last 4, 8, 16 and 32 gaps are examined in that order, and the first with a strict majority decides.

## Rules that must always hold
1. A stride is followed only when it holds a strict majority of the examined window.
2. A page that's already on its way, or already here, is never requested again.
3. A guess never leaves its task's mapped regions.
4. A guess never goes ahead of a queued real fault.
5. A decision takes tiny, fixed space, however long a task runs.
6. Every guess that's fetched is reported exactly once: as useful, late or wasted, or as pending until that's known.
7. The reach widens when guesses are used, and is withdrawn when they aren't.

## Other rules that a user would notice
- A fault is any touch that has to wait, or the first touch of a guessed page. Other touches don't feed the trend, so a scan over pages that are partly here may lose its majority.
- A task's second fault in a row on the same page isn't a gap.
- Guesses stop at the first hole in a task's mappings, even if the stride would step over it. Mappings that touch count as one.
- If a task unmaps part of the stretch that it's scanning, its guesses go on in the part that has its next page. If that page is unmapped too, they stop. Guesses that it unmaps count as left behind once it moves on.
- A scan's guesses go on into a newly mapped region only after the task's next fault along the stride.
- An unmapped page stays in local memory until it's evicted, and a fetch that has been sent isn't called back.
- A page takes its frame when it arrives. The oldest page is evicted, except that one which was touched again after its fault goes to the back once.
- A guess is reported for the task that it was fetched for, whichever task touches it first. A task's reach follows only its own faults.
- A page that the task faults on before its guess could be sent is a miss, and not a late guess.
- A real fault that comes at the very moment when the link falls idle goes before any guess.
- A task may touch another page while it's still waiting for one.
- Tasks are never removed. Unmap a finished task's regions, and its report stays readable.
- A pager can have up to 2^32 tasks, and track up to 2^32 - 1 blocks of 256 neighboring pages at once. Beyond that it panics.
