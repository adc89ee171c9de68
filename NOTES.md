# Notes

## Open questions about the spec
None.

## Rules that must always hold
They hold with any number of streams. A named page that's sent is a guess, though it's no stream's.
1. A stride is followed only when it holds a strict majority of its own stream's examined window.
2. A page that's already on its way, or already here, is never requested again.
3. A guess never leaves its task's mapped regions.
4. A guess never goes ahead of a queued real fault.
5. A decision takes tiny, fixed space, however long a task runs.
6. Every guess that's fetched is reported exactly once: as useful, late or wasted, or as pending until that's known.
7. A stream's reach widens when its guesses are used, and is withdrawn when they aren't.
8. A fault goes to exactly one stream, and changes nothing in any other stream's gaps, trend, scan or reach.
9. A task with one stream that names no page gets exactly the answers that a lone Predictor gives. The support for several streams mustn't slow it down, or take much space from it.
10. Naming a page, and sending it, changes no stream's gaps, trend, scan or reach.
11. A task's named pages go out in the order in which it named them.
12. A program that never names a page needs no change for naming, and gets the same answers, at the same speed and in about the same space.
13. Reading records of one length, of three pages or more, never keeps a stream's guessing off for good.
14. Once a task has touched a page, nothing is sent for its earlier namings of that page.

## Other rules that a user would notice
- A page number names one page of the remote machine, so tasks whose regions overlap share those pages.
- A fault is any touch that has to wait, or the first touch of a guessed page. Other touches don't feed the trend.
- A stream's second fault in a row on the same page isn't a gap. It still counts as a fault, and as the stream's latest.
- A stream expects only pages that are ahead of its scan's latest fault, and not those that it has gone past.
- A stream looks ahead only when it's asked for a guess. So in a task's turn, those after the one that gives the guess don't.
- Guesses stop at the first hole in a task's mappings, even if the stride would step over it. Mappings that touch count as one.
- An unmap applies to every stream. If it takes part of the stretch that one is scanning, that stream's guesses go on in the part that has its next page. If that page is unmapped too, they stop. Guesses that are unmapped count as left behind once the stream moves on.
- A scan's guesses go on into a newly mapped region only after its stream's next fault along the stride.
- An unmapped page stays in local memory until it's evicted, and a fetch that has been sent isn't called back.
- A page takes its frame when it arrives. The oldest page is evicted, except that one which was touched again after its fault goes to the back once.
- A guess is reported for the task that it was fetched for, whichever task touches it first. A stream's reach follows only its own faults, so a guess that another task uses doesn't widen it, and may be judged to have been skipped.
- A stream counts its guesses, but doesn't remember which of the pages ahead they are. So a fault on a page that was passed over, being here already, is taken for a fault on a guess: it halves the reach if the page has been evicted since, and it can hide a skipped guess.
- A task waits for a turn from its fault, its naming or its last guess until that turn comes, even if it has nothing to send. Naming a page keeps that place in line, and so does a touch that drops a naming.
- A page that's here when it's named is sent if it's evicted before its turn. A page that's named twice takes two of the 8 places.
- A named page that's dropped by an unmap doesn't come back if it's mapped again, so a task that's reused starts with none.
- A stream that looks ahead to a page which was named and sent passes over it, like any other that's here or on its way.
- A page that the task faults on before its guess could be sent is a miss, and not a late guess.
- A real fault that comes at the very moment when the link falls idle goes before any guess. A guess that the link had already begun to send isn't cut off, so a fault may wait for the rest of that one page.
- A task may touch another page while it's still waiting for one.
- Tasks are never removed, so a program that has a task for each request should reuse them. Unmap a finished task's regions, and its report stays readable.
- A task's id from another pager acts on this pager's task with that number, if it has one.
- A pager can have up to 2^32 tasks, and track up to 2^32 - 1 blocks of 256 neighboring pages at once. Beyond that it panics.
