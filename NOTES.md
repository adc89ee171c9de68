# Notes

## Open questions about the spec
- **Do tasks share pages?** The spec doesn't say. Here a page number names one page of the remote machine, so tasks whose regions overlap share those pages.
- **Can a guess delay a real fault?** "Go ahead of a queued real fault" is read as being about the order of sending. A guess that the link had already begun to send isn't cut off, so a fault may wait for the rest of that one page.
- **What is "the examined window"?** The last 4, 8, 16 and 32 gaps are examined in that order, and the first with a strict majority decides.

## Rules that must always hold
1. A stride is followed only when it holds a strict majority of the examined window.
2. A page that's already on its way, or already here, is never requested again.
3. A guess never leaves its task's mapped regions.
4. A guess never goes ahead of a queued real fault.
5. A decision takes tiny, fixed space, however long a task runs.
6. Every guess that's fetched is reported exactly once: as useful, late or wasted, or as pending until that's known.
7. The reach widens when guesses are used, and is withdrawn when they aren't.
