// The pages that are here, and those that are on their way.
//
// A page takes a frame when it arrives. If none is free, the oldest page is evicted, except that
// one which has been touched again gets a second chance and goes to the back.

import ./pages { Page }

pub type FrameCount = Int where it >= 1

pub data Entry {
  arrives_at: Int,
  guesser: u32?,            // The task that it was fetched ahead for, until some task touches it.
  is_marked: Bool = false,  // Whether it has earned a second chance.
}

type Arrival { page: Page, at: Int }

// Each page in `entries` is in one of the two queues, which both have the oldest first.
pub type Memory {
  frames: FrameCount,
  entries: Map<Page, Entry>,
  arriving: Deque<Arrival>,
  resident: Deque<Page>,
}

pub fn Memory.new(frames: FrameCount) -> Memory {
  Memory { frames, entries: Map(), arriving: Deque(), resident: Deque() }
}

// Whether a page is here or on its way.
pub fn Memory.has(self, page: Page) -> Bool { @entries.has(page) }

pub fn Memory.get(self, page: Page) -> edit Entry? { @entries.get(page) }

// Notes that an absent page is on its way. Pages have to be added in the order that they'll arrive.
pub fn Memory.add(edit self, page: Page, entry: Entry) {
  @entries[page] = entry
  @arriving.push_back(Arrival { page, at: entry.arrives_at })
}

// Gives a frame to each page that has arrived by now, and reports the pages that made way.
pub fn Memory.receive(edit self, now: Int, evicted: fn(Page, Entry)) {
  while @arriving.first() is some(arrival) and arrival.at <= now {
    @arriving.pop_front()
    if @resident.size == @frames { @evict(evicted) }
    @resident.push_back(arrival.page)
  }
}

fn Memory.evict(edit self, evicted: fn(Page, Entry)) {
  while @resident.pop_front() is some(page) {
    edit entry = @entries[page]
    if not entry.is_marked {
      evicted(page, entry)
      @entries.swap_remove(page)
      return
    }

    entry.is_marked = false
    @resident.push_back(page)
  }
}
