// The pages that are here, and those that are on their way.
//
// A page takes a frame when it arrives. If none is free, the oldest page is evicted, except that
// one which has been touched again gets a second chance and goes to the back.

import ./page_table { PageTable, SlotId }
import ./pages { Page }

// How many evictions ahead to start loading a page's bucket.
const lookahead = 8

pub type FrameCount = Int where it >= 1

pub type Status =
  | guessed  // It was fetched ahead, and no task has touched it.
  | used
  | used_again  // It has earned a second chance.

// `task` is the one that the page was fetched for.
pub data Entry { arrives_at: Int, task: u32, status: Status }

// Each page in `entries` is in one of the two queues, which both have the oldest first.
pub type Memory {
  frames: FrameCount,
  entries: PageTable<Entry>,
  arriving: Deque<SlotId>,
  resident: Deque<SlotId>,
}

pub fn Memory.new(frames: FrameCount) -> Memory {
  Memory { frames, entries: PageTable.new(), arriving: Deque(), resident: Deque() }
}

// Whether a page is here or on its way.
pub fn Memory.has(self, page: Page) -> Bool { @entries.find(page) is not none }

pub fn Memory.get(self, page: Page) -> edit Entry? { @entries.value(try @entries.find(page)) }

// Notes that an absent page is on its way. Pages have to be added in the order that they'll arrive.
pub fn Memory.add(edit self, page: Page, entry: Entry) {
  @arriving.push_back(@entries.insert(page, entry))
}

// Gives a frame to each page that has arrived by now, and reports the pages that made way.
pub fn Memory.receive(edit self, now: Int, evicted: fn(Page, Entry)) {
  while @arriving.first() is some(id) and @entries.value(id).arrives_at <= now {
    @arriving.pop_front()
    if @resident.size == @frames { @evict(evicted) }
    @resident.push_back(id)
  }
}

fn Memory.evict(edit self, evicted: fn(Page, Entry)) {
  if @resident.size > 2 * lookahead {
    @entries.preload_slot(@resident[2 * lookahead])
    @entries.preload_bucket(@resident[lookahead])
  }

  while @resident.pop_front() is some(id) {
    if @entries.value(id).status != :used_again {
      evicted(@entries.page(id), @entries.value(id))
      @entries.remove(id)
      return
    }

    @entries.value(id).status = :used
    @resident.push_back(id)
  }
}
