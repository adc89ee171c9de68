// The pages that have been requested and don't have a frame yet, in the order that they arrive.

import ./block { Slot }

// A link usually has only a few pages on their way, and those are searched one by one.
const longest_search = 24

// Slots fall into this many groups, and most groups have nothing to search for.
const slot_groups = 512

// Removed flights are left in the list until there are this many, and they're most of it.
const fewest_dropped = 32

pub data Flight { slot: Slot, arrives_at: Int }

// The flights before `first` have been removed. The rest of those before `indexed_end` are in
// `index` too.
pub type Flights {
  list: List<Flight> = [],
  first: Size = 0,
  index: Map<Slot, Int> = Map(),
  indexed_end: Size = 0,
  landed_by: [Int; slot_groups] = [0; slot_groups],  // When the last flight of each group arrives.
}

pub fn Flights.new() -> Flights { Flights {} }

pub inline fn Flights.all(self) -> [Flight] { @list[@first..] }

pub inline fn Flights.arrived(self, now: Int) -> [Flight] {
  @all()[..@all().partition_point(flight => flight.arrives_at <= now)]
}

// Whether more than `count` of the flights have arrived.
pub inline fn Flights.have_arrived(self, count: Size, now: Int) -> Bool {
  @first + count < @list.size and @list[@first + count].arrives_at <= now
}

pub inline fn Flights.push(edit self, flight: Flight) {
  @list.push(flight)
  @landed_by[group_of(flight.slot)] = flight.arrives_at
}

pub inline fn Flights.may_have(self, slot: Slot, now: Int) -> Bool {
  @landed_by[group_of(slot)] > now
}

pub fn Flights.remove_first(edit self, count: Size) {
  for at in @first..min(@first + count, @indexed_end) { @index.swap_remove(@list[at].slot) }
  @first += count
  if @first >= fewest_dropped and 2 * @first >= @list.size {
    @list.remove_range(0, @first)
    @indexed_end = max(@indexed_end, @first) - @first
    @first = 0
  }
}

// Returns when the page arrives, or `now` if it isn't on its way.
pub fn Flights.ready_at(edit self, slot: Slot, now: Int) -> Int {
  oldest = max(@first, @list.size - longest_search)
  for flight in reverse @list[oldest..] {
    if flight.arrives_at <= now { return now }
    if flight.slot == slot { return flight.arrives_at }
  }

  for at in max(@first, @indexed_end)..oldest { @index[@list[at].slot] = @list[at].arrives_at }
  @indexed_end = oldest
  max(@index.get(slot) else now, now)
}

inline fn group_of(slot: Slot) -> Int { (Int(slot.block) + slot.offset) % slot_groups }
