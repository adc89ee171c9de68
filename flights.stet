// The pages that have been requested and don't have a frame yet, in the order that they arrive.

import ./block { Slot }

// A link usually has only a few pages on their way, and those are searched one by one.
const longest_search = 24

// Slots fall into this many groups, and most groups have nothing to search for.
const slot_groups = 512

// Removed flights are left in the list until there are this many, and they're most of it.
const fewest_dropped = 32

pub data Flight { slot: Slot, arrives_at: Int }

// The flights before `first` have been removed. The rest of those before `indexed_end` are in
// `index` too.
pub type Flights {
  list: List<Flight> = [],
  first: Size = 0,
  index: Map<Slot, Int> = Map(),
  indexed_end: Size = 0,
  landed_by: [Int; slot_groups] = [0; slot_groups],  // When the last flight of each group arrives.
} where first <= list.size
  claim every j in @first..@list.size {
    every i in @first..j {
      @list[i].arrives_at <= @list[j].arrives_at and @list[i].slot != @list[j].slot
    }
  }
  claim every at in @first..@list.size {
    @list[at].arrives_at <= @landed_by[group_of(@list[at].slot)]
  }
  claim @indexed_end <= max(@first, @list.size - longest_search)
  claim is_index_of(@index, @list, @first, @indexed_end)

pub fn Flights.new() -> Flights {
  claim result.all().is_empty()

  Flights {}
}

pub inline fn Flights.all(self) -> [Flight] { @list[@first..] }

// Returns when the page in a slot arrives, if it has a flight.
pub spec fn Flights.arrival_of(self, slot: Slot) -> Int? {
  opaque

  claim every flight in @all() {
    if flight.slot == slot { result == flight.arrives_at }
  }

  claim if result is some(arrives_at) {
    any flight in @all() { flight.slot == slot and flight.arrives_at == arrives_at }
  }

  (try @all().first_where(flight => flight.slot == slot)).arrives_at
}

// Returns how many of the flights have arrived, which are the first ones.
pub inline fn Flights.count_arrived(self, now: Int) -> Size {
  claim result <= @all().size
  claim every at in 0..@all().size { (at < result) == (@all()[at].arrives_at <= now) }

  @all().partition_point(flight => flight.arrives_at <= now)
}

// Whether more than `count` of the flights have arrived.
pub inline fn Flights.have_arrived(self, count: Size, now: Int) -> Bool {
  @first + count < @list.size and @list[@first + count].arrives_at <= now
}

pub inline fn Flights.push(edit self, flight: Flight) {
  proved require every other in @all() {
    other.slot != flight.slot and other.arrives_at <= flight.arrives_at
  }

  claim @all() == (old self).all() + [flight]

  @list.push(flight)
  @landed_by[group_of(flight.slot)] = flight.arrives_at
}

pub inline fn Flights.may_have(self, slot: Slot, now: Int) -> Bool {
  claim if @arrival_of(slot) is some(arrives_at) and arrives_at > now { result }

  @landed_by[group_of(slot)] > now
}

pub fn Flights.remove_first(edit self, count: Size) {
  proved require count <= @all().size
  claim @all() == (old self).all()[count..]

  for at in @first..min(@first + count, @indexed_end) {
    invariant is_index_of(@index, @list, at, @indexed_end)

    @index.swap_remove(@list[at].slot)
  }

  @first += count
  if @first >= fewest_dropped and 2 * @first >= @list.size {
    @list.remove_range(0, @first)
    @indexed_end = max(@indexed_end, @first) - @first
    @first = 0
  }
}

// Returns when the page arrives, or `now` if it isn't on its way.
pub fn Flights.ready_at(edit self, slot: Slot, now: Int) -> Int {
  claim result == max((old self).arrival_of(slot) else now, now)
  claim @all() == (old self).all()

  oldest = max(@first, @list.size - longest_search)
  for at in reverse oldest..@list.size {
    flight = @list[at]
    if flight.arrives_at <= now { return now }
    if flight.slot == slot { return flight.arrives_at }
  }

  for at in max(@first, @indexed_end)..oldest {
    invariant is_index_of(@index, @list, @first, at)

    @index[@list[at].slot] = @list[at].arrives_at
  }

  @indexed_end = oldest
  max(@index.get(slot) else now, now)
}

// Whether the index has just the flights from `first` up to `end`.
spec fn is_index_of(index: Map<Slot, Int>, list: [Flight], first: Int, end: Int) -> Bool {
  0 <= first
    and end <= list.size
    and (every at in first..end { index.get(list[at].slot) == list[at].arrives_at })
    and every slot: Slot {
      if index.has(slot) {
        any at in first..end { list[at].slot == slot }
      }
    }
}

inline fn group_of(slot: Slot) -> Int { (Int(slot.block) + slot.offset) % slot_groups }
