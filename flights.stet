// The pages that have been requested and don't have a frame yet, in the order that they arrive.

import hint
import ./page_table { Slot }

// A link usually has only a few pages on their way, and those are searched one by one.
const longest_search = 24

pub data Flight { slot: Slot, arrives_at: Int }

// Flights are numbered from 0, and those from `first` up to `end` are in the ring, whose size is a
// power of two. Those before `indexed_end` are in `index` too.
pub type Flights {
  ring: List<Flight>,
  pub readonly first: Int = 0,
  pub readonly end: Int = 0,
  index: Map<Slot, Int> = Map(),
  indexed_end: Int = 0,
}

pub fn Flights.new() -> Flights {
  Flights { ring: List.filled(8, Flight { slot: Slot { block: 0, offset: 0 }, arrives_at: 0 }) }
}

pub inline fn Flights.at(self, number: Int) -> edit Flight { @ring[number & (@ring.size - 1)] }

pub inline fn Flights.has_arrived(self, number: Int, now: Int) -> Bool {
  number < @end and @at(number).arrives_at <= now
}

pub inline fn Flights.push(edit self, flight: Flight) {
  if @end - @first == @ring.size { @grow() }
  @at(@end) = flight
  @end += 1
}

// Removes the flights before this one.
pub inline fn Flights.remove_before(edit self, number: Int) {
  if @first < @indexed_end { @unindex_before(min(number, @indexed_end)) }
  @first = number
}

// Returns when the page arrives, or `now` if it isn't on its way.
pub fn Flights.ready_at(edit self, slot: Slot, now: Int) -> Int {
  hint.no_inline()
  oldest = max(@first, @end - longest_search)
  for number in reverse oldest..@end {
    flight = @at(number)
    if flight.arrives_at <= now { return now }
    if flight.slot == slot { return flight.arrives_at }
  }

  for number in max(@first, @indexed_end)..oldest {
    @index[@at(number).slot] = @at(number).arrives_at
  }

  @indexed_end = oldest
  max(@index.get(slot) else now, now)
}

fn Flights.unindex_before(edit self, end: Int) {
  hint.no_inline()
  for number in @first..end { @index.swap_remove(@at(number).slot) }
}

// In two copies of the ring, each flight is where its number says.
fn Flights.grow(edit self) {
  hint.no_inline()
  @ring.append(copy @ring)
}
