// What follows from each page having just one flight or frame.

part of memory

proof fn first_frame(table: PageTable, frames: [Slot], flights: [Flight]) {
  require frames.size > 0, accounts_for(table, frames, flights)
  claim table.has(frames[0])
  claim every slot: Slot {
    frames.count_of(slot) == frames[1..].count_of(slot) + Int(slot == frames[0])
  }
}

proof fn first_flight(table: PageTable, frames: [Slot], flights: [Flight]) {
  require flights.size > 0, accounts_for(table, frames, flights)
  claim table.has(flights[0].slot)
  claim every slot: Slot {
    flights.count(flight => flight.slot == slot)
      == flights[1..].count(flight => flight.slot == slot) + Int(slot == flights[0].slot)
  }
}
