fn slot_of(number: Int) -> Slot { Slot { block: u32(number / 7), offset: u8(number % 7) } }

// Each flight arrives at the time that's its number.
test "a page is found however long the backlog" (bursts: List<(u8, u8)>) {
  var flights = Flights.new(), now = 0
  for (added, passed) in bursts.first_items(8) {
    for _ in 0..added {
      flights.push(Flight { slot: slot_of(flights.end), arrives_at: flights.end })
    }

    now = min(now + passed, flights.end)
    for number in 0..flights.end {
      expect flights.ready_at(slot_of(number), now) == max(number, now)
    }

    expect flights.ready_at(slot_of(flights.end), now) == now
    flights.remove_before(now)
  }

  flights.remove_before(flights.end)
  expect flights.index.is_empty()
}
