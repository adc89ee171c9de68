fn slot_of(number: Int) -> Slot { Slot { block: u32(number / 7), offset: u8(number % 7) } }

// Each flight arrives at the time that's its number.
test "a page is found however long the backlog" (bursts: List<(u8, u8)>) {
  var flights = Flights.new(), now = 0, end = 0
  for (added, passed) in bursts.first_items(8) {
    for number in end..end + added {
      flights.push(Flight { slot: slot_of(number), arrives_at: number })
    }

    end += added
    arrived = min(Int(passed), end - now)
    now += arrived
    for number in 0..end {
      expect flights.ready_at(slot_of(number), now) == max(number, now)
    }

    expect flights.ready_at(slot_of(end), now) == now
    flights.remove_first(arrived)
  }

  flights.remove_first(end - now)
  expect flights.index.is_empty()
}
