test "faults are sent in turn, and fly together" {
  var link = Link.new(10, 100)
  expect link.queue_fault() == Trip { sent_at: 0, arrives_at: 110 }
  expect link.queue_fault() == Trip { sent_at: 10, arrives_at: 120 }
  expect link.idle_at() == 20
}

test "a fault waits for the rest of a guess that's being sent" {
  var link = Link.new(10, 100)
  expect link.send_guess() == Trip { sent_at: 0, arrives_at: 110 }
  link.wait_until(4)
  expect link.queue_fault() == Trip { sent_at: 10, arrives_at: 120 }
}

test "idle time isn't saved up" {
  var link = Link.new(10, 0)
  link.wait_until(500)
  expect link.queue_fault() == Trip { sent_at: 500, arrives_at: 510 }
}
