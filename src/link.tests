const command = Uplink { pass: 1, command: :cancel(1) }
const reply = Downlink { pass: 1, reply: :canceled(1) }

// Sends one message each way, and returns the minutes in which commands and replies arrive. The
// satellite is in contact in minutes 0, 100, 200 and so on.
fn arrival_times(faults: Faults, sent_at: Minute = 0) -> (List<Minute>, List<Minute>) {
  var link = Link(Contacts { first: 0, period: 100, length: 1 }, faults, each(0..5))
  link.send_up(command, sent_at)
  link.send_down(reply, sent_at)
  var commands = List<Minute>(), replies = List<Minute>()
  for now in sent_at..300 {
    for _ in link.arrivals_at_satellite(now) { commands.push(now) }
    for _ in link.arrivals_at_desk(now) { replies.push(now) }
  }

  (commands, replies)
}

test "a sound link delivers at once, but only in contact" {
  expect arrival_times(Faults {}) == ([0], [0])
  expect arrival_times(Faults {}, 50) == ([], [])
}

test "a loss or an outage delivers nothing" {
  expect arrival_times(each(Faults { loss: 100 }, Faults { outages: 100, echoes: 100 })) == ([], [])
}

test "a late contact holds up replies but not commands" {
  expect arrival_times(Faults { late: 100, max_delay: 1 }) == ([0], [1])
}

test "a stray copy of a command waits for the next contact" {
  expect arrival_times(Faults { echoes: 100, max_delay: 1 }) == ([0, 100], [0, 1])
  expect arrival_times(Faults { echoes: 100, loss: 100, max_delay: 1 }) == ([100], [1])
}

test "the traffic's counts match what arrives" {
  var link = Link(Contacts { first: 0, period: 10, length: 5 }, Faults { loss: 30, echoes: 10 }, 1)
  for _ in 0..1000 { link.send_down(reply, 0) }
  Traffic { sent, lost, late, echoed } = link.replies()
  expect sent == 1000 and 250 < lost < 350 and late == 0 and 70 < echoed < 130
  expect link.arrivals_at_desk(1).size == sent - lost + echoed
}
