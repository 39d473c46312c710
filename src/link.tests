const command = Uplink { pass: 1, command: :cancel(1) }
const reply = Downlink { pass: 1, reply: :canceled(1) }

// Sends one message each way, and returns the minutes in which commands and replies arrive. The
// satellite is in contact in minutes 0, 100, 200 and so on.
fn arrival_times(faults: Faults, sent_at: Minute = 0) -> (List<Minute>, List<Minute>) {
  var link = Link(Contacts { first: 0, period: 100, length: 1 }, faults, each(0..5))
  link.send_up(command, sent_at)
  link.send_down(reply, sent_at)
  var commands = List<Minute>(), replies = List<Minute>()
  for now in sent_at..300 {
    for _ in link.arrivals_at_satellite(now) { commands.push(now) }
    for _ in link.arrivals_at_desk(now) { replies.push(now) }
  }

  (commands, replies)
}

test "a sound link delivers at once, but only in contact" {
  expect arrival_times(Faults {}) == ([0], [0])
  expect arrival_times(Faults {}, 50) == ([], [])
}

test "a loss or an outage delivers nothing" {
  expect arrival_times(each(Faults { loss: 100 }, Faults { outages: 100, echoes: 100 })) == ([], [])
}

test "a late contact holds up replies but not commands" {
  expect arrival_times(Faults { late: 100, max_delay: 1 }) == ([0], [1])
}

test "a stray copy of a command waits for the next contact" {
  expect arrival_times(Faults { echoes: 100, max_delay: 1 }) == ([0, 100], [0, 1])
  expect arrival_times(Faults { echoes: 100, loss: 100, max_delay: 1 }) == ([100], [1])
}

test "the traffic's counts match what arrives" {
  var link = Link(Contacts { first: 0, period: 10, length: 5 }, Faults { loss: 30, echoes: 10 }, 1)
  for _ in 0..1000 { link.send_down(reply, 0) }
  Traffic { sent, lost, late, echoed } = link.replies()
  expect sent == 1000 and 250 < lost < 350 and late == 0 and 70 < echoed < 130
  expect link.arrivals_at_desk(1).size == sent - lost + echoed
}

test "contacts fail or run late as often as was asked, each for the whole of its length" {
  faults = Faults { outages: 20, late: 50, max_delay: 4 }
  link = Link(Contacts { first: 8, period: 10, length: 3 }, faults, 1)
  fates = List.filled_by(2000, contact => link.fate_at(8 + 10 * contact))
  for contact, fate in fates {
    expect [9, 10, 11].map(minute => link.fate_at(minute + 10 * contact)) == [fate, fate, none]
  }

  expect 350 < fates.count(fate => fate == :outage) < 450
  expect 730 < fates.count(fate => fate == :working(0)) < 870
  for delay in 1..=4 {
    expect 160 < fates.count(fate => fate == :working(delay)) < 240
  }
}

test "a late reply arrives after just its contact's delay, and is counted as late" {
  var link =
    Link(Contacts { first: 0, period: 10, length: 1 }, Faults { late: 100, max_delay: 4 }, 1)
  for contact in 0..50 {
    start = 10 * contact
    link.send_down(reply, start)
    for wait in 0..10 {
      is_due = link.fate_at(start) == :working(wait)
      expect link.arrivals_at_desk(start + wait).size == if is_due { 1 } else { 0 }
    }
  }

  expect link.replies() == Traffic { sent: 50, late: 50 } and link.commands() == Traffic {}
}

test "stray copies turn up at any time until the longest delay" {
  faults = Faults { loss: 100, echoes: 100, max_delay: 4 }
  var link = Link(Contacts { first: 0, period: 10, length: 1 }, faults, 1)
  for _ in 0..100 { link.send_down(reply, 0) }
  arrivals = List.filled_by(6, now => link.arrivals_at_desk(now).size)
  expect arrivals.map(count => count > 0) == [false, true, true, true, true, false]
  expect arrivals.sum() == 100
}

test "not even a stray command gets through an outage" {
  faults = Faults { outages: 50, echoes: 100 }
  var link = Link(Contacts { first: 0, period: 10, length: 1 }, faults, 1)
  var outages = 0
  for now in 0..500 by 10 {
    link.send_up(command, now)
    is_out = link.fate_at(now) == :outage
    expect link.arrivals_at_satellite(now).is_empty() == is_out
    if is_out { outages += 1 }
  }

  expect outages > 0
}

test "waiting messages cost nothing until they're due" {
  faults = Faults { loss: 100, echoes: 100, max_delay: 200_000 }
  var link = Link(Contacts { first: 0, period: 1, length: 1 }, faults, 1)
  for _ in 0..200_000 {
    link.send_up(command, 0)
    link.send_down(reply, 0)
  }

  var commands = 0, replies = 0
  for now in 0..=faults.max_delay {
    commands += link.arrivals_at_satellite(now).size
    replies += link.arrivals_at_desk(now).size
  }

  expect commands == 200_000 and replies == 200_000
}

// Each step sends a message with a delay, and then may collect what's due. A minute passes.
test "a message arrives once, as soon as it's due, in the order of sending" (
  steps: List<(u8, Bool)>,
) {
  var channel = Channel<Int> {}, rng = random.new(1), waiting = List<(Minute, Int)>()
  for now, (drawn, is_collected) in steps {
    delay = Int(drawn) % 8
    channel.send(now, now, delay, Faults {}, edit rng)
    waiting.push((now + delay, now))
    if not is_collected { continue }
    expect channel.arrivals(now) == waiting.filter(((due, _)) => due <= now).map(sent => sent.1)
    waiting.retain(((due, _)) => due > now)
  }

  expect channel.arrivals(steps.size + 8) == waiting.map(sent => sent.1)
}

test "a link takes over another's waiting messages, each with its own due time" {
  contacts = Contacts { first: 0, period: 1, length: 1 }
  var other = Link(contacts, Faults { loss: 100, echoes: 100 }, 1)
  other.send_up(command, 0)
  other.send_down(reply, 0)
  var link = Link(contacts, Faults {}, 2)
  link.take_over(other)
  expect link.arrivals_at_satellite(0).is_empty() and link.arrivals_at_desk(0).is_empty()
  expect link.arrivals_at_satellite(1) == [command] and link.arrivals_at_desk(1) == [reply]
}
