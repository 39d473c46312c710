import ./fixtures { desk_for }
import ./messages { Downlink }
import ./orders
import ./simulation { Climate, Simulation }
import ./timetable { Contacts }

// One satellite is in contact for three minutes from minutes 0 and 20. Its first pass is flown with
// no strip, and each of the others gets one in the first contact.
fn new_desk(first: Minute = 0) -> Planner {
  book = orders.parse("order a 1 1 A\nmap\na\na")
  contacts = [Contacts { first, period: 20, length: 3 }]
  desk_for(book, end: 99, passes: [0, 10, 30], contacts: contacts, patience: 60, max_length: 1)
}

// Names how the contact at this minute went, and whether its delay was more than ten minutes.
fn describe(world: Simulation, minute: Minute) -> Text {
  match world.links[0].fate_at(minute) else panic("that's a minute of contact") {
    :outage => "{minute}: failed"
    :working(0) => "{minute}: worked"
    :working(delay) => "{minute}: held up, long: {delay > 10}"
  }
}

// At minutes 2 and 21 a contact is under way, and its last minute is still to come.
test "after total silence, each contact has had each fate as often as in real runs" {
  now = each(2, 8, 21, 26)
  faults = Faults { loss: 75, outages: 20, late: 50, echoes: 20, max_delay: 20 }
  climate = Climate { clouds: 0, faults }
  var real = Map<Text, Int>(), made_up = Map<Text, Int>(), rng = random.new(1), runs = 0
  while runs < 2000 {
    var world = Simulation.without_past(new_desk(), 0, climate, edit rng), is_silent = true
    while is_silent and world.now < now {
      is_silent = not world.step().any(event => event is :desk_heard(_))
    }

    if not is_silent { continue }
    runs += 1
    rehearsal = Simulation.with_made_up_past(world.desk, now, climate, edit rng)
    for minute in [2, 22] {
      real.increment(describe(world, minute))
      made_up.increment(describe(rehearsal, minute))
    }
  }

  for fate, count in real {
    expect ((made_up.get(fate) else 0) - count).abs() <= 4 * count.isqrt()
  }
}

test "a contact whose answer came at once didn't fail, and was seldom held up" {
  var desk = new_desk(), rng = random.new(1)
  _ = desk.contact(0, 0)
  desk.receive(Downlink { pass: 1, reply: :accepted(1) }, 1)
  faults = Faults { loss: 60, outages: 50, late: 50, max_delay: 600 }
  silence = Silence { satellite: 0, booked: [1, 2], idle: [0] }
  drawn = List.filled_by(1000, _ => draw(desk, silence, 5, faults, edit rng)[0])
  expect not drawn.has(:outage) and drawn.count(fate => fate == :working(0)) > 900
}

test "a silence that's too long for a float still has its odds" {
  var rng = random.new(1)
  unheard = [Unheard { age: 9, commands: 5000, reports: 5000 }]
  candidates = weigh(unheard, true, 0, Faults { loss: 50, outages: 50, late: 100, max_delay: 1 })
  expect choose(candidates, edit rng) == :working(1)
}

test "before the first minute, no contact has a fate, even one that's open then" {
  var rng = random.new(1)
  silence = Silence { satellite: 0 }
  expect draw(new_desk(each(0, 19)), silence, 0, Faults { outages: 50 }, edit rng).is_empty()
}
