// Runs the desk and the satellites a minute at a time. They share nothing but their links.
part past

import random
import ./booking { Kind }
import ./chance { Percent, fresh_seed }
import ./fates
import ./grid { Cell, Picture }
import ./link { Faults, Link }
import ./messages { Downlink, PassId, Uplink }
import ./minutes { Minute }
import ./orders { Book }
import ./planner { Planner }
import ./satellite { Satellite }
import ./silence
import ./sky { Sky }
import ./slot { Slot }
import ./timetable { Fleet }

// The odds that the world is drawn from. The desk knows these, but not how they will fall.
pub data Climate { clouds: Percent, faults: Faults }

pub data Campaign { fleet: Fleet, climate: Climate, patience: Minute, end: Minute, seed: Int }

pub type Event =
  | flew(pass: PassId, picture: Picture?)
  | desk_sent(Uplink, Kind)  // the kind of the pass's booking, which isn't in the message
  | satellite_heard(Uplink)
  | desk_heard(Downlink)

pub type Simulation {
  pub readonly now: Minute,  // the next minute to run
  pub readonly desk: Planner,
  pub readonly satellites: List<Satellite>,
  pub readonly links: List<Link>,  // one for each satellite
  pub readonly sky: Sky,
  next_pass: PassId,
}
  claim @satellites.size == @links.size == @desk.timetable.contacts.size
  claim every index, link in @links { link.contacts == @desk.timetable.contacts[index] }

// Starts the real campaign.
pub fn Simulation.new(take book: Book, campaign: Campaign) -> Simulation {
  Campaign { fleet, climate, patience, end, seed } = campaign
  var rng = random.new(seed)
  schedule = timetable.generate(fleet, book.columns, book.rows, end, fresh_seed(edit rng))
  Simulation.without_past(Planner(book, schedule, patience), 0, climate, edit rng)
}

// Draws a world's clouds and faults. Nothing is on board, and no message is on its way.
pub fn Simulation.without_past(
  take desk: Planner,
  now: Minute,
  climate: Climate,
  edit rng: random.Rng,
) -> Simulation {
  sky = Sky { cover: climate.clouds, seed: fresh_seed(edit rng) }
  links =
    desk.timetable.contacts.map(contacts => Link(contacts, climate.faults, fresh_seed(edit rng)))
  satellites = List.filled(links.size, Satellite())
  next_pass = desk.timetable.first_pass_from(now)
  Simulation { now, desk, satellites, links, sky, next_pass }
}

pub fn Simulation.is_over(self) -> Bool { @now >= @desk.timetable.end }

// Says that a satellite's commands are as they were, though it may have flown some of its passes.
spec fn has_only_flown(before: Satellite, after: Satellite) -> Bool {
  every pass: PassId { is_same_or_flown(before.slot(pass), after.slot(pass)) }
}

spec fn is_same_or_flown(before: Slot, after: Slot) -> Bool {
  after == before or match after.contents {
    :flown(some(picture)) => before.contents == :loaded(picture.strip)
    :flown(none) => before.contents is :empty
    :empty | :loaded(_) | :handed_over => false
  }
}

spec fn shows(slot: Slot, sky: Sky, time: Minute) -> Bool {
  :flown(some(picture)) = slot.contents else return true
  every cell: Cell {
    picture.clear.has(cell) == (picture.strip.has(cell) and sky.is_clear(cell, time))
  }
}

// Runs one minute, and returns what happened in it.
pub fn Simulation.step(edit self) -> List<Event> {
  // A satellite's commands change only while it's in contact.
  claim every index, before in old @satellites {
    (old @desk).timetable.contacts[index].includes(old @now)
      or has_only_flown(before, @satellites[index])
  }

  // No delivery is ever taken back or counted again.
  claim every cell, time in (old @desk).ledger.delivered {
    @desk.ledger.delivered.get(cell) == time
  }

  var events = List<Event>()
  @fly_passes(edit events)
  for satellite in 0..@satellites.size { @carry_replies(satellite, edit events) }
  for satellite in 0..@satellites.size {
    if @links[satellite].contacts.is_open(@now) { @carry_commands(satellite, edit events) }
  }

  @now += 1
  events
}

fn Simulation.fly_passes(edit self, edit events: List<Event>) {
  claim every index, before in old @satellites { has_only_flown(before, @satellites[index]) }

  // Each new picture shows the real sky at the time of its pass.
  claim every index, before in old @satellites {
    every id, pass in @desk.timetable.passes {
      after = @satellites[index].slot(id)
      after == before.slot(id) or shows(after, @sky, pass.at)
    }
  }

  while @desk.timetable.passes.get(@next_pass) is some(pass) and pass.at <= @now {
    picture = @satellites[pass.satellite].fly(@next_pass, cell => @sky.is_clear(cell, pass.at))
    events.push(:flew(@next_pass, picture))
    @next_pass += 1
  }
}

fn Simulation.carry_replies(edit self, satellite: Size, edit events: List<Event>) {
  edit link = @links[satellite]
  if link.contacts.is_open(@now) {
    for report in @satellites[satellite].reports() { link.send_down(report, @now) }
  }

  for message in link.arrivals_at_desk(@now) {
    @desk.receive(message, @now)
    events.push(:desk_heard(message))
  }
}

// The desk hears the acknowledgments in the next minute at the earliest.
fn Simulation.carry_commands(edit self, satellite: Size, edit events: List<Event>) {
  edit link = @links[satellite]
  for message in @desk.contact(satellite, @now) {
    link.send_up(message, @now)
    events.push(:desk_sent(message, @desk.bookings[message.pass].kind))
  }

  for message in link.arrivals_at_satellite(@now) {
    if @satellites[satellite].receive(message) is some(reply) { link.send_down(reply, @now) }
    events.push(:satellite_heard(message))
  }
}
