// Makes up what has happened to a pass since the desk last heard of it. Silence doesn't mean that a
// message was lost, since the message may have arrived and its reply may be on the way.
import random
import ./booking { Booking }
import ./chance { fresh_seed }
import ./link { Fates, Faults, Link }
import ./messages { Downlink, PassId, Uplink }
import ./minutes { Minute }
import ./planner { Planner }
import ./sky { Sky }
import ./slot { Slot }

// One satellite's passes that the desk is waiting to hear from.
pub data Silence {
  satellite: Size,
  booked: List<PassId> = [],  // with a strip that's still out, even one that's being canceled
  idle: List<PassId> = [],    // flown with no strip, so only an empty report is to come
}

// Returns a Silence for each satellite.
pub fn list(desk: Planner, now: Minute) -> List<Silence> {
  var silences = List.filled_by(desk.timetable.contacts.size, satellite => Silence { satellite })
  for id, pass in desk.timetable.passes {
    match desk.bookings[id].stage {
      :requested(_) | :accepted(_) | :canceling(_) => silences[pass.satellite].booked.push(id)
      :free => if pass.at < now { silences[pass.satellite].idle.push(id) }
      :reported => {}
    }
  }

  silences
}

// A pass's slot on its satellite, and a link that holds its messages that are still on their way.
pub data Guess { slot: Slot, link: Link }

// A silence that this many replays can't explain is put down to the loss of every message.
const max_replays = 1000

// Replays a booked pass's messages until the desk is left as much in the dark as it really is. So
// each explanation of the silence comes up as often as the odds say. Each replay has a new link
// with these fates, so only the luck of each message is drawn again.
pub fn explain(
  desk: Planner,
  pass: PassId,
  now: Minute,
  sky: Sky,
  faults: Faults,
  fates: Fates,
  edit rng: random.Rng,
) -> Guess {
  contacts = desk.timetable.contacts[desk.timetable.passes[pass].satellite]
  for _ in 0..max_replays {
    link = Link.with_fates(contacts, faults, fresh_seed(edit rng), fates)
    if replay(desk, pass, now, sky, link) is some(guess) { return guess }
  }

  replay(desk, pass, now, sky, Link(contacts, Faults { loss: 100 }, 0))
    else panic("a dead link carries no reply")
}

fn known_slot(booking: Booking) -> Slot {
  var slot = Slot()
  if booking.on_board is some(strip) { _ = slot.obey(:capture(booking.revision, strip)) }
  slot
}

// Returns none if the desk would have heard a reply. Each minute goes in the simulation's order.
fn replay(desk: Planner, pass: PassId, now: Minute, sky: Sky, take link: Link) -> Guess? {
  booking = desk.bookings[pass]
  flies_at = desk.timetable.passes[pass].at
  var slot = known_slot(booking), minute = booking.assigned_at
  while minute < now {
    if flies_at <= minute { _ = slot.fly(cell => sky.is_clear(cell, flies_at)) }
    if slot.report() is some(reply) { link.send_down(Downlink { pass, reply }, minute) }
    if not link.arrivals_at_desk(minute).is_empty() { return none }

    if minute < flies_at and booking.unanswered_at(minute) is some(command) {
      link.send_up(Uplink { pass, command }, minute)
    }

    for message in link.arrivals_at_satellite(minute) {
      reply = slot.obey(message.command) else continue
      link.send_down(Downlink { pass, reply }, minute)
    }

    // Nothing is sent between contacts, so of those minutes only the very last needs a look.
    minute = max(minute + 1, min(link.contacts.next(minute + 1), now - 1))
  }

  Guess { slot, link }
}
