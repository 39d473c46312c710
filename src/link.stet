// The simulated network between the desk and one satellite.
import random
import ./chance { Percent, happens }
import ./messages { Downlink, Uplink }
import ./minutes { Minute }
import ./timetable { Contacts }

pub data Faults {
  loss: Percent = 0,     // of messages, in either direction
  outages: Percent = 0,  // of contacts, in which nothing gets through
  late: Percent = 0,     // of contacts, whose replies are held up on the way to the desk
  echoes: Percent = 0,   // of messages, lost or not, of which a stray copy turns up later
  max_delay: Minute = 1,
} where max_delay >= 1

pub data Traffic { sent: Int = 0, lost: Int = 0, late: Int = 0, echoed: Int = 0 }

pub fn Traffic.add(edit self, other: Traffic) {
  @sent += other.sent
  @lost += other.lost
  @late += other.late
  @echoed += other.echoed
}

// The messages that are on their way in one direction, each with the time that it's due.
type Channel<T> { in_flight: List<(Minute, T)> = [], traffic: Traffic = Traffic {} }

// `delay` is none during an outage.
fn Channel.send<T: Copy>(
  edit self,
  message: T,
  now: Minute,
  delay: Minute?,
  faults: Faults,
  edit rng: random.Rng,
) {
  from message

  @traffic.sent += 1
  if delay is some(wait) and not happens(edit rng, faults.loss) {
    @in_flight.push((now + wait, message))
    if wait > 0 { @traffic.late += 1 }
  } else {
    @traffic.lost += 1
  }

  if delay is not none and happens(edit rng, faults.echoes) {
    @in_flight.push((now + rng.between(1, faults.max_delay), message))
    @traffic.echoed += 1
  }
}

fn Channel.arrivals<T: Copy>(edit self, now: Minute) -> List<T> {
  var arrived = List<T>()
  for (due, message) in @in_flight {
    if due <= now { arrived.push(message) }
  }

  if not arrived.is_empty() { @in_flight.retain(((due, _)) => due > now) }
  arrived
}

// How a contact goes. It's the same for the whole of that contact.
pub type Condition = working(reply_delay: Minute) | outage

pub type Link {
  pub readonly contacts: Contacts,
  pub readonly faults: Faults,
  seed: Int,
  rng: random.Rng,
  up: Channel<Uplink> = Channel {},
  down: Channel<Downlink> = Channel {},
}

pub fn Link.new(contacts: Contacts, faults: Faults, seed: Int) -> Link {
  Link { contacts, faults, seed, rng: random.new(seed) }
}

// Returns none between contacts.
pub fn Link.condition(self, now: Minute) -> Condition? {
  claim (result is not none) == @contacts.includes(now)

  if not @contacts.is_open(now) { return none }
  var rng = chance.source(@seed, [(now - @contacts.first).floor_div(@contacts.period)])
  if happens(edit rng, @faults.outages) { return :outage }
  :working(if happens(edit rng, @faults.late) { rng.between(1, @faults.max_delay) } else { 0 })
}

pub fn Link.send_up(edit self, message: Uplink, now: Minute) {
  delay: Minute? = if @condition(now) is some(:working(_)) { 0 } else { none }
  @up.send(message, now, delay, @faults, edit @rng)
}

pub fn Link.send_down(edit self, message: Downlink, now: Minute) {
  delay: Minute? = if @condition(now) is some(:working(wait)) { wait } else { none }
  @down.send(message, now, delay, @faults, edit @rng)
}

// A stray command waits on the ground for the next contact that works.
pub fn Link.arrivals_at_satellite(edit self, now: Minute) -> List<Uplink> {
  claim if not (old @contacts).includes(now) { result.is_empty() }

  if @condition(now) is some(:working(_)) { @up.arrivals(now) } else { [] }
}

// A reply that's held up is already on the ground, so it may arrive between contacts.
pub fn Link.arrivals_at_desk(edit self, now: Minute) -> List<Downlink> { @down.arrivals(now) }

// Takes on the messages that are on their way over another link.
pub fn Link.take_over(edit self, other: Link) {
  @up.in_flight.extend(other.up.in_flight)
  @down.in_flight.extend(other.down.in_flight)
}

pub fn Link.commands(self) -> Traffic { @up.traffic }
pub fn Link.replies(self) -> Traffic { @down.traffic }
