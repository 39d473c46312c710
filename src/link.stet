// The simulated network between the desk and one satellite.
import random
import ./chance { Percent, happens }
import ./messages { Downlink, Uplink }
import ./minutes { Minute }
import ./timetable { Contacts }

pub data Faults {
  loss: Percent = 0,     // of messages, in either direction
  outages: Percent = 0,  // of contacts, in which nothing gets through
  late: Percent = 0,     // of contacts, whose replies are held up on the way to the desk
  echoes: Percent = 0,   // of messages, lost or not, of which a stray copy turns up later
  max_delay: Minute = 1,
} where max_delay >= 1

// Returns the most that a reply can be held up, or a stray copy of it.
pub fn Faults.longest_delay(self) -> Minute {
  if @late > 0 or @echoes > 0 { @max_delay } else { 0 }
}

pub data Traffic { sent: Int = 0, lost: Int = 0, late: Int = 0, echoed: Int = 0 }

pub fn Traffic.add(edit self, other: Traffic) {
  @sent += other.sent
  @lost += other.lost
  @late += other.late
  @echoed += other.echoed
}

data Posted<T> { due: Minute, serial: Int, message: T }

fn is_due_sooner<T>(first: Posted<T>, second: Posted<T>) -> Bool { first.due < second.due }

// The messages that are on their way in one direction. Long delays leave a great many of them, so
// they're kept by due time, and a minute looks only at those that arrive in it.
type Channel<T> {
  in_flight: Heap<Posted<T>> = Heap(),
  next_serial: Int = 0,
  traffic: Traffic = Traffic {},
}

fn Channel.post<T: Copy>(edit self, message: T, due: Minute) {
  from message

  @in_flight.push(Posted { due, serial: @next_serial, message }, is_due_sooner)
  @next_serial += 1
}

// `delay` is none during an outage.
fn Channel.send<T: Copy>(
  edit self,
  message: T,
  now: Minute,
  delay: Minute?,
  faults: Faults,
  edit rng: random.Rng,
) {
  from message

  @traffic.sent += 1
  if delay is some(wait) and not happens(edit rng, faults.loss) {
    @post(message, now + wait)
    if wait > 0 { @traffic.late += 1 }
  } else {
    @traffic.lost += 1
  }

  if delay is not none and happens(edit rng, faults.echoes) {
    @post(message, now + rng.between(1, faults.max_delay))
    @traffic.echoed += 1
  }
}

// Removes the messages that are due, and returns them in the order that they were sent.
fn Channel.arrivals<T: Copy>(edit self, now: Minute) -> List<T> {
  var arrived = List<Posted<T>>()
  while @in_flight.peek() is some(next) and next.due <= now {
    arrived.push(@in_flight.pop(is_due_sooner) else panic("a heap with a first item isn't empty"))
  }

  arrived.sort_by(posted => posted.serial)
  arrived.map(posted => posted.message)
}

fn Channel.take_over<T: Copy>(edit self, other: Channel<T>) {
  from other

  for posted in other.in_flight.unordered().sorted_by(posted => posted.serial) {
    @post(posted.message, posted.due)
  }
}

// How a contact goes, for the whole of its length. If it works, its replies may still be held up.
pub type Fate = working(reply_delay: Minute) | outage

// The fates of the contacts that aren't left to a link's seed, by their numbers. Many links can
// share them.
pub type Fates = Frozen<Map<Int, Fate>>

pub type Link {
  pub readonly contacts: Contacts,
  pub readonly faults: Faults,
  seed: Int,
  rng: random.Rng,
  fates: Fates,
  up: Channel<Uplink> = Channel {},
  down: Channel<Downlink> = Channel {},
}

pub fn Link.new(contacts: Contacts, faults: Faults, seed: Int) -> Link {
  Link.with_fates(contacts, faults, seed, Frozen.of(Map()))
}

pub fn Link.with_fates(contacts: Contacts, faults: Faults, seed: Int, take fates: Fates) -> Link {
  Link { contacts, faults, seed, rng: random.new(seed), fates }
}

pub fn Link.set_fates(edit self, take fates: Fates) { @fates = fates }

// Returns none between contacts.
pub fn Link.fate_at(self, now: Minute) -> Fate? {
  claim (result is not none) == @contacts.includes(now)

  if not @contacts.is_open(now) { return none }
  contact = @contacts.latest(now)
  if @fates.get(contact) is some(fate) { return fate }
  var rng = chance.source(@seed, [contact])
  if happens(edit rng, @faults.outages) { return :outage }
  :working(if happens(edit rng, @faults.late) { rng.between(1, @faults.max_delay) } else { 0 })
}

pub fn Link.send_up(edit self, message: Uplink, now: Minute) {
  delay: Minute? = if @fate_at(now) is some(:working(_)) { 0 } else { none }
  @up.send(message, now, delay, @faults, edit @rng)
}

pub fn Link.send_down(edit self, message: Downlink, now: Minute) {
  delay: Minute? = if @fate_at(now) is some(:working(wait)) { wait } else { none }
  @down.send(message, now, delay, @faults, edit @rng)
}

// A stray command waits on the ground for the next contact that works.
pub fn Link.arrivals_at_satellite(edit self, now: Minute) -> List<Uplink> {
  claim if not (old @contacts).includes(now) { result.is_empty() }

  if @fate_at(now) is some(:working(_)) { @up.arrivals(now) } else { [] }
}

// A reply that's held up is already on the ground, so it may arrive between contacts.
pub fn Link.arrivals_at_desk(edit self, now: Minute) -> List<Downlink> { @down.arrivals(now) }

// Takes on the messages that are on their way over another link.
pub fn Link.take_over(edit self, other: Link) {
  @up.take_over(other.up)
  @down.take_over(other.down)
}

pub fn Link.commands(self) -> Traffic { @up.traffic }
pub fn Link.replies(self) -> Traffic { @down.traffic }
