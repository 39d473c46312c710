// When each satellite flies over the map, and when it's in contact. Orbits are predictable, so
// every node knows all of this in advance.
import random
import ./grid { Reach }
import ./minutes { Minute, hour }

pub data Pass { satellite: Size, at: Minute, reach: Reach }

// A satellite is in contact for `length` minutes from `first`, and again after each `period`.
pub data Contacts { first: Minute, period: Minute, length: Minute } where 1 <= length <= period

pub spec fn Contacts.includes(self, minute: Int) -> Bool {
  (minute - @first).floor_mod(@period) < @length
}

pub fn Contacts.is_open(self, now: Minute) -> Bool {
  claim result == @includes(now)

  @next(now) == now
}

// Returns the earliest minute of contact that isn't before `from`.
pub fn Contacts.next(self, from: Minute) -> Minute {
  claim result >= from and @includes(result)
  claim every minute in from..result { not @includes(minute) }

  since_opening = (from - @first).floor_mod(@period)
  if since_opening < @length { from } else { from - since_opening + @period }
}

// Returns the number of the last contact to have opened by this time. The one at `first` is 0.
pub fn Contacts.latest(self, time: Minute) -> Int { (time - @first).floor_div(@period) }

pub fn Contacts.opening(self, contact: Int) -> Minute { @first + contact * @period }

pub data Timetable {
  passes: List<Pass>,
  contacts: List<Contacts>,  // one for each satellite
  end: Minute,
} where passes.map(pass => pass.at).is_sorted()

// Returns the position of the first pass that isn't before this time, or else the number of passes.
pub fn Timetable.first_pass_from(self, time: Minute) -> Size {
  claim result <= @passes.size
  claim every id, pass in @passes { (id >= result) == (pass.at >= time) }

  @passes.partition_point(pass => pass.at < time)
}

pub fn Timetable.report_time(self, pass: Size) -> Minute {
  flight = @passes[pass]
  @contacts[flight.satellite].next(flight.at)
}

// How a report would serve an order, from the worst to the best. One that would come after the
// fleet stops is never heard, whenever the order is due.
pub type Timeliness = unheard | late | in_time

pub fn Timetable.timeliness(self, report_time: Minute, due: Minute) -> Timeliness {
  if report_time >= @end { :unheard } else if report_time > due { :late } else { :in_time }
}

pub data Fleet { satellites: Size, contact_period: Minute, contact_length: Minute }

// The fleet takes these in turn, so a remainder has to be recut to suit the next satellite.
table Camera | swath: Size | max_length: Size {
  narrow     | 2           | 14
  medium     | 3           | 10
  wide       | 4           | 7
}

// How many columns a camera can turn to each side of its track.
const side_look = 4

fn Camera.reach(self, columns: Size, rows: Size, edit rng: random.Rng) -> Reach {
  swath = min(@swath, columns)

  // A track may lie off the map, so that the map's edges are in reach as often as its middle.
  track = rng.between(-side_look, columns - swath + side_look)
  Reach {
    west: max(track - side_look, 0),
    east: min(track + swath + side_look, columns),
    rows,
    swath,
    max_length: @max_length,
  }
}

pub fn generate(fleet: Fleet, columns: Size, rows: Size, end: Minute, seed: Int) -> Timetable {
  var passes = List<Pass>(), contacts = List<Contacts>()
  for satellite in 0..fleet.satellites {
    var rng = random.stream(seed, satellite)
    period = fleet.contact_period
    contacts.push(Contacts { first: rng.below(period), period, length: fleet.contact_length })

    camera = Camera.all[satellite % Camera.all.size]
    orbit = rng.between(2 * hour, 3 * hour)
    var at = rng.below(orbit)
    while at < end {
      passes.push(Pass { satellite, at, reach: camera.reach(columns, rows, edit rng) })
      at += orbit
    }
  }

  passes.sort_by(pass => pass.at)
  Timetable { passes, contacts, end }
}
