// The campaigns, desks and pictures that the tests of several modules are set up with.
import ./chance { Percent }
import ./grid { Picture, Reach, Strip }
import ./link { Faults }
import ./messages { Downlink, PassId }
import ./minutes { Minute, hour }
import ./orders { Book }
import ./planner { Planner }
import ./simulation { Campaign, Climate, Simulation }
import ./timetable { Contacts, Fleet, Pass, Timetable }

// As the options have them by default.
pub const usual_faults = Faults { loss: 20, outages: 10, late: 25, echoes: 5, max_delay: 10 * hour }
pub const rough_faults = Faults { loss: 30, outages: 20, late: 40, echoes: 30, max_delay: 8 * hour }
pub const calm_climate = Climate { clouds: 0, faults: Faults {} }

pub const small_fleet = Fleet { satellites: 3, contact_period: 3 * hour, contact_length: 4 }

pub fn small_campaign(clouds: Percent, faults: Faults, seed: Int, hours: Int) -> Campaign {
  climate = Climate { clouds, faults }
  Campaign { fleet: small_fleet, climate, patience: hour, end: hours * hour, seed }
}

pub const mixed_deadlines = """
  order a 1 0 Impossible
  order b 3 20 Tight
  order c 1 200 Easy
  map
  aa.bbbb..cc
  a..bbbb.ccc
  ...bb.b.cc.
  """

// Starts a campaign of 100 hours over those orders.
pub fn start_world(climate: Climate, seed: Int) -> Simulation {
  fleet = Fleet { satellites: 3, contact_period: 4 * hour, contact_length: 5 }
  Simulation(orders.parse(mixed_deadlines), Campaign {
    fleet,
    climate,
    patience: 4 * hour,
    end: 100 * hour,
    seed,
  })
}

// These are for generated inputs.
pub type FewSatellites = Int where 1 <= it <= 4
pub type FewMinutes = Int where 1 <= it <= 6
pub type Delay = Int where 1 <= it <= 600

// Any faults whose delays are short enough to end within a test's campaign.
pub data AnyFaults {
  loss: Percent,
  outages: Percent,
  late: Percent,
  echoes: Percent,
  max_delay: Delay,
}

pub fn AnyFaults.faults(self) -> Faults {
  Faults { loss: @loss, outages: @outages, late: @late, echoes: @echoes, max_delay: @max_delay }
}

// Returns a desk with a pass at each of these minutes, and a satellite for each of the contacts.
// The satellites take the passes in turn. Each pass can aim anywhere on the map, and its strip can
// be as long as the map unless `max_length` is given.
pub fn desk_for(
  book: Book,
  end: Minute,
  passes: [Minute] = [],
  contacts: [Contacts] = [],
  patience: Minute = 0,
  swath: Size = 1,
  max_length: Size? = none,
) -> Planner {
  rows = book.rows
  reach = Reach { west: 0, east: book.columns, rows, swath, max_length: max_length else rows }
  flights = List.filled_by(passes.size, id => {
    Pass { satellite: id % contacts.size, at: passes[id], reach }
  })

  Planner(book, Timetable { passes: flights, contacts, end }, patience)
}

// One pass, at minute 30, can picture an order that's due at minute 60. Its satellite is in contact
// at minute 0, and again at `reports_at`.
pub fn one_chance(reports_at: Minute, end: Minute) -> Planner {
  contacts = [Contacts { first: 0, period: reports_at, length: 1 }]
  desk_for(orders.parse("order a 1 1 A\nmap\na"), end, passes: [30], contacts: contacts)
}

// `clear` gives positions among the strip's cells, which are counted from 0 in reading order.
pub fn picture_of(strip: Strip, clear: [Int]) -> Picture {
  cells = strip.cells()
  Picture { strip, clear: clear.map(position => cells[position]) }
}

pub fn report_of(pass: PassId, strip: Strip, clear: [Int]) -> Downlink {
  Downlink { pass, reply: :report(picture_of(strip, clear)) }
}
