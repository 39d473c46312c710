// The campaigns, desks and pictures that the tests of several modules are set up with.
import ./chance { Percent }
import ./link { Faults }
import ./minutes { hour }
import ./simulation { Campaign, Climate }
import ./timetable { Fleet }

// As the options have them by default.
pub const usual_faults = Faults { loss: 20, outages: 10, late: 25, echoes: 5, max_delay: 10 * hour }
pub const rough_faults = Faults { loss: 30, outages: 20, late: 40, echoes: 30, max_delay: 8 * hour }
pub const calm = Climate { clouds: 0, faults: Faults {} }

pub const small_fleet = Fleet { satellites: 3, contact_period: 3 * hour, contact_length: 4 }

pub fn small_campaign(clouds: Percent, faults: Faults, seed: Int, hours: Int) -> Campaign {
  climate = Climate { clouds, faults }
  Campaign { fleet: small_fleet, climate, patience: hour, end: hours * hour, seed }
}

// These are for generated inputs.
pub type FewSatellites = Int where 1 <= it <= 4
pub type FewMinutes = Int where 1 <= it <= 6
pub type Delay = Int where 1 <= it <= 600

// Any faults whose delays are short enough to end within a test's campaign.
pub data AnyFaults {
  loss: Percent,
  outages: Percent,
  late: Percent,
  echoes: Percent,
  max_delay: Delay,
}

pub fn AnyFaults.faults(self) -> Faults {
  Faults { loss: @loss, outages: @outages, late: @late, echoes: @echoes, max_delay: @max_delay }
}
