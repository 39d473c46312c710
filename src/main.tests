// How the options reach the campaign. The other tests of the whole tool are in end_to_end/.
import server/scenarios { CommandResult, run_command }

// Runs the real main on a simulated machine that has these files.
pub fn run_tool(arguments: Str, files: [(Str, [u8])] = []) -> CommandResult {
  var result = CommandResult {}
  scenarios.run(main, autostart: false, files: files, () => { result = run_command(arguments) })
  result
}

// No two of these values are the same, and none is a default, so that a swap shows.
const every_setting = "--seed 3 --hours 30 --satellites 6 --clouds 41 --contact-every 2"
  + " --contact-minutes 9 --loss 21 --outages 11 --late 26 --echoes 4 --max-delay 8 --patience 7"

const as_set = Campaign {
  fleet: Fleet { satellites: 6, contact_period: 120, contact_length: 9 },
  climate: Climate {
    clouds: 41,
    faults: Faults { loss: 21, outages: 11, late: 26, echoes: 4, max_delay: 480 },
  },
  patience: 420,
  end: 1800,
  seed: 3,
}

test "each option reaches its own setting, in minutes" {
  options = Options {
    file: none,
    seed: 3,
    hours: 30,
    satellites: 6,
    clouds: 41,
    contact_every: 2,
    contact_minutes: 9,
    loss: 21,
    outages: 11,
    late: 26,
    echoes: 4,
    max_delay: 8,
    patience: 7,
    backups: none,
    deliveries: false,
    log: false,
  }

  expect options.campaign() == as_set
}

test "with no options, five satellites have three days" {
  options = Options { file: none, backups: none, deliveries: false, log: false }
  expect options.campaign() == Campaign {
    fleet: Fleet { satellites: 5, contact_period: 240, contact_length: 5 },
    climate: Climate {
      clouds: 40,
      faults: Faults { loss: 20, outages: 10, late: 25, echoes: 5, max_delay: 600 },
    },
    patience: 240,
    end: 4320,
    seed: 1,
  }
}

test "the command prints the campaign and the forecasts that its options ask for" with scenarios {
  var world = Simulation(orders.parse(valley.utf8_lossy()), as_set)
  var expected = "{bulletin.legend(world.desk.ledger.book)}\n\n"
  for minute in [0, 780, 1560, 1800] {
    while world.now < minute { _ = world.step() }
    outlook = forecast.make(world.desk, minute, as_set.climate, rehearsals: 5, seed: 3)
    expected.add("{bulletin.write(world.desk, minute, outlook)}\n")
  }

  expected.add("{summary.write(world.desk, world.links)}\n")
  expect run_tool("{every_setting} --every 13 --rehearsals 5")
    == CommandResult { exit_code: 0, stdout: expected }
}

test "the seed decides the whole run" with scenarios {
  first = run_tool("--hours 12 --seed 7")
  expect first == run_tool("--hours 12 --seed 7") and first.exit_code == 0
  expect first != run_tool("--hours 12 --seed 8")
}

test "an option that's out of its range exits with 2" with scenarios {
  for options in ["--clouds 101", "--satellites 0", "--every 0", "--contact-minutes 61"] {
    expect run_tool(options).exit_code == 2
  }
}
