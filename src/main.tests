// These tests run the real main on a simulated machine.
import server/scenarios { CommandResult, run_command, write_file }

const plot = "order p 1 24 Plot\nmap\n.pp\n.p.\n"
const broken = "order p 1 24 Plot\nmap\npq\n"
const calm = "--clouds 0 --loss 0 --outages 0 --late 0 --echoes 0"

// The tests in end_to_end/ run the tool by this too.
pub fn run_tool(arguments: Str, files: [(Str, [u8])] = []) -> CommandResult {
  var result = CommandResult {}
  scenarios.run(main, autostart: false, files: files, () => { result = run_command(arguments) })
  result
}

fn with_tool(scene: fn()) {
  scenarios.run(main, autostart: false, files: [("plot", plot), ("broken", broken)], scene)
}

fn headings(output: Str) -> List<Text> {
  output.lines().filter(line => line.ends_with("delivered ==")).map(line => "{line}")
}

// No two of these values are the same, and none is a default, so that a swap shows.
const every_setting = "--seed 3 --hours 30 --satellites 6 --clouds 41 --contact-every 2"
  + " --contact-minutes 9 --loss 21 --outages 11 --late 26 --echoes 4 --max-delay 8 --patience 7"

const as_set = Campaign {
  fleet: Fleet { satellites: 6, contact_period: 120, contact_length: 9 },
  climate: Climate {
    clouds: 41,
    faults: Faults { loss: 21, outages: 11, late: 26, echoes: 4, max_delay: 480 },
  },
  patience: 420,
  end: 1800,
  seed: 3,
}

test "each option reaches its own setting, in minutes" {
  options = Options {
    file: none,
    seed: 3,
    hours: 30,
    satellites: 6,
    clouds: 41,
    contact_every: 2,
    contact_minutes: 9,
    loss: 21,
    outages: 11,
    late: 26,
    echoes: 4,
    max_delay: 8,
    patience: 7,
    backups: none,
    deliveries: false,
    log: false,
  }

  expect options.campaign() == as_set
}

test "with no options, five satellites have three days" {
  options = Options { file: none, backups: none, deliveries: false, log: false }
  expect options.campaign() == Campaign {
    fleet: Fleet { satellites: 5, contact_period: 240, contact_length: 5 },
    climate: Climate {
      clouds: 40,
      faults: Faults { loss: 20, outages: 10, late: 25, echoes: 5, max_delay: 600 },
    },
    patience: 240,
    end: 4320,
    seed: 1,
  }
}

test "the command prints the campaign and the forecasts that its options ask for" with scenarios {
  var world = Simulation(orders.parse(valley.utf8_lossy()), as_set)
  var expected = "{bulletin.legend(world.desk.ledger.book)}\n\n"
  for minute in [0, 780, 1560, 1800] {
    while world.now < minute { _ = world.step() }
    outlook = forecast.make(world.desk, minute, as_set.climate, rehearsals: 5, seed: 3)
    expected.add("{bulletin.write(world.desk, minute, outlook)}\n")
  }

  expected.add("{summary.write(world.desk, world.links)}\n")
  with_tool(() => {
    expect run_command("{every_setting} --every 13 --rehearsals 5")
      == CommandResult { exit_code: 0, stdout: expected }
  })
}

test "logging and forecasting don't change what happens" with scenarios {
  with_tool(() => {
    quiet = run_command("--hours 24 --every 24 --rehearsals 1").stdout
    busy = run_command("--hours 24 --every 5 --rehearsals 2 --log").stdout
    expect quiet.cut_text("== 24h00").1 is some(ending) and busy.ends_with(ending)
  })
}

test "bulletins come at each interval, and at the end" with scenarios {
  with_tool(() => {
    expect headings(run_command("plot --clouds 100 --hours 5 --every 2").stdout)
      == [0, 2, 4, 5].map(hours => "== {hours}h00: 0 of 3 cells delivered ==")
  })
}

test "once all is delivered, only the last bulletin is left to print" with scenarios {
  with_tool(() => {
    output = run_command("plot --clouds 0").stdout
    expect headings(output)
      == ["== 0h00: 0 of 3 cells delivered ==", "== 72h00: 3 of 3 cells delivered =="]
    expect output.contains("  .pp\n  .p.\n") and output.contains("  .##\n  .#.\n")
  })
}

test "the seed decides the whole run" with scenarios {
  with_tool(() => {
    first = run_command("--hours 12 --seed 7")
    expect first == run_command("--hours 12 --seed 7") and first.exit_code == 0
    expect first != run_command("--hours 12 --seed 8")
  })
}

test "bad orders exit with 1, and a bad command line with 2" with scenarios {
  with_tool(() => {
    expect run_command("broken") == CommandResult {
      exit_code: 1,
      stderr: "cloudy: line 3: each cell has to be a dot or an order's letter\n",
    }

    expect run_command("x")
      == CommandResult { exit_code: 2, stderr: "cloudy: \"x\": no such file or folder\n" }
    for options in ["--clouds 101", "--satellites 0", "--every 0", "--contact-minutes 61"] {
      expect run_command(options).exit_code == 2
    }
  })
}

test "a row that's indented differently from the first is refused" with scenarios {
  with_tool(() => {
    write_file("orders", "order a 1 8 A\norder b 2 8 B\nmap\n# north\naa\n\n     bb\n")
    expect run_command("orders") == CommandResult {
      exit_code: 1,
      stderr: "cloudy: line 7: this row is indented differently from the first\n",
    }
  })
}

test "a whole map can be indented, and its comments as they like" with scenarios {
  with_tool(() => {
    write_file("flush", "order a 1 8 A\norder b 2 8 B\nmap\naa.\n.bb\n")
    write_file(
      "indented",
      "#orders\n  order a 1 8 A\norder b 2 8 B\n map\n"
        + "   aa.  \n# the road\n \n      # and the river\n   .bb\n",
    )

    options = "--hours 8 --satellites 2 {calm} --rehearsals 1"
    result = run_command("indented {options}")
    expect result == run_command("flush {options}")
    expect result.stdout.contains("== 8h00: 4 of 4 cells delivered ==\n  ##.\n  .##\n")
  })
}

test "a run ends with an account of its effort" with scenarios {
  with_tool(() => {
    output = run_command("plot --clouds 0 --loss 0 --outages 0 --late 0 --echoes 0").stdout
    expect output.contains(
      "== Duplicated effort: 0 of 3 clear looks at ordered cells ==\n  .--\n  .-.\n"
    )
    expect output.contains(" 1  took a picture that was wanted\n")
    expect output.contains(" 0  took one in spite of a cancellation\n")
  })
}

test "the log follows a strip from request to receipt" with scenarios {
  with_tool(() => {
    output = run_command("plot {calm} --satellites 1 --log").stdout
    expect output.lines().filter(line => line.contains(" pass 0: ")).join("\n") == """
      0h45 satellite 0 pass 0: desk sends capture #1 of columns 1-2, rows 0-1
      0h45 satellite 0 pass 0: satellite hears capture #1 of columns 1-2, rows 0-1
      0h46 satellite 0 pass 0: desk hears accepted #1
      1h43 satellite 0 pass 0: flown: columns 1-2, rows 0-1, with 4 of 4 cells clear
      4h45 satellite 0 pass 0: desk hears report of columns 1-2, rows 0-1, with 4 of 4 cells clear
      4h45 satellite 0 pass 0: desk sends receipt
      4h45 satellite 0 pass 0: satellite hears receipt
      """
  })
}

test "an order that's sure to be on time isn't called endangered" with scenarios {
  with_tool(() => {
    fleet = "--seed 187 --satellites 2 --contact-minutes 1"
    output = run_command("{calm} {fleet} --hours 36 --every 1 --rehearsals 1").stdout
    lines = output.lines().filter(line => line.contains("Bramley"))
    expect lines.last() is some(last) and last.contains("done at")
    expect lines.filter(line => line.contains("ENDANGERED")).is_empty()
  })
}

// Runs the tool, and returns the orders' standings and the totals of the closing account.
fn outline(book: Str, options: Str) -> Text {
  write_file("orders", book)
  result = run_command("orders {options}")
  expect result.exit_code == 0 and result.stderr == ""
  marks = ["Plot", "Field", "Duplicated effort", "was wanted", "commands", "replies"]
  lines = result.stdout.lines().filter(line => marks.any(mark => line.contains(mark)))
  lines.map(line => line.words().list().join(" ")).join("\n")
}

test "an order that's due after the campaign is forecast to be done by its end" with scenarios {
  with_tool(() => {
    book = "order a 1 24 Plot\norder b 3 25 Field\nmap\naa\nbb\n"
    overcast = "--clouds 100 --loss 0 --outages 0 --late 0 --echoes 0"
    expect outline(book, "--hours 24 --satellites 1 --rehearsals 3 {overcast}") == """
      a Plot 1 0/2 24h00 ENDANGERED (on time in 0/3)
      b Field 3 0/2 25h00 ENDANGERED (done by 24h00 in 0/3)
      a Plot 1 0/2 24h00 ENDANGERED (on time in 0/3)
      b Field 3 0/2 25h00 ENDANGERED (done by 24h00 in 0/3)
      a Plot 1 0/2 24h00 UNFINISHED
      b Field 3 0/2 25h00 UNFINISHED
      == Duplicated effort: 0 of 0 clear looks at ordered cells ==
      5 took a picture that was wanted
      commands 16 0 0 0
      replies 16 0 0 0
      """
  })
}
