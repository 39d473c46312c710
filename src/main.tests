// These tests run the real main on a simulated machine.
import server/scenarios { CommandResult, run_command, write_file }

const plot = "order p 1 24 Plot\nmap\n.pp\n.p.\n"
const broken = "order p 1 24 Plot\nmap\npq\n"
const calm = "--clouds 0 --loss 0 --outages 0 --late 0 --echoes 0"

fn with_tool(scene: fn()) {
  scenarios.run(main, autostart: false, files: [("plot", plot), ("broken", broken)], scene)
}

fn headings(output: Str) -> List<Text> {
  output.lines().filter(line => line.ends_with("delivered ==")).map(line => "{line}")
}

// No two of these values are the same, and none is a default, so that a swap shows.
const every_setting = "--seed 3 --hours 30 --satellites 6 --clouds 41 --contact-every 2"
  + " --contact-minutes 9 --loss 21 --outages 11 --late 26 --echoes 4 --max-delay 8 --patience 7"

const as_set = Campaign {
  fleet: Fleet { satellites: 6, contact_period: 120, contact_length: 9 },
  climate: Climate {
    clouds: 41,
    faults: Faults { loss: 21, outages: 11, late: 26, echoes: 4, max_delay: 480 },
  },
  patience: 420,
  end: 1800,
  seed: 3,
}

test "each option reaches its own setting, in minutes" {
  options = Options {
    file: none,
    seed: 3,
    hours: 30,
    satellites: 6,
    clouds: 41,
    contact_every: 2,
    contact_minutes: 9,
    loss: 21,
    outages: 11,
    late: 26,
    echoes: 4,
    max_delay: 8,
    patience: 7,
    backups: none,
    log: false,
  }

  expect options.campaign() == as_set
}

test "with no options, five satellites have three days" {
  expect Options { file: none, backups: none, log: false }.campaign() == Campaign {
    fleet: Fleet { satellites: 5, contact_period: 240, contact_length: 5 },
    climate: Climate {
      clouds: 40,
      faults: Faults { loss: 20, outages: 10, late: 25, echoes: 5, max_delay: 600 },
    },
    patience: 240,
    end: 4320,
    seed: 1,
  }
}

test "the command prints the campaign and the forecasts that its options ask for" with scenarios {
  var world = Simulation(orders.parse(valley.utf8_lossy()), as_set)
  var expected = "{bulletin.legend(world.desk.ledger.book)}\n\n"
  for minute in [0, 780, 1560, 1800] {
    while world.now < minute { _ = world.step() }
    outlook = forecast.make(world.desk, minute, as_set.climate, rehearsals: 5, seed: 3)
    expected.add("{bulletin.write(world.desk, minute, outlook)}\n")
  }

  expected.add("{summary.write(world.desk, world.links)}\n")
  with_tool(() => {
    expect run_command("{every_setting} --every 13 --rehearsals 5")
      == CommandResult { exit_code: 0, stdout: expected }
  })
}

test "logging and forecasting don't change what happens" with scenarios {
  with_tool(() => {
    quiet = run_command("--hours 24 --every 24 --rehearsals 1").stdout
    busy = run_command("--hours 24 --every 5 --rehearsals 2 --log").stdout
    expect quiet.cut_text("== 24h00").1 is some(ending) and busy.ends_with(ending)
  })
}

test "bulletins come at each interval, and at the end" with scenarios {
  with_tool(() => {
    expect headings(run_command("plot --clouds 100 --hours 5 --every 2").stdout)
      == [0, 2, 4, 5].map(hours => "== {hours}h00: 0 of 3 cells delivered ==")
  })
}

test "once all is delivered, only the last bulletin is left to print" with scenarios {
  with_tool(() => {
    output = run_command("plot --clouds 0").stdout
    expect headings(output)
      == ["== 0h00: 0 of 3 cells delivered ==", "== 72h00: 3 of 3 cells delivered =="]
    expect output.contains("  .pp\n  .p.\n") and output.contains("  .##\n  .#.\n")
  })
}

test "the seed decides the whole run" with scenarios {
  with_tool(() => {
    first = run_command("--hours 12 --seed 7")
    expect first == run_command("--hours 12 --seed 7") and first.exit_code == 0
    expect first != run_command("--hours 12 --seed 8")
  })
}

test "bad orders exit with 1, and a bad command line with 2" with scenarios {
  with_tool(() => {
    expect run_command("broken") == CommandResult {
      exit_code: 1,
      stderr: "cloudy: line 3: each cell has to be a dot or an order's letter\n",
    }

    expect run_command("x")
      == CommandResult { exit_code: 2, stderr: "cloudy: \"x\": no such file or folder\n" }
    for options in ["--clouds 101", "--satellites 0", "--every 0", "--contact-minutes 61"] {
      expect run_command(options).exit_code == 2
    }
  })
}

test "a run ends with an account of its effort" with scenarios {
  with_tool(() => {
    output = run_command("plot --clouds 0 --loss 0 --outages 0 --late 0 --echoes 0").stdout
    expect output.contains(
      "== Duplicated effort: 0 of 3 clear looks at ordered cells ==\n  .--\n  .-.\n"
    )
    expect output.contains(" 1  took a picture that was wanted\n")
    expect output.contains(" 0  took one in spite of a cancellation\n")
  })
}

test "the log follows a strip from request to receipt" with scenarios {
  with_tool(() => {
    output = run_command("plot {calm} --satellites 1 --log").stdout
    expect output.lines().filter(line => line.contains(" pass 0: ")).join("\n") == """
      0h45 satellite 0 pass 0: desk sends capture #1 of columns 1-2, rows 0-1
      0h45 satellite 0 pass 0: satellite hears capture #1 of columns 1-2, rows 0-1
      0h46 satellite 0 pass 0: desk hears accepted #1
      1h43 satellite 0 pass 0: flown: columns 1-2, rows 0-1, with 4 of 4 cells clear
      4h45 satellite 0 pass 0: desk hears report of columns 1-2, rows 0-1, with 4 of 4 cells clear
      4h45 satellite 0 pass 0: desk sends receipt
      4h45 satellite 0 pass 0: satellite hears receipt
      """
  })
}

test "an order that's sure to be on time isn't called endangered" with scenarios {
  with_tool(() => {
    fleet = "--seed 187 --satellites 2 --contact-minutes 1"
    output = run_command("{calm} {fleet} --hours 36 --every 1 --rehearsals 1").stdout
    lines = output.lines().filter(line => line.contains("Bramley"))
    expect lines.last() is some(last) and last.contains("done at")
    expect lines.filter(line => line.contains("ENDANGERED")).is_empty()
  })
}

const rare_contact = "--satellites 3 --contact-every 12 --every 48 --rehearsals 1"
const plot_rows = "..........aa............\n..........aa............\n"
const field_rows = "..........bb............\n..........bb............\n"
const plot_and_field = "order a 1 24 Plot\norder b 3 36 Field\nmap\n{plot_rows}{field_rows}"

fn plot_due(hours: Int) -> Text { "order a 1 {hours} Plot\nmap\n{plot_rows}" }

// Runs the tool, and returns the orders' standings and the totals of the closing account.
fn outline(book: Str, options: Str) -> Text {
  write_file("orders", book)
  result = run_command("orders {options}")
  expect result.exit_code == 0 and result.stderr == ""
  marks = ["Plot", "Field", "Duplicated effort", "was wanted", "commands", "replies"]
  lines = result.stdout.lines().filter(line => marks.any(mark => line.contains(mark)))
  lines.map(line => line.words().list().join(" ")).join("\n")
}

test "a pass doesn't idle over a plot whose booking would report too late" with scenarios {
  with_tool(() => {
    expect outline(plot_due(24), "--seed 9 --hours 36 {rare_contact} {calm}") == """
      a Plot 1 0/4 24h00 on track (on time in 1/1)
      a Plot 1 4/4 24h00 done at 15h12
      == Duplicated effort: 4 of 8 clear looks at ordered cells ==
      2 took a picture that was wanted
      commands 35 0 0 0
      replies 35 0 0 0
      """
  })
}

test "a patient desk cancels the late booking, since the timely one still holds" with scenarios {
  with_tool(() => {
    expect outline(plot_due(24), "--seed 9 --hours 36 {rare_contact} {calm} --patience 12") == """
      a Plot 1 0/4 24h00 on track (on time in 1/1)
      a Plot 1 4/4 24h00 done at 15h12
      == Duplicated effort: 0 of 4 clear looks at ordered cells ==
      1 took a picture that was wanted
      commands 36 0 0 0
      replies 36 0 0 0
      """
  })
}

test "a pass that reports in the very minute that's due takes over a late booking" with scenarios {
  with_tool(() => {
    expect outline(plot_due(15), "--seed 394 --hours 36 {rare_contact} {calm}") == """
      a Plot 1 0/4 15h00 on track (on time in 1/1)
      a Plot 1 4/4 15h00 done at 15h00
      == Duplicated effort: 4 of 8 clear looks at ordered cells ==
      3 took a picture that was wanted
      commands 39 0 0 0
      replies 39 0 0 0
      """
  })
}

test "a booking that reports in the very minute that's due keeps its cells" with scenarios {
  with_tool(() => {
    expect outline(plot_due(24), "--seed 2582 --hours 36 {rare_contact} {calm}") == """
      a Plot 1 0/4 24h00 on track (on time in 1/1)
      a Plot 1 4/4 24h00 done at 24h00
      == Duplicated effort: 2 of 6 clear looks at ordered cells ==
      3 took a picture that was wanted
      commands 37 0 0 0
      replies 37 0 0 0
      """
  })
}

test "a booking that would report just as the campaign ends is too late" with scenarios {
  with_tool(() => {
    expect outline(plot_due(72), "--seed 2582 --hours 24 {rare_contact} {calm}") == """
      a Plot 1 0/4 72h00 on track (done by 24h00 in 1/1)
      a Plot 1 4/4 72h00 done at 12h29
      == Duplicated effort: 0 of 4 clear looks at ordered cells ==
      2 took a picture that was wanted
      commands 21 0 0 0
      replies 21 0 0 0
      """
  })
}

test "a strip gives up one order's cells, and keeps another's" with scenarios {
  with_tool(() => {
    expect outline(plot_and_field, "--seed 9 --hours 36 {rare_contact} {calm}") == """
      a Plot 1 0/4 24h00 on track (on time in 1/1)
      b Field 3 0/4 36h00 on track (on time in 1/1)
      a Plot 1 4/4 24h00 done at 15h12
      b Field 3 4/4 36h00 done at 25h02
      == Duplicated effort: 4 of 12 clear looks at ordered cells ==
      2 took a picture that was wanted
      commands 35 0 0 0
      replies 35 0 0 0
      """
  })
}

test "a late booking gives way under cloud and faults too" with scenarios {
  with_tool(() => {
    expect outline(plot_and_field, "--seed 82 --hours 36 {rare_contact}") == """
      a Plot 1 0/4 24h00 ENDANGERED (on time in 0/1)
      b Field 3 0/4 36h00 on track (on time in 1/1)
      a Plot 1 4/4 24h00 done at 18h03
      b Field 3 4/4 36h00 done at 28h50
      == Duplicated effort: 9 of 17 clear looks at ordered cells ==
      4 took a picture that was wanted
      commands 69 22 0 3
      replies 216 93 83 11
      """
  })
}

test "an order that's due after the campaign is forecast to be done by its end" with scenarios {
  with_tool(() => {
    book = "order a 1 24 Plot\norder b 3 25 Field\nmap\naa\nbb\n"
    overcast = "--clouds 100 --loss 0 --outages 0 --late 0 --echoes 0"
    expect outline(book, "--hours 24 --satellites 1 --rehearsals 3 {overcast}") == """
      a Plot 1 0/2 24h00 ENDANGERED (on time in 0/3)
      b Field 3 0/2 25h00 ENDANGERED (done by 24h00 in 0/3)
      a Plot 1 0/2 24h00 ENDANGERED (on time in 0/3)
      b Field 3 0/2 25h00 ENDANGERED (done by 24h00 in 0/3)
      a Plot 1 0/2 24h00 UNFINISHED
      b Field 3 0/2 25h00 UNFINISHED
      == Duplicated effort: 0 of 0 clear looks at ordered cells ==
      5 took a picture that was wanted
      commands 16 0 0 0
      replies 16 0 0 0
      """
  })
}

const apples_and_barley =
  "order a 1 24 Apples\norder b 3 24 Barley\nmap\n..aa......bb..\n..aa......bb..\n"

test "backups are refused unless each letter is an order's" with scenarios {
  with_tool(() => {
    write_file("orders", apples_and_barley)
    for (letters, problem) in [
      ("", "needs at least one order's letter"),
      ("ac", "no order has the letter c"),
      ("A", "no order has the letter A"),
      ("a.", "no order has the letter ."),
      ("\u{161}", "no order has the letter \"\u{161}\""),  // its low byte is an a
    ] {
      expect run_command("orders --backups={letters}")
        == CommandResult { exit_code: 2, stderr: "cloudy: --backups: {problem} (see --help)\n" }
    }
  })
}

test "the help shows the option for backups" with scenarios {
  with_tool(() => {
    expect run_command("--help").stdout.contains("--backups LETTERS")
  })
}

test "a backup saves a plot whose booking meets cloud" with scenarios {
  with_tool(() => {
    write_file("orders", "order a 1 12 Plot\nmap\n....aa....\n....aa....\n")
    command = "orders --seed 14 --hours 16 --satellites 3 {calm} --clouds 50 --rehearsals 1"
    expect run_command(command).stdout.contains("done late, at 15h57")
    expect run_command("{command} --backups a").stdout.contains("done at 11h57")
  })
}
