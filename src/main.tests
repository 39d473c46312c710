// These tests run the real main on a simulated machine.
import server/scenarios { CommandResult, run_command }

const plot = "order p 1 24 Plot\nmap\n.pp\n.p.\n"
const broken = "order p 1 24 Plot\nmap\npq\n"

fn with_tool(scene: fn()) {
  scenarios.run(main, autostart: false, files: [("plot", plot), ("broken", broken)], scene)
}

fn headings(output: Str) -> List<Text> {
  output.lines().filter(line => line.ends_with("delivered ==")).map(line => "{line}")
}

test "bulletins come at each interval, and at the end" with scenarios {
  with_tool(() => {
    expect headings(run_command("plot --clouds 100 --hours 5 --every 2").stdout)
      == [0, 2, 4, 5].map(hours => "== {hours}h00: 0 of 3 cells delivered ==")
  })
}

test "once all is delivered, only the last bulletin is left to print" with scenarios {
  with_tool(() => {
    output = run_command("plot --clouds 0").stdout
    expect headings(output)
      == ["== 0h00: 0 of 3 cells delivered ==", "== 72h00: 3 of 3 cells delivered =="]
    expect output.contains("  .pp\n  .p.\n") and output.contains("  .##\n  .#.\n")
  })
}

test "the seed decides the whole run" with scenarios {
  with_tool(() => {
    first = run_command("--hours 12 --seed 7")
    expect first == run_command("--hours 12 --seed 7") and first.exit_code == 0
    expect first != run_command("--hours 12 --seed 8")
  })
}

test "bad orders exit with 1, and a bad command line with 2" with scenarios {
  with_tool(() => {
    expect run_command("broken") == CommandResult {
      exit_code: 1,
      stderr: "cloudy: line 3: each cell has to be a dot or an order's letter\n",
    }

    expect run_command("x")
      == CommandResult { exit_code: 2, stderr: "cloudy: \"x\": no such file or folder\n" }
    for options in ["--clouds 101", "--satellites 0", "--every 0", "--contact-minutes 61"] {
      expect run_command(options).exit_code == 2
    }
  })
}

test "a run ends with an account of its effort" with scenarios {
  with_tool(() => {
    output = run_command("plot --clouds 0 --loss 0 --outages 0 --late 0 --echoes 0").stdout
    expect output.contains(
      "== Duplicated effort: 0 of 3 clear looks at ordered cells ==\n  .--\n  .-.\n"
    )
    expect output.contains(" 1  took a picture that was wanted\n")
    expect output.contains(" 0  took one in spite of a cancellation\n")
  })
}

test "the log follows a strip from request to receipt" with scenarios {
  with_tool(() => {
    calm = "--clouds 0 --loss 0 --outages 0 --late 0 --echoes 0"
    output = run_command("plot {calm} --satellites 1 --log").stdout
    expect output.lines().filter(line => line.contains(" pass 0: ")).join("\n") == """
      0h45 satellite 0 pass 0: desk sends capture #1 of columns 1-2, rows 0-1
      0h45 satellite 0 pass 0: satellite hears capture #1 of columns 1-2, rows 0-1
      0h46 satellite 0 pass 0: desk hears accepted #1
      1h43 satellite 0 pass 0: flown: columns 1-2, rows 0-1, with 4 of 4 cells clear
      4h45 satellite 0 pass 0: desk hears report of columns 1-2, rows 0-1, with 4 of 4 cells clear
      4h45 satellite 0 pass 0: desk sends receipt
      4h45 satellite 0 pass 0: satellite hears receipt
      """
  })
}
