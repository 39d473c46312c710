// How an orders file is read, or refused.
import server/scenarios { CommandResult }
import ../main { run_tool }
import ./helpers { calm, printout, run_on }

with scenarios

test "bad orders exit with 1, and a missing file with 2" {
  expect run_on("order p 1 24 Plot\nmap\npq\n", "") == CommandResult {
    exit_code: 1,
    stderr: "cloudy: line 3: each cell has to be a dot or an order's letter\n",
  }

  expect run_tool("x")
    == CommandResult { exit_code: 2, stderr: "cloudy: \"x\": no such file or folder\n" }
}

test "a row that's indented differently from the first is refused" {
  expect run_on("order a 1 8 A\norder b 2 8 B\nmap\n# north\naa\n\n     bb\n", "")
    == CommandResult {
      exit_code: 1,
      stderr: "cloudy: line 7: this row is indented differently from the first\n",
    }
}

test "a whole map can be indented, and its comments as they like" {
  flush = "order a 1 8 A\norder b 2 8 B\nmap\naa.\n.bb\n"
  indented = "#orders\n  order a 1 8 A\norder b 2 8 B\n map\n"
    + "   aa.  \n# the road\n \n      # and the river\n   .bb\n"
  options = "--hours 8 --satellites 2 {calm} --rehearsals 1"
  output = printout(indented, options)
  expect output == printout(flush, options)
  expect output.contains("== 8h00: 4 of 4 cells delivered ==\n  ##.\n  .##\n")
}

test "a row with two faults is refused for its indentation" {
  expect run_on("order a 1 8 A\nmap\naa\n\t#aa\na\n", "") == CommandResult {
    exit_code: 1,
    stderr: "cloudy: line 4: this row is indented differently from the first\n",
  }
}

test "only the first `map` that isn't in a comment begins the map, and a second is a row" {
  expect run_on("#map\norder a 1 8 A\nmap\naaa\n# map\nmap\naaa\n", "") == CommandResult {
    exit_code: 1,
    stderr: "cloudy: line 6: each cell has to be a dot or an order's letter\n",
  }
}
