// When the bulletins come, and what the log and the closing account say.
import server/scenarios
import ../main { run_tool }
import ./helpers { calm, lines_with, printout, recorded }

with scenarios

const three_cells = "order p 1 24 Plot\nmap\n.pp\n.p.\n"

fn bulletin_headings(output: Str) -> List<Text> {
  lines_with(output, "delivered ==").lines().map(line => "{line}")
}

test "bulletins come at each interval, and at the end" {
  expect bulletin_headings(printout(three_cells, "--clouds 100 --hours 5 --every 2"))
    == [0, 2, 4, 5].map(hours => "== {hours}h00: 0 of 3 cells delivered ==")
}

test "once all is delivered, only the last bulletin is left to print" {
  output = printout(three_cells, "--clouds 0")
  expect bulletin_headings(output)
    == ["== 0h00: 0 of 3 cells delivered ==", "== 72h00: 3 of 3 cells delivered =="]
  expect output.contains("  .pp\n  .p.\n") and output.contains("  .##\n  .#.\n")
}

test "a run ends with an account of its effort" {
  output = printout(three_cells, calm)
  expect output.contains(
    "== Duplicated effort: 0 of 3 clear looks at ordered cells ==\n  .--\n  .-.\n"
  )
  expect output.contains(" 1  took a picture that was wanted\n")
  expect output.contains(" 0  took one in spite of a cancellation\n")
}

test "the log follows a strip from request to receipt" {
  expect lines_with(printout(three_cells, "{calm} --satellites 1 --log"), " pass 0: ") == """
    0h45 satellite 0 pass 0: desk sends capture #1 of columns 1-2, rows 0-1
    0h45 satellite 0 pass 0: satellite hears capture #1 of columns 1-2, rows 0-1
    0h46 satellite 0 pass 0: desk hears accepted #1
    1h43 satellite 0 pass 0: flown: columns 1-2, rows 0-1, with 4 of 4 cells clear
    4h45 satellite 0 pass 0: desk hears report of columns 1-2, rows 0-1, with 4 of 4 cells clear
    4h45 satellite 0 pass 0: desk sends receipt
    4h45 satellite 0 pass 0: satellite hears receipt
    """
}

test "logging and forecasting don't change what happens" {
  quiet = run_tool("--hours 24 --every 24 --rehearsals 1").stdout
  busy = run_tool("--hours 24 --every 5 --rehearsals 2 --log").stdout
  expect quiet.cut_text("== 24h00").1 is some(ending) and busy.ends_with(ending)
}

// Every command is lost, so only its stray copy arrives.
test "a repeated command waits for a contact, even past the longest delay" {
  options = "--hours 8 --satellites 1 --clouds 0 --contact-every 3 --contact-minutes 1 --loss 100"
    + " --outages 0 --late 0 --echoes 100 --max-delay 1 --rehearsals 2 --log --seed 1"
  output = printout("order a 1 12 Plot\nmap\naaaaaa\n", options)
  expect lines_with(output, " pass 0: ").starts_with("""
    0h34 satellite 0 pass 0: desk sends capture #1 of columns 0-1, rows 0-0
    1h43 satellite 0 pass 0: flown: no picture
    3h34 satellite 0 pass 0: satellite hears capture #1 of columns 0-1, rows 0-0
    """)
  expect output == recorded("stray_command.txt")
}

test "a campaign of no hours has one bulletin, and every section of the closing account" {
  book = "order a 1 0 Apples\norder b 3 24 Barley\nmap\nab\n"
  output = printout(book, "--hours 0 --deliveries --backups b")
  expect lines_with(output, "== ") == """
    == 0h00: 0 of 2 cells delivered ==
    == Deliveries: 0 cells, worth 0 ==
    == Duplicated effort: 0 of 0 clear looks at ordered cells ==
    == Passes: 0 ==
    == Backups ==
    == Network ==
    """
  expect output == recorded("no_hours.txt")
}
