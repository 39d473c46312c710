// What the bulletins forecast for each order.
import server/scenarios
import ../main { run_tool }
import ./helpers { calm, lines_with, outline, printout, sound_link }

with scenarios

test "an order that's sure to be on time isn't called endangered" {
  fleet = "--seed 187 --satellites 2 --contact-minutes 1"
  output = run_tool("{calm} {fleet} --hours 36 --every 1 --rehearsals 1").stdout
  standings = lines_with(output, "Bramley")
  expect standings.lines().last() is some(last) and last.contains("done at")
  expect not standings.contains("ENDANGERED")
}

test "an order that's due after the campaign is forecast to be done by its end" {
  book = "order a 1 24 Plot\norder b 3 25 Field\nmap\naa\nbb\n"
  options = "--hours 24 --satellites 1 --rehearsals 3 --clouds 100 {sound_link}"
  expect outline(printout(book, options)) == """
    a Plot 1 0/2 24h00 ENDANGERED (on time in 0/3)
    b Field 3 0/2 25h00 ENDANGERED (done by 24h00 in 0/3)
    a Plot 1 0/2 24h00 ENDANGERED (on time in 0/3)
    b Field 3 0/2 25h00 ENDANGERED (done by 24h00 in 0/3)
    a Plot 1 0/2 24h00 UNFINISHED
    b Field 3 0/2 25h00 UNFINISHED
    == Duplicated effort: 0 of 0 clear looks at ordered cells ==
    5 took a picture that was wanted
    commands 16 0 0 0
    replies 16 0 0 0
    """
}
