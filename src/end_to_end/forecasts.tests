// What the bulletins forecast for each order.
import server/scenarios { CommandResult }
import ../main { run_tool }
import ./helpers { calm, lines_with, outline, printout, recorded, section, sound_link }

with scenarios

test "an order that's sure to be on time isn't called endangered" {
  fleet = "--seed 187 --satellites 2 --contact-minutes 1"
  output = run_tool("{calm} {fleet} --hours 36 --every 1 --rehearsals 1").stdout
  standings = lines_with(output, "Bramley")
  expect standings.lines().last() is some(last) and last.contains("done at")
  expect not standings.contains("ENDANGERED")
}

test "an order that's due after the campaign is forecast to be done by its end" {
  book = "order a 1 24 Plot\norder b 3 25 Field\nmap\naa\nbb\n"
  options = "--hours 24 --satellites 1 --rehearsals 3 --clouds 100 {sound_link}"
  expect outline(printout(book, options)) == """
    a Plot 1 0/2 24h00 ENDANGERED (on time in 0/3)
    b Field 3 0/2 25h00 ENDANGERED (done by 24h00 in 0/3)
    a Plot 1 0/2 24h00 ENDANGERED (on time in 0/3)
    b Field 3 0/2 25h00 ENDANGERED (done by 24h00 in 0/3)
    a Plot 1 0/2 24h00 UNFINISHED
    b Field 3 0/2 25h00 UNFINISHED
    == Duplicated effort: 0 of 0 clear looks at ordered cells ==
    5 took a picture that was wanted
    commands 16 0 0 0
    replies 16 0 0 0
    """
}

// These three pin a seed's forecasts, so they notice a rehearsal that draws its luck differently.
test "the valley's forecasts change as its reports come in" {
  result = run_tool("")
  for (time, count) in [("0h00", 6), ("12h00", 11), ("24h00", 15)] {
    expect lines_with(section(result.stdout, time), "Bramley").ends_with("on time in {count}/20)")
  }

  expect result == CommandResult { stdout: recorded("valley.txt") }
}

test "a day with no report doesn't endanger an order that depends on a daily contact" {
  book = "order a 1 48 A\nmap\n" + "aa\n".repeat(70)
  output =
    printout(book, "--satellites 1 --contact-every 24 --clouds 0 --hours 48 --every 24 --seed 17")
  expect section(output, "24h00").ends_with("0/140  48h00  on track (on time in 17/20)")
  expect output == recorded("daily_contact.txt")
}

test "orders are forecast during long contacts, on a network with every fault" {
  book = "order a 2 7 Apples\norder b 1 9 Barley\nmap\n" + "aaaa..bbbb\n".repeat(4)
  options = "--hours 9 --satellites 3 --clouds 20 --contact-every 1 --contact-minutes 30"
    + " --loss 60 --outages 30 --late 50 --echoes 10 --max-delay 3"
    + " --every 2 --rehearsals 40 --seed 5"
  output = printout(book, options)
  expect section(output, "4h00").ends_with("""
      a  Apples      2      14/16  7h00  ENDANGERED (on time in 22/40)
      b  Barley      1      13/16  9h00  on track (on time in 36/40)
    """)
  expect output == recorded("rough_network.txt")
}
