// The bill that `--deliveries` prints.
import server/scenarios
import ../main { run_tool }
import ./helpers { calm, checked_bill, daily_forecasts, small_plot, sound_link, valley_orders }

with scenarios

const alder = "order a 2 24 Alder\nmap\naaaaa\naaaaa\n"

const cotter_and_alder =
  "order c 2 24 Cotter\norder a 3 24 Alder\nmap\nccccc..aaaaa\nccccc..aaaaa\n"

const wheat_and_barley_map = "map\nwww.bb\nwwwbbb\n.wwbb.\n"

test "the help shows the option for deliveries, which takes no value" {
  expect run_tool("--help").stdout.contains("  --deliveries  ")
  result = run_tool("--deliveries plot --hours 0", files: [("plot", small_plot)])
  expect result.stdout.contains("0 of 4 cells delivered")
}

test "the deliveries add one section, and change nothing else that's printed" {
  options = each("", "--log --backups abe")
  bill = checked_bill(valley_orders(), "--deliveries --hours 24 --rehearsals 1 {options}")
  expect bill.starts_with("== Deliveries: ") and bill.lines().size > 10
  expect bill.lines()[1..].all(line => line.starts_with("  "))
}

test "a plot that's pictured three times is billed once" {
  options = "--backups a --seed 6 --hours 16 --satellites 3 --clouds 0"
    + " --loss 0 --outages 0 --late 60 --echoes 0 --rehearsals 1"
  expect checked_bill(small_plot, "--deliveries {options}") == """
    == Deliveries: 4 cells, worth 4 ==
      confirmed  flown  pass  order  cells  worth
           9h30   6h12     7      a      2      2
           9h30   8h22    10      a      2      2
           9h36   4h32     5      a      0      0
          13h04   7h21     8      a      0      0  late
    """
}

test "the bill lists each picture, with its cells and their worth" {
  options = "--seed 11 --hours 12 --satellites 2 {calm}"
  expect checked_bill(alder, "--deliveries {options} {daily_forecasts}") == """
    == Deliveries: 10 cells, worth 20 ==
      confirmed  flown  pass  order  cells  worth
           4h46   2h53     2      a      4      8
           7h44   5h31     5      a      6     12
    """
}

test "a picture of two orders has a line for each, as the orders were given" {
  book = "order w 3 24 Wheat\norder b 5 24 Barley\n{wheat_and_barley_map}"
  options = "--seed 16 --hours 24 --satellites 2 --clouds 50 {sound_link}"
  expect checked_bill(book, "--deliveries {options} {daily_forecasts}") == """
    == Deliveries: 14 cells, worth 54 ==
      confirmed  flown  pass  order  cells  worth
          11h09  10h38     8      w      5     15
          15h09  13h26    11      w      3      9
          15h09  13h26    11      b      2     10
          19h09  19h02    15      b      4     20
    """
}

test "the bill goes by when reports were first heard, even within a minute" {
  options = "--seed 4101 --hours 24 --satellites 3 --clouds 30"
    + " --late 60 --echoes 30 --max-delay 4 --patience 24"
  expect checked_bill(cotter_and_alder, "--deliveries {options} {daily_forecasts}") == """
    == Deliveries: 18 cells, worth 46 ==
      confirmed  flown  pass  order  cells  worth
           6h46   6h44     7      a      4     12
           6h46   4h14     5      c      2      4
           9h31   6h58     8      c      5     10
          14h49  12h32    14      a      2      6
          23h07  11h44    13      a      4     12
          23h07  14h14    16      c      1      2
    """
}

test "one picture can be on time for one order and late for another" {
  book = "order w 3 8 Wheat\norder b 5 6 Barley\n{wheat_and_barley_map}"
  options = "--seed 21473 --hours 12 --satellites 3 --clouds 30 {sound_link}"
  expect checked_bill(book, "--deliveries {options} {daily_forecasts}") == """
    == Deliveries: 15 cells, worth 59 ==
      confirmed  flown  pass  order  cells  worth
           4h00   2h10     2      b      1      5
           8h00   5h08     6      w      8     24
           8h00   5h08     6      b      2     10  late
           9h13   7h09     8      b      4     20  late
    """
}

test "an empty bill has its heading and its columns' names" {
  options = "--seed 2 --hours 5 --satellites 1 {calm}"
  expect checked_bill(alder, "--deliveries {options} {daily_forecasts}") == """
    == Deliveries: 0 cells, worth 0 ==
      confirmed  flown  pass  order  cells  worth
    """
}

test "the bill includes backups, and has room for the greatest value" {
  book = "order a 4294967295 24 Alder\norder b 1 24 Birch\nmap\naaabb\naa.bb\n"
  options = "--seed 110 --hours 18 --satellites 2 --clouds 60 {sound_link} --backups ab"
  expect checked_bill(book, "--deliveries {options} {daily_forecasts}") == """
    == Deliveries: 5 cells, worth 12884901887 ==
      confirmed  flown  pass  order  cells        worth
          11h53  11h44     9      b      1            1
          14h18  11h27     8      b      1            1
          14h18  13h47    10      a      3  12884901885
    """
}

test "the bill includes a picture taken in spite of a cancellation" {
  options = "--seed 259 --hours 24 --satellites 2 --clouds 40 --loss 50 --contact-minutes 2"
  expect checked_bill(cotter_and_alder, "--deliveries {options} {daily_forecasts}") == """
    == Deliveries: 8 cells, worth 20 ==
      confirmed  flown  pass  order  cells  worth
           9h24   6h52     5      a      1      3
           9h24   9h20     7      c      2      4
          15h33   8h00     6      a      2      6
          15h33  13h16    10      c      1      2
          17h25  16h44    13      c      1      2
          19h33  15h54    12      a      1      3
    """
}
