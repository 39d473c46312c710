// A booking gives way to a pass that can report in time when it can't, or that can report at all
// when it can't. Each seed was chosen for a timetable in which the title's case comes up, and the
// time at which the order is done shows which pass delivered it.
import server/scenarios
import ./helpers { calm, checked_bill, daily_forecasts, one_forecast, outline, printout }

with scenarios

const rare_contact = "--satellites 3 --contact-every 12"
const plot_rows = "..........aa............\n..........aa............\n"
const field_rows = "..........bb............\n..........bb............\n"
const plot_and_field = "order a 1 24 Plot\norder b 3 36 Field\nmap\n{plot_rows}{field_rows}"

fn plot_due(hours: Int) -> Text { "order a 1 {hours} Plot\nmap\n{plot_rows}" }

test "a pass doesn't idle over a plot whose booking would report too late" {
  options = "--seed 9 --hours 36 {rare_contact} {calm} {one_forecast}"
  expect outline(printout(plot_due(24), options)) == """
    a Plot 1 0/4 24h00 on track (on time in 1/1)
    a Plot 1 4/4 24h00 done at 15h12
    == Duplicated effort: 4 of 8 clear looks at ordered cells ==
    2 took a picture that was wanted
    commands 35 0 0 0
    replies 35 0 0 0
    """
}

test "a patient desk cancels the late booking, since the timely one still holds" {
  options = "--seed 9 --hours 36 {rare_contact} {calm} --patience 12 {one_forecast}"
  expect outline(printout(plot_due(24), options)) == """
    a Plot 1 0/4 24h00 on track (on time in 1/1)
    a Plot 1 4/4 24h00 done at 15h12
    == Duplicated effort: 0 of 4 clear looks at ordered cells ==
    1 took a picture that was wanted
    commands 36 0 0 0
    replies 36 0 0 0
    """
}

test "a pass that reports in the very minute that's due takes over a late booking" {
  options = "--seed 394 --hours 36 {rare_contact} {calm} {one_forecast}"
  expect outline(printout(plot_due(15), options)) == """
    a Plot 1 0/4 15h00 on track (on time in 1/1)
    a Plot 1 4/4 15h00 done at 15h00
    == Duplicated effort: 4 of 8 clear looks at ordered cells ==
    3 took a picture that was wanted
    commands 39 0 0 0
    replies 39 0 0 0
    """
}

test "a booking that reports in the very minute that's due keeps its cells" {
  options = "--seed 2582 --hours 36 {rare_contact} {calm} {one_forecast}"
  expect outline(printout(plot_due(24), options)) == """
    a Plot 1 0/4 24h00 on track (on time in 1/1)
    a Plot 1 4/4 24h00 done at 24h00
    == Duplicated effort: 2 of 6 clear looks at ordered cells ==
    3 took a picture that was wanted
    commands 37 0 0 0
    replies 37 0 0 0
    """
}

test "a booking that would report just as the campaign ends is too late" {
  options = "--seed 2582 --hours 24 {rare_contact} {calm} {one_forecast}"
  expect outline(printout(plot_due(72), options)) == """
    a Plot 1 0/4 72h00 on track (done by 24h00 in 1/1)
    a Plot 1 4/4 72h00 done at 12h29
    == Duplicated effort: 0 of 4 clear looks at ordered cells ==
    2 took a picture that was wanted
    commands 21 0 0 0
    replies 21 0 0 0
    """
}

test "a strip gives up one order's cells, and keeps another's" {
  options = "--seed 9 --hours 36 {rare_contact} {calm} {one_forecast}"
  expect outline(printout(plot_and_field, options)) == """
    a Plot 1 0/4 24h00 on track (on time in 1/1)
    b Field 3 0/4 36h00 on track (on time in 1/1)
    a Plot 1 4/4 24h00 done at 15h12
    b Field 3 4/4 36h00 done at 25h02
    == Duplicated effort: 4 of 12 clear looks at ordered cells ==
    2 took a picture that was wanted
    commands 35 0 0 0
    replies 35 0 0 0
    """
}

test "a late booking gives way under cloud and faults too" {
  options = "--seed 82 --hours 36 {rare_contact} {one_forecast}"
  expect outline(printout(plot_and_field, options)) == """
    a Plot 1 0/4 24h00 ENDANGERED (on time in 0/1)
    b Field 3 0/4 36h00 on track (on time in 1/1)
    a Plot 1 4/4 24h00 done at 18h03
    b Field 3 4/4 36h00 done at 28h50
    == Duplicated effort: 9 of 17 clear looks at ordered cells ==
    4 took a picture that was wanted
    commands 69 22 0 3
    replies 216 93 83 11
    """
}

test "an overdue order doesn't wait for a picture that can't be reported" {
  book = "order a 1 0 A\nmap\na{".".repeat(39)}\n"
  expect checked_bill(book, "--deliveries --hours 8 --seed 5 {calm} {daily_forecasts}") == """
    == Deliveries: 1 cells, worth 1 ==
      confirmed  flown  pass  order  cells  worth
           6h36   5h02     9      a      1      1  late
    """

  options = "--deliveries --seed 833 --hours 24 {rare_contact} {calm} {daily_forecasts}"
  expect checked_bill(plot_due(6), options) == """
    == Deliveries: 4 cells, worth 4 ==
      confirmed  flown  pass  order  cells  worth
          14h23  12h19    14      a      4      4  late
    """
}

test "a booking that can't be reported gives way under cloud and faults too" {
  book = "order a 2 4 Apples\norder b 1 14 Barley\nmap\n" + "..aaaa......bbbb..\n".repeat(2)
  options = "--hours 24 --satellites 4 --contact-every 9 --clouds 30"
  expect checked_bill(book, "--deliveries --seed 50 {options} {daily_forecasts}") == """
    == Deliveries: 16 cells, worth 24 ==
      confirmed  flown  pass  order  cells  worth
          15h46   3h12     5      b      4      4  late
          19h18   1h57     2      b      4      4  late
          19h18   7h11    11      a      3      6  late
          19h18   9h48    16      a      1      2  late
          19h18  15h02    25      b      0      0  late
          21h38  15h05    26      a      4      8  late
    """

  expect outline(printout(book, "--seed 50 {options} {one_forecast}")) == """
    a Apples 2 0/8 4h00 ENDANGERED (on time in 0/1)
    b Barley 1 0/8 14h00 ENDANGERED (on time in 0/1)
    a Apples 2 8/8 4h00 done late, at 21h38
    b Barley 1 8/8 14h00 done late, at 19h18
    == Duplicated effort: 2 of 18 clear looks at ordered cells ==
    6 took a picture that was wanted
    commands 93 33 0 5
    replies 191 93 69 7
    """

  expect checked_bill(book, "--deliveries --seed 548 {options} {daily_forecasts}") == """
    == Deliveries: 11 cells, worth 18 ==
      confirmed  flown  pass  order  cells  worth
          12h14   3h40     5      a      3      6  late
          12h14   7h40    12      b      4      4
          12h15   5h40     9      a      4      8  late
          15h13   7h24    11      a      0      0  late
          17h54  11h19    17      b      0      0  late
    """
}
