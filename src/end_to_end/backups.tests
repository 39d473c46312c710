// What `--backups` does, and how the maps, the log and the closing account show it.
import server/scenarios { CommandResult }
import ../main { run_tool }
import ./helpers {
  lines_with, one_forecast, printout, recorded, run_on, section, small_plot, sound_link,
}

with scenarios

const apples_and_barley =
  "order a 1 24 Apples\norder b 3 24 Barley\nmap\n..aa......bb..\n..aa......bb..\n"

const wide_fields =
  "order a 2 24 Apples\norder b 1 24 Barley\nmap\n" + "..aaaa....bbbb..\n".repeat(3)

// Returns the strip of each backup in a log, once, in the order that they were first sent.
fn backups_in(log: Str) -> List<Text> {
  strips = lines_with(log, "(backup)").lines().filter_map(line => line.cut_text(" of ").1)
  Set.of(strips.map(strip => "{strip.trim_suffix(" (backup)")}")).keys()
}

test "the help shows the option for backups" {
  expect run_tool("--help").stdout.contains("--backups LETTERS")
}

test "backups are refused unless each letter is an order's" {
  for (letters, problem) in [
    ("", "needs at least one order's letter"),
    ("ac", "no order has the letter c"),
    ("A", "no order has the letter A"),
    ("a.", "no order has the letter ."),
    ("\u{161}", "no order has the letter \"\u{161}\""),  // its low byte is an a
  ] {
    expect run_on(apples_and_barley, "--backups={letters}")
      == CommandResult { exit_code: 2, stderr: "cloudy: --backups: {problem} (see --help)\n" }
  }
}

test "the last of a repeated option wins, even of --backups" {
  options = "--seed 1 --satellites 3 --every 48 --rehearsals 2"
  output = printout(apples_and_barley, "--hours 48 {options} --backups a --backups b --hours 18")
  expect output == printout(apples_and_barley, "{options} --backups b --hours 18")
  expect output == recorded("repeated_options.txt")
}

test "a backup saves a plot whose booking meets cloud" {
  options = "--seed 14 --hours 16 --satellites 3 --clouds 50 {sound_link} --rehearsals 1"
  expect printout(small_plot, options).contains("done late, at 15h57")
  expect printout(small_plot, "{options} --backups a").contains("done at 11h57")
}

test "a backup shows on the map, and delivers a plot whose booking meets cloud" {
  options = "--backups a --seed 14 --hours 16 --satellites 3 --clouds 50 {sound_link}"
  output = printout(small_plot, "{options} --every 4 --rehearsals 4")
  expect section(output, "4h00").contains("  ....&&....\n  ....&&....\n")
  expect section(output, "Backups").contains(" 4  cells delivered\n")
  expect output == recorded("backup_delivers.txt")
}

test "only the named order gets backups" {
  options = "--backups b --seed 4 --hours 24 --satellites 3 --clouds 50 {sound_link} {one_forecast}"

  // Each has some of the barley, in columns 10 and 11, and none of the apples, in 2 and 3.
  expect backups_in(printout(apples_and_barley, "{options} --log"))
    == ["9-10", "8-11", "7-10", "11-13"].map(columns => "columns {columns}, rows 0-1")
  expect printout(apples_and_barley, options) == recorded("backup_named_order.txt")
}

test "backups go only to passes that are in time" {
  book = "order a 2 10 Apples\norder b 1 24 Barley\nmap\n" + "....aabb....\n".repeat(3)
  options = "--backups ba --seed 3 --hours 24 --satellites 3 --clouds 60 --contact-every 6"
    + " {sound_link} {one_forecast}"

  // The apples are still wanted after they're due, but only the first contacts send backups.
  log = printout(book, "{options} --log")
  expect lines_with(log, "Apples").ends_with("OVERDUE")
  expect lines_with(log, "(backup)").lines().map(line => "{line.cut(' ').0}") == ["0h04", "0h31"]
  expect printout(book, options) == recorded("backup_in_time.txt")
}

test "bulletins show backups beside ordinary bookings, and rehearse with them" {
  options = "--seed 51 --hours 24 --satellites 3 --clouds 60 {sound_link} --every 12 --rehearsals 8"
  output = printout(wide_fields, "--backups ab {options}")
  expect section(output, "12h00").contains("  ..##+#....###&..\n")

  // Nothing has happened yet, so only the rehearsals can differ.
  expect section(output, "0h00") != section(printout(wide_fields, options), "0h00")
  expect output == recorded("backup_beside_ordinary.txt")
}

test "backups follow the same rules when messages are lost" {
  options = "--backups abb --seed 41 --hours 24 --satellites 4 --clouds 50 --contact-minutes 2"
    + " --loss 40 --outages 0 --late 0 --echoes 0 {one_forecast}"
  output = printout(wide_fields, options)

  // The link loses 36 of the 94 commands, and backups still deliver.
  expect section(output, "Network").contains("commands    94    36 ")
  expect section(output, "Backups").contains(" 5  pictures\n  5  cells delivered\n")
  expect output == recorded("backup_lost_messages.txt")
}

test "a backup's look both delivers and is a duplicate when its report overtakes another" {
  options = "--backups a --seed 6 --hours 16 --satellites 3 --clouds 0"
    + " --loss 0 --outages 0 --late 60 --echoes 0 {one_forecast}"
  output = printout(small_plot, options)

  // The two backups have only four looks at the plot between them.
  expect section(output, "Backups") == """
    == Backups ==
      2  pictures
      4  cells delivered
      4  duplicates
    """
  expect output == recorded("backup_overtakes.txt")
}

test "the log follows a backup from its request to its cancellation" {
  options = "--backups a --seed 11 --hours 5 --satellites 1 --clouds 0 --contact-every 2"
    + " --contact-minutes 1 {sound_link} {one_forecast} --log"
  output = printout(small_plot, options)
  expect lines_with(output, " pass 1: ").starts_with("""
    0h23 satellite 0 pass 1: desk sends capture #1 of columns 3-4, rows 0-1 (backup)
    0h23 satellite 0 pass 1: satellite hears capture #1 of columns 3-4, rows 0-1
    0h24 satellite 0 pass 1: desk hears accepted #1
    2h23 satellite 0 pass 1: desk sends cancel #1
    2h23 satellite 0 pass 1: satellite hears cancel #1
    2h24 satellite 0 pass 1: desk hears canceled #1
    2h53 satellite 0 pass 1: flown: no picture
    """)
  expect output == recorded("backup_log.txt")
}
