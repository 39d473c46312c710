#!/bin/sh
# Runs the built program, $PROGRAM, at the ends of its options' ranges and on a large map.
set -eu
. "$(dirname "$0")/expect.sh"

valley_done='8760h00: 290 of 290 cells delivered'
expect_output "$valley_done" --hours 8760
expect_output '12h00: 290 of 290 cells delivered' \
  --satellites 100 --contact-every 1 --contact-minutes 60 --rehearsals 1 --hours 12
expect_output '0h00: 0 of 290 cells delivered' \
  --hours 0 --rehearsals 1000 --seed -9223372036854775808
expect_output '72h00: 0 of 290 cells delivered' \
  --late 100 --echoes 100 --max-delay 8760 --patience 8760 --contact-every 8760

# Replies pile up on the way, and are waiting in every minute of the year.
expect_output_within 60 "$valley_done" --hours 8760 --late 100 --max-delay 8760

# Most of these passes are spare, so each looks for a backup in every minute of contact.
expect_output "$valley_done" --backups abcde --hours 8760

# One order of 100 by 100 cells, each of the greatest value.
awk 'BEGIN {
  print "order a 4294967295 8760 Everything\nmap"
  for (column = 0; column < 100; column++) line = line "a"
  for (row = 0; row < 100; row++) print line
}' > large
campaign='--satellites 20 --hours 600 --rehearsals 1'
large_done='600h00: 10000 of 10000 cells delivered'
expect_output "$large_done" large $campaign --every 300

expect_output "$large_done" large $campaign --every 300 --backups a
expect_line ' +[1-9][0-9]*  pictures'

# Many cells are pictured more than once, and each is billed once.
expect_output '== Deliveries: 10000 cells, worth 42949672950000 ==' \
  large $campaign --every 600 --backups a --deliveries
expect_line '== Duplicated effort: [1-9].*'

# The work is done on the first day, and the rest of the campaign is idle. It has to be quick, but
# not by skipping the idle passes, which still send their empty reports. So each run's counts of
# replies (sent, lost, late and echoed) have to stay as they were before idle days were made cheap.
printf 'order a 1 24 A\nmap\na\n' > cell
one_forecast='--every 8760 --rehearsals 1'
always_in_contact='--satellites 20 --contact-every 1 --contact-minutes 60'
expect_output_within 20 '8760h00: 1 of 1 cells delivered' \
  cell --hours 8760 $one_forecast $always_in_contact
expect_line '  replies   1347938  598909  660992   46750'

expect_output '500h00: 1 of 1 cells delivered' cell --hours 500 $one_forecast $always_in_contact
expect_line '  replies   73588  33049  35518    2527'

expect_output_within 30 "$valley_done" \
  --hours 8760 $one_forecast --satellites 100 --contact-every 2 --contact-minutes 10
expect_line '  replies   2118694  833217  853161   80060'
