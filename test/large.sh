#!/bin/sh
# Runs the built program, $PROGRAM, at the ends of its options' ranges and on a large map.
set -eu

"$PROGRAM" --hours 8760 > out
grep -qF '8760h00: 290 of 290 cells delivered' out

"$PROGRAM" --satellites 100 --contact-every 1 --contact-minutes 60 --rehearsals 1 --hours 12 > out
grep -qF '12h00: 290 of 290 cells delivered' out

"$PROGRAM" --hours 0 --rehearsals 1000 --seed -9223372036854775808 > out
grep -qF '0h00: 0 of 290 cells delivered' out

"$PROGRAM" --late 100 --echoes 100 --max-delay 8760 --patience 8760 --contact-every 8760 > out
grep -qF '72h00: 0 of 290 cells delivered' out

# One order of 100 by 100 cells, each of the greatest value.
awk 'BEGIN {
  print "order a 4294967295 8760 Everything\nmap"
  for (column = 0; column < 100; column++) line = line "a"
  for (row = 0; row < 100; row++) print line
}' > large
"$PROGRAM" large --satellites 20 --hours 600 --every 300 --rehearsals 1 > out
grep -qF '600h00: 10000 of 10000 cells delivered' out

# Replies pile up on the way, and are waiting in every minute of the year.
timeout 60 "$PROGRAM" --hours 8760 --late 100 --max-delay 8760 > out
grep -qF '8760h00: 290 of 290 cells delivered' out

# Most of these passes are spare, so each looks for a backup in every minute of contact.
"$PROGRAM" --backups abcde --hours 8760 > out
grep -qF '8760h00: 290 of 290 cells delivered' out

"$PROGRAM" large --backups a --satellites 20 --hours 600 --every 300 --rehearsals 1 > out
grep -qF '600h00: 10000 of 10000 cells delivered' out
grep -qE '^ +[1-9][0-9]*  pictures$' out

# Many cells are pictured more than once, and each is billed once.
"$PROGRAM" large --deliveries --backups a --satellites 20 --hours 600 --every 600 --rehearsals 1 > out
grep -qE '^== Duplicated effort: [1-9]' out
grep -qF '== Deliveries: 10000 cells, worth 42949672950000 ==' out

# The work is done on the first day, and the rest of the year is idle.
printf 'order a 1 24 A\nmap\na\n' > cell
year='--hours 8760 --every 8760 --rehearsals 1'
timeout 20 "$PROGRAM" cell $year --satellites 20 --contact-every 1 --contact-minutes 60 > out
grep -qxF '  replies   1347938  598909  660992   46750' out

"$PROGRAM" cell $year --satellites 20 --contact-every 1 --contact-minutes 60 --hours 500 > out
grep -qxF '  replies   73588  33049  35518    2527' out

timeout 30 "$PROGRAM" $year --satellites 100 --contact-every 2 --contact-minutes 10 > out
grep -qxF '  replies   2118694  833217  853161   80060' out
