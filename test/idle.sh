#!/bin/sh
# Once every cell is delivered, each further day has to cost about the same, whatever the map and
# the campaign's length. This compares processor times, so it doesn't depend on the machine's speed.
set -eu

# Prints the milliseconds that a campaign takes, which has to deliver every cell.
cost() {
  (
    "$PROGRAM" "$@" --rehearsals 1 --every 8760 > out
    times > spent
  )
  grep -qE '^== [0-9]+h00: ([0-9]+) of \1 cells delivered ==$' out || { cat out >&2; exit 1; }
  awk -F '[ms]' 'NR == 2 { printf "%d\n", ($1 * 60 + $2) * 1000 }' spent
}

# Draws a map of these columns and rows, with one ordered cell in a corner.
draw() {
  awk -v columns="$1" -v rows="$2" 'BEGIN {
    for (column = 1; column < columns; column++) dots = dots "."
    print "order a 1 24 A\nmap\na" dots
    for (row = 1; row < rows; row++) print "." dots
  }'
}

draw 1 1 > cell
draw 12 100 > tall
draw 60 10 > wide

for options in \
  '--satellites 10 --contact-every 1 --contact-minutes 60' \
  '--satellites 40 --contact-every 2 --contact-minutes 10 --backups a' \
  '--satellites 20 --contact-every 48 --contact-minutes 60 --loss 60 --echoes 50'
do
  early=$(cost cell $options --hours 1000)
  for map in cell tall wide; do
    before=$(cost $map $options --hours 1000)
    after=$(cost $map $options --hours 8000)

    # The later days are seven times as many. The rest of the limit allows for noise.
    if [ $((after - before)) -gt $((7 * early * 3 + 500)) ]; then
      echo "$map $options:"
      echo "7000 idle hours took $((after - before)) ms, and one cell's first 1000 took $early"
      exit 1
    fi
  done
done
