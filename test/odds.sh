#!/bin/sh
# An order depends on one satellite's daily contact. The runs that give it little chance at 24h00
# have to be on time within 10 points of their average forecast.
set -eu

awk 'BEGIN { print "order a 1 48 A\nmap"; for (row = 0; row < 70; row++) print "aa" }' > field
for seed in $(seq 2000); do
  "$PROGRAM" field --satellites 1 --contact-every 24 --clouds 0 --hours 48 --every 24 --seed "$seed"
done > out

awk '
  /^== [0-9]+h00:/ { time = $2 }

  # Each run starts afresh, since one that is done before 24h00 has no bulletin then.
  /^== 0h00:/ { is_gloomy = 0 }
  /^  a  A / && time == "24h00:" { forecast = $NF + 0; is_gloomy = /on time in/ && forecast <= 5 }
  /^  a  A / && time == "48h00:" && is_gloomy {
    runs++
    said += 5 * forecast
    was += 100 * /done at/
  }
  END {
    printf "%d runs said %.1f%%, and %.1f%% were on time\n", runs, said / runs, was / runs
    exit !(runs >= 100 && was - said <= 10 * runs && said - was <= 10 * runs)
  }
' out
