a-z waiting   ~ was cloudy   + booked   ? flown but unconfirmed   # delivered   . not ordered   & backup

== 0h00: 0 of 2 cells delivered ==
  ab

     order   value  delivered    due  standing
  a  Apples      1        0/1   0h00  UNFINISHED
  b  Barley      3        0/1  24h00  UNFINISHED

== Deliveries: 0 cells, worth 0 ==
  confirmed  flown  pass  order  cells  worth

== Duplicated effort: 0 of 0 clear looks at ordered cells ==
  00
  Clear looks at each cell: - is one, and * is ten or more.

  0  first clear look
  0  under cloud
  0  duplicate: known to be delivered, but inside the best strip
  0  duplicate: already pictured, but the report hadn't come
  0  duplicate: overlapped a strip that was still to be flown

== Passes: 0 ==
  0  took a picture that was wanted
  0  took one in spite of a cancellation
  0  took none
  0  haven't reported
  Passes given new work after an acknowledged cancellation: 0

== Backups ==
  0  pictures
  0  cells delivered
  0  duplicates

== Network ==
            sent  lost  late  echoed
  commands     0     0     0       0
  replies      0     0     0       0

