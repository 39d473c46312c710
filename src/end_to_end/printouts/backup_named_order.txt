a-z waiting   ~ was cloudy   + booked   ? flown but unconfirmed   # delivered   . not ordered   & backup

== 0h00: 0 of 8 cells delivered ==
  ..aa......bb..
  ..aa......bb..

     order   value  delivered    due  standing
  a  Apples      1        0/4  24h00  on track (on time in 1/1)
  b  Barley      3        0/4  24h00  on track (on time in 1/1)

== 24h00: 5 of 8 cells delivered ==
  ..~#......##..
  ..~~......##..

     order   value  delivered    due  standing
  a  Apples      1        1/4  24h00  UNFINISHED
  b  Barley      3        4/4  24h00  done at 15h35

== Duplicated effort: 1 of 6 clear looks at ordered cells ==
  ..0-......--..
  ..00......-2..
  Clear looks at each cell: - is one, and * is ten or more.

   5  first clear look
  26  under cloud
   0  duplicate: known to be delivered, but inside the best strip
   1  duplicate: already pictured, but the report hadn't come
   0  duplicate: overlapped a strip that was still to be flown

== Passes: 31 ==
   9  took a picture that was wanted
   0  took one in spite of a cancellation
  20  took none
   2  haven't reported
  Passes given new work after an acknowledged cancellation: 1

== Backups ==
  3  pictures
  1  cells delivered
  1  duplicates

== Network ==
            sent  lost  late  echoed
  commands    42     0     0       0
  replies     42     0     0       0

