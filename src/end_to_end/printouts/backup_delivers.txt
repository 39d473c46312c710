a-z waiting   ~ was cloudy   + booked   ? flown but unconfirmed   # delivered   . not ordered   & backup

== 0h00: 0 of 4 cells delivered ==
  ....aa....
  ....aa....

     order  value  delivered    due  standing
  a  Plot       1        0/4  12h00  ENDANGERED (on time in 3/4)

== 4h00: 0 of 4 cells delivered ==
  ....&&....
  ....&&....

     order  value  delivered    due  standing
  a  Plot       1        0/4  12h00  ENDANGERED (on time in 3/4)

== 8h00: 0 of 4 cells delivered ==
  ....&&....
  ....&&....

     order  value  delivered    due  standing
  a  Plot       1        0/4  12h00  ENDANGERED (on time in 3/4)

== 16h00: 4 of 4 cells delivered ==
  ....##....
  ....##....

     order  value  delivered    due  standing
  a  Plot       1        4/4  12h00  done at 11h57

== Duplicated effort: 0 of 4 clear looks at ordered cells ==
  ....--....
  ....--....
  Clear looks at each cell: - is one, and * is ten or more.

   4  first clear look
  16  under cloud
   0  duplicate: known to be delivered, but inside the best strip
   0  duplicate: already pictured, but the report hadn't come
   0  duplicate: overlapped a strip that was still to be flown

== Passes: 23 ==
   5  took a picture that was wanted
   0  took one in spite of a cancellation
  17  took none
   1  haven't reported
  Passes given new work after an acknowledged cancellation: 0

== Backups ==
  2  pictures
  4  cells delivered
  0  duplicates

== Network ==
            sent  lost  late  echoed
  commands    27     0     0       0
  replies     27     0     0       0

