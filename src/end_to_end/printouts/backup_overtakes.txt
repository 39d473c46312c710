a-z waiting   ~ was cloudy   + booked   ? flown but unconfirmed   # delivered   . not ordered   & backup

== 0h00: 0 of 4 cells delivered ==
  ....aa....
  ....aa....

     order  value  delivered    due  standing
  a  Plot       1        0/4  12h00  on track (on time in 1/1)

== 16h00: 4 of 4 cells delivered ==
  ....##....
  ....##....

     order  value  delivered    due  standing
  a  Plot       1        4/4  12h00  done at 9h30

== Duplicated effort: 8 of 12 clear looks at ordered cells ==
  ....33....
  ....33....
  Clear looks at each cell: - is one, and * is ten or more.

  4  first clear look
  0  under cloud
  0  duplicate: known to be delivered, but inside the best strip
  4  duplicate: already pictured, but the report hadn't come
  4  duplicate: overlapped a strip that was still to be flown

== Passes: 19 ==
   4  took a picture that was wanted
   0  took one in spite of a cancellation
  13  took none
   2  haven't reported
  Passes given new work after an acknowledged cancellation: 0

== Backups ==
  2  pictures
  4  cells delivered
  4  duplicates

== Network ==
            sent  lost  late  echoed
  commands    35     0     0       0
  replies     64     0    45       0

