a-z waiting   ~ was cloudy   + booked   ? flown but unconfirmed   # delivered   . not ordered   & backup

== 0h00: 0 of 12 cells delivered ==
  ....aabb....
  ....aabb....
  ....aabb....

     order   value  delivered    due  standing
  a  Apples      2        0/6  10h00  on track (on time in 1/1)
  b  Barley      1        0/6  24h00  on track (on time in 1/1)

== 24h00: 7 of 12 cells delivered ==
  ....?###....
  ....??##....
  ....??##....

     order   value  delivered    due  standing
  a  Apples      2        1/6  10h00  OVERDUE
  b  Barley      1        6/6  24h00  done at 6h04

== Duplicated effort: 0 of 7 clear looks at ordered cells ==
  ....0---....
  ....00--....
  ....00--....
  Clear looks at each cell: - is one, and * is ten or more.

   7  first clear look
  33  under cloud
   0  duplicate: known to be delivered, but inside the best strip
   0  duplicate: already pictured, but the report hadn't come
   0  duplicate: overlapped a strip that was still to be flown

== Passes: 28 ==
   6  took a picture that was wanted
   0  took one in spite of a cancellation
  16  took none
   6  haven't reported
  Passes given new work after an acknowledged cancellation: 0

== Backups ==
  1  pictures
  0  cells delivered
  0  duplicates

== Network ==
            sent  lost  late  echoed
  commands    29     0     0       0
  replies     29     0     0       0

