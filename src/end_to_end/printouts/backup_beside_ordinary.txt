a-z waiting   ~ was cloudy   + booked   ? flown but unconfirmed   # delivered   . not ordered   & backup

== 0h00: 0 of 24 cells delivered ==
  ..aaaa....bbbb..
  ..aaaa....bbbb..
  ..aaaa....bbbb..

     order   value  delivered    due  standing
  a  Apples      2       0/12  24h00  on track (on time in 7/8)
  b  Barley      1       0/12  24h00  ENDANGERED (on time in 5/8)

== 12h00: 19 of 24 cells delivered ==
  ..####....###&..
  ..##+#....###&..
  ..##+#....###&..

     order   value  delivered    due  standing
  a  Apples      2      10/12  24h00  on track (on time in 7/8)
  b  Barley      1       9/12  24h00  on track (on time in 8/8)

== 24h00: 22 of 24 cells delivered ==
  ..####....####..
  ..####....###?..
  ..####....###?..

     order   value  delivered    due  standing
  a  Apples      2      12/12  24h00  done at 16h48
  b  Barley      1      10/12  24h00  UNFINISHED

== Duplicated effort: 16 of 38 clear looks at ordered cells ==
  ..2--2....2-2-..
  ..22-2....2220..
  ..22-2....2220..
  Clear looks at each cell: - is one, and * is ten or more.

  22  first clear look
  54  under cloud
  13  duplicate: known to be delivered, but inside the best strip
   0  duplicate: already pictured, but the report hadn't come
   3  duplicate: overlapped a strip that was still to be flown

== Passes: 25 ==
  11  took a picture that was wanted
   0  took one in spite of a cancellation
  12  took none
   2  haven't reported
  Passes given new work after an acknowledged cancellation: 2

== Backups ==
  4  pictures
  0  cells delivered
  5  duplicates

== Network ==
            sent  lost  late  echoed
  commands    43     0     0       0
  replies     43     0     0       0

