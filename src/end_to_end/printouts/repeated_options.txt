a-z waiting   ~ was cloudy   + booked   ? flown but unconfirmed   # delivered   . not ordered   & backup

== 0h00: 0 of 8 cells delivered ==
  ..aa......bb..
  ..aa......bb..

     order   value  delivered    due  standing
  a  Apples      1        0/4  24h00  ENDANGERED (done by 18h00 in 1/2)
  b  Barley      3        0/4  24h00  on track (done by 18h00 in 2/2)

== 18h00: 8 of 8 cells delivered ==
  ..##......##..
  ..##......##..

     order   value  delivered    due  standing
  a  Apples      1        4/4  24h00  done at 12h12
  b  Barley      3        4/4  24h00  done at 4h12

== Duplicated effort: 4 of 12 clear looks at ordered cells ==
  ..22......--..
  ..22......--..
  Clear looks at each cell: - is one, and * is ten or more.

  8  first clear look
  0  under cloud
  0  duplicate: known to be delivered, but inside the best strip
  4  duplicate: already pictured, but the report hadn't come
  0  duplicate: overlapped a strip that was still to be flown

== Passes: 24 ==
   3  took a picture that was wanted
   0  took one in spite of a cancellation
  17  took none
   4  haven't reported
  Passes given new work after an acknowledged cancellation: 0

== Backups ==
  0  pictures
  0  cells delivered
  0  duplicates

== Network ==
            sent  lost  late  echoed
  commands    43     6     0       1
  replies     64    18    21       0

