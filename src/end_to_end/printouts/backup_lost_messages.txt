a-z waiting   ~ was cloudy   + booked   ? flown but unconfirmed   # delivered   . not ordered   & backup

== 0h00: 0 of 24 cells delivered ==
  ..aaaa....bbbb..
  ..aaaa....bbbb..
  ..aaaa....bbbb..

     order   value  delivered    due  standing
  a  Apples      2       0/12  24h00  on track (on time in 1/1)
  b  Barley      1       0/12  24h00  on track (on time in 1/1)

== 24h00: 20 of 24 cells delivered ==
  ..####....####..
  ..####....?##?..
  ..####....?#?#..

     order   value  delivered    due  standing
  a  Apples      2      12/12  24h00  done at 17h30
  b  Barley      1       8/12  24h00  UNFINISHED

== Duplicated effort: 11 of 31 clear looks at ordered cells ==
  ..2222....-22-..
  ..22--....0--0..
  ..222-....0-0-..
  Clear looks at each cell: - is one, and * is ten or more.

  20  first clear look
  68  under cloud
   4  duplicate: known to be delivered, but inside the best strip
   0  duplicate: already pictured, but the report hadn't come
   7  duplicate: overlapped a strip that was still to be flown

== Passes: 37 ==
  14  took a picture that was wanted
   1  took one in spite of a cancellation
  15  took none
   7  haven't reported
  Passes given new work after an acknowledged cancellation: 0

== Backups ==
  5  pictures
  5  cells delivered
  9  duplicates

== Network ==
            sent  lost  late  echoed
  commands    94    36     0       0
  replies     93    37     0       0

