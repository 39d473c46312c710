a-z waiting   ~ was cloudy   + booked   ? flown but unconfirmed   # delivered   . not ordered

== 0h00: 0 of 32 cells delivered ==
  aaaa..bbbb
  aaaa..bbbb
  aaaa..bbbb
  aaaa..bbbb

     order   value  delivered   due  standing
  a  Apples      2       0/16  7h00  ENDANGERED (on time in 28/40)
  b  Barley      1       0/16  9h00  ENDANGERED (on time in 29/40)

== 2h00: 20 of 32 cells delivered ==
  #+++..####
  ##++..####
  ##++..####
  ##++..++#~

     order   value  delivered   due  standing
  a  Apples      2       7/16  7h00  ENDANGERED (on time in 30/40)
  b  Barley      1      13/16  9h00  ENDANGERED (on time in 29/40)

== 4h00: 27 of 32 cells delivered ==
  #++#..####
  ####..####
  ####..####
  ####..++#+

     order   value  delivered   due  standing
  a  Apples      2      14/16  7h00  ENDANGERED (on time in 22/40)
  b  Barley      1      13/16  9h00  on track (on time in 36/40)

== 6h00: 28 of 32 cells delivered ==
  #+##..####
  ####..####
  ####..####
  ####..??#?

     order   value  delivered   due  standing
  a  Apples      2      15/16  7h00  ENDANGERED (on time in 8/40)
  b  Barley      1      13/16  9h00  ENDANGERED (on time in 29/40)

== 8h00: 31 of 32 cells delivered ==
  #~##..####
  ####..####
  ####..####
  ####..####

     order   value  delivered   due  standing
  a  Apples      2      15/16  7h00  OVERDUE
  b  Barley      1      16/16  9h00  done at 6h25

== 9h00: 31 of 32 cells delivered ==
  #~##..####
  ####..####
  ####..####
  ####..####

     order   value  delivered   due  standing
  a  Apples      2      15/16  7h00  OVERDUE
  b  Barley      1      16/16  9h00  done at 6h25

== Duplicated effort: 2 of 33 clear looks at ordered cells ==
  20--..----
  ----..----
  ----..----
  ----..--2-
  Clear looks at each cell: - is one, and * is ten or more.

  31  first clear look
  10  under cloud
   2  duplicate: known to be delivered, but inside the best strip
   0  duplicate: already pictured, but the report hadn't come
   0  duplicate: overlapped a strip that was still to be flown

== Passes: 11 ==
  7  took a picture that was wanted
  0  took one in spite of a cancellation
  4  took none
  0  haven't reported
  Passes given new work after an acknowledged cancellation: 0

== Network ==
            sent  lost  late  echoed
  commands   263   193     0      24
  replies    345   216   108      28

