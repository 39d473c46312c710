a-z waiting   ~ was cloudy   + booked   ? flown but unconfirmed   # delivered   . not ordered

== 0h00: 0 of 140 cells delivered ==
  aa
  aa
  aa
  aa
  aa
  aa
  aa
  aa
  aa
  aa
  aa
  aa
  aa
  aa
  aa
  aa
  aa
  aa
  aa
  aa
  aa
  aa
  aa
  aa
  aa
  aa
  aa
  aa
  aa
  aa
  aa
  aa
  aa
  aa
  aa
  aa
  aa
  aa
  aa
  aa
  aa
  aa
  aa
  aa
  aa
  aa
  aa
  aa
  aa
  aa
  aa
  aa
  aa
  aa
  aa
  aa
  aa
  aa
  aa
  aa
  aa
  aa
  aa
  aa
  aa
  aa
  aa
  aa
  aa
  aa

     order  value  delivered    due  standing
  a  A          1      0/140  48h00  on track (on time in 18/20)

== 24h00: 0 of 140 cells delivered ==
  ??
  ??
  ??
  ??
  ??
  ??
  ??
  ??
  ??
  ??
  ??
  ??
  ??
  ??
  ??
  ??
  ??
  ??
  ??
  ??
  ??
  ??
  ??
  ??
  ??
  ??
  ??
  ??
  ??
  ??
  ??
  ??
  ??
  ??
  ??
  ??
  ??
  ??
  ??
  ??
  ??
  ??
  ++
  ++
  ++
  ++
  ++
  ++
  ++
  ++
  ++
  ++
  ++
  ++
  ++
  ++
  ++
  ++
  ++
  ++
  ++
  ++
  ++
  ++
  ++
  ++
  ++
  ++
  ++
  ++

     order  value  delivered    due  standing
  a  A          1      0/140  48h00  on track (on time in 17/20)

== 48h00: 140 of 140 cells delivered ==
  ##
  ##
  ##
  ##
  ##
  ##
  ##
  ##
  ##
  ##
  ##
  ##
  ##
  ##
  ##
  ##
  ##
  ##
  ##
  ##
  ##
  ##
  ##
  ##
  ##
  ##
  ##
  ##
  ##
  ##
  ##
  ##
  ##
  ##
  ##
  ##
  ##
  ##
  ##
  ##
  ##
  ##
  ##
  ##
  ##
  ##
  ##
  ##
  ##
  ##
  ##
  ##
  ##
  ##
  ##
  ##
  ##
  ##
  ##
  ##
  ##
  ##
  ##
  ##
  ##
  ##
  ##
  ##
  ##
  ##

     order  value  delivered    due  standing
  a  A          1    140/140  48h00  done at 41h03

== Duplicated effort: 0 of 140 clear looks at ordered cells ==
  --
  --
  --
  --
  --
  --
  --
  --
  --
  --
  --
  --
  --
  --
  --
  --
  --
  --
  --
  --
  --
  --
  --
  --
  --
  --
  --
  --
  --
  --
  --
  --
  --
  --
  --
  --
  --
  --
  --
  --
  --
  --
  --
  --
  --
  --
  --
  --
  --
  --
  --
  --
  --
  --
  --
  --
  --
  --
  --
  --
  --
  --
  --
  --
  --
  --
  --
  --
  --
  --
  Clear looks at each cell: - is one, and * is ten or more.

  140  first clear look
    0  under cloud
    0  duplicate: known to be delivered, but inside the best strip
    0  duplicate: already pictured, but the report hadn't come
    0  duplicate: overlapped a strip that was still to be flown

== Passes: 23 ==
   5  took a picture that was wanted
   0  took one in spite of a cancellation
  15  took none
   3  haven't reported
  Passes given new work after an acknowledged cancellation: 0

== Network ==
            sent  lost  late  echoed
  commands    51     3     0       3
  replies     98    18    58       7

