a-z waiting   ~ was cloudy   + booked   ? flown but unconfirmed   # delivered   . not ordered

== 0h00: 0 of 6 cells delivered ==
  aaaaaa

     order  value  delivered    due  standing
  a  Plot       1        0/6  12h00  ENDANGERED (done by 8h00 in 0/2)

0h34 satellite 0 pass 0: desk sends capture #1 of columns 0-1, rows 0-0
0h34 satellite 0 pass 1: desk sends capture #1 of columns 4-5, rows 0-0
0h34 satellite 0 pass 2: desk sends capture #1 of columns 2-3, rows 0-0
1h43 satellite 0 pass 0: flown: no picture
3h34 satellite 0 pass 1: desk sends capture #1 of columns 4-5, rows 0-0
3h34 satellite 0 pass 2: desk sends capture #1 of columns 2-3, rows 0-0
3h34 satellite 0 pass 3: desk sends capture #1 of columns 0-1, rows 0-0
3h34 satellite 0 pass 0: satellite hears capture #1 of columns 0-1, rows 0-0
3h34 satellite 0 pass 1: satellite hears capture #1 of columns 4-5, rows 0-0
3h34 satellite 0 pass 2: satellite hears capture #1 of columns 2-3, rows 0-0
3h38 satellite 0 pass 2: desk hears accepted #1
3h44 satellite 0 pass 1: flown: columns 4-5, rows 0-0, with 2 of 2 cells clear
3h59 satellite 0 pass 1: desk hears accepted #1
4h15 satellite 0 pass 0: desk hears report of no picture
5h45 satellite 0 pass 2: flown: columns 2-3, rows 0-0, with 2 of 2 cells clear
6h34 satellite 0 pass 3: desk sends capture #1 of columns 0-1, rows 0-0
6h34 satellite 0 pass 0: desk sends receipt
6h34 satellite 0 pass 1: satellite hears capture #1 of columns 4-5, rows 0-0
6h34 satellite 0 pass 2: satellite hears capture #1 of columns 2-3, rows 0-0
6h34 satellite 0 pass 3: satellite hears capture #1 of columns 0-1, rows 0-0
6h50 satellite 0 pass 1: desk hears report of columns 4-5, rows 0-0, with 2 of 2 cells clear
6h54 satellite 0 pass 3: desk hears accepted #1
7h07 satellite 0 pass 0: desk hears report of no picture
7h09 satellite 0 pass 2: desk hears report of columns 2-3, rows 0-0, with 2 of 2 cells clear
7h46 satellite 0 pass 3: flown: columns 0-1, rows 0-0, with 2 of 2 cells clear
== 8h00: 4 of 6 cells delivered ==
  ??####

     order  value  delivered    due  standing
  a  Plot       1        4/6  12h00  UNFINISHED

== Duplicated effort: 0 of 4 clear looks at ordered cells ==
  00----
  Clear looks at each cell: - is one, and * is ten or more.

  4  first clear look
  0  under cloud
  0  duplicate: known to be delivered, but inside the best strip
  0  duplicate: already pictured, but the report hadn't come
  0  duplicate: overlapped a strip that was still to be flown

== Passes: 4 ==
  2  took a picture that was wanted
  0  took one in spite of a cancellation
  1  took none
  1  haven't reported
  Passes given new work after an acknowledged cancellation: 0

== Network ==
            sent  lost  late  echoed
  commands     8     8     0       8
  replies      7     7     0       7

