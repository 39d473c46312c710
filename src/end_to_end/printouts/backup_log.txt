a-z waiting   ~ was cloudy   + booked   ? flown but unconfirmed   # delivered   . not ordered   & backup

== 0h00: 0 of 4 cells delivered ==
  ....aa....
  ....aa....

     order  value  delivered    due  standing
  a  Plot       1        0/4  12h00  on track (done by 5h00 in 1/1)

0h23 satellite 0 pass 0: desk sends capture #1 of columns 4-5, rows 0-1
0h23 satellite 0 pass 1: desk sends capture #1 of columns 3-4, rows 0-1 (backup)
0h23 satellite 0 pass 0: satellite hears capture #1 of columns 4-5, rows 0-1
0h23 satellite 0 pass 1: satellite hears capture #1 of columns 3-4, rows 0-1
0h24 satellite 0 pass 0: desk hears accepted #1
0h24 satellite 0 pass 1: desk hears accepted #1
0h41 satellite 0 pass 0: flown: columns 4-5, rows 0-1, with 4 of 4 cells clear
2h23 satellite 0 pass 0: desk hears report of columns 4-5, rows 0-1, with 4 of 4 cells clear
2h23 satellite 0 pass 1: desk sends cancel #1
2h23 satellite 0 pass 0: desk sends receipt
2h23 satellite 0 pass 1: satellite hears cancel #1
2h23 satellite 0 pass 0: satellite hears receipt
2h24 satellite 0 pass 1: desk hears canceled #1
2h53 satellite 0 pass 1: flown: no picture
4h23 satellite 0 pass 1: desk hears report of no picture
4h23 satellite 0 pass 1: desk sends receipt
4h23 satellite 0 pass 1: satellite hears receipt
== 5h00: 4 of 4 cells delivered ==
  ....##....
  ....##....

     order  value  delivered    due  standing
  a  Plot       1        4/4  12h00  done at 2h23

== Duplicated effort: 0 of 4 clear looks at ordered cells ==
  ....--....
  ....--....
  Clear looks at each cell: - is one, and * is ten or more.

  4  first clear look
  0  under cloud
  0  duplicate: known to be delivered, but inside the best strip
  0  duplicate: already pictured, but the report hadn't come
  0  duplicate: overlapped a strip that was still to be flown

== Passes: 2 ==
  1  took a picture that was wanted
  0  took one in spite of a cancellation
  1  took none
  0  haven't reported
  Passes given new work after an acknowledged cancellation: 0

== Backups ==
  0  pictures
  0  cells delivered
  0  duplicates

== Network ==
            sent  lost  late  echoed
  commands     5     0     0       0
  replies      5     0     0       0

