a-z waiting   ~ was cloudy   + booked   ? flown but unconfirmed   # delivered   . not ordered

== 0h00: 0 of 290 cells delivered ==
  ....aaaaaaa.............ccccccc.............ee..
  ..aaaaaaaaaaa.........ccccccccccc.........eeeee.
  .aaaaaaaaaaaaa.......cccccccccccccc......eeeeee.
  .aaaaaaaaaaaaaa......cccccc..ccccccc.....eeeee..
  ..aaaaaa..aaaaa.......ccccc...cccccc......eeee..
  ..aaaaa....aaa.........cccccccccccc........eee..
  ...aaaaaaaaaa...bbb......cccccccc..........ee...
  .....aaaaaa....bbbbbb...........................
  ..............bbbbbbbb.........ddd..............
  ..............bbbbbbbbb......ddddddd............
  ...............bbbbbbb.....ddddddddddd..........
  ....aaa..........bbbb.....ddddd.dddddddd........
  ...aaaaa.................ddddd...ddd.ddddd......
  ....aaa..................dddd....ddd..ddddd.....

     order                value  delivered    due  standing
  a  Alder wheatlands         3       0/91  48h00  ENDANGERED (on time in 13/20)
  b  Bramley orchards         5       0/37  36h00  ENDANGERED (on time in 6/20)
  c  Cotter's grazing         1       0/76  60h00  ENDANGERED (on time in 10/20)
  d  Delta rice               2       0/59  72h00  on track (on time in 17/20)
  e  Eastcliff vineyards      4       0/27  30h00  ENDANGERED (on time in 5/20)

== 12h00: 134 of 290 cells delivered ==
  ....?++#+##.............++#####.............++..
  ..#??++######.........##++#~##+++.........#####.
  .##??++######?.......###++#####+++~......######.
  .##??++###+##??......###++#..##++#~?.....#####..
  ..#??++#..#+#??.......##++#...#+++~?......####..
  ..#??++....+~?.........#++#########........###..
  ...??+++++++~...???......+#######..........##...
  .....++++#+....??????...........................
  ..............?????###.........###..............
  ..............????####~......####~~?............
  ...............???####.....~d####~~???..........
  ....?++..........?##?.....~~d##.#~~?????........
  ...??++#.................+#~dd...~~?.???++......
  ....?++..................+##d....#~?..??+++.....

     order                value  delivered    due  standing
  a  Alder wheatlands         3      32/91  48h00  ENDANGERED (on time in 9/20)
  b  Bramley orchards         5      13/37  36h00  ENDANGERED (on time in 11/20)
  c  Cotter's grazing         1      46/76  60h00  ENDANGERED (on time in 11/20)
  d  Delta rice               2      18/59  72h00  on track (on time in 17/20)
  e  Eastcliff vineyards      4      25/27  30h00  ENDANGERED (on time in 10/20)

== 24h00: 234 of 290 cells delivered ==
  ....#######.............#######.............##..
  ..###########.........#####~#####.........#####.
  .#############.......##############......######.
  .##############......####?#..#####~#.....#####..
  ..######..#####.......##??#...##+###......####..
  ..#####....#?#.........#??#########........###..
  ...#########?...?##......?#######..........##...
  .....######....?#####...........................
  ..............?#?#####.........###..............
  ..............??#######......####++?............
  ...............?######.....++####++??~..........
  ....###..........####.....+++##.#++??~~~........
  ...#++##.................##+++...++#.~#~#~......
  ....#++..................?##+....#+#..##~~d.....

     order                value  delivered    due  standing
  a  Alder wheatlands         3      85/91  48h00  on track (on time in 18/20)
  b  Bramley orchards         5      30/37  36h00  ENDANGERED (on time in 15/20)
  c  Cotter's grazing         1      67/76  60h00  ENDANGERED (on time in 15/20)
  d  Delta rice               2      25/59  72h00  on track (on time in 17/20)
  e  Eastcliff vineyards      4      27/27  30h00  done at 18h06

== 36h00: 277 of 290 cells delivered ==
  ....#######.............#######.............##..
  ..###########.........#####+#####.........#####.
  .#############.......##############......######.
  .##############......######..#####+#.....#####..
  ..######..#####.......#####...######......####..
  ..#####....###.........############........###..
  ...##########...###......########..........##...
  .....######....######...........................
  ..............########.........###..............
  ..............#########......#######............
  ...............#######.....###########..........
  ....###..........####.....#####.#######+........
  ...#++##.................#####...###.+#+#~......
  ....#+?..................####....###..##+~~.....

     order                value  delivered    due  standing
  a  Alder wheatlands         3      87/91  48h00  ENDANGERED (on time in 13/20)
  b  Bramley orchards         5      37/37  36h00  done at 28h19
  c  Cotter's grazing         1      74/76  60h00  ENDANGERED (on time in 13/20)
  d  Delta rice               2      52/59  72h00  ENDANGERED (on time in 15/20)
  e  Eastcliff vineyards      4      27/27  30h00  done at 18h06

== 48h00: 288 of 290 cells delivered ==
  ....#######.............#######.............##..
  ..###########.........###########.........#####.
  .#############.......##############......######.
  .##############......######..#######.....#####..
  ..######..#####.......#####...######......####..
  ..#####....###.........############........###..
  ...##########...###......########..........##...
  .....######....######...........................
  ..............########.........###..............
  ..............#########......#######............
  ...............#######.....###########..........
  ....###..........####.....#####.#######?........
  ...#####.................#####...###.?####......
  ....###..................####....###..#####.....

     order                value  delivered    due  standing
  a  Alder wheatlands         3      91/91  48h00  done at 36h12
  b  Bramley orchards         5      37/37  36h00  done at 28h19
  c  Cotter's grazing         1      76/76  60h00  done at 40h12
  d  Delta rice               2      57/59  72h00  on track (on time in 17/20)
  e  Eastcliff vineyards      4      27/27  30h00  done at 18h06

== 72h00: 290 of 290 cells delivered ==
  ....#######.............#######.............##..
  ..###########.........###########.........#####.
  .#############.......##############......######.
  .##############......######..#######.....#####..
  ..######..#####.......#####...######......####..
  ..#####....###.........############........###..
  ...##########...###......########..........##...
  .....######....######...........................
  ..............########.........###..............
  ..............#########......#######............
  ...............#######.....###########..........
  ....###..........####.....#####.########........
  ...#####.................#####...###.#####......
  ....###..................####....###..#####.....

     order                value  delivered    due  standing
  a  Alder wheatlands         3      91/91  48h00  done at 36h12
  b  Bramley orchards         5      37/37  36h00  done at 28h19
  c  Cotter's grazing         1      76/76  60h00  done at 40h12
  d  Delta rice               2      59/59  72h00  done at 52h19
  e  Eastcliff vineyards      4      27/27  30h00  done at 18h06

== Duplicated effort: 147 of 437 clear looks at ordered cells ==
  ....2322-2-.............22-----.............2-..
  ..---22222---.........--332------.........-----.
  .----22222----.......2--22----2--2-......--2---.
  .------222-2---......22-2--..---24--.....--22-..
  ..---2-2..2----.......-----...---22-......-2--..
  ..-2---....2--.........2-----22-222........222..
  ...2------33-...---......----22-2..........22...
  .....----2-....-2----...........................
  ..............22-2-233.........-22..............
  ..............2-2-2332-......--2322-............
  ...............-2-232-.....----2322---..........
  ....222..........-23-.....--2--.322---2-........
  ...-222-.................22232...222.-323-......
  ....322..................-32-....32-..222--.....
  Clear looks at each cell: - is one, and * is ten or more.

  290  first clear look
  158  under cloud
   74  duplicate: known to be delivered, but inside the best strip
   53  duplicate: already pictured, but the report hadn't come
   20  duplicate: overlapped a strip that was still to be flown

== Passes: 156 ==
  60  took a picture that was wanted
   1  took one in spite of a cancellation
  85  took none
  10  haven't reported
  Passes given new work after an acknowledged cancellation: 5

== Network ==
            sent  lost  late  echoed
  commands   455   133     0      19
  replies    698   215   261      28

