# order LETTER VALUE DUE NAME
# VALUE is what each of its cells is worth, and DUE is in hours from the start.
order a 3 48 Alder wheatlands
order b 5 36 Bramley orchards
order c 1 60 Cotter's grazing
order d 2 72 Delta rice
order e 4 30 Eastcliff vineyards
map
....aaaaaaa.............ccccccc.............ee..
..aaaaaaaaaaa.........ccccccccccc.........eeeee.
.aaaaaaaaaaaaa.......cccccccccccccc......eeeeee.
.aaaaaaaaaaaaaa......cccccc..ccccccc.....eeeee..
..aaaaaa..aaaaa.......ccccc...cccccc......eeee..
..aaaaa....aaa.........cccccccccccc........eee..
...aaaaaaaaaa...bbb......cccccccc..........ee...
.....aaaaaa....bbbbbb...........................
..............bbbbbbbb.........ddd..............
..............bbbbbbbbb......ddddddd............
...............bbbbbbb.....ddddddddddd..........
....aaa..........bbbb.....ddddd.dddddddd........
...aaaaa.................ddddd...ddd.ddddd......
....aaa..................dddd....ddd..ddddd.....
