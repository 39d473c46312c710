# order LETTER VALUE DUE NAME
order w 3 16 Wheat
order b 5 8 Barley
map
wwww...bb
wwwww.bbb
.www..bb.
