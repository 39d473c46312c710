# Reviews

## 2027-01-09, of 5c6b428: no bug found

### What I tried
- **A model written for this review,** which replays the log by the rules in NOTES.md, on 1,500
  random campaigns: up to 26 orders and 12 satellites, ties, the greatest value, due times from 0 to
  8760, faults up to 100%, and backups. Every capture, cancellation, map, count of cells or passes,
  cause of duplication and line of the bill agreed. `--deliveries` changed nothing else. The
  timetable and clear cells came from a scratch build, whose output was otherwise the same.
- **Forecasts against outcomes,** in 11 settings of 400 seeds, and the three that looked worst again
  with 3,000. They're exact where nothing is left to chance. In those three they have no overall
  bias, and high forecasts are up to 6 points too hopeful.
- **A small plot with no cloud or faults,** 10,000 times, with up to 30 satellites. It was on time
  just when some pass could have delivered each cell.
- **Odd input:** a byte order mark, CR LF, tabs, control characters and wide letters in names, rows
  that spell `map`, no orders, the same file twice, a link, a pipe, the program's own output, a full
  disk and bad options. Each was read as documented, or refused with a message.
- **The ends of the ranges,** and maps of up to 1000 by 1000 cells. Nothing panicked.
- **README.md's table of backups,** which is right for seeds 1 to 1000.

### For the owner to decide
Each of these follows from README.md or NOTES.md, so I don't count it as a bug, but it could hurt.
`CALM` stands for `--clouds 0 --loss 0 --outages 0 --late 0 --echoes 0`.

1. **Should a cell that's clear in two pictures be billed twice?** This is still open in NOTES.md.
   `--deliveries` alone bills 290 cells, where the ticket's words give 437. Billing once agrees with
   SPEC.md. But it leaves lines with 0 cells, and those can be `late` for an order that was on time.
   With `--seed 10 --deliveries`, order e is done on time, and its bill has
   `32h27  31h16  64  e  0  0  late`.
2. **Should an overdue order wait for a picture that can never be reported?** Take `order a 1 0 A`,
   a map of one row with an `a` and 39 dots, and `CALM --hours 8 --seed 5 --deliveries`. The cell is
   booked for pass 14, which can't report before the fleet stops. Pass 9 idles over it, and nothing
   is delivered or billed. Make the order due at 8, and pass 9 delivers it at 6h36. A booking gives
   way only to a pass that's in time, and for an overdue order none is. This lost the cell in 61 of
   300 seeds, and in none with `--hours 12`.
3. **Should work that can wait make another order late?** Take `order a 3 8760 A`, `order b 2 8 B`,
   the map `a....b`, and `CALM --hours 24 --satellites 1 --seed 7`. Order a is done at 7h48, with a
   year to spare, and b is late, at 11h48. With a's value at 1, b is done at 7h48. It's the same if
   a is already overdue. SPEC.md asks for the greatest value, and a deadline doesn't change that.
4. **Is ten minutes too long for a large map with long contacts?** One order of 200 by 200 cells,
   due at 72, took 49 s with `--satellites 20`, and 604 s with `--contact-minutes 60` too. The
   remedy in README.md works: that's 30 s with `--rehearsals 1`. But it doesn't say that long
   contacts cost so much, or tall maps. With no options, 10 columns by 4000 rows took 147 s, and
   4000 by 10 took 1 s.
5. **Should a doubtful map be refused?** Spaces before a row are dropped, so the rows `aa` and
   `     bb` put b just south of a. And a file that's cut short after a whole row is taken as a
   smaller order: the valley's first 19 lines end with `237 of 237 cells delivered`.
