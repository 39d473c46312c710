# Reviews

## 2027-01-09, of 5c6b428: no bug found

### What I tried
- **A model written for this review,** which replays the log by the rules in NOTES.md, on 1,500
  random campaigns: up to 26 orders and 12 satellites, ties, the greatest value, due times from 0 to
  8760, faults up to 100%, and backups. Every capture, cancellation, map, count of cells or passes,
  cause of duplication and line of the bill agreed. `--deliveries` changed nothing else. The
  timetable and clear cells came from a scratch build, whose output was otherwise the same.
- **Forecasts against outcomes,** in 11 settings of 400 seeds, and the three that looked worst again
  with 3,000. They're exact where nothing is left to chance. In those three they have no overall
  bias, and high forecasts are up to 6 points too hopeful.
- **A small plot with no cloud or faults,** 10,000 times, with up to 30 satellites. It was on time
  just when some pass could have delivered each cell.
- **Odd input:** a byte order mark, CR LF, tabs, control characters and wide letters in names, rows
  that spell `map`, no orders, the same file twice, a link, a pipe, the program's own output, a full
  disk and bad options. Each was read as documented, or refused with a message.
- **The ends of the ranges,** and maps of up to 1000 by 1000 cells. Nothing panicked.
- **README.md's table of backups,** which is right for seeds 1 to 1000.

### For the owner to decide
Each of these follows from README.md or NOTES.md, so I don't count it as a bug, but it could hurt.
`CALM` stands for `--clouds 0 --loss 0 --outages 0 --late 0 --echoes 0`.

1. **Should a cell that's clear in two pictures be billed twice?** This is still open in NOTES.md.
   `--deliveries` alone bills 290 cells, where the ticket's words give 437. Billing once agrees with
   SPEC.md. But it leaves lines with 0 cells, and those can be `late` for an order that was on time.
   With `--seed 10 --deliveries`, order e is done on time, and its bill has
   `32h27  31h16  64  e  0  0  late`.
2. **Should an overdue order wait for a picture that can never be reported?** Take `order a 1 0 A`,
   a map of one row with an `a` and 39 dots, and `CALM --hours 8 --seed 5 --deliveries`. The cell is
   booked for pass 14, which can't report before the fleet stops. Pass 9 idles over it, and nothing
   is delivered or billed. Make the order due at 8, and pass 9 delivers it at 6h36. A booking gives
   way only to a pass that's in time, and for an overdue order none is. This lost the cell in 61 of
   300 seeds, and in none with `--hours 12`.
3. **Should work that can wait make another order late?** Take `order a 3 8760 A`, `order b 2 8 B`,
   the map `a....b`, and `CALM --hours 24 --satellites 1 --seed 7`. Order a is done at 7h48, with a
   year to spare, and b is late, at 11h48. With a's value at 1, b is done at 7h48. It's the same if
   a is already overdue. SPEC.md asks for the greatest value, and a deadline doesn't change that.
4. **Is ten minutes too long for a large map with long contacts?** One order of 200 by 200 cells,
   due at 72, took 49 s with `--satellites 20`, and 604 s with `--contact-minutes 60` too. The
   remedy in README.md works: that's 30 s with `--rehearsals 1`. But it doesn't say that long
   contacts cost so much, or tall maps. With no options, 10 columns by 4000 rows took 147 s, and
   4000 by 10 took 1 s.
5. **Should a doubtful map be refused?** Spaces before a row are dropped, so the rows `aa` and
   `     bb` put b just south of a. And a file that's cut short after a whole row is taken as a
   smaller order: the valley's first 19 lines end with `237 of 237 cells delivered`.

## 2027-01-09, of 54ef9ee: one bug, of speed

This is a second review of the same code, so it looks where the first didn't. I found no wrong
delivery or bill, and no panic. The first review's five questions are still open.

### The bug
**A long campaign takes minutes, though its work was done on the first day.**
- **Input:** a file with the three lines `order a 1 24 A`, `map` and `a`, and
  `--satellites 100 --contact-every 1 --contact-minutes 60 --rehearsals 1 --hours 8760`.
- **The right answer:** the same output in seconds, or tens of them. The one cell is delivered
  within four hours, and every later pass is idle, so each day has as little to do as the last.
- **What it did:** it took 400 s, where a tenth of the hours takes 4.8 s. The time grows with about
  the square of `--hours`. With 20 satellites and `--every 8760`, it's 1.4, 4.4, 19 and 80 s for
  1095, 2190, 4380 and 8760 hours.
- **Milder inputs are slow too.** These have `--rehearsals 1 --every 8760`, which are README.md's
  remedies. A user who doesn't know how long the orders need would ask for plenty of hours.

  | Orders and fleet | Enough `--hours` to finish | `--hours 8760` |
  |-|-|-|
  | The valley, `--satellites 100 --contact-every 2 --contact-minutes 10` | 24: 0.2 s | 75 s |
  | 200 by 200 cells, `--satellites 20` | 1000: 22 s | 112 s |

Times are of `stet build`, with up to four runs at once on four cores.

### For the owner to decide
These are numbered on from the first review's.

6. **Is a forecast good enough if it gives 1 chance in 10 to orders that are mostly on time?**
   NOTES.md says that a rehearsal explains each pass's silence by itself, though a contact fails for
   all at once. That matters when an order depends on one contact. Take `order a 1 48 A`, 70 rows of
   `aa`, and `--satellites 1 --contact-every 24 --clouds 0 --hours 48`, with the default faults. The
   table is of the bulletin at 24h00, over seeds 1 to 2000. Seed 17 says 0/20, and is done at 41h03.
   The word `ENDANGERED` is still fair for the first two rows, but the odds aren't. With
   `--outages 2`, 33 of the 39 runs in the second row are on time, so the word is wrong too. It
   happens even where the desk knows that the contact worked: with `--late 0 --seed 25`, four of the
   five strips are acknowledged, and the forecast at 24h00 is 1/20, but the order is on time.

   | Forecast      | Runs | Mean forecast | Really on time |
   |---------------|------|---------------|----------------|
   | 0/20          | 190  | 0%            | 19%            |
   | 1/20 to 5/20  | 111  | 10%           | 63%            |
   | 16/20 or more | 1371 | 90%           | 89%            |

7. **Should a map row that begins with `#` be refused?** It's a comment, but `#` is also the
   bulletins' mark for a delivered cell. The rows `##aa`, `.aaa` and `#aaa` are taken as one row,
   with no warning, and the run ends with `3 of 3 cells delivered`, where 8 were drawn.
8. **Should `--backups a --backups b` mean `ab`?** It means `b`, as the last of any repeated option
   wins, so order a gets no backups and there's no warning.
9. **Should `--max-delay` limit a repeated command?** The help calls it the most that a repeated
   message takes, but by rule 5 a command also waits for a contact. With
   `--max-delay 1 --contact-every 24 --echoes 100 --log`, a capture that's last sent to pass 30 at
   1h17 is heard again at 25h14.

### What else I tried
- **One change at a time,** in about 1,200 random campaigns, with faults from 0 to 100%, contacts of
  1 to 60 minutes, and backups. `--every`, `--rehearsals`, multiplying all the values and reversing
  the `order` lines changed no message or picture, and `--log` changed no other line. The network's
  counts fitted the log. No pass was given more than six strips.
- **The harm that backups can do.** In six settings of the valley, with 300 seeds each, an order
  that wasn't named lost at most 4 points of its chance of being on time. In 5,108 small campaigns
  with no cloud or faults, backups never made an order late.
- **Forecasts with 300 rehearsals,** for a small plot and one to three satellites, in five settings.
  They fitted the outcomes, but for a few cases like those of question 6.
- **Memory.** The valley takes 1.3 GB with `--late 100 --max-delay 8760 --contact-minutes 60` for a
  year. With the default faults, no run that I measured took more than 120 MB.
- **More odd input:** Latin-1, UTF-16, bare CRs, NULs, a folder, an empty file, `-`, and misspelled
  options and numbers. Each was read sensibly, or refused with a message.
- **README.md's sample bulletin,** and what it says of pass 42 and of an impatient desk. They're
  right.
