# Reviews

## 2027-01-08, at 1aa3ae3
Three bugs, all rare, and all in which recipe is offered. No recipe broke its target, no tank was
overdrawn, and no confirmed change was lost.

### Bugs, worst first
Each starts on a fresh server, and gives the same answer every time.

**1. An order from six tanks is confirmed at 14% over a cheaper recipe, with no warning.**

| Tank | Liters | Acidity | Fruitiness | Harvest | Cost |
|-|-|-|-|-|-|
| a | 6,000 | 0.49 | 6.6 | 2024 | 11 |
| b | 1,000 | 0.57 | 6.7 | 2025 | 7 |
| c | 5,000 | 0.2 | 5.7 | 2024 | 4 |
| d | 1,000 | 0.84 | 5.7 | 2024 | 6 |
| e | 8,000 | 0.9 | 4.5 | 2025 | 10 |
| f | 4,000 | 0.9 | 2 | 2024 | 10 |

- Target: `{"liters":7100,"acidity":{"min":0.6,"max":0.6},"fruitiness":{"min":3.5}}`.
- Right: about 49,094.00, as b 972, c 2,499, d 999 and e 2,630 cost. The server offers just that if
  `"max_tanks":4` is added, so the stricter order is 7,000.00 cheaper. README.md doesn't promise the
  very cheapest, but SPEC.md asks for a cheap recipe, and this leaves cheap tank d almost unused.
- Seen: a `confirm` at 56,094.00, of a 754, b 246, c 2,485, d 3, e 3,611 and f 1.

**2. No smaller volume is offered, though 8 liters less would do.**

| Tank | Liters | Acidity | Fruitiness | Harvest | Cost |
|-|-|-|-|-|-|
| a | 5,000 | 0.29 | 5 | 2024 | 8 |
| b | 15,000 | 0.28 | 3 | 2025 | 12 |
| c | 40,000 | 0.55 | 4 | 2025 | 8 |
| d | 5,000 | 0.1 | 6 | 2025 | 8 |

- Target: `{"liters":8000,"acidity":{"min":0.5,"max":0.5},"harvest":{"min":2025}}`.
- Right: the first alternative is 7,992 liters (c 7,104 and d 888, 63,936.00), which the server
  confirms if it's ordered. README.md promises the largest smaller volume. It excuses two or more
  exact values, and many tanks that are nearly alike, but this has one exact value and four unlike
  tanks. The owner allowed a miss only if the reason is `search_limit`.
- Seen: `impossible`, with just two alternatives, acidity up to 0.51 and harvest from 2024.99. So the
  caller has to give up a range or decline. An order for 20,000 liters misses 19,998 in the same way.

**3. When several ranges give way, one can be loosened far more than it has to be.**
- Tanks: README.md's mild and sharp. Target:
  `{"liters":100,"acidity":{"min":0.4,"max":0.6},"fruitiness":{"max":2.9},"max_tanks":1}`.
- Right: mild 100, with acidity from 0.20 and fruitiness up to 3.00. NOTES.md says "keeping closest to
  acidity, then fruitiness", and both tanks miss the acidity by 0.20.
- Seen: one alternative, sharp 100, with acidity up to 0.80 and fruitiness up to 6.00.

### For the owner to decide
Each of these was seen in the built server.
- **Should an offer say when the search was cut short?** Only the order itself can be `search_limit`.
  A `relax` that says `impossible` can still lack an alternative, or ask for more than it needs: 9 of
  21,416 planted orders, from 40 to 200 tanks, got looser ranges or more tanks than needed, such as
  `max_tanks` 5 where 3 would do. Three were from varied cellars, which README.md doesn't warn of.
- **How is a loss of reserved oil recorded?** With 40 liters reserved, `draw_off` and `set_tank` both
  give error 4 for going below 40, as NOTES.md says. After a leak, the order has to be released first,
  and another caller can reserve the missing oil before the tank is corrected.
- **May a call wait in silence for as long as its oil keeps changing?** With 200 tanks, an order that
  takes 3 s to plan got no message for a minute, while a liter a second was drawn off a tank that its
  offer empties. The offer came 3 s after the draws stopped.
- **May an old acceptance fill a poured order again?** NOTES.md allows it after 10,000 later pours, and
  it happens. A client queued its acceptance of A and stopped reading. Another reserved and poured A,
  and then 10,000 more. When the first read again, A was reserved anew. It's unlikely in real use.
- **Is `search_limit` acceptable for one exact value and a few unlike tanks?** Of about 130,000 such
  orders, 4 got it though a recipe existed, one of them with just six tanks.

### What was tried
- 99,200 small orders, compared with trying every mix. All had the cheapest recipe and a true
  `impossible`. 127 had a different alternative, each at a tie like bug 3's.
- About 32,000 orders with a planted recipe, from 2 to 200 tanks, and 174,000 with an exact value or a
  narrow range, compared with looser and stricter forms of themselves. These found bugs 1 and 2.
- 480 of test/ordinary.py's orders with new seeds. None was over 0.04% dearer than the cheapest.
- 256 competing orders on one connection and on eight, and 100 connections at once, all while oil was
  drawn off. Fifteen kills and shutdowns among four busy clients. The liters always added up.
- Odd numbers, ids and answers, repeated fields, and lines at and over the limit.
- Each data file cut short or removed, the folder reached by a link or replaced while in use, a second
  server on it, and a failing write. The server kept the data, refused to start, or gave error 1.

## 2027-01-08, a second look, at 81c1e13
Two more bugs, both in the alternatives to an order with `min_draw` and `max_tanks`. The first
review asked the owner about such offers. These inputs show that the miss can be large, with no exact
value, and from as few as 40 tanks. No recipe broke its target, and no confirmed change was lost.
The code hasn't changed, so the three bugs and five questions above still stand.

### Bugs, worst first
Each starts on a fresh server, and gave the same answer twice. A row of a table is one lot of oil,
kept in several tanks that measure a little differently. Lot a fills tanks a0, a1 and so on. Tank
number i has the lot's fruitiness plus i × 0.01, and if i is odd, its acidity plus 0.01.

**4. A range that's enough to loosen by itself isn't offered, and the only alternative is dearer.**

Each lot fills 10 tanks of 10,000 liters.

| Lot | Acidity | Fruitiness | Harvest | Cost |
|-|-|-|-|-|
| a | 0.74 | 3.2 | 2025 | 5.8 |
| b | 0.96 | 3.3 | 2024 | 4.6 |
| c | 0.11 | 7.6 | 2025 | 9.2 |
| d | 0.5 | 6.5 | 2024 | 7.2 |
| e | 0.68 | 6.9 | 2024 | 6.9 |
| f | 0.5 | 3.6 | 2024 | 6.3 |

- Target: `{"liters":5000,"acidity":{"max":0.64},"fruitiness":{"min":3.74,"max":4.07},"harvest":{"min":2024.66},"min_draw":1250,"max_tanks":3}`.
- Right: an alternative that loosens just the acidity. If 0.68 is ordered, the server confirms it at
  30,750.00 (a4 2,500, a8 1,250 and d2 1,250). NOTES.md promises "one for each range that's enough to
  loosen by itself", and README.md's "How cheap a recipe is" doesn't warn that one can be left out.
- Seen: `impossible`, with one alternative, fruitiness up to 4.30 at 33,250.00. So the caller pays
  2,500.00 more or declines, with no sign that there was another way.

**5. A range is loosened far more than it has to be.**

Each lot fills 20 tanks of 20,000 liters.

| Lot | Acidity | Fruitiness | Harvest | Cost |
|-|-|-|-|-|
| a | 0.11 | 7.7 | 2024 | 8.9 |
| b | 0.92 | 4.9 | 2026 | 6.5 |
| c | 0.41 | 3.5 | 2024 | 6.8 |
| d | 0.47 | 3.5 | 2026 | 7.5 |
| e | 0.53 | 3.8 | 2025 | 6.3 |

- Target: `{"liters":14000,"acidity":{"max":0.33},"fruitiness":{"min":4.73,"max":5.11},"harvest":{"min":2024.95},"min_draw":100,"max_tanks":2}`.
- Right: the first alternative is acidity up to 0.34, which the server confirms if it's ordered (a0
  5,056 and d0 8,944). README.md allows only "a little" looser than it has to be.
- Seen: `impossible`, and the first alternative is acidity up to 0.80 (b18 9,505 and e19 4,495). It
  asks for 0.47 more acidity where 0.01 would do.

It also happens with 40 tanks, each of these lots filling 8 of 20,000 liters:

| Lot | Acidity | Fruitiness | Harvest | Cost |
|-|-|-|-|-|
| a | 0.2 | 5.5 | 2025 | 8.1 |
| b | 0.89 | 7.4 | 2025 | 6.4 |
| c | 0.97 | 4.8 | 2025 | 5.6 |
| d | 0.59 | 4.7 | 2024 | 6 |
| e | 0.3 | 2.8 | 2026 | 7.8 |

- Target: `{"liters":3000,"acidity":{"max":0.2},"fruitiness":{"min":6.09,"max":6.49},"harvest":{"min":2024.99},"cost":{"max":7.59},"min_draw":600,"max_tanks":3}`.
- Right: no looser than 0.41, which the server confirms (a2 1,487, a6 600 and b6 913).
- Seen: `impossible`, with one alternative, acidity up to 0.60.

### What was tried
- 10,022 orders that no two tanks could meet, from 40 to 100 tanks in lots as above. Each loosened
  range was compared with the best from any two tanks: 16 were missing, and 32 were too loose. With
  40 tanks, it was 2 in 3,761 orders. More tanks might do better than two, so these counts may be low.
- 8,750 orders from 10 to 200 tanks, half with a limit on cost, compared in the same way. No smaller
  volume fell short, and no recipe was over 0.2% dearer. 27 ranges were missing or too loose, all from
  100 tanks or more, and 4 of them from tanks that aren't alike.
- 15,420 orders from drums that have to be emptied whole, and 7,600 for 2 to 20 liters from up to 200
  tanks, each compared with an exact answer. None was missed, and 4 were dearer, by under 0.2%.
- 22,740 orders with a planted recipe and no exact value, from 3 to 40 tanks. Two smaller volumes were
  short, by at least 10 liters but under 1%, as README.md allows for tanks that are nearly alike.
- 1,195 orders that were meant to be slow. All got an offer, the slowest in 3.8 s. With 40 connections
  sending such orders, an easy one took 1.5 s. Closing them stopped their searches.
- Data saved by four earlier builds, singly and in turn. Every tank and reservation came through, and
  each repeated order returned its own. A build that's too old for the data refuses to start.
- 523 single flipped bits in the data files: the server kept the data or refused to start. 25 kills
  during 1.7 million `draw_off`s from eight clients: every confirmed draw was kept.
- 10,000 reservations, a restart, and all of them read and repeated in one write. 5,120 open offers.
  A request sent a byte at a time, a half-closed connection, and a bad line after 40 good ones.
- Limits that README.md doesn't give, none of them a bug. Half a line closes its connection after 30 s.
  With 24 GiB, 377 connections fit. With memory held to 64 MB, a connection that sent eight hard
  orders at once was reset, and the server went on with its data.
