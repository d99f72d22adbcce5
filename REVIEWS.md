# Reviews

## 2027-01-08, at 1aa3ae3
Three bugs, all rare, and all in which recipe is offered. No recipe broke its target, no tank was
overdrawn, and no confirmed change was lost.

### Bugs, worst first
Each starts on a fresh server, and gives the same answer every time.

**1. An order from six tanks is confirmed at 14% over a cheaper recipe, with no warning.**

| Tank | Liters | Acidity | Fruitiness | Harvest | Cost |
|-|-|-|-|-|-|
| a | 6,000 | 0.49 | 6.6 | 2024 | 11 |
| b | 1,000 | 0.57 | 6.7 | 2025 | 7 |
| c | 5,000 | 0.2 | 5.7 | 2024 | 4 |
| d | 1,000 | 0.84 | 5.7 | 2024 | 6 |
| e | 8,000 | 0.9 | 4.5 | 2025 | 10 |
| f | 4,000 | 0.9 | 2 | 2024 | 10 |

- Target: `{"liters":7100,"acidity":{"min":0.6,"max":0.6},"fruitiness":{"min":3.5}}`.
- Right: about 49,094.00, as b 972, c 2,499, d 999 and e 2,630 cost. The server offers just that if
  `"max_tanks":4` is added, so the stricter order is 7,000.00 cheaper. README.md doesn't promise the
  very cheapest, but SPEC.md asks for a cheap recipe, and this leaves cheap tank d almost unused.
- Seen: a `confirm` at 56,094.00, of a 754, b 246, c 2,485, d 3, e 3,611 and f 1.

**2. No smaller volume is offered, though 8 liters less would do.**

| Tank | Liters | Acidity | Fruitiness | Harvest | Cost |
|-|-|-|-|-|-|
| a | 5,000 | 0.29 | 5 | 2024 | 8 |
| b | 15,000 | 0.28 | 3 | 2025 | 12 |
| c | 40,000 | 0.55 | 4 | 2025 | 8 |
| d | 5,000 | 0.1 | 6 | 2025 | 8 |

- Target: `{"liters":8000,"acidity":{"min":0.5,"max":0.5},"harvest":{"min":2025}}`.
- Right: the first alternative is 7,992 liters (c 7,104 and d 888, 63,936.00), which the server
  confirms if it's ordered. README.md promises the largest smaller volume. It excuses two or more
  exact values, and many tanks that are nearly alike, but this has one exact value and four unlike
  tanks. The owner allowed a miss only if the reason is `search_limit`.
- Seen: `impossible`, with just two alternatives, acidity up to 0.51 and harvest from 2024.99. So the
  caller has to give up a range or decline. An order for 20,000 liters misses 19,998 in the same way.

**3. When several ranges give way, one can be loosened far more than it has to be.**
- Tanks: README.md's mild and sharp. Target:
  `{"liters":100,"acidity":{"min":0.4,"max":0.6},"fruitiness":{"max":2.9},"max_tanks":1}`.
- Right: mild 100, with acidity from 0.20 and fruitiness up to 3.00. NOTES.md says "keeping closest to
  acidity, then fruitiness", and both tanks miss the acidity by 0.20.
- Seen: one alternative, sharp 100, with acidity up to 0.80 and fruitiness up to 6.00.

### For the owner to decide
Each of these was seen in the built server.
- **Should an offer say when the search was cut short?** Only the order itself can be `search_limit`.
  A `relax` that says `impossible` can still lack an alternative, or ask for more than it needs: 9 of
  21,416 planted orders, from 40 to 200 tanks, got looser ranges or more tanks than needed, such as
  `max_tanks` 5 where 3 would do. Three were from varied cellars, which README.md doesn't warn of.
- **How is a loss of reserved oil recorded?** With 40 liters reserved, `draw_off` and `set_tank` both
  give error 4 for going below 40, as NOTES.md says. After a leak, the order has to be released first,
  and another caller can reserve the missing oil before the tank is corrected.
- **May a call wait in silence for as long as its oil keeps changing?** With 200 tanks, an order that
  takes 3 s to plan got no message for a minute, while a liter a second was drawn off a tank that its
  offer empties. The offer came 3 s after the draws stopped.
- **May an old acceptance fill a poured order again?** NOTES.md allows it after 10,000 later pours, and
  it happens. A client queued its acceptance of A and stopped reading. Another reserved and poured A,
  and then 10,000 more. When the first read again, A was reserved anew. It's unlikely in real use.
- **Is `search_limit` acceptable for one exact value and a few unlike tanks?** Of about 130,000 such
  orders, 4 got it though a recipe existed, one of them with just six tanks.

### What was tried
- 99,200 small orders, compared with trying every mix. All had the cheapest recipe and a true
  `impossible`. 127 had a different alternative, each at a tie like bug 3's.
- About 32,000 orders with a planted recipe, from 2 to 200 tanks, and 174,000 with an exact value or a
  narrow range, compared with looser and stricter forms of themselves. These found bugs 1 and 2.
- 480 of test/ordinary.py's orders with new seeds. None was over 0.04% dearer than the cheapest.
- 256 competing orders on one connection and on eight, and 100 connections at once, all while oil was
  drawn off. Fifteen kills and shutdowns among four busy clients. The liters always added up.
- Odd numbers, ids and answers, repeated fields, and lines at and over the limit.
- Each data file cut short or removed, the folder reached by a link or replaced while in use, a second
  server on it, and a failing write. The server kept the data, refused to start, or gave error 1.
