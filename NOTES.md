# Notes

## Open questions
None.

## Rules that must always hold
1. My recipe is in whole liters, and they add up to exactly what I ordered.
2. The blend of those whole liters is inside every range that I gave, with no tolerance.
3. Accepted recipes never take more than a tank holds.
4. I never get a smaller volume or a looser range unless I agreed to that very offer.
5. Oil is reserved only when I accept a recipe, and only once for each order. Only a release lets it
   be reserved again. While a poured order's name is remembered, no oil is reserved or poured for it
   again, whatever the timing, and even after a crash.
6. Once I'm told that oil is reserved, it stays mine and stays the same oil, even after a crash.
7. `set_price` never changes any tank's liters, reserved liters, acidity, fruitiness or harvest, or
   any reservation.
8. Every recipe that I'm offered draws at least my `min_draw` from each tank that it uses, and no
   liter from a tank outside my `each_tank`.
9. No recipe uses more tanks than its own target allows, and I never get more tanks than my order
   allowed unless I chose that very alternative.
10. A `draw_off` that answers `true` lowers that tank's liters by exactly what I sent, whatever else
    is going on, and changes no other tank.
11. A `draw_off` that's refused changes nothing. Error 1 isn't a refusal, since that change may have
    been saved.
12. For a small problem, the alternatives are as close to my order as trying every mix would give,
    ties included.
13. However hard the search, every recipe meets its own target.

## Other rules
- An offer holds no oil and doesn't expire. The first acceptance to arrive wins, whichever order was
  sent first.
- An offer is withdrawn when any of its recipes no longer fits the free oil, when a tank that it
  draws on changes its oil or price, or when its order is reserved by another call, or poured. It
  isn't withdrawn when more or cheaper oil arrives. For a new offer then, decline and order again.
- A call may be answered from the oil that was free when it was planned. So it can get a `relax`, or
  error 9 or 13, though enough oil arrived meanwhile.
- A recalculation starts from the order as it was sent. Agreeing to an offer that was withdrawn
  agrees to nothing, and an answer to a callback that isn't open is ignored.
- The alternatives are the largest smaller volume that's found, and then one for each range that's
  enough to loosen by itself. If none is, several are loosened together, keeping closest to acidity,
  then fruitiness, harvest and cost. If the free oil and the limits on the draws rule out the
  ordered volume, those use the largest volume below it that's allowed. Last comes the order as it
  was sent, with `max_tanks` raised to the fewest that will do. No target is offered twice, and
  `min_draw` and `each_tank` never give way.
- Misses above and below a range by the same number of hundredths are equally close, and then the
  next property decides. Where all four tie, either may be offered.
- From a few tanks, a recipe costs at most 1% more than the cheapest, exact value or not. An exact
  value may get `search_limit`, even from a few tanks.
- A tank qualifies if it's inside `each_tank` and has `min_draw` liters free. If any does, there's
  always an offer. If none does, it's error 13, or 9 if there's no free oil at all. Errors 6, 8 and
  12 come before both.
- A limit on the draws counts as given even if it rules nothing out, as with a `min_draw` of 1 or an
  empty `each_tank`. It's shown in the target, and repeating the order without it is error 6. A
  limit that's `null` is -32602.
- An answer's id has to be its callback's, as a number. One that's in quotes is ignored.
- Answering a callback with an error declines it. Declining, or an unclear answer, ends the call.
- A tank's price may change while its oil is reserved. A reservation keeps the price that it was
  accepted at.
- `draw_off` checks for -32602 first, and then for errors 3, 14 and 4, in that order. Reserved oil
  can't be drawn off even after a leak, so its order has to be released first.
- Error 12 comes before errors 8, 10 and 11. A poured order's call gets it even on a connection with
  too many open calls, or when it declines an offer that hasn't been withdrawn yet.
- A name that's free again is free for every call, even one that has been waiting to be planned, or
  for its client to read, through all 10,000 later pours. An old acceptance can then reserve it.
- Closing a connection drops its open calls, and keeps its reservations. The server closes one after
  an hour of silence, or after a line that isn't a single request or response with an id, or that
  repeats a field.
- An unknown field in the params of a method that takes any is an error, so that a misspelled limit
  isn't ignored.
