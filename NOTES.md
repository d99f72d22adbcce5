# Notes

## Open questions
None.

## Rules that must always hold
1. However hard the search, every recipe meets its own target. It's in whole liters that add up to
   exactly that volume, and their blend is inside every range, with no tolerance. It uses no more
   tanks than `max_tanks`, draws at least `min_draw` from each, and draws nothing from a tank
   outside `each_tank`.
2. A recipe's target is my order, unless I chose that very alternative. Only then do I get a smaller
   volume, a looser range or more tanks. My `min_draw` and `each_tank` never give way.
3. For a small problem, the alternatives are as close to my order as trying every mix would give,
   ties included.
4. Accepted recipes never take more than a tank holds.
5. Oil is reserved only when I accept a recipe, and only once for each order. Only a release lets it
   be reserved again. While a poured order's name is remembered, no oil is reserved or poured for it
   again, whatever the timing, and even after a crash.
6. Once I'm told that oil is reserved, it stays mine and stays the same oil, even after a crash.
7. `set_price` never changes any tank's liters, reserved liters, acidity, fruitiness or harvest, or
   any reservation.
8. A `draw_off` that answers `true` lowers that tank's liters by exactly what I sent, whatever else
   is going on, and changes no other tank. One that's refused changes nothing. Error 1 isn't a
   refusal, since that change may have been saved.

## Other rules
**Offers**
- An offer holds no oil and doesn't expire. The first acceptance to arrive wins, whichever order was
  sent first.
- A whole offer is withdrawn when any of its recipes no longer fits the free oil, when a tank that
  it draws on changes its oil or price, or when its order is reserved by another call. It isn't
  withdrawn when more or cheaper oil arrives. For a new offer then, decline and order again.
- A call is planned from its order as it was sent, even when it's recalculated, and from the oil
  that's free then. So it can get a `relax`, or error 9 or 13, though enough oil arrived meanwhile.
- From a few tanks, a recipe costs at most 1% more than the cheapest, exact value or not.
- There's an alternative for each range that's enough to loosen by itself. If none is, several are
  loosened together, keeping closest to acidity, then fruitiness, harvest and cost. Misses above and
  below a range by the same number of hundredths are equally close, and where all four properties
  tie, either may be offered.
- If the free oil and the limits on the draws rule out the ordered volume, the looser ranges use the
  largest volume below it that's allowed.

**Answers**
- An answer is ignored unless its id is that of an open callback, as a number and not in quotes. So
  agreeing to an offer that was withdrawn agrees to nothing.
- Answering a callback with an error declines it. Declining, or an unclear answer, ends the call.

**Orders and reservations**
- A limit on the draws counts as given even if it rules nothing out, as with a `min_draw` of 1 or an
  empty `each_tank`. It's shown in the target, and repeating the order without it is error 6.
- A tank's price may change while its oil is reserved. A reservation keeps the price that it was
  accepted at.
- A name that's free again is free for every call, even one that has been waiting to be planned, or
  for its client to read, through all 10,000 later pours. An old acceptance can then reserve it.

**Errors**
- It's error -32602 if a limit on the draws is `null`, or if a method that takes params is sent an
  unknown field, so that a misspelled limit isn't ignored.
- For `blend`, errors 6, 8 and 12 come before 9 and 13, and 12 also comes before 8, 10 and 11. So a
  poured order's call gets 12 even on a connection with too many open calls, or when it declines an
  offer that hasn't been withdrawn yet.
- `draw_off` checks for -32602 first, and then for errors 3, 14 and 4, in that order.

**Connections**
- Closing a connection drops its open calls, and keeps its reservations.
- The server closes a connection after an hour of silence, after 30 seconds with half a line, or
  after a line that isn't a single request or response with an id, or that repeats a field.
