# Olive oil blend planner

This is a server for an olive oil producer whose tanks differ in acidity, fruitiness, harvest and
cost. A sales program sends it orders, each with a volume and acceptable ranges, and it finds a
cheap recipe in whole liters for each. If an order can't be met, it offers a smaller volume, a
looser range or more tanks instead. Accepting a recipe reserves its oil, and any other orders that
needed that oil are planned again.

## Planning a first blend
Build the server and start it, from this folder:

    stet build
    tmp/main --listen 127.0.0.1:7400 --data data

It's ready when it prints `listening on 127.0.0.1:7400`, and Ctrl-C stops it. It saves its tanks,
reservations and poured orders' names in the `--data` folder, and on a first start it warns that it
has no data or backup yet. There's no sign-in, so run it only on a trusted network.

The protocol is JSON-RPC 2.0 over TCP, with one message on each line. In a second terminal, use bash
to connect, and to define `send`, which sends one line and prints the line that comes back:

    exec 3<>/dev/tcp/127.0.0.1/7400
    send() { echo "$1" >&3; read -r reply <&3; echo "$reply"; }

Below, each reply is shown as a comment, so you can paste a block whole. First fill two tanks:

    send '{"jsonrpc":"2.0","id":"t1","method":"set_tank","params":{"tank":"mild","liters":100,"oil":{"acidity":0.2,"fruitiness":3,"harvest":2026,"cost":8}}}'
    # {"jsonrpc":"2.0","id":"t1","result":true}
    send '{"jsonrpc":"2.0","id":"t2","method":"set_tank","params":{"tank":"sharp","liters":100,"oil":{"acidity":0.8,"fruitiness":6,"harvest":2025,"cost":5}}}'
    # {"jsonrpc":"2.0","id":"t2","result":true}

Now order 150 liters with at most 0.3% acidity. There's too little mild oil for that, so the server
calls back with two alternatives: 120 liters for 900.00, or 0.4% acidity for 1,050.00.

    send '{"jsonrpc":"2.0","id":"b1","method":"blend","params":{"order":"A-17","target":{"liters":150,"acidity":{"max":0.3}}}}'
    # {"jsonrpc":"2.0","id":1,"method":"relax","params":{"call":"b1","order":"A-17","reason":"impossible","alternatives":[{"target":{"liters":120,"acidity":{"max":0.30},"fruitiness":{},"harvest":{},"cost":{}},"draws":[{"tank":"mild","liters":100},{"tank":"sharp","liters":20}],"blend":{"acidity":0.3000,"fruitiness":3.5000,"harvest":2025.8333,"cost":7.5000},"total_cost":900.00},{"target":{"liters":150,"acidity":{"max":0.40},"fruitiness":{},"harvest":{},"cost":{}},"draws":[{"tank":"mild","liters":100},{"tank":"sharp","liters":50}],"blend":{"acidity":0.4000,"fruitiness":4.0000,"harvest":2025.6667,"cost":7.0000},"total_cost":1050.00}]}}

Answer that callback by its id, and choose the first. The reply is the `blend` call's result, and
100 liters of mild and 20 of sharp are now reserved for the order.

    send '{"jsonrpc":"2.0","id":1,"result":{"choice":0}}'
    # {"jsonrpc":"2.0","id":"b1","result":{"order":"A-17","is_relaxed":true,"recipe":{"target":{"liters":120,"acidity":{"max":0.30},"fruitiness":{},"harvest":{},"cost":{}},"draws":[{"tank":"mild","liters":100},{"tank":"sharp","liters":20}],"blend":{"acidity":0.3000,"fruitiness":3.5000,"harvest":2025.8333,"cost":7.5000},"total_cost":900.00}}}

A reservation ends when its order is poured or released. Release this one, since the later examples
go on in the same terminal, and need its oil.

    send '{"jsonrpc":"2.0","id":"r1","method":"release","params":{"order":"A-17"}}'
    # {"jsonrpc":"2.0","id":"r1","result":true}

## What you can rely on
**These are proved,** for every message once it has been parsed:
- Every recipe is in whole liters that add up to its target's volume, and meets all of that target's
  ranges and limits. The search itself isn't proved. Each recipe is checked on every call, and it's
  the check that's proved.
- Accepted recipes never take more than a tank holds.
- You get a smaller volume, a looser range or more tanks only by choosing that very alternative.
- Oil is reserved only by an answer that accepts its recipe, and you're told only once that's saved.
  A reservation is never edited, and its oil keeps its acidity, fruitiness and harvest.
- A poured order can't be reserved or poured again until the 10,000th pour after it.

**These are only tested:**
- An offer is good: its recipe is cheap, `impossible` is true, and the alternatives are close to the
  order. For a hard order that can be false, as [How good an offer is](#how-good-an-offer-is)
  measures.
- Every valid request is read correctly and answered, and an offer that's out of date is withdrawn
  and followed by a new offer or a response.
- The whole server behaves well when clients race, when it crashes or loses power, and at its
  largest sizes.

[The proofs and tests in detail](#the-proofs-and-tests-in-detail) has the rest, and says what the
proofs assume. To run them all, use `stet prove --thorough` and `stet test --thorough --scripts`.

## The protocol
A client calls these methods, and the server calls back on the same connection during a `blend`.

| Method | Params | Result |
|-|-|-|
| `blend` | `order`, `target` | The reservation, once a callback's recipe is accepted |
| `reservation` | `order` | The reservation |
| `reservations` | | The names of the orders that have one |
| `release` | `order` | `true`. The reservation ends, and its oil is free again |
| `pour` | `order` | `true`. The reservation ends, and its oil leaves the tanks |
| `set_tank` | `tank`, `liters`, `oil` | `true`. It adds a tank, or says what one now holds |
| `set_price` | `tank`, `cost` | `true`. It changes that tank's cost, and nothing else |
| `draw_off` | `tank`, `liters` | `true`. It takes that many liters out of the tank |
| `remove_tank` | `tank` | `true` |
| `tanks` | | Each tank, with its `liters`, `reserved` and `oil` |

An `oil` has `acidity` (0 to 100 percent), `fruitiness` (0 to 10), `harvest` (a year from 1900 to
2200) and `cost` (for a liter, up to 10,000), each with at most two decimal places. A `target` has
`liters`, and for any of those four, a `min`, a `max` or both, which limit the blend's average.
Harvest is an average too, so half 2025 and half 2027 counts as 2026.

`set_tank` is for liters that were just measured. Restating liters that you read earlier would bring
back any oil that has been poured since, so change a price with `set_price`. For oil that leaves
without an order, such as lees or a sample, say how much is going out with `draw_off`:

    send '{"jsonrpc":"2.0","id":"d1","method":"draw_off","params":{"tank":"mild","liters":15}}'
    # {"jsonrpc":"2.0","id":"d1","result":true}

Its `liters` is a whole number from 1 to 10,000,000. The tank keeps its `oil`, and stays in `tanks`
even with 0 liters. More than it holds is error 14. Reserved oil can't be drawn off: that's error 4,
until its order is released. Offers that no longer fit are withdrawn and recalculated.

Each `draw_off` counts, so the same one sent twice takes the liters twice. **If its response is lost,
or is error 1, look at `tanks` before you repeat it.** Give it a moment first, since a save can
outlast its connection, and `tanks` shows only what's been saved.

A connection can have many `blend` calls open. The server calls back for each, with that call's id
in `call`:

| Callback | Params | Answer |
|-|-|-|
| `confirm` | `recipe`, which meets the order as it was sent | `{"accept":true}` or `{"accept":false}` |
| `relax` | `reason`, and `alternatives`, each a recipe with its own `target` | `{"choice":N}`, counting from 0, or `{"accept":false}` |
| `withdrawn` | `callback`, the id of one that's out of date | None. A new callback or the call's response follows |

`reason` speaks only of the order as it was sent. It's `impossible` if no recipe meets that, and
`search_limit` if one may, but wasn't found. It doesn't say whether the search for the alternatives
was cut short.

A plan that's out of date by the time it's ready is made again, and isn't sent. So a call may wait,
with no message, for as long as the oil that its offer needs keeps changing.

If a `blend` response is lost, send the same order again: if it has a reservation, that's returned.

The server remembers the names of the 10,000 orders that were poured most recently. `blend`,
`reservation`, `release` and `pour` give error 12 for those, which also tells you that a pour with a
lost response went through. A call that's still open for one has its offer withdrawn, and ends with
error 12. An older name is free again, and a released or declined order's name is free at once.

Errors have JSON-RPC's own codes, or these:

| Code | Meaning | Code | Meaning |
|-|-|-|-|
| 1 | The change may or may not have been saved | 7 | Over 10,000 reservations |
| 2 | Over 200 tanks | 8 | Over 256 open `blend` calls on a connection |
| 3 | No such tank | 9 | There's no free oil |
| 4 | That oil is reserved | 10 | The offer was declined |
| 5 | That order has no reservation | 11 | The answer doesn't fit its callback |
| 6 | That order is reserved for another target | 12 | That order has been poured |
| | | 13 | No free oil fits the order's limits |
| | | 14 | The tank doesn't hold that much |

A tank or an order has at most 10,000,000 liters, and an empty tank counts toward the 200. A name is
1 to 64 ASCII letters, digits, dots, dashes or underscores. A line has at most 4,096 bytes, not
counting its newline, and a longer one gets error -32600.

The server exits with code 2 for a bad or missing option, 3 if another server is using its data, 4
if that data is damaged, and 1 for any other failure.

## Limits on the draws
A `target` may also have any of these, for a recipe that can be pumped and labeled:

| Limit | Value | Meaning |
|-|-|-|
| `min_draw` | Whole liters, from 1 to the target's `liters` | Every tank that's used gives at least this much |
| `max_tanks` | 1 to 200 | The recipe uses no more tanks than this |
| `each_tank` | Ranges for `acidity`, `fruitiness` and `harvest` | Every tank that's used is itself inside them |

Neither of the two tanks above is enough for 150 liters. So this order is offered 100 liters, or two
tanks, of which the dearer has to give 60 liters and not just 50. The second line declines.

    send '{"jsonrpc":"2.0","id":"b2","method":"blend","params":{"order":"A-18","target":{"liters":150,"min_draw":60,"max_tanks":1,"each_tank":{"harvest":{"min":2025}}}}}'
    # {"jsonrpc":"2.0","id":2,"method":"relax","params":{"call":"b2","order":"A-18","reason":"impossible","alternatives":[{"target":{"liters":100,"acidity":{},"fruitiness":{},"harvest":{},"cost":{},"min_draw":60,"max_tanks":1,"each_tank":{"acidity":{},"fruitiness":{},"harvest":{"min":2025.00}}},"draws":[{"tank":"sharp","liters":100}],"blend":{"acidity":0.8000,"fruitiness":6.0000,"harvest":2025.0000,"cost":5.0000},"total_cost":500.00},{"target":{"liters":150,"acidity":{},"fruitiness":{},"harvest":{},"cost":{},"min_draw":60,"max_tanks":2,"each_tank":{"acidity":{},"fruitiness":{},"harvest":{"min":2025.00}}},"draws":[{"tank":"mild","liters":60},{"tank":"sharp","liters":90}],"blend":{"acidity":0.5600,"fruitiness":4.8000,"harvest":2025.4000,"cost":6.2000},"total_cost":930.00}]}}
    send '{"jsonrpc":"2.0","id":2,"result":{"accept":false}}'
    # {"jsonrpc":"2.0","id":"b2","error":{"code":10,"message":"the offer was declined"}}

The limits are part of the target, and are saved with its reservation. `min_draw` and `each_tank`
never give way. The alternatives are the largest smaller volume, then the looser ranges, and last the
order as it was sent, with `max_tanks` raised to the fewest that will do. If there's free oil, but no
tank is inside `each_tank` with `min_draw` liters free, the call ends with error 13.

## How good an offer is
The search is branch and bound. If that can't finish, it looks on the lattice of whole liters that
exact values allow, and then moves one liter at a time from a rounded mix. With `min_draw` or
`max_tanks`, it also chooses which tanks to use, first by groups of similar ones.

The work for each order is limited, so the search can fall short, and **an offer doesn't say when it
has.** A recipe can be dearer than it has to be, and an alternative can be left out, or ask for far
more than it needs. It can also miss the order's own recipe, and then the `reason` is
`search_limit`. An exact value may get that even from a few tanks.

To repeat the measurements below, build the server and run the two scripts. They need Python 3, and
start servers of their own. The first takes about a quarter of an hour, and the second five minutes.

    stet build
    test/closest.py 40
    test/ordinary.py 40

`test/closest.py 40` measures how often an offer falls short. It follows each offer with orders for
a recipe 1% cheaper, a tighter range, a tank fewer, more liters and any alternative that's missing.
If one of those is confirmed, the offer fell short, and if one gets `search_limit`, it's unknown.
Only two larger volumes are ordered, so a volume that's too small may go unnoticed. The
alternatives' own costs aren't compared.

| Orders | `search_limit` | Fell short | Unknown | Median time | Slowest |
|-|-|-|-|-|-|
| 2,400 with one to three exact values, from 3 to 8 tanks | 3 | 0 | 21 | 5 ms | 0.6 s |
| 400 of the same kind, from 12 to 200 tanks | 2 | 6 | 2 | 21 ms | 2.3 s |
| 800 with narrow ranges, `min_draw` and `max_tanks` of 2 to 6, from 40 to 200 tanks in lots that are nearly alike | 0 | 0 | 0 | 0.2 s | 1.7 s |
| 283 of the same kind, from 40 to 200 unlike tanks | 0 | 6 | 1 | 43 ms | 1.7 s |
| 100 of the hardest, from 200 tanks | 24 | 44 | 37 | 1 s | 8.3 s |

- **Exact values from 12 tanks or more.** Three offers left out a range. Two loosened one too far,
  by up to 0.02, three asked for a tank too many, and one was 25 liters short of 13,300.
- **Narrow ranges from unlike tanks.** One loosened acidity by 0.21 where 0.12 would do. Five asked
  for up to three tanks too many, where 17 or more were needed.
- **The hardest** have two to four exact values, and limits on the draws that a mix of 4 to 60 whole
  tanks only just meets or misses. About half of their cellars have extreme oils, at 0 to 10,000 a
  liter. **Don't count on the offer for such an order being close to the best.** 14 left out a
  range. 37 loosened one too far, such as fruitiness by 2.05 or cost by 2,406.65 where 0.01 would
  do. 7 had too small a volume or none, and 7 asked for up to two tanks too many. One recipe cost
  191 times what it had to. That was the only one of the 1,475 confirmed recipes that was found to
  be over 1% too dear.

Those times are for four orders at once, on four cores. One at a time, the slowest took 5.5 s. With
200 tanks and no limits on the draws, an ordinary order takes about 0.1 s, and the hardest
about 2 s.

`test/ordinary.py 40` sends 400 ordinary orders from 40 tanks, for 500 to 60,000 liters, with a
`min_draw` of 50 to 200 and a `max_tanks` of 2 to 4. It compares them with trying every set of tanks
with split liters, which no recipe can beat. None of the 291 recipes was over 0.05% dearer, and the
other 109 were truly `impossible`. The median time was 60 ms, and the slowest 1 s.

## The proofs and tests in detail
### What's proved
**Recipes** (src/recipe.stet, src/offer.stet, src/views.stet)
- Every recipe is in whole liters that add up to its target's volume, names no tank twice, and has
  exact averages inside all of its ranges. It keeps its target's `min_draw`, `max_tanks` and
  `each_tank`. The search isn't proved to meet these: each of its answers is checked, and the check
  is proved to pass exactly the right ones.
- A planned recipe takes only the free oil that it was planned from. An alternative differs from
  the order, but never by more liters or a narrower range, and no target is offered twice.
- Every recipe in an offer draws at least the order's `min_draw` from each tank that it uses, and
  nothing from a tank outside its `each_tank`. An alternative that changes `max_tanks` raises it,
  and changes nothing else. You get more tanks than you allowed only by choosing that alternative.
- Callbacks and `blend` results show each recipe's true target, draws and total cost, and its rounded
  averages are still inside the ranges. A `confirm` is for the order as it was sent.

**Tanks** (src/state.stet, src/validity.stet)
- Accepted recipes, all together, never take more than a tank holds. A tank's `reserved` is exactly
  the sum of their draws, and it keeps the acidity, fruitiness and harvest that they were planned
  with. A reservation is never edited or replaced. All of this is proved of every change to the
  saved data, starting from an empty cellar.
- Reserving, releasing and pouring move exactly that recipe's liters, and change no oil and no other
  order. A recipe can be reserved whenever its oil is still free and unchanged, price included, the
  order isn't already reserved or poured, and there's room for another reservation.
- `set_price` gives the tank that it names the cost that it was sent. It changes nothing else about
  any tank, and no reservation.
- `draw_off` lowers the tank that it names by exactly the liters that it was sent. It changes
  nothing else about any tank, and no reservation. If there's no such tank, or it hasn't that much
  free, it's refused and changes nothing. That each call draws off just once is only tested.

**Poured orders** (src/poured.stet, src/state.stet, src/validity.stet)
- A pour remembers its order's name, until the 10,000th pour after it. No other change adds or
  forgets a name, and no pour is refused because of how many there are.
- A remembered order never has a reservation. Reserving it changes nothing, and pouring or releasing
  it is refused.

**Agreement** (src/callbacks.stet, src/calls.stet, src/methods.stet, src/main.stet)
- Only `{"choice":N}` is read as a choice, and only `{"accept":true}` as a yes. An `accept` or
  `choice` that's `null` counts as left out.
- A callback's id isn't reused on its connection, and its offer doesn't change. An answer closes
  just the callback with its id, and does nothing if that isn't open.
- An answer reserves only the recipe that it agreed to, for that callback's order: a `confirm`'s on
  a yes, or the alternative at the chosen position. Once saved, that's the call's result.
- A `blend` call is only told of a reservation that the store has saved, for that order and target.
  The other methods report a change as done only once it's saved.
- Oil is reserved only by an answer to a callback. An order is released only by a `release` that
  names it, and poured only by a `pour` that does. That those two always do so when they answer
  `true` is only tested.
- Each time a connection checks its offers against the tanks, it closes all that are out of date.

**Where the proofs stop**
- Nothing is proved about how good an offer is: that its recipe is cheap, that `impossible` is true,
  or that the alternatives are all there and as close to the order as they could be.
- It's only tested that a valid request is taken up and answered, and that an order gets an offer
  whenever some tank is inside its `each_tank` with `min_draw` liters free. That the search finds
  one then is also checked on every call.
- The proofs begin once a message is parsed, and end before its reply is written out. They don't
  rule out a panic on the way.
- They trust Stet's store to keep the data, run one change at a time and save each one whole.

### What's checked at run time
Besides each of the search's answers, three of the proved rules are checked on every change, and
nothing is saved if one is broken: the reserved totals move with the reservations, reserved oil
stays the same oil, and no reservation is replaced. Totals that are already on disk aren't added up
again when the server starts.

### What's only tested
- That small problems get the very cheapest recipe, and alternatives that relax no more than they
  must, however their oil is shared among tanks, and that `impossible` is true. Whole offers are
  compared with trying every mix, which covers the alternatives' order, how far each range gives
  way, ties above and below a range, and the fewest tanks.
- That from a few tanks, a recipe with an exact acidity costs at most 1% more than the best from any
  three of them. With an exact fruitiness too, the smaller volume is at least as large as theirs.
- That no better offer can be had by ordering it, for about a hundred orders from up to 200 tanks
  (test/closest.py).
- That ordinary orders with limits come within 1% of the cheapest (test/ordinary.py), and that the
  hardest still get an offer (test/limits.py).
- Which of errors 9 and 13 is sent, and that a limit outside its bounds is refused.
- That a recipe planted in a large cellar is found, or a cheaper one. Among tanks that are nearly
  alike, the test allows one that's 1% dearer.
- Reading and writing the JSON-RPC envelope, the spelling of field names, the averages' values, the
  replies to `tanks`, `reservation` and `reservations`, and that `set_tank` and `remove_tank` act
  on the params that they're sent.
- That one connection can't answer another's callback, that a change wakes the other connections,
  and that a withdrawn offer is announced and followed by a new one or a response.
- That `blend` and `reservation` give error 12 for a poured order, and that its open calls end with
  that, over generated timings.
- Races between clients, and that a confirmed reservation, release, pour or `draw_off` survives a
  crash. One test compares the whole server with a plain ledger, over generated orders, late
  answers, oil that's drawn off and power cuts.
- The largest sizes, in the built server (test/load.py).
