// Compares the whole server with a plain ledger, over generated steps.
import server/scenarios { close, power_loss, start }
import ../cellar { mild, set_tank, sharp, Tank, tanks, with_tanks }
import ../client {
  answer, blend, call_for, choice, draw_off, field, only, send, set_price, unquoted, yes,
}

with scenarios

type Seller = sales | export
type Order = a | b | c
type Source = mild | sharp
type Amount = Int where 1 <= it <= 120
type Cost = Int where 4 <= it <= 9
type Index = Int where 0 <= it <= 2

type Action =
  | order(Seller, Order, Amount)
  | agree(Seller, callbacks_ago: Index, choice: Index)
  | release(Order)
  | pour(Order)
  | fill(Source, Amount)
  | reprice(Source, Cost)
  | draw_off(Source, Amount)
  | lose_power

type Actions = List<Action> where it.size <= 24

// What the clients know from the lines that they've exchanged. It uses none of the server's code.
data Ledger {
  liters: List<Int> = [100, 100],
  costs: List<Int> = [8, 5],
  callbacks: List<List<Text>> = [[], []],
  closed: Set<(Seller, Text)> = Set(),
  recipes: Map<Text, Text> = Map(),
  poured: Set<Text> = Set(),
}

fn drawn(recipe: Str, source: Source) -> Int {
  ["draws.0", "draws.1"]
    .filter(draw => field(recipe, "{draw}.tank") == "\"{source.name}\"")
    .sum(draw => {
      field(recipe, "{draw}.liters").to_int() else panic("a draw is in whole liters")
    })
}

fn Ledger.reserved_in(self, source: Source) -> Int {
  @recipes.values().sum(recipe => drawn(recipe, source))
}

fn order_of(callback: Str) -> Text { unquoted(field(callback, "params.order")) }

fn Ledger.hear(edit self, seller: Seller, lines: [Text]) {
  for line in lines {
    match field(line, "method") {
      `"confirm"` | `"relax"` => {
        expect not @poured.has(order_of(line))
        @callbacks[Int(seller)].push(line)
      }
      `"withdrawn"` => @closed.add((seller, field(line, "params.callback")))
      else => {}
    }
  }
}

// Every withdrawal has been heard, so agreeing to a callback that's still open has to work.
fn Ledger.agree(edit self, seller: Seller, callback: Str, index: Index) {
  (reply, recipe) = if field(callback, "method") == `"confirm"` {
    ("{yes}", field(callback, "params.recipe"))
  } else {
    (choice(index), field(callback, "params.alternatives.{index}"))
  }

  lines = answer(seller.name, callback, reply)
  if not @closed.add((seller, field(callback, "id"))) {
    expect lines == []
  } else if recipe == "" {
    expect field(only(lines), "error.code") == "11"
  } else {
    order = order_of(callback)
    expect not @recipes.has(order) and not @poured.has(order)
    expect field(lines[0], "id") == field(callback, "params.call")
    expect field(lines[0], "result.recipe") == recipe
    cost = Source.all.sum(source => drawn(recipe, source) * @costs[Int(source)])
    expect field(recipe, "total_cost") == "{cost}.00"
    @recipes[order] = recipe
  }

  @hear(seller, lines)
}

// What's said of an order that has no reservation.
fn Ledger.refusal(self, order: Order) -> Text {
  if @poured.has(order.name) { "error 12" } else { "error 5" }
}

fn Ledger.end(edit self, method: Str, order: Order) -> Text? {
  recipe = @recipes.swap_remove(order.name)
  expect call_for("cellar", method, order.name)
    == if recipe is none { @refusal(order) } else { "true" }
  recipe
}

fn Ledger.tank(self, source: Source) -> Tank {
  at = Int(source)
  [mild, sharp][at].holding(@liters[at]).reserving(@reserved_in(source)).costing("{@costs[at]}.00")
}

fn Ledger.act(edit self, id: Int, action: Action) {
  match action {
    :order(seller, order, liters) =>
      @hear(seller, send(seller.name, blend(id, order.name, liters, `"acidity":{"max":0.3}`)))
    :agree(seller, ago, index) => {
      callbacks = @callbacks[Int(seller)].reversed()
      if callbacks.get(ago) is some(callback) { @agree(seller, callback, index) }
    }
    :release(order) => _ = @end("release", order)
    :pour(order) => if @end("pour", order) is some(recipe) {
      for source in Source.all { @liters[Int(source)] -= drawn(recipe, source) }
      @poured.add(order.name)
    }
    :fill(source, liters) => {
      is_enough = liters >= @reserved_in(source)
      expect set_tank(@tank(source).holding(liters)) == if is_enough { "true" } else { "error 4" }
      if is_enough { @liters[Int(source)] = liters }
    }
    :reprice(source, cost) => {
      expect set_price(source.name, "{cost}") == "true"
      @costs[Int(source)] = cost
    }
    :draw_off(source, liters) => {
      left = @liters[Int(source)] - liters
      reply = draw_off(source.name, liters)
      if left >= @reserved_in(source) {
        expect reply == "true"
        @liters[Int(source)] = left
      } else {
        expect reply == if left < 0 { "error 14" } else { "error 4" }
      }
    }
    :lose_power => {
      power_loss()
      for connection in ["sales", "export", "cellar", "audit"] { close(connection) }
      start([])
      self = Ledger { liters: @liters, costs: @costs, recipes: @recipes, poured: @poured }
    }
  }
}

fn Ledger.audit(self) {
  listed = tanks()
  expect listed == Source.all.map(source => @tank(source))
  expect listed.all(tank => tank.reserved <= tank.liters)

  for order in Order.all {
    saved = call_for("cellar", "reservation", order.name)
    if @recipes.get(order.name) is some(recipe) {
      expect field(saved, "recipe") == recipe
    } else {
      expect saved == @refusal(order)
    }
  }
}

fn play(actions: [Action]) {
  with_tanks([mild, sharp], () => {
    var ledger = Ledger {}
    for id, action in actions {
      ledger.act(id, action)
      for seller in Seller.all { ledger.hear(seller, send(seller.name, "")) }
      ledger.audit()
    }
  })
}

test "two sellers' orders, late answers and power cuts agree with a plain ledger" (
  actions: Actions,
) {
  // Rival offers are open from the start, so that even a short list has something to answer.
  rivals: List<Action> = [:order(:sales, :a, 70), :order(:export, :b, 70), :order(:export, :a, 20)]
  play(rivals + actions)
}

// A generated list seldom gets as far as a pour by itself.
test "so do those that follow a pour, with another order reserved" (actions: Actions) {
  opening: List<Action> = [
    :order(:sales, :a, 30),
    :agree(:sales, 0, 0),
    :order(:export, :b, 30),
    :agree(:export, 0, 0),
    :pour(:a),
  ]
  play(opening + actions)
}

test "so does a day with every kind of step" {
  play([
    :order(:sales, :a, 70),
    :order(:export, :b, 70),
    :agree(:sales, 0, 0),
    :agree(:export, 1, 0),
    :agree(:export, 0, 1),
    :order(:sales, :c, 120),
    :agree(:sales, 0, 2),
    :fill(:mild, 99),
    :fill(:mild, 110),
    :draw_off(:mild, 111),
    :draw_off(:mild, 11),
    :draw_off(:mild, 3),
    :lose_power,
    :pour(:a),
    :release(:b),
    :pour(:b),
    :order(:sales, :a, 30),
    :agree(:sales, 0, 0),
    :order(:sales, :b, 30),
    :reprice(:mild, 9),
    :agree(:sales, 1, 0),
    :agree(:sales, 0, 0),
    :reprice(:mild, 4),
    :lose_power,
    :pour(:a),
  ])
}
