// Orders that are open together, and need the same oil.
import tasks
import server/scenarios { set_disk_fault }
import ../cellar { mild, set_tank, sharp, Tank, tanks, with_tanks }
import ../client {
  answer, answer_line, blend, brief, buy, choice, draw_off, draws, field, only, quote, send, terms,
  yes,
}

with scenarios

test "accepting a recipe makes a call that needed its oil recalculate, on any connection" {
  rival = each("sales", "export")
  with_tanks([mild, sharp], () => {
    first = only(send("sales", blend(1, "a", 80, `"acidity":{"max":0.8}`)))
    second = only(send(rival, blend(2, "b", 80, `"acidity":{"max":0.8}`)))
    expect draws(field(second, "params.recipe")) == "sharp 80"

    lines = answer("sales", first, yes) + send(rival, "")
    [response, withdrawn, again] = lines else panic("the rival wasn't called back")
    expect field(response, "result.order") == `"a"`
    expect field(withdrawn, "method") == `"withdrawn"`
    expect field(withdrawn, "params.callback") == field(second, "id")
    expect draws(field(again, "params.recipe")) == "mild 60, sharp 20"

    // A late yes to the old recipe isn't a yes to the new one.
    expect answer(rival, second, yes) == []
    expect tanks() == [mild, sharp.reserving(80)]
    expect field(only(answer(rival, again, yes)), "id") == "2"
    expect tanks() == [mild.reserving(60), sharp.reserving(100)]
  })
}

test "an offer that still fits stands, and offers can be answered in any order" {
  with_tanks([mild, sharp], () => {
    callbacks = send(
      "sales",
      blend(1, "a", 50, `"acidity":{"max":0.8}`) + blend(2, "b", 50, `"acidity":{"max":0.8}`),
    )
    expect callbacks.size == 2
    for callback in callbacks.reversed() {
      expect field(only(answer("sales", callback, yes)), "id") == field(callback, "params.call")
    }

    expect tanks() == [mild, sharp.reserving(100)]
  })
}

test "an agreement that loses a race doesn't carry over to the next offer" {
  with_tanks([mild, sharp], () => {
    small = only(send("sales", blend(1, "a", 10, `"acidity":{"max":0.2}`)))
    large = only(send("sales", blend(2, "b", 150, `"acidity":{"max":0.3}`)))
    lines = send("sales", answer_line(small, yes) + answer_line(large, choice(1)))
    expect lines.map(line => field(line, "method")) == ["", `"withdrawn"`, `"relax"`]
    expect field(lines[2], "params.alternatives.0.target.acidity.max") == "0.30"
    expect tanks() == [mild.reserving(10), sharp]
  })
}

test "a change to a tank withdraws the offers that drew on it" {
  with_tanks([mild, sharp], () => {
    _ = send("sales", blend(1, "a", 100, `"acidity":{"max":0.5}`))
    expect set_tank(Tank { ..sharp, acidity: "0.95" }) == "true"
    [_, again] = send("sales", "") else panic("there was no new offer")
    expect draws(field(again, "params.recipe")) == "mild 60, sharp 40"
  })
}

test "cheaper oil leaves an offer standing, and goes to the next order" {
  with_tanks([mild, sharp], () => {
    callback = only(send("sales", blend(1, "a", 80)))
    expect terms(callback) == [`{liters:80} sharp 80 at 400.00`]
    cheaper = Tank { name: "new", acidity: "0.5", fruitiness: "4", harvest: "2026", cost: "1" }
    expect set_tank(cheaper) == "true"
    expect send("sales", "") == []

    response = only(answer("sales", callback, yes))
    expect brief(field(response, "result.recipe")) == `{liters:80} sharp 80 at 400.00`
    expect quote(blend(2, "b", 80)) == [`{liters:80} new 80 at 80.00`]
  })
}

test "one alternative that no longer fits withdraws the whole offer" {
  with_tanks([mild, sharp], () => {
    callback = only(send("sales", blend(1, "a", 150, `"acidity":{"max":0.3}`)))
    smaller = `{liters:120,acidity:{max:0.30}} mild 100, sharp 20 at 900.00`
    looser = `{liters:150,acidity:{max:0.40}} mild 100, sharp 50 at 1050.00`
    expect terms(callback) == ["impossible", smaller, looser]

    expect draw_off("sharp", 60) == "true"
    [withdrawn, again] = send("sales", "") else panic("there was no new offer")
    expect field(withdrawn, "method") == `"withdrawn"`
    expect field(withdrawn, "params.callback") == field(callback, "id")
    expect terms(again)
      == ["impossible", smaller, `{liters:140,acidity:{max:0.38}} mild 100, sharp 40 at 1000.00`]

    expect answer("sales", callback, choice(0)) == []
    expect tanks() == [mild, sharp.holding(40)]
  })
}

test "a recipe whose oil is taken while it's being planned is never offered" {
  with_tanks([mild, sharp], () => {
    first = only(send("sales", blend(1, "a", 80, `"acidity":{"max":0.8}`)))
    set_disk_fault(:slow(500ms))  // The second order is planned while the first is being saved.
    lines = send("sales", blend(2, "b", 80, `"acidity":{"max":0.8}`) + answer_line(first, yes))
    expect lines.map(line => field(line, "method")) == ["", `"confirm"`]
    expect draws(field(lines[1], "params.recipe")) == "mild 60, sharp 20"
  })
}

test "an order that's open twice is reserved once, and both calls return it" {
  with_tanks([mild, sharp], () => {
    order = blend(1, "a", 10, `"acidity":{"max":0.5}`)
    _ = send("export", order)
    response = only(answer("sales", only(send("sales", order)), yes))
    expect send("export", "").last() == response
    expect tanks() == [mild.reserving(5), sharp.reserving(5)]
  })
}

test "two acceptances of one order that wait for the same slow disk reserve it once" {
  with_tanks([mild, sharp], () => {
    sellers = ["sales", "export"]
    callbacks =
      sellers.map(seller => only(send(seller, blend(1, "a", 10, `"acidity":{"max":0.5}`))))
    set_disk_fault(:slow(500ms))
    replies =
      simulate(only: [], () => tasks.map_index(2, i => answer(sellers[i], callbacks[i], yes)))
    expect replies.map(lines => lines.size).sorted() == [1, 2]  // The loser's offer is withdrawn.
    expect replies[0].last() == replies[1].last()
    expect tanks() == [mild.reserving(5), sharp.reserving(5)]
  })
}

test "a connection can have only so many open orders" {
  with_tanks([mild, sharp], () => {
    orders = List.filled_by(257, i => blend(i, "order{i}", 1, `"acidity":{"max":0.8}`))
    errors = send("sales", orders.join("")).filter(line => line.contains(`"error"`))
    expect errors.map(line => (field(line, "id"), field(line, "error.code"))) == [("256", "8")]
  })
}

test "when three clients race for two orders' oil, two get it" {
  with_tanks([mild, sharp], () => {
    responses = simulate(only: [], () => {
      tasks.map_index(3, i => buy("client{i}", blend(1, "order{i}", 80, `"acidity":{"max":0.8}`)))
    })

    expect responses.map(line => field(line, "result.recipe.total_cost")).sorted()
      == ["", "400.00", "580.00"]
    expect responses.count(line => field(line, "error.code") == "10") == 1
    expect tanks() == [mild.reserving(60), sharp.reserving(100)]
  })
}
