// One order at a time: its offer, the answer to that, and its reservation.
import server/scenarios { close }
import ../cellar { mild, sharp, tanks, with_tanks }
import ../client {
  answer, blend, call, call_for, choice, field, no, only, quote, reserve, send, yes,
}
import ../main { with_server }

with scenarios

test "a recipe is offered by callback, and accepting it reserves its oil" {
  with_tanks([mild, sharp], () => {
    callback = only(send("sales", blend(7, "a", 100, `"acidity":{"max":0.5}`)))
    expect field(callback, "method") == `"confirm"`
    expect field(callback, "params.call") == "7"
    expect field(callback, "params.recipe.draws")
      == `[{"tank":"mild","liters":50},{"tank":"sharp","liters":50}]`
    expect tanks() == [mild, sharp]

    response = only(answer("sales", callback, yes))
    expect field(response, "id") == "7"
    expect field(response, "result.is_relaxed") == "false"
    expect field(response, "result.recipe") == field(callback, "params.recipe")
    expect call_for("audit", "reservation", "a") == field(response, "result")
    expect call("audit", "reservations") == `["a"]`

    expect answer("sales", callback, yes) == []
    expect tanks() == [mild.reserving(50), sharp.reserving(50)]
  })
}

test "a reservation ends by being released or poured" {
  (method, liters_left) = each(("release", 100), ("pour", 50))
  with_tanks([mild, sharp], () => {
    reserve(blend(1, "a", 100, `"acidity":{"max":0.5}`))
    expect call("cellar", "remove_tank", `{"tank":"mild"}`) == "error 4"
    expect call_for("cellar", method, "a") == "true"
    expect tanks() == [mild.holding(liters_left), sharp.holding(liters_left)]
  })
}

test "an order that can't be met gets the alternative that the caller chooses" {
  (index, liters, acidity, from_sharp) = each((0, "120", "0.30", 20), (1, "150", "0.40", 50))
  with_tanks([mild, sharp], () => {
    callback = only(send("sales", blend(1, "a", 150, `"acidity":{"max":0.3}`)))
    expect field(callback, "method") == `"relax"`
    expect field(callback, "params.reason") == `"impossible"`

    response = only(answer("sales", callback, choice(index)))
    expect field(response, "result.is_relaxed") == "true"
    expect field(response, "result.recipe") == field(callback, "params.alternatives.{index}")
    expect field(response, "result.recipe.target.liters") == liters
    expect field(response, "result.recipe.target.acidity.max") == acidity
    expect tanks() == [mild.reserving(100), sharp.reserving(from_sharp)]
  })
}

test "cost is a range like the others" {
  with_tanks([mild, sharp], () => {
    expect quote(blend(1, "a", 100, `"cost":{"min":6.5}`))
      == [`{liters:100,cost:{min:6.50}} mild 50, sharp 50 at 650.00`]
    expect quote(blend(2, "a", 150, `"cost":{"max":5.5}`)) == [
      "impossible",
      `{liters:120,cost:{max:5.50}} mild 20, sharp 100 at 660.00`,
      `{liters:150,cost:{max:6.00}} mild 50, sharp 100 at 900.00`,
    ]
  })
}

test "nothing but a choice agrees to a relaxed target" {
  (result, code) = each(
    (no, "10"),
    (yes, "11"),
    (`{"choice":2}`, "11"),
    (`{"choice":-1}`, "11"),
    (`{"accept":false,"choice":0}`, "11"),
    (`{}`, "11"),
    ("0", "11"),
    ("null", "11"),
  )
  with_tanks([mild, sharp], () => {
    callback = only(send("sales", blend(1, "a", 150, `"acidity":{"max":0.3}`)))
    expect field(only(answer("sales", callback, result)), "error.code") == code
    expect tanks() == [mild, sharp]
  })
}

test "an error declines an offer, and so does leaving, and nobody else can answer it" {
  with_tanks([mild, sharp], () => {
    first = only(send("sales", blend(1, "a", 100, `"acidity":{"max":0.5}`)))
    expect answer("stranger", first, yes) == []
    error = `{"jsonrpc":"2.0","id":` + field(first, "id") + `,"error":{"code":-32601}}` + "\n"
    expect field(only(send("sales", error)), "error.code") == "10"

    second = only(send("sales", blend(2, "a", 100, `"acidity":{"max":0.5}`)))
    close("sales")
    expect answer("sales", second, yes) == []
    expect tanks() == [mild, sharp]
  })
}

test "an answer with any other id is ignored, and leaves the offer open" {
  with_tanks([mild, sharp], () => {
    callback = only(send("sales", blend(7, "a", 100, `"acidity":{"max":0.5}`)))
    expect field(callback, "id") == "1"
    for id in ["0", "2", "7", "-1", "1.5", `"1"`, "[1]", "18446744073709551617"] {
      expect answer("sales", `{"id":` + id + "}", yes) == []
    }

    expect tanks() == [mild, sharp]
    expect field(only(answer("sales", callback, yes)), "result.order") == `"a"`
  })
}

test "a misspelled or senseless limit is refused" {
  target = each(
    `{"liters":0}`,
    `{"liters":1.5}`,
    `{"liters":10,"acidty":{"max":0.3}}`,
    `{"liters":10,"acidity":{"maximum":0.3}}`,
    `{"liters":10,"acidity":{"max":0.305}}`,
    `{"liters":10,"acidity":{"min":0.4,"max":0.3}}`,
  )
  with_server(() => {
    expect call("sales", "blend", `{"order":"a","target":` + target + "}") == "error -32602"
  })
}

test "an empty cellar ends the call" {
  with_server(() => {
    expect field(only(send("sales", blend(1, "a", 1, `"acidity":{"max":0.5}`))), "error.code")
      == "9"
  })
}

test "repeating an order returns its reservation, and can't change it" {
  with_tanks([mild, sharp], () => {
    order = blend(1, "a", 150, `"acidity":{"max":0.3}`)
    response = answer("sales", only(send("sales", order)), choice(0))
    expect send("again", order) == response
    expect field(only(send("again", blend(2, "a", 10, `"acidity":{"max":0.3}`))), "error.code")
      == "6"
    expect tanks() == [mild.reserving(100), sharp.reserving(20)]
  })
}
