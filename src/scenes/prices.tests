// Changing a tank's price with `set_price`.
import tasks
import server/scenarios { close, power_loss, set_disk_fault, start }
import ../cellar { mild, tanks, with_tanks }
import ../client { blend, call, call_for, field, only, price_params, reserve, send, set_price }

with scenarios

test "a price can be changed after a pour without bringing its oil back" {
  with_tanks([mild.holding(1000)], () => {
    reserve(blend(1, "A-17", 400))
    expect call_for("cellar", "pour", "A-17") == "true"
    expect set_price("mild", "9") == "true"
    expect tanks() == [mild.holding(600).costing("9.00")]
    power_loss()
    close("audit")
    start([])
    expect tanks() == [mild.holding(600).costing("9.00")]

    callback = only(send("export", blend(1, "B-1", 1000)))
    expect field(callback, "method") == `"relax"`
    expect field(callback, "params.alternatives.0.target.liters") == "600"
    expect field(callback, "params.alternatives.0.total_cost") == "5400.00"
    expect field(callback, "params.alternatives.1") == ""
  })
}

test "only a new price withdraws an offer, and a reservation keeps its own" {
  with_tanks([mild.holding(1000)], () => {
    reserve(blend(1, "A-17", 400))
    callback = only(send("export", blend(1, "B-1", 100)))
    expect field(callback, "params.recipe.total_cost") == "800.00"
    expect set_price("mild", "8") == "true"
    expect send("export", "") == []

    expect set_price("mild", "9.25") == "true"
    [withdrawn, again] = send("export", "") else panic("there was no new offer")
    expect field(withdrawn, "params.callback") == field(callback, "id")
    expect field(again, "params.recipe.total_cost") == "925.00"
    expect field(call_for("audit", "reservation", "A-17"), "recipe.total_cost") == "3200.00"
    expect tanks() == [mild.holding(1000).reserving(400).costing("9.25")]
  })
}

test "a price has to be within its limits, for a known tank, and come with nothing else" {
  with_tanks([mild.holding(1000)], () => {
    expect set_price("sharp", "9") == "error 3"
    for params in [
      price_params("mild", "-1"),
      price_params("mild", "8.005"),
      price_params("mild", "10000.01"),
      price_params("mild", "null"),
      price_params("a b", "9"),
      `{"tank":"mild"}`,
      `{"cost":9}`,
      `{"tank":"mild","cost":9,"liters":500}`,
    ] {
      expect call("cellar", "set_price", params) == "error -32602"
    }

    expect tanks() == [mild.holding(1000)]
    for cost in ["0", "10000"] {
      expect set_price("mild", cost) == "true"
      expect tanks() == [mild.holding(1000).costing("{cost}.00")]
    }
  })
}

test "a price change that races a pour or a release leaves the liters as that does" {
  (method, liters_left) = each(("pour", 600), ("release", 1000))
  with_tanks([mild.holding(1000)], () => {
    reserve(blend(1, "A-17", 400))
    set_disk_fault(:slow(500ms))
    replies = simulate(only: [], () => {
      tasks.all(() => call_for("cellar", method, "A-17"), () => set_price("mild", "9", "office"))
    })

    expect replies == ("true", "true")
    expect tanks() == [mild.holding(liters_left).costing("9.00")]
  })
}
