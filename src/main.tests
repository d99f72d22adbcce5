// These tests run the real main on a simulated network, disk and clock.
import tasks
import server/scenarios {
  checkpoint, close, kill, power_loss, send_sigterm, set_disk_fault, start, wait, write_bytes,
}
import ./cellar { aged, mild, set_tank, sharp, Tank, tanks, with_tanks }
import ./client {
  answer, answer_line, ask, blend, brief, buy, call, call_for, choice, draw_off, draw_off_params,
  draws, field, no, only, price_params, quote, request, reserve, send, set_price, terms, yes,
}

with scenarios

pub fn with_server(scene: fn()) {
  scenarios.run(main, settings: ["--listen", "127.0.0.1:8090"], scene)
}

// ## Tanks

test "clients share the tanks, which survive a power failure" {
  with_server(() => {
    expect set_tank(mild.holding(500)) == "true"
    expect set_tank(Tank { ..mild, liters: 400, acidity: "0.2", harvest: "2026", cost: "6.5" })
      == "true"
    power_loss()
    start([])
    expect tanks() == [mild.holding(400).costing("6.50")]
  })
}

test "a tank with a bad name or number is refused, and nothing is rounded" {
  with_server(() => {
    for tank in [
      Tank { ..mild, name: "" },
      Tank { ..mild, name: "a b" },
      mild.holding(-1),
      mild.holding(10_000_001),
      Tank { ..mild, acidity: "0.205" },
      Tank { ..mild, acidity: "100.01" },
      mild.costing("-6"),
    ] {
      expect set_tank(tank) == "error -32602"
    }

    expect tanks() == []
  })
}

test "a tank that can't be saved isn't listed" {
  with_server(() => {
    set_disk_fault(:full)
    expect set_tank(mild) == "error 1"
    expect tanks() == []
  })
}

test "a tank can be removed, and what isn't there is reported" {
  with_server(() => {
    expect set_tank(mild) == "true"
    expect call("cellar", "remove_tank", `{"tank":"mild"}`) == "true"
    expect call("cellar", "remove_tank", `{"tank":"mild"}`) == "error 3"
    expect call("sales", "reservations") == "[]"
    for method in ["reservation", "release", "pour"] {
      expect call_for("sales", method, "a") == "error 5"
    }
  })
}

// ## One order

test "a recipe is offered by callback, and accepting it reserves its oil" {
  with_tanks([mild, sharp], () => {
    callback = only(send("sales", blend(7, "a", 100, `"acidity":{"max":0.5}`)))
    expect field(callback, "method") == `"confirm"`
    expect field(callback, "params.call") == "7"
    expect field(callback, "params.recipe.draws")
      == `[{"tank":"mild","liters":50},{"tank":"sharp","liters":50}]`
    expect tanks() == [mild, sharp]

    response = only(answer("sales", callback, yes))
    expect field(response, "id") == "7"
    expect field(response, "result.is_relaxed") == "false"
    expect field(response, "result.recipe") == field(callback, "params.recipe")
    expect call_for("audit", "reservation", "a") == field(response, "result")
    expect call("audit", "reservations") == `["a"]`

    expect answer("sales", callback, yes) == []
    expect tanks() == [mild.reserving(50), sharp.reserving(50)]
  })
}

test "a reservation ends by being released or poured" {
  (method, liters_left) = each(("release", 100), ("pour", 50))
  with_tanks([mild, sharp], () => {
    reserve(blend(1, "a", 100, `"acidity":{"max":0.5}`))
    expect call("cellar", "remove_tank", `{"tank":"mild"}`) == "error 4"
    expect call_for("cellar", method, "a") == "true"
    expect tanks() == [mild.holding(liters_left), sharp.holding(liters_left)]
  })
}

test "an order that can't be met gets the alternative that the caller chooses" {
  (index, liters, acidity, from_sharp) = each((0, "120", "0.30", 20), (1, "150", "0.40", 50))
  with_tanks([mild, sharp], () => {
    callback = only(send("sales", blend(1, "a", 150, `"acidity":{"max":0.3}`)))
    expect field(callback, "method") == `"relax"`
    expect field(callback, "params.reason") == `"impossible"`

    response = only(answer("sales", callback, choice(index)))
    expect field(response, "result.is_relaxed") == "true"
    expect field(response, "result.recipe") == field(callback, "params.alternatives.{index}")
    expect field(response, "result.recipe.target.liters") == liters
    expect field(response, "result.recipe.target.acidity.max") == acidity
    expect tanks() == [mild.reserving(100), sharp.reserving(from_sharp)]
  })
}

test "nothing but a choice agrees to a relaxed target" {
  (result, code) = each(
    (no, "10"),
    (yes, "11"),
    (`{"choice":2}`, "11"),
    (`{"choice":-1}`, "11"),
    (`{"accept":false,"choice":0}`, "11"),
    (`{}`, "11"),
    ("0", "11"),
    ("null", "11"),
  )
  with_tanks([mild, sharp], () => {
    callback = only(send("sales", blend(1, "a", 150, `"acidity":{"max":0.3}`)))
    expect field(only(answer("sales", callback, result)), "error.code") == code
    expect tanks() == [mild, sharp]
  })
}

test "an error declines an offer, and so does leaving, and nobody else can answer it" {
  with_tanks([mild, sharp], () => {
    first = only(send("sales", blend(1, "a", 100, `"acidity":{"max":0.5}`)))
    expect answer("stranger", first, yes) == []
    error = `{"jsonrpc":"2.0","id":` + field(first, "id") + `,"error":{"code":-32601}}` + "\n"
    expect field(only(send("sales", error)), "error.code") == "10"

    second = only(send("sales", blend(2, "a", 100, `"acidity":{"max":0.5}`)))
    close("sales")
    expect answer("sales", second, yes) == []
    expect tanks() == [mild, sharp]
  })
}

test "an answer with any other id is ignored, and leaves the offer open" {
  with_tanks([mild, sharp], () => {
    callback = only(send("sales", blend(7, "a", 100, `"acidity":{"max":0.5}`)))
    expect field(callback, "id") == "1"
    for id in ["0", "2", "7", "-1", "1.5", `"1"`, "[1]", "18446744073709551617"] {
      expect answer("sales", `{"id":` + id + "}", yes) == []
    }

    expect tanks() == [mild, sharp]
    expect field(only(answer("sales", callback, yes)), "result.order") == `"a"`
  })
}

test "a misspelled or senseless limit is refused" {
  target = each(
    `{"liters":0}`,
    `{"liters":1.5}`,
    `{"liters":10,"acidty":{"max":0.3}}`,
    `{"liters":10,"acidity":{"maximum":0.3}}`,
    `{"liters":10,"acidity":{"max":0.305}}`,
    `{"liters":10,"acidity":{"min":0.4,"max":0.3}}`,
  )
  with_server(() => {
    expect call("sales", "blend", `{"order":"a","target":` + target + "}") == "error -32602"
  })
}

test "an empty cellar ends the call" {
  with_server(() => {
    expect field(only(send("sales", blend(1, "a", 1, `"acidity":{"max":0.5}`))), "error.code")
      == "9"
  })
}

test "repeating an order returns its reservation, and can't change it" {
  with_tanks([mild, sharp], () => {
    order = blend(1, "a", 150, `"acidity":{"max":0.3}`)
    response = answer("sales", only(send("sales", order)), choice(0))
    expect send("again", order) == response
    expect field(only(send("again", blend(2, "a", 10, `"acidity":{"max":0.3}`))), "error.code")
      == "6"
    expect tanks() == [mild.reserving(100), sharp.reserving(20)]
  })
}

// ## Competing orders

test "accepting a recipe makes a call that needed its oil recalculate, on any connection" {
  rival = each("sales", "export")
  with_tanks([mild, sharp], () => {
    first = only(send("sales", blend(1, "a", 80, `"acidity":{"max":0.8}`)))
    second = only(send(rival, blend(2, "b", 80, `"acidity":{"max":0.8}`)))
    expect draws(field(second, "params.recipe")) == "sharp 80"

    lines = answer("sales", first, yes) + send(rival, "")
    [response, withdrawn, again] = lines else panic("the rival wasn't called back")
    expect field(response, "result.order") == `"a"`
    expect field(withdrawn, "method") == `"withdrawn"`
    expect field(withdrawn, "params.callback") == field(second, "id")
    expect draws(field(again, "params.recipe")) == "mild 60, sharp 20"

    // A late yes to the old recipe isn't a yes to the new one.
    expect answer(rival, second, yes) == []
    expect tanks() == [mild, sharp.reserving(80)]
    expect field(only(answer(rival, again, yes)), "id") == "2"
    expect tanks() == [mild.reserving(60), sharp.reserving(100)]
  })
}

test "an offer that still fits stands, and offers can be answered in any order" {
  with_tanks([mild, sharp], () => {
    callbacks = send(
      "sales",
      blend(1, "a", 50, `"acidity":{"max":0.8}`) + blend(2, "b", 50, `"acidity":{"max":0.8}`),
    )
    expect callbacks.size == 2
    for callback in callbacks.reversed() {
      expect field(only(answer("sales", callback, yes)), "id") == field(callback, "params.call")
    }

    expect tanks() == [mild, sharp.reserving(100)]
  })
}

test "an agreement that loses a race doesn't carry over to the next offer" {
  with_tanks([mild, sharp], () => {
    small = only(send("sales", blend(1, "a", 10, `"acidity":{"max":0.2}`)))
    large = only(send("sales", blend(2, "b", 150, `"acidity":{"max":0.3}`)))
    lines = send("sales", answer_line(small, yes) + answer_line(large, choice(1)))
    expect lines.map(line => field(line, "method")) == ["", `"withdrawn"`, `"relax"`]
    expect field(lines[2], "params.alternatives.0.target.acidity.max") == "0.30"
    expect tanks() == [mild.reserving(10), sharp]
  })
}

test "a change to a tank withdraws the offers that drew on it" {
  with_tanks([mild, sharp], () => {
    _ = send("sales", blend(1, "a", 100, `"acidity":{"max":0.5}`))
    expect set_tank(Tank { ..sharp, acidity: "0.95" }) == "true"
    [_, again] = send("sales", "") else panic("there was no new offer")
    expect draws(field(again, "params.recipe")) == "mild 60, sharp 40"
  })
}

test "a recipe whose oil is taken while it's being planned is never offered" {
  with_tanks([mild, sharp], () => {
    first = only(send("sales", blend(1, "a", 80, `"acidity":{"max":0.8}`)))
    set_disk_fault(:slow(500ms))  // The second order is planned while the first is being saved.
    lines = send("sales", blend(2, "b", 80, `"acidity":{"max":0.8}`) + answer_line(first, yes))
    expect lines.map(line => field(line, "method")) == ["", `"confirm"`]
    expect draws(field(lines[1], "params.recipe")) == "mild 60, sharp 20"
  })
}

test "an order that's open twice is reserved once, and both calls return it" {
  with_tanks([mild, sharp], () => {
    order = blend(1, "a", 10, `"acidity":{"max":0.5}`)
    _ = send("export", order)
    response = only(answer("sales", only(send("sales", order)), yes))
    expect send("export", "").last() == response
    expect tanks() == [mild.reserving(5), sharp.reserving(5)]
  })
}

test "two acceptances of one order that wait for the same slow disk reserve it once" {
  with_tanks([mild, sharp], () => {
    sellers = ["sales", "export"]
    callbacks =
      sellers.map(seller => only(send(seller, blend(1, "a", 10, `"acidity":{"max":0.5}`))))
    set_disk_fault(:slow(500ms))
    replies =
      simulate(only: [], () => tasks.map_index(2, i => answer(sellers[i], callbacks[i], yes)))
    expect replies.map(lines => lines.size).sorted() == [1, 2]  // The loser's offer is withdrawn.
    expect replies[0].last() == replies[1].last()
    expect tanks() == [mild.reserving(5), sharp.reserving(5)]
  })
}

test "a connection can have only so many open orders" {
  with_tanks([mild, sharp], () => {
    orders = List.filled_by(257, i => blend(i, "order{i}", 1, `"acidity":{"max":0.8}`))
    errors = send("sales", orders.join("")).filter(line => line.contains(`"error"`))
    expect errors.map(line => (field(line, "id"), field(line, "error.code"))) == [("256", "8")]
  })
}

test "when three clients race for two orders' oil, two get it" {
  with_tanks([mild, sharp], () => {
    responses = simulate(only: [], () => {
      tasks.map_index(3, i => buy("client{i}", blend(1, "order{i}", 80, `"acidity":{"max":0.8}`)))
    })

    expect responses.map(line => field(line, "result.recipe.total_cost")).sorted()
      == ["", "400.00", "580.00"]
    expect responses.count(line => field(line, "error.code") == "10") == 1
    expect tanks() == [mild.reserving(60), sharp.reserving(100)]
  })
}

// ## Poured orders

test "a poured order can't be ordered again, and every method says that it was poured" {
  with_tanks([mild.holding(1000)], () => {
    reserve(blend(1, "A-17", 400))
    expect call_for("cellar", "pour", "A-17") == "true"
    for liters in [400, 50] { expect ask("sales", blend(1, "A-17", liters)) == "error 12" }

    for method in ["pour", "release", "reservation"] {
      expect call_for("sales", method, "A-17") == "error 12"
    }

    expect call("audit", "reservations") == "[]"
    expect tanks() == [mild.holding(600)]
    expect call_for("cellar", "pour", "A-18") == "error 5"
  })
}

test "a pour is remembered after a crash, and reported even if there's no free oil" {
  is_power_cut = each(false, true)
  with_tanks([mild.holding(1000)], () => {
    reserve(blend(1, "A-17", 1000))
    expect call_for("cellar", "pour", "A-17") == "true"
    if is_power_cut { power_loss() } else { kill() }
    start([])
    expect ask("after", blend(1, "A-17", 1000)) == "error 12"
    expect ask("after", blend(1, "A-18", 1000)) == "error 9"
  })
}

test "a pour is reported even on a connection that has no room for another call" {
  with_tanks([mild.holding(1000)], () => {
    reserve(blend(1, "A-17", 400))
    expect call_for("cellar", "pour", "A-17") == "true"
    _ = send("sales", List.filled_by(256, i => blend(i, "B-{i}", 1)).join(""))
    expect ask("sales", blend(1, "A-18", 1)) == "error 8"
    expect ask("sales", blend(1, "A-17", 1)) == "error 12"
  })
}

test "two pours of one order that wait for the same slow disk pour it once" {
  with_tanks([mild.holding(1000)], () => {
    reserve(blend(1, "A-17", 400))
    set_disk_fault(:slow(500ms))
    replies =
      simulate(only: [], () => tasks.map_index(2, i => call_for("cellar{i}", "pour", "A-17")))
    expect replies.sorted() == ["error 12", "true"]
    expect tanks() == [mild.holding(600)]
  })
}

test "a released or declined order's name is free at once" {
  with_tanks([mild.holding(1000)], () => {
    reserve(blend(1, "A-17", 400))
    expect call_for("cellar", "release", "A-17") == "true"
    expect call_for("sales", "reservation", "A-17") == "error 5"
    declined = only(answer("sales", only(send("sales", blend(1, "A-17", 200))), no))
    expect field(declined, "error.code") == "10"

    callback = only(send("sales", blend(1, "A-17", 300)))
    expect field(callback, "params.recipe.total_cost") == "2400.00"
    _ = answer("sales", callback, yes)
    expect tanks() == [mild.holding(1000).reserving(300)]
  })
}

test "a repeat that's sent in one write with the acceptance and the pour isn't offered" {
  liters = each(400, 1000)
  with_tanks([mild.holding(1000)], () => {
    first = only(send("sales", blend(1, "A-17", liters)))
    repeat = blend(2, "A-17", liters)
    pour = request(3, "pour", `{"order":"A-17"}`)
    lines = simulate(only: [], () => send("sales", repeat + answer_line(first, yes) + pour))
    expect lines.map(line => field(line, "method")) == ["", "", ""]

    [accepted, repeated, poured] = lines.sorted() else panic("each call gets one response")
    expect field(accepted, "result.order") == `"A-17"` and field(poured, "result") == "true"
    expect field(repeated, "result") == field(accepted, "result")
      or field(repeated, "error.code") == "12"
    expect tanks() == [mild.holding(1000 - liters)]
  })
}

// ## Prices

test "a price can be changed after a pour without bringing its oil back" {
  with_tanks([mild.holding(1000)], () => {
    reserve(blend(1, "A-17", 400))
    expect call_for("cellar", "pour", "A-17") == "true"
    expect set_price("mild", "9") == "true"
    expect tanks() == [mild.holding(600).costing("9.00")]
    power_loss()
    close("audit")
    start([])
    expect tanks() == [mild.holding(600).costing("9.00")]

    callback = only(send("export", blend(1, "B-1", 1000)))
    expect field(callback, "method") == `"relax"`
    expect field(callback, "params.alternatives.0.target.liters") == "600"
    expect field(callback, "params.alternatives.0.total_cost") == "5400.00"
    expect field(callback, "params.alternatives.1") == ""
  })
}

test "only a new price withdraws an offer, and a reservation keeps its own" {
  with_tanks([mild.holding(1000)], () => {
    reserve(blend(1, "A-17", 400))
    callback = only(send("export", blend(1, "B-1", 100)))
    expect field(callback, "params.recipe.total_cost") == "800.00"
    expect set_price("mild", "8") == "true"
    expect send("export", "") == []

    expect set_price("mild", "9.25") == "true"
    [withdrawn, again] = send("export", "") else panic("there was no new offer")
    expect field(withdrawn, "params.callback") == field(callback, "id")
    expect field(again, "params.recipe.total_cost") == "925.00"
    expect field(call_for("audit", "reservation", "A-17"), "recipe.total_cost") == "3200.00"
    expect tanks() == [mild.holding(1000).reserving(400).costing("9.25")]
  })
}

test "a price has to be within its limits, for a known tank, and come with nothing else" {
  with_tanks([mild.holding(1000)], () => {
    expect set_price("sharp", "9") == "error 3"
    for params in [
      price_params("mild", "-1"),
      price_params("mild", "8.005"),
      price_params("mild", "10000.01"),
      price_params("mild", "null"),
      price_params("a b", "9"),
      `{"tank":"mild"}`,
      `{"cost":9}`,
      `{"tank":"mild","cost":9,"liters":500}`,
    ] {
      expect call("cellar", "set_price", params) == "error -32602"
    }

    expect tanks() == [mild.holding(1000)]
    for cost in ["0", "10000"] {
      expect set_price("mild", cost) == "true"
      expect tanks() == [mild.holding(1000).costing("{cost}.00")]
    }
  })
}

test "a price change that races a pour or a release leaves the liters as that does" {
  (method, liters_left) = each(("pour", 600), ("release", 1000))
  with_tanks([mild.holding(1000)], () => {
    reserve(blend(1, "A-17", 400))
    set_disk_fault(:slow(500ms))
    replies = simulate(only: [], () => {
      tasks.all(() => call_for("cellar", method, "A-17"), () => set_price("mild", "9", "office"))
    })

    expect replies == ("true", "true")
    expect tanks() == [mild.holding(liters_left).costing("9.00")]
  })
}

// ## Limits on the draws

test "min_draw makes a draw larger, or leaves its tank out" {
  with_tanks([mild, sharp, aged], () => {
    limits = `"acidity":{"max":0.49}`
    expect quote(blend(1, "A-17", 100, limits))
      == [`{liters:100,acidity:{max:0.49}} mild 4, old 96 at 416.00`]
    for (least, recipe) in [
      (20, "mild 20, old 80 at 480.00"),
      (50, "mild 50, old 50 at 600.00"),
      (51, "mild 100 at 800.00"),
    ] {
      expect quote(blend(1, "A-17", 100, "{limits},\"min_draw\":{least}"))
        == [`{liters:100,acidity:{max:0.49},min_draw:` + "{least}} {recipe}"]
    }
  })
}

test "a volume that min_draw rules out gets the largest below it" {
  with_tanks([mild, sharp, aged], () => {
    expect quote(blend(1, "A-17", 110, `"min_draw":60`))
      == ["impossible", `{liters:100,min_draw:60} old 100 at 400.00`]
  })
}

test "a recalculation keeps min_draw, and leaves a tank that has less than that" {
  with_tanks([mild, sharp, aged], () => {
    order = blend(1, "A-17", 100, `"acidity":{"max":0.49},"min_draw":20`)
    first = only(send("sales", order))

    rival = blend(1, "B-1", 85, `"each_tank":{"harvest":{"min":2026}}`)
    response = only(answer("export", only(send("export", rival)), yes))
    expect brief(field(response, "result.recipe"))
      == `{liters:85,each_tank:{harvest:{min:2026.00}}} mild 85 at 680.00`

    [withdrawn, again] = send("sales", "") else panic("there was no new offer")
    expect field(withdrawn, "params.callback") == field(first, "id")
    expect terms(again)
      == ["impossible", `{liters:100,acidity:{max:0.50},min_draw:20} old 100 at 400.00`]
  })
}

test "max_tanks gets the cheapest recipe from that many tanks, and is the last to give way" {
  with_tanks([mild, sharp, aged], () => {
    limits = `"acidity":{"max":0.5},"fruitiness":{"min":3.5}`
    ranges = `liters:100,acidity:{max:0.50},fruitiness:{min:3.50}`
    expect quote(blend(1, "A-17", 100, limits))
      == ["\{{ranges}} mild 30, old 40, sharp 30 at 550.00"]
    expect quote(blend(1, "A-17", 100, limits + `,"max_tanks":2`))
      == ["\{{ranges},max_tanks:2} mild 50, sharp 50 at 650.00"]
    expect quote(blend(1, "A-17", 100, limits + `,"max_tanks":1`)) == [
      "impossible",
      `{liters:100,acidity:{max:0.80},fruitiness:{min:3.50},max_tanks:1} sharp 100 at 500.00`,
      `{liters:100,acidity:{max:0.50},fruitiness:{min:3.00},max_tanks:1} mild 100 at 800.00`,
      "\{{ranges},max_tanks:2} mild 50, sharp 50 at 650.00",
    ]
  })
}

test "choosing more tanks is a relaxation, and an order's limits are saved with it" {
  with_tanks([mild, sharp, aged], () => {
    order = blend(1, "A-17", 250, `"max_tanks":2`)
    callback = only(send("sales", order))
    raised = `{liters:250,max_tanks:3} mild 50, old 100, sharp 100 at 1300.00`
    expect terms(callback)
      == ["impossible", `{liters:200,max_tanks:2} old 100, sharp 100 at 900.00`, raised]

    reservation = field(only(answer("sales", callback, choice(1))), "result")
    expect field(reservation, "is_relaxed") == "true"
    expect brief(field(reservation, "recipe")) == raised

    kill()
    start([])
    expect ask("after", order) == reservation
    for limits in [
      `"max_tanks":3`,
      "",
      `"max_tanks":2,"min_draw":1`,
      `"max_tanks":2,"each_tank":{}`,
    ] {
      expect ask("after", blend(1, "A-17", 250, limits)) == "error 6"
    }
  })
}

test "min_draw and each_tank are saved too" {
  with_tanks([mild, sharp, aged], () => {
    order = blend(1, "A-17", 50, `"min_draw":20,"each_tank":{"harvest":{"min":2025}}`)
    reservation = field(buy("sales", order), "result")
    power_loss()
    start([])
    expect ask("after", order) == reservation
    expect brief(field(reservation, "recipe"))
      == `{liters:50,min_draw:20,each_tank:{harvest:{min:2025.00}}} sharp 50 at 250.00`
    for limits in [
      `"min_draw":21,"each_tank":{"harvest":{"min":2025}}`,
      `"min_draw":20,"each_tank":{"harvest":{"min":2024}}`,
    ] {
      expect ask("after", blend(1, "A-17", 50, limits)) == "error 6"
    }
  })
}

test "when three clients race for two tanks, nobody gets a draw from what's left in them" {
  with_tanks([mild, sharp], () => {
    responses = simulate(only: [], () => {
      tasks.map_index(3, i => buy("client{i}", blend(1, "order{i}", 70, `"min_draw":40`)))
    })

    expect responses.map(line => field(line, "result.recipe.total_cost")).sorted()
      == ["", "350.00", "560.00"]
    expect responses.count(line => field(line, "error.code") == "13") == 1
    expect tanks() == [mild.reserving(70), sharp.reserving(70)]
  })
}

test "each_tank keeps out oil that the averages would let in, and never gives way" {
  with_tanks([mild, sharp, aged], () => {
    limits = `"acidity":{"max":0.35},"harvest":{"min":2025}`
    label = `,"each_tank":{"harvest":{"min":2025}}`
    expect quote(blend(1, "A-17", 100, limits))
      == [`{liters:100,acidity:{max:0.35},harvest:{min:2025.00}} mild 50, old 50 at 600.00`]
    expect quote(blend(1, "A-17", 100, limits + label)) == [
      `{liters:100,acidity:{max:0.35},harvest:{min:2025.00},each_tank:{harvest:{min:2025.00}}}`
        + " mild 75, sharp 25 at 725.00",
    ]
    expect quote(blend(1, "A-17", 250, `"acidity":{"max":0.4}` + label)) == [
      "impossible",
      `{liters:150,acidity:{max:0.40},each_tank:{harvest:{min:2025.00}}}`
        + " mild 100, sharp 50 at 1050.00",
      `{liters:200,acidity:{max:0.50},each_tank:{harvest:{min:2025.00}}}`
        + " mild 100, sharp 100 at 1300.00",
    ]
  })
}

test "an order that no tank qualifies for gets error 13, unless another error comes first" {
  (liters, limit) = each((100, `"each_tank":{"harvest":{"min":2027}}`), (200, `"min_draw":101`))
  with_tanks([mild, sharp, aged], () => {
    order = blend(1, "A-17", liters, limit)
    expect field(only(send("sales", order)), "error")
      == `{"code":13,"message":"no free oil fits the order's limits"}`

    _ = send("busy", List.filled_by(256, i => blend(i, "B-{i}", 1)).join(""))
    expect ask("busy", order) == "error 8"
    close("busy")

    reserve(blend(1, "A-18", 300))
    expect ask("sales", order) == "error 9"
    expect call_for("cellar", "release", "A-18") == "true"

    reserve(blend(1, "A-17", 10))
    expect ask("sales", order) == "error 6"
    expect call_for("cellar", "pour", "A-17") == "true"
    expect ask("sales", order) == "error 12"
  })
}

test "a senseless limit on the draws is refused" {
  with_tanks([mild, sharp, aged], () => {
    for limit in [
      `"min_draw":0`,
      `"min_draw":1.5`,
      `"min_draw":101`,
      `"min_draw":"20"`,
      `"min_draw":null`,
      `"max_tanks":0`,
      `"max_tanks":201`,
      `"max_tanks":2.5`,
      `"max_tanks":null`,
      `"each_tank":{"cost":{"max":5}}`,
      `"each_tank":{"acidity":{"min":0.5,"max":0.4}}`,
      `"each_tank":{"acidity":{"max":0.305}}`,
      `"each_tank":{"harvest":{"least":2025}}`,
      `"each_tank":{"harvest":null}`,
      `"each_tank":[]`,
      `"each_tank":null`,
    ] {
      expect ask("sales", blend(1, "A-17", 100, limit)) == "error -32602"
    }

    expect quote(blend(1, "A-17", 100, `"min_draw":100,"max_tanks":200,"each_tank":{}`))
      == [`{liters:100,min_draw:100,max_tanks:200,each_tank:{}} old 100 at 400.00`]
  })
}

test "a range's end may still be null, though a limit on the draws may not" {
  with_tanks([mild, sharp, aged], () => {
    expect quote(blend(1, "A-17", 100, `"acidity":{"max":null}`))
      == [`{liters:100} old 100 at 400.00`]
  })
}

// ## Drawing off

test "each draw_off takes its liters from that tank alone, and survives a crash" {
  is_power_cut = each(false, true)
  with_tanks([mild, sharp], () => {
    for left in [85, 70] {
      expect draw_off("mild", 15) == "true"
      expect tanks() == [mild.holding(left), sharp]
    }

    if is_power_cut { power_loss() } else { kill() }
    close("audit")
    start([])
    expect tanks() == [mild.holding(70), sharp]
  })
}

test "drawing off after a pour doesn't bring its oil back" {
  with_tanks([mild, sharp], () => {
    callback = only(send("sales", blend(1, "A-17", 40)))
    expect terms(callback) == [`{liters:40} sharp 40 at 200.00`]
    _ = answer("sales", callback, yes)
    expect call_for("cellar", "pour", "A-17") == "true"
    expect draw_off("sharp", 10) == "true"
    expect tanks() == [mild, sharp.holding(50)]
  })
}

test "a tank that's drawn empty is still listed, and gives no oil to an order" {
  with_tanks([mild, sharp], () => {
    expect draw_off("mild", 100) == "true"
    expect tanks() == [mild.holding(0), sharp]
    expect quote(blend(1, "A-17", 150)) == ["impossible", `{liters:100} sharp 100 at 500.00`]
    expect draw_off("sharp", 100) == "true"
    expect ask("sales", blend(1, "A-17", 150)) == "error 9"
  })
}

test "reserved oil can't be drawn off until its order is released" {
  with_tanks([mild, sharp], () => {
    reserve(blend(1, "A-17", 40))
    for (liters, reply) in [(61, "error 4"), (100, "error 4"), (101, "error 14")] {
      expect draw_off("sharp", liters) == reply
    }

    expect tanks() == [mild, sharp.reserving(40)]
    expect draw_off("sharp", 60) == "true"
    expect tanks() == [mild, sharp.holding(40).reserving(40)]
    expect call_for("cellar", "release", "A-17") == "true"
    expect draw_off("sharp", 40) == "true"
    expect tanks() == [mild, sharp.holding(0)]
  })
}

test "a draw_off has to be for whole liters that a known tank holds, and come with nothing else" {
  with_tanks([mild, sharp], () => {
    for liters in ["101", "10000000"] {
      response = only(send("cellar", request(1, "draw_off", draw_off_params("mild", liters))))
      expect field(response, "error") == `{"code":14,"message":"the tank doesn't hold that much"}`
    }

    expect draw_off("none", 5) == "error 3"
    for params in [
      draw_off_params("none", "0"),
      draw_off_params("mild", "0"),
      draw_off_params("mild", "-5"),
      draw_off_params("mild", "1.5"),
      draw_off_params("mild", "10000001"),
      draw_off_params("mild", "null"),
      draw_off_params("mild", `"5"`),
      draw_off_params("a b", "5"),
      `{"tank":"mild"}`,
      `{"liters":5}`,
      `{"tank":"mild","liters":5,"reason":"lees"}`,
    ] {
      expect call("cellar", "draw_off", params) == "error -32602"
    }

    expect tanks() == [mild, sharp]
  })
}

test "drawing off withdraws an offer only once it no longer fits" {
  with_tanks([mild, sharp], () => {
    callback = only(send("sales", blend(1, "A-17", 80)))
    expect terms(callback) == [`{liters:80} sharp 80 at 400.00`]
    expect draw_off("sharp", 20) == "true"
    expect send("sales", "") == []

    expect draw_off("sharp", 10) == "true"
    [withdrawn, again] = send("sales", "") else panic("there was no new offer")
    expect field(withdrawn, "params.callback") == field(callback, "id")
    expect terms(again) == [`{liters:80} mild 10, sharp 70 at 430.00`]
  })
}

test "a tank that's drawn below an order's min_draw is left out of it" {
  with_tanks([mild, sharp], () => {
    order = blend(1, "A-17", 100, `"acidity":{"max":0.7},"min_draw":20`)
    expect quote(order)
      == [`{liters:100,acidity:{max:0.70},min_draw:20} mild 20, sharp 80 at 560.00`]
    expect draw_off("mild", 85) == "true"
    expect quote(order)
      == ["impossible", `{liters:100,acidity:{max:0.80},min_draw:20} sharp 100 at 500.00`]
  })
}

test "when four clients draw 120 liters off a tank of 100, one at a time, 100 get theirs" {
  with_tanks([mild, sharp], () => {
    replies = simulate(only: [], () => {
      tasks.map_index(4, i => {
        send("cellar{i}", request(1, "draw_off", draw_off_params("mild", "1")).repeat(30))
      })
    })

    expect replies.sum(lines => lines.count(line => field(line, "result") == "true")) == 100
    expect replies.sum(lines => lines.count(line => field(line, "error.code") == "14")) == 20
    expect tanks() == [mild.holding(0), sharp]
  })
}

test "when three clients race to draw 40 liters each, the first two get theirs" {
  with_tanks([mild, sharp], () => {
    set_disk_fault(:slow(200ms))
    replies = simulate(only: [], () => tasks.map_index(3, i => draw_off("mild", 40, "cellar{i}")))
    expect replies.sorted() == ["error 14", "true", "true"]
    expect tanks() == [mild.holding(20), sharp]
  })
}

test "a draw_off and a pour that race both take their liters" {
  with_tanks([mild, sharp], () => {
    reserve(blend(1, "A-17", 40))
    set_disk_fault(:slow(500ms))
    replies = simulate(only: [], () => {
      tasks.all(() => call_for("sales", "pour", "A-17"), () => draw_off("sharp", 10))
    })

    expect replies == ("true", "true")
    expect tanks() == [mild, sharp.holding(50)]
  })
}

// The later one arrives while the earlier is still being saved.
test "when a draw_off and an acceptance race for the same oil, the first gets it" {
  (draw_delay, accept_delay) = each((0ms, 100ms), (100ms, 0ms))
  with_tanks([mild, sharp], () => {
    callback = only(send("sales", blend(1, "A-17", 80)))
    set_disk_fault(:slow(500ms))
    (reply, lines) = tasks.all(
      () => {
        wait(draw_delay)
        draw_off("sharp", 30)
      },
      () => {
        wait(accept_delay)
        answer("sales", callback, yes)
      },
    )

    if draw_delay < accept_delay {
      expect reply == "true"
      expect lines.map(line => field(line, "method")) == [`"withdrawn"`, `"confirm"`]
      expect tanks() == [mild, sharp.holding(70)]
    } else {
      expect reply == "error 4"
      expect field(only(lines), "result.order") == `"A-17"`
      expect tanks() == [mild, sharp.reserving(80)]
    }
  })
}

// ## Failures

const untouched: List<Tank> = [mild, sharp]
const half_reserved: List<Tank> = [mild.reserving(50), sharp.reserving(50)]

// `lines` are what the caller heard after accepting 50 liters from each tank.
fn expect_whole_or_nothing(lines: [Text]) {
  was_confirmed = lines.any(line => field(line, "result") != "")

  // A save can outlive its connection, and mustn't land between the two reads below.
  if not was_confirmed {
    expect [half_reserved, untouched].has(tanks())
    wait(10s)
  }

  kept = (call("audit", "reservations"), tanks())
  expect kept == (`["a"]`, half_reserved) or (kept == ("[]", untouched) and not was_confirmed)
}

// This runs many times, with a crash, a power loss or a disk fault at each step in turn.
test "whatever fails, a recipe is reserved whole or not at all, and a confirmed one is kept" {
  with_tanks([mild, sharp], () => {
    callback = only(send("sales", blend(1, "a", 100, `"acidity":{"max":0.5}`)))
    expect_whole_or_nothing(simulate(() => answer("sales", callback, yes)))
  })
}

const reset_during_slow_save = "random_fault(step, 1), random_fault(step, 2), random_fault(step, 5), order(3223889472), dice(666)"

test "a recipe is reserved whole if its connection is reset during a slow save" {
  with_tanks([mild, sharp], () => {
    callback = only(send("sales", blend(1, "a", 100, `"acidity":{"max":0.5}`)))
    lines = simulate(replay: reset_during_slow_save, () => answer("sales", callback, yes))
    expect_whole_or_nothing(lines)
    expect lines == [] and tanks() == [mild.reserving(50), sharp.reserving(50)]
  })
}

test "whatever fails, an order is released or poured whole or not at all" {
  (method, liters_left, refusal) = each(("release", 100, "error 5"), ("pour", 50, "error 12"))
  with_tanks([mild, sharp], () => {
    _ = buy("sales", blend(1, "a", 100, `"acidity":{"max":0.5}`))
    reply = simulate(() => call_for("cellar", method, "a"))

    wait(10s)  // A save can outlive its connection, and mustn't land between the reads below.
    kept = (call("audit", "reservations"), tanks())
    expect kept == ("[]", untouched.map(tank => tank.holding(liters_left)))
      or (kept == (`["a"]`, half_reserved) and reply != "true")

    said = call_for("audit", "reservation", "a")
    expect if kept.0 == "[]" { said == refusal } else { field(said, "order") == `"a"` }
  })
}

test "whatever fails, oil is drawn off once or not at all, and a confirmed draw is kept" {
  with_tanks([mild, sharp], () => {
    reply = simulate(() => draw_off("mild", 15))

    wait(10s)  // A save can outlive its connection, and mustn't land between the reads below.
    kept = tanks()
    expect kept == [mild.holding(85), sharp] or (kept == untouched and reply != "true")
  })
}

// The second pour may run while the first is still being saved.
test "whatever fails, error 12 is only sent for a pour that's kept" {
  with_tanks([mild.holding(1000)], () => {
    reserve(blend(1, "A-17", 400))
    set_disk_fault(:slow(500ms))
    replies = simulate(() => tasks.map_index(2, i => call_for("cellar{i}", "pour", "A-17")))
    power_loss()
    set_disk_fault(:ok)
    start([])
    if replies.has("error 12") { expect tanks() == [mild.holding(600)] }
  })
}

test "an accepted recipe that can't be saved ends its call with an error" {
  with_tanks([mild, sharp], () => {
    callback = only(send("sales", blend(1, "a", 100, `"acidity":{"max":0.5}`)))
    set_disk_fault(:full)
    expect field(only(answer("sales", callback, yes)), "error.code") == "1"
    expect tanks() == [mild, sharp]
  })
}

test "a reservation survives a power failure" {
  with_tanks([mild, sharp], () => {
    order = blend(1, "a", 100, `"acidity":{"max":0.5}`)
    response = buy("before", order)
    power_loss()
    start([])
    expect send("after", order) == [response]
    expect tanks() == [mild.reserving(50), sharp.reserving(50)]
  })
}

test "a shutdown waits for a reservation that's being saved, but not for an unanswered offer" {
  with_tanks([mild, sharp], () => {
    _ = send("export", blend(1, "b", 10, `"acidity":{"max":0.5}`))
    callback = only(send("sales", blend(1, "a", 100, `"acidity":{"max":0.5}`)))
    set_disk_fault(:slow(500ms))
    since = checkpoint()
    (lines, _) = tasks.all(
      () => answer("sales", callback, yes),
      () => {
        wait(100ms)
        send_sigterm()
      },
    )
    expect field(only(lines), "result.order") == `"a"`
    expect since.exit_codes() == [0]
    elapsed_ms = checkpoint().at - since.at
    expect elapsed_ms < 3000
  })
}

// ## The connection

test "a response has its request's id, and an unknown method leaves the connection open" {
  with_server(() => {
    expect call("sales", "taste") == "error -32601"
    expect send("sales", `{"jsonrpc":"2.0","id":"x","method":"tanks"}` + "\n")
      == [`{"jsonrpc":"2.0","id":"x","result":[]}`]
  })
}

test "a line that isn't a message closes the connection, and the lines after it aren't run" {
  (line, code) = each(
    ("hello", "-32700"),
    ("[]", "-32600"),
    (`{"jsonrpc":"1.0","id":1,"method":"tanks"}`, "-32600"),
    (`{"jsonrpc":"2.0","method":"tanks"}`, "-32600"),
    (`{"jsonrpc":"2.0","id":1}`, "-32600"),
    (`{"jsonrpc":"2.0","id":1,"result":{"accept":true},"error":{}}`, "-32600"),
  )
  with_server(() => {
    next = request(1, "set_tank", mild.params())
    reply = write_bytes("stranger", "{line}\n{next}", 1s)
    expect field(reply.bytes().utf8_lossy(), "error.code") == code
    expect reply.is_closed()
    expect tanks() == []
  })
}

test "a line that's too long is refused" {
  with_server(() => {
    expect call("sales", "tanks", "[{" ".repeat(4_096)}]") == "error -32600"
  })
}

test "an offer waits for its answer, until the connection has been silent for an hour" {
  (silence, is_closed, taken) = each((59m, false, 50), (65m, true, 0))
  with_tanks([mild, sharp], () => {
    callback = only(send("sales", blend(1, "a", 100, `"acidity":{"max":0.5}`)))
    wait(silence, jumps: 10)
    expect write_bytes("sales", answer_line(callback, yes), 1s).is_closed() == is_closed
    expect tanks() == [mild.reserving(taken), sharp.reserving(taken)]
  })
}

test "a shutdown doesn't wait for an idle client" {
  with_server(() => {
    expect call("sales", "tanks") == "[]"
    since = checkpoint()
    send_sigterm()
    expect since.exit_codes() == [0]
    elapsed_ms = checkpoint().at - since.at
    expect elapsed_ms < 1000
  })
}
