// Orders with `min_draw`, `max_tanks` or `each_tank`.
import tasks
import server/scenarios { close, kill, power_loss, start }
import ../cellar { aged, mild, sharp, tanks, with_tanks }
import ../client {
  answer, ask, blend, brief, buy, call_for, choice, field, only, quote, reserve, send, terms, yes,
}

with scenarios

test "min_draw makes a draw larger, or leaves its tank out" {
  with_tanks([mild, sharp, aged], () => {
    limits = `"acidity":{"max":0.49}`
    expect quote(blend(1, "A-17", 100, limits))
      == [`{liters:100,acidity:{max:0.49}} mild 4, old 96 at 416.00`]
    for (least, recipe) in [
      (20, "mild 20, old 80 at 480.00"),
      (50, "mild 50, old 50 at 600.00"),
      (51, "mild 100 at 800.00"),
    ] {
      expect quote(blend(1, "A-17", 100, "{limits},\"min_draw\":{least}"))
        == [`{liters:100,acidity:{max:0.49},min_draw:` + "{least}} {recipe}"]
    }
  })
}

test "a volume that min_draw rules out gets the largest below it" {
  with_tanks([mild, sharp, aged], () => {
    expect quote(blend(1, "A-17", 110, `"min_draw":60`))
      == ["impossible", `{liters:100,min_draw:60} old 100 at 400.00`]
  })
}

test "a recalculation keeps min_draw, and leaves a tank that has less than that" {
  with_tanks([mild, sharp, aged], () => {
    order = blend(1, "A-17", 100, `"acidity":{"max":0.49},"min_draw":20`)
    first = only(send("sales", order))

    rival = blend(1, "B-1", 85, `"each_tank":{"harvest":{"min":2026}}`)
    response = only(answer("export", only(send("export", rival)), yes))
    expect brief(field(response, "result.recipe"))
      == `{liters:85,each_tank:{harvest:{min:2026.00}}} mild 85 at 680.00`

    [withdrawn, again] = send("sales", "") else panic("there was no new offer")
    expect field(withdrawn, "params.callback") == field(first, "id")
    expect terms(again)
      == ["impossible", `{liters:100,acidity:{max:0.50},min_draw:20} old 100 at 400.00`]
  })
}

test "max_tanks gets the cheapest recipe from that many tanks, and is the last to give way" {
  with_tanks([mild, sharp, aged], () => {
    limits = `"acidity":{"max":0.5},"fruitiness":{"min":3.5}`
    ranges = `liters:100,acidity:{max:0.50},fruitiness:{min:3.50}`
    expect quote(blend(1, "A-17", 100, limits))
      == ["\{{ranges}} mild 30, old 40, sharp 30 at 550.00"]
    expect quote(blend(1, "A-17", 100, limits + `,"max_tanks":2`))
      == ["\{{ranges},max_tanks:2} mild 50, sharp 50 at 650.00"]
    expect quote(blend(1, "A-17", 100, limits + `,"max_tanks":1`)) == [
      "impossible",
      `{liters:100,acidity:{max:0.80},fruitiness:{min:3.50},max_tanks:1} sharp 100 at 500.00`,
      `{liters:100,acidity:{max:0.50},fruitiness:{min:3.00},max_tanks:1} mild 100 at 800.00`,
      "\{{ranges},max_tanks:2} mild 50, sharp 50 at 650.00",
    ]
  })
}

test "choosing more tanks is a relaxation, and an order's limits are saved with it" {
  with_tanks([mild, sharp, aged], () => {
    order = blend(1, "A-17", 250, `"max_tanks":2`)
    callback = only(send("sales", order))
    raised = `{liters:250,max_tanks:3} mild 50, old 100, sharp 100 at 1300.00`
    expect terms(callback)
      == ["impossible", `{liters:200,max_tanks:2} old 100, sharp 100 at 900.00`, raised]

    reservation = field(only(answer("sales", callback, choice(1))), "result")
    expect field(reservation, "is_relaxed") == "true"
    expect brief(field(reservation, "recipe")) == raised

    kill()
    start([])
    expect ask("after", order) == reservation
    for limits in [
      `"max_tanks":3`,
      "",
      `"max_tanks":2,"min_draw":1`,
      `"max_tanks":2,"each_tank":{}`,
    ] {
      expect ask("after", blend(1, "A-17", 250, limits)) == "error 6"
    }
  })
}

test "min_draw and each_tank are saved too" {
  with_tanks([mild, sharp, aged], () => {
    order = blend(1, "A-17", 50, `"min_draw":20,"each_tank":{"harvest":{"min":2025}}`)
    reservation = field(buy("sales", order), "result")
    power_loss()
    start([])
    expect ask("after", order) == reservation
    expect brief(field(reservation, "recipe"))
      == `{liters:50,min_draw:20,each_tank:{harvest:{min:2025.00}}} sharp 50 at 250.00`
    for limits in [
      `"min_draw":21,"each_tank":{"harvest":{"min":2025}}`,
      `"min_draw":20,"each_tank":{"harvest":{"min":2024}}`,
    ] {
      expect ask("after", blend(1, "A-17", 50, limits)) == "error 6"
    }
  })
}

test "when three clients race for two tanks, nobody gets a draw from what's left in them" {
  with_tanks([mild, sharp], () => {
    responses = simulate(only: [], () => {
      tasks.map_index(3, i => buy("client{i}", blend(1, "order{i}", 70, `"min_draw":40`)))
    })

    expect responses.map(line => field(line, "result.recipe.total_cost")).sorted()
      == ["", "350.00", "560.00"]
    expect responses.count(line => field(line, "error.code") == "13") == 1
    expect tanks() == [mild.reserving(70), sharp.reserving(70)]
  })
}

test "each_tank keeps out oil that the averages would let in, and never gives way" {
  with_tanks([mild, sharp, aged], () => {
    limits = `"acidity":{"max":0.35},"harvest":{"min":2025}`
    label = `,"each_tank":{"harvest":{"min":2025}}`
    expect quote(blend(1, "A-17", 100, limits))
      == [`{liters:100,acidity:{max:0.35},harvest:{min:2025.00}} mild 50, old 50 at 600.00`]
    expect quote(blend(1, "A-17", 100, limits + label)) == [
      `{liters:100,acidity:{max:0.35},harvest:{min:2025.00},each_tank:{harvest:{min:2025.00}}}`
        + " mild 75, sharp 25 at 725.00",
    ]
    expect quote(blend(1, "A-17", 250, `"acidity":{"max":0.4}` + label)) == [
      "impossible",
      `{liters:150,acidity:{max:0.40},each_tank:{harvest:{min:2025.00}}}`
        + " mild 100, sharp 50 at 1050.00",
      `{liters:200,acidity:{max:0.50},each_tank:{harvest:{min:2025.00}}}`
        + " mild 100, sharp 100 at 1300.00",
    ]
  })
}

test "an order that no tank qualifies for gets error 13, unless another error comes first" {
  (liters, limit) = each((100, `"each_tank":{"harvest":{"min":2027}}`), (200, `"min_draw":101`))
  with_tanks([mild, sharp, aged], () => {
    order = blend(1, "A-17", liters, limit)
    expect field(only(send("sales", order)), "error")
      == `{"code":13,"message":"no free oil fits the order's limits"}`

    _ = send("busy", List.filled_by(256, i => blend(i, "B-{i}", 1)).join(""))
    expect ask("busy", order) == "error 8"
    close("busy")

    reserve(blend(1, "A-18", 300))
    expect ask("sales", order) == "error 9"
    expect call_for("cellar", "release", "A-18") == "true"

    reserve(blend(1, "A-17", 10))
    expect ask("sales", order) == "error 6"
    expect call_for("cellar", "pour", "A-17") == "true"
    expect ask("sales", order) == "error 12"
  })
}

test "a senseless limit on the draws is refused" {
  with_tanks([mild, sharp, aged], () => {
    for limit in [
      `"min_draw":0`,
      `"min_draw":1.5`,
      `"min_draw":101`,
      `"min_draw":"20"`,
      `"min_draw":null`,
      `"max_tanks":0`,
      `"max_tanks":201`,
      `"max_tanks":2.5`,
      `"max_tanks":null`,
      `"each_tank":{"cost":{"max":5}}`,
      `"each_tank":{"acidity":{"min":0.5,"max":0.4}}`,
      `"each_tank":{"acidity":{"max":0.305}}`,
      `"each_tank":{"harvest":{"least":2025}}`,
      `"each_tank":{"harvest":null}`,
      `"each_tank":[]`,
      `"each_tank":null`,
    ] {
      expect ask("sales", blend(1, "A-17", 100, limit)) == "error -32602"
    }

    expect quote(blend(1, "A-17", 100, `"min_draw":100,"max_tanks":200,"each_tank":{}`))
      == [`{liters:100,min_draw:100,max_tanks:200,each_tank:{}} old 100 at 400.00`]
  })
}

test "a range's end may still be null, though a limit on the draws may not" {
  with_tanks([mild, sharp, aged], () => {
    expect quote(blend(1, "A-17", 100, `"acidity":{"max":null}`))
      == [`{liters:100} old 100 at 400.00`]
  })
}
