// Taking oil out of a tank with `draw_off`.
import tasks
import server/scenarios { close, kill, power_loss, set_disk_fault, start, wait }
import ../cellar { mild, sharp, tanks, with_tanks }
import ../client {
  answer, ask, blend, call, call_for, draw_off, draw_off_params, field, only, quote, request,
  reserve, send, terms, yes,
}

with scenarios

test "each draw_off takes its liters from that tank alone, and survives a crash" {
  is_power_cut = each(false, true)
  with_tanks([mild, sharp], () => {
    for left in [85, 70] {
      expect draw_off("mild", 15) == "true"
      expect tanks() == [mild.holding(left), sharp]
    }

    if is_power_cut { power_loss() } else { kill() }
    close("audit")
    start([])
    expect tanks() == [mild.holding(70), sharp]
  })
}

test "drawing off after a pour doesn't bring its oil back" {
  with_tanks([mild, sharp], () => {
    callback = only(send("sales", blend(1, "A-17", 40)))
    expect terms(callback) == [`{liters:40} sharp 40 at 200.00`]
    _ = answer("sales", callback, yes)
    expect call_for("cellar", "pour", "A-17") == "true"
    expect draw_off("sharp", 10) == "true"
    expect tanks() == [mild, sharp.holding(50)]
  })
}

test "a tank that's drawn empty is still listed, and gives no oil to an order" {
  with_tanks([mild, sharp], () => {
    expect draw_off("mild", 100) == "true"
    expect tanks() == [mild.holding(0), sharp]
    expect quote(blend(1, "A-17", 150)) == ["impossible", `{liters:100} sharp 100 at 500.00`]
    expect draw_off("sharp", 100) == "true"
    expect ask("sales", blend(1, "A-17", 150)) == "error 9"
  })
}

test "reserved oil can't be drawn off until its order is released" {
  with_tanks([mild, sharp], () => {
    reserve(blend(1, "A-17", 40))
    for (liters, reply) in [(61, "error 4"), (100, "error 4"), (101, "error 14")] {
      expect draw_off("sharp", liters) == reply
    }

    expect tanks() == [mild, sharp.reserving(40)]
    expect draw_off("sharp", 60) == "true"
    expect tanks() == [mild, sharp.holding(40).reserving(40)]
    expect call_for("cellar", "release", "A-17") == "true"
    expect draw_off("sharp", 40) == "true"
    expect tanks() == [mild, sharp.holding(0)]
  })
}

test "a draw_off has to be for whole liters that a known tank holds, and come with nothing else" {
  with_tanks([mild, sharp], () => {
    for liters in ["101", "10000000"] {
      response = only(send("cellar", request(1, "draw_off", draw_off_params("mild", liters))))
      expect field(response, "error") == `{"code":14,"message":"the tank doesn't hold that much"}`
    }

    expect draw_off("none", 5) == "error 3"
    for params in [
      draw_off_params("none", "0"),
      draw_off_params("mild", "0"),
      draw_off_params("mild", "-5"),
      draw_off_params("mild", "1.5"),
      draw_off_params("mild", "10000001"),
      draw_off_params("mild", "null"),
      draw_off_params("mild", `"5"`),
      draw_off_params("a b", "5"),
      `{"tank":"mild"}`,
      `{"liters":5}`,
      `{"tank":"mild","liters":5,"reason":"lees"}`,
    ] {
      expect call("cellar", "draw_off", params) == "error -32602"
    }

    expect tanks() == [mild, sharp]
  })
}

test "drawing off withdraws an offer only once it no longer fits" {
  with_tanks([mild, sharp], () => {
    callback = only(send("sales", blend(1, "A-17", 80)))
    expect terms(callback) == [`{liters:80} sharp 80 at 400.00`]
    expect draw_off("sharp", 20) == "true"
    expect send("sales", "") == []

    expect draw_off("sharp", 10) == "true"
    [withdrawn, again] = send("sales", "") else panic("there was no new offer")
    expect field(withdrawn, "params.callback") == field(callback, "id")
    expect terms(again) == [`{liters:80} mild 10, sharp 70 at 430.00`]
  })
}

test "a tank that's drawn below an order's min_draw is left out of it" {
  with_tanks([mild, sharp], () => {
    order = blend(1, "A-17", 100, `"acidity":{"max":0.7},"min_draw":20`)
    expect quote(order)
      == [`{liters:100,acidity:{max:0.70},min_draw:20} mild 20, sharp 80 at 560.00`]
    expect draw_off("mild", 85) == "true"
    expect quote(order)
      == ["impossible", `{liters:100,acidity:{max:0.80},min_draw:20} sharp 100 at 500.00`]
  })
}

test "when four clients draw 120 liters off a tank of 100, one at a time, 100 get theirs" {
  with_tanks([mild, sharp], () => {
    replies = simulate(only: [], () => {
      tasks.map_index(4, i => {
        send("cellar{i}", request(1, "draw_off", draw_off_params("mild", "1")).repeat(30))
      })
    })

    expect replies.sum(lines => lines.count(line => field(line, "result") == "true")) == 100
    expect replies.sum(lines => lines.count(line => field(line, "error.code") == "14")) == 20
    expect tanks() == [mild.holding(0), sharp]
  })
}

test "when three clients race to draw 40 liters each, the first two get theirs" {
  with_tanks([mild, sharp], () => {
    set_disk_fault(:slow(200ms))
    replies = simulate(only: [], () => tasks.map_index(3, i => draw_off("mild", 40, "cellar{i}")))
    expect replies.sorted() == ["error 14", "true", "true"]
    expect tanks() == [mild.holding(20), sharp]
  })
}

test "a draw_off and a pour that race both take their liters" {
  with_tanks([mild, sharp], () => {
    reserve(blend(1, "A-17", 40))
    set_disk_fault(:slow(500ms))
    replies = simulate(only: [], () => {
      tasks.all(() => call_for("sales", "pour", "A-17"), () => draw_off("sharp", 10))
    })

    expect replies == ("true", "true")
    expect tanks() == [mild, sharp.holding(50)]
  })
}

// The later one arrives while the earlier is still being saved.
test "when a draw_off and an acceptance race for the same oil, the first gets it" {
  (draw_delay, accept_delay) = each((0ms, 100ms), (100ms, 0ms))
  with_tanks([mild, sharp], () => {
    callback = only(send("sales", blend(1, "A-17", 80)))
    set_disk_fault(:slow(500ms))
    (reply, lines) = tasks.all(
      () => {
        wait(draw_delay)
        draw_off("sharp", 30)
      },
      () => {
        wait(accept_delay)
        answer("sales", callback, yes)
      },
    )

    if draw_delay < accept_delay {
      expect reply == "true"
      expect lines.map(line => field(line, "method")) == [`"withdrawn"`, `"confirm"`]
      expect tanks() == [mild, sharp.holding(70)]
    } else {
      expect reply == "error 4"
      expect field(only(lines), "result.order") == `"A-17"`
      expect tanks() == [mild, sharp.reserving(80)]
    }
  })
}
