// What's said of an order once it has been poured.
import tasks
import server/scenarios { kill, power_loss, set_disk_fault, start }
import ../cellar { mild, tanks, with_tanks }
import ../client {
  answer, answer_line, ask, blend, call, call_for, field, no, only, request, reserve, send, yes,
}

with scenarios

test "a poured order can't be ordered again, and every method says that it was poured" {
  with_tanks([mild.holding(1000)], () => {
    reserve(blend(1, "A-17", 400))
    expect call_for("cellar", "pour", "A-17") == "true"
    for liters in [400, 50] { expect ask("sales", blend(1, "A-17", liters)) == "error 12" }

    for method in ["pour", "release", "reservation"] {
      expect call_for("sales", method, "A-17") == "error 12"
    }

    expect call("audit", "reservations") == "[]"
    expect tanks() == [mild.holding(600)]
    expect call_for("cellar", "pour", "A-18") == "error 5"
  })
}

test "a pour is remembered after a crash, and reported even if there's no free oil" {
  is_power_cut = each(false, true)
  with_tanks([mild.holding(1000)], () => {
    reserve(blend(1, "A-17", 1000))
    expect call_for("cellar", "pour", "A-17") == "true"
    if is_power_cut { power_loss() } else { kill() }
    start([])
    expect ask("after", blend(1, "A-17", 1000)) == "error 12"
    expect ask("after", blend(1, "A-18", 1000)) == "error 9"
  })
}

test "a pour is reported even on a connection that has no room for another call" {
  with_tanks([mild.holding(1000)], () => {
    reserve(blend(1, "A-17", 400))
    expect call_for("cellar", "pour", "A-17") == "true"
    _ = send("sales", List.filled_by(256, i => blend(i, "B-{i}", 1)).join(""))
    expect ask("sales", blend(1, "A-18", 1)) == "error 8"
    expect ask("sales", blend(1, "A-17", 1)) == "error 12"
  })
}

test "two pours of one order that wait for the same slow disk pour it once" {
  with_tanks([mild.holding(1000)], () => {
    reserve(blend(1, "A-17", 400))
    set_disk_fault(:slow(500ms))
    replies =
      simulate(only: [], () => tasks.map_index(2, i => call_for("cellar{i}", "pour", "A-17")))
    expect replies.sorted() == ["error 12", "true"]
    expect tanks() == [mild.holding(600)]
  })
}

test "a released or declined order's name is free at once" {
  with_tanks([mild.holding(1000)], () => {
    reserve(blend(1, "A-17", 400))
    expect call_for("cellar", "release", "A-17") == "true"
    expect call_for("sales", "reservation", "A-17") == "error 5"
    declined = only(answer("sales", only(send("sales", blend(1, "A-17", 200))), no))
    expect field(declined, "error.code") == "10"

    callback = only(send("sales", blend(1, "A-17", 300)))
    expect field(callback, "params.recipe.total_cost") == "2400.00"
    _ = answer("sales", callback, yes)
    expect tanks() == [mild.holding(1000).reserving(300)]
  })
}

test "a repeat that's sent in one write with the acceptance and the pour isn't offered" {
  liters = each(400, 1000)
  with_tanks([mild.holding(1000)], () => {
    first = only(send("sales", blend(1, "A-17", liters)))
    repeat = blend(2, "A-17", liters)
    pour = request(3, "pour", `{"order":"A-17"}`)
    lines = simulate(only: [], () => send("sales", repeat + answer_line(first, yes) + pour))
    expect lines.map(line => field(line, "method")) == ["", "", ""]

    [accepted, repeated, poured] = lines.sorted() else panic("each call gets one response")
    expect field(accepted, "result.order") == `"A-17"` and field(poured, "result") == "true"
    expect field(repeated, "result") == field(accepted, "result")
      or field(repeated, "error.code") == "12"
    expect tanks() == [mild.holding(1000 - liters)]
  })
}
