// Crashes, power cuts, faults of the disk and shutdowns, in the middle of a change.
import tasks
import server/scenarios { checkpoint, power_loss, send_sigterm, set_disk_fault, start, wait }
import ../cellar { mild, sharp, Tank, tanks, with_tanks }
import ../client { answer, blend, buy, call, call_for, draw_off, field, only, reserve, send, yes }

with scenarios

const untouched: List<Tank> = [mild, sharp]
const half_reserved: List<Tank> = [mild.reserving(50), sharp.reserving(50)]

// `lines` are what the caller heard after accepting 50 liters from each tank.
fn expect_whole_or_nothing(lines: [Text]) {
  was_confirmed = lines.any(line => field(line, "result") != "")

  // A save can outlive its connection, and mustn't land between the two reads below.
  if not was_confirmed {
    expect [half_reserved, untouched].has(tanks())
    wait(10s)
  }

  kept = (call("audit", "reservations"), tanks())
  expect kept == (`["a"]`, half_reserved) or (kept == ("[]", untouched) and not was_confirmed)
}

// This runs many times, with a crash, a power loss or a disk fault at each step in turn.
test "whatever fails, a recipe is reserved whole or not at all, and a confirmed one is kept" {
  with_tanks([mild, sharp], () => {
    callback = only(send("sales", blend(1, "a", 100, `"acidity":{"max":0.5}`)))
    expect_whole_or_nothing(simulate(() => answer("sales", callback, yes)))
  })
}

const reset_during_slow_save = "random_fault(step, 1), random_fault(step, 2), random_fault(step, 5), order(3223889472), dice(666)"

test "a recipe is reserved whole if its connection is reset during a slow save" {
  with_tanks([mild, sharp], () => {
    callback = only(send("sales", blend(1, "a", 100, `"acidity":{"max":0.5}`)))
    lines = simulate(replay: reset_during_slow_save, () => answer("sales", callback, yes))
    expect_whole_or_nothing(lines)
    expect lines == [] and tanks() == [mild.reserving(50), sharp.reserving(50)]
  })
}

test "whatever fails, an order is released or poured whole or not at all" {
  (method, liters_left, refusal) = each(("release", 100, "error 5"), ("pour", 50, "error 12"))
  with_tanks([mild, sharp], () => {
    _ = buy("sales", blend(1, "a", 100, `"acidity":{"max":0.5}`))
    reply = simulate(() => call_for("cellar", method, "a"))

    wait(10s)  // A save can outlive its connection, and mustn't land between the reads below.
    kept = (call("audit", "reservations"), tanks())
    expect kept == ("[]", untouched.map(tank => tank.holding(liters_left)))
      or (kept == (`["a"]`, half_reserved) and reply != "true")

    said = call_for("audit", "reservation", "a")
    expect if kept.0 == "[]" { said == refusal } else { field(said, "order") == `"a"` }
  })
}

test "whatever fails, oil is drawn off once or not at all, and a confirmed draw is kept" {
  with_tanks([mild, sharp], () => {
    reply = simulate(() => draw_off("mild", 15))

    wait(10s)  // A save can outlive its connection, and mustn't land between the reads below.
    kept = tanks()
    expect kept == [mild.holding(85), sharp] or (kept == untouched and reply != "true")
  })
}

// The second pour may run while the first is still being saved.
test "whatever fails, error 12 is only sent for a pour that's kept" {
  with_tanks([mild.holding(1000)], () => {
    reserve(blend(1, "A-17", 400))
    set_disk_fault(:slow(500ms))
    replies = simulate(() => tasks.map_index(2, i => call_for("cellar{i}", "pour", "A-17")))
    power_loss()
    set_disk_fault(:ok)
    start([])
    if replies.has("error 12") { expect tanks() == [mild.holding(600)] }
  })
}

test "an accepted recipe that can't be saved ends its call with an error" {
  with_tanks([mild, sharp], () => {
    callback = only(send("sales", blend(1, "a", 100, `"acidity":{"max":0.5}`)))
    set_disk_fault(:full)
    expect field(only(answer("sales", callback, yes)), "error.code") == "1"
    expect tanks() == [mild, sharp]
  })
}

test "a reservation survives a power failure" {
  with_tanks([mild, sharp], () => {
    order = blend(1, "a", 100, `"acidity":{"max":0.5}`)
    response = buy("before", order)
    power_loss()
    start([])
    expect send("after", order) == [response]
    expect tanks() == [mild.reserving(50), sharp.reserving(50)]
  })
}

test "a shutdown waits for a reservation that's being saved, but not for an unanswered offer" {
  with_tanks([mild, sharp], () => {
    _ = send("export", blend(1, "b", 10, `"acidity":{"max":0.5}`))
    callback = only(send("sales", blend(1, "a", 100, `"acidity":{"max":0.5}`)))
    set_disk_fault(:slow(500ms))
    since = checkpoint()
    (lines, _) = tasks.all(
      () => answer("sales", callback, yes),
      () => {
        wait(100ms)
        send_sigterm()
      },
    )
    expect field(only(lines), "result.order") == `"a"`
    expect since.exit_codes() == [0]
    elapsed_ms = checkpoint().at - since.at
    expect elapsed_ms < 3000
  })
}
