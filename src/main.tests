// These tests run the real main on a simulated network, disk and clock.
import server/scenarios {
  checkpoint, close, power_loss, send_sigterm, set_disk_fault, start, write_bytes,
}
import ./client { answer, blend, call, field, only, request, send, tank }

with scenarios

fn with_server(scenario: fn()) {
  scenarios.run(main, settings: ["--listen", "127.0.0.1:8090"], scenario)
}

// ## Tanks

test "clients share the tanks, which survive a power failure" {
  with_server(() => {
    expect call("cellar", "set_tank", tank("mild", 500, "0.2", "6")) == "true"
    expect call("cellar", "set_tank", tank("mild", 400, "0.2", "6.5")) == "true"
    power_loss()
    start([])
    expect call("sales", "tanks")
      == `[{"tank":"mild","liters":400,"reserved":0,`
        + `"oil":{"acidity":0.20,"fruitiness":5.00,"harvest":2026.00,"cost":6.50}}]`
  })
}

test "a tank with a bad name or number is refused, and nothing is rounded" {
  with_server(() => {
    for params in [
      tank("", 1, "0.2", "6"),
      tank("a b", 1, "0.2", "6"),
      tank("a", -1, "0.2", "6"),
      tank("a", 10_000_001, "0.2", "6"),
      tank("a", 1, "0.205", "6"),
      tank("a", 1, "100.01", "6"),
      tank("a", 1, "0.2", "-6"),
    ] {
      expect call("cellar", "set_tank", params) == "error -32602"
    }

    expect call("cellar", "tanks") == "[]"
  })
}

test "a tank that can't be saved isn't listed" {
  with_server(() => {
    set_disk_fault(:full)
    expect call("cellar", "set_tank", tank("mild", 500, "0.2", "6")) == "error 1"
    expect call("cellar", "tanks") == "[]"
  })
}

test "a tank can be removed, and what isn't there is reported" {
  with_server(() => {
    expect call("cellar", "set_tank", tank("mild", 500, "0.2", "6")) == "true"
    expect call("cellar", "remove_tank", `{"tank":"mild"}`) == "true"
    expect call("cellar", "remove_tank", `{"tank":"mild"}`) == "error 3"
    expect call("sales", "reservations") == "[]"
    for method in ["reservation", "release", "pour"] {
      expect call("sales", method, `{"order":"a"}`) == "error 5"
    }
  })
}

// ## One order

const yes = `{"accept":true}`

fn with_two_tanks(scenario: fn()) {
  with_server(() => {
    expect call("cellar", "set_tank", tank("mild", 100, "0.2", "8")) == "true"
    expect call("cellar", "set_tank", tank("sharp", 100, "0.8", "5")) == "true"
    scenario()
  })
}

fn draws(mild: Int, sharp: Int) -> Text {
  `[{"tank":"mild","liters":` + "{mild}" + `},{"tank":"sharp","liters":` + "{sharp}" + "}]"
}

fn reserved() -> Text {
  tanks = call("audit", "tanks")
  "{field(tanks, "0.reserved")} and {field(tanks, "1.reserved")}"
}

test "a recipe is offered by callback, and accepting it reserves its oil" {
  with_two_tanks(() => {
    callback = only(send("sales", blend(7, "a", 100, "0.5")))
    expect field(callback, "method") == `"confirm"`
    expect field(callback, "params.call") == "7"
    expect field(callback, "params.recipe.draws") == draws(50, 50)
    expect reserved() == "0 and 0"

    response = only(answer("sales", callback, yes))
    expect field(response, "id") == "7"
    expect field(response, "result.is_relaxed") == "false"
    expect field(response, "result.recipe") == field(callback, "params.recipe")
    expect call("audit", "reservation", `{"order":"a"}`) == field(response, "result")
    expect call("audit", "reservations") == `["a"]`

    expect answer("sales", callback, yes) == []
    expect reserved() == "50 and 50"
  })
}

test "a reservation ends by being released or poured" {
  (method, liters_left) = each(("release", "100"), ("pour", "50"))
  with_two_tanks(() => {
    _ = answer("sales", only(send("sales", blend(1, "a", 100, "0.5"))), yes)
    expect call("cellar", "remove_tank", `{"tank":"mild"}`) == "error 4"
    expect call("cellar", method, `{"order":"a"}`) == "true"
    expect reserved() == "0 and 0"
    expect field(call("audit", "tanks"), "0.liters") == liters_left
  })
}

test "an order that can't be met gets the alternative that the caller chooses" {
  (choice, liters, acidity, taken) =
    each((0, "120", "0.30", "100 and 20"), (1, "150", "0.40", "100 and 50"))
  with_two_tanks(() => {
    callback = only(send("sales", blend(1, "a", 150, "0.3")))
    expect field(callback, "method") == `"relax"`
    expect field(callback, "params.reason") == `"impossible"`

    response = only(answer("sales", callback, `{"choice":` + "{choice}}"))
    expect field(response, "result.is_relaxed") == "true"
    expect field(response, "result.recipe") == field(callback, "params.alternatives.{choice}")
    expect field(response, "result.recipe.target.liters") == liters
    expect field(response, "result.recipe.target.acidity.max") == acidity
    expect reserved() == taken
  })
}

test "nothing but a choice agrees to a relaxed target" {
  (result, code) = each(
    (`{"accept":false}`, "10"),
    (yes, "11"),
    (`{"choice":2}`, "11"),
    (`{"choice":-1}`, "11"),
    (`{"accept":false,"choice":0}`, "11"),
    (`{}`, "11"),
    ("0", "11"),
    ("null", "11"),
  )
  with_two_tanks(() => {
    callback = only(send("sales", blend(1, "a", 150, "0.3")))
    expect field(only(answer("sales", callback, result)), "error.code") == code
    expect reserved() == "0 and 0"
  })
}

test "an error declines an offer, and so does leaving, and nobody else can answer it" {
  with_two_tanks(() => {
    first = only(send("sales", blend(1, "a", 100, "0.5")))
    expect answer("stranger", first, yes) == []
    error = `{"jsonrpc":"2.0","id":` + field(first, "id") + `,"error":{"code":-32601}}` + "\n"
    expect field(only(send("sales", error)), "error.code") == "10"

    second = only(send("sales", blend(2, "a", 100, "0.5")))
    close("sales")
    expect answer("sales", second, yes) == []
    expect reserved() == "0 and 0"
  })
}

test "a misspelled or senseless limit is refused" {
  target = each(
    `{"liters":0}`,
    `{"liters":1.5}`,
    `{"liters":10,"acidty":{"max":0.3}}`,
    `{"liters":10,"acidity":{"maximum":0.3}}`,
    `{"liters":10,"acidity":{"max":0.305}}`,
    `{"liters":10,"acidity":{"min":0.4,"max":0.3}}`,
  )
  with_server(() => {
    expect call("sales", "blend", `{"order":"a","target":` + target + "}") == "error -32602"
  })
}

test "an empty cellar ends the call" {
  with_server(() => {
    expect field(only(send("sales", blend(1, "a", 1, "0.5"))), "error.code") == "9"
  })
}

test "repeating an order returns its reservation, and can't change it" {
  with_two_tanks(() => {
    order = blend(1, "a", 150, "0.3")
    response = answer("sales", only(send("sales", order)), `{"choice":0}`)
    expect send("again", order) == response
    expect field(only(send("again", blend(2, "a", 10, "0.3"))), "error.code") == "6"
    expect reserved() == "100 and 20"
  })
}

// ## The connection

test "a response has its request's id, and an unknown method leaves the connection open" {
  with_server(() => {
    expect call("sales", "taste") == "error -32601"
    expect send("sales", `{"jsonrpc":"2.0","id":"x","method":"tanks"}` + "\n")
      == [`{"jsonrpc":"2.0","id":"x","result":[]}`]
  })
}

test "a line that isn't a message closes the connection, and the lines after it aren't run" {
  (line, code) = each(
    ("hello", "-32700"),
    ("[]", "-32600"),
    (`{"jsonrpc":"1.0","id":1,"method":"tanks"}`, "-32600"),
    (`{"jsonrpc":"2.0","method":"tanks"}`, "-32600"),
    (`{"jsonrpc":"2.0","id":1}`, "-32600"),
    (`{"jsonrpc":"2.0","id":1,"result":{"accept":true},"error":{}}`, "-32600"),
  )
  with_server(() => {
    next = request(1, "set_tank", tank("mild", 500, "0.2", "6"))
    reply = write_bytes("stranger", "{line}\n{next}", 1s)
    expect field(reply.bytes().utf8_lossy(), "error.code") == code
    expect reply.is_closed()
    expect call("sales", "tanks") == "[]"
  })
}

test "a line that's too long is refused" {
  with_server(() => {
    expect call("sales", "tanks", "[{" ".repeat(4_096)}]") == "error -32600"
  })
}

test "a shutdown doesn't wait for an idle client" {
  with_server(() => {
    expect call("sales", "tanks") == "[]"
    since = checkpoint()
    send_sigterm()
    expect since.exit_codes() == [0]
    elapsed_ms = checkpoint().at - since.at
    expect elapsed_ms < 1000
  })
}
