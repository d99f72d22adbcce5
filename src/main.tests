// These tests run the real main on a simulated network, disk and clock.
import server/scenarios { checkpoint, power_loss, send_sigterm, set_disk_fault, start, write_bytes }
import ./client { call, field, request, send, tank }

with scenarios

fn with_server(scenario: fn()) {
  scenarios.run(main, settings: ["--listen", "127.0.0.1:8090"], scenario)
}

// ## Tanks

test "clients share the tanks, which survive a power failure" {
  with_server(() => {
    expect call("cellar", "set_tank", tank("mild", 500, "0.2", "6")) == "true"
    expect call("cellar", "set_tank", tank("mild", 400, "0.2", "6.5")) == "true"
    power_loss()
    start([])
    expect call("sales", "tanks")
      == `[{"tank":"mild","liters":400,"reserved":0,`
        + `"oil":{"acidity":0.20,"fruitiness":5.00,"harvest":2026.00,"cost":6.50}}]`
  })
}

test "a tank with a bad name or number is refused, and nothing is rounded" {
  with_server(() => {
    for params in [
      tank("", 1, "0.2", "6"),
      tank("a b", 1, "0.2", "6"),
      tank("a", -1, "0.2", "6"),
      tank("a", 10_000_001, "0.2", "6"),
      tank("a", 1, "0.205", "6"),
      tank("a", 1, "100.01", "6"),
      tank("a", 1, "0.2", "-6"),
    ] {
      expect call("cellar", "set_tank", params) == "error -32602"
    }

    expect call("cellar", "tanks") == "[]"
  })
}

test "a tank that can't be saved isn't listed" {
  with_server(() => {
    set_disk_fault(:full)
    expect call("cellar", "set_tank", tank("mild", 500, "0.2", "6")) == "error 1"
    expect call("cellar", "tanks") == "[]"
  })
}

test "a tank can be removed, and what isn't there is reported" {
  with_server(() => {
    expect call("cellar", "set_tank", tank("mild", 500, "0.2", "6")) == "true"
    expect call("cellar", "remove_tank", `{"tank":"mild"}`) == "true"
    expect call("cellar", "remove_tank", `{"tank":"mild"}`) == "error 3"
    expect call("sales", "reservations") == "[]"
    for method in ["reservation", "release", "pour"] {
      expect call("sales", method, `{"order":"a"}`) == "error 5"
    }
  })
}

// ## The connection

test "a response has its request's id, and an unknown method leaves the connection open" {
  with_server(() => {
    expect call("sales", "taste") == "error -32601"
    expect send("sales", `{"jsonrpc":"2.0","id":"x","method":"tanks"}` + "\n")
      == [`{"jsonrpc":"2.0","id":"x","result":[]}`]
  })
}

test "a line that isn't a message closes the connection, and the lines after it aren't run" {
  (line, code) = each(
    ("hello", "-32700"),
    ("[]", "-32600"),
    (`{"jsonrpc":"1.0","id":1,"method":"tanks"}`, "-32600"),
    (`{"jsonrpc":"2.0","method":"tanks"}`, "-32600"),
    (`{"jsonrpc":"2.0","id":1}`, "-32600"),
  )
  with_server(() => {
    next = request(1, "set_tank", tank("mild", 500, "0.2", "6"))
    reply = write_bytes("stranger", "{line}\n{next}", 1s)
    expect field(reply.bytes().utf8_lossy(), "error.code") == code
    expect reply.is_closed()
    expect call("sales", "tanks") == "[]"
  })
}

test "a line that's too long is refused" {
  with_server(() => {
    expect call("sales", "tanks", "[{" ".repeat(4_096)}]") == "error -32600"
  })
}

test "a shutdown doesn't wait for an idle client" {
  with_server(() => {
    expect call("sales", "tanks") == "[]"
    since = checkpoint()
    send_sigterm()
    expect since.exit_codes() == [0]
    elapsed_ms = checkpoint().at - since.at
    expect elapsed_ms < 1000
  })
}
