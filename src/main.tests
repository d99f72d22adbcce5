// Scenes, which run the real main on a simulated network, disk and clock. These are about the
// process and its connections. The rest are in scenes/, with a file for each subject.
import server/scenarios { checkpoint, run_command, send_sigterm, wait, write_bytes }
import ./cellar { mild, sharp, tanks, with_tanks }
import ./client { answer_line, ask, blend, call, field, only, request, send, yes }

with scenarios

pub fn with_server(scene: fn()) {
  scenarios.run(main, settings: ["--listen", "127.0.0.1:8090"], scene)
}

// ## A connection

test "a response has its request's id, and an unknown method leaves the connection open" {
  with_server(() => {
    expect call("sales", "taste") == "error -32601"
    expect send("sales", `{"jsonrpc":"2.0","id":"x","method":"tanks"}` + "\n")
      == [`{"jsonrpc":"2.0","id":"x","result":[]}`]
  })
}

test "a line that isn't a message closes the connection, and the lines after it aren't run" {
  (line, code) = each(
    ("hello", "-32700"),
    ("[]", "-32600"),
    (`{"jsonrpc":"1.0","id":1,"method":"tanks"}`, "-32600"),
    (`{"jsonrpc":"2.0","method":"tanks"}`, "-32600"),
    (`{"jsonrpc":"2.0","id":1}`, "-32600"),
    (`{"jsonrpc":"2.0","id":1,"result":{"accept":true},"error":{}}`, "-32600"),
  )
  with_server(() => {
    next = request(1, "set_tank", mild.params())
    reply = write_bytes("stranger", "{line}\n{next}", 1s)
    expect field(reply.bytes().utf8_lossy(), "error.code") == code
    expect reply.is_closed()
    expect tanks() == []
  })
}

test "a line that's too long is refused" {
  with_server(() => {
    expect call("sales", "tanks", "[{" ".repeat(4_096)}]") == "error -32600"
  })
}

test "the longest line has 4,096 bytes, not counting its newline" {
  with_tanks([mild, sharp], () => {
    line = `{"jsonrpc":"2.0","id":1,"method":"reservations"}`
    expect ask("sales", line.pad_end(4_096) + "\n") == "[]"
    expect send("sales", line.pad_end(4_097) + "\n")
      == [`{"jsonrpc":"2.0","id":null,"error":{"code":-32600,"message":"the line is too long"}}`]
  })
}

test "half a line closes its connection after 30 seconds, with no message" {
  with_tanks([mild, sharp], () => {
    early = write_bytes("sales", `{"jsonrpc":`, 29s)
    expect early.bytes().is_empty() and not early.is_closed()
    late = write_bytes("sales", "", 2s)
    expect late.bytes().is_empty() and late.is_closed()
  })
}

test "an offer waits for its answer, until the connection has been silent for an hour" {
  (silence, is_closed, taken) = each((59m, false, 50), (65m, true, 0))
  with_tanks([mild, sharp], () => {
    callback = only(send("sales", blend(1, "a", 100, `"acidity":{"max":0.5}`)))
    wait(silence, jumps: 10)
    expect write_bytes("sales", answer_line(callback, yes), 1s).is_closed() == is_closed
    expect tanks() == [mild.reserving(taken), sharp.reserving(taken)]
  })
}

// ## Starting and stopping

test "a second server on the same data exits with 3, and leaves the first alone" {
  with_tanks([mild, sharp], () => {
    expect run_command("--listen 127.0.0.1:8091").exit_code == 3
    expect tanks() == [mild, sharp]
  })
}

test "a server with no --listen exits with 2" {
  with_tanks([mild, sharp], () => { expect run_command("").exit_code == 2 })
}

test "a shutdown doesn't wait for an idle client" {
  with_server(() => {
    expect call("sales", "tanks") == "[]"
    since = checkpoint()
    send_sigterm()
    expect since.exit_codes() == [0]
    elapsed_ms = checkpoint().at - since.at
    expect elapsed_ms < 1000
  })
}
