// Handles one connection: it reads each message, and sends responses and callbacks.
import net
import tasks
import server/listener
import ./calls { Calls }
import ./methods
import ./planner { Planner }
import ./refusal { Refusal }
import ./rpc

const max_line_size = 4_096

pub const options: listener.Options = listener.Options {
  idle_timeout: 1h,
  request_read_timeout: 30s,
  shutdown_timeout: 4s,
  files_per_connection: 0,
  memory_per_connection: 32 << 20,  // its open offers, and a few searches
}

pub fn handle_connection(edit connection: listener.Connection) {
  with Planner = planner.new() {
    tasks.cancel_when(() => converse(edit connection), () => planner.run())
  }
}

// Only this task reads and writes the socket, so answers take effect in the order they were sent.
fn converse(edit connection: listener.Connection) {
  var calls = Calls.new()
  news = Planner.notify()
  loop {
    calls.catch_up()
    connection.send(calls.take_output())
    connection.mark_idle()  // Open calls hold no oil, so a shutdown doesn't wait for them.
    line = connection.read_line_or(max_line_size, news, () => Planner.has_news()) else continue

    // A bad line closes the connection, since the client may be speaking some other protocol.
    message = rpc.parse(line) catch e { return connection.send(rpc.error_line(none, e)) }
    match message {
      :request(request) => connection.send(respond(edit calls, request))
      :response(response) => calls.hear_answer(response)
    }
  }
}

// Returns nothing for a `blend` call that's now open, since it's answered later.
fn respond(edit calls: Calls, request: rpc.Request) -> Text {
  {
    if request.method != "blend" { return methods.respond(request) }
    calls.open(request)
    ""
  } catch e {
    match e {
      rpc.Error(error) => rpc.error_line(request.id, error)
      Refusal(reason) => rpc.error_line(request.id, rpc.refused(reason))
    }
  }
}

pub fn send_goodbye(socket: net.Conn, reason: listener.EndReason) {
  match reason {
    :too_long => {
      _ = Net.write(socket, rpc.error_line(none, rpc.invalid_request("the line is too long")))
    }
    :full | :draining | :idle | :stopped(_) | :closed | :aborted => {}
  }
}
