// Handles one connection: it reads each message, and sends the response.
import net
import server/listener
import ./methods
import ./refusal { Refusal }
import ./rpc

const max_line_size = 4_096

pub const options: listener.Options = listener.Options {
  idle_timeout: 1h,
  request_read_timeout: 30s,
  shutdown_timeout: 4s,
  files_per_connection: 0,
}

pub fn handle_connection(edit connection: listener.Connection) {
  loop {
    connection.mark_idle()  // A shutdown doesn't wait for a connection that is between requests.
    line = connection.read_line(max_line_size)

    // A bad line closes the connection, since the client may be speaking some other protocol.
    request = rpc.parse(line) catch e { return connection.send(rpc.error_line(none, e)) }
    connection.send(respond(request))
  }
}

fn respond(request: rpc.Request) -> Text {
  methods.respond(request) catch e {
    match e {
      rpc.Error(error) => rpc.error_line(request.id, error)
      Refusal(reason) => rpc.error_line(request.id, rpc.refused(reason))
    }
  }
}

pub fn send_goodbye(socket: net.Conn, reason: listener.EndReason) {
  match reason {
    :too_long => {
      _ = Net.write(socket, rpc.error_line(none, rpc.invalid_request("the line is too long")))
    }
    :full | :draining | :idle | :stopped(_) | :closed | :aborted => {}
  }
}
