// blend-planner --listen HOST:PORT [--data DIR]
//
// Plans olive oil blends from shared tanks. README.md describes the protocol.
import cli
import net
import system
import tasks
import server/listener
import server/saved_state
import ./calls
import ./methods
import ./state { database }
import ./talk

// **Only an answer** to a callback reserves oil, and `hear_answer` proves what it reserves.
claim never uses state.State.reserve except [calls.save_reservation]
claim never uses calls.save_reservation except [calls.Calls.hear_answer]

// These two prove that a `blend` call is only told of a reservation that's on disk.
claim never uses calls.Calls.complete except [calls.Calls.hear_answer, calls.Calls.plan]

// An order is only released or poured by a request, and never by a timeout or a lost connection.
claim never uses state.State.release except [methods.respond]
claim never uses state.State.pour except [methods.respond]

// Oil is only drawn off by a request.
claim never uses state.State.draw_off except [methods.respond]

data Options is cli.Cli {
  listen: net.Address,  // where clients connect
  data: cli.File?,      // the folder for tanks and orders (data by default)
}

fn run_listener(address: net.Address) {
  has_listened = listener.serve(
    address.host,
    address.port,
    talk.options,
    port => Console.line("listening on {address.line_with_port(port)}"),
    connection => talk.handle_connection(edit connection),
    talk.send_goodbye,
  )
  if not has_listened { tasks.quit(1) }
}

// The exit code is 2 for a bad option, 3 if the data is in use, 4 if it's damaged, and 1 for any
// other failure.
fn main() {
  system.private_file_modes()  // so that this machine's other users can't read what it saves
  options = cli.read<Options>("blend-planner")
  folder: Path = options.data?.path() else "data"
  with saved_state.Store = database.open_in(folder, saved_state.Options {}) {
    database.upkeep().run(() => run_listener(options.listen))
  }
}
