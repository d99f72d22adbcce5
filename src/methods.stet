// The methods that are answered at once. A write is answered when it's safely on disk.
import error
import json { Json }
import server/rules
import ./oil { Liters, Name, Oil }
import ./refusal { Refusal }
import ./rpc
import ./state { database, State }

data SetTank is Json { tank: Name, liters: Liters, oil: Oil }
data TankView is Json { tank: Name, liters: Liters, oil: Oil }

// Returns the line that answers the request.
pub fn respond(request: rpc.Request) -> Text fails rpc.Error | Refusal {
  match request.method {
    "set_tank" => {
      params = request.read_params<SetTank>()
      change(state => state.set_tank(params.tank, params.liters, params.oil))
      rpc.result_line(request.id, true)
    }
    "tanks" => rpc.result_line(request.id, tank_views(database.state()))
    else => fail rpc.unknown_method()
  }
}

fn tank_views(state: State) -> List<TankView> {
  state.tanks.all()
    .to_list()
    .map(((name, tank)) => { TankView { tank: name, liters: tank.liters, oil: tank.oil } })
}

// Saves all of the edits, or none if they're refused.
fn change(apply: pure fn(edit State) fails Refusal uses nothing) fails Refusal {
  database.change(rules.no_caller(), (state, _) => apply(edit state)) catch error.Error(failure) {
    Log.line("can't save a change: {failure}")
    fail Refusal.storage_failed
  }
}
