// The methods that are answered at once. A write is answered when it's safely on disk.
import json { Json }
import server/saved_state
import ./oil { Level, Liters, Name, Oil }
import ./refusal { Refusal }
import ./rpc
import ./state { change, database, State }
import ./target { Volume }
import ./views

data SetTank is Json { tank: Name, liters: Liters, oil: Oil }
data SetPrice is Json { tank: Name, cost: Level }
data DrawOff is Json { tank: Name, liters: Volume }
data OneTank is Json { tank: Name }
data OneOrder is Json { order: Name }

// Returns the line that answers the request.
pub fn respond(request: rpc.Request) -> Text fails rpc.Error | Refusal {
  // **A reservation ends** only in the way that a request names, and for the order that it names.
  claim before State.release(_, order) { asks(request, "release", order) }
  claim before State.pour(_, order) { asks(request, "pour", order) }

  // **A `set_price` request** sets the price that it names, and never restates or removes a tank.
  claim before State.set_price(_, tank, cost) {
    request.method == "set_price" and rpc.says(request.params_text(), SetPrice { tank, cost })
  }

  claim if succeeds and request.method == "set_price" { State.set_price returned _ }
  claim if request.method == "set_price" {
    State.set_tank never called and State.remove_tank never called
  }

  // **A `draw_off` request** takes the liters that it names from the tank as its change finds it,
  // and never restates, reprices or removes a tank.
  claim before State.draw_off(_, tank, liters) {
    request.method == "draw_off" and rpc.says(request.params_text(), DrawOff { tank, liters })
  }

  claim if succeeds and request.method == "draw_off" { State.draw_off returned _ }
  claim if request.method == "draw_off" {
    State.set_tank never called and State.set_price never called and State.remove_tank never called
  }

  // A request makes at most one change.
  claim saved_state.Database.change.calls.size <= 1

  // A write that isn't saved is never reported as done.
  claim if succeeds
      and request.method is "set_tank" | "set_price" | "draw_off" | "remove_tank" | "release"
        | "pour" {
    saved_state.Database.change returned _
  }

  match request.method {
    "tanks" => return rpc.result_line(request.id, views.of_tanks(database.state()))
    "reservations" => {
      return rpc.result_line(request.id, database.state().reservations.all().keys())
    }
    "reservation" => {
      order = request.read_params<OneOrder>().order
      reservation = database.state().reservation(order)
      return rpc.result_line(request.id, views.of_reservation(order, reservation))
    }
    "set_tank" => {
      params = request.read_params<SetTank>()
      change(state => state.set_tank(params.tank, params.liters, params.oil))
    }
    "set_price" => {
      params = request.read_params<SetPrice>()
      change(state => state.set_price(params.tank, params.cost))
    }
    "draw_off" => {
      params = request.read_params<DrawOff>()
      change(state => state.draw_off(params.tank, params.liters))
    }
    "remove_tank" => {
      tank = request.read_params<OneTank>().tank
      change(state => state.remove_tank(tank))
    }
    "release" => {
      order = request.read_params<OneOrder>().order
      change(state => state.release(order))
    }
    "pour" => {
      order = request.read_params<OneOrder>().order
      change(state => state.pour(order))
    }
    else => fail rpc.unknown_method()
  }

  rpc.result_line(request.id, true)
}

spec fn asks(request: rpc.Request, method: Str, order: Name) -> Bool {
  request.method == method and rpc.says(request.params_text(), OneOrder { order })
}
