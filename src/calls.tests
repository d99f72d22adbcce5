// These tests stand in for the planner and the connection, to choose when a plan is finished and
// when a change is noticed. In main.tests, both happen at once.
import system { FakeDisk }
import ./client { field, only }
import ./samples { mild }
import ./target { Target, Volume }

with Fs, Disk, FileInfo, FileControl = FakeDisk.new()

fn Calls.hear(edit self, line: Str) {
  match rpc.parse(line) {
    :request(request) => @open(request)
    :response(response) => @hear_answer(response)
  }
}

fn Calls.sent(edit self) -> List<Text> { @take_output().lines().map(line => "{line}") }

fn finish_next_plan() {
  if Planner.next() is some(call) { Planner.finish(Plan(call, database.state().stock())) }
}

// Another connection orders, accepts and pours.
fn pour_elsewhere(order: Name, liters: Volume) {
  planned = Offer.plan(database.state().stock(), Target { liters })
  _ = save_reservation(order, planned?.accepted_by(:accept) else panic("there's no recipe"))
  change(state => state.pour(order))
}

test "a call that's being planned during its order's pour gets no offer"
    with Planner = planner.new(), saved_state.Store = database.open_in("data") {
  liters = each(40, 100)  // The second leaves no free oil.
  change(state => state.set_tank("mild", 100, mild))
  var calls = Calls.new()
  calls.hear(client.blend(1, "a", liters, "1"))
  pour_elsewhere("a", liters)
  finish_next_plan()
  calls.catch_up()
  expect field(only(calls.sent()), "error.code") == "12"
}
