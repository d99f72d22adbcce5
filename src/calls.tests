// These tests stand in for the planner and the connection, to choose when a plan is finished and
// when a change is noticed. In a scene, both happen at once.
import system { FakeDisk, FakeEnv }
import ./client { field, only }
import ./samples { mild }
import ./target { Target, Volume }

with Fs, Disk, FileInfo, FileControl = FakeDisk.new(), Env = FakeEnv {}

fn Calls.hear(edit self, line: Str) {
  match rpc.parse(line) {
    :request(request) => @open(request)
    :response(response) => @hear_answer(response)
  }
}

fn Calls.sent(edit self) -> List<Text> { @take_output().lines().map(line => "{line}") }

fn next_plan() -> Plan? { Plan(try Planner.next(), database.state().stock()) }

fn finish_plans() {
  while next_plan() is some(plan) { Planner.finish(plan) }
}

// Another connection orders, and accepts if there's enough oil.
fn reserve_elsewhere(order: Name, liters: Volume) {
  planned = Offer.plan(database.state().stock(), Target { liters })
  if planned?.accepted_by(:accept) is some(accepted) { _ = save_reservation(order, accepted) }
}

fn pour_elsewhere(order: Name, liters: Volume) {
  reserve_elsewhere(order, liters)
  change(state => state.pour(order))
}

test "a call that's being planned during its order's pour gets no offer"
    with Planner = planner.new(), saved_state.Store = database.open_in("data") {
  liters = each(40, 100)  // The second leaves no free oil.
  change(state => state.set_tank("mild", 100, mild))
  var calls = Calls.new()
  calls.hear(client.blend(1, "a", liters, `"acidity":{"max":1}`))
  pour_elsewhere("a", liters)
  finish_plans()
  calls.catch_up()
  expect field(only(calls.sent()), "error.code") == "12"
}

// ## Any timing

type Order = a | b
type Index = Int where 0 <= it <= 2

table Reply | text: Str {
  yes       | `{"accept":true}`
  first     | `{"choice":0}`
  no        | `{"accept":false}`
}

type Step =
  | order(Order, wants_all: Bool)
  | start_plan
  | finish_plan
  | catch_up
  | answer(callbacks_ago: Index, Reply)
  | reserve_elsewhere(Order)
  | pour_elsewhere(Order)
  | release(Order)

type Steps = List<Step> where it.size <= 40

// One connection, and what its client knows. `open_orders` and `offered` go by a call's id.
type Session {
  calls: Calls = Calls.new(),
  started: Deque<Plan> = Deque(),
  open_orders: Map<Text, Order> = Map(),
  offered: Set<Text> = Set(),
  callbacks: List<Text> = [],
  poured: Set<Order> = Set(),
}

fn Session.act(edit self, id: Int, step: Step) {
  match step {
    :order(order, wants_all) => {
      @open_orders["{id}"] = order
      liters = if wants_all { 100 } else { 50 }
      @calls.hear(client.blend(id, order.name, liters, `"acidity":{"max":1}`))
    }
    :start_plan => if next_plan() is some(plan) { @started.push_back(plan) }
    :finish_plan => if @started.pop_front() is some(plan) { Planner.finish(plan) }
    :catch_up => @calls.catch_up()
    :answer(ago, reply) => if @callbacks.reversed().get(ago) is some(callback) {
      @calls.hear(client.answer_line(callback, reply.text))
    }
    :reserve_elsewhere(order) => reserve_elsewhere(order.name, 50)
    :pour_elsewhere(order) => {
      pour_elsewhere(order.name, 50) catch _ { return }
      expect @poured.add(order)
    }
    :release(order) => change(state => state.release(order.name)) catch _ {}
  }

  for line in @calls.sent() { @hear(line) }
  expect @poured.all(order => not database.state().reservations.has(order.name))
}

fn Session.hear(edit self, line: Str) {
  method = field(line, "method")
  call = field(line, if method == "" { "id" } else { "params.call" })
  is_poured = @poured.has(@open_orders.get(call) else panic("that call isn't open"))
  match method {
    "" => {
      expect (field(line, "error.code") == "12") == is_poured
      expect not (is_poured and @offered.has(call))
      @open_orders.swap_remove(call)
    }
    `"withdrawn"` => @offered.swap_remove(call)
    else => {
      expect not is_poured
      @offered.add(call)
      @callbacks.push(line)
    }
  }
}

fn play(steps: [Step]) {
  with Planner = planner.new(), saved_state.Store = database.open_in("data") {
    change(state => state.set_tank("mild", 100, mild))
    var session = Session {}
    for id, step in steps { session.act(id, step) }

    for plan in session.started { Planner.finish(plan) }
    finish_plans()
    session.act(steps.size, :catch_up)
    expect session.open_orders.all((_, order) => not session.poured.has(order))
  }
}

const get_offer: List<Step> = [:order(:a, false), :start_plan, :finish_plan, :catch_up]

test "whatever the timing, a poured order's calls lose their offers and end with error 12" (
  steps: Steps,
) {
  // One call has an offer and another is waiting, so that even a short list has a race in it.
  waiting: List<Step> = [:order(:a, false)]
  play(get_offer + waiting + steps)
}

test "that includes a call whose answer is read before the pour is noticed" {
  late: List<Step> = [:pour_elsewhere(:a), :answer(0, each(Reply.all))]
  play(get_offer + late)
}
