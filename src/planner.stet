// Plans one connection's orders on helper threads, so that it can go on reading meanwhile.
import cores
import json { RawJson }
import tasks
import ./offer { Offer }
import ./oil { Name }
import ./state { database }
import ./target { Target }

const orders_at_once = 4

// An open `blend` call, and its request's id.
pub data Call { id: RawJson, order: Name, wanted: Target }

// There's no offer if there was no free oil.
pub data Plan { call: Call, offer: Offer? }

pub shared port Planner = Queues { notify, add, next, finish, has_news, take_plans }

pub type Queues { changed: tasks.Notify, waiting: Deque<Call> = Deque(), plans: List<Plan> = [] }

pub fn new() -> Queues { Queues { changed: tasks.Notify.new() } }

// This is woken whenever there's a call to plan, or news for the connection.
fn Queues.notify(self) -> tasks.Notify { @changed }

fn Queues.add(edit self, take call: Call) {
  @waiting.push_back(call)
  @changed.wake_all()
}

fn Queues.next(edit self) -> Call? { @waiting.pop_front() }

fn Queues.finish(edit self, take plan: Plan) {
  @plans.push(plan)
  @changed.wake_all()
}

fn Queues.has_news(self) -> Bool { not @plans.is_empty() }

fn Queues.take_plans(edit self) -> List<Plan> { replace(edit @plans, []) }

// Runs until it's canceled. These are plain tasks and not a pool, so that a panic ends the
// connection, and doesn't leave a call unanswered forever.
pub fn run() { tasks.each_index(orders_at_once, _ => plan_calls()) }

fn plan_calls() {
  while Planner.notify().wait_for_item(() => Planner.next()) is :ok(call) {
    stock = database.state().stock()
    wanted = call.wanted
    offer = cores.compute(() => Offer.plan(stock, wanted)) else return
    Planner.finish(Plan { call, offer })
  }
}
