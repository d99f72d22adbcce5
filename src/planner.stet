// Plans one connection's orders on helper threads, so that it can go on reading meanwhile. It
// also wakes the connection when the saved state changes.
import cores
import tasks
import ./blend_call { Call }
import ./blending { Stock }
import ./offer { Offer }
import ./state { database }

const orders_at_once = 4

// There's no offer if no tank qualified.
pub type Plan {
  pub readonly call: Call,
  pub readonly offer: Offer?,
  pub readonly had_free_oil: Bool,
}
  claim if @offer is some(offer) { offer.wanted == @call.wanted }

pub fn Plan.new(take call: Call, stock: Stock) -> Plan {
  offer = Offer.plan(stock, call.wanted)
  Plan { call, offer, had_free_oil: not stock.is_empty() }
}

pub shared port Planner = Queues { notify, add, next, finish, note_change, has_news, take_news }

pub type Queues {
  changed: tasks.Notify,
  waiting: Deque<Call> = Deque(),
  plans: List<Plan> = [],
  has_state_changed: Bool = false,
}

pub fn new() -> Queues { Queues { changed: tasks.Notify.new() } }

// This is woken whenever there's a call to plan, or news for the connection.
fn Queues.notify(self) -> tasks.Notify { @changed }

fn Queues.add(edit self, take call: Call) {
  @waiting.push_back(call)
  @changed.wake_all()
}

fn Queues.next(edit self) -> Call? { @waiting.pop_front() }

fn Queues.finish(edit self, take plan: Plan) {
  @plans.push(plan)
  @changed.wake_all()
}

fn Queues.note_change(edit self) {
  @has_state_changed = true
  @changed.wake_all()
}

fn Queues.has_news(self) -> Bool { @has_state_changed or not @plans.is_empty() }

// Returns the finished plans. Read the saved state after this call, so as not to miss a change.
fn Queues.take_news(edit self) -> List<Plan> {
  @has_state_changed = false
  replace(edit @plans, [])
}

// Runs until it's canceled. These are plain tasks and not a pool, so that a panic ends the
// connection, and doesn't leave a call unanswered forever.
pub fn run() {
  _ = tasks.all(() => watch_state(), () => tasks.each_index(orders_at_once, _ => plan_calls()))
}

fn watch_state() {
  loop {
    seen = database.state().revision
    Planner.note_change()
    news = database.watch(state => state.revision != seen) catch _ {
      panic("reading a field in memory doesn't fail")
    }

    if not news.key.wait_until(forever, () => news.is_due()) { return }
  }
}

fn plan_calls() {
  while Planner.notify().wait_for_item(() => Planner.next()) is :ok(call) {
    stock = database.state().stock()
    plan = cores.compute(() => Plan(call, stock)) else return
    Planner.finish(plan)
  }
}
