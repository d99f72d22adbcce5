// One connection's open `blend` calls. Each is either with the planner, or waiting for the answer
// to a callback. An offer holds no oil, so a call is planned again whenever its oil is taken.
import server/saved_state
import ./blend_call { Call }
import ./callbacks
import ./offer { Accepted, Answer, Offer }
import ./oil { Name }
import ./planner { Plan, Planner }
import ./recipe { Recipe }
import ./refusal { Refusal }
import ./rpc
import ./state { change, database, Reservation, State }
import ./views

const max_open_calls = 256

type Callback { call: Call, offer: Offer }
  // An offer is for its own call's order, as that was sent.
  claim @offer.wanted == @call.wanted

pub type Calls {
  being_planned: Int = 0,
  unanswered: Map<Int, Callback> = Map(),
  last_callback_id: Int = 0,
  output: Text = "",
}
  // **Callback ids** aren't reused, and an open callback never changes. So a late or repeated
  // answer can't accept another offer.
  claim every id, _ in @unanswered { id <= @last_callback_id }
  claim every method { @last_callback_id >= old @last_callback_id }
  claim every method {
    every id, callback in @unanswered {
      id > old @last_callback_id or identical((old @unanswered).get(id), some(callback))
    }
  }

pub fn Calls.new() -> Calls { Calls {} }

// Returns the lines that are waiting to be sent.
pub fn Calls.take_output(edit self) -> Text { replace(edit @output, "") }

pub fn Calls.open(edit self, request: rpc.Request) {
  call = Call.read(request)

  // A poured order is reported as that, even if there's no room for another call.
  if is_poured(call) { return @refuse(call, :already_poured) }
  if @being_planned + @unanswered.size >= max_open_calls { fail Refusal.too_many_calls }
  @plan(call)
}

fn is_poured(call: Call) -> Bool { database.state().poured.has(call.order) }

// Always plans for the order as it was sent, since an agreement covers only its own offer.
fn Calls.plan(edit self, call: Call) {
  claim identical(@unanswered, old @unanswered)
  claim before Calls.complete(_, told, reservation) { is_saved(told, reservation) }

  earlier = database.state().earlier_reservation(call.order, call.wanted) catch reason {
    return @refuse(call, reason)
  }

  if earlier is some(reservation) { return @complete(call, reservation) }
  @being_planned += 1
  Planner.add(call)
}

// Withdraws the offers that are out of date, and makes those that have been planned.
pub fn Calls.catch_up(edit self) {
  plans = Planner.take_news()
  @update_offers(database.state(), plans)
}

fn Calls.update_offers(edit self, state: State, plans: [Plan]) {
  // **No offer stays open** if this state can't supply it, or its order is reserved or poured.
  claim every _, callback in @unanswered { is_current(state, callback.call, callback.offer) }

  ids = @unanswered.keys()
  for done, id in ids {
    invariant every open, callback in @unanswered {
      ids[done..].has(open) or is_current(state, callback.call, callback.offer)
    }

    if is_current(state, @unanswered[id].call, @unanswered[id].offer) { continue }
    if @unanswered.swap_remove(id) is some(callback) { @withdraw(id, callback.call) }
  }

  for Plan { call, offer, had_free_oil } in plans {
    @being_planned -= 1
    match offer {
      some(planned) if is_current(state, call, planned) => {
        @make_offer(Callback { call, offer: planned })
      }
      none if state.is_name_free(call.order) => {
        @refuse(call, if had_free_oil { :no_oil_fits } else { :no_oil })
      }
      else => @plan(call)  // Another call was accepted while this one was being planned.
    }
  }
}

// An offer that still fits is left alone, since taking other oil can't make a better one possible.
fn is_current(state: State, call: Call, offer: Offer) -> Bool {
  // Whatever the caller accepts can then be reserved.
  claim if result {
    state.reservations.row(call.order) is none
      and not state.poured.has(call.order)
      and every answer: Answer {
        if offer.accepted_by(answer) is some(accepted) { state.can_supply(accepted.recipe) }
      }
  }

  state.is_name_free(call.order) and offer.recipes().all(recipe => state.can_supply(recipe))
}

fn Calls.make_offer(edit self, take callback: Callback) {
  // The offer that's kept under an id is the one that's sent with it.
  claim @last_callback_id == old @last_callback_id + 1
  claim identical(@unanswered.get(@last_callback_id), some(old callback))
  claim @output
    == old @output
      + callbacks.offer_line(@last_callback_id, (old callback).call, (old callback).offer)

  @last_callback_id += 1
  @output.add(callbacks.offer_line(@last_callback_id, callback.call, callback.offer))
  @unanswered[@last_callback_id] = callback
}

fn Calls.withdraw(edit self, id: Int, call: Call) {
  @output.add(callbacks.withdrawn_line(id, call))
  @plan(call)
}

// An answer to a callback that isn't open is ignored, since it may have crossed a withdrawal.
pub fn Calls.hear_answer(edit self, response: rpc.Response) {
  spec asked = (old self).callback_for(response)

  // **An answer** closes its own callback and no other, and does nothing if that isn't open.
  claim if asked is none { identical(self, old self) }
  claim @callback_for(response) is none
  claim every id, _ in old @unanswered { @unanswered.has(id) or id == response.id.text().to_int() }

  // It asks for one reservation if it accepts that callback's offer, and otherwise for none.
  claim save_reservation.calls.size == if agreed_to(asked, response) is none { 0 } else { 1 }
  claim before save_reservation(order, accepted) {
    asked is some(callback)
      and order == callback.call.order
      and accepted.wanted == callback.call.wanted
      and accepted.recipe == agreed_to(asked, response)
  }

  // Once that's saved, and no sooner, its call is answered with that very recipe.
  claim before Calls.complete(_, told, reservation) { is_saved(told, reservation) }
  claim every save_reservation(_, _) returned outcome {
    if outcome is some(saved) {
      asked is some(callback)
        and saved.wanted == callback.call.wanted
        and saved.recipe == agreed_to(asked, response)
        and @output == old @output + reservation_line(callback.call, saved)
    }
  }

  id = response.id.text().to_int() else return
  Callback { call, offer } = @unanswered.swap_remove(id) else return
  answer = callbacks.read_answer(response) else return @turn_down(id, call, :bad_answer)
  if answer is :decline { return @turn_down(id, call, :declined) }
  accepted = offer.accepted_by(answer) else return @turn_down(id, call, :bad_answer)

  reserved = save_reservation(call.order, accepted) catch reason { return @refuse(call, reason) }

  if reserved is some(reservation) { @complete(call, reservation) } else { @withdraw(id, call) }
}

// An answer can be read before a pour is noticed, and its call still has to hear of the pour.
fn Calls.turn_down(edit self, id: Int, call: Call, reason: Refusal) {
  if is_poured(call) { @withdraw(id, call) } else { @refuse(call, reason) }
}

spec fn Calls.callback_for(self, response: rpc.Response) -> Callback? {
  @unanswered.get(try response.id.text().to_int())
}

// The recipe that a response agrees to, if any.
spec fn agreed_to(asked: Callback?, response: rpc.Response) -> Recipe? {
  match ((try asked).offer.terms, try callbacks.read_answer(response)) {
    (:as_ordered(recipe), :accept) => recipe
    (:relaxed(_, alternatives), :choose(index)) => alternatives.get(index)
    else => none
  }
}

// Returns none if the offer is out of date.
fn save_reservation(order: Name, accepted: Accepted) -> Reservation? {
  claim if succeeds and result is some(saved) {
    saved.wanted == accepted.wanted and saved.recipe == accepted.recipe
  }

  claim if succeeds { saved_state.Database.change returned _ }
  claim before State.reserve(_, name, taken) { name == order and identical(taken, accepted) }

  change(state => state.reserve(order, accepted))
}

// Whether the store has saved or shown this reservation, for this call's order and target.
spec fn is_saved(call: Call, reservation: Reservation) -> Bool {
  was_saved = any save_reservation(order, _) returned some(saved) {
    order == call.order and saved == reservation
  }

  was_read = any saved_state.Database<State>.state(_) returned seen {
    seen.reservations.row(call.order) == reservation
  }

  reservation.wanted == call.wanted and (was_saved or was_read)
}

fn Calls.complete(edit self, call: Call, reservation: Reservation) {
  claim @output == old @output + reservation_line(call, reservation)

  @output.add(reservation_line(call, reservation))
}

fn reservation_line(call: Call, reservation: Reservation) -> Text {
  claim any rpc.result_line<views.ReservationView>(id, view) returned line {
    line == result
      and identical(id, call.id)
      and view.order == call.order
      and views.shows(view.recipe, reservation.recipe)
  }

  rpc.result_line(call.id, views.of_reservation(call.order, reservation))
}

fn Calls.refuse(edit self, call: Call, reason: Refusal) {
  @output.add(rpc.error_line(call.id, rpc.refused(reason)))
}
