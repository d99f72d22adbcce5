// The callbacks that the server makes during a `blend` call, and the answers that it takes.
import json { Json, RawJson }
import ./blend_call { Call }
import ./offer { Answer, Offer, Shortfall }
import ./oil { Name }
import ./rpc
import ./views { RecipeView }

data Confirm is Json { call: RawJson, order: Name, recipe: RecipeView }
data Relax is Json { call: RawJson, order: Name, reason: Shortfall, alternatives: List<RecipeView> }
data Withdrawn is Json { call: RawJson, order: Name, callback: Int }

pub fn offer_line(id: Int, call: Call, offer: Offer) -> Text {
  // **A callback** shows its offer's recipes, in the order that a choice counts them. Only a recipe
  // for the order itself is sent as a `confirm`.
  claim if offer.terms is :as_ordered(recipe) {
    any rpc.request_line<Confirm>(sent_id, method, params) returned line {
      line == result
        and sent_id == id
        and method == "confirm"
        and identical(params.call, call.id)
        and params.order == call.order
        and views.shows(params.recipe, recipe)
    }
  }

  claim if offer.terms is :relaxed(_, recipes) {
    any rpc.request_line<Relax>(sent_id, method, params) returned line {
      line == result
        and sent_id == id
        and method == "relax"
        and identical(params.call, call.id)
        and params.order == call.order
        and params.alternatives.size == recipes.size
        and every i, recipe in recipes { views.shows(params.alternatives[i], recipe) }
    }
  }

  match offer.terms {
    :as_ordered(recipe) => {
      params = Confirm { call: call.id, order: call.order, recipe: views.of_recipe(recipe) }
      rpc.request_line(id, "confirm", params)
    }
    :relaxed(reason, recipes) => {
      alternatives = recipes.map(views.of_recipe)
      rpc.request_line(id, "relax", Relax {
        call: call.id,
        order: call.order,
        reason,
        alternatives,
      })
    }
  }
}

pub fn withdrawn_line(id: Int, call: Call) -> Text {
  rpc.notification_line("withdrawn", Withdrawn { call: call.id, order: call.order, callback: id })
}

data Reply is Json { accept: Bool?, choice: Int? }

spec fn says(response: rpc.Response, reply: Reply) -> Bool {
  response.result is some(sent) and rpc.says(sent.text(), reply)
}

// Returns none if the answer isn't clear. An error declines, as a client with no `relax` sends one.
pub fn read_answer(response: rpc.Response) -> Answer? {
  // **Answers.** Only a `choice` by itself is read as a choice, and only a plain yes as a yes.
  claim if result is some(:choose(index)) { says(response, Reply { accept: none, choice: index }) }
  claim every index: Int {
    if says(response, Reply { accept: none, choice: index }) { result == :choose(index) }
  }

  claim (result == :accept) == says(response, Reply { accept: true, choice: none })
  claim (result == :decline)
    == (response.result is none or says(response, Reply { accept: false, choice: none }))

  sent = response.result else return :decline
  reply = json.decode_strict<Reply>(sent.text()) catch _ { return none }
  match (reply.accept, reply.choice) {
    (some(true), none) => :accept
    (some(false), none) => :decline
    (none, some(index)) => :choose(index)
    else => none
  }
}
