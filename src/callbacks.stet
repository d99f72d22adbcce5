// The callbacks that the server makes during a `blend` call, and the answers that it takes.
import json { Json, RawJson }
import ./blend_call { Call }
import ./offer { Answer, Offer, Shortfall }
import ./oil { Name }
import ./rpc
import ./views { RecipeView }

data Confirm is Json { call: RawJson, order: Name, recipe: RecipeView }
data Relax is Json { call: RawJson, order: Name, reason: Shortfall, alternatives: List<RecipeView> }
data Withdrawn is Json { call: RawJson, order: Name, callback: Int }

pub fn offer_line(id: Int, call: Call, offer: Offer) -> Text {
  match offer.terms {
    :as_ordered(recipe) => {
      params = Confirm { call: call.id, order: call.order, recipe: views.of_recipe(recipe) }
      rpc.request_line(id, "confirm", params)
    }
    :relaxed(reason, recipes) => {
      alternatives = recipes.map(views.of_recipe)
      rpc.request_line(id, "relax", Relax {
        call: call.id,
        order: call.order,
        reason,
        alternatives,
      })
    }
  }
}

pub fn withdrawn_line(id: Int, call: Call) -> Text {
  rpc.notification_line("withdrawn", Withdrawn { call: call.id, order: call.order, callback: id })
}

data Reply is Json { accept: Bool?, choice: Int? }

spec fn says(response: rpc.Response, reply: Reply) -> Bool {
  response.result is some(sent) and rpc.says(sent.text(), reply)
}

// Returns none if the answer isn't clear. An error declines, as a client with no `relax` sends one.
pub fn read_answer(response: rpc.Response) -> Answer? {
  // **Answers.** Only a `choice` by itself is read as a choice, and only a plain yes as a yes.
  claim if result is some(:choose(index)) { says(response, Reply { accept: none, choice: index }) }
  claim every index: Int {
    if says(response, Reply { accept: none, choice: index }) { result == :choose(index) }
  }

  claim (result == :accept) == says(response, Reply { accept: true, choice: none })
  claim (result == :decline)
    == (response.result is none or says(response, Reply { accept: false, choice: none }))

  sent = response.result else return :decline
  reply = json.decode_strict<Reply>(sent.text()) catch _ { return none }
  match (reply.accept, reply.choice) {
    (some(true), none) => :accept
    (some(false), none) => :decline
    (none, some(index)) => :choose(index)
    else => none
  }
}
