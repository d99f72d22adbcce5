// What a caller is offered for an order, and what their answer agrees to.
import json { Json }
import ./blending { fits, Stock }
import ./recipe { is_allowed, Recipe }
import ./relaxing
import ./target { Target, Volume }

// With `search_limit`, a recipe for the order may exist, but none was found in time.
pub type Shortfall = impossible | search_limit
pub Shortfall is Json

pub type Terms = as_ordered(Recipe) | relaxed(reason: Shortfall, alternatives: List<Recipe>)

pub type Offer { pub readonly wanted: Target, pub readonly terms: Terms }
  // A recipe that's offered as ordered is for exactly the order's volume and ranges.
  claim if @terms is :as_ordered(recipe) { recipe.target == @wanted }
  // **Alternatives** differ from the order, but never by more liters or a narrower range. One that
  // changes a limit on the draws only raises `max_tanks`.
  claim if @terms is :relaxed(_, alternatives) {
    not alternatives.is_empty() and every recipe in alternatives {
      recipe.target != @wanted and is_alternative(recipe.target, @wanted)
    }
  }
  // No target is offered twice.
  claim if @terms is :relaxed(_, alternatives) { has_no_target_twice(alternatives) }

spec fn has_no_target_twice(recipes: [Recipe]) -> Bool {
  every j in 0..recipes.size {
    every i in 0..j { recipes[i].target != recipes[j].target }
  }
}

spec fn is_alternative(offered: Target, wanted: Target) -> Bool {
  offered.relaxes(wanted) or offered.only_adds_tanks(wanted)
}

// Returns none if no tank qualifies.
pub fn Offer.plan(stock: Stock, wanted: Target) -> Offer? {
  claim if result is some(offer) { offer.wanted == wanted }
  claim (result is none) == every free in stock { not is_allowed(free, wanted) }

  // **Plans** use only the free oil that they were made from.
  claim if result is some(offer) {
    every recipe in offer.recipes() { fits(recipe, stock) }
  }

  qualifying: Stock = stock.filter(free => free.suits(wanted))
  if qualifying.is_empty() { return none }
  reason: Shortfall = match blending.cheapest(qualifying, wanted) {
    :found(recipe) => return Offer { wanted, terms: :as_ordered(recipe) }
    :impossible => :impossible
    :gave_up => :search_limit
  }

  alternatives = alternatives_to(qualifying, wanted)
  if alternatives.is_empty() {
    panic("with every range dropped, any tank that qualifies will do")
  }

  // The search for alternatives can come across a recipe that the first search gave up on.
  for recipe in alternatives {
    if recipe.target == wanted { return Offer { wanted, terms: :as_ordered(recipe) } }
  }

  Offer { wanted, terms: :relaxed(reason, alternatives) }
}

fn alternatives_to(stock: Stock, wanted: Target) -> List<Recipe> {
  claim every recipe in result {
    fits(recipe, stock) and is_alternative(recipe.target, wanted)
  }

  claim has_no_target_twice(result)

  // If no range can help, given the free oil and the limits, both the volume and the ranges give
  // way.
  liters = Volume.of(blending.most_liters(stock, wanted)) else return []
  var alternatives = List<Recipe>()
  if relaxing.smaller_volume(stock, wanted) is some(recipe) { alternatives.push(recipe) }
  var others = relaxing.looser_ranges(stock, Target { ..wanted, liters })
  if relaxing.more_tanks(stock, wanted) is some(recipe) { others.push(recipe) }
  for recipe in others {
    if alternatives.all(other => other.target != recipe.target) { alternatives.push(recipe) }
  }

  alternatives
}

pub fn Offer.recipes(self) -> List<Recipe> {
  // Claims about these recipes cover every one that could be accepted.
  claim every answer: Answer {
    if @accepted_by(answer) is some(accepted) { result.has(accepted.recipe) }
  }

  match @terms {
    :as_ordered(recipe) => [recipe]
    :relaxed(_, alternatives) => alternatives
  }
}

// **Every offer** can be pumped and labeled as the order asked, whatever else has given way.
pub proof fn offers_keep_the_orders_limits(offer: Offer) {
  claim every recipe in offer.recipes() {
    every draw in recipe.draws { is_allowed(draw, offer.wanted) }
  }
}

// ## The caller's answer

pub type Answer = accept | choose(Int) | decline

// Only `Offer.accepted_by` makes one, and oil can't be reserved without it.
pub type Accepted { pub readonly wanted: Target, pub readonly recipe: Recipe }

pub fn Offer.accepted_by(self, answer: Answer) -> Accepted? {
  // **Agreement.** A recipe for anything but the order itself is the one that the caller picked.
  claim if result is some(accepted) and accepted.recipe.target != @wanted {
    answer is :choose(index)
      and @terms is :relaxed(_, alternatives)
      and alternatives.get(index) == accepted.recipe
  }

  // **More tanks** than the order allowed take a choice, of an alternative that shows how many.
  claim if result is some(accepted)
      and @wanted.max_tanks is some(allowed)
      and accepted.recipe.draws.size > allowed {
    answer is :choose(index)
      and @terms is :relaxed(_, alternatives)
      and alternatives.get(index) == accepted.recipe
      and accepted.recipe.target.max_tanks is some(shown)
      and accepted.recipe.draws.size <= shown
  }

  claim if result is some(accepted) { accepted.wanted == @wanted }

  // Declining takes nothing, and a yes is never lost.
  claim if answer is :decline { result is none }
  claim if answer is :accept and @terms is :as_ordered(recipe) { result?.recipe == recipe }
  claim if answer is :choose(index) and @terms is :relaxed(_, alternatives) {
    result?.recipe == alternatives.get(index)
  }

  recipe = match (@terms, answer) {
    (:as_ordered(recipe), :accept) => recipe
    (:relaxed(_, alternatives), :choose(index)) => try alternatives.get(index)
    else => return none
  }

  Accepted { wanted: @wanted, recipe }
}
