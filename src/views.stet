// The shapes in which tanks, recipes and reservations are sent.
import json { Json }
import ./oil { Hundredths, Liters, Name, Oil, Property }
import ./recipe { Recipe }
import ./state { Reservation, State }
import ./target { Range, Target, Volume }

pub data TankView { tank: Name, liters: Liters, reserved: Liters, oil: Oil }
pub TankView is Json

pub fn of_tanks(state: State) -> List<TankView> {
  state.tanks.all().to_list().map(((name, tank)) => {
    TankView { tank: name, liters: tank.liters, reserved: tank.reserved, oil: tank.oil }
  })
}

pub data DrawView { tank: Name, liters: Volume }

// Rounding an average to more places than a limit has can't take it past that limit.
pub type Average = Decimal(4)
pub data Averages { acidity: Average, fruitiness: Average, harvest: Average, cost: Average }

pub data RecipeView {
  target: Target,
  draws: List<DrawView>,
  blend: Averages,
  total_cost: Hundredths,
}

pub RecipeView is Json

// Whether a view has exactly this recipe's target, draws and cost.
pub spec fn shows(view: RecipeView, recipe: Recipe) -> Bool {
  view.target == recipe.target
    and view.total_cost.units == recipe.draws.sum(draw => draw.liters * draw.oil.cost.units)
    and view.draws.size == recipe.draws.size
    and every i, draw in recipe.draws {
      view.draws[i].tank == draw.tank and view.draws[i].liters == draw.liters
    }
}

pub fn of_recipe(recipe: Recipe) -> RecipeView {
  claim shows(result, recipe)

  // **Rounded averages** are still inside the target's ranges.
  claim is_inside(result.blend.acidity, recipe.target.acidity)
  claim is_inside(result.blend.fruitiness, recipe.target.fruitiness)
  claim is_inside(result.blend.harvest, recipe.target.harvest)
  claim is_inside(result.blend.cost, recipe.target.cost)

  RecipeView {
    target: recipe.target,
    draws: recipe.draws.map(draw => DrawView { tank: draw.tank, liters: draw.liters }),
    blend: Averages {
      acidity: average(recipe, :acidity),
      fruitiness: average(recipe, :fruitiness),
      harvest: average(recipe, :harvest),
      cost: average(recipe, :cost),
    },
    total_cost: recipe.total_cost(),
  }
}

spec fn is_inside(level: Average, range: Range) -> Bool {
  (if range.min is some(least) { level.units >= 100 * least.units } else { true })
    and (if range.max is some(most) { level.units <= 100 * most.units } else { true })
}

fn average(recipe: Recipe, property: Property) -> Average {
  claim is_inside(result, recipe.target.range(property))

  per_liter(recipe.total(property), recipe.target.liters)
}

fn per_liter(hundredths: Int, liters: Volume) -> Average {
  // It's off by at most half of the last place.
  claim -liters <= 2 * (result.units * liters - 100 * hundredths) <= liters

  Average.from_ratio(hundredths, 100 * liters, :half_even) else panic("an average is a level")
}

pub data ReservationView { order: Name, is_relaxed: Bool, recipe: RecipeView }
pub ReservationView is Json

pub fn of_reservation(order: Name, reservation: Reservation) -> ReservationView {
  claim result.order == order and shows(result.recipe, reservation.recipe)
  claim result.is_relaxed == (result.recipe.target != reservation.wanted)

  is_relaxed = reservation.recipe.target != reservation.wanted
  ReservationView { order, is_relaxed, recipe: of_recipe(reservation.recipe) }
}

// **The JSON** of a recipe or a reservation loses nothing.
pub proof fn json_reads_back(offered: RecipeView, reserved: ReservationView) {
  claim json.try_decode<RecipeView>(json.encode(offered)) == offered
  claim json.try_decode<ReservationView>(json.encode(reserved)) == reserved
}
