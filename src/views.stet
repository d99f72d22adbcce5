// The shapes in which tanks, recipes and reservations are sent.
import json { Json }
import ./oil { Hundredths, Liters, Name, Oil, Property }
import ./recipe { Recipe }
import ./state { Reservation, State }
import ./target { Target, Volume }

pub data TankView { tank: Name, liters: Liters, reserved: Liters, oil: Oil }
pub TankView is Json

pub fn of_tanks(state: State) -> List<TankView> {
  state.tanks.all().to_list().map(((name, tank)) => {
    TankView { tank: name, liters: tank.liters, reserved: tank.reserved, oil: tank.oil }
  })
}

pub data DrawView { tank: Name, liters: Volume }

// Rounding an average to more places than a limit has can't take it past that limit.
pub type Average = Decimal(4)
pub data Averages { acidity: Average, fruitiness: Average, harvest: Average, cost: Average }

pub data RecipeView {
  target: Target,
  draws: List<DrawView>,
  blend: Averages,
  total_cost: Hundredths,
}

pub RecipeView is Json

pub fn of_recipe(recipe: Recipe) -> RecipeView {
  RecipeView {
    target: recipe.target,
    draws: recipe.draws.map(draw => DrawView { tank: draw.tank, liters: draw.liters }),
    blend: Averages {
      acidity: average(recipe, :acidity),
      fruitiness: average(recipe, :fruitiness),
      harvest: average(recipe, :harvest),
      cost: average(recipe, :cost),
    },
    total_cost: recipe.total_cost(),
  }
}

fn average(recipe: Recipe, property: Property) -> Average {
  Average.from_ratio(recipe.total(property), 100 * recipe.target.liters, :half_even)
    else panic("an average is a level")
}

pub data ReservationView { order: Name, is_relaxed: Bool, recipe: RecipeView }
pub ReservationView is Json

pub fn of_reservation(order: Name, reservation: Reservation) -> ReservationView {
  is_relaxed = reservation.recipe.target != reservation.wanted
  ReservationView { order, is_relaxed, recipe: of_recipe(reservation.recipe) }
}
