import ./samples { mix }
import ./target { Range }

test "a recipe is sent with its target, its averages and its cost" {
  wanted = Target { liters: 7, acidity: Range { max: 0.40 } }
  recipe = Recipe.of(wanted, mix(5, 2)) else panic("that meets the target")
  expect json.encode(of_reservation("a", Reservation { wanted, recipe }))
    == `{"order":"a","is_relaxed":false,"recipe":{`
      + `"target":{"liters":7,"acidity":{"max":0.40},"fruitiness":{},"harvest":{},"cost":{}},`
      + `"draws":[{"tank":"mild","liters":5},{"tank":"sharp","liters":2}],`
      + `"blend":{"acidity":0.3714,"fruitiness":3.8571,"harvest":2025.7143,"cost":7.1429},`
      + `"total_cost":50.00}}`
}
