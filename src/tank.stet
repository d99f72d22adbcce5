// One tank. Other modules can't write its fields, and each method makes its own checks.
import server/store
import ./oil { Level, Liters, Oil }
import ./recipe { Draw }
import ./refusal { Refusal }

pub type Tank {
  pub readonly liters: Liters,
  pub readonly oil: Oil,
  pub readonly reserved: Liters = 0,
}
  // **Tanks** never have more reserved than they hold.
  claim @reserved <= @liters

pub Tank is Equal
pub Tank is store.Row

pub fn Tank.new(liters: Liters, oil: Oil) -> Tank { Tank { liters, oil } }

pub fn Tank.free(self) -> Liters { @liters - @reserved }

// A recipe is only good for the oil and the price that it was planned with.
pub fn Tank.can_supply(self, draw: Draw) -> Bool { draw.oil == @oil and draw.liters <= @free() }

pub fn Tank.reserve(edit self, draw: Draw) {
  claim succeeds == (draw.oil == old @oil and old @reserved + draw.liters <= old @liters)
  claim self
    == if succeeds { Tank { ..old self, reserved: old @reserved + draw.liters } } else { old self }

  if not @can_supply(draw) { fail Refusal.oil_reserved }
  @reserved += draw.liters
}

// Says what the tank now holds. Reserved oil has to stay, but its price may change.
pub fn Tank.set(edit self, liters: Liters, oil: Oil) {
  claim @reserved == old @reserved
  claim succeeds
    == (old @reserved == 0 or (liters >= old @reserved and oil.is_same_but_for_cost(old @oil)))
  claim if succeeds { @liters == liters and @oil == oil } else { self == old self }
  claim if @reserved > 0 {
    @oil.acidity == old @oil.acidity
      and @oil.fruitiness == old @oil.fruitiness
      and @oil.harvest == old @oil.harvest
  }

  if liters < @reserved or (@reserved > 0 and not oil.is_same_but_for_cost(@oil)) {
    fail Refusal.oil_reserved
  }

  @liters = liters
  @oil = oil
}

pub fn Tank.set_price(edit self, cost: Level) { @oil.cost = cost }

// Takes free oil out of the tank. Reserved oil has to stay.
pub fn Tank.draw_off(edit self, liters: Liters) {
  if liters > @liters { fail Refusal.not_enough_oil }
  @set(@liters - liters, @oil)
}

// Makes reserved oil free again.
pub fn Tank.release(edit self, liters: Liters) {
  require liters <= @reserved
  claim @reserved == old @reserved - liters and @liters == old @liters and @oil == old @oil

  @reserved -= liters
}

// Takes reserved oil out of the tank.
pub fn Tank.pour(edit self, liters: Liters) {
  require liters <= @reserved
  claim @reserved == old @reserved - liters and @liters == old @liters - liters and @oil == old @oil

  @reserved -= liters
  @liters -= liters
}
