// What's measured about oil, and the limits on those numbers.
import json { Json }

pub const max_tanks = 200
pub const max_liters = 10_000_000

pub type Liters = Int where 0 <= it <= max_liters

// The name of a tank or an order.
pub type Name = Text
  where is_name(it), "must be 1 to 64 letters, digits, dots, dashes or underscores"

fn is_name(text: Str) -> Bool {
  1 <= text.size <= 64
    and text.bytes.all(byte => byte.is_letter() or byte.is_digit() or byte is '.' | '-' | '_')
}

// Measurements are exact decimals, so that a limit is never met or missed by a rounding error.
pub type Hundredths = Decimal(2)
pub const max_level: Hundredths = 10_000
pub type Level = Hundredths where 0 <= it <= max_level

pub type Acidity = Hundredths where 0 <= it <= 100      // percent of free fatty acids
pub type Fruitiness = Hundredths where 0 <= it <= 10    // a tasting panel's score
pub type Harvest = Hundredths where 1900 <= it <= 2200  // a year, with a fraction if it's a mix

// The cost is for one liter.
pub data Oil { acidity: Acidity, fruitiness: Fruitiness, harvest: Harvest, cost: Level }
pub Oil is Json

pub fn Oil.is_same_but_for_cost(self, other: Oil) -> Bool {
  // The rules and the code both call this, so only this claim would notice a mistake in it.
  claim result
    == (@acidity == other.acidity and @fruitiness == other.fruitiness and @harvest == other.harvest)

  self == Oil { ..other, cost: @cost }
}

pub type Property = acidity | fruitiness | harvest | cost
pub Property is Json

pub fn Oil.level(self, property: Property) -> Level {
  match property {
    :acidity => @acidity
    :fruitiness => @fruitiness
    :harvest => @harvest
    :cost => @cost
  }
}
