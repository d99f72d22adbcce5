// What an order asks for: a volume, and an acceptable range for each property.
import json { Json }
import ./oil { Level, Property }

pub type Volume = Int where 1 <= it <= oil.max_liters

// Both ends are included, and an end that's left out is no limit.
pub data Range { min: Level? = none, max: Level? = none }
  where (min else 0) <= (max else oil.max_level), "has a min that's above its max"

pub fn Range.low(self) -> Level { @min else 0 }

pub fn Range.high(self) -> Level { @max else oil.max_level }

pub data Target {
  liters: Volume,
  acidity: Range = Range {},
  fruitiness: Range = Range {},
  harvest: Range = Range {},
  cost: Range = Range {},
}

pub Target is Json

pub fn Target.range(self, property: Property) -> Range {
  match property {
    :acidity => @acidity
    :fruitiness => @fruitiness
    :harvest => @harvest
    :cost => @cost
  }
}
