// What an order asks for: a volume, and an acceptable range for each property.
import json { Json }
import ./oil { Hundredths, Level, Property }

pub type Volume = Int where 1 <= it <= oil.max_liters

// Both ends are included, and an end that's left out is no limit.
pub data Range { min: Level? = none, max: Level? = none }
  where (min else 0) <= (max else oil.max_level), "has a min that's above its max"

pub fn Range.low(self) -> Level { @min else 0 }

pub fn Range.high(self) -> Level { @max else oil.max_level }

pub data Target {
  liters: Volume,
  acidity: Range = Range {},
  fruitiness: Range = Range {},
  harvest: Range = Range {},
  cost: Range = Range {},
}

pub Target is Json

pub fn Target.range(self, property: Property) -> Range {
  match property {
    :acidity => @acidity
    :fruitiness => @fruitiness
    :harvest => @harvest
    :cost => @cost
  }
}

pub fn Target.with_range(self, property: Property, range: Range) -> Target {
  match property {
    :acidity => Target { ..self, acidity: range }
    :fruitiness => Target { ..self, fruitiness: range }
    :harvest => Target { ..self, harvest: range }
    :cost => Target { ..self, cost: range }
  }
}

// Moves each end out by this many hundredths, or as far as a level can go.
pub fn Range.widened(self, by: Size) -> Range {
  step = Hundredths.units(by)
  Range {
    min: @min.map(least => Level(max(least - step, 0))),
    max: @max.map(most => Level(min(most + step, oil.max_level))),
  }
}

// The narrowest range that holds both this one and the levels from `low` to `high`.
pub fn Range.stretched_to(self, low: Level, high: Level) -> Range {
  Range { min: @min.map(least => min(least, low)), max: @max.map(most => max(most, high)) }
}

// Whether this asks for no more liters than `wanted`, and no range of it is any narrower.
pub spec fn Target.relaxes(self, wanted: Target) -> Bool {
  @liters <= wanted.liters
    and @acidity.covers(wanted.acidity)
    and @fruitiness.covers(wanted.fruitiness)
    and @harvest.covers(wanted.harvest)
    and @cost.covers(wanted.cost)
}

spec fn Range.covers(self, other: Range) -> Bool {
  @low() <= other.low() and other.high() <= @high()
}
