// What an order asks for: a volume, an acceptable range for each property, and limits on the draws.
import json { Json }
import ./oil { Hundredths, Level, Oil, Property }

pub type Volume = Int where 1 <= it <= oil.max_liters
pub type TankCount = Int where 1 <= it <= oil.max_tanks

// Both ends are included, and an end that's left out is no limit.
pub data Range { min: Level? = none, max: Level? = none }
  where (min else 0) <= (max else oil.max_level), "has a min that's above its max"

pub fn Range.low(self) -> Level { @min else 0 }

pub fn Range.high(self) -> Level { @max else oil.max_level }

fn Range.has(self, level: Level) -> Bool { @low() <= level <= @high() }

// Ranges for the oil in every tank that's used, where a target's own are for the blend's averages.
pub data EachTank {
  acidity: Range = Range {},
  fruitiness: Range = Range {},
  harvest: Range = Range {},
}

pub data Target {
  liters: Volume,
  acidity: Range = Range {},
  fruitiness: Range = Range {},
  harvest: Range = Range {},
  cost: Range = Range {},
  min_draw: Volume? = none,
  max_tanks: TankCount? = none,
  each_tank: EachTank? = none,
} where (min_draw else 1) <= liters, "has a min_draw that's above its liters"

pub Target is Json { null_is_none = false }

pub fn Target.least_draw(self) -> Volume { @min_draw else 1 }

pub fn Target.most_tanks(self) -> TankCount { @max_tanks else oil.max_tanks }

// Whether a recipe may draw on this oil.
pub fn Target.admits(self, contents: Oil) -> Bool {
  ranges = @each_tank else return true
  ranges.acidity.has(contents.acidity)
    and ranges.fruitiness.has(contents.fruitiness)
    and ranges.harvest.has(contents.harvest)
}

pub fn Target.range(self, property: Property) -> Range {
  match property {
    :acidity => @acidity
    :fruitiness => @fruitiness
    :harvest => @harvest
    :cost => @cost
  }
}

pub fn Target.with_range(self, property: Property, range: Range) -> Target {
  match property {
    :acidity => Target { ..self, acidity: range }
    :fruitiness => Target { ..self, fruitiness: range }
    :harvest => Target { ..self, harvest: range }
    :cost => Target { ..self, cost: range }
  }
}

// Moves each end out by this many hundredths, or as far as a level can go.
pub fn Range.widened(self, by: Size) -> Range {
  step = Hundredths.units(by)
  Range {
    min: @min.map(least => Level(max(least - step, 0))),
    max: @max.map(most => Level(min(most + step, oil.max_level))),
  }
}

// The narrowest range that holds both this one and the levels from `low` to `high`.
pub fn Range.stretched_to(self, low: Level, high: Level) -> Range {
  Range { min: @min.map(least => min(least, low)), max: @max.map(most => max(most, high)) }
}

// Whether this asks for no more liters than `wanted`, and no range of it is any narrower. Its
// limits on the draws have to be the same.
pub spec fn Target.relaxes(self, wanted: Target) -> Bool {
  @liters <= wanted.liters
    and @acidity.covers(wanted.acidity)
    and @fruitiness.covers(wanted.fruitiness)
    and @harvest.covers(wanted.harvest)
    and @cost.covers(wanted.cost)
    and @min_draw == wanted.min_draw
    and @max_tanks == wanted.max_tanks
    and @each_tank == wanted.each_tank
}

// Whether this is `wanted` with a higher `max_tanks`, and no other change.
pub spec fn Target.only_adds_tanks(self, wanted: Target) -> Bool {
  @max_tanks is some(raised)
    and wanted.max_tanks is some(allowed)
    and raised > allowed
    and self == Target { ..wanted, max_tanks: raised }
}

spec fn Range.covers(self, other: Range) -> Bool {
  @low() <= other.low() and other.high() <= @high()
}
