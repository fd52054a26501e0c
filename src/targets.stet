// Whether a block ended a day as thirsty as the manager wanted.
import json { Json }
import ./units { Capacity, Fullness, Liters, Target }

// A day is incomplete until it's over, its evaporation has come in and its watering is metered.
pub type Standing = in_range | too_dry | too_wet | no_target | incomplete

// How full a soil is, as an exact fraction.
pub data Level { part: Int, whole: Int } where 0 <= part and 0 < whole

pub fn Level.of_liters(held: Liters, capacity: Capacity) -> Level {
  Level { part: held, whole: capacity }
}

// A percent's units are tenths.
pub fn Level.of_percent(percent: Fullness) -> Level { Level { part: percent.units, whole: 1_000 } }

// Both ends of a target are in range. The comparison is exact, and not of a rounded percentage.
pub fn standing(level: Level, target: Target?, is_complete: Bool) -> Standing {
  claim (result is :in_range)
    == (is_complete
      and target is some(range)
      and range.low_percent * level.whole <= level.part * 100 <= range.high_percent * level.whole)

  claim is_complete or result is :incomplete | :no_target

  // Nobody is told to water a full block, or to hold back on an empty one.
  claim if result is :too_dry { level.part < level.whole }
  claim if result is :too_wet { level.part > 0 }

  range = target else return :no_target
  if not is_complete { return :incomplete }
  if level.part * 100 < range.low_percent * level.whole { return :too_dry }
  if level.part * 100 > range.high_percent * level.whole { :too_wet } else { :in_range }
}

// How many days had each standing.
pub data Tally { in_range: Int, too_dry: Int, too_wet: Int, no_target: Int, incomplete: Int }
pub Tally is Json

pub fn tally(days: [Standing]) -> Tally {
  Tally {
    in_range: days.count(day => day is :in_range),
    too_dry: days.count(day => day is :too_dry),
    too_wet: days.count(day => day is :too_wet),
    no_target: days.count(day => day is :no_target),
    incomplete: days.count(day => day is :incomplete),
  }
}
