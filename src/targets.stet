// Whether a block ended a day as thirsty as the manager wanted.
import json { Json }
import ./units { Capacity, Liters, Target }

// A day is incomplete until it's over, its evaporation has come in and its watering is metered.
pub type Standing = in_range | too_dry | too_wet | no_target | incomplete

// Both ends of a target are in range. The comparison is exact, and not of a rounded percentage.
// `closing` and `capacity` may be in any one unit.
pub fn standing(
  closing: Liters,
  capacity: Capacity,
  target: Target?,
  is_complete: Bool,
) -> Standing {
  claim (result is :in_range)
    == (is_complete
      and target is some(range)
      and range.low_percent * capacity <= closing * 100 <= range.high_percent * capacity)

  claim is_complete or result is :incomplete | :no_target

  // Nobody is told to water a full block, or to hold back on an empty one.
  claim if result is :too_dry { closing < capacity }
  claim if result is :too_wet { closing > 0 }

  range = target else return :no_target
  if not is_complete { return :incomplete }
  if closing * 100 < range.low_percent * capacity { return :too_dry }
  if closing * 100 > range.high_percent * capacity { :too_wet } else { :in_range }
}

// How many days had each standing.
pub data Tally { in_range: Int, too_dry: Int, too_wet: Int, no_target: Int, incomplete: Int }
pub Tally is Json

pub fn tally(days: [Standing]) -> Tally {
  Tally {
    in_range: days.count(day => day is :in_range),
    too_dry: days.count(day => day is :too_dry),
    too_wet: days.count(day => day is :too_wet),
    no_target: days.count(day => day is :no_target),
    incomplete: days.count(day => day is :incomplete),
  }
}
