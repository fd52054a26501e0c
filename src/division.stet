// How one metered volume is divided among the blocks whose valves were open.
import json { Json }
import ./calendar
import ./units { Day, Id, Liters, LitersPerHour, MeteredLiters, Time }

// The water that passed a meter between two times.
pub data Volume { from: Time, to: Time, liters: MeteredLiters }
  where 0s < to - from <= longest_volume, "must end after it begins, and within 31 days"

pub Volume is Json

pub const longest_volume = 745h  // 31 days, even if the clocks go back.

// A time during which a valve was open.
pub data Opening { block: Id, liters_per_hour: LitersPerHour, from: Moment, to: Moment }

// Some of a meter's water, and where it went. With no block, it's a possible leak.
pub data Portion { day: Day, block: Id?, liters: Liters }
pub Portion is Json { writes_null = true }

spec fn is_during(opening: Opening, volume: Volume) -> Bool {
  opening.from < opening.to and opening.from < volume.to and volume.from < opening.to
}

spec fn was_open(block: Id, volume: Volume, openings: [Opening]) -> Bool {
  any opening in openings { opening.block == block and is_during(opening, volume) }
}

spec fn stayed_open(volume: Volume, openings: [Opening]) -> Bool {
  any opening in openings { opening.from <= volume.from and volume.to <= opening.to }
}

// `openings` are those of the meter's valves. A leak is dated on the day that the volume begins.
pub fn divide(volume: Volume, openings: [Opening]) -> List<Portion> {
  // Every liter goes to exactly one place.
  claim result.sum(portion => portion.liters) == volume.liters

  // A block gets nothing unless one of its valves was open. So if none was, it's all a leak.
  claim every portion in result {
    if portion.block is some(block) { was_open(block, volume, openings) }
  }

  // There's no false alarm while a valve stays open.
  claim if stayed_open(volume, openings) {
    every portion in result { portion.block is not none }
  }

  during = clipped(openings, volume)
  draws = draws_of(during)
  leak = possible_leak(volume, closed_time(volume, during), rated_liters(draws))
  var portions = share_out(volume.liters - leak, draws)
  if leak > 0 {
    portions.push(Portion { day: calendar.day_of(volume.from), block: none, liters: leak })
  }

  portions
}

// Divides several of one meter's volumes, and adds up each block's and each leak's day.
pub fn divide_all(volumes: [Volume], openings: [Opening]) -> List<Portion> {
  claim result.sum(portion => portion.liters) == volumes.sum(volume => volume.liters)

  var portions = List<Portion>()
  for volume in volumes { portions.append(divide(volume, openings)) }

  merged(portions)
}

spec fn liters_to(block: Id?, day: Day, portions: [Portion]) -> Int {
  portions.sum(portion => if portion.block == block and portion.day == day {
    portion.liters
  } else {
    0
  })
}

// Adds up the portions that have the same day and place, in order of day, and leaves out zeros.
pub fn merged(portions: [Portion]) -> List<Portion> {
  claim result.sum(portion => portion.liters) == portions.sum(portion => portion.liters)
  claim every day: Day {
    every block: Id? {
      liters_to(block, day, result) == liters_to(block, day, portions)
    }
  }

  var sums = List<Portion>()
  in_order = portions.sorted_by(portion => (portion.day, portion.block else ""))
  for done, portion in in_order {
    invariant every day: Day {
      every block: Id? {
        liters_to(block, day, sums) == liters_to(block, day, in_order[..done])
      }
    }

    if sums.last() is some(last) and last.day == portion.day and last.block == portion.block {
      sums[sums.size - 1].liters += portion.liters
    } else if portion.liters > 0 {
      sums.push(portion)
    }
  }

  sums
}

// The parts of the openings that fall within the volume's time.
fn clipped(openings: [Opening], volume: Volume) -> List<Opening> {
  claim every part in result { volume.from <= part.from < part.to <= volume.to }
  claim every part in result { was_open(part.block, volume, openings) }
  claim if stayed_open(volume, openings) { stayed_open(volume, result) }

  var parts = List<Opening>()
  for opening in openings {
    (from, to) = (max(opening.from, volume.from), min(opening.to, volume.to))
    if from < to { parts.push(Opening { ..opening, from, to }) }
  }

  parts
}

// For how much of the volume's time every valve was closed.
fn closed_time(volume: Volume, during: [Opening]) -> Duration {
  proved require every part in during { volume.from <= part.from < part.to <= volume.to }
  claim if stayed_open(volume, during) { result == 0s }

  in_order = during.sorted_by(opening => opening.from)
  var closed = 0s, reached: Moment = volume.from
  for done, opening in in_order {
    invariant volume.from <= reached <= volume.to
    invariant every i in 0..done { in_order[i].to <= reached }
    invariant if stayed_open(volume, in_order) { closed == 0s }

    if opening.from > reached { closed += opening.from - reached }
    reached = max(reached, opening.to)
  }

  closed + (volume.to - reached)
}

// What a block's valves would let through on one day at their rated flows. The weight is in liters
// per hour times milliseconds.
data Draw { block: Id, day: Day, weight: Int }

fn draws_of(during: [Opening]) -> List<Draw> {
  claim every draw in result {
    any opening in during { opening.block == draw.block }
  }

  var draws = List<Draw>()
  for opening in during {
    var from = opening.from
    while from < opening.to {
      day = calendar.day_of(from)
      to = min(opening.to, calendar.end_of(day))
      weight = opening.liters_per_hour * (to - from).micros().ceil_div(1_000)
      match draws.find_last_where(draw => draw.day == day and draw.block == opening.block) {
        some(at) => draws[at].weight += weight
        none => draws.push(Draw { block: opening.block, day, weight })
      }

      from = to
    }
  }

  draws
}

fn rated_liters(draws: [Draw]) -> Liters { draws.sum(draw => draw.weight).ceil_div(1h.ms()) }

// A meter doesn't say when in its interval the water flowed. Water counts as leaked only if an even
// flow would put it in the closed time, and the open valves' rated flows can't explain it either.
fn possible_leak(volume: Volume, closed: Duration, rated: Liters) -> Liters {
  claim result <= volume.liters
  claim if closed == 0s or rated >= volume.liters { result == 0 }
  claim if closed == volume.to - volume.from and rated == 0 { result == volume.liters }

  length = volume.to - volume.from
  even_share = volume.liters.mul_div(closed.micros(), length.micros(), :floor)
    else panic("the closed time is part of the volume's")
  min(even_share, max(volume.liters - rated, 0))
}

type WholeLiters = Decimal(0)

// Each share is rounded down, and the liters left over go to the shares that lost the most.
fn share_out(liters: Liters, draws: [Draw]) -> List<Portion> {
  claim result.sum(portion => portion.liters) == liters
  claim every portion in result {
    any draw in draws { portion.block == some(draw.block) }
  }

  if liters == 0 { return [] }
  shares = WholeLiters.units(liters).split_by_weights(draws.map(draw => draw.weight))
    else panic("water that didn't leak had an open valve")
  var portions = List<Portion>()
  for i, draw in draws {
    portions.push(Portion { day: draw.day, block: draw.block, liters: shares[i].units })
  }

  portions
}
