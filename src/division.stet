// How one metered volume is divided among the blocks whose valves were open.
import json { Json }
import ./calendar
import ./units { Allowance, Day, Id, Liters, LitersPerHour, MeteredLiters, Time }

// The water that passed a meter between two times.
pub data Volume { from: Time, to: Time, liters: MeteredLiters }
  where 0s < to - from <= longest_volume, "must end after it begins, and within 31 days"

pub Volume is Json

pub const longest_volume = 745h  // 31 days, even if the clocks go back.

pub data Span { from: Moment, to: Moment }

pub fn Volume.span(self) -> Span { Span { from: @from, to: @to } }

// A time during which a valve was open.
pub data Opening { valve: Id, block: Id, liters_per_hour: LitersPerHour, from: Moment, to: Moment }

// Some of a meter's water, and where it went. With no block, it's a possible leak.
pub data Portion { day: Day, block: Id?, liters: Liters }
pub Portion is Json { writes_null = true }

pub spec fn Opening.has(self, moment: Moment) -> Bool { @from <= moment < @to }
pub spec fn Volume.has(self, moment: Moment) -> Bool { @from <= moment < @to }
pub spec fn Span.has(self, moment: Moment) -> Bool { @from <= moment < @to }

pub spec fn is_all_closed(moment: Moment, openings: [Opening]) -> Bool {
  every opening in openings { not opening.has(moment) }
}

// Whether one of the block's valves was open on this day, at a moment of the span.
pub spec fn was_open(block: Id, day: Day, span: Span, openings: [Opening]) -> Bool {
  any moment: Moment {
    span.has(moment)
      and calendar.is_on(moment, day)
      and any opening in openings { opening.block == block and opening.has(moment) }
  }
}

// Whether every valve was closed at some moment of this day that's in the span.
pub spec fn was_all_closed(day: Day, span: Span, openings: [Opening]) -> Bool {
  any moment: Moment {
    span.has(moment) and calendar.is_on(moment, day) and is_all_closed(moment, openings)
  }
}

pub spec fn stayed_closed(span: Span, openings: [Opening]) -> Bool {
  every moment: Moment {
    if span.has(moment) { is_all_closed(moment, openings) }
  }
}

// Whether a span's water may be counted on this day, for this block or else as a leak. A block
// gets nothing on a day when its valves were closed. There's no false alarm on a day when some
// valve was always open, even if they took turns.
pub spec fn may_get(block: Id?, day: Day, span: Span, openings: [Opening]) -> Bool {
  opaque
  match block {
    some(id) => was_open(id, day, span, openings)
    none => was_all_closed(day, span, openings)
  }
}

pub spec fn liters_to(block: Id?, day: Day, portions: [Portion]) -> Int {
  portions.sum(portion => if portion.block == block and portion.day == day {
    portion.liters
  } else {
    0
  })
}

pub spec fn leaked(portions: [Portion]) -> Int {
  portions.sum(portion => if portion.block is none { portion.liters } else { 0 })
}

// `openings` are those of the meter's valves. A leak is spread evenly over the time when they were
// all closed.
pub fn divide(volume: Volume, openings: [Opening], allowance: Allowance) -> List<Portion> {
  // Every liter goes to exactly one place, which may get it.
  claim result.sum(portion => portion.liters) == volume.liters
  claim every portion in result { may_get(portion.block, portion.day, volume.span(), openings) }

  // Flow while every valve is closed is all a leak, whatever the allowance.
  claim if stayed_closed(volume.span(), openings) { leaked(result) == volume.liters }

  // Otherwise the allowance takes away all of the possible leak, or none of it.
  claim leaked(result)
    == if leak_in(volume, openings) > allowance or stayed_closed(volume.span(), openings) {
      leak_in(volume, openings)
    } else {
      0
    }

  // No burst pipe is hidden: the blocks get at most the allowance of what may have leaked.
  claim result.sum(portion => portion.liters) - leaked(result)
    <= volume.liters - leak_in(volume, openings) + allowance

  divide_by(volume, Usage.of(volume.span(), openings), allowance)
}

// A volume's possible leak, before any allowance. Only claims use this.
fn leak_in(volume: Volume, openings: [Opening]) -> Liters {
  Usage.of(volume.span(), openings).leak_in(volume)
}

// What a meter's valves did from the start of a volume `until` some moment, which is all that
// dividing it takes. `leaks` and `closed` are of the time when every one was closed.
pub data Usage { until: Moment, draws: List<Draw>, leaks: List<Draw>, closed: Duration }

pub spec fn Usage.keeps_leaks_apart(self) -> Bool {
  @draws.all(draw => draw.block is not none) and @leaks.all(draw => draw.block is none)
}

pub fn Usage.of(span: Span, openings: [Opening]) -> Usage {
  require span.from < span.to
  claim result.keeps_leaks_apart()
  claim every draw in result.draws { may_get(draw.block, draw.day, span, openings) }
  claim every draw in result.leaks { may_get(draw.block, draw.day, span, openings) }
  claim result.draws.is_empty() == stayed_closed(span, openings)
  claim if stayed_closed(span, openings) { result.closed == span.to - span.from }

  during = clipped(openings, span)
  gaps = closed_spans(span, during)
  closed = gaps.sum(gap => gap.to - gap.from)
  Usage { until: span.to, draws: draws_of(during), leaks: leak_draws(gaps), closed }
}

// Joins two that meet at midnight. The result is what `Usage.of` gives for both spans at once, with
// the draws in the same order, since that settles who gets an odd liter.
pub fn Usage.followed_by(self, next: Usage) -> Usage {
  claim every draw in result.draws { @draws.has(draw) or next.draws.has(draw) }

  Usage {
    until: next.until,
    draws: (@draws + next.draws).sorted_by(draw => draw.first_valve else ""),
    leaks: @leaks + next.leaks,
    closed: @closed + next.closed,
  }
}

fn Usage.leak_in(self, volume: Volume) -> Liters {
  possible_leak(volume, @closed, rated_liters(@draws))
}

// `usage` is that of the volume's whole time.
pub fn divide_by(volume: Volume, usage: Usage, allowance: Allowance) -> List<Portion> {
  claim result.sum(portion => portion.liters) == volume.liters
  claim every portion in result {
    any draw in usage.draws + usage.leaks {
      portion.block == draw.block and portion.day == draw.day
    }
  }

  // As in `divide`, however the usage was gathered.
  claim if usage.keeps_leaks_apart() {
    leaked(result)
      == if usage.draws.is_empty() {
        volume.liters
      } else if usage.leak_in(volume) > allowance {
        usage.leak_in(volume)
      } else {
        0
      }
  }

  possible = usage.leak_in(volume)

  // Drippers can only have run over their rating if a valve was open.
  leak = if possible <= allowance and not usage.draws.is_empty() { 0 } else { possible }
  share_out(volume.liters - leak, usage.draws) + share_out(leak, usage.leaks)
}

// Divides several of one meter's volumes, and adds up each block's and each leak's day.
pub fn divide_all(volumes: [Volume], openings: [Opening], allowance: Allowance) -> List<Portion> {
  claim result.sum(portion => portion.liters) == volumes.sum(volume => volume.liters)
  claim every portion in result {
    any volume in volumes { may_get(portion.block, portion.day, volume.span(), openings) }
  }

  // One volume's water doesn't go to a place that only another's may.
  claim every day: Day {
    every block: Id? {
      liters_to(block, day, result) <= most_for(block, day, volumes, openings)
    }
  }

  claim leaked(result) >= flow_while_closed(volumes, openings)

  var portions = List<Portion>()
  for done, volume in volumes {
    invariant leaked(portions) >= flow_while_closed(volumes[..done], openings)
    invariant every day: Day {
      every block: Id? {
        liters_to(block, day, portions) <= most_for(block, day, volumes[..done], openings)
      }
    }

    portions.append(divide(volume, openings, allowance))
  }

  merged(portions)
}

spec fn most_for(block: Id?, day: Day, volumes: [Volume], openings: [Opening]) -> Int {
  volumes.sum(volume => if may_get(block, day, volume.span(), openings) {
    volume.liters
  } else {
    0
  })
}

spec fn flow_while_closed(volumes: [Volume], openings: [Opening]) -> Int {
  volumes.sum(volume => if stayed_closed(volume.span(), openings) { volume.liters } else { 0 })
}

// Adds up the portions that have the same day and place, in order of day, and leaves out zeros.
pub fn merged(portions: [Portion]) -> List<Portion> {
  claim result.sum(portion => portion.liters) == portions.sum(portion => portion.liters)
  claim every day: Day {
    every block: Id? {
      liters_to(block, day, result) == liters_to(block, day, portions)
    }
  }

  claim leaked(result) == leaked(portions)
  claim every sum in result {
    sum.liters > 0
      and any portion in portions { portion.day == sum.day and portion.block == sum.block }
  }

  var sums = List<Portion>()
  in_order = portions.sorted_by(portion => (portion.day, portion.block else ""))
  for done, portion in in_order {
    invariant every day: Day {
      every block: Id? {
        liters_to(block, day, sums) == liters_to(block, day, in_order[..done])
      }
    }

    invariant leaked(sums) == leaked(in_order[..done])
    invariant every sum in sums {
      sum.liters > 0 and any each in portions { each.day == sum.day and each.block == sum.block }
    }

    if sums.last() is some(last) and last.day == portion.day and last.block == portion.block {
      sums[sums.size - 1].liters += portion.liters
    } else if portion.liters > 0 {
      sums.push(portion)
    }
  }

  sums
}

// The parts of the openings that fall within the span.
pub fn clipped(openings: [Opening], span: Span) -> List<Opening> {
  claim every part in result { span.from <= part.from < part.to <= span.to }
  claim every part in result {
    any opening in openings {
      opening.block == part.block and opening.from <= part.from and part.to <= opening.to
    }
  }

  claim every moment: Moment {
    if span.has(moment) and is_all_closed(moment, result) { is_all_closed(moment, openings) }
  }

  var parts = List<Opening>()
  for opening in openings {
    (from, to) = (max(opening.from, span.from), min(opening.to, span.to))
    if from < to { parts.push(Opening { ..opening, from, to }) }
  }

  parts
}

// The parts of the span when every valve was closed.
fn closed_spans(span: Span, during: [Opening]) -> List<Span> {
  proved require span.from < span.to
  proved require every part in during { span.from <= part.from < part.to <= span.to }
  claim every gap in result { is_gap(gap, span, during) }
  claim if during.is_empty() { result == [span] }

  in_order = during.sorted_by(opening => opening.from)
  var gaps = List<Span>(), reached: Moment = span.from
  for done, opening in in_order {
    invariant span.from <= reached <= span.to
    invariant every i in 0..done { in_order[i].to <= reached }

    if opening.from > reached { gaps.push(Span { from: reached, to: opening.from }) }
    reached = max(reached, opening.to)
  }

  if reached < span.to { gaps.push(Span { from: reached, to: span.to }) }
  gaps
}

spec fn is_gap(gap: Span, span: Span, openings: [Opening]) -> Bool {
  span.from <= gap.from
    and gap.to <= span.to
    and every opening in openings { opening.to <= gap.from or gap.to <= opening.from }
}

// The share that a block, or else a leak, has on one day. The weight is a flow in liters per hour,
// times milliseconds. A block's draw is ranked by the first of its valves that was open.
pub data Draw { block: Id?, day: Day, first_valve: Id?, weight: Int }

spec fn runs_on(day: Day, from: Moment, to: Moment) -> Bool {
  any moment: Moment { from <= moment < to and calendar.is_on(moment, day) }
}

// What each block's valves would let through on each day, at their rated flows.
fn draws_of(during: [Opening]) -> List<Draw> {
  claim if during.any(opening => opening.from < opening.to) { result.size > 0 }
  claim every draw in result {
    any opening in during {
      draw.block == some(opening.block) and runs_on(draw.day, opening.from, opening.to)
    }
  }

  var draws = List<Draw>()
  for opening in during {
    span = Span { from: opening.from, to: opening.to }
    add_flow(edit draws, opening.block, opening.valve, opening.liters_per_hour, span)
  }

  draws
}

// A leak is taken to be steady, so only the time counts, and any flow would do.
fn leak_draws(gaps: [Span]) -> List<Draw> {
  claim every draw in result {
    draw.block is none and any gap in gaps { runs_on(draw.day, gap.from, gap.to) }
  }

  var draws = List<Draw>()
  for gap in gaps { add_flow(edit draws, none, none, 1, gap) }
  draws
}

// Adds a steady flow to the draw of each day that it runs on.
fn add_flow(
  edit draws: List<Draw>,
  block: Id?,
  valve: Id?,
  liters_per_hour: LitersPerHour,
  span: Span,
) {
  claim draws.size >= old draws.size and (draws.size > 0 or span.to <= span.from)
  claim every i, draw in draws {
    if i < old draws.size {
      draw.block == (old draws)[i].block and draw.day == (old draws)[i].day
    } else {
      draw.block == block and runs_on(draw.day, span.from, span.to)
    }
  }

  var from = span.from
  while from < span.to {
    invariant span.from <= from and (draws.size > 0 or from == span.from)

    day = calendar.day_of(from)
    to = min(span.to, calendar.end_of(day))
    if to <= from { panic("a day ends after each of its moments") }
    weight = liters_per_hour * (to - from).micros().ceil_div(1_000)
    match draws.find_last_where(draw => draw.day == day and draw.block == block) {
      some(at) => draws[at].weight += weight
      none => draws.push(Draw { block, day, first_valve: valve, weight })
    }

    from = to
  }
}

fn rated_liters(draws: [Draw]) -> Liters { draws.sum(draw => draw.weight).ceil_div(1h.ms()) }

// A meter doesn't say when in its interval the water flowed. Water counts as leaked only if an even
// flow would put it in the closed time, and the open valves' rated flows can't explain it either.
fn possible_leak(volume: Volume, closed: Duration, rated: Liters) -> Liters {
  claim result <= volume.liters
  claim if closed == 0s or rated >= volume.liters { result == 0 }
  claim if closed == volume.to - volume.from and rated == 0 { result == volume.liters }

  length = volume.to - volume.from
  even_share = volume.liters.mul_div(closed.micros(), length.micros(), :floor)
    else panic("the closed time is part of the volume's")
  min(even_share, max(volume.liters - rated, 0))
}

type WholeLiters = Decimal(0)

// Each share is rounded down, and the liters left over go to the shares that lost the most.
fn share_out(liters: Liters, draws: [Draw]) -> List<Portion> {
  claim result.sum(portion => portion.liters) == liters
  claim every portion in result {
    any draw in draws { portion.block == draw.block and portion.day == draw.day }
  }

  if liters == 0 { return [] }
  shares = WholeLiters.units(liters).split_by_weights(draws.map(draw => draw.weight))
    else panic("credited water had an open valve, and a leak had a time with none")
  var portions = List<Portion>()
  for i, draw in draws {
    portions.push(Portion { day: draw.day, block: draw.block, liters: shares[i].units })
  }

  portions
}
