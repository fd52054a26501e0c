// Where each meter's water went. It's worked out from the events, so a valve's late report moves
// the water that it should.
import json { Json }
import time
import ./calendar
import ./division { Opening, Portion, Span, Usage, Volume, liters_to }
import ./facts
import ./state { Batch, Progress, State, Valve, changed_keys }
import ./units { Day, Id, Liters }
import ./open_times

// What a request may need for the largest report.
pub const most_memory = 1 << 30

// Writers wait for a step of the job, so it reads about so many valve reports at most. That's over
// a day's, for the most valves at their quota.
const reports_per_step = 200_000

// Each volume is compared with all of the openings that it's given, so it gets just its run's.
const volumes_per_run = 50

// Returns one portion for each of these days and each place that the meter's water went to.
pub fn portions(state: State, meter: Id, first: Day, last: Day) -> List<Portion> {
  // A block gets water only on a day when its valve was open, and a leak needs them all closed.
  claim if facts.are_divisions_sound(state) {
    every portion in result { facts.is_explained(state, meter, portion.block, portion.day) }
  }

  // No liter is lost or counted twice, whether its batch is pending or saved.
  claim every portion in result { first <= portion.day <= last }
  claim if facts.are_divisions_sound(state) and facts.covers(state, meter, first, last) {
    result.sum(portion => portion.liters) == facts.metered_liters(state, meter)
  }

  // A day has all that was saved for it, wherever the period begins.
  claim every day: Day {
    every block: Id? {
      if facts.are_divisions_sound(state)
          and first <= day <= last
          and facts.is_settled(state, meter, day) {
        liters_to(block, day, result) == facts.saved_liters(state, meter, block, day)
      }
    }
  }

  // A batch's date is in UTC, where a day in Chile runs into the next.
  earliest = time.date(first.start_of_day() - division.longest_volume)
  dates = earliest.through(calendar.shifted(last, 1))
  spec start = time.epoch_day(earliest)
  prove start == time.epoch_day(first) - 32
  var found = List<Portion>()
  for done, date in dates {
    invariant every portion in found { first <= portion.day <= last }
    invariant if facts.are_divisions_sound(state) {
      every portion in found { facts.is_explained(state, meter, portion.block, portion.day) }
    }

    invariant if facts.are_divisions_sound(state) and facts.covers(state, meter, first, last) {
      found.sum(portion => portion.liters)
        == facts.metered_between(state, meter, start, start + done)
    }

    invariant every day: Day {
      every block: Id? {
        if facts.are_divisions_sound(state)
            and first <= day <= last
            and facts.is_settled(state, meter, day) {
          liters_to(block, day, found)
            == facts.saved_between(state, meter, start, start + done, block, day)
        }
      }
    }

    proof facts.metered_up_to(state, meter, start, date)
    prove every day: Day {
      every block: Id? {
        facts.saved_between(state, meter, start, start + done + 1, block, day)
          == facts.saved_between(state, meter, start, start + done, block, day)
            + if state.batches.row((meter, date)) is some(row) {
              facts.saved_in(row, block, day)
            } else {
              0
            }
      }
    } by {
      facts.saved_up_to(state, meter, start, date, block, day)
    }

    found.append(batch_portions(state, meter, date, first, last))
  }

  prove every day: Day {
    every block: Id? {
      if facts.are_divisions_sound(state) and first <= day <= last {
        facts.saved_between(state, meter, start, start + dates.size, block, day)
          == facts.saved_liters(state, meter, block, day)
      }
    }
  } by {
    facts.none_saved_outside(state, meter, start, start + dates.size, block, day)
  }

  prove if facts.are_divisions_sound(state) and facts.covers(state, meter, first, last) {
    facts.metered_between(state, meter, start, start + dates.size)
      == facts.metered_liters(state, meter)
  } by {
    facts.none_metered_outside(state, meter, first, last, start, start + dates.size)
  }

  division.merged(found)
}

// Whether a report has worked out each meter's water once at most, however many blocks share it.
pub spec fn reads_each_meter_once() -> Bool {
  every id: Id { portions(meter: id).calls.size <= 1 }
}

// Returns what one batch has for these days.
fn batch_portions(
  state: State,
  meter: Id,
  batch: time.Date,
  first: Day,
  last: Day,
) -> List<Portion> {
  claim every portion in result { first <= portion.day <= last }
  claim if facts.are_divisions_sound(state) {
    every portion in result { facts.is_explained(state, meter, portion.block, portion.day) }
  }

  claim if facts.are_divisions_sound(state) and facts.covers(state, meter, first, last) {
    result.sum(portion => portion.liters)
      == if state.batches.row((meter, batch)) is none {
        0
      } else {
        facts.batch_liters(state, meter, batch)
      }
  }

  claim every day: Day {
    every block: Id? {
      if facts.are_divisions_sound(state)
          and first <= day <= last
          and facts.is_settled(state, meter, day) {
        liters_to(block, day, result)
          == if state.batches.row((meter, batch)) is some(row) {
            facts.saved_in(row, block, day)
          } else {
            0
          }
      }
    }
  }

  row = state.batches.get((meter, batch)) else return []
  all = finished(state, meter, batch, row.progress)

  prove if facts.are_divisions_sound(state) {
    every portion in all {
      facts.reaches(batch, portion.day)
        and facts.is_explained(state, meter, portion.block, portion.day)
    }
  } by {
    facts.stays_within_reach(state, meter, batch, all)
  }

  prove every portion in all {
    if facts.are_divisions_sound(state) and facts.covers(state, meter, first, last) {
      first <= portion.day <= last
    }
  } by {
    facts.is_covered(state, meter, first, last, portion.block, portion.day)
  }

  all.filter(portion => first <= portion.day <= last)
}

pub data Leak is Json { meter: Id, day: Day, liters: Liters }

spec fn leaked_at(meter: Id, day: Day, found: [Leak]) -> Int {
  found.sum(leak => if leak.meter == meter and leak.day == day { leak.liters } else { 0 })
}

// Returns every meter's possible leaks.
pub fn leaks(state: State, first: Day, last: Day) -> List<Leak> {
  claim if facts.are_divisions_sound(state) {
    every leak in result { facts.is_explained(state, leak.meter, none, leak.day) }
  }

  claim every meter: Id {
    every day: Day {
      if facts.are_divisions_sound(state)
          and state.devices.row(meter) is some(:meter)
          and first <= day <= last
          and facts.is_settled(state, meter, day) {
        leaked_at(meter, day, result) == facts.saved_liters(state, meter, none, day)
      }
    }
  }

  var found = List<Leak>()
  devices = state.devices.all().to_list()
  for done, (id, device) in devices {
    invariant every leak in found {
      every i in done..devices.size { devices[i].0 != leak.meter }
    }

    invariant every i in 0..done {
      every day: Day {
        if facts.are_divisions_sound(state)
            and devices[i].1 is :meter
            and first <= day <= last
            and facts.is_settled(state, devices[i].0, day) {
          leaked_at(devices[i].0, day, found) == facts.saved_liters(state, devices[i].0, none, day)
        }
      }
    }

    prove every i in 0..devices.size { i == done or devices[i].0 != id }
    prove every day: Day { leaked_at(id, day, found) == 0 }
    if device is :meter {
      found.append(leaks_among(id, portions(state, id, first, last)))
    }
  }

  found
}

fn leaks_among(meter: Id, portions: [Portion]) -> List<Leak> {
  claim every leak in result {
    leak.meter == meter
      and any portion in portions { portion.block is none and portion.day == leak.day }
  }

  claim every other: Id {
    every day: Day {
      leaked_at(other, day, result)
        == if other == meter { liters_to(none, day, portions) } else { 0 }
    }
  }

  portions
    .filter(portion => portion.block is none)
    .map(portion => Leak { meter, day: portion.day, liters: portion.liters })
}

// Saves the next step of a batch's division, which is usually the whole of it.
pub fn settle(edit state: State, key: (Id, time.Date), most_reports: Int = reports_per_step) {
  claim identical(state, State { ..old state, batches: state.batches })
  claim if facts.are_divisions_sound(old state) { facts.saves_only_divisions(old state, state) }

  spec before = state
  row = state.batches.get(key) else panic("a batch that's due is there")
  progress = advanced(state, key.0, key.1, row.progress, most_reports)
  spec saved = progress
  state.batches.put(key, Batch { progress })
  prove if facts.are_divisions_sound(before) { facts.is_progress(state, key.0, key.1, saved) } by {
    facts.batches_alter_nothing(before, state, key.0, key.1)
    facts.stays_right(before, state, key.0, key.1, saved)
  }
}

// Takes the steps that the job hasn't yet.
fn finished(state: State, meter: Id, batch: time.Date, take saved: Progress) -> List<Portion> {
  spec is_right = facts.is_progress(state, meter, batch, old saved)
  claim if is_right { facts.is_division(state, meter, batch, result) }
  claim if (old saved) is :divided(divided) { result == divided }

  var progress = saved
  loop {
    invariant if is_right { facts.is_progress(state, meter, batch, progress) }
    invariant if (old saved) is :divided(_) { progress == old saved }

    if progress is :divided(divided) { return divided }
    progress = advanced(state, meter, batch, progress, reports_per_step)
  }
}

// Divides the batch, unless that means reading too many reports. Then it goes through one more day
// of the last volume.
fn advanced(
  state: State,
  meter: Id,
  batch: time.Date,
  take progress: Progress,
  most_reports: Int,
) -> Progress {
  claim if facts.is_progress(state, meter, batch, old progress) {
    facts.is_progress(state, meter, batch, result)
  }

  (due, so_far): (Moment, Usage?) = match take progress {
    :divided(saved) => return :divided(saved)
    :pending(due) => (due, none)
    :underway(due, usage) => (due, usage)
  }

  volumes = state.volumes_in(meter, batch)
  last = volumes.last() else return :divided([])
  from = so_far?.until else last.from
  if last.to - from > calendar.longest_day
      and count_reports(state, meter, from, last.to) > most_reports {
    midnight = calendar.end_of(calendar.day_of(from))
    return :underway(due + 1ms, usage_until(state, meter, last, so_far, midnight))
  }

  divided = if so_far is none {
    divide_each(state, meter, volumes)
  } else {
    usage = usage_until(state, meter, last, so_far, last.to)
    divide_each(state, meter, volumes[..volumes.size - 1])
      + division.divide_by(last, usage, state.allowance_of(meter))
  }

  :divided(division.merged(divided))
}

fn count_reports(state: State, meter: Id, from: Moment, to: Moment) -> Int {
  valves = state.devices.all_with_key(it => it.valve_of_meter, meter).keys()
  valves.sum(id => state.positions.all().from((id, from)).before((id, to)).count())
}

fn usage_until(state: State, meter: Id, volume: Volume, so_far: Usage?, to: Moment) -> Usage {
  require volume.from <= (so_far?.until else volume.from), to <= volume.to
  claim if so_far is none or (so_far is some(earlier) and earlier.keeps_leaks_apart()) {
    result.keeps_leaks_apart()
  }

  claim every draw in result.draws {
    (so_far is some(earlier) and earlier.draws.has(draw))
      or facts.could_send(state, meter, volume, draw.block, draw.day)
  }

  claim every draw in result.leaks {
    (so_far is some(earlier) and earlier.leaks.has(draw))
      or facts.could_send(state, meter, volume, draw.block, draw.day)
  }

  from = so_far?.until else volume.from
  next = Usage.of(Span { from, to }, open_times.of_meter(state, meter, from, to))
  if so_far is some(earlier) { earlier.followed_by(next) } else { next }
}

fn divide_each(state: State, meter: Id, volumes: [Volume]) -> List<Portion> {
  claim result.sum(portion => portion.liters) == volumes.sum(volume => volume.liters)
  claim every portion in result {
    any volume in volumes {
      facts.could_send(state, meter, volume, portion.block, portion.day)
    }
  }

  if volumes.is_empty() { return [] }
  whole = span_of(volumes)
  found = open_times.of_meter(state, meter, whole.from, whole.to)
  var divided = List<Portion>(), done = 0
  while done < volumes.size {
    invariant divided.sum(portion => portion.liters) == volumes[..done].sum(volume => volume.liters)

    run = volumes[done..min(done + volumes_per_run, volumes.size)]
    near = division.clipped(found, span_of(run))
    part = division.divide_all(run, near, state.allowance_of(meter))
    prove every portion in part {
      every volume in run {
        if division.may_get(portion.block, portion.day, volume.span(), near) {
          facts.could_send(state, meter, volume, portion.block, portion.day)
        }
      }
    }

    divided.append(part)
    done += run.size
  }

  divided
}

fn span_of(volumes: [Volume]) -> Span {
  claim every volume in volumes { result.from <= volume.from and volume.to <= result.to }

  earliest = volumes.min_by(volume => volume.from) else panic("there's a volume")
  latest = volumes.max_by(volume => volume.to) else panic("there's a volume")
  Span { from: earliest.from, to: latest.to }
}
