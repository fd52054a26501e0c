// The job that divides each pending batch of a meter's volumes, a step at a time, and saves it.
import time
import ./calendar
import ./division { Portion, Span, Usage, Volume }
import ./facts
import ./open_times
import ./state { Batch, Progress, State }
import ./units { Id }
import ./volume_search

// Writers wait for a step of the job, so it reads about so many valve reports at most. That's over
// a day's, for the most valves at their quota.
const reports_per_step = 200_000

// Each volume is compared with all of the openings that it's given, so it gets just its run's.
const volumes_per_run = 50

// Saves the next step of a batch's division, which is usually the whole of it.
pub fn save_next_step(
  edit state: State,
  key: (Id, time.Date),
  most_reports: Int = reports_per_step,
) {
  claim identical(state, State { ..old state, batches: state.batches })
  claim if facts.are_divisions_sound(old state) { facts.saves_only_divisions(old state, state) }

  spec before = state
  row = state.batches.get(key) else panic("a batch that's due is there")
  progress = next_progress(state, key.0, key.1, row.progress, most_reports)
  spec saved = progress
  state.batches.put(key, Batch { progress })
  prove if facts.are_divisions_sound(before) { facts.is_progress(state, key.0, key.1, saved) } by {
    facts.batches_alter_nothing(before, state, key.0, key.1)
    facts.stays_right(before, state, key.0, key.1, saved)
  }
}

// Returns a batch's portions. This takes any steps that the job hasn't yet, and saves nothing.
pub fn division_of(
  state: State,
  meter: Id,
  batch: time.Date,
  take saved: Progress,
) -> List<Portion> {
  spec is_right = facts.is_progress(state, meter, batch, old saved)
  claim if is_right { facts.is_division(state, meter, batch, result) }
  claim if (old saved) is :divided(divided) { result == divided }

  var progress = saved
  loop {
    invariant if is_right { facts.is_progress(state, meter, batch, progress) }
    invariant if (old saved) is :divided(_) { progress == old saved }

    if progress is :divided(divided) { return divided }
    progress = next_progress(state, meter, batch, progress, reports_per_step)
  }
}

// Divides the batch, unless that means reading too many reports. Then it goes through one more day
// of the last volume.
fn next_progress(
  state: State,
  meter: Id,
  batch: time.Date,
  take progress: Progress,
  most_reports: Int,
) -> Progress {
  claim if facts.is_progress(state, meter, batch, old progress) {
    facts.is_progress(state, meter, batch, result)
  }

  (due, so_far): (Moment, Usage?) = match take progress {
    :divided(saved) => return :divided(saved)
    :pending(due) => (due, none)
    :underway(due, usage) => (due, usage)
  }

  volumes = volume_search.in_batch(state, meter, batch)
  last = volumes.last() else return :divided([])
  from = so_far?.until else last.from
  if last.to - from > calendar.longest_day
      and count_reports(state, meter, from, last.to) > most_reports {
    midnight = calendar.end_of(calendar.day_of(from))

    // The job keeps a step only if it changes its row's time. This one is still due, so it goes on.
    return :underway(due + 1ms, usage_until(state, meter, last, so_far, midnight))
  }

  divided = if so_far is none {
    divide_each(state, meter, volumes)
  } else {
    usage = usage_until(state, meter, last, so_far, last.to)
    divide_each(state, meter, volumes[..volumes.size - 1])
      + division.divide_by(last, usage, state.allowance_of(meter))
  }

  :divided(division.merged(divided))
}

fn count_reports(state: State, meter: Id, from: Moment, to: Moment) -> Int {
  valves = state.devices.all_with_key(it => it.valve_of_meter, meter).keys()
  valves.sum(id => state.positions.all().from((id, from)).before((id, to)).count())
}

fn usage_until(state: State, meter: Id, volume: Volume, so_far: Usage?, to: Moment) -> Usage {
  require volume.from <= (so_far?.until else volume.from), to <= volume.to
  claim if so_far is none or (so_far is some(earlier) and earlier.keeps_leaks_apart()) {
    result.keeps_leaks_apart()
  }

  claim every draw in result.draws {
    (so_far is some(earlier) and earlier.draws.has(draw))
      or facts.could_send(state, meter, volume, draw.block, draw.day)
  }

  claim every draw in result.leaks {
    (so_far is some(earlier) and earlier.leaks.has(draw))
      or facts.could_send(state, meter, volume, draw.block, draw.day)
  }

  from = so_far?.until else volume.from
  next = Usage.of(Span { from, to }, open_times.of_meter(state, meter, from, to))
  if so_far is some(earlier) { earlier.followed_by(next) } else { next }
}

fn divide_each(state: State, meter: Id, volumes: [Volume]) -> List<Portion> {
  claim result.sum(portion => portion.liters) == volumes.sum(volume => volume.liters)
  claim every portion in result {
    any volume in volumes {
      facts.could_send(state, meter, volume, portion.block, portion.day)
    }
  }

  if volumes.is_empty() { return [] }
  whole = span_of(volumes)
  found = open_times.of_meter(state, meter, whole.from, whole.to)
  var divided = List<Portion>(), done = 0
  while done < volumes.size {
    invariant divided.sum(portion => portion.liters) == volumes[..done].sum(volume => volume.liters)

    run = volumes[done..min(done + volumes_per_run, volumes.size)]
    near = division.clipped(found, span_of(run))
    part = division.divide_all(run, near, state.allowance_of(meter))
    prove every portion in part {
      every volume in run {
        if division.may_get(portion.block, portion.day, volume.span(), near) {
          facts.could_send(state, meter, volume, portion.block, portion.day)
        }
      }
    }

    divided.append(part)
    done += run.size
  }

  divided
}

fn span_of(volumes: [Volume]) -> Span {
  claim every volume in volumes { result.from <= volume.from and volume.to <= result.to }

  earliest = volumes.min_by(volume => volume.from) else panic("there's a volume")
  latest = volumes.max_by(volume => volume.to) else panic("there's a volume")
  Span { from: earliest.from, to: latest.to }
}
