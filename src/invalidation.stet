// Which saved divisions and surveys a change makes out of date.
import time
import ./calendar
import ./edits { changed_keys }
import ./facts
import ./state { Batch, State, Survey }
import ./units { Day, Id }
import ./volume_search

// A burst of events then leads to one division, and not to one each.
const saving_delay = 10s

// Makes each batch pending if this change could alter its division. It runs after every change, so
// no route can forget to.
pub fn invalidate_batches(before: State, edit after: State, now: Moment) {
  claim identical(after, State { ..old after, batches: after.batches })
  claim if facts.is_change_of(after, before)
      and facts.are_divisions_sound(before)
      and facts.are_volumes_apart(after)
      and facts.keeps_valves(before, after)
      and facts.saves_only_divisions(before, old after) {
    facts.are_divisions_sound(after)
  }

  // No division that was saved under another allowance is left.
  claim every key: (Id, time.Date) {
    if has_new_allowance(before, old after, key.0) {
      after.batches.row(key)?.progress is not some(:divided(_))
    }
  }

  spec edited = after
  keys = altered_batches(before, after)
  for done, key in keys {
    invariant facts.makes_pending(edited, after, keys[..done])

    if after.batches.get(key)?.progress is not some(:pending(_)) {
      after.batches.put(key, Batch { progress: :pending(now + saving_delay) })
    }
  }

  prove if facts.is_change_of(after, before)
      and facts.are_divisions_sound(before)
      and facts.are_volumes_apart(after)
      and facts.keeps_valves(before, after)
      and facts.saves_only_divisions(before, edited) {
    facts.are_divisions_sound(after)
  } by {
    facts.divisions_stay_sound(before, edited, after, keys)
  }
}

spec fn has_new_allowance(before: State, after: State, meter: Id) -> Bool {
  after.allowances.has_same_origin(before.allowances)
    and (after.allowances.row(meter) else 0) != (before.allowances.row(meter) else 0)
}

spec fn covers_new_allowances(before: State, after: State, keys: [(Id, time.Date)]) -> Bool {
  every key: (Id, time.Date) {
    if has_new_allowance(before, after, key.0) and after.batches.row(key) is not none {
      keys.has(key)
    }
  }
}

spec fn is_fair_change(before: State, after: State) -> Bool {
  facts.is_change_of(after, before)
    and facts.are_volumes_apart(before)
    and facts.only_valves_turn(before)
    and facts.are_volumes_apart(after)
    and facts.keeps_valves(before, after)
}

fn altered_batches(before: State, after: State) -> List<(Id, time.Date)> {
  claim if is_fair_change(before, after) {
    facts.only_valves_turn(after) and facts.has_altered_batches(before, after, result)
  }

  claim covers_new_allowances(before, after, result)

  metered = batches_with_new_volumes(before, after)
  turned = batches_under_new_positions(before, after)
  rewired = batches_of_corrected_valves(before, after)
  prove every meter: Id {
    every batch: time.Date {
      if is_fair_change(before, after)
          and after.batches.row((meter, batch)) is not none
          and not metered.has((meter, batch))
          and not turned.has((meter, batch))
          and not rewired.has((meter, batch)) {
        facts.is_unaltered(before, after, meter, batch)
      }
    }
  } by {
    facts.is_left_unaltered(before, after, meter, batch)
  }

  metered + turned + rewired + batches_with_new_allowances(before, after)
}

fn batches_with_new_volumes(before: State, after: State) -> List<(Id, time.Date)> {
  claim every meter: Id {
    every batch: time.Date {
      if is_fair_change(before, after) and not result.has((meter, batch)) {
        facts.has_same_volumes(before, after, meter, batch)
      }
    }
  }

  changed = changed_keys(before.volumes, after.volumes)
  changed.map(((meter, from)) => (meter, time.date(from)))
}

fn batches_under_new_positions(before: State, after: State) -> List<(Id, time.Date)> {
  claim every id: Id {
    every at: Moment {
      if is_fair_change(before, after)
          and after.positions.row((id, at)) != before.positions.row((id, at)) {
        facts.has_batches_under(after, result, id, at)
      }
    }
  }

  var keys = List<(Id, time.Date)>()
  changed = changed_keys(before.positions, after.positions)
  for done, (valve, at) in changed {
    invariant every i in 0..done {
      if facts.are_volumes_apart(after) {
        facts.has_batches_under(after, keys, changed[i].0, changed[i].1)
      }
    }

    keys.append(batches_under_position(after, valve, at))
  }

  keys
}

// A valve that's corrected may have been moved from one meter to another.
fn batches_of_corrected_valves(before: State, after: State) -> List<(Id, time.Date)> {
  claim every meter: Id {
    every batch: time.Date {
      if is_fair_change(before, after)
          and after.batches.row((meter, batch)) is not none
          and not result.has((meter, batch)) {
        facts.has_same_valves(before, after, meter)
      }
    }
  }

  var keys = List<(Id, time.Date)>()
  changed = changed_keys(before.devices, after.devices)
  for done, id in changed {
    invariant every i in 0..done {
      every key: (Id, time.Date) {
        if before.devices.row(changed[i]) is some(:valve(was))
            and after.devices.row(changed[i]) is some(:valve(valve))
            and (key.0 == was.meter or key.0 == valve.meter)
            and after.batches.row(key) is not none {
          keys.has(key)
        }
      }
    }

    if before.devices.get(id) is some(:valve(was))
        and after.devices.get(id) is some(:valve(valve)) {
      keys.append(after.batches.all().under(was.meter).keys())
      keys.append(after.batches.all().under(valve.meter).keys())
    }
  }

  keys
}

fn batches_with_new_allowances(before: State, after: State) -> List<(Id, time.Date)> {
  claim covers_new_allowances(before, after, result)

  var keys = List<(Id, time.Date)>()
  changed = changed_keys(before.allowances, after.allowances)
  for done, meter in changed {
    invariant every i in 0..done {
      every key: (Id, time.Date) {
        if key.0 == changed[i]
            and has_new_allowance(before, after, key.0)
            and after.batches.row(key) is not none {
          keys.has(key)
        }
      }
    }

    if after.allowance_of(meter) != before.allowance_of(meter) {
      keys.append(after.batches.all().under(meter).keys())
    }
  }

  keys
}

// The batches with a volume that runs at any time from `at` to the valve's next report.
fn batches_under_position(state: State, id: Id, at: Moment) -> List<(Id, time.Date)> {
  claim if facts.are_volumes_apart(state) { facts.has_batches_under(state, result, id, at) }

  meter = meter_of(state, id)
  newest = state.batches.all().under(meter).reversed().limit(1).keys()
  prove every batch: time.Date {
    if state.batches.row((meter, batch)) is not none { newest.size == 1 and batch <= newest[0].1 }
  }

  [(_, newest_batch)] = newest else return []
  start = if volume_search.last_before(state, meter, at) is some((from, volume))
      and volume.to > at {
    from
  } else {
    at
  }

  next = state.positions.all().under(id).after((id, at)).limit(1).keys()
  prove every key in next { key.0 == id }
  prove every key in next { at < key.1 and state.positions.row((id, key.1)) is not none }
  last = if next is [(_, reported)] { min(time.date(reported), newest_batch) } else { newest_batch }
  prove every from: Moment {
    if facts.are_volumes_apart(state)
        and from < start
        and state.volumes.row((meter, from)) is some(volume) {
      volume.to <= at
    }
  }

  prove every batch: time.Date {
    every from: Moment {
      if facts.is_in_batch(from, batch) and batch < time.date(start) { from < start }
    }
  }

  prove every batch: time.Date {
    if facts.are_volumes_apart(state) and batch < time.date(start) {
      facts.is_clear_of(state, meter, batch, id, at)
    }
  }

  prove every batch: time.Date {
    every from: Moment {
      if facts.is_in_batch(from, batch) and last < batch <= newest_batch {
        next.size == 1 and next[0].1 <= from
      }
    }
  }

  prove every batch: time.Date {
    if facts.are_volumes_apart(state) and last < batch <= newest_batch {
      facts.is_clear_of(state, meter, batch, id, at)
    }
  }

  dates = time.date(start).through(last)
  keys = dates.map(date => (meter, date)).filter(key => state.batches.has(key))
  prove every batch: time.Date {
    if time.date(start) <= batch <= last and state.batches.row((meter, batch)) is not none {
      dates.has(batch) and keys.has((meter, batch))
    }
  }

  keys
}

// Takes each meter's survey back to the first day that this change could alter. This too runs after
// every change.
pub fn invalidate_surveys(before: State, edit after: State, now: Moment) {
  claim identical(after, State { ..old after, surveys: after.surveys })
  claim if facts.are_divisions_sound(old after) { facts.are_divisions_sound(after) }
  claim if facts.is_change_of(after, before)
      and facts.are_divisions_sound(before)
      and facts.are_surveys_sound(before)
      and facts.saves_only_unmetered(before, old after) {
    facts.are_surveys_sound(after)
  }

  spec edited = after
  starts = edited_times(before, after)
  survey_again(edit after, starts, now)
  prove if facts.are_divisions_sound(edited) { facts.are_divisions_sound(after) } by {
    facts.surveys_alter_nothing(edited, after)
  }

  prove if facts.is_change_of(after, before)
      and facts.surveys_match(edited.surveys, after.unmetered_days, before) {
    facts.are_surveys_sound(after)
  } by {
    facts.surveys_stay_sound(before, edited.surveys, after, starts)
  }
}

// The meter and the time of each event that this change has edited, or moved with its valve.
fn edited_times(before: State, after: State) -> List<(Id, Moment)> {
  claim if facts.is_change_of(after, before) { facts.has_edits(before, after, result) }

  metered = changed_keys(before.volumes, after.volumes)
  turned =
    changed_keys(before.positions, after.positions).map(((id, at)) => (meter_of(after, id), at))
  devices = changed_keys(before.devices, after.devices)
  metered + turned + first_reports(before, devices) + first_reports(after, devices)
}

fn meter_of(state: State, id: Id) -> Id {
  claim state.devices.row(id) is some(:valve(valve)) and valve.meter == result

  some(:valve(valve)) = state.devices.get(id) else panic("only a valve has a position")
  valve.meter
}

// For each of these devices that's a valve and has reported, its meter and when it first did.
pub fn first_reports(state: State, devices: [Id]) -> List<(Id, Moment)> {
  claim every id in devices { facts.has_reports(state, result, id) }

  var found = List<(Id, Moment)>()
  for done, id in devices {
    invariant every i in 0..done { facts.has_reports(state, found, devices[i]) }

    some(:valve(valve)) = state.devices.get(id) else continue
    first = state.positions.all().under(id).limit(1).keys()
    prove every at: Moment {
      if state.positions.row((id, at)) is not none { first.size == 1 and first[0].1 <= at }
    }

    if first is [(_, at)] { found.push((valve.meter, at)) }
  }

  found
}

// Has each of these meters surveyed from the day of its moment, or earlier.
pub fn survey_again(edit state: State, starts: [(Id, Moment)], now: Moment) {
  claim identical(state, State { ..old state, surveys: state.surveys })
  claim facts.are_taken_back(old state.surveys, state.surveys, starts)

  spec was = state.surveys
  for done, (meter, at) in starts {
    invariant facts.are_taken_back(was, state.surveys, starts[..done])

    day = calendar.day_of(at)
    prove every earlier: Day {
      if earlier < day { calendar.end_of(earlier) <= at }
    }

    if state.surveys.get(meter) is some(survey) and survey.next_day <= day { continue }
    state.surveys.put(meter, Survey { next_day: day, due: now + saving_delay })
  }
}
