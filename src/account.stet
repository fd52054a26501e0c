// A block's daily account. It's worked out from the block's first day each time that it's read, so
// a late event or a correction carries through to every day after it.
import time
import ./bucket { Balance, Conditions }
import ./facts
import ./irrigation { Irrigation }
import ./period { Period }
import ./state { Block, Soil, Stage, State, Weather }
import ./targets { Level, Standing }
import ./units { Day, Fullness, Id, Liters, Millimeters, Tenths }

pub data Entry {
  day: Day,
  soil: Soil,
  stage: Stage?,
  evaporation: Millimeters?,
  measured: Fullness?,
  balance: Balance,
  is_unmetered: Bool,
  is_complete: Bool,
  is_doubtful: Bool,
}

spec fn is_judged(standing: Standing, level: Int, low: Int, high: Int) -> Bool {
  (standing is :too_dry) == (level < low)
    and (standing is :in_range) == (low <= level <= high)
    and (standing is :too_wet) == (high < level)
}

pub fn Entry.standing(self) -> Standing {
  claim @is_complete or result is :incomplete | :no_target
  claim if @is_complete and @stage?.target is some(range) {
    (low, high) = (range.low_percent, range.high_percent)
    match @measured {
      some(percent) => is_judged(result, percent.units, low * 10, high * 10)
      none => is_judged(
        result,
        @balance.closing_liters * 100,
        low * @soil.capacity,
        high * @soil.capacity,
      )
    }
  }

  // Nobody is told to water a block that was measured full, or to hold back on an empty one.
  claim if @measured is some(percent) {
    (if result is :too_dry { percent < 100 }) and (if result is :too_wet { percent > 0 })
  }

  // A measured day's closing is rounded up, so it's judged by its percent.
  level = match @measured {
    some(percent) => Level.of_percent(percent)
    none => Level.of_liters(@balance.closing_liters, @soil.capacity)
  }

  targets.standing(level, @stage?.target, @is_complete)
}

// What share of this day's soil so much water fills, rounded down.
pub fn Entry.percent_full(self, liters: Liters) -> Tenths {
  Tenths.units(liters * 1_000 / @soil.capacity)
}

pub data Account {
  entries: List<Entry>,
  // These count no plant use, so they leave later days too wet. They may be before the period.
  days_without_evaporation: List<Day>,
  // These lack some of their water, so they leave later days too dry. They may be before it too.
  days_without_metering: List<Day>,
}

pub fn Account.doubtful_days(self) -> Int { @entries.count(entry => entry.is_doubtful) }

// A soil size lasts from its day until the next one, and the first also covers earlier days.
spec fn is_soil_on(state: State, id: Id, day: Day, soil: Soil) -> Bool {
  opaque
  any from: Day {
    state.soils.row((id, from)) == soil and every other: Day {
      if state.soils.row((id, other)) is not none {
        if from <= day { other <= from or day < other } else { from <= other }
      }
    }
  }
}

// So does a stage, but there's none before the first.
spec fn is_stage_on(state: State, id: Id, day: Day, stage: Stage?) -> Bool {
  opaque
  if stage is none {
    every from: Day { day < from or state.stages.row((id, from)) is none }
  } else {
    any from: Day {
      from <= day and state.stages.row((id, from)) == stage and every other: Day {
        other <= from or day < other or state.stages.row((id, other)) is none
      }
    }
  }
}

// Whether an entry is what the bucket does with that day's stored soil, stage, weather, water and
// measurement.
spec fn is_entry_of(state: State, id: Id, block: Block, today: Day, entry: Entry) -> Bool {
  opaque
  weather = state.weather.row((block.station, entry.day)) else Weather {}
  crop_factor = entry.stage?.crop_factor else block.crop_factor
  is_soil_on(state, id, entry.day, entry.soil)
    and is_stage_on(state, id, entry.day, entry.stage)
    and entry.evaporation == weather.evaporation
    and entry.measured == state.measurements.row((id, entry.day))?.percent
    and entry.is_complete
      == (entry.day < today and weather.evaporation is not none and not entry.is_unmetered)
    and bucket.is_account_of(entry.balance, Conditions {
      capacity: entry.soil.capacity,
      stress_below: entry.soil.stress_below,
      rain: bucket.rain_liters(weather.rain, block.area_m2),
      irrigation: entry.balance.irrigation_liters,
      demand: bucket.demand_liters(weather.evaporation else 0, crop_factor, block.area_m2),
      measured: entry.measured,
    })
    and if facts.are_divisions_sound(state) {
      facts.is_irrigation(state, id, entry.day, entry.balance.irrigation_liters)
        and if facts.are_surveys_sound(state) {
          entry.is_unmetered == facts.is_unmetered(state, id, entry.day)
        }
    }
}

// Whether one of these days isn't complete, and neither it nor a later one was measured.
spec fn has_unmeasured_gap(entries: [Entry]) -> Bool {
  any gap in 0..entries.size {
    not entries[gap].is_complete and every i in gap..entries.size { entries[i].measured is none }
  }
}

// Whether these are a block's days from its first to `last`, each opening as the one before closed.
spec fn is_history(state: State, id: Id, last: Day, today: Day, entries: [Entry]) -> Bool {
  state.blocks.row(id) is some(block)
    and entries.size == max(time.epoch_day(last) - time.epoch_day(block.first_day) + 1, 0)
    and every i, entry in entries {
      time.epoch_day(entry.day) == time.epoch_day(block.first_day) + i
        and is_entry_of(state, id, block, today, entry)
        and entry.is_doubtful == (entry.is_complete and has_unmeasured_gap(entries[..i + 1]))
        and entry.balance.opening_liters
          == if i == 0 {
            entry.soil.capacity * block.opening_percent / 100
          } else {
            entries[i - 1].balance.closing_liters
          }
    }
}

// Returns none if the agronomist hasn't set the soil's size yet.
pub fn of_block(
  state: State,
  id: Id,
  irrigation: Irrigation,
  period: Period,
  today: Day,
) -> Account? {
  proved require irrigation.covers(state, id, period.last)
  claim (result is none) == every from: Day { state.soils.row((id, from)) is none }
  claim if result is some(found) {
    any all: List<Entry> {
      is_history(state, id, period.last, today, all)
        and found.entries == all.filter(entry => entry.day >= period.first)
        and found.days_without_evaporation
          == all
            .filter(entry => entry.day < today and entry.evaporation is none)
            .map(entry => entry.day)
        and found.days_without_metering
          == all.filter(entry => entry.day < today and entry.is_unmetered).map(entry => entry.day)
    }
  }

  // A measured day closes at its measurement, whatever events are stored. No other is corrected.
  claim if result is some(found) {
    every entry in found.entries {
      match state.measurements.row((id, entry.day)) {
        some(it) => bucket.is_share(entry.balance.closing_liters, it.percent, entry.soil.capacity)
        none => entry.balance.correction_liters == 0
      }
    }
  }

  // No unmetered day is judged, and just those that are over are listed.
  spec is_saved_work_sound = facts.are_divisions_sound(state) and facts.are_surveys_sound(state)
  claim if is_saved_work_sound and result is some(found) {
    every entry in found.entries {
      if facts.is_unmetered(state, id, entry.day) { not entry.is_complete }
    }
  }

  claim if is_saved_work_sound and result is some(found) and state.blocks.row(id) is some(block) {
    every day: Day {
      found.days_without_metering.has(day)
        == (block.first_day <= day <= period.last
          and day < today
          and facts.is_unmetered(state, id, day))
    }
  }

  entries = try history(state, id, irrigation, period.last, today)
  unreported = entries.filter(entry => entry.day < today and entry.evaporation is none)
  unmetered = entries.filter(entry => entry.day < today and entry.is_unmetered)
  prove every day: Day {
    if state.blocks.row(id) is some(block) and block.first_day <= day <= period.last {
      entries[time.epoch_day(day) - time.epoch_day(block.first_day)].day == day
    }
  }

  prove every entry in entries {
    if is_saved_work_sound {
      entry.is_unmetered == facts.is_unmetered(state, id, entry.day)
    }
  }

  prove every entry in entries {
    state.blocks.row(id) is some(block) and block.first_day <= entry.day <= period.last
  }

  spec listed = unmetered.map(entry => entry.day)
  prove every entry in entries {
    if entry.day < today and entry.is_unmetered { listed.has(entry.day) }
  }

  prove every day in listed {
    any entry in entries { entry.day == day and day < today and entry.is_unmetered }
  }

  Account {
    entries: entries.filter(entry => entry.day >= period.first),
    days_without_evaporation: unreported.map(entry => entry.day),
    days_without_metering: unmetered.map(entry => entry.day),
  }
}

fn history(state: State, id: Id, irrigation: Irrigation, last: Day, today: Day) -> List<Entry>? {
  proved require irrigation.covers(state, id, last)
  claim (result is none) == every from: Day { state.soils.row((id, from)) is none }
  claim if result is some(entries) { is_history(state, id, last, today, entries) }

  block = state.blocks.get(id) else panic("the caller found this block")
  soils = state.soils.all().under(id).to_list()
  stages = state.stages.all().under(id).to_list()
  prove every from: Day {
    if state.soils.row((id, from)) is some(soil) { soils.has(((id, from), soil)) }
  }

  prove every from: Day {
    if state.stages.row((id, from)) is some(stage) { stages.has(((id, from), stage)) }
  }

  prove every row in soils { state.soils.row((id, row.0.1)) == row.1 }
  prove every row in stages { state.stages.row((id, row.0.1)) == row.1 }
  prove is_in_order(soils) and is_in_order(stages)
  (_, first_soil) = try soils.first()
  var plans = List<DayPlan>()
  days = block.first_day.through(last)
  for done, date in days {
    invariant plans.size == done
    invariant every i, plan in plans {
      plan.day == days[i]
        and is_soil_on(state, id, plan.day, plan.soil)
        and is_stage_on(state, id, plan.day, plan.stage)
        and plan.weather == (state.weather.row((block.station, plan.day)) else Weather {})
        and plan.irrigation == irrigation.on(id, plan.day)
        and plan.measured == state.measurements.row((id, plan.day))?.percent
    }

    day: Day = date
    (soil, stage) = (in_force(soils, day) else first_soil, in_force(stages, day))
    prove is_soil_on(state, id, day, soil)
    prove is_stage_on(state, id, day, stage)
    plans.push(DayPlan {
      day,
      soil,
      stage,
      weather: state.weather.get((block.station, day)) else Weather {},
      irrigation: irrigation.on(id, day),
      measured: state.measurements.read((id, day), it => it.percent),
    })
  }

  first = plans.first() else return List<Entry>()
  opening = first.soil.capacity * block.opening_percent / 100
  balances = bucket.pass_days(opening, plans.map(plan => plan.conditions(block)))
  var entries = List<Entry>(), is_level_wrong = false
  for i, plan in plans {
    invariant entries.size == i
    invariant every j, entry in entries {
      entry.day == plans[j].day
        and entry.soil == plans[j].soil
        and entry.balance == balances[j]
        and is_entry_of(state, id, block, today, entry)
    }

    invariant is_level_wrong == has_unmeasured_gap(entries)
    invariant every j, entry in entries {
      entry.is_doubtful == (entry.is_complete and has_unmeasured_gap(entries[..j + 1]))
    }

    DayPlan { day, soil, stage, weather, measured, .. } = plan
    is_unmetered = irrigation.unmetered.has(id, day)
    is_complete = day < today and weather.evaporation is not none and not is_unmetered

    // An incomplete day leaves the level wrong, until somebody measures it.
    is_level_wrong = measured is none and (is_level_wrong or not is_complete)
    entry = Entry {
      day,
      soil,
      stage,
      evaporation: weather.evaporation,
      measured,
      balance: balances[i],
      is_unmetered,
      is_complete,
      is_doubtful: is_complete and is_level_wrong,
    }

    entries.push(entry)
  }

  entries
}

// All that's known of one day before the bucket is run.
data DayPlan {
  day: Day,
  soil: Soil,
  stage: Stage?,
  weather: Weather,
  irrigation: Liters,
  measured: Fullness?,
}

fn DayPlan.conditions(self, block: Block) -> Conditions {
  crop_factor = @stage?.crop_factor else block.crop_factor
  Conditions {
    capacity: @soil.capacity,
    stress_below: @soil.stress_below,
    rain: bucket.rain_liters(@weather.rain, block.area_m2),
    irrigation: @irrigation,
    demand: bucket.demand_liters(@weather.evaporation else 0, crop_factor, block.area_m2),
    measured: @measured,
  }
}

spec fn is_in_order<T: Exact>(settings: [((Id, Day), T)]) -> Bool {
  every j in 0..settings.size {
    every i in 0..j { settings[i].0.1 < settings[j].0.1 }
  }
}

// Of one block's settings, returns the last that has begun by this day.
fn in_force<T: Copy + Owned + Equal>(settings: [((Id, Day), T)], day: Day) -> T? {
  proved require is_in_order(settings)
  claim (result is none) == every row in settings { day < row.0.1 }
  claim if result is some(setting) {
    any row in settings {
      row.1 == setting
        and row.0.1 <= day
        and every other in settings { other.0.1 <= row.0.1 or day < other.0.1 }
    }
  }

  begun = settings.partition_point(row => row.0.1 <= day)
  if begun == 0 { none } else { settings[begun - 1].1 }
}
