// A block's daily account. It's worked out from the block's first day each time that it's read, so
// a late event or a correction carries through to every day after it.
import time
import ./bucket { Balance, Conditions }
import ./division { Portion, liters_to }
import ./facts
import ./flow
import ./period { Period }
import ./state { Block, Soil, Stage, State, Weather }
import ./targets { Standing }
import ./units { Day, Id, Liters, Millimeters, Tenths }

pub data Entry {
  day: Day,
  soil: Soil,
  stage: Stage?,
  evaporation: Millimeters?,
  balance: Balance,
  is_complete: Bool,
}

pub fn Entry.standing(self) -> Standing {
  targets.standing(@balance.closing_liters, @soil.capacity, @stage?.target, @is_complete)
}

// What share of this day's soil so much water fills, rounded down.
pub fn Entry.percent_full(self, liters: Liters) -> Tenths {
  Tenths.units(liters * 1_000 / @soil.capacity)
}

pub data Account {
  entries: List<Entry>,
  // These count no plant use, so they leave later days too wet. They may be before the period.
  days_without_evaporation: List<Day>,
}

// Returns none if the agronomist hasn't set the soil's size yet.
pub fn of_block(state: State, id: Id, period: Period, today: Day) -> Account? {
  claim if facts.is_sound(state) and result is some(found) {
    every entry in found.entries {
      facts.is_irrigation(state, id, entry.day, entry.balance.irrigation_liters)
    }
  }

  block = state.blocks.get(id) else panic("the caller found this block")
  soils = state.soils.all().under(id).map(row => (row.key().1, row.value()))
  stages = state.stages.all().under(id).map(row => (row.key().1, row.value()))
  (_, first_soil) = try soils.first()
  irrigation = irrigation_by_day(state, id, block.first_day, period.last)
  plans = block.first_day.through(period.last).map(day => DayPlan {
    day,
    soil: in_force(soils, day) else first_soil,
    stage: in_force(stages, day),
    weather: state.weather.get((block.station, day)) else Weather {},
    irrigation: irrigation.get(day) else 0,
  })

  opening_soil = in_force(soils, block.first_day) else first_soil
  opening = opening_soil.capacity * block.opening_percent / 100
  balances = bucket.pass_days(opening, plans.map(plan => plan.conditions(block)))
  var account = Account { entries: [], days_without_evaporation: [] }
  prove every plan in plans { block.first_day <= plan.day <= period.last }
  prove every i in 0..plans.size {
    balances[i].irrigation_liters == (irrigation.get(plans[i].day) else 0)
  }

  for i, plan in plans {
    invariant if facts.is_sound(state) {
      every entry in account.entries {
        facts.is_irrigation(state, id, entry.day, entry.balance.irrigation_liters)
      }
    }

    DayPlan { day, soil, stage, weather, .. } = plan
    if day < today and weather.evaporation is none { account.days_without_evaporation.push(day) }
    if day < period.first { continue }
    account.entries.push(Entry {
      day,
      soil,
      stage,
      evaporation: weather.evaporation,
      balance: balances[i],
      is_complete: day < today and weather.evaporation is not none,
    })
  }

  account
}

// All that's known of one day before the bucket is run.
data DayPlan { day: Day, soil: Soil, stage: Stage?, weather: Weather, irrigation: Liters }

fn DayPlan.conditions(self, block: Block) -> Conditions {
  crop_factor = @stage?.crop_factor else block.crop_factor
  Conditions {
    capacity: @soil.capacity,
    rain: bucket.rain_liters(@weather.rain, block.area_m2),
    irrigation: @irrigation,
    demand: bucket.demand_liters(@weather.evaporation else 0, crop_factor, block.area_m2),
  }
}

// Of settings in order of their first days, returns the last that has begun by this day.
fn in_force<T: Copy + Owned>(settings: [(Day, T)], day: Day) -> T? {
  begun = settings.partition_point(((from, _)) => from <= day)
  if begun == 0 { none } else { settings[begun - 1].1 }
}

fn irrigation_by_day(state: State, block: Id, first: Day, last: Day) -> Map<time.Date, Int> {
  claim every day: Day {
    if facts.is_sound(state) and first <= day <= last {
      facts.is_irrigation(state, block, day, result.get(day) else 0)
    }
  }

  meters = meters_of(state, block)
  var liters = Map<time.Date, Int>()
  for done, meter in meters {
    invariant every day: Day {
      if facts.is_sound(state) and (liters.get(day) else 0) != 0 {
        any source: Id { facts.is_explained(state, source, block, day) }
      }
    }

    invariant every day: Day {
      if facts.is_sound(state)
          and first <= day <= last
          and facts.is_block_settled(state, block, day) {
        (liters.get(day) else 0) == facts.saved_by(state, meters[..done], block, day)
      }
    }

    prove not meters[..done].has(meter)
    prove every day: Day {
      facts.saved_by(state, meters[..done + 1], block, day)
        == facts.saved_by(state, meters[..done], block, day)
          + facts.saved_liters(state, meter, block, day)
    } by {
      facts.saved_by_one_more(state, meters, done, block, day)
    }

    portions = flow.portions(state, meter, first, last)
    prove every day: Day {
      if facts.is_sound(state) and liters_to(block, day, portions) != 0 {
        facts.is_explained(state, meter, block, day)
      }
    }

    add_portions(edit liters, block, portions)
  }

  prove every day: Day {
    if facts.is_sound(state) {
      facts.saved_by(state, meters, block, day) == facts.saved_irrigation(state, block, day)
    }
  } by {
    facts.only_its_meters_feed(state, meters, block, day)
  }

  liters
}

fn add_portions(edit liters: Map<time.Date, Int>, block: Id, portions: [Portion]) {
  claim every day: Day {
    (liters.get(day) else 0) == ((old liters).get(day) else 0) + liters_to(block, day, portions)
  }

  for done, portion in portions {
    invariant every day: Day {
      (liters.get(day) else 0)
        == ((old liters).get(day) else 0) + liters_to(block, day, portions[..done])
    }

    if portion.block == some(block) { liters.get_or_insert(portion.day, 0) += portion.liters }
  }
}

fn meters_of(state: State, block: Id) -> List<Id> {
  claim every meter: Id { result.has(meter) == facts.feeds(state, meter, block) }
  claim every j in 0..result.size {
    every i in 0..j { result[i] != result[j] }
  }

  var meters = Set<Id>()
  devices = state.devices.all_with_key(it => it.of_block, block).to_list()
  prove every id: Id {
    if state.devices.row(id) is some(:valve(valve)) and valve.block == block {
      any row in devices { row.0 == id }
    }
  }

  for done, (id, device) in devices {
    invariant every meter: Id {
      if meters.has(meter) { facts.feeds(state, meter, block) }
    }

    invariant every i in 0..done {
      if devices[i].1 is :valve(valve) { meters.has(valve.meter) }
    }

    prove state.devices.row(id) == device
    if device is :valve(valve) { meters.add(valve.meter) }
  }

  meters.keys()
}
