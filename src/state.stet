// The stored data. The rules that every change to it has to pass are in src/rules.stet.
part rules

import error
import json { Json }
import time
import server/saved_state { Tx }
import server/store
import ./access { agronomist_role, manager_role, speaks_for }
import ./calendar
import ./division { Portion, Usage, Volume }
import ./edits { changed_keys }
import ./facts
import ./invalidation
import ./probes { Comparison }
import ./units {
  Allowance, Capacity, CropFactor, DailyRain, Day, Fullness, Id, LitersPerHour, Millimeters,
  Moisture, Name, Note, Percent, SquareMeters, Target,
}
import ./valve_reports
import ./volume_search

pub data Block {
  name: Name,
  area_m2: SquareMeters,
  station: Id,
  crop_factor: CropFactor,
  first_day: Day,
  opening_percent: Percent,  // How full the soil is as the first day begins.
}

// `probe_tolerance` is how many percentage points a probe may be from the model. The vines use less
// while the soil holds under `stress_below` of its capacity.
pub data Soil { capacity: Capacity, probe_tolerance: Percent, stress_below: Percent = 0 }

// How full a block's soil really was when a day ended.
pub data Measurement { percent: Fullness, note: Note, by: Text }

// A stage with no crop factor uses its block's.
pub data Stage { name: Name, crop_factor: CropFactor?, target: Target? }

// A valve lets water from a meter into a block, at about its rated flow.
pub data Valve { block: Id, meter: Id, liters_per_hour: LitersPerHour }
pub Valve is Json

pub data Probe { block: Id }
pub Probe is Json

pub type Device = station | meter | valve(Valve) | probe(Probe)

pub fn Device.kind(self) -> Str {
  match self {
    :station => "station"
    :meter => "meter"
    :valve(_) => "valve"
    :probe(_) => "probe"
  }
}

pub data DeviceIndexes { valve_of_meter: store.Index<Id>, of_block: store.Index<Id> }

pub DeviceIndexes is store.Indexes<Id, Device> {
  fn add_keys(edit self, _id: Id, device: Device) {
    match device {
      :station | :meter => {}
      :probe(probe) => @of_block.add(probe.block)
      :valve(valve) => {
        @valve_of_meter.add(valve.meter)
        @of_block.add(valve.block)
      }
    }
  }
}

pub data DeviceKey { hash: Text }
pub data KeyIndexes { hash: store.Index<Text> }

pub KeyIndexes is store.Indexes<Id, DeviceKey> {
  fn add_keys(edit self, _device: Id, key: DeviceKey) { @hash.add_unique(key.hash) }
}

// One station's day.
pub data Weather { rain: DailyRain = 0, evaporation: Millimeters? = none }

// `counted_in` is the key of the Weather whose total has this rain.
pub data Rain { counted_in: (Id, Day), mm: Millimeters }

pub type Position = open | closed

// A valve's opening and closing at one moment, which leave it as it was just before.
pub data Tie {}

// A batch is a meter's volumes that begin on one date in UTC. Unlike a day in Chile, that can't be
// moved by a new law, so each volume stays in exactly one batch. A pending batch is divided afresh
// at each read, until its time comes and its portions are saved.
pub data Batch { progress: Progress }

// A batch with too many valve reports for one step of the job is `underway` in between, and has the
// usage of its last volume so far. No other volume of it runs past the end of its date.
pub type Progress = pending(Moment) | divided(List<Portion>) | underway(Moment, Usage)

// When the way that water is divided changes, raise the version, and invalidate what it alters.
pub Batch is store.Row {
  version = 2

  // Version 1 dated a leak on the day that its volume began.
  fn upgrade(take old: Progress) -> Batch {
    has_leak = old is :divided(portions) and portions.any(portion => portion.block is none)
    Batch { progress: if has_leak { :pending(Moment.epoch()) } else { old } }
  }
}

pub data BatchIndexes { due: store.Due }

pub BatchIndexes is store.Indexes<(Id, time.Date), Batch> {
  fn add_keys(edit self, _key: (Id, time.Date), batch: Batch) {
    if batch.progress is :pending(due) | :underway(due, _) { @due.add(due) }
  }
}

// How far a meter's days have been searched for unmetered ones. Those before `next_day` are saved,
// and the search goes on when it's `due`. A meter can be without one only while none of its valves
// has reported.
pub data Survey { next_day: Day, due: Moment }
pub data SurveyIndexes { due: store.Due }

pub SurveyIndexes is store.Indexes<Id, Survey> {
  fn add_keys(edit self, _meter: Id, survey: Survey) { @due.add(survey.due) }
}

pub type Verdict = probe_is_wrong | model_is_wrong | inconclusive
pub data Review { comparison: Comparison, verdict: Verdict, note: Note, by: Text, at: Moment }

pub type State {
  pub devices: store.Table<Id, Device, store.InMemory, DeviceIndexes> =
    store.Table.new(max_rows: 20_000),
  pub keys: store.Table<Id, DeviceKey, store.InMemory, KeyIndexes> = store.Table(),
  pub blocks: store.Table<Id, Block> = store.Table.new(max_rows: 2_000),

  // These are keyed by a meter. They aren't in its Device, since a saved case can't gain a value.
  pub allowances: store.Table<Id, Allowance> = store.Table(),

  // These are keyed by a block and the day on which they begin. Each lasts until the next begins.
  pub soils: store.Table<(Id, Day), Soil> = store.Table(),
  pub stages: store.Table<(Id, Day), Stage> = store.Table(),

  // These are keyed by a block and the day whose end was measured.
  pub measurements: store.Table<(Id, Day), Measurement> = store.Table(),

  // Events are keyed by their device and their time. They keep coming, so they're on disk.
  pub rains: store.Table<(Id, Moment), Rain, store.OnDisk> = store.Table(),
  pub positions: store.Table<(Id, Moment), Position, store.OnDisk> = store.Table(),
  pub volumes: store.Table<(Id, Moment), Volume, store.OnDisk> = store.Table(),
  pub moistures: store.Table<(Id, Moment), Moisture, store.OnDisk> = store.Table(),
  pub weather: store.Table<(Id, Day), Weather> = store.Table(),

  // A tie takes the place of its moment's position. So a valve is always as its last position says,
  // and finding that never means going through years of ties.
  pub ties: store.Table<(Id, Moment), Tie, store.OnDisk> = store.Table(),

  // src/batches.stet saves these, so that a read needn't go through years of events.
  pub batches: store.Table<(Id, time.Date), Batch, store.InMemory, BatchIndexes> = store.Table(),

  // src/surveys.stet saves these, for the same reason. An unmetered day is keyed by a meter and a
  // day, and has the blocks concerned. From its survey's next day on, it may be out of date.
  pub surveys: store.Table<Id, Survey, store.InMemory, SurveyIndexes> = store.Table(),
  pub unmetered_days: store.Table<(Id, Day), List<Id>> = store.Table(),

  // These are keyed by a probe and the day on which it disagreed.
  pub reviews: store.Table<(Id, Day), Review> = store.Table(),

  // src/upgrade.stet raises this, once it has brought an earlier build's rows up to date.
  pub data_version: Int = 1,
}

// The table of unmetered days is stored under the name that earlier builds gave it.
pub State is store.Tables { unmetered_days as "lapses" }

// A meter that an earlier build saved has no row.
pub fn State.allowance_of(self, meter: Id) -> Allowance { @allowances.get(meter) else 0 }

pub const database = saved_state.Database<State>.new()
