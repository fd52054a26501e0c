// The stored data, and the rules that every change to it has to pass.
import error
import json { Json }
import time
import server/saved_state { Tx }
import server/store
import ./access { agronomist_role, manager_role, speaks_for }
import ./calendar
import ./division { Portion, Usage, Volume }
import ./edits { changed_keys }
import ./facts
import ./probes { Comparison }
import ./invalidation
import ./units {
  Allowance, Capacity, CropFactor, DailyRain, Day, Fullness, Id, LitersPerHour, Millimeters,
  Moisture, Name, Note, Percent, SquareMeters, Target,
}
import ./volume_search

pub data Block {
  name: Name,
  area_m2: SquareMeters,
  station: Id,
  crop_factor: CropFactor,
  first_day: Day,
  opening_percent: Percent,  // How full the soil is as the first day begins.
}

// `probe_tolerance` is how many percentage points a probe may be from the model. The vines use less
// while the soil holds under `stress_below` of its capacity.
pub data Soil { capacity: Capacity, probe_tolerance: Percent, stress_below: Percent = 0 }

// How full a block's soil really was when a day ended.
pub data Measurement { percent: Fullness, note: Note, by: Text }

// A stage with no crop factor uses its block's.
pub data Stage { name: Name, crop_factor: CropFactor?, target: Target? }

// A valve lets water from a meter into a block, at about its rated flow.
pub data Valve { block: Id, meter: Id, liters_per_hour: LitersPerHour }
pub Valve is Json

pub data Probe { block: Id }
pub Probe is Json

pub type Device = station | meter | valve(Valve) | probe(Probe)

pub fn Device.kind(self) -> Str {
  match self {
    :station => "station"
    :meter => "meter"
    :valve(_) => "valve"
    :probe(_) => "probe"
  }
}

pub data DeviceIndexes { valve_of_meter: store.Index<Id>, of_block: store.Index<Id> }

pub DeviceIndexes is store.Indexes<Id, Device> {
  fn add_keys(edit self, _id: Id, device: Device) {
    match device {
      :station | :meter => {}
      :probe(probe) => @of_block.add(probe.block)
      :valve(valve) => {
        @valve_of_meter.add(valve.meter)
        @of_block.add(valve.block)
      }
    }
  }
}

pub data DeviceKey { hash: Text }
pub data KeyIndexes { hash: store.Index<Text> }

pub KeyIndexes is store.Indexes<Id, DeviceKey> {
  fn add_keys(edit self, _device: Id, key: DeviceKey) { @hash.add_unique(key.hash) }
}

// One station's day.
pub data Weather { rain: DailyRain = 0, evaporation: Millimeters? = none }

// `counted_in` is the key of the Weather whose total has this rain.
pub data Rain { counted_in: (Id, Day), mm: Millimeters }

pub type Position = open | closed

// A valve's opening and closing at one moment, which leave it as it was just before.
pub data Tie {}

// A batch is a meter's volumes that begin on one date in UTC. Unlike a day in Chile, that can't be
// moved by a new law, so each volume stays in exactly one batch. A pending batch is divided afresh
// at each read, until its time comes and its portions are saved.
pub data Batch { progress: Progress }

// A batch with too many valve reports for one step of the job is `underway` in between, and has the
// usage of its last volume so far. No other volume of it runs past the end of its date.
pub type Progress = pending(Moment) | divided(List<Portion>) | underway(Moment, Usage)

// When the way that water is divided changes, raise the version, and invalidate what it alters.
pub Batch is store.Row {
  version = 2

  // Version 1 dated a leak on the day that its volume began.
  fn upgrade(take old: Progress) -> Batch {
    has_leak = old is :divided(portions) and portions.any(portion => portion.block is none)
    Batch { progress: if has_leak { :pending(Moment.epoch()) } else { old } }
  }
}

pub data BatchIndexes { due: store.Due }

pub BatchIndexes is store.Indexes<(Id, time.Date), Batch> {
  fn add_keys(edit self, _key: (Id, time.Date), batch: Batch) {
    if batch.progress is :pending(due) | :underway(due, _) { @due.add(due) }
  }
}

// How far a meter's days have been searched for unmetered ones. Those before `next_day` are saved,
// and the search goes on when it's `due`. A meter can be without one only while none of its valves
// has reported.
pub data Survey { next_day: Day, due: Moment }
pub data SurveyIndexes { due: store.Due }

pub SurveyIndexes is store.Indexes<Id, Survey> {
  fn add_keys(edit self, _meter: Id, survey: Survey) { @due.add(survey.due) }
}

pub type Verdict = probe_is_wrong | model_is_wrong | inconclusive
pub data Review { comparison: Comparison, verdict: Verdict, note: Note, by: Text, at: Moment }

pub type State {
  pub devices: store.Table<Id, Device, store.InMemory, DeviceIndexes> =
    store.Table.new(max_rows: 20_000),
  pub keys: store.Table<Id, DeviceKey, store.InMemory, KeyIndexes> = store.Table(),
  pub blocks: store.Table<Id, Block> = store.Table.new(max_rows: 2_000),

  // These are keyed by a meter. They aren't in its Device, since a saved case can't gain a value.
  pub allowances: store.Table<Id, Allowance> = store.Table(),

  // These are keyed by a block and the day on which they begin. Each lasts until the next begins.
  pub soils: store.Table<(Id, Day), Soil> = store.Table(),
  pub stages: store.Table<(Id, Day), Stage> = store.Table(),

  // These are keyed by a block and the day whose end was measured.
  pub measurements: store.Table<(Id, Day), Measurement> = store.Table(),

  // Events are keyed by their device and their time. They keep coming, so they're on disk.
  pub rains: store.Table<(Id, Moment), Rain, store.OnDisk> = store.Table(),
  pub positions: store.Table<(Id, Moment), Position, store.OnDisk> = store.Table(),
  pub volumes: store.Table<(Id, Moment), Volume, store.OnDisk> = store.Table(),
  pub moistures: store.Table<(Id, Moment), Moisture, store.OnDisk> = store.Table(),
  pub weather: store.Table<(Id, Day), Weather> = store.Table(),

  // A tie takes the place of its moment's position. So a valve is always as its last position says,
  // and finding that never means going through years of ties.
  pub ties: store.Table<(Id, Moment), Tie, store.OnDisk> = store.Table(),

  // src/batches.stet saves these, so that a read needn't go through years of events.
  pub batches: store.Table<(Id, time.Date), Batch, store.InMemory, BatchIndexes> = store.Table(),

  // src/surveys.stet saves these, for the same reason. An unmetered day is keyed by a meter and a
  // day, and has the blocks concerned. From its survey's next day on, it may be out of date.
  pub surveys: store.Table<Id, Survey, store.InMemory, SurveyIndexes> = store.Table(),
  pub unmetered_days: store.Table<(Id, Day), List<Id>> = store.Table(),

  // These are keyed by a probe and the day on which it disagreed.
  pub reviews: store.Table<(Id, Day), Review> = store.Table(),

  // src/upgrade.stet raises this, once it has brought an earlier build's rows up to date.
  pub data_version: Int = 1,
}

pub State is store.Tables { unmetered_days as "lapses" }

// A meter that an earlier build saved has no row.
pub fn State.allowance_of(self, meter: Id) -> Allowance { @allowances.get(meter) else 0 }

fn keeps_volumes_apart(before: State, after: State) -> Bool {
  claim if result
      and after.volumes.has_same_origin(before.volumes)
      and facts.are_volumes_apart(before) {
    facts.are_volumes_apart(after)
  }

  keys = changed_keys(before.volumes, after.volumes)
  for done, (meter, from) in keys {
    invariant every i in 0..done { facts.fits(after, keys[i]) }

    volume = after.volumes.get((meter, from)) else continue
    if volume.from != from or from >= calendar.end_of_time { return false }
    if volume_search.has_overlap(after, meter, volume) { return false }
  }

  prove if after.volumes.has_same_origin(before.volumes) and facts.are_volumes_apart(before) {
    facts.are_volumes_apart(after)
  } by {
    facts.volumes_stay_apart(before, after)
  }

  true
}

// When the account of a valve's block begins.
fn State.account_start(self, id: Id) -> Moment? {
  some(:valve(valve)) = @devices.get(id) else return none
  calendar.start_of((try @blocks.get(valve.block)).first_day)
}

fn State.is_within_account(self, id: Id) -> Bool {
  if @devices.get(id) is not some(:valve(_)) { return true }
  start = @account_start(id) else return false
  not @has_reported_before(id, start)
}

pub fn State.has_reported_before(self, valve: Id, moment: Moment) -> Bool {
  first = @positions.all().under(valve).limit(1).keys() + @ties.all().under(valve).limit(1).keys()
  first.any(((_, at)) => at < moment)
}

pub const database = saved_state.Database<State>.new()

pub State is saved_state.Stored {
  // A key may be revoked while a request that used it is under way.
  fn check_caller(self, user: saved_state.AppUser, _now: Moment) {
    hash = user.key_hash else return
    if @keys.find(it => it.hash, hash) is none { fail error.new(401, code: "key_revoked") }
  }

  fn add_to_change(before: State, edit after: State, edit tx: Tx) {
    // No route or job removes a batch, or saves one that isn't a division of its volumes. Nor does
    // one save a wrong unmetered day.
    if not tx.skips_proof {
      proved require if facts.are_divisions_sound(before) {
        facts.saves_only_divisions(before, after)
      }

      proved require facts.saves_only_unmetered(before, after)
    }

    invalidation.invalidate_batches(before, edit after, tx.now)
    invalidation.invalidate_surveys(before, edit after, tx.now)
  }

  fn rules(before: State, after: State, edit tx: Tx) {
    // A new table won't compile until it's listed here.
    State {
      devices,
      keys,
      blocks,
      allowances,
      soils,
      stages,
      measurements,
      rains,
      positions,
      volumes,
      moistures,
      weather,
      ties,
      batches,
      surveys: _,
      unmetered_days: _,
      reviews,
      data_version: _,
    } = after

    is_manager = tx.role == manager_role
    layout_by_manager = blocks.all_changes(before.blocks, (_, _, _) => is_manager)
      and stages.all_changes(before.stages, (_, _, _) => is_manager)
      and devices.all_changes(before.devices, (_, _, _) => is_manager)
      and allowances.all_changes(before.allowances, (_, _, _) => is_manager)
      and keys.all_changes(before.keys, (_, _, _) => is_manager)
    tx.guard_rule("only the manager lays out the vineyard", layout_by_manager)

    is_agronomist = tx.role == agronomist_role
    soils_by_agronomist = soils.all_changes(before.soils, (_, _, _) => is_agronomist)
    tx.guard_rule("only the agronomist sets soil sizes", soils_by_agronomist)

    measured_by_agronomist =
      measurements.all_changes(before.measurements, (_, _, _) => is_agronomist)
    tx.guard_rule("only the agronomist sets measurements", measured_by_agronomist)

    reviews_by_agronomist = reviews.all_changes(before.reviews, (_, _, _) => is_agronomist)
    tx.guard_rule("only the agronomist reviews disagreements", reviews_by_agronomist)

    // A report's day and a day's total aren't events. They follow from those, by the rules below.
    (user, role) = (tx.user_id, tx.role)
    own_events = rains.all_changes(before.rains, ((id, _), old_rain, new_rain) => {
      old_rain?.mm == new_rain?.mm or speaks_for(user, role, id)
    })
      and positions.all_changes(before.positions, ((id, _), _, _) => speaks_for(user, role, id))
      and ties.all_changes(before.ties, ((id, _), _, _) => speaks_for(user, role, id))
      and volumes.all_changes(before.volumes, ((id, _), _, _) => speaks_for(user, role, id))
      and moistures.all_changes(before.moistures, ((id, _), _, _) => speaks_for(user, role, id))
      and weather.all_changes(before.weather, ((id, _), old_day, new_day) => {
        old_day?.evaporation == new_day?.evaporation or speaks_for(user, role, id)
      })

    tx.guard_rule("only a device or the manager reports its events", own_events)

    events_are_kept = is_manager
      or (rains.all_changes(before.rains, (_, old_rain, new_rain) => {
        old_rain is none or old_rain?.mm == new_rain?.mm
      })
        and positions.all_changes(before.positions, (key, was, _) => was is none or ties.has(key))
        and ties.all_old_rows(before.ties, _ => false)
        and volumes.all_old_rows(before.volumes, _ => false)
        and moistures.all_old_rows(before.moistures, _ => false)
        and weather.all_changes(before.weather, (_, old_day, new_day) => {
          old_day?.evaporation is none or old_day?.evaporation == new_day?.evaporation
        }))

    tx.guard_rule("only the manager takes back an event", events_are_kept)

    ties_stand_alone = positions.all_changes(before.positions, (key, _, position) => {
      position is none or not ties.has(key)
    }) and ties.all_changes(before.ties, (key, _, tie) => tie is none or not positions.has(key))

    tx.guard_rule("no moment has both a position and a tie", ties_stand_alone)

    // Otherwise that valve's water would be in nobody's account.
    valves_in_accounts = positions.all_changes(before.positions, ((id, at), _, position) => {
      position is none or (after.account_start(id) is some(start) and start <= at)
    })
      and ties.all_changes(before.ties, ((id, _), _, _) => after.is_within_account(id))
      and devices.all_changes(before.devices, (id, _, _) => after.is_within_account(id))
      and blocks.all_changes(before.blocks, (block, _, _) => {
        devices.all_with_key(it => it.of_block, block).keys().all(id => after.is_within_account(id))
      })

    tx.guard_rule("a valve has a block, and no event before its first day", valves_in_accounts)

    rain_adds_up = rains.totals_match(
      before.rains,
      key: rain => rain.counted_in,
      amount: rain => rain.mm.units,
      totals: weather,
      totals_before: before.weather,
      total: day => day.rain.units,
    )
    tx.guard_rule("a day's rain is the sum of its reports", rain_adds_up)

    rain_is_dated = rains.all_changes(before.rains, ((id, at), _, rain) => {
      rain is none or (calendar.day_until(at) is some(day) and rain?.counted_in == some((id, day)))
    })

    tx.guard_rule("rain counts on the day that ran until its report", rain_is_dated)

    metered_once = keeps_volumes_apart(before, after)
    tx.guard_rule("a meter's volumes don't overlap", metered_once)

    batches_add_up = batches.all_changes(before.batches, ((meter, date), _, new_batch) => {
      match new_batch?.progress {
        none => false
        some(:pending(_) | :underway(_, _)) => true
        some(:divided(portions)) => portions.sum(portion => portion.liters)
          == volume_search.in_batch(after, meter, date).sum(volume => volume.liters)
      }
    })

    tx.guard_rule("a batch's portions add up to its volumes", batches_add_up)

    // Blocks and events refer to devices, and count on this.
    kinds_are_fixed = devices.all_changes(before.devices, (_, old_device, new_device) => {
      old_device is none or old_device?.kind() == new_device?.kind()
    })

    kept_kinds = tx.keeps_rule("a device stays, and keeps its kind", kinds_are_fixed)
    proved require kept_kinds

    // Whatever a route or a job changes, no saved division or unmetered day is left wrong for the
    // events as they now are. Only tests skip this, to break a rule on purpose.
    if not tx.skips_proof {
      proved require facts.is_change_of(after, before) and facts.keeps_valves(before, after)
      proved require if facts.are_divisions_sound(before) and metered_once {
        facts.are_divisions_sound(after)
      }

      proved require if facts.are_divisions_sound(before) and facts.are_surveys_sound(before) {
        facts.are_surveys_sound(after)
      }
    }
  }
}
