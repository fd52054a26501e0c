// The rules that every change to the stored data has to pass. `State.rules` names them all, and
// each has a function below it, in the same order.
part of state

pub State is saved_state.Stored {
  // A key may be revoked while a request that used it is under way.
  fn check_caller(self, user: saved_state.AppUser, _now: Moment) {
    hash = user.key_hash else return
    if @keys.find(it => it.hash, hash) is none { fail error.new(401, code: "key_revoked") }
  }

  fn add_to_change(before: State, edit after: State, edit tx: Tx) {
    // No route or job removes a batch, or saves one that isn't a division of its volumes. Nor does
    // one save a wrong unmetered day.
    if not tx.skips_proof {
      proved require if facts.are_divisions_sound(before) {
        facts.saves_only_divisions(before, after)
      }

      proved require facts.saves_only_unmetered(before, after)
    }

    invalidation.invalidate_batches(before, edit after, tx.now)
    invalidation.invalidate_surveys(before, edit after, tx.now)
  }

  fn rules(before: State, after: State, edit tx: Tx) {
    // A new table won't compile until it's listed here, so that its rules aren't forgotten.
    State {
      devices: _,
      keys: _,
      blocks: _,
      allowances: _,
      soils: _,
      stages: _,
      measurements: _,
      rains: _,
      positions: _,
      volumes: _,
      moistures: _,
      weather: _,
      ties: _,
      batches: _,
      surveys: _,
      unmetered_days: _,
      reviews: _,
      data_version: _,
    } = after

    (user, role) = (tx.user_id, tx.role)
    tx.guard_rule("only the manager lays out the vineyard", may_lay_out(before, after, role))
    tx.guard_rule("only the agronomist sets soil sizes", may_set_soils(before, after, role))
    tx.guard_rule("only the agronomist sets measurements", may_measure(before, after, role))
    tx.guard_rule("only the agronomist reviews disagreements", may_review(before, after, role))
    tx.guard_rule(
      "only a device or the manager reports its events",
      may_report(before, after, user, role),
    )
    tx.guard_rule("only the manager takes back an event", may_take_back(before, after, role))

    tx.guard_rule("no moment has both a position and a tie", keeps_ties_apart(before, after))
    tx.guard_rule(
      "a valve has a block, and no event before its first day",
      keeps_valves_in_accounts(before, after),
    )
    tx.guard_rule("a day's rain is the sum of its reports", rain_adds_up(before, after))
    tx.guard_rule("rain counts on the day that ran until its report", rain_is_dated(before, after))
    metered_once = keeps_volumes_apart(before, after)
    tx.guard_rule("a meter's volumes don't overlap", metered_once)
    tx.guard_rule("a batch's portions add up to its volumes", batches_add_up(before, after))
    kept_kinds = tx.keeps_rule("a device stays, and keeps its kind", keeps_kinds(before, after))
    proved require kept_kinds

    // Whatever a route or a job changes, no saved division or unmetered day is left wrong for the
    // events as they now are. Only tests skip this, to break a rule on purpose.
    if not tx.skips_proof {
      proved require facts.is_change_of(after, before) and facts.keeps_valves(before, after)
      proved require if facts.are_divisions_sound(before) and metered_once {
        facts.are_divisions_sound(after)
      }

      proved require if facts.are_divisions_sound(before) and facts.are_surveys_sound(before) {
        facts.are_surveys_sound(after)
      }
    }
  }
}

// --- Who may change what

fn may_lay_out(before: State, after: State, role: Int) -> Bool {
  is_manager = role == manager_role
  after.blocks.all_changes(before.blocks, (_, _, _) => is_manager)
    and after.stages.all_changes(before.stages, (_, _, _) => is_manager)
    and after.devices.all_changes(before.devices, (_, _, _) => is_manager)
    and after.allowances.all_changes(before.allowances, (_, _, _) => is_manager)
    and after.keys.all_changes(before.keys, (_, _, _) => is_manager)
}

fn may_set_soils(before: State, after: State, role: Int) -> Bool {
  after.soils.all_changes(before.soils, (_, _, _) => role == agronomist_role)
}

fn may_measure(before: State, after: State, role: Int) -> Bool {
  after.measurements.all_changes(before.measurements, (_, _, _) => role == agronomist_role)
}

fn may_review(before: State, after: State, role: Int) -> Bool {
  after.reviews.all_changes(before.reviews, (_, _, _) => role == agronomist_role)
}

// A rain report's day and a day's total aren't events. They follow from those, by the rules below.
fn may_report(before: State, after: State, user: Str, role: Int) -> Bool {
  own_rain = after.rains.all_changes(before.rains, ((id, _), old_rain, new_rain) => {
    old_rain?.mm == new_rain?.mm or speaks_for(user, role, id)
  })

  own_evaporation = after.weather.all_changes(before.weather, ((id, _), old_day, new_day) => {
    old_day?.evaporation == new_day?.evaporation or speaks_for(user, role, id)
  })

  own_rain
    and own_evaporation
    and after.positions.all_changes(before.positions, ((id, _), _, _) => speaks_for(user, role, id))
    and after.ties.all_changes(before.ties, ((id, _), _, _) => speaks_for(user, role, id))
    and after.volumes.all_changes(before.volumes, ((id, _), _, _) => speaks_for(user, role, id))
    and after.moistures.all_changes(before.moistures, ((id, _), _, _) => speaks_for(user, role, id))
}

fn may_take_back(before: State, after: State, role: Int) -> Bool {
  if role == manager_role { return true }
  keeps_rain = after.rains.all_changes(before.rains, (_, old_rain, new_rain) => {
    old_rain is none or old_rain?.mm == new_rain?.mm
  })

  keeps_evaporation = after.weather.all_changes(before.weather, (_, old_day, new_day) => {
    old_day?.evaporation is none or old_day?.evaporation == new_day?.evaporation
  })

  keeps_rain
    and keeps_evaporation
    and keeps_valve_reports(before, after)
    and after.volumes.all_old_rows(before.volumes, _ => false)
    and after.moistures.all_old_rows(before.moistures, _ => false)
}

// When a valve sends the opposite report for a moment, a tie replaces that moment's position. The
// tie stands for both reports, so that takes nothing back.
fn keeps_valve_reports(before: State, after: State) -> Bool {
  after.positions.all_changes(before.positions, (key, was, _) => was is none or after.ties.has(key))
    and after.ties.all_old_rows(before.ties, _ => false)
}

// --- What stays true of the rows

fn keeps_ties_apart(before: State, after: State) -> Bool {
  positions_alone = after.positions.all_changes(before.positions, (key, _, position) => {
    position is none or not after.ties.has(key)
  })

  positions_alone
    and after.ties.all_changes(
      before.ties,
      (key, _, tie) => tie is none or not after.positions.has(key),
    )
}

// Otherwise a valve's water would be in nobody's account.
fn keeps_valves_in_accounts(before: State, after: State) -> Bool {
  positions_fit = after.positions.all_changes(before.positions, ((id, at), _, position) => {
    position is none or (after.account_start(id) is some(start) and start <= at)
  })

  blocks_fit = after.blocks.all_changes(before.blocks, (block, _, _) => {
    after.devices
      .all_with_key(it => it.of_block, block)
      .keys()
      .all(id => after.is_within_account(id))
  })

  positions_fit
    and blocks_fit
    and after.ties.all_changes(before.ties, ((id, _), _, _) => after.is_within_account(id))
    and after.devices.all_changes(before.devices, (id, _, _) => after.is_within_account(id))
}

// When the account of a valve's block begins.
fn State.account_start(self, id: Id) -> Moment? {
  some(:valve(valve)) = @devices.get(id) else return none
  calendar.start_of((try @blocks.get(valve.block)).first_day)
}

fn State.is_within_account(self, id: Id) -> Bool {
  if @devices.get(id) is not some(:valve(_)) { return true }
  start = @account_start(id) else return false
  not valve_reports.has_any_before(self, id, start)
}

fn rain_adds_up(before: State, after: State) -> Bool {
  after.rains.totals_match(
    before.rains,
    key: rain => rain.counted_in,
    amount: rain => rain.mm.units,
    totals: after.weather,
    totals_before: before.weather,
    total: day => day.rain.units,
  )
}

fn rain_is_dated(before: State, after: State) -> Bool {
  after.rains.all_changes(before.rains, ((id, at), _, rain) => {
    rain is none or (calendar.day_until(at) is some(day) and rain?.counted_in == some((id, day)))
  })
}

fn keeps_volumes_apart(before: State, after: State) -> Bool {
  claim if result
      and after.volumes.has_same_origin(before.volumes)
      and facts.are_volumes_apart(before) {
    facts.are_volumes_apart(after)
  }

  keys = changed_keys(before.volumes, after.volumes)
  for done, (meter, from) in keys {
    invariant every i in 0..done { facts.fits(after, keys[i]) }

    volume = after.volumes.get((meter, from)) else continue
    if volume.from != from or from >= calendar.end_of_time { return false }
    if volume_search.has_overlap(after, meter, volume) { return false }
  }

  prove if after.volumes.has_same_origin(before.volumes) and facts.are_volumes_apart(before) {
    facts.are_volumes_apart(after)
  } by {
    facts.volumes_stay_apart(before, after)
  }

  true
}

// A batch is never removed, and only one that's divided has portions to add up.
fn batches_add_up(before: State, after: State) -> Bool {
  after.batches.all_changes(before.batches, ((meter, date), _, new_batch) => {
    match new_batch?.progress {
      none => false
      some(:pending(_) | :underway(_, _)) => true
      some(:divided(portions)) => portions.sum(portion => portion.liters)
        == volume_search.in_batch(after, meter, date).sum(volume => volume.liters)
    }
  })
}

// Blocks and events refer to devices, and count on this.
fn keeps_kinds(before: State, after: State) -> Bool {
  after.devices.all_changes(before.devices, (_, old_device, new_device) => {
    old_device is none or old_device?.kind() == new_device?.kind()
  })
}
