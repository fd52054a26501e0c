// The routes that say where the water went.
import error
import format
import json { Json }
import server/http { Request, Response }
import server/verbs { Verbs }
import ./access { Person }
import ./account { Entry }
import ./bucket { Balance }
import ./calendar
import ./division { Portion }
import ./flow { Leak }
import ./irrigation { Irrigation }
import ./left_open { LeftOpen }
import ./period { Period, Wanted }
import ./route_limits { most_memory }
import ./state { database }
import ./targets { Standing, Tally }
import ./units { Capacity, Day, Fullness, Id, Liters, Millimeters, Name, Target, Tenths }

pub fn add_routes(edit router: http.Router<Text>) {
  // These go through every day since a block's first, so they may run long, behind other work.
  router.with(http.Options { slow: :cut, memory: most_memory }, group => {
    group.read("GET /blocks/:id/account", show_account)
    group.read("GET /targets", list_targets)
    group.read("GET /meters/:id/flow", show_flow)
    group.read("GET /leaks", list_leaks)
  })
}

data DayView {
  day: Day,
  balance: format.Flat<Balance>,
  capacity_liters: Capacity,
  closing_percent: Tenths,
  measured_percent: Fullness?,
  evaporation_mm: Millimeters?,
  stage: Name?,
  target: Target?,
  standing: Standing,
  is_doubtful: Bool,
}

DayView is Json { writes_null = true }

fn day_view(entry: Entry) -> DayView {
  DayView {
    day: entry.day,
    balance: format.Flat(entry.balance),
    capacity_liters: entry.soil.capacity,
    evaporation_mm: entry.evaporation,
    closing_percent: entry.percent_full(entry.balance.closing_liters),
    measured_percent: entry.measured,
    stage: entry.stage?.name,
    target: entry.stage?.target,
    standing: entry.standing(),
    is_doubtful: entry.is_doubtful,
  }
}

data AccountReport {
  from: Day,
  to: Day,
  total: Balance?,  // None if the period ends before the block's first day.
  target_days: Tally,
  doubtful_days: Int,
  days_without_evaporation: List<Day>,
  days_without_metering: List<Day>,
  days: List<DayView>,
}

AccountReport is Json { writes_null = true }

fn show_account(_: Person, request: Request, id: Id, wanted: Wanted) -> AccountReport {
  today = calendar.today()
  period = wanted.period(today)
  database.read(request, state => {
    _ = error.found(state.blocks.get(id))
    found = account.of_block(state, id, Irrigation.of(state, [id], period.last), period, today)
      else fail error.conflict("the agronomist hasn't set this soil's size", code: "no_soil")
    balances = found.entries.map(entry => entry.balance)
    AccountReport {
      from: period.first,
      to: period.last,
      total: if balances.is_empty() { none } else { bucket.total(balances) },
      target_days: targets.tally(found.entries.map(entry => entry.standing())),
      doubtful_days: found.doubtful_days(),
      days_without_evaporation: found.days_without_evaporation,
      days_without_metering: found.days_without_metering,
      days: found.entries.map(day_view),
    }
  })
}

data BlockTargets {
  block: Id,
  name: Name,
  target_days: Tally,
  doubtful_days: Int,
  days_without_evaporation: Int,
  days_without_metering: Int,
  last_complete_day: DayView?,
}

BlockTargets is Json { writes_null = true }

data TargetsReport is Json {
  from: Day,
  to: Day,
  blocks: List<BlockTargets>,
  blocks_without_soil: List<Id>,
}

fn list_targets(_: Person, request: Request, wanted: Wanted) -> TargetsReport {
  claim flow.reads_each_meter_once()

  today = calendar.today()
  period = wanted.period(today)
  database.read(request, state => {
    var report = TargetsReport {
      from: period.first,
      to: period.last,
      blocks: [],
      blocks_without_soil: [],
    }

    blocks = state.blocks.all().to_list()
    irrigation = Irrigation.of(state, blocks.map(row => row.0), period.last)
    for (id, block) in blocks {
      match account.of_block(state, id, irrigation, period, today) {
        none => report.blocks_without_soil.push(id)
        some(found) => report.blocks.push(BlockTargets {
          block: id,
          name: block.name,
          target_days: targets.tally(found.entries.map(entry => entry.standing())),
          doubtful_days: found.doubtful_days(),
          days_without_evaporation: found.days_without_evaporation.size,
          days_without_metering: found.days_without_metering.size,
          last_complete_day: found.entries.last_where(entry => entry.is_complete).map(day_view),
        })
      }
    }

    report
  })
}

data FlowReport is Json {
  from: Day,
  to: Day,
  metered_liters: Liters,
  credited_liters: Liters,
  possible_leak_liters: Liters,
  portions: List<Portion>,
}

fn show_flow(_: Person, request: Request, id: Id, wanted: Wanted) -> FlowReport {
  Period { first, last } = wanted.period(calendar.today())
  database.read(request, state => {
    if state.devices.get(id) is not some(:meter) { fail error.not_found() }
    portions = flow.portions(state, id, first, last)
    metered = portions.sum(portion => portion.liters)
    leaked = portions.filter(portion => portion.block is none).sum(portion => portion.liters)
    FlowReport {
      from: first,
      to: last,
      metered_liters: metered,
      credited_liters: metered - leaked,
      possible_leak_liters: leaked,
      portions,
    }
  })
}

data LeakReport is Json {
  from: Day,
  to: Day,
  possible_leaks: List<Leak>,
  valves_left_open: List<LeftOpen>,
}

// The JSON can be long, so it's written inside the read, which may run past the limit on CPU time.
fn list_leaks(_: Person, request: Request, wanted: Wanted) -> Response {
  today = calendar.today()
  period = wanted.period(today)
  database.read(request, state => http.json_of(200, LeakReport {
    from: period.first,
    to: period.last,
    possible_leaks: flow.leaks(state, period.first, period.last),
    valves_left_open: left_open.valves(state, period, today),
  }))
}
