import tasks
import ./division { Volume }
import ./fixtures { day, moment }
import ./flow
import ./invalidation
import ./state { Valve }
import ./surveys

const midnight = moment("2026-12-01T00:00:00Z")
const key: (Id, time.Date) = ("pump", day("2026-12-01"))
const now = moment("2027-02-01T00:00:00Z")

// Its valves report each minute for 33 days. They turn every so many minutes, or never open.
fn busy_meter(valves: Int, minutes_per_turn: Int?) -> State {
  var state = State {}
  state.devices.put("pump", :meter)
  for i in 0..valves {
    valve = Valve { block: "b{i % 5}", meter: "pump", liters_per_hour: 6_000 }
    state.devices.put("v{i}", :valve(valve))
    for minute in 0..33 * 1_440 {
      is_open = minutes_per_turn is some(pace) and minute / pace % 2 == 0
      state.positions.put(("v{i}", midnight + minute * 1m), if is_open { :open } else { :closed })
    }
  }

  state
}

fn add_volume(edit state: State, from: Moment, to: Moment, liters: Int) {
  state.volumes.put(("pump", from), Volume { from, to, liters })
}

// Writers wait for a step. A test counts its time in calls and loop passes, which is the same on
// every machine. This is for a tenth of the most valves, and stands for a quarter of a second with
// all.
fn briefly(state: State, step: concurrent fn(edit State)) -> State {
  tasks.isolated(limits: tasks.Limits { cpu: :total(100ms) }, () => {
    var next = copy state
    step(edit next)
    next
  })
}

test "no step of a job holds up writers for long, whatever a meter reports within its quotas" {
  set_time_limit(2m)
  var busy = busy_meter(10, each(1, 600, none))
  invalidation.survey_again(edit busy, [("pump", midnight)], now)
  for (short_volumes, last) in [(0, 24h), (0, 745h), (2_999, 1m), (2_999, 745h)] {
    var state = copy busy, reached = midnight
    for i in 0..short_volumes {
      length = if i < 1_500 { 7_200ms } else { 50s }  // Chile's midnight is at 03:00.
      add_volume(edit state, reached, reached + length, 100)
      reached += length
    }

    add_volume(edit state, reached, reached + last, 100_000_000)
    state.batches.put(key, Batch { progress: :pending(now) })
    while state.batches.get(key)?.progress is not some(:divided(_)) {
      state = briefly(state, next => save_next_step(edit next, key, reports_per_step / 10))
    }

    _ = briefly(state, next => surveys.save_next_step(edit next, "pump", now))
    expect flow.portions(state, "pump", day("2026-11-30"), day("2027-01-02")).sum(it => it.liters)
      == 100_000_000 + 100 * short_volumes
  }
}

// The third of these days has 25 hours. A slot is five hours, and there are few, so that shares
// tie.
const origin = moment("2026-04-02T00:00:00-03:00")
const valve_ids: List<Id> = ["v1", "v1-a", "v10", "v2"]

// Even no reports at all are over this limit, so every step goes through just one day.
const below_any_count = -1

type Slot = Int where 0 <= it <= 24
type OfFour = Int where 0 <= it <= 3
type Step = turn(OfFour, Slot, Bool) | allow(u16) | move(OfFour, OfFour) | save

fn put_valve(edit state: State, valve: OfFour, block: Int) {
  state.devices.put(valve_ids[valve], :valve(Valve {
    block: "b{block}",
    meter: "pump",
    liters_per_hour: 9,
  }))
}

test "a batch that's divided a day at a time ends the same, whatever changes partway" (
  steps: List<Step>,
  liters: u16,
  end: Slot,
) {
  batch: (Id, time.Date) = ("pump", day("2026-04-02"))
  (first, last) = (day("2026-04-02"), day("2026-04-10"))
  var state = State {}
  state.devices.put("pump", :meter)
  for valve, block in [2, 1, 0, 2] { put_valve(edit state, valve, block) }
  add_volume(edit state, origin, origin + 7h, 101)
  add_volume(edit state, origin + 7h, origin + 60h + end * 5h, liters)
  state.batches.put(batch, Batch { progress: :pending(now) })
  for step in steps + List.filled(9, Step.save) {
    before = copy state
    match step {
      :turn(valve, slot, opens) => {
        state.positions.put(
          (valve_ids[valve], origin + slot * 5h),
          if opens { :open } else { :closed },
        )
      }
      :allow(allowance) => state.allowances.put("pump", allowance)
      :move(valve, block) => put_valve(edit state, valve, block)
      :save => save_next_step(edit state, batch, most_reports: below_any_count)
    }

    invalidation.invalidate_batches(before, edit state, now)
    found = open_times.of_meter(state, "pump", origin, now)
    expect flow.portions(state, "pump", first, last) == division.divide_all(
      volume_search.in_batch(state, "pump", batch.1),
      found,
      state.allowance_of("pump"),
    )
  }

  expect state.batches.get(batch)?.progress is some(:divided(_))
}
