import tasks
import ./division { Volume }
import ./fixtures { day, moment }
import ./metering
import ./reopening

const midnight = moment("2026-12-01T00:00:00Z")
const key: (Id, time.Date) = ("pump", day("2026-12-01"))
const now = moment("2027-02-01T00:00:00Z")

// Its valves report each minute for 33 days. They turn every so many minutes, or never open.
fn busy_meter(valves: Int, minutes_per_turn: Int?) -> State {
  var state = State {}
  state.devices.put("pump", :meter)
  for i in 0..valves {
    valve = Valve { block: "b{i % 5}", meter: "pump", liters_per_hour: 6_000 }
    state.devices.put("v{i}", :valve(valve))
    for minute in 0..33 * 1_440 {
      is_open = minutes_per_turn is some(pace) and minute / pace % 2 == 0
      state.positions.put(("v{i}", midnight + minute * 1m), if is_open { :open } else { :closed })
    }
  }

  state
}

fn add_volume(edit state: State, from: Moment, to: Moment, liters: Int) {
  state.volumes.put(("pump", from), Volume { from, to, liters })
}

// Writers wait for a step. A test counts its time in calls and loop passes, which is the same on
// every machine. With 10 valves, this limit is about a quarter of a real second with 100.
fn briefly(state: State, step: concurrent fn(edit State)) -> State {
  tasks.isolated(limits: tasks.Limits { cpu: :total(100ms) }, () => {
    var next = copy state
    step(edit next)
    next
  })
}

test "no step of a job holds up writers for long, whatever a meter reports within its quotas" {
  set_time_limit(2m)
  var busy = busy_meter(10, each(1, 600, none))
  reopening.survey_again(edit busy, [("pump", midnight)], now)
  for (short_volumes, last) in [(0, 24h), (0, 745h), (2_999, 1m), (2_999, 745h)] {
    var state = copy busy, reached = midnight
    for i in 0..short_volumes {
      length = if i < 1_500 { 7_200ms } else { 50s }  // Chile's midnight is at 03:00.
      add_volume(edit state, reached, reached + length, 100)
      reached += length
    }

    add_volume(edit state, reached, reached + last, 100_000_000)
    state.batches.put(key, Batch { progress: :pending(now) })
    while state.batches.get(key)?.progress is not some(:divided(_)) {
      state = briefly(state, next => settle(edit next, key))
    }

    _ = briefly(state, next => metering.advance(edit next, "pump", now))
    expect portions(state, "pump", day("2026-11-30"), day("2027-01-02")).sum(it => it.liters)
      == 100_000_000 + 100 * short_volumes
  }
}
