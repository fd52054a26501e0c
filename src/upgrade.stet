// Brings what an earlier build saved up to date, before any request is served. If it's cut short,
// the next start finishes it. A new store goes through this too, and has nothing to change.
import server/rules
import server/store
import ./calendar
import ./invalidation
import ./state { Rain, State, Weather, database }
import ./units { Day, Id }

const latest_version = 2
const reports_per_change = 1_000

pub fn run() {
  if database.state().data_version >= latest_version { return }

  misdated = store.read_state(database.state(), state => midnight_rains(state))
  for reports in misdated.chunks(reports_per_change) {
    database.change(rules.no_caller(), (state, _) => {
      for (key, day) in reports { move_rain(edit state, key, day) }
    })
  }

  database.change(rules.no_caller(), (state, tx) => {
    // Version 1 had no surveys.
    starts = invalidation.first_reports(state, state.devices.all().keys())
    invalidation.survey_again(edit state, starts, tx.now)
    state.data_version = latest_version
  })
}

// Version 1 counted rain at midnight on the day that was beginning. This returns those reports in
// order, each with its right day. One at the first moment of 2000 has none, so it stays.
fn midnight_rains(state: State) -> List<((Id, Moment), Day)> {
  var found = List<((Id, Moment), Day)>()
  for (station, day) in state.weather.all().keys() {
    at = calendar.start_of(day)
    if state.rains.get((station, at))?.counted_in == some((station, day))
        and calendar.day_until(at) is some(ended) {
      found.push(((station, at), ended))
    }
  }

  found
}

fn move_rain(edit state: State, key: (Id, Moment), day: Day) {
  rain = state.rains.get(key) else panic("nothing else changes the store yet")
  _ = state.weather.update(rain.counted_in, weather => { weather.rain -= rain.mm })
  counted_in = (key.0, day)
  weather = state.weather.get(counted_in) else Weather {}
  state.weather.put(counted_in, Weather { ..weather, rain: weather.rain + rain.mm })
  state.rains.put(key, Rain { ..rain, counted_in })
}
