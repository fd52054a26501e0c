import ./fixtures { day, moment }

fn rain(at: Moment, mm: Millimeters) -> Event { :rain(RainEvent { at, mm }) }

test "a day's rain adds up, within the day's limits" {
  var state = State {}
  state.devices.put("hill", :station)
  (midnight, now) = (moment("2027-02-02T00:00:00-03:00"), moment("2027-03-01T00:00:00Z"))
  for i in 0..1_500 {
    expect record(edit state, "hill", rain(midnight + i * 1s, 0.2), now) == :recorded
  }

  expect state.weather.get(("hill", day("2027-02-02")))?.rain == 300
  expect record(edit state, "hill", rain(midnight + 23h, 0.2), now) fails error.Error {
    status: 409,
    ..,
  }

  expect record(edit state, "hill", rain(midnight + 24h, 2_000), now) == :recorded
  expect record(edit state, "hill", rain(midnight + 25h, 0.001), now) fails error.Error {
    status: 409,
    ..,
  }
}
