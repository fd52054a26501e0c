import ./fixtures { day }

// The middle day has 25 hours, or 23.
test "a day is whole by Chile's clocks, however often its valve says that it's open" {
  (first, pace) = (each(day("2026-04-03"), day("2026-09-05")), each(1m, 6h, 99h))
  (middle, last) = (calendar.shifted(first, 1), calendar.shifted(first, 2))
  (late, early) = (each(-1us, 0s, 1us), each(-1us, 0s, 1us))
  (opening, closing) = (calendar.start_of(middle) + late, calendar.end_of(middle) - early)
  var state = State {}, at = opening
  state.devices.put("v", :valve(Valve { block: "north", meter: "pump", liters_per_hour: 9 }))
  while at < closing {
    state.positions.put(("v", at), :open)
    at += pace
  }

  state.positions.put(("v", closing), :closed)
  listed = LeftOpen { valve: "v", meter: "pump", days: 1, first_day: middle }
  expect valves(state, Period { first, last }, today: day("2027-01-01"))
    == if late <= 0s and early <= 0s { [listed] } else { [] }
}
