test "a probe agrees within the tolerance of the day's span, whichever way the day went" {
  (opening_percent, closing_percent): (Tenths, Tenths) = each((40.0, 50.0), (50.0, 40.0))
  readings: List<Moisture> = [29.9, 30, 45, 60, 60.1]
  verdicts = readings.map(probe_percent => {
    Comparison { probe_percent, opening_percent, closing_percent }.disagrees(10)
  })

  expect verdicts == [true, false, false, false, true]
}
