fn day(rain: Liters = 0, irrigation: Liters = 0, demand: Liters = 0) -> Conditions {
  Conditions { capacity: 1_000, stress_below: 0, rain, irrigation, demand, measured: none }
}

test "the vines drink before the soil overflows" {
  expect pass_day(900, day(rain: 200, irrigation: 50, demand: 100))
    is Balance { use_liters: 100, drainage_liters: 50, closing_liters: 1_000, .. }
}

test "the vines can't use water that isn't there" {
  expect pass_day(30, day(rain: 10, demand: 100))
    is Balance { use_liters: 40, drainage_liters: 0, closing_liters: 0, .. }
}

test "the mark is exact, even if it isn't a whole liter" {
  thirsty = Conditions { ..day(demand: 400), capacity: 1_001, stress_below: 50 }
  expect [0, 250, 500, 501].map(held => use_liters(held, thirsty)) == [0, 199, 399, 400]
}

test "water that a smaller soil can't hold drains away" {
  expect pass_day(1_500, day()) is Balance { drainage_liters: 500, closing_liters: 1_000, .. }
}

test "several days add up to one account" {
  days = pass_days(500, [day(demand: 600), day(rain: 1_300), day(irrigation: 20, demand: 70)])
  expect days.map(balance => balance.closing_liters) == [0, 1_000, 950]
  expect total(days) == Balance {
    opening_liters: 500,
    rain_liters: 1_300,
    irrigation_liters: 20,
    correction_liters: 0,
    demand_liters: 670,
    use_liters: 570,
    drainage_liters: 300,
    closing_liters: 950,
  }
}

test "millimeters become the nearest whole liter" {
  expect rain_liters(2.5, 10_000) == 25_000
  expect rain_liters(0.2, 2) == 0 and rain_liters(0.25, 2) == 1
  expect demand_liters(6.4, 0.55, 10_000) == 35_200
  expect demand_liters(2_000, 2, 100_000_000) == 400_000_000_000
}
