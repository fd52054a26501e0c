const thirsty = Target { low_percent: 30, high_percent: 50 }

test "a target includes both of its ends, to the liter" {
  standings = [29_999, 30_000, 50_000, 50_001].map(
    liters => standing(Level.of_liters(liters, 100_000), thirsty, true)
  )
  expect standings == [:too_dry, :in_range, :in_range, :too_wet]
}

expect standing(Level.of_liters(40, 100), thirsty, false) == :incomplete
expect standing(Level.of_liters(40, 100), none, true) == :no_target
