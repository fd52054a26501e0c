// A block's soil as a bucket. Each day rain and irrigation go in, then the vines drink, and then
// whatever the soil can't hold drains away. If the day's end was measured, that sets the level.
import json { Json }
import ./units {
  Capacity, CropFactor, DailyRain, Fullness, Liters, Millimeters, Percent, SquareMeters,
}

// The account of one day, or of several in a row.
pub type Balance {
  pub readonly opening_liters: Liters,
  pub readonly rain_liters: Liters,
  pub readonly irrigation_liters: Liters,
  pub readonly correction_liters: Int,  // It's negative if a measurement took water away.
  pub readonly demand_liters: Liters,
  pub readonly use_liters: Liters,
  pub readonly drainage_liters: Liters,
  pub readonly closing_liters: Liters,
}
  claim @opening_liters
      + @rain_liters
      + @irrigation_liters
      + @correction_liters
      - @use_liters
      - @drainage_liters
    == @closing_liters

pub Balance is Json

// What one day brings to a block. `demand` is what the vines would use if they weren't thirsty.
// They are once the soil holds less than its mark, which is `stress_below` of its capacity.
pub data Conditions {
  capacity: Capacity,
  stress_below: Percent,
  rain: Liters,
  irrigation: Liters,
  demand: Liters,
  measured: Fullness?,
}

// A millimeter on a square meter is a liter.
pub fn rain_liters(rain: DailyRain, area: SquareMeters) -> Liters {
  claim (result * 1_000 - rain.units * area).abs() <= 500

  (rain.units * area + 500) / 1_000
}

pub fn demand_liters(evaporation: Millimeters, factor: CropFactor, area: SquareMeters) -> Liters {
  claim (result * 1_000_000 - evaporation.units * factor.units * area).abs() <= 500_000

  (evaporation.units * factor.units * area + 500_000) / 1_000_000
}

// Whether the vines use so much, when the soil holds `held` with the day's rain and irrigation.
spec fn is_use_of(used: Int, held: Int, day: Conditions) -> Bool {
  hundred_marks = day.capacity * day.stress_below
  if held * 100 >= hundred_marks {
    used == min(day.demand, held)
  } else {
    used <= held
      and used * hundred_marks <= day.demand * held * 100
      and (used == held or day.demand * held * 100 < (used + 1) * hundred_marks)
  }
}

fn use_liters(held: Liters, day: Conditions) -> Liters {
  claim is_use_of(result, held, day)

  // Thirst never makes the vines use more, or water that isn't there.
  claim result <= day.demand and result <= held

  // The mark needn't be a whole liter, so this compares hundredths.
  mark = day.capacity * day.stress_below
  if held >= mark.ceil_div(100) { return min(day.demand, held) }
  min(day.demand.mul_div(held * 100, mark, :floor) else never, held)
}

// Whether these liters are that share of the capacity, rounded up.
pub spec fn is_share(liters: Int, percent: Fullness, capacity: Int) -> Bool {
  0 <= liters * 1_000 - percent.units * capacity < 1_000
}

// Whether `balance` is what the bucket does on such a day. With Balance's own claim, this leaves
// only one answer for each opening.
pub spec fn is_account_of(balance: Balance, day: Conditions) -> Bool {
  held = balance.opening_liters + day.rain + day.irrigation
  uncorrected = balance.closing_liters - balance.correction_liters
  balance.rain_liters == day.rain
    and balance.irrigation_liters == day.irrigation
    and balance.demand_liters == day.demand
    and balance.closing_liters <= day.capacity
    and balance.use_liters <= day.demand
    and is_use_of(balance.use_liters, held, day)
    and 0 <= uncorrected <= day.capacity
    and (balance.drainage_liters == 0 or uncorrected == day.capacity)
    and match day.measured {
      some(percent) => is_share(balance.closing_liters, percent, day.capacity)
      none => balance.correction_liters == 0
    }
}

fn pass_day(opening: Liters, day: Conditions) -> Balance {
  claim result.opening_liters == opening and is_account_of(result, day)

  available = opening + day.rain + day.irrigation
  used = use_liters(available, day)
  left = min(available - used, day.capacity)
  closing = match day.measured {
    some(percent) => (day.capacity * percent.units).ceil_div(1_000)
    none => left
  }

  Balance {
    opening_liters: opening,
    rain_liters: day.rain,
    irrigation_liters: day.irrigation,
    correction_liters: closing - left,
    demand_liters: day.demand,
    use_liters: used,
    drainage_liters: available - used - left,
    closing_liters: closing,
  }
}

// Returns the account of each day.
pub fn pass_days(opening: Liters, days: [Conditions]) -> List<Balance> {
  claim result.size == days.size
  claim every i in 0..days.size { is_account_of(result[i], days[i]) }

  // No water appears or vanishes overnight.
  claim if result.size > 0 { result[0].opening_liters == opening }
  claim every i in 1..result.size { result[i].opening_liters == result[i - 1].closing_liters }

  var balances = List<Balance>(), level = opening
  for day in days {
    invariant if balances.is_empty() {
      level == opening
    } else {
      balances[0].opening_liters == opening
    }

    balance = pass_day(level, day)
    level = balance.closing_liters
    balances.push(balance)
  }

  balances
}

// Nothing about a later day, such as its measurement, changes the first `count`.
pub proof fn earlier_days_stand(
  opening: Liters,
  one: [Conditions],
  other: [Conditions],
  count: Int,
) {
  require 0 <= count <= one.size and count <= other.size
  require every i in 0..count { one[i] == other[i] }
  claim every i in 0..count { pass_days(opening, one)[i] == pass_days(opening, other)[i] }
  decreases count

  if count > 0 { earlier_days_stand(opening, one, other, count - 1) }
}

// Returns the account of a run of days as a whole.
pub fn total(days: [Balance]) -> Balance {
  require days.size > 0
  require every i in 1..days.size { days[i].opening_liters == days[i - 1].closing_liters }
  claim result.opening_liters == days[0].opening_liters
  claim result.closing_liters == days[days.size - 1].closing_liters
  claim result.rain_liters == days.sum(day => day.rain_liters)
  claim result.irrigation_liters == days.sum(day => day.irrigation_liters)
  claim result.correction_liters == days.sum(day => day.correction_liters)
  claim result.demand_liters == days.sum(day => day.demand_liters)
  claim result.use_liters == days.sum(day => day.use_liters)
  claim result.drainage_liters == days.sum(day => day.drainage_liters)

  var sum = days[0]
  for i in 1..days.size {
    invariant sum.closing_liters == days[i - 1].closing_liters

    sum = Balance {
      opening_liters: sum.opening_liters,
      rain_liters: sum.rain_liters + days[i].rain_liters,
      irrigation_liters: sum.irrigation_liters + days[i].irrigation_liters,
      correction_liters: sum.correction_liters + days[i].correction_liters,
      demand_liters: sum.demand_liters + days[i].demand_liters,
      use_liters: sum.use_liters + days[i].use_liters,
      drainage_liters: sum.drainage_liters + days[i].drainage_liters,
      closing_liters: days[i].closing_liters,
    }
  }

  sum
}
