import ./fixtures { day, moment }

const midnight = moment("2027-02-02T00:00:00-03:00")

fn metered(from: Duration, to: Duration, liters: MeteredLiters) -> Volume {
  Volume { from: midnight + from, to: midnight + to, liters }
}

fn open(block: Id, liters_per_hour: LitersPerHour, from: Duration, to: Duration) -> Opening {
  Opening { valve: block, block, liters_per_hour, from: midnight + from, to: midnight + to }
}

fn divided(volume: Volume, openings: [Opening], allowance: Allowance = 0) -> Text {
  divide(volume, openings, allowance)
    .map(portion => "{portion.block else "leak"}={portion.liters}")
    .join(" ")
}

test "open blocks share by rated flow and by time" {
  openings = [open("a", 3_000, 0h, 9h), open("b", 1_000, 8h, 12h)]
  expect divided(metered(8h, 9h, 4_400), openings) == "a=3300 b=1100"
  expect divided(metered(8h, 10h, 1_000), openings) == "a=600 b=400"
  expect divided(metered(9h, 10h, 1_000), openings) == "b=1000"
}

test "the odd liter goes to one block" {
  openings = [open("a", 10, 0h, 1h), open("b", 10, 0h, 1h), open("c", 10, 0h, 1h)]
  expect divided(metered(0h, 1h, 100), openings) == "a=34 b=33 c=33"
}

test "a block's valves count together" {
  openings = [open("a", 10, 0h, 1h), open("b", 10, 0h, 1h), open("a", 10, 0h, 1h)]
  expect divided(metered(0h, 1h, 90), openings) == "a=60 b=30"
}

test "flow while every valve is closed is a leak, even if one has only just closed" {
  openings = [open("a", 1_000, 7h, 8h), open("b", 1_000, 9h, 10h)]
  expect divided(metered(8h, 9h, 70), openings) == "leak=70"
  expect divided(metered(8h, 9h, 0), openings) == ""
}

test "a meter that is read once a day raises no false alarm" {
  expect divided(metered(0h, 24h, 1_950), [open("a", 1_000, 6h, 8h)]) == "a=1950"
}

test "a valve that was open for a moment doesn't hide a burst pipe" {
  expect divided(metered(0h, 1h, 50_000), [open("a", 72_000, 0s, 1s)]) == "a=20 leak=49980"
}

test "an allowance covers a leak of its own size, and takes nothing off a larger one" {
  openings = [open("a", 72_000, 0s, 1s)]
  expect divided(metered(0h, 24h, 1_000_020), openings, 1_000_000) == "a=1000020"
  expect divided(metered(0h, 24h, 1_000_021), openings, 1_000_000) == "a=20 leak=1000001"
}

test "an allowance is held against the possible leak, and not all that's over the rating" {
  openings = [open("a", 100, 0m, 58m)]
  expect divided(metered(0h, 1h, 6_000), openings, 200) == "a=6000"
  expect divided(metered(0h, 1h, 6_000), openings, 199) == "a=5800 leak=200"
}

test "no allowance covers a volume during which no valve was open" {
  openings = [open("a", 1_000, 7h, 8h), open("b", 1_000, 9h, 10h)]
  expect divided(metered(8h, 9h, 1), openings, 1_000_000) == "leak=1"
  expect divided(metered(8h, 9h, 0), openings, 1_000_000) == ""
}

test "a short pause between valves leaks no more than its share" {
  openings = [open("b", 100, 31m, 60m), open("a", 100, 0m, 29m)]
  expect divided(metered(0h, 1h, 6_000), openings) == "b=2900 a=2900 leak=200"
}

test "water that runs past midnight is credited to both days" {
  expect divide(metered(23h, 27h, 400), [open("a", 100, 0h, 48h)], 0) == [
    Portion { day: day("2027-02-02"), block: "a", liters: 100 },
    Portion { day: day("2027-02-03"), block: "a", liters: 300 },
  ]
}

test "a leak is spread over the time when every valve was closed" {
  expect divide(metered(18h, 60h, 4_200), [open("a", 100, 24h, 48h)], 0) == [
    Portion { day: day("2027-02-03"), block: "a", liters: 2_400 },
    Portion { day: day("2027-02-02"), block: none, liters: 600 },
    Portion { day: day("2027-02-04"), block: none, liters: 1_200 },
  ]
}

test "the largest volume is divided among the most and largest valves" {
  openings = List.filled_by(100, i => open("b{i % 2}", 1_000_000, 0h, longest_volume))
  portions = divide(metered(0h, longest_volume, 10_000_000_000), openings, 0)
  expect portions.size == 64 and portions.sum(portion => portion.liters) == 10_000_000_000
}
