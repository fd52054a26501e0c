// The agronomist's measurements, and the doubt that they end.
import json
import tasks
import server/scenarios { wait }
import ../scenes {
  add_north_probe, agronomist, block_form, daily, daily_liters, evaporation, field_worker,
  first_days, lay_out_dry_days, lay_out_example, lay_out_vineyard, liters_at, manager, measure,
  measurement_path, rain, remove_measurement, report, restart, set_soil, unmetered_days, water,
  with_new_key, with_server,
}
import ../units { Tenths }

with scenarios

fn measurements() -> Text { field_worker().get("/blocks/north").json_at("measurements") }

test "a block's measurements are listed in order of day, until they're replaced or removed" {
  with_server(() => {
    lay_out_vineyard()  // Its blocks have no soil size yet.
    expect agronomist().put(measurement_path("06"), `{"percent":40,"note":"auger"}`).status() == 201
    expect measure("05", 25.5).status() == 201 and measure("04", 9, "south").status() == 201
    fifth = `{"day":"2027-02-05","percent":25.5,"note":"","by":"alonso"}`
    sixth = `{"day":"2027-02-06","percent":40.0,"note":"auger","by":"alonso"}`
    expect measurements() == "[{fifth},{sixth}]"
    expect field_worker().get("/blocks/north/account").text_at("error") == "no_soil"

    replaced = measure("06", 40)
    expect replaced.status() == 200 and replaced.body == sixth.replace("auger", "")
    expect remove_measurement("06").status() == 204 and remove_measurement("06").status() == 404
    expect measurements() == "[{fifth}]"
  })
}

test "a measurement is refused unless it's the agronomist's, of one of the block's past days" {
  with_server(() => {
    lay_out_dry_days()
    add_north_probe()
    expect measure("05", 25.5).status() == 201
    (listed, account) = (measurements(), first_days().body)
    (path, half) = (measurement_path("05"), `{"percent":50}`)
    for other in [manager(), field_worker(), with_new_key("north-probe")] {
      expect other.put(path, half).status() == 403 and other.delete(path).status() == 403
    }

    for percent in ["-0.1", "100.1", "25.55", "null"] {
      expect agronomist().put(path, half.replace("50", percent)).status() == 400
    }

    long_note = json.object().put("percent", 50).put("note", "x".repeat(4_001)).finish()
    expect agronomist().put(path, long_note).status() == 400
    for day in ["2027-03-01", "2027-02-03", "1999-12-31", "2200-01-01"] {
      expect agronomist().put("/blocks/north/measurements/{day}", half).status() == 400
    }

    expect measure("05", 50, "west").status() == 404
    expect agronomist().delete(measurement_path("05", "west")).status() == 404
    expect measurements() == listed and first_days().body == account
  })
}

test "today can't be measured until midnight in Chile" {
  with_server(() => {
    lay_out_example()
    (path, half) = ("/blocks/north/measurements/2027-03-01", `{"percent":50}`)
    wait(17h)
    expect agronomist().put(path, half).status() == 400
    wait(1h)
    expect agronomist().put(path, half).status() == 201
  })
}

test "of measurements of one day that are sent at once, one is new" {
  with_server(() => {
    lay_out_example()
    statuses = simulate(only: [], () => tasks.map_index(3, _ => measure("05", 50).status()))
    expect statuses.sorted() == [200, 200, 201]
  })
}

test "a measured day closes at its measurement, even after late rain and a restart" {
  with_server(() => {
    lay_out_dry_days(["04", "05", "06"])
    expect measure("05", 25.5).status() == 201
    expect daily("measured_percent") == ["null", "25.5", "null"]
    expect daily_liters("use") == [32_000, 32_000, 32_000]
    expect daily_liters("correction") == [0, -131_000, 0]
    expect daily_liters("closing") == [418_000, 255_000, 223_000]
    expect first_days().text_at("days.1.standing") == "too_dry"
    expect liters_at(first_days(), "total") == [450_000, 0, 0, 96_000, 0, 223_000]
    expect first_days().int_at("total.correction_liters") == -131_000

    report("hill", rain("04T12:00", 70))
    for _ in ["running", "restarted"] {
      expect daily_liters("drainage") == [118_000, 0, 0]
      expect daily_liters("correction") == [0, -713_000, 0]
      expect daily_liters("closing") == [1_000_000, 255_000, 223_000]
      restart()
    }

    expect remove_measurement("05").status() == 204
    expect daily_liters("closing") == [1_000_000, 968_000, 936_000]
    expect remove_measurement("05").status() == 404
  })
}

test "a measurement is a share of its day's soil, and has no effect before the block begins" {
  with_server(() => {
    lay_out_dry_days(["04", "05", "06"])
    expect measure("05", 25.5).status() == 201
    set_soil("north", "05", 333_333)
    expect liters_at(first_days(), "days.1") == [418_000, 0, 0, 32_000, 52_667, 85_000]
    expect daily_liters("correction") == [0, -248_333, 0]

    listed = measurements()
    from_the_sixth = block_form("2027-02-06", opening_percent: 45)
    expect manager().put("/blocks/north", from_the_sixth).status() == 200
    expect measurements() == listed and daily_liters("opening") == [149_999]
    expect measure("05", 30).status() == 400 and remove_measurement("05").status() == 204
  })
}

test "a measurement can close a day empty or full" {
  with_server(() => {
    lay_out_dry_days()
    expect measure("04", 0).status() == 201 and daily_liters("closing") == [0, 0, 0]
    expect measure("04", 100).status() == 200
    expect daily_liters("closing") == [1_000_000, 968_000, 968_000]
  })
}

test "a measured day is judged by its percent, though its closing is rounded up" {
  with_server(() => {
    lay_out_dry_days()
    set_soil("north", "05", 333_333)
    expect measure("04", 50).status() == 201 and measure("05", 50).status() == 201
    expect daily_liters("closing") == [500_000, 166_667, 166_667]
    expect daily("standing") == [`"in_range"`, `"in_range"`, `"incomplete"`]
  })
}

test "a day that's measured at either end of its target is in range, and the next goes by liters" {
  with_server(() => {
    lay_out_dry_days(["04"])
    report("hill", evaporation("05", 0))
    set_soil("north", "04", 333_333, stress_below: 0, status: 200)
    cases: List<(Tenths, Int, Text, Text)> = [
      (50, 166_667, "in_range", "too_wet"),
      (50.1, 167_000, "too_wet", "too_wet"),
      (30, 100_000, "in_range", "in_range"),
      (29.9, 99_667, "too_dry", "too_dry"),
    ]

    for i, (percent, closing, standing, next_standing) in cases {
      expect measure("04", percent).status() == if i == 0 { 201 } else { 200 }
      expect daily_liters("closing") == [closing, closing, closing]
      expect first_days().text_at("days.0.standing") == standing
      expect first_days().text_at("days.1.standing") == next_standing

      overview = field_worker().get("/targets?to=2027-02-04")
      expect overview.int_at("blocks.0.target_days.{standing}") == 1
      expect overview.text_at("blocks.0.last_complete_day.standing") == standing
    }
  })
}

// Checks the 4th, 5th and 6th, in a report on all three and in one on the 6th alone.
fn expect_doubtful(days: [Bool]) {
  expect daily("is_doubtful") == days.map(is_doubtful => "{is_doubtful}")
  for (from, skipped) in [("04", 0), ("06", 2)] {
    period = "from=2027-02-{from}&to=2027-02-06"
    count = days[skipped..].count(is_doubtful => is_doubtful)
    expect field_worker().get("/blocks/north/account?{period}").int_at("doubtful_days") == count
    expect field_worker().get("/targets?{period}").int_at("blocks.0.doubtful_days") == count
  }
}

test "the days after an unmetered one are judged, but doubtful until a measurement" {
  with_server(() => {
    lay_out_dry_days(["04", "05", "06"])
    water("v1", "04T06:00", "04T08:00")
    standings = daily("standing")
    expect standings == [`"incomplete"`, `"in_range"`, `"in_range"`]
    expect_doubtful([false, true, true])

    expect measure("06", 40).status() == 201 and daily_liters("correction") == [0, 0, 46_000]
    expect_doubtful([false, true, false])

    expect remove_measurement("06").status() == 204 and measure("04", 40).status() == 201
    expect_doubtful([false, false, false])
    expect daily_liters("closing") == [400_000, 368_000, 336_000]
    expect daily("standing") == standings and unmetered_days("north") == `["2027-02-04"]`
  })
}

test "the days after one without evaporation are doubtful, even if they have no target" {
  with_server(() => {
    lay_out_dry_days(["05", "06"])
    expect_doubtful([false, true, true])
    expect manager().delete("/blocks/north/stages/2027-02-04").status() == 204
    expect_doubtful([false, true, true])

    expect measure("04", 40).status() == 201
    expect_doubtful([false, false, false])
    expect first_days().json_at("days_without_evaporation") == `["2027-02-04"]`
  })
}
