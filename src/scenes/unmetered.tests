// The days on which a block was watered while its meter said nothing.
import server/scenarios { wait }
import ../scenes {
  add_device, add_north_probe, agronomist, block_form, field_worker, lay_out_dry_days,
  lay_out_example, manager, moisture, report, set_soil, turn, unmetered_days, valve_form, volume,
  water, with_server, withdraw_event,
}

with scenarios

// Checks every report on the example's first two days, at once and then after the jobs have run.
fn expect_fourth(closing: Int, is_metered: Bool) {
  unmetered = if is_metered { "[]" } else { `["2027-02-04"]` }
  for _ in ["pending", "saved"] {
    account = field_worker().get("/blocks/north/account?to=2027-02-05")
    expect account.text_at("days.0.standing") == if is_metered { "in_range" } else { "incomplete" }
    expect account.int_at("days.0.closing_liters") == closing
    expect account.text_at("days.1.standing") == "in_range"
    expect account.int_at("days.1.closing_liters") == closing - 32_000
    expect account.json_at("days_without_metering") == unmetered

    fifth = field_worker().get("/blocks/north/account?from=2027-02-05&to=2027-02-05")
    expect fifth.json_at("days_without_metering") == unmetered

    overview = field_worker().get("/targets?to=2027-02-04")
    expect overview.int_at("blocks.0.days_without_metering") == if is_metered { 0 } else { 1 }
    expect overview.int_at("blocks.0.target_days.in_range") == if is_metered { 1 } else { 0 }
    expect (overview.json_at("blocks.0.last_complete_day") != "null") == is_metered
    expect field_worker().get("/disagreements").int_at("unreviewed")
      == if is_metered { 1 } else { 0 }
    wait(1m)
  }
}

test "a day isn't judged while over 10 minutes of its watering are unmetered" {
  with_server(() => {
    lay_out_dry_days()
    add_north_probe()
    water("v1", "04T06:00", "04T08:00")
    report("north-probe", moisture("04T20:00", 80))
    expect_fourth(418_000, is_metered: false)
    review =
      agronomist().put("/probes/north-probe/reviews/2027-02-04", `{"verdict":"inconclusive"}`)
    expect review.text_at("error") == "no_disagreement"

    for (end, is_metered) in [("04T07:49:59", false), ("04T07:50:00", true)] {
      report("pump", volume("04T06:00", end, 11_000))
      expect_fourth(429_000, is_metered)
      withdraw_event("pump", volume("04T06:00", end, 11_000))
    }

    expect_fourth(418_000, is_metered: false)
    report("pump", volume("04T06:00", "04T08:00", 0))
    expect_fourth(418_000, is_metered: true)
  })
}

test "a valve's unmetered minutes add up within each day" {
  with_server(() => {
    lay_out_example()
    water("v1", "04T06:00", "04T06:06")
    water("v1", "04T23:55", "05T00:08")
    expect unmetered_days("north") == `["2027-02-04"]`
  })
}

test "each valve is held against its own meter, for its own block" {
  with_server(() => {
    lay_out_example()
    add_device("well", `{"kind":"meter"}`)
    add_device("v2", valve_form("north", 6_000, "well"))
    expect manager().put("/blocks/south", block_form()).status() == 201
    set_soil("south", "01", 100_000)
    add_device("v3", valve_form("south", 6_000))
    report("v3", turn("closed", "04T06:00"))
    report("well", volume("04T00:00", "05T00:00", 0))
    water("v2", "04T06:00", "04T08:00")
    expect unmetered_days("north") == "[]"

    water("v1", "04T06:00", "04T08:00")
    expect unmetered_days("north") == `["2027-02-04"]` and unmetered_days("south") == "[]"
  })
}

test "a valve that's left open is unmetered on each day that passes, but not yet today" {
  with_server(() => {
    lay_out_example()
    report("v1", turn("opened", "28T08:00"))
    wait(17h)
    expect unmetered_days("north") == `["2027-02-28"]`
    wait(25h)
    expect unmetered_days("north") == `["2027-02-28","2027-03-01","2027-03-02"]`
  })
}
