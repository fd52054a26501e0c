// A block's daily account, and how its days stand against their target.
import server/scenarios { wait }
import ../scenes {
  block_form, daily, daily_liters, evaporation, field_worker, first_days, lay_out_dry_days,
  lay_out_vineyard, liters_at, manager, rain, report, set_soil, set_stage, turn, volume, water,
  with_server, withdraw_event,
}

with scenarios

test "a report covers 30 days unless it's told otherwise, and stops at today" {
  with_server(() => {
    usual = field_worker().get("/leaks")
    expect usual.text_at("from") == "2027-01-31" and usual.text_at("to") == "2027-03-01"
    expect field_worker().get("/leaks?from=2026-03-01&to=2199-12-31").text_at("to") == "2027-03-01"
    expect field_worker().get("/leaks?to=2000-01-02").text_at("from") == "2000-01-01"
    for query in ["from=2026-02-28", "from=2027-03-02", "from=2027-02-02&to=2027-02-01", "to=x"] {
      expect field_worker().get("/leaks?{query}").status() == 400
    }
  })
}

test "a block's account, worked by hand" {
  with_server(() => {
    lay_out_vineyard()
    path = "/blocks/north/account?from=2027-01-30&to=2027-02-05"
    expect field_worker().get(path).text_at("error") == "no_soil"
    set_soil("north", "02", 100_000)
    set_soil("north", "05", 60_000)
    set_stage("north", "02", `{"name":"veraison","crop_factor":0.25}`)
    set_stage("north", "03", `{"name":"ripening"}`)
    for day in ["01", "02", "03", "05"] { report("hill", evaporation(day, 8)) }
    report("north-valve", turn("opened", "02T23:00"))
    report("pump", volume("02T23:00", "03T02:00", 9_000))
    report("hill", rain("03T23:59", 4))
    report("hill", rain("03T12:00", 7))

    account = field_worker().get(path)
    expect account.int_at("days.size") == 5 and account.text_at("days.0.day") == "2027-02-01"
    expect liters_at(account, "days.0") == [100_000, 0, 0, 40_000, 0, 60_000]
    expect liters_at(account, "days.1") == [60_000, 0, 3_000, 20_000, 0, 43_000]
    expect liters_at(account, "days.2") == [43_000, 110_000, 6_000, 40_000, 19_000, 100_000]
    expect liters_at(account, "days.3") == [100_000, 0, 0, 0, 0, 100_000]
    expect liters_at(account, "days.4") == [100_000, 0, 0, 40_000, 0, 60_000]
    expect liters_at(account, "total") == [100_000, 110_000, 9_000, 140_000, 19_000, 60_000]
    expect account.json_at("days_without_evaporation") == `["2027-02-04"]`

    one_day = field_worker().get("/blocks/north/account?from=2027-02-03&to=2027-02-03")
    expect one_day.json_at("days.0") == account.json_at("days.2")
    expect field_worker().get("/blocks/north/account?to=2027-01-31").json_at("total") == "null"
    expect field_worker().get("/blocks/west/account").status() == 404
  })
}

test "a block opens with its share of the soil that it has on its first day" {
  with_server(() => {
    lay_out_vineyard()
    from_the_third = block_form("2027-02-03", opening_percent: 40)
    expect manager().put("/blocks/north", from_the_third).status() == 200
    path = "/blocks/north/account?from=2027-02-03"

    // The first soil size also covers earlier days. Each of the others begins nearer to the third.
    for (from, capacity) in [("09", 90_000), ("01", 10_000), ("02", 20_000), ("03", 30_000)] {
      set_soil("north", from, capacity)
      account = field_worker().get(path)
      expect account.int_at("days.0.capacity_liters") == capacity
      expect account.int_at("days.0.opening_liters") == capacity * 40 / 100
    }
  })
}

test "a soil that's made larger counts the new part as dry" {
  with_server(() => {
    lay_out_dry_days(["04", "05", "06"])
    set_soil("north", "05", 1_500_000)
    expect liters_at(first_days(), "days.1") == [418_000, 0, 0, 32_000, 0, 386_000]
    expect daily("closing_percent")[1] == "25.7" and daily("standing")[1] == `"too_dry"`
  })
}

test "vines use less once the soil holds less than its mark" {
  with_server(() => {
    lay_out_dry_days()
    set_soil("north", "04", 1_000_000, stress_below: 60, status: 200)
    expect field_worker().get("/blocks/north").int_at("soils.0.stress_below_percent") == 60
    expect daily_liters("demand") == [32_000, 32_000, 0]
    expect daily_liters("use") == [24_000, 22_720, 0]
    expect daily_liters("closing") == [426_000, 403_280, 403_280]
    expect first_days().int_at("total.demand_liters") == 64_000
    expect first_days().int_at("total.use_liters") == 46_720

    set_soil("north", "04", 1_000_000, stress_below: 45, status: 200)
    expect daily_liters("use") == [32_000, 29_724, 0]

    set_soil("north", "04", 1_000_000, status: 200)
    expect daily_liters("use") == [32_000, 32_000, 0]
  })
}

test "the day's rain and irrigation go in before the mark is looked at" {
  with_server(() => {
    lay_out_dry_days()
    set_soil("north", "04", 1_000_000, stress_below: 60, status: 200)
    water("v1", "04T06:00", "04T08:00")
    report("pump", volume("04T06:00", "04T08:00", 12_000))
    expect liters_at(first_days(), "days.0") == [450_000, 0, 12_000, 24_640, 0, 437_360]

    report("hill", rain("04T12:00", 15))
    expect liters_at(first_days(), "days.0") == [450_000, 150_000, 12_000, 32_000, 0, 580_000]
  })
}

test "thirsty vines empty a small soil, and use an exact share of the largest" {
  with_server(() => {
    lay_out_dry_days()
    set_soil("north", "04", 10_000, stress_below: 60, status: 200)
    expect liters_at(first_days(), "days.0") == [4_500, 0, 0, 4_500, 0, 0]

    set_soil("north", "04", 1_000_000_000_000, stress_below: 70, status: 200)
    largest = block_form("2027-02-04", opening_percent: 45, area_m2: 100_000_000, crop_factor: 2)
    expect manager().put("/blocks/north", largest).status() == 200
    withdraw_event("hill", evaporation("04", 6.4))
    report("hill", evaporation("04", 30))
    expect daily_liters("demand")[0] == 6_000_000_000
    expect liters_at(first_days(), "days.0")
      == [450_000_000_000, 0, 0, 3_857_142_857, 0, 446_142_857_143]
  })
}

test "field staff read the days spent in the target range" {
  with_server(() => {
    lay_out_vineyard()
    set_soil("north", "01", 100_000)
    set_stage("north", "02", `{"name":"veraison","target":{"low_percent":20,"high_percent":40}}`)

    // The block closes these days at 80, 60, 40, 20 and 0 percent.
    for day in ["01", "02", "03", "04", "05"] { report("hill", evaporation(day, 4)) }
    overview = field_worker().get("/targets?from=2027-02-01&to=2027-02-07")
    expect overview.json_at("blocks.0.target_days")
      == `{"in_range":2,"too_dry":1,"too_wet":1,"no_target":1,"incomplete":2}`
    expect overview.text_at("blocks.0.last_complete_day.day") == "2027-02-05"
    expect overview.int_at("blocks.0.days_without_evaporation") == 2
    expect overview.json_at("blocks_without_soil") == `["south"]`

    account = field_worker().get("/blocks/north/account?from=2027-02-01&to=2027-02-07")
    expect account.json_at("target_days") == overview.json_at("blocks.0.target_days")
    expect account.json_at("days.2.closing_percent") == "40.0"
    expect account.text_at("days.2.stage") == "veraison"
  })
}

test "a day with no target is counted as that, even if it's incomplete" {
  with_server(() => {
    lay_out_dry_days(["04", "06"])
    expect manager().delete("/blocks/north/stages/2027-02-04").status() == 204
    expect first_days().json_at("target_days")
      == `{"in_range":0,"too_dry":0,"too_wet":0,"no_target":3,"incomplete":0}`
    expect first_days().json_at("days_without_evaporation") == `["2027-02-05"]`
    expect daily("is_doubtful") == ["false", "false", "true"]
  })
}

test "today isn't judged until midnight in Chile" {
  with_server(() => {
    lay_out_vineyard()
    set_soil("north", "01", 100_000)
    set_stage("north", "01", `{"name":"veraison","target":{"low_percent":20,"high_percent":90}}`)
    path = "/blocks/north/account?from=2027-03-01"
    wait(17h + 55m)
    report("hill", `{"type":"evaporation","day":"2027-03-01","mm":4}`)
    expect field_worker().get(path).text_at("days.0.standing") == "incomplete"
    wait(1h)
    expect field_worker().get(path).text_at("days.0.standing") == "in_range"
  })
}
