// A meter's allowance for drippers that run over their rating.
import tasks
import server/scenarios { wait }
import ../scenes {
  add_south, agronomist, daily_liters, expect_water, field_worker, lay_out_dry_days,
  lay_out_example, manager, meter_form, report, restart, set_allowance, turn, valve_form, volume,
  water, with_new_key, with_server, withdraw_event,
}

with scenarios

// The example's pump, as the list of devices has it.
fn listed_pump() -> Text { field_worker().get("/devices").json_at("devices.1.device") }

test "a meter shows its allowance, which is 0 if it's left out" {
  with_server(() => {
    lay_out_example()
    expect listed_pump() == meter_form(0)
    added = manager().put("/devices/well", meter_form(7))
    expect added.status() == 201 and added.json_at("device") == meter_form(7)
    expect listed_pump() == meter_form(0)

    set_allowance(1_000_000)
    expect listed_pump() == meter_form(1_000_000)
    expect manager().put("/devices/pump", `{"kind":"meter"}`).json_at("device") == meter_form(0)
    expect listed_pump() == meter_form(0)
  })
}

test "an allowance is refused unless it's the manager's, for a meter, and in range" {
  with_server(() => {
    lay_out_example()
    set_allowance(500)
    listed = field_worker().get("/devices").body
    form = meter_form(9)
    for liters in ["-1", "1.5", "1000001", "null", `"9"`] {
      expect manager().put("/devices/pump", form.replace("9", liters)).status() == 400
    }

    expect manager().put("/devices/hill", form.replace("meter", "station")).status() == 400
    valve = valve_form("north", 6_000).replace("}", `,"leak_allowance_liters":9}`)
    expect manager().put("/devices/v1", valve).status() == 400
    expect manager().put("/devices/hill", form).status() == 409
    for other in [agronomist(), field_worker(), with_new_key("pump")] {
      expect other.put("/devices/pump", form).status() == 403
    }

    expect field_worker().get("/devices").body == listed
  })
}

// The drippers give 8% over their rating.
fn overwater_the_fourth() {
  lay_out_dry_days(["04"])
  water("v1", "04T06:00", "04T08:00")
  report("pump", volume("04T00:00", "05T00:00", 12_960))
}

test "an allowance turns an earlier small leak into irrigation at once, and outlasts a restart" {
  with_server(() => {
    overwater_the_fourth()
    expect_water([12_000, 0, 0], leaks: [960])
    set_allowance(1_000)
    for _ in ["running", "restarted"] {
      expect daily_liters("closing")[0] == 430_960
      expect_water([12_960, 0, 0], leaks: [])
      expect listed_pump() == meter_form(1_000)
      restart()
    }
  })
}

test "a leak returns in full once the allowance is under it, or is left out" {
  with_server(() => {
    overwater_the_fourth()
    set_allowance(960)
    expect_water([12_960, 0, 0], leaks: [])
    set_allowance(959)
    expect_water([12_000, 0, 0], leaks: [960])
    set_allowance(1_000)
    expect_water([12_960, 0, 0], leaks: [])
    expect manager().put("/devices/pump", `{"kind":"meter"}`).status() == 200
    expect listed_pump() == meter_form(0)
    expect_water([12_000, 0, 0], leaks: [960])
  })
}

test "what an allowance covers is divided by the usual shares" {
  (liters, north, south, leak) = each((19_000, 12_667, 6_333, 0), (19_001, 12_000, 6_000, 1_001))
  with_server(() => {
    lay_out_dry_days(["04"])
    add_south(3_000)
    set_allowance(1_000)
    water("v1", "04T06:00", "04T08:00")
    water("v2", "04T10:00", "04T12:00")
    report("pump", volume("04T00:00", "05T00:00", liters))
    expect_water([north, 0, 0], leaks: [leak])
    expect field_worker().get("/blocks/south/account").int_at("total.irrigation_liters") == south
  })
}

test "each of a day's volumes has the whole allowance" {
  with_server(() => {
    lay_out_dry_days(["04"])
    set_allowance(1_000)
    water("v1", "04T06:00", "04T08:00")
    water("v1", "04T18:00", "04T20:00")
    report("pump", volume("04T00:00", "04T12:00", 12_600))
    report("pump", volume("04T12:00", "05T00:00", 12_600))
    expect_water([25_200, 0, 0], leaks: [])
  })
}

test "a volume that covers two days has the allowance once" {
  with_server(() => {
    lay_out_dry_days(["04"])
    water("v1", "04T23:00", "05T01:00")
    report("pump", volume("04T12:00", "05T12:00", 13_200))
    set_allowance(1_000)
    expect_water([6_000, 6_000, 0], leaks: [600, 600])
    set_allowance(1_200)
    expect_water([6_600, 6_600, 0], leaks: [])
  })
}

test "a late report can bring a leak within the allowance, until it's withdrawn" {
  with_server(() => {
    lay_out_dry_days(["04"])
    set_allowance(1_000)
    water("v1", "04T06:00", "04T08:00")
    report("pump", volume("04T00:00", "05T00:00", 18_900))
    expect_water([12_000, 0, 0], leaks: [6_900])
    water("v1", "04T20:00", "04T21:00")
    expect_water([18_900, 0, 0], leaks: [])
    withdraw_event("v1", turn("opened", "04T20:00"))
    withdraw_event("v1", turn("closed", "04T21:00"))
    expect_water([12_000, 0, 0], leaks: [6_900])
  })
}

test "a drip on a day with no watering is a possible leak, even within the allowance" {
  with_server(() => {
    overwater_the_fourth()
    set_allowance(1_000)
    report("pump", volume("05T00:00", "06T00:00", 35))
    expect_water([12_960, 0, 0], leaks: [0, 35])
  })
}

test "of allowances that are put as a division is saved, the one that's kept counts" {
  with_server(() => {
    overwater_the_fourth()
    _ = simulate(only: [], () => tasks.map_index(3, i => {
      wait(10s)  // The batch is due now.
      match i {
        0 => set_allowance(959)
        1 => set_allowance(960)
        else => report("pump", volume("05T00:00", "06T00:00", 0))
      }
    }))

    leak = if listed_pump() == meter_form(959) { 960 } else { 0 }
    expect_water([12_960 - leak, 0, 0], leaks: [leak])
  })
}
