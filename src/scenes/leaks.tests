// How a meter's water is divided among blocks and possible leaks.
import server/scenarios { wait }
import ../scenes {
  block_form, daily, daily_liters, expect_water, field_worker, lay_out_dry_days, lay_out_vineyard,
  manager, report, set_soil, turn, volume, water, with_server,
}

with scenarios

test "water is a possible leak until a valve's late report explains it" {
  with_server(() => {
    lay_out_vineyard()
    report("pump", volume("02T08:00", "02T09:00", 4_001))
    report("pump", volume("02T22:00", "02T23:00", 35))
    expect field_worker().get("/leaks").json_at("possible_leaks")
      == `[{"meter":"pump","day":"2027-02-02","liters":4036}]`

    wait(1m)  // The division has been saved by now.

    for valve in ["north-valve", "south-valve"] {
      report(valve, turn("closed", "02T09:00"))
      report(valve, turn("opened", "02T08:00"))
    }

    expect field_worker().get("/leaks").int_at("possible_leaks.0.liters") == 35
    flow = field_worker().get("/meters/pump/flow?from=2027-02-02&to=2027-02-02")
    expect flow.int_at("metered_liters") == 4_036 and flow.int_at("credited_liters") == 4_001
    expect flow.json_at("portions.0") == `{"day":"2027-02-02","block":null,"liters":35}`
    expect flow.json_at("portions.1") == `{"day":"2027-02-02","block":"north","liters":3001}`
    expect flow.json_at("portions.2") == `{"day":"2027-02-02","block":"south","liters":1000}`
    expect field_worker().get("/meters/hill/flow").status() == 404
  })
}

test "a burst pipe is no leak if a valve was open throughout its volume" {
  with_server(() => {
    lay_out_dry_days(["04", "05", "06"])
    water("v1", "04T06:00", "04T08:00")
    report("pump", volume("04T06:00", "04T08:00", 120_000))
    expect_water([120_000, 0, 0], leaks: [])
    expect daily_liters("closing")[0] == 538_000 and daily("standing")[0] == `"too_wet"`
  })
}

test "a monthly reading's leak is in the usual report, on the days when the valves were closed" {
  with_server(() => {
    lay_out_vineyard()
    report("north-valve", turn("opened", "01T00:00"))
    report("north-valve", turn("closed", "02T00:00"))

    // A burst pipe loses 3,000 liters an hour for the 31 days to midnight.
    report(
      "pump",
      `{"type":"volume","from":"2027-01-29T03:00:00Z","to":"2027-03-01T03:00:00Z","liters":2232000}`,
    )

    for _ in ["pending", "saved"] {
      leaks = field_worker().get("/leaks")
      expect leaks.int_at("possible_leaks.size") == 28
      expect leaks.json_at("possible_leaks.0")
        == `{"meter":"pump","day":"2027-01-31","liters":72000}`
      expect leaks.json_at("possible_leaks.1")
        == `{"meter":"pump","day":"2027-02-02","liters":72000}`
      wait(1m)
    }
  })
}

test "a report that begins partway through a monthly volume has its days of it" {
  with_server(() => {
    lay_out_vineyard()
    from_december = block_form("2026-12-01")
    expect manager().put("/blocks/north", from_december).status() == 200
    set_soil("north", "01", 100_000)

    // This is the longest volume there can be, at 10 liters an hour. It begins as late in its date
    // in UTC as it can, and ends at 22:00 on the 1st.
    report("north-valve", `{"type":"opened","at":"2026-12-01T12:00:00Z"}`)
    report(
      "pump",
      `{"type":"volume","from":"2027-01-01T23:59:59Z","to":"2027-02-02T00:59:59Z","liters":7450}`,
    )

    for _ in ["pending", "saved"] {
      for (from, liters) in [("01-01", 7_450), ("01-02", 7_420), ("01-20", 3_100), ("02-01", 220)] {
        period = "from=2027-{from}&to=2027-02-01"
        expect field_worker().get("/meters/pump/flow?{period}").int_at("credited_liters") == liters
        expect field_worker()
            .get("/blocks/north/account?{period}")
            .int_at("total.irrigation_liters")
          == liters
      }

      expect field_worker().get("/meters/pump/flow?from=2027-02-02").int_at("metered_liters") == 0
      wait(1m)
    }
  })
}
