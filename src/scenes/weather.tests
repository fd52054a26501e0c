// A station's rain and evaporation.
import server/scenarios { wait }
import ../fixtures
import ../scenes {
  add_device, agronomist, block_form, daily_liters, evaporation, events_on, field_worker,
  first_days, lay_out_dry_days, lay_out_example, manager, post, rain, report, with_new_key,
  with_server, withdraw_event,
}

with scenarios

test "a station's events are taken once, from it or from the manager" {
  with_server(() => {
    for id in ["hill", "river"] { add_device(id, `{"kind":"station"}`) }
    (hill, path) = (with_new_key("hill"), "/devices/hill/events")
    rain = `{"type":"rain","at":"2027-02-02T10:00:00-03:00","mm":2.5}`
    for stranger in [with_new_key("river"), agronomist(), field_worker()] {
      expect stranger.post(path, rain).status() == 403
    }

    expect hill.post(path, rain).status() == 201
    expect hill.post(path, rain.replace("10:00:00-03:00", "13:00:00Z")).status() == 200
    expect hill.post(path, rain.replace("2.5", "2.6")).text_at("error") == "contradiction"
    expect hill.post(path, rain.replace("2.5", "-1")).status() == 400
    expect hill.post(path, rain.replace("2027", "1970")).status() == 400
    expect hill.post(path, rain.replace("2027", "9999")).text_at("error") == "in_future"

    evaporation = `{"type":"evaporation","day":"2027-02-02","mm":6}`
    expect manager().post(path, evaporation).status() == 201
    expect hill.post(path, evaporation).status() == 200
    expect hill.post(path, evaporation.replace(":6", ":7")).status() == 409
    expect hill.post(path, evaporation.replace("02-02", "03-02")).text_at("error") == "in_future"
    expect manager().post("/devices/nowhere/events", rain).status() == 404

    add_device("pump", `{"kind":"meter"}`)
    expect manager().post("/devices/pump/events", rain).status() == 400
  })
}

test "a station's error codes are refused, whoever sends them" {
  is_station = each(true, false)
  with_server(() => {
    lay_out_dry_days(["04"])
    (sender, path) =
      (if is_station { with_new_key("hill") } else { manager() }, "/devices/hill/events")
    expect sender.post(path, evaporation("05", 999.9)).status() == 400
    expect sender.post(path, evaporation("05", 30.001)).status() == 400

    expect first_days().json_at("days_without_evaporation") == `["2027-02-05","2027-02-06"]`
    expect sender.post(path, evaporation("05", 30)).status() == 201
    expect daily_liters("closing")[1] == 268_000
    expect sender.post(path, rain("06T12:00", 999.9)).status() == 400
    expect sender.post(path, rain("06T12:00", 500.001)).status() == 400
    expect sender.post(path, rain("06T12:00", 500)).status() == 201
  })
}

test "a station is told which limit its figure is over" {
  with_server(() => {
    lay_out_example()
    expect post("hill", evaporation("04", 31)).text_at("message")
      == "a day's evaporation may be 30 mm at most"
    expect post("hill", rain("04T12:00", 501)).text_at("message")
      == "one report may have 500 mm of rain at most"
    for hour in 1..=4 { report("hill", rain("04T0{hour}:00", 500)) }
    expect post("hill", rain("04T12:00", 0.001)).text_at("message")
      == "that makes over 2,000 mm of rain in a day"
  })
}

test "a part day's evaporation is refused, so it can't keep out the full day's" {
  is_station = each(true, false)
  with_server(() => {
    lay_out_example()
    (sender, path) =
      (if is_station { with_new_key("hill") } else { manager() }, "/devices/hill/events")
    full = `{"type":"evaporation","day":"2027-03-01","mm":6.4}`
    wait(fixtures.moment("2027-03-01T23:49:59-03:00") - Clock.now())
    expect sender.post(path, full.replace("6.4", "2.1")).status() == 400
    wait(1s)
    expect sender.post(path, full).status() == 201
  })
}

fn rain_of_two_days(period: Str) -> List<Int> {
  account = field_worker().get("/blocks/north/account?{period}")
  ["0", "1"].map(day => account.int_at("days.{day}.rain_liters"))
}

test "rain that's reported at midnight counts on the day that has just ended" {
  with_server(() => {
    lay_out_example()
    report("hill", rain("05T00:00:00", 12))
    report("hill", rain("05T00:00:01", 1))
    expect rain_of_two_days("from=2027-02-04") == [120_000, 10_000]
    for (day, mm) in [("04", "12.000"), ("05", "1.000")] {
      listed = events_on("hill", day)
      expect listed.int_at("events.size") == 1 and listed.json_at("events.0.mm") == mm
    }

    withdraw_event("hill", rain("05T00:00:00", 12))
    expect rain_of_two_days("from=2027-02-04") == [0, 10_000]
  })
}

test "rain at 01:00 counts on the day before, if the clocks have just skipped midnight" {
  with_server(() => {
    lay_out_example()
    from_september = block_form("2026-09-05")
    expect manager().put("/blocks/north", from_september).status() == 200
    report("hill", `{"type":"rain","at":"2026-09-06T01:00:00-03:00","mm":2}`)
    expect rain_of_two_days("from=2026-09-05") == [20_000, 0]
  })
}

test "rain at the midnight that ends 1999 is refused like an earlier event" {
  with_server(() => {
    lay_out_example()
    rain_at_midnight = `{"type":"rain","at":"2000-01-01T00:00:00-03:00","mm":2}`
    refused = post("hill", rain_at_midnight)
    expect refused.status() == 400
    expect refused.body == post("hill", rain_at_midnight.replace("2000", "1999")).body
    report("hill", rain_at_midnight.replace(":00-", ":01-"))
  })
}
