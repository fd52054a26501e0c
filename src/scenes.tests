// Helpers for the scenes, which run the real server on a simulated network, disk and clock. A scene
// starts on 2027-03-01, just after 06:00 in Chile. A day such as "04" is one of February 2027.
import json
import server/scenarios { Reply, TestClient, as_user, kill, start, wait }
import ./main
import ./units { CropFactor, Millimeters, Tenths }

// --- The server, and those who call it

pub const tokens: List<Text> = [
  "MANAGER_TOKENS=marta:token-of-marta-for-tests",
  "AGRONOMIST_TOKENS=alonso:token-of-alonso-for-tests",
  "FIELD_TOKENS=fabi:token-of-fabi-for-tests",
]

pub fn with_server(scene: fn()) { scenarios.run(main.main, settings: tokens, scene) }

pub fn restart() {
  kill()
  start([])
}

fn person(name: Str) -> TestClient {
  as_user(name).with_header("authorization", "Bearer token-of-{name}-for-tests")
}

pub fn manager() -> TestClient { person("marta") }
pub fn agronomist() -> TestClient { person("alonso") }
pub fn field_worker() -> TestClient { person("fabi") }

// Issues a key to a device, and returns a client that sends it.
pub fn with_new_key(id: Str) -> TestClient {
  key = manager().post("/devices/{id}/key", "").text_at("key")
  as_user(id).with_header("authorization", "Bearer {key}")
}

// --- The bodies of requests

pub fn block_form(
  first_day: Str = "2027-02-01",
  opening_percent: Int? = none,
  area_m2: Int = 10_000,
  crop_factor: CropFactor = 0.5,
) -> Text {
  var form = json.object()
    .put("name", "Carmenere")
    .put("area_m2", area_m2)
    .put("station", "hill")
    .put("crop_factor", crop_factor)
    .put("first_day", first_day)
  if opening_percent is some(percent) { form = form.put("opening_percent", percent) }
  form.finish()
}

pub fn meter_form(allowance: Int) -> Text {
  json.object().put("kind", "meter").put("leak_allowance_liters", allowance).finish()
}

pub fn valve_form(block: Str, liters_per_hour: Int, meter: Str = "pump") -> Text {
  json.object()
    .put("kind", "valve")
    .put("block", block)
    .put("meter", meter)
    .put("liters_per_hour", liters_per_hour)
    .finish()
}

// Turns a day and a time of February 2027, such as "02T08:00" or "02T08:00:30", into a time in
// Chile.
fn in_february(day_and_time: Str) -> Text {
  seconds = if day_and_time.count(":") == 1 { ":00" } else { "" }
  "2027-02-{day_and_time}{seconds}-03:00"
}

pub fn turn(to: Str, at: Str) -> Text {
  json.object().put("type", to).put("at", in_february(at)).finish()
}

pub fn volume(from: Str, to: Str, liters: Int) -> Text {
  json.object()
    .put("type", "volume")
    .put("from", in_february(from))
    .put("to", in_february(to))
    .put("liters", liters)
    .finish()
}

pub fn evaporation(day: Str, mm: Millimeters) -> Text {
  json.object().put("type", "evaporation").put("day", "2027-02-{day}").put("mm", mm).finish()
}

pub fn rain(at: Str, mm: Millimeters) -> Text {
  json.object().put("type", "rain").put("at", in_february(at)).put("mm", mm).finish()
}

pub fn moisture(at: Str, percent: Tenths) -> Text {
  json.object().put("type", "moisture").put("at", in_february(at)).put("percent", percent).finish()
}

pub fn one_of_each_event(station: Str, valve: Str, meter: Str, probe: Str) -> List<(Text, Text)> {
  [
    (station, rain("04T23:59", 9)),
    (station, evaporation("04", 9)),
    (valve, turn("opened", "04T00:00")),
    (valve, turn("closed", "04T08:00")),
    (meter, volume("04T23:00", "05T01:00", 9)),
    (probe, moisture("04T08:00", 9)),
  ]
}

// --- Changes

pub fn add_device(id: Str, device: Str) {
  expect manager().put("/devices/{id}", device).status() == 201
}

pub fn add_north_probe() {
  add_device("north-probe", `{"kind":"probe","block":"north"}`)
}

pub fn set_allowance(liters: Int) {
  expect manager().put("/devices/pump", meter_form(liters)).status() == 200
}

// `status` is 200 if it replaces a soil size.
pub fn set_soil(
  block: Str,
  from: Str,
  capacity: Int,
  stress_below: Int? = none,
  status: Int = 201,
) {
  var form = json.object().put("capacity_liters", capacity)
  if stress_below is some(percent) { form = form.put("stress_below_percent", percent) }
  saved = agronomist().put("/blocks/{block}/soils/2027-02-{from}", form.finish())
  expect saved.status() == status and saved.int_at("stress_below_percent") == (stress_below else 0)
}

pub fn set_stage(block: Str, from: Str, stage: Str) {
  expect manager().put("/blocks/{block}/stages/2027-02-{from}", stage).status() == 201
}

pub fn measurement_path(day: Str, block: Str = "north") -> Text {
  "/blocks/{block}/measurements/2027-02-{day}"
}

pub fn measure(day: Str, percent: Tenths, block: Str = "north") -> Reply {
  agronomist().put(measurement_path(day, block), json.object().put("percent", percent).finish())
}

pub fn remove_measurement(day: Str) -> Reply { agronomist().delete(measurement_path(day)) }

pub fn post(device: Str, event: Str) -> Reply { manager().post("/devices/{device}/events", event) }
pub fn report(device: Str, event: Str) { expect post(device, event).status() == 201 }

pub fn water(valve: Str, from: Str, to: Str) {
  report(valve, turn("opened", from))
  report(valve, turn("closed", to))
}

pub fn withdraw_event(device: Str, event: Str) {
  expect manager().post("/devices/{device}/withdrawals", event).status() == 204
}

// --- Vineyards to start from

// Two blocks of a hectare each, from 2027-02-01. They share the station "hill" and the meter
// "pump". North's valve is rated at 3,000 liters an hour, and south's at 1,000.
pub fn lay_out_vineyard() {
  add_device("hill", `{"kind":"station"}`)
  add_device("pump", `{"kind":"meter"}`)
  for (block, flow) in [("north", 3_000), ("south", 1_000)] {
    expect manager().put("/blocks/{block}", block_form()).status() == 201
    add_device("{block}-valve", valve_form(block, flow))
  }
}

// North goes from 100 to 90 percent on the 1st, and to 80 on the 2nd, when its probe ends at 55.
pub fn set_up_disagreement() {
  lay_out_vineyard()
  set_soil("north", "01", 100_000)
  add_north_probe()
  for day in ["01", "02"] { report("hill", evaporation(day, 2)) }
  readings: List<(Text, Tenths)> = [
    ("01T23:00", 85),
    ("01T06:00", 5),
    ("02T18:00", 55),
    ("03T00:00", 5),
  ]
  for (at, percent) in readings { report("north-probe", moisture(at, percent)) }
}

// README.md's example without its events, a month later. North opens on 2027-02-04 with 450,000
// liters of 1,000,000, and its target is 30% to 50%. Its valve is "v1".
pub fn lay_out_example() {
  add_device("hill", `{"kind":"station"}`)
  add_device("pump", `{"kind":"meter"}`)
  north = block_form("2027-02-04", opening_percent: 45)
  expect manager().put("/blocks/north", north).status() == 201
  add_device("v1", valve_form("north", 6_000))
  set_soil("north", "04", 1_000_000)
  set_stage("north", "04", `{"name":"veraison","target":{"low_percent":30,"high_percent":50}}`)
}

// The example, with 6.4 mm of evaporation on these days.
pub fn lay_out_dry_days(days: [Str] = ["04", "05"]) {
  lay_out_example()
  for day in days { report("hill", evaporation(day, 6.4)) }
}

// Adds a block like north, whose valve is "v2".
pub fn add_south(liters_per_hour: Int) {
  like_north = block_form("2027-02-04", opening_percent: 45)
  expect manager().put("/blocks/south", like_north).status() == 201
  set_soil("south", "04", 1_000_000)
  add_device("v2", valve_form("south", liters_per_hour))
}

// --- Reading reports

pub fn events_on(device: Str, day: Str) -> Reply {
  field_worker().get("/devices/{device}/events?day=2027-02-{day}")
}

pub fn leaks_between(from: Str, to: Str) -> Reply {
  field_worker().get("/leaks?from=2027-02-{from}&to=2027-02-{to}")
}

pub fn unmetered_days(block: Str) -> Text {
  field_worker().get("/blocks/{block}/account").json_at("days_without_metering")
}

// A day's opening, rain, irrigation, use, drainage and closing.
pub fn liters_at(account: Reply, path: Str) -> List<Int> {
  ["opening", "rain", "irrigation", "use", "drainage", "closing"].map(
    name => account.int_at("{path}.{name}_liters")
  )
}

// North's account from the 4th to the 6th.
pub fn first_days() -> Reply { field_worker().get("/blocks/north/account?to=2027-02-06") }

// One field of each of those days, as JSON.
pub fn daily(field: Str) -> List<Text> {
  account = first_days()
  List.filled_by(account.int_at("days.size"), i => account.json_at("days.{i}.{field}"))
}

pub fn daily_liters(name: Str) -> List<Int> {
  daily("{name}_liters").map(liters => liters.to_int() else panic("liters are whole"))
}

// Checks the 4th, 5th and 6th in north's account and the pump's reports, at once and then after the
// jobs have run.
pub fn expect_water(north: [Int], leaks: [Int]) {
  var expected = List<Text>()
  for i, liters in leaks {
    leak = json.object().put("meter", "pump").put("day", "2027-02-0{4 + i}").put("liters", liters)
    if liters > 0 { expected.push(leak.finish()) }
  }

  for _ in ["pending", "saved"] {
    expect daily_liters("irrigation") == north
    expect field_worker().get("/leaks").json_at("possible_leaks") == "[{expected.join(",")}]"
    expect field_worker().get("/meters/pump/flow").int_at("possible_leak_liters") == leaks.sum()
    wait(1m)
  }
}
