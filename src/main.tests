// Scenes of the server as a whole: its start, its faults, and every route at once. Those on one
// subject are in src/scenes/, and the helpers that they share are in src/scenes.tests.
import json
import sim
import tasks
import server/access_test { Customer }
import server/request_search
import server/scenarios { Reply, anonymous, checkpoint, start, wait }
import server/two_worlds
import ./scenes {
  add_device, agronomist, block_form, field_worker, lay_out_vineyard, liters_at, manager, measure,
  meter_form, moisture, one_of_each_event, post, rain, report, set_soil, set_stage,
  set_up_disagreement, turn, valve_form, volume, with_new_key, with_server,
}

with scenarios

test "the server won't start if two roles share a token" {
  (one, other) = each(("marta", "alonso"), ("marta", "fabi"), ("alonso", "fabi"))
  shared_token = scenes.tokens.map(it => it.replace("token-of-{other}", "token-of-{one}"))
  scenarios.run(main, autostart: false, settings: shared_token, () => {
    since = checkpoint()
    start([])
    expect since.exit_codes() == [2]
  })
}

// Each device sends one event, all at the same time.
fn send_morning() -> List<Reply> {
  morning: List<(Text, Text)> = [
    ("pump", volume("02T08:00", "02T09:00", 4_000)),
    ("north-valve", turn("opened", "02T07:00")),
    ("south-valve", turn("opened", "02T08:00")),
    ("hill", rain("02T08:00", 1)),
  ]

  tasks.map_index(morning.size, i => post(morning[i].0, morning[i].1))
}

// One simulation tries only so many faults, so the kinds that have the most each get their own.
const common_faults: List<sim.FaultKind> = [:error, :crash, :power_loss, :slow]

test "whatever fails, an acknowledged event is kept, and a retry isn't counted twice" {
  set_time_limit(10m)
  kind = common_faults.get(each(0..=common_faults.size))  // None stands for all the other kinds.
  kinds = sim.FaultKind.all.filter(it => kind is none or kind == it)
  left_out = common_faults.filter(_ => kind is none)
  with_server(() => {
    lay_out_vineyard()
    set_soil("north", "01", 100_000)
    first_tries = simulate(only: kinds, except: left_out, () => {
      replies = send_morning()
      wait(15s)  // The division is saved meanwhile.
      replies
    })

    for i, retry in send_morning() {
      if first_tries[i].end is :status(201) { expect retry.status() == 200 }
      expect retry.status() == 200 or retry.status() == 201
    }

    expect liters_at(field_worker().get("/blocks/north/account"), "total")
      == [100_000, 10_000, 3_000, 0, 13_000, 100_000]
    flow = field_worker().get("/meters/pump/flow")
    expect flow.int_at("metered_liters") == 4_000 and flow.int_at("possible_leak_liters") == 0
  })
}

// Everyone works at the one vineyard, so it's laid out before the tests below make their customers.
fn with_vineyard(scene: fn()) {
  with_server(() => {
    set_up_disagreement()
    scene()
  })
}

test "a device learns nothing of another's events, even from a refusal" {
  set_time_limit(5m)
  two_worlds.run(with_vineyard, worlds => {
    south = with_new_key("south-valve")
    _ = worlds.secretly(
      owner: manager(),
      outsiders: [south, anonymous()],
      () => post("north-valve", turn("opened", "28T08:00")),
    )

    worlds.also_get(["/devices/north-valve/events?day=2027-02-28"])
    for id in ["north-valve", "south-valve"] {
      _ = south.post("/devices/{id}/events", turn("closed", "28T08:00"))
      for outsider in [south, anonymous()] {
        _ = outsider.post("/devices/{id}/withdrawals", turn("opened", "28T08:00"))
      }
    }
  })
}

// Sends a working request to each route that's hard to find one for.
fn set_up_customer(name: Str) -> Customer {
  expect manager().put("/blocks/{name}", block_form()).status() == 201
  set_soil(name, "01", 100_000)
  set_stage(name, "01", `{"name":"veraison","target":{"low_percent":20,"high_percent":40}}`)
  add_device(name, `{"kind":"station"}`)
  add_device("{name}-pump", meter_form(100))
  add_device("{name}-valve", valve_form(name, 1_000, "{name}-pump"))
  add_device("{name}-probe", json.object().put("kind", "probe").put("block", name).finish())
  report("{name}-valve", turn("opened", "03T08:00"))
  report("{name}-pump", volume("03T07:00", "03T09:00", 9_000))
  report("{name}-probe", moisture("02T08:00", 5))
  for (device, event) in one_of_each_event(name, "{name}-valve", "{name}-pump", "{name}-probe") {
    report(device, event)
    expect manager().post("/devices/{device}/withdrawals", event).status() == 204
  }

  verdict = `{"verdict":"inconclusive"}`
  expect agronomist().put("/probes/{name}-probe/reviews/2027-02-02", verdict).status() == 201
  expect measure("03", 50, name).status() == 201

  station = with_new_key(name)
  agronomy = "/blocks/:id/soils/:from /blocks/:id/measurements/:day /probes/:id/reviews/:day"
  Customer {
    people: [manager(), agronomist(), field_worker(), station],
    refused: [
      (field_worker(), "POST PUT DELETE /*"),
      (agronomist(), "POST PUT DELETE /* except {agronomy}"),
      (manager(), "PUT DELETE {agronomy}"),
      (station, "/* except /devices/:id/events /healthz"),
    ],
  }
}

// This tries each case of a body on one device's id. A device keeps its kind, so the other kinds'
// cases are refused, and reported as not tested. The "each type of event" and "each kind of device"
// tests try every case as every caller.
test "each route refuses the roles that it isn't for" {
  set_time_limit(5m)
  access_test.run(with_vineyard, set_up_customer, [:shared("/*")])
}

test "no sequence of requests breaks a rule" (seed: request_search.Seed) {
  set_time_limit(5m)
  request_search.run(with_vineyard, seed, set_up_customer)
}
