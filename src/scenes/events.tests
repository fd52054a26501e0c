// Which events are taken, and from whom, and how they are listed and withdrawn.
import tasks
import server/scenarios { anonymous }
import ../scenes {
  agronomist, block_form, events_on, field_worker, lay_out_example, lay_out_vineyard, manager,
  one_of_each_event, post, rain, report, set_up_disagreement, turn, valve_form, volume,
  with_new_key, with_server,
}

with scenarios

test "each type of event is taken from its own device alone, and withdrawn by the manager alone" {
  with_server(() => {
    set_up_disagreement()
    ids: List<Text> = ["hill", "north-valve", "south-valve", "pump", "north-probe"]
    keys = ids.map(id => with_new_key(id))
    for (device, event) in one_of_each_event("hill", "north-valve", "pump", "north-probe") {
      (send, withdraw) = ("/devices/{device}/events", "/devices/{device}/withdrawals")
      expect anonymous().post(send, event).status() == 401
      for person in [agronomist(), field_worker()] {
        expect person.post(send, event).status() == 403
      }

      for i, id in ids {
        if id == device { continue }
        expect keys[i].post(send, event).status() == 403
        if not (id.ends_with("valve") and device.ends_with("valve")) {
          expect keys[i].post("/devices/{id}/events", event).status() == 400
        }
      }

      expect ids.all(id => events_on(id, "04").int_at("events.size") == 0)
      expect keys[ids.find(device) else panic("it's listed")].post(send, event).status() == 201

      expect anonymous().post(withdraw, event).status() == 401
      for other in keys + [agronomist(), field_worker()] {
        expect other.post(withdraw, event).status() == 403
      }

      expect events_on(device, "04").int_at("events.size") == 1
      expect manager().post(withdraw, event).status() == 204
    }
  })
}

test "the manager can list an event of any type, and withdraw it" {
  with_server(() => {
    set_up_disagreement()
    report("hill", rain("02T01:00", 1))
    account = field_worker().get("/blocks/north/account").body
    for (device, event) in one_of_each_event("hill", "north-valve", "pump", "north-probe") {
      withdraw = "/devices/{device}/withdrawals"
      report(device, event)
      listed = events_on(device, "04").json_at("events.0")
      expect with_new_key(device).post(withdraw, listed).status() == 403
      expect manager().post(withdraw, listed).status() == 204
      expect manager().post(withdraw, event).status() == 404
      expect events_on(device, "04").int_at("events.size") == 0
    }

    expect field_worker().get("/blocks/north/account").body == account
    for wrong in [rain("02T01:00", 2), rain("02T01:00", 1).replace("2027", "9999")] {
      expect manager().post("/devices/hill/withdrawals", wrong).status() == 404
    }
  })
}

test "no time is metered twice" {
  with_server(() => {
    lay_out_vineyard()
    report("pump", volume("02T08:00", "02T10:00", 500))
    expect post("pump", volume("02T08:00", "02T10:00", 500)).status() == 200
    expect post("pump", volume("02T08:00", "02T10:00", 501)).text_at("error") == "contradiction"
    for (from, to) in [
      ("07:00", "08:01"),
      ("09:59", "11:00"),
      ("08:30", "09:00"),
      ("07:00", "11:00"),
    ] {
      expect post("pump", volume("02T{from}", "02T{to}", 9)).text_at("error") == "overlap"
    }

    expect post("pump", volume("02T12:00", "02T12:00", 9)).status() == 400
    report("pump", volume("02T07:00", "02T08:00", 9))
    report("pump", volume("02T10:00", "02T11:00", 9))
  })
}

test "of overlapping volumes that are sent at once, one is taken" {
  with_server(() => {
    lay_out_vineyard()
    statuses = simulate(only: [], () => tasks.map_index(3, i => {
      post("pump", volume("02T0{i}:00", "02T09:00", 500)).status()
    }))

    expect statuses.sorted() == [201, 409, 409]
  })
}

test "a valve has no report, nor two at one moment, before its block's first day" {
  is_tied = each(false, true)
  with_server(() => {
    lay_out_vineyard()
    report("north-valve", turn("opened", "01T00:00"))
    expect post("north-valve", turn("opened", "01T00:00")).status() == 200
    if is_tied { report("north-valve", turn("closed", "01T00:00")) }

    later_form = block_form("2027-02-02")
    expect manager().put("/blocks/north", later_form).text_at("error") == "before_first_day"
    expect manager().put("/blocks/south", later_form).status() == 200
    expect post("south-valve", turn("opened", "01T23:59")).text_at("error") == "before_first_day"
    expect manager().put("/devices/north-valve", valve_form("south", 9)).text_at("error")
      == "before_first_day"
  })
}

// A time on the 4th, so many seconds after midnight.
fn on_the_fourth(seconds: Int) -> Text {
  "04T" + [seconds / 3_600, seconds / 60 % 60, seconds % 60].map(it => it.zero_pad(2)).join(":")
}

test "a valve that repeats its position every five minutes still has its closing taken" {
  with_server(() => {
    lay_out_example()
    for minute in 0..24 * 60 by 5 {
      position = if 16 <= minute / 60 < 18 { "opened" } else { "closed" }
      report("v1", turn(position, on_the_fourth(minute * 60)))
    }

    report("pump", volume("04T16:00", "04T18:00", 12_000))
    report("pump", volume("04T20:00", "04T22:00", 5_000))
    expect field_worker().get("/blocks/north/account").int_at("total.irrigation_liters") == 12_000
    expect field_worker().get("/leaks").json_at("possible_leaks")
      == `[{"meter":"pump","day":"2027-02-04","liters":5000}]`
  })
}

test "a valve may report 1,500 events a day, and then only repeat them" {
  set_time_limit(2m)
  with_server(() => {
    lay_out_example()
    for i in 0..1_500 { report("v1", turn("closed", on_the_fourth(i * 30))) }
    refused = post("v1", turn("closed", on_the_fourth(1_500 * 30)))
    expect refused.status() == 409 and refused.text_at("error") == "over_quota"
    expect post("v1", turn("closed", "04T00:00")).status() == 200
  })
}
