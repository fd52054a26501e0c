// A valve's opening and closing at one moment.
import tasks
import server/scenarios
import ../scenes {
  daily_liters, events_on, expect_water, first_days, lay_out_dry_days, leaks_between, liters_at,
  manager, post, report, restart, turn, unmetered_days, volume, water, with_new_key, with_server,
  withdraw_event,
}

with scenarios

const back_to_back: List<(Text, Text)> = [
  ("v1", turn("opened", "04T06:00")),
  ("v1", turn("closed", "04T08:00")),
  ("v1", turn("opened", "04T08:00")),
  ("v1", turn("closed", "04T10:00")),
  ("pump", volume("04T00:00", "05T00:00", 24_000)),
]

test "back-to-back waterings are both credited, in every order of arrival" {
  set_time_limit(2m)
  with_server(() => {
    lay_out_dry_days(["04", "05", "06"])
    for order in 0..120 {
      var left = copy back_to_back, choice = order
      while not left.is_empty() {
        count = left.size
        (device, event) = left.remove(choice % count)
        report(device, event)
        choice /= count
      }

      expect liters_at(first_days(), "days.0") == [450_000, 0, 24_000, 32_000, 0, 442_000]
      expect leaks_between("04", "06").json_at("possible_leaks") == "[]"
      for (device, event) in back_to_back { withdraw_event(device, event) }
    }
  })
}

test "each of two reports at one moment is listed, repeated and withdrawn by itself" {
  (withdrawn, kept, north) = each(("opened", "closed", 12_000), ("closed", "opened", 24_000))
  with_server(() => {
    lay_out_dry_days(["04", "05", "06"])
    for (device, event) in back_to_back { report(device, event) }
    for _ in ["running", "restarted"] {
      listed = events_on("v1", "04")
      expect List.filled_by(listed.int_at("events.size"), i => listed.text_at("events.{i}.type"))
        == ["opened", "closed", "opened", "closed"]
      for (device, event) in back_to_back { expect post(device, event).status() == 200 }
      expect_water([24_000, 0, 0], leaks: [])
      restart()
    }

    withdraw_event("v1", turn(withdrawn, "04T08:00"))
    expect manager().post("/devices/v1/withdrawals", turn(withdrawn, "04T08:00")).status() == 404
    expect events_on("v1", "04").int_at("events.size") == 3
      and post("v1", turn(kept, "04T08:00")).status() == 200
    expect_water([north, 0, 0], leaks: [24_000 - north])
  })
}

test "an opening and a closing that are sent at once are both taken" {
  with_server(() => {
    lay_out_dry_days(["04"])
    valve = with_new_key("v1")
    statuses = simulate(only: [], () => tasks.map_index(4, i => {
      valve.post("/devices/v1/events", back_to_back[i].1).status()
    }))

    expect statuses == [201, 201, 201, 201]
    report("pump", back_to_back[4].1)
    expect_water([24_000, 0, 0], leaks: [])
  })
}

test "an opening and a closing at one moment leave a valve as a late report says that it was" {
  with_server(() => {
    lay_out_dry_days(["04", "05", "06"])
    water("v1", "05T01:00", "05T01:00")
    report("v1", turn("closed", "05T02:00"))
    report("pump", volume("05T00:00", "06T00:00", 12_000))
    expect_water([0, 0, 0], leaks: [0, 12_000])

    report("v1", turn("opened", "04T23:00"))
    expect_water([0, 12_000, 0], leaks: [])
    expect daily_liters("closing")[1] == 398_000 and unmetered_days("north") == `["2027-02-04"]`
  })
}
