// The list of valves that were open for a whole day.
import json
import server/scenarios { wait }
import ../scenes {
  add_device, add_south, expect_water, field_worker, lay_out_dry_days, lay_out_example,
  leaks_between, manager, post, report, turn, unmetered_days, valve_form, volume, water,
  with_server,
}

with scenarios

fn left_open(from: Str, to: Str) -> Text { leaks_between(from, to).json_at("valves_left_open") }

test "a valve whose closing was lost is listed, until the manager posts one" {
  with_server(() => {
    lay_out_dry_days(["04", "05", "06"])
    add_south(6_000)
    report("v1", turn("opened", "04T06:00"))
    water("v2", "05T06:00", "05T08:00")
    for (day, liters) in [(4, 12_000), (5, 12_000), (6, 50_000)] {
      report("pump", volume("0{day}T00:00", "0{day + 1}T00:00", liters))
    }

    expect leaks_between("04", "06").json_at("possible_leaks") == "[]"
    expect left_open("04", "06")
      == `[{"valve":"v1","meter":"pump","days":2,"first_day":"2027-02-05"}]`
    expect left_open("06", "06")
      == `[{"valve":"v1","meter":"pump","days":1,"first_day":"2027-02-06"}]`
    expect left_open("04", "04") == "[]"

    report("v1", turn("closed", "04T08:00"))
    expect left_open("04", "06") == "[]"
    expect field_worker().get("/blocks/south/account").int_at("days.1.irrigation_liters") == 12_000
    expect_water([12_000, 0, 0], leaks: [0, 0, 50_000])
  })
}

test "a valve is listed for just a whole day, even if its meter says nothing" {
  (closing, listed) = each(
    ("06T00:00", `[{"valve":"v1","meter":"pump","days":1,"first_day":"2027-02-05"}]`),
    ("05T23:59:59", "[]"),
  )
  with_server(() => {
    lay_out_example()
    report("v1", turn("opened", "05T00:00"))
    report("v1", turn("opened", "05T12:00"))
    for to in ["closed", "opened"] { report("v1", turn(to, "05T18:00")) }
    report("v1", turn("closed", closing))
    expect left_open("04", "28") == listed
  })
}

test "a closing that's lost between two daily waterings raises no warning" {
  with_server(() => {
    lay_out_dry_days(["04", "05", "06"])
    report("v1", turn("opened", "04T06:00"))
    water("v1", "05T06:00", "05T08:00")
    report("pump", volume("04T00:00", "05T00:00", 12_000))
    report("pump", volume("05T00:00", "06T00:00", 12_000))
    expect_water([12_000, 12_000, 0], leaks: [])
    expect left_open("04", "06") == "[]"
  })
}

test "a valve that's corrected to another meter is listed there, and its water becomes a leak" {
  with_server(() => {
    lay_out_dry_days(["04", "05", "06"])
    water("v1", "05T00:00", "06T00:00")
    report("pump", volume("05T00:00", "06T00:00", 144_000))
    expect_water([0, 144_000, 0], leaks: [])
    expect left_open("04", "06")
      == `[{"valve":"v1","meter":"pump","days":1,"first_day":"2027-02-05"}]`

    add_device("well", `{"kind":"meter"}`)
    expect manager().put("/devices/v1", valve_form("north", 6_000, "well")).status() == 200
    expect_water([0, 0, 0], leaks: [0, 144_000])
    expect unmetered_days("north") == `["2027-02-05"]`
    expect left_open("04", "06")
      == `[{"valve":"v1","meter":"well","days":1,"first_day":"2027-02-05"}]`
  })
}

test "a valve that opened as today began isn't listed until today is over" {
  with_server(() => {
    lay_out_example()
    report("v1", `{"type":"opened","at":"2027-03-01T00:00:00-03:00"}`)
    wait(17h)
    for path in ["/leaks", "/leaks?from=2027-03-01"] {
      expect field_worker().get(path).json_at("valves_left_open") == "[]"
    }

    wait(1h)
    expect field_worker().get("/leaks").json_at("valves_left_open")
      == `[{"valve":"v1","meter":"pump","days":1,"first_day":"2027-03-01"}]`
  })
}

type OfTwo = Int where 0 <= it <= 1
type OfFour = Int where 0 <= it <= 3

// Times are the start of one of four days, a second later, noon and its last second.
data DrawnTurn { valve: OfTwo, day: OfFour, time: OfFour, opens: Bool }

fn DrawnTurn.event(self) -> Text {
  time = ["00:00:00", "00:00:01", "12:00:00", "23:59:59"][@time]
  turn(if @opens { "opened" } else { "closed" }, "0{4 + @day}T{time}")
}

// Whether the valve is open once each of the 16 times has come.
fn positions_of(valve: OfTwo, turns: [DrawnTurn]) -> List<Bool> {
  var is_open = false
  List.filled_by(16, i => {
    opening = DrawnTurn { valve, day: i / 4, time: i % 4, opens: true }
    if turns.has(opening) != turns.has(DrawnTurn { ..opening, opens: false }) {
      is_open = turns.has(opening)
    }

    is_open
  })
}

test "just the valves that were open for a whole day are listed, whatever they report" (
  turns: List<DrawnTurn>,
) {
  with_server(() => {
    lay_out_example()
    add_device("well", `{"kind":"meter"}`)
    add_device("v0", valve_form("north", 9, "well"))
    for i, it in turns {
      expect post("v{it.valve}", it.event()).status() == if turns[..i].has(it) { 200 } else { 201 }
    }

    for first in 0..4 {
      for last in first..4 {
        var expected = List<Text>()
        for valve, meter in ["well", "pump"] {
          positions = positions_of(valve, turns)
          days = List
            .filled_by(last - first + 1, i => first + i)
            .filter(day => { positions[day * 4..day * 4 + 4].all(is_open => is_open) })

          entry = json.object()
            .put("valve", "v{valve}")
            .put("meter", meter)
            .put("days", days.size)
            .put("first_day", "2027-02-0{4 + (days.first() else continue)}")
          expected.push(entry.finish())
        }

        expect left_open("0{4 + first}", "0{4 + last}") == "[{expected.join(",")}]"
      }
    }
  })
}
