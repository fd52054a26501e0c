// Adding and correcting blocks, soils, stages and devices.
import server/scenarios { anonymous }
import ../scenes {
  add_device, agronomist, block_form, field_worker, lay_out_vineyard, manager, restart, valve_form,
  with_new_key, with_server,
}

with scenarios

test "only the manager adds a block, and it survives a crash" {
  with_server(() => {
    expect manager().put("/blocks/north", block_form()).status() == 400
    add_device("hill", `{"kind":"station"}`)
    expect anonymous().put("/blocks/north", block_form()).status() == 401
    expect field_worker().put("/blocks/north", block_form()).status() == 403
    expect agronomist().put("/blocks/north", block_form()).status() == 403
    expect manager().put("/blocks/north", block_form()).status() == 201
    expect manager().put("/blocks/north", block_form()).status() == 200

    restart()
    expect field_worker().get("/blocks").text_at("blocks.0.name") == "Carmenere"
    expect anonymous().get("/blocks").status() == 401
  })
}

test "the agronomist sets soil sizes, and the manager sets stages" {
  with_server(() => {
    add_device("hill", `{"kind":"station"}`)
    (soil, size) = ("/blocks/north/soils/2027-02-01", `{"capacity_liters":1000000}`)
    stage = "/blocks/north/stages/2027-02-10"
    thirsty = `{"name":"veraison","target":{"low_percent":30,"high_percent":50}}`
    expect agronomist().put(soil, size).status() == 404
    expect manager().put(stage, thirsty).status() == 404
    expect manager().put("/blocks/north", block_form()).status() == 201

    expect manager().put(soil, size).status() == 403
    expect agronomist().put(soil, `{"capacity_liters":0}`).status() == 400
    for percent in ["-1", "101", "60.5"] {
      stressed = size.replace("}", `,"stress_below_percent":` + percent + "}")
      expect agronomist().put(soil, stressed).status() == 400
    }

    expect agronomist().put(soil, size).status() == 201
    expect agronomist().put(stage, thirsty).status() == 403
    expect manager().put(stage, thirsty.replace("30", "51")).status() == 400
    expect manager().put(stage, thirsty).status() == 201

    north = field_worker().get("/blocks/north")
    expect north.json_at("soils")
      == `[{"from":"2027-02-01","capacity_liters":1000000,"probe_tolerance_percent":10,"stress_below_percent":0}]`
    expect north.int_at("stages.0.target.high_percent") == 50

    expect agronomist().delete(soil).status() == 204 and agronomist().delete(soil).status() == 404
    expect manager().delete(stage).status() == 204 and manager().delete(stage).status() == 404
  })
}

test "a valve needs a block and a meter, and a device keeps its kind" {
  with_server(() => {
    valve = `{"kind":"valve","block":"north","meter":"pump","liters_per_hour":6000}`
    add_device("hill", `{"kind":"station"}`)
    add_device("pump", `{"kind":"meter"}`)
    expect manager().put("/devices/v1", valve).contains("no such block")
    expect manager()
      .put("/devices/p1", `{"kind":"probe","block":"north"}`)
      .contains("no such block")
    expect manager().put("/blocks/north", block_form()).status() == 201
    expect manager().put("/devices/v1", valve.replace("pump", "hill")).contains("no such meter")
    expect agronomist().put("/devices/v1", valve).status() == 403
    expect manager().put("/devices/hill", valve).status() == 409

    for i in 0..100 { add_device("v{i}", valve) }
    expect manager().put("/devices/v100", valve).text_at("error") == "over_quota"
    expect manager().put("/devices/v0", valve.replace("6000", "5000")).status() == 200
    listed = field_worker().get("/devices")
    expect listed.int_at("devices.size") == 102
    expect listed.int_at("devices.2.device.liters_per_hour") == 5000
  })
}

test "each kind of device is registered by the manager alone, and keeps its kind" {
  with_server(() => {
    lay_out_vineyard()
    others = [with_new_key("hill"), agronomist(), field_worker()]
    forms: List<Text> = [
      `{"kind":"station"}`,
      `{"kind":"meter"}`,
      valve_form("north", 9),
      `{"kind":"probe","block":"north"}`,
    ]

    for i, form in forms {
      path = "/devices/new-{i}"
      expect anonymous().put(path, form).status() == 401
      for other in others { expect other.put(path, form).status() == 403 }
      expect manager().put(path, form).status() == 201
      for j, correction in forms {
        expect manager().put(path, correction).status() == if i == j { 200 } else { 409 }
      }
    }
  })
}
