import server/scenarios { anonymous, kill, start }
import ./scenes { agronomist, field_worker, manager }

with scenarios

fn with_server(scene: fn()) { scenarios.run(main, settings: scenes.tokens, scene) }

const block_form: Str =
  `{"name":"Carmenere","area_m2":10000,"crop_factor":0.5,"first_day":"2027-02-01"}`

test "only the manager adds a block, and it survives a crash" {
  with_server(() => {
    expect anonymous().put("/blocks/north", block_form).status() == 401
    expect field_worker().put("/blocks/north", block_form).status() == 403
    expect agronomist().put("/blocks/north", block_form).status() == 403
    expect manager().put("/blocks/north", block_form).status() == 201
    expect manager().put("/blocks/north", block_form).status() == 200

    kill()
    start([])
    expect field_worker().get("/blocks").text_at("blocks.0.name") == "Carmenere"
    expect anonymous().get("/blocks").status() == 401
  })
}

test "the agronomist sets soil sizes, and the manager sets stages" {
  with_server(() => {
    (soil, size) = ("/blocks/north/soils/2027-02-01", `{"capacity_liters":1000000}`)
    stage = "/blocks/north/stages/2027-02-10"
    thirsty = `{"name":"veraison","target":{"low_percent":30,"high_percent":50}}`
    expect agronomist().put(soil, size).status() == 404
    expect manager().put(stage, thirsty).status() == 404
    expect manager().put("/blocks/north", block_form).status() == 201

    expect manager().put(soil, size).status() == 403
    expect agronomist().put(soil, `{"capacity_liters":0}`).status() == 400
    expect agronomist().put(soil, size).status() == 201
    expect agronomist().put(stage, thirsty).status() == 403
    expect manager().put(stage, thirsty.replace("30", "51")).status() == 400
    expect manager().put(stage, thirsty).status() == 201

    north = field_worker().get("/blocks/north")
    expect north.json_at("soils") == `[{"from":"2027-02-01","capacity_liters":1000000}]`
    expect north.int_at("stages.0.target.high_percent") == 50

    expect agronomist().delete(soil).status() == 204 and agronomist().delete(soil).status() == 404
    expect manager().delete(stage).status() == 204 and manager().delete(stage).status() == 404
  })
}
