import server/scenarios { anonymous, kill, start }
import ./scenes { agronomist, field_worker, manager }

with scenarios

fn with_server(scene: fn()) { scenarios.run(main, settings: scenes.tokens, scene) }

const block_form: Str =
  `{"name":"Carmenere","area_m2":10000,"crop_factor":0.5,"first_day":"2027-02-01"}`

test "only the manager adds a block, and it survives a crash" {
  with_server(() => {
    expect anonymous().put("/blocks/north", block_form).status() == 401
    expect field_worker().put("/blocks/north", block_form).status() == 403
    expect agronomist().put("/blocks/north", block_form).status() == 403
    expect manager().put("/blocks/north", block_form).status() == 201
    expect manager().put("/blocks/north", block_form).status() == 200

    kill()
    start([])
    expect field_worker().get("/blocks").text_at("blocks.0.name") == "Carmenere"
    expect anonymous().get("/blocks").status() == 401
  })
}
