// The routes that describe each block of vines.
import error
import format
import json { Json }
import time
import server/http { Request, Response }
import server/verbs { Verbs }
import ./access { Agronomist, Manager, Person }
import ./calendar
import ./events
import ./route_limits { long_reply_cpu, most_memory }
import ./state { Block, Measurement, Soil, Stage, database }
import ./units {
  Capacity, CropFactor, Day, Fullness, Id, Name, Note, Percent, SquareMeters, Target,
}

pub fn add_routes(edit router: http.Router<Text>) {
  router.write("PUT /blocks/:id", put_block)
  router.read("GET /blocks", list_blocks)

  // A measurement of every day since 2000, each with the longest note, can take 240 MB as JSON.
  router.with(
    http.Options { memory: most_memory, cpu: long_reply_cpu },
    group => group.read("GET /blocks/:id", show_block),
  )

  router.write("PUT /blocks/:id/soils/:from", put_soil)
  router.write("DELETE /blocks/:id/soils/:from", remove_soil)
  router.write("PUT /blocks/:id/stages/:from", put_stage)
  router.write("DELETE /blocks/:id/stages/:from", remove_stage)
  router.write("PUT /blocks/:id/measurements/:day", put_measurement)
  router.write("DELETE /blocks/:id/measurements/:day", remove_measurement)
}

data BlockForm is Json {
  name: Name,
  area_m2: SquareMeters,
  station: Id,
  crop_factor: CropFactor,
  first_day: Day,
  opening_percent: Percent = 100,
}

data BlockView is Json { id: Id, block: format.Flat<BlockForm> }

fn view_of(id: Id, block: Block) -> BlockView {
  Block { name, area_m2, station, crop_factor, first_day, opening_percent } = block
  form = BlockForm { name, area_m2, station, crop_factor, first_day, opening_percent }
  BlockView { id, block: format.Flat(form) }
}

pub fn put_status(was_there: Bool) -> u16 {
  if was_there { 200 } else { 201 }
}

fn put_block(manager: Manager, request: Request, id: Id, form: BlockForm) -> Response {
  BlockForm { name, area_m2, station, crop_factor, first_day, opening_percent } = form
  block = Block { name, area_m2, station, crop_factor, first_day, opening_percent }
  database.write(request, manager.caller, (state, _) => {
    error.check(state.devices.get(station) is some(:station), "there is no such station")
    status = put_status(state.blocks.has(id))
    state.blocks.put(id, block)
    for device in state.devices.all_with_key(it => it.of_block, id).keys() {
      events.check_within_account(state, device)
    }

    http.json_of(status, view_of(id, block))
  })
}

data BlockList is Json { blocks: List<BlockView> }

fn list_blocks(_: Person, request: Request) -> BlockList {
  database.read(request, state => {
    BlockList { blocks: state.blocks.all().map(row => view_of(row.key(), row.value())) }
  })
}

data SoilView is Json {
  from: Day,
  capacity_liters: Capacity,
  probe_tolerance_percent: Percent,
  stress_below_percent: Percent,
}

fn soil_view(from: Day, soil: Soil) -> SoilView {
  SoilView {
    from,
    capacity_liters: soil.capacity,
    probe_tolerance_percent: soil.probe_tolerance,
    stress_below_percent: soil.stress_below,
  }
}

data StageView is Json { from: Day, name: Name, crop_factor: CropFactor?, target: Target? }

fn stage_view(from: Day, stage: Stage) -> StageView {
  StageView { from, name: stage.name, crop_factor: stage.crop_factor, target: stage.target }
}

data MeasurementView is Json { day: Day, percent: Fullness, note: Note, by: Text }

fn measurement_view(day: Day, measurement: Measurement) -> MeasurementView {
  Measurement { percent, note, by } = measurement
  MeasurementView { day, percent, note, by }
}

data BlockDetails is Json {
  block: format.Flat<BlockView>,
  soils: List<SoilView>,
  stages: List<StageView>,
  measurements: List<MeasurementView>,
}

// The JSON can be long, so it's written inside the read, where other requests get their turns.
fn show_block(_: Person, request: Request, id: Id) -> Response {
  database.read(request, state => http.json_of(200, BlockDetails {
    block: format.Flat(view_of(id, error.found(state.blocks.get(id)))),
    soils: state.soils.all().under(id).map(row => soil_view(row.key().1, row.value())),
    stages: state.stages.all().under(id).map(row => stage_view(row.key().1, row.value())),
    measurements: state.measurements.all()
      .under(id)
      .map(row => measurement_view(row.key().1, row.value())),
  }))
}

data SoilForm is Json {
  capacity_liters: Capacity,
  probe_tolerance_percent: Percent = 10,
  stress_below_percent: Percent = 0,
}

fn put_soil(by: Agronomist, request: Request, id: Id, from: Day, form: SoilForm) -> Response {
  soil = Soil {
    capacity: form.capacity_liters,
    probe_tolerance: form.probe_tolerance_percent,
    stress_below: form.stress_below_percent,
  }

  database.write(request, by.caller, (state, _) => {
    _ = error.found(state.blocks.get(id))
    status = put_status(state.soils.has((id, from)))
    state.soils.put((id, from), soil)
    http.json_of(status, soil_view(from, soil))
  })
}

fn remove_soil(by: Agronomist, request: Request, id: Id, from: Day) -> Response {
  database.write(request, by.caller, (state, _) => {
    _ = error.found(state.soils.get((id, from)))
    state.soils.remove((id, from))
    http.empty(204)
  })
}

data StageForm is Json { name: Name, crop_factor: CropFactor?, target: Target? }

fn put_stage(manager: Manager, request: Request, id: Id, from: Day, form: StageForm) -> Response {
  stage = Stage { name: form.name, crop_factor: form.crop_factor, target: form.target }
  database.write(request, manager.caller, (state, _) => {
    _ = error.found(state.blocks.get(id))
    status = put_status(state.stages.has((id, from)))
    state.stages.put((id, from), stage)
    http.json_of(status, stage_view(from, stage))
  })
}

fn remove_stage(manager: Manager, request: Request, id: Id, from: Day) -> Response {
  database.write(request, manager.caller, (state, _) => {
    _ = error.found(state.stages.get((id, from)))
    state.stages.remove((id, from))
    http.empty(204)
  })
}

data MeasurementForm is Json { percent: Fullness, note: Note = "" }

// This takes any date, so that one outside a Day's years gets the same 400 as a nearer one.
fn put_measurement(
  by: Agronomist,
  request: Request,
  id: Id,
  day: time.Date,
  form: MeasurementForm,
) -> Response {
  database.write(request, by.caller, (state, tx) => {
    block = error.found(state.blocks.get(id))
    error.check(day >= block.first_day, "that day is before the block's first")
    error.check(day < calendar.day_of(tx.now), "that day isn't over")
    measurement = Measurement { percent: form.percent, note: form.note, by: tx.user_id }
    status = put_status(state.measurements.has((id, day)))
    state.measurements.put((id, day), measurement)
    http.json_of(status, measurement_view(day, measurement))
  })
}

fn remove_measurement(by: Agronomist, request: Request, id: Id, day: Day) -> Response {
  database.write(request, by.caller, (state, _) => {
    _ = error.found(state.measurements.get((id, day)))
    state.measurements.remove((id, day))
    http.empty(204)
  })
}
