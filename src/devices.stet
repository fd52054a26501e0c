// The routes that register stations, meters, valves and probes, and take their events.
import codec
import error
import json { Json }
import server/auth
import server/http { Request, Response }
import server/verbs { Verbs }
import ./access { Manager, Person, Reporter }
import ./blocks { put_status }
import ./calendar
import ./events { Event }
import ./state { Device, DeviceKey, Probe, State, Valve, database }
import ./units { Allowance, Day, Id }

const max_valves_per_meter = 100

pub fn add_routes(edit router: http.Router<Text>) {
  // allow(mass-assignment): the manager chooses every field of a device.
  router.write("PUT /devices/:id", put_device)
  router.read("GET /devices", list_devices)
  router.write("POST /devices/:id/key", issue_key)
  router.write("DELETE /devices/:id/key", revoke_key)
  router.read("GET /devices/:id/events", list_events)

  // allow(mass-assignment): the event is only compared with those that are stored.
  router.write("POST /devices/:id/withdrawals", withdraw_event)

  // A device may never retry, so its event is saved even if it hangs up.
  router.with(http.Options { slow: :finish }, group => {
    // allow(mass-assignment): a meter reports every field of a volume.
    group.write("POST /devices/:id/events", post_event)
  })
}

// A device as it's sent and shown.
type DeviceForm = station | meter(MeterForm) | valve(Valve) | probe(Probe)
DeviceForm is Json { tag = :member("kind") }

data MeterForm { leak_allowance_liters: Allowance = 0 }

fn DeviceForm.device(self) -> Device {
  match self {
    :station => :station
    :meter(_) => :meter
    :valve(valve) => :valve(valve)
    :probe(probe) => :probe(probe)
  }
}

data DeviceView is Json { id: Id, device: DeviceForm }

fn device_view(state: State, id: Id, device: Device) -> DeviceView {
  form: DeviceForm = match device {
    :station => :station
    :meter => :meter(MeterForm { leak_allowance_liters: state.allowance_of(id) })
    :valve(valve) => :valve(valve)
    :probe(probe) => :probe(probe)
  }

  DeviceView { id, device: form }
}

// Adds a device, or corrects what was said of one.
pub fn register(edit state: State, id: Id, device: Device) {
  if state.devices.get(id) is some(earlier) and earlier.kind() != device.kind() {
    fail error.conflict("another kind of device has that id", code: "id_taken")
  }

  state.devices.put(id, device)
  match device {
    :station | :meter => {}
    :probe(probe) => error.check(state.blocks.has(probe.block), "there is no such block")
    :valve(valve) => {
      error.check(state.blocks.has(valve.block), "there is no such block")
      error.check(state.devices.get(valve.meter) is some(:meter), "there is no such meter")
      events.check_within_account(state, id)
      if state.devices.count_by(it => it.valve_of_meter, valve.meter) > max_valves_per_meter {
        fail error.conflict("a meter may have {max_valves_per_meter} valves", code: "over_quota")
      }
    }
  }
}

fn put_device(manager: Manager, request: Request, id: Id, form: DeviceForm) -> Response {
  database.write(request, manager.caller, (state, _) => {
    status = put_status(state.devices.has(id))
    register(edit state, id, form.device())
    if form is :meter(meter) { state.allowances.put(id, meter.leak_allowance_liters) }
    http.json_of(status, DeviceView { id, device: form })
  })
}

data DeviceList is Json { devices: List<DeviceView> }

fn list_devices(_: Person, request: Request) -> DeviceList {
  database.read(request, state => DeviceList {
    devices: state.devices.all().map(row => device_view(state, row.key(), row.value())),
  })
}

// A device has one key at a time, so this ends the last one. Only the new key's hash is stored.
fn issue_key(manager: Manager, request: Request, id: Id) -> Response {
  token = auth.new_token()
  database.write(request, manager.caller, (state, _) => {
    _ = error.found(state.devices.get(id))
    state.keys.put(id, DeviceKey { hash: codec.hex(token.hash) })
    http.json(201, json.object().put("id", id).finish()).with_token("key", token)
  })
}

fn revoke_key(manager: Manager, request: Request, id: Id) -> Response {
  database.write(request, manager.caller, (state, _) => {
    _ = error.found(state.keys.get(id))
    state.keys.remove(id)
    http.empty(204)
  })
}

data Receipt is Json { outcome: events.Outcome }

fn post_event(reporter: Reporter, request: Request, id: Id, event: Event) -> Response {
  database.write(request, reporter.caller, (state, tx) => {
    outcome = events.record(edit state, id, event, tx.now)
    http.json_of(put_status(outcome is :repeated), Receipt { outcome })
  })
}

data OnDay is http.Query { day: Day? }
data EventList is Json { day: Day, events: List<Event> }

fn list_events(_: Person, request: Request, id: Id, wanted: OnDay) -> EventList {
  day = wanted.day else calendar.today()
  database.read(request, state => EventList { day, events: events.on_day(state, id, day) })
}

fn withdraw_event(manager: Manager, request: Request, id: Id, event: Event) -> Response {
  database.write(request, manager.caller, (state, tx) => {
    events.withdraw(edit state, id, event, tx.now)
    http.empty(204)
  })
}
