// The keys with which devices sign in.
import tasks
import server/scenarios { as_user, checkpoint, count_files_containing, set_disk_fault }
import ../scenes { add_device, agronomist, manager, rain, with_new_key, with_server }

with scenarios

test "a device's key reads nothing, and ends when it's replaced or revoked" {
  with_server(() => {
    add_device("hill", `{"kind":"station"}`)
    expect manager().post("/devices/nowhere/key", "").status() == 404
    expect agronomist().post("/devices/hill/key", "").status() == 403
    first = with_new_key("hill")
    expect first.get("/devices").status() == 403
    expect first.post("/devices/hill/key", "").status() == 403

    second = with_new_key("hill")
    expect first.get("/devices").status() == 401 and second.get("/devices").status() == 403
    expect manager().delete("/devices/hill/key").status() == 204
    expect second.get("/devices").status() == 401
  })
}

test "a key that ends while its request is under way saves nothing" {
  method = each("DELETE", "POST")  // The key is revoked, or replaced.
  with_server(() => {
    for id in ["hill", "river"] { add_device(id, `{"kind":"station"}`) }
    (hill, river) = (with_new_key("hill"), with_new_key("river"))

    // Sign-in reads what's on disk, so it still takes hill's key while its end is being saved.
    set_disk_fault(:slow(2s))
    replies = tasks.map_index(3, i => match i {
      0 => manager().call(method, "/devices/hill/key", "")
      1 => hill.post("/devices/hill/events", rain("02T10:00", 3))
      else => river.post("/devices/river/events", rain("02T10:00", 3))
    })

    expect replies[1].status() == 401 and replies[1].text_at("error") == "key_revoked"
    expect replies[2].status() == 201
    expect manager().get("/devices/hill/events?day=2027-02-02").int_at("events.size") == 0
  })
}

test "a device's key is neither saved nor logged" {
  with_server(() => {
    add_device("hill", `{"kind":"station"}`)
    since = checkpoint()
    issuer = manager().with_header("idempotency-key", "first-key-of-hill")
    key = issuer.post("/devices/hill/key", "").text_at("key")
    hill = as_user("hill").with_header("authorization", "Bearer {key}")
    expect hill.post("/devices/hill/events", rain("02T10:00", 3)).status() == 201
    expect count_files_containing(key) == 0 and since.places_reached(key).is_empty()
  })
}
