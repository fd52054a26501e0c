// Helpers for tests that run the real server on a simulated network, disk and clock. A scene
// starts on 2027-03-01, just after 06:00 in Chile.
import server/scenarios { TestClient, as_user }

pub const tokens: List<Text> = [
  "MANAGER_TOKENS=marta:token-of-marta-for-tests",
  "AGRONOMIST_TOKENS=alonso:token-of-alonso-for-tests",
  "FIELD_TOKENS=fabi:token-of-fabi-for-tests",
]

fn person(name: Str) -> TestClient {
  as_user(name).with_header("authorization", "Bearer token-of-{name}-for-tests")
}

pub fn manager() -> TestClient { person("marta") }
pub fn agronomist() -> TestClient { person("alonso") }
pub fn field_worker() -> TestClient { person("fabi") }

pub fn add_device(id: Str, device: Str) {
  expect manager().put("/devices/{id}", device).status() == 201
}

// Issues a key to a device, and returns a client that sends it.
pub fn with_new_key(id: Str) -> TestClient {
  key = manager().post("/devices/{id}/key", "").text_at("key")
  as_user(id).with_header("authorization", "Bearer {key}")
}
