// Who is calling, and what they may do.
import codec
import error
import settings
import server/auth
import server/config
import server/http { SignedIn }
import server/verbs
import ./state { database }

// These aren't ranks: the manager can't do the agronomist's job, nor the other way around.
pub const device_role = 0
pub const field_role = 1
pub const manager_role = 2
pub const agronomist_role = 3

pub type People { managers: config.Tokens, agronomists: config.Tokens, field_staff: config.Tokens }

pub fn People.from_settings() -> People {
  managers = config.tokens_from_env("MANAGER_TOKENS")
  agronomists = config.tokens_from_env("AGRONOMIST_TOKENS")
  field_staff = if settings.has("FIELD_TOKENS") {
    config.tokens_from_env("FIELD_TOKENS")
  } else {
    config.empty_tokens()
  }

  if managers.overlaps(agronomists) {
    fail config.invalid("AGRONOMIST_TOKENS", "has a token that a manager has too")
  }

  if field_staff.overlaps(managers) or field_staff.overlaps(agronomists) {
    fail config.invalid("FIELD_TOKENS", "has a token that another role has too")
  }

  People { managers, agronomists, field_staff }
}

pub fn sign_in(people: People, request: http.SignInRequest) -> auth.SignIn<Text> {
  if auth.verify_token(request.bearer(), people.managers) is some(proof) {
    return auth.by_proof(proof, manager_role)
  }

  if auth.verify_token(request.bearer(), people.agronomists) is some(proof) {
    return auth.by_proof(proof, agronomist_role)
  }

  if auth.verify_token(request.bearer(), people.field_staff) is some(proof) {
    return auth.by_proof(proof, field_role)
  }

  auth.by_hash(request.bearer(), hash => {
    (device, _) = database.state().keys.find(it => it.hash, codec.hex(hash)) else return :unknown
    :found(device_user(device), device_role)
  })
}

// The name that a device signs in as.
pub fn device_user(device: Str) -> Text { "device:{device}" }

// Anyone who works at the vineyard. They may all read everything.
pub type Person = verbs.HasRole<Text, field_role>

pub check Agronomist { pub readonly caller: SignedIn<Text> }

pub Agronomist is verbs.Caller<Text> {
  checks = ["agronomist"]

  fn admit(take by: SignedIn<Text>, _given: (), edit _tx: verbs.NoDatabase) -> Agronomist {
    if by.role != agronomist_role { fail error.forbidden("only the agronomist may do that") }
    Agronomist { caller: by }
  }
}

pub check Manager { pub readonly caller: SignedIn<Text> }

pub Manager is verbs.Caller<Text> {
  checks = ["manager"]

  fn admit(take by: SignedIn<Text>, _given: (), edit _tx: verbs.NoDatabase) -> Manager {
    if by.role != manager_role { fail error.forbidden("only the manager may do that") }
    Manager { caller: by }
  }
}

// The manager can report for any device, as when a valve was closed by hand or a station is down.
pub fn speaks_for(user: Str, role: Int, device: Str) -> Bool {
  role == manager_role or (role == device_role and user == device_user(device))
}

// Someone who may report the events of the device in the path.
pub check Reporter { pub readonly caller: SignedIn<Text> }

pub data AtDevice { id: Text }

pub Reporter is verbs.Caller<Text> {
  checks = ["device or manager"]

  fn admit(take by: SignedIn<Text>, given: AtDevice, edit _tx: verbs.NoDatabase) -> Reporter {
    if not speaks_for(by.id, by.role, given.id) {
      fail error.forbidden("only that device or the manager may do that")
    }

    Reporter { caller: by }
  }
}
