// Fire stations, and the keys that their terminals sign in with.
import error
import json { Json }
import sql { Row }
import server/account
import server/api_keys_sql
import server/auth
import server/db { Page, Tx }
import server/http { Created, Request, Response }
import server/idempotency_sql
import server/members
import server/owned
import server/row_ids { Id }
import server/tables
import server/verbs { Verbs }
import ./access { Dispatcher, Officer, Terminal, accounts }

pub fn add_routes(edit router: http.Router<Text>) {
  router.read("GET /stations", list_stations)
  router.change("POST /stations", add_station)
  router.read_with_access("GET /stations/:id/keys", list_keys)
  router.with(members.slow, group => group.write("POST /stations/:id/keys", add_key))
  router.write("DELETE /stations/:id/keys/:key_id", revoke_key)
}

type Stations {}
Stations is tables.Shared { name = "station" }

Stations is row_ids.Table {
  Key = Int
  fn column() -> row_ids.Column { Stations.whole().ids_in("id") }
}

type Name = Text where 1 <= it.char_count() <= 100, not it.is_blank(), "can't be blank"
data NewStation is Json { name: Name }
data Station is Json, Row { id: Id<Stations>, name: Text }

pub fn exists(edit tx: Tx, id: Int) -> Bool { tx.find<Station>(Stations.rows(), id) is not none }

fn list_stations(_: Dispatcher, paging: owned.Wanted<100>) -> Page<Station> {
  db.page<Station>(Stations.rows(), "id", paging.page())
}

fn add_station(_: Officer, edit tx: Tx, new: NewStation) -> Created<Station> {
  added = tx.execute_one<Station>("""
    insert into {Stations.rows()} (name) values ({new.name}) on conflict (name) do nothing returning *
    """)
  Created(added else fail error.conflict("a station has that name already", code: "name_taken"))
}

// ## Keys
// To the library, a station is a device whose id is the station's.

pub fn of_terminal(terminal: Terminal) -> Int { station_id(api_keys_sql.device_of(terminal)) }

// Like `of_terminal`, but revoking the key then waits for the transaction to end.
pub fn lock_terminal(edit tx: Tx, terminal: Terminal) -> Int {
  station_id(api_keys_sql.lock_device(edit tx, terminal))
}

fn station_id(device_id: Str) -> Int {
  device_id.to_int() else panic("keys are only made for stations")
}

type Label = Text where 1 <= it.char_count() <= 100
data NewKey is Json { label: Label, password: account.Password }
data KeyList is Json { items: List<api_keys_sql.Key> }

// A key outlasts the session that makes it, so this asks for the officer's password.
fn add_key(officer: Officer, request: Request, id: Int, new: NewKey) -> Response {
  members.confirm_password(request, officer.caller, new.password, accounts)
  idempotency_sql.write(request, officer.caller, tx => {
    if not exists(edit tx, id) { fail error.not_found() }
    token = auth.new_prefixed_token("key_")
    options = api_keys_sql.Options { sessions: accounts.sessions() }
    rights = api_keys_sql.device_key_rights("{id}")
    key = api_keys_sql.add(edit tx, officer.caller, new.label, token, options, rights)
    http.json(201, json.encode(key)).with_token("key", token)
  })
}

fn list_keys(_: Officer, id: Int) -> KeyList {
  _ = error.found(db.find<Station>(Stations.rows(), id))
  KeyList { items: api_keys_sql.list_device_keys("{id}") }
}

// The library ignores an unknown id, but a mistyped one mustn't look as if a key had been revoked.
fn revoke_key(officer: Officer, request: Request, id: Int, key_id: Str) -> Response {
  is_listed = api_keys_sql.list_device_keys("{id}").any(key => key.id == key_id)
  idempotency_sql.write(request, officer.caller, tx => {
    if not is_listed { fail error.not_found() }
    api_keys_sql.revoke_device_keys(edit tx, "{id}", key_id)
    http.empty(204)
  })
}
