// Helpers for tests that run the real server beside an empty database, on a simulated network and
// clock.
import json { Json, RawJson }
import keys { FakeKeys }
import sql
import server/db { Db, Schema }
import server/scenarios { Reply, TestClient, anonymous, as_user }
import server/test_db
import ./access { Role }
import ./database
import ./main

// ## The server and its people

// The test database accepts any client, so its password is empty.
pub fn database_keys() -> FakeKeys { FakeKeys.with_keys([("DATABASE_URL", "".bytes)]) }

// The database starts with the `migrated` steps and then the `inserts`, and the server runs the
// rest.
pub fn with_server(
  inserts: [Sql] = [],
  migrated: [db.Step] = database.Migrations.steps,
  autostart: Bool = true,
  scene: fn(),
) {
  settings = ["PORT=8090", "ADMIN_NAME=admin", "ADMIN_PASSWORD={password_of("admin")}"]
  test_db.run(main.main, migrated, autostart, settings, inserts: inserts, scene)
}

// Sends a statement straight to the database. Returns "saved", or else why it was refused.
pub fn attempt(statement: sql.Statement) -> Text {
  with db.Pool = db.new_pool(), Db = test_db.of_scene() {
    _ = db.execute(statement) catch e { return "{e.detail()}" }
  }

  "saved"
}

pub fn password_of(name: Str) -> Text { "{name}'s own password" }

pub fn try_login(name: Str, password: Str) -> Reply {
  anonymous().post("/login", json.object().put("name", name).put("password", password).finish())
}

pub fn log_in(name: Str) -> TestClient {
  as_user(name).with_login(try_login(name, password_of(name)))
}

pub fn account_body(name: Str, role: Role) -> Text {
  json.object().put("name", name).put("password", password_of(name)).put("role", role).finish()
}

pub fn add_person(name: Str, role: Role) -> TestClient {
  expect log_in("admin").post("/accounts", account_body(name, role)).status() == 201
  log_in(name)
}

pub fn add_station(officer: TestClient, name: Str) -> Int {
  officer.post("/stations", json.object().put("name", name).finish()).int_at("id")
}

pub fn key_body(name: Str) -> Text {
  json.object().put("label", "watch desk").put("password", password_of(name)).finish()
}

pub fn with_key(key: Str) -> TestClient {
  as_user(key).with_header("authorization", "Bearer {key}")
}

pub fn add_terminal(station_id: Int) -> TestClient {
  with_key(log_in("admin").post("/stations/{station_id}/keys", key_body("admin")).text_at("key"))
}

pub fn unit_body(call_sign: Str, station_id: Int, capabilities: [Text]) -> Text {
  json.object()
    .put("call_sign", call_sign)
    .put("station_id", station_id)
    .put("capabilities", capabilities)
    .finish()
}

pub const busy_statuses: List<Text> = ["responding", "on_scene", "out_of_service"]

// The latitude that's so many hundredths of a degree north of 39, where the tests' incidents are.
pub fn north(hundredths: Int) -> F64 { 39.0 + F64(hundredths) / 100.0 }

pub fn report_body(status: Str, latitude: F64, as_of: Str? = none) -> Text {
  json.object()
    .put("status", status)
    .put("latitude", latitude)
    .put("longitude", -77.0)
    .put("as_of", as_of)
    .finish()
}

pub fn rule_body(name: Str, condition: Str, requires: [(Text, Int)]) -> Text {
  json.object()
    .put("name", name)
    .put("condition", condition)
    .put("requires", Map.of_pairs(copy requires))
    .finish()
}

// ## A county and its units

// A station, its terminal, and the people who work with it.
pub data County {
  station_id: Int,
  terminal: TestClient,
  officer: TestClient,
  dispatcher: TestClient,
}

// The county starts with the two rules that SPEC.md describes, and one for any collision.
pub fn set_up_county() -> County {
  county_with([
    rule_body("Tall fire", `call_type = "structure_fire" and floors >= 3`, [
      ("engine", 2),
      ("ladder", 1),
      ("battalion_chief", 1),
    ]),
    rule_body("Collision", `call_type = "collision"`, [("engine", 1)]),
    rule_body("Entrapment", `call_type = "collision" and entrapment`, [
      ("engine", 1),
      ("rescue", 1),
    ]),
  ])
}

// The county's only rule is that a structure fire requires so many engines.
pub fn county_with_one_rule(engines: Int = 1) -> County {
  county_with([rule_body("Fire", `call_type = "structure_fire"`, [("engine", engines)])])
}

pub fn county_with(rules: [Text]) -> County {
  officer = add_person("olga", :officer)
  for body in rules { expect officer.post("/rules", body).status() == 201 }
  station_id = add_station(officer, "North")
  County {
    station_id,
    terminal: add_terminal(station_id),
    officer,
    dispatcher: add_person("dana", :dispatcher),
  }
}

pub fn County.send(self, unit_id: Int, report: Str) -> Reply {
  @terminal.put("/terminal/units/{unit_id}", report)
}

// Sends a report that has to be accepted. With no `latitude`, it's from `north(unit_id)`. It was
// made `age` ago, and if that's none, it doesn't say when.
pub fn County.report(self, unit_id: Int, status: Str, latitude: F64? = none, age: Duration? = 0s) {
  as_of = age.map(ago)
  expect @send(unit_id, report_body(status, latitude else north(unit_id), as_of)).status() == 200
}

// Adds an engine that hasn't reported yet.
pub fn County.add_engine(self, call_sign: Str) -> Int {
  @officer.post("/units", unit_body(call_sign, @station_id, ["engine"])).int_at("id")
}

pub fn ago(span: Duration) -> Text { "{Clock.now() - span}" }

// The incidents that the unit is held for and committed to.
pub fn County.ties_of(self, unit_id: Int) -> (Int?, Int?) {
  fleet = json.parse(@dispatcher.get("/units").body)
  for unit in fleet.at("items").items() {
    if unit.at("id").int() == unit_id {
      return (unit.at("held_for").opt_int(), unit.at("committed_to").opt_int())
    }
  }

  panic("there's no such unit")
}

// Adds a unit that has reported that it's available.
pub fn County.add_unit(
  self,
  call_sign: Str,
  capabilities: [Text],
  latitude: F64,
  age: Duration = 0s,
) -> Int {
  id = @officer.post("/units", unit_body(call_sign, @station_id, capabilities)).int_at("id")
  @report(id, "available", latitude, age)
  id
}

// Adds E1, which is 131 seconds from the incidents, and available as of five minutes ago.
pub fn County.add_e1(self) -> Int { @add_unit("E1", ["engine"], 39.01, age: 5m) }

// ## Incidents

// What a dispatcher fills in to enter or update an incident. By default it's a fire, with unknown
// floors. A field that's none isn't sent.
pub data Form is Json {
  call_type: Text = "structure_fire",
  address: Text = "9 Elm St",
  latitude: F64 = 39.0,
  longitude: F64 = -77.0,
  occupancy: Text? = none,
  floors: Int? = none,
  patients: Int? = none,
  entrapment: Bool? = none,
  hazmat: Bool? = none,
  version: Int? = none,
  without: List<Int>? = none,
}

pub const collision = Form { call_type: "collision" }
pub const alarm = Form { call_type: "alarm" }

pub fn Form.body(self) -> Text { json.encode(self) }

// For a field or a value that a Form can't hold.
pub fn Form.body_with<T: Json>(self, field: Str, value: T) -> Text {
  var fields = json.decode<Map<Text, RawJson>>(@body())
  fields[field] = json.encode_raw(value)
  json.encode(fields)
}

pub fn County.enter(self, form: Form) -> Reply { @dispatcher.post("/incidents", form.body()) }
pub fn County.fire(self) -> Reply { @enter(Form {}) }

// Sends the form as it is, so it needs its `version`.
pub fn County.try_update(self, id: Int, form: Form) -> Reply {
  @dispatcher.put("/incidents/{id}", form.body())
}

// Updates the incident from its latest version, which has to succeed.
pub fn County.update(self, id: Int, form: Form = Form {}) -> Reply {
  version = @show(id).int_at("version")
  reply = @try_update(id, Form { ..form, version })
  expect reply.status() == 200 and reply.int_at("version") == version + 1
  reply
}

pub fn County.close(self, id: Int) -> Reply { @dispatcher.post("/incidents/{id}/close", "") }
pub fn County.reopen(self, id: Int) -> Reply { @dispatcher.post("/incidents/{id}/reopen", "") }
pub fn County.show(self, id: Int) -> Reply { @dispatcher.get("/incidents/{id}") }

pub fn County.search(self, filter: Str) -> Reply {
  @officer.get("/incidents?filter={filter.percent_encode()}")
}

// ## Reading replies

// The assigned units, nearest first, each as "Q1:ladder:131", with a + in front if it was added.
pub fn plan(reply: Reply) -> List<Text> {
  List.filled_by(reply.int_at("assignments.size"), i => {
    at = "assignments.{i}"
    mark = if reply.json_at("{at}.added") == "true" { "+" } else { "" }
    unit = "{reply.text_at("{at}.call_sign")}:{reply.text_at("{at}.kind")}"
    "{mark}{unit}:{reply.int_at("{at}.travel_seconds")}"
  })
}

pub fn committed(reply: Reply) -> List<Int> {
  List.filled_by(reply.int_at("committed.size"), i => reply.int_at("committed.{i}.unit_id"))
}

pub fn spares(reply: Reply) -> List<Int> {
  List
    .filled_by(reply.int_at("committed.size"), i => i)
    .filter(i => reply.json_at("committed.{i}.spare") == "true")
    .map(i => reply.int_at("committed.{i}.unit_id"))
}

// The part of an incident's JSON that's its latest version, as that version's own route shows it.
pub fn version_in(incident: Str) -> Text {
  rest = incident.cut_text(`"version":`).1 else panic("an incident has a version")
  `{"version":` + rest.cut_text(`,"committed":`).0 + `}`
}

// The incident that the unit in this reply is held for.
pub fn hold_in(unit: Reply) -> Int? {
  expect unit.status() == 200
  json.parse(unit.body).at("held_for").opt_int()
}

// The ids on a page of a search's results. `total` is how many are on all the pages, if that's
// more.
pub fn ids_in(found: Reply, total: Int? = none) -> List<Int> {
  size = found.int_at("items.size")
  expect found.int_at("total") == (total else size)
  List.filled_by(size, i => found.int_at("items.{i}.id"))
}

pub fn is_conflict(reply: Reply, code: Str) -> Bool {
  reply.status() == 409 and reply.text_at("code") == code
}

pub fn is_bad_field(reply: Reply, field: Str) -> Bool {
  reply.status() == 400 and reply.text_at("field") == field
}
