// What's known about an incident, and the conditions that response rules put on it.
import error
import filters { Filter, Operand, Value }
import json { Json }
import sql { Row }
import ./code { Code }
import ./travel { Latitude, Longitude }

pub type Address = Text where 1 <= it.char_count() <= 300
pub type Floors = Int where 1 <= it <= 1_000
pub type Patients = Int where 0 <= it <= 1_000_000

// What the dispatcher enters. An optional is none if the caller couldn't say.
pub data Facts is Json, Row {
  call_type: Code,
  address: Address,
  latitude: Latitude,
  longitude: Longitude,
  occupancy: Code? = none,
  floors: Floors? = none,
  patients: Patients? = none,
  entrapment: Bool = false,
  hazmat: Bool = false,
}

// For facts that have just been sent. An older version's address may be blank, and still has to
// load.
pub fn Facts.refuse_blank_address(self) {
  if @address.is_blank() {
    fail error.with_field(error.bad_request("can't be blank"), "address")
  }
}

pub fn Facts.record(self) -> filters.Record {
  Map.of_pairs([
    ("call_type", :text(@call_type)),
    ("address", :text(@address)),
    ("latitude", :float(@latitude)),
    ("longitude", :float(@longitude)),
    ("occupancy", if @occupancy is some(occupancy) { :text(occupancy) } else { :null }),
    ("floors", if @floors is some(floors) { :int(floors) } else { :null }),
    ("patients", if @patients is some(patients) { :int(patients) } else { :null }),
    ("entrapment", :bool(@entrapment)),
    ("hazmat", :bool(@hazmat)),
  ])
}

// Has a value of the right type in every field.
const sample = Facts {
  call_type: "structure_fire",
  address: "1 Main Street",
  latitude: 0.0,
  longitude: 0.0,
  occupancy: "school",
  floors: 1,
  patients: 0,
}

// A filter that's true or false of every incident.
pub type Condition { filter: Filter }

// Fails with a 400 that says what's wrong, so that an officer finds out now and not at a fire.
pub fn parse(text: Str) -> Condition {
  filter = filters.parse(text)
  if filter.paths() is none {
    fail error.bad_request("it's nested too deeply, or steps out of the incident")
  }

  check_tests(filter, sample.record())
  Condition { filter }
}

pub fn Condition.matches(self, incident: filters.Record) -> Bool {
  @filter.matches(incident) else panic("`parse` checked each of the condition's tests")
}

// Tries each test by itself, since an `and` or an `or` can be decided without reaching a bad one.
fn check_tests(filter: Filter, fields: filters.Record) {
  match filter {
    :all_of(parts) | :any_of(parts) | :none_of(parts) => for part in parts {
      check_tests(part, fields)
    }
    :compare(left, comparison, right) => check_comparison(left, comparison, right, fields)
    :one_of(operand, values) => {
      check_name(operand, fields)
      for value in values { check_comparison(operand, :equal, :value(value), fields) }
    }
    :is_null(operand) => check_name(operand, fields)
    :exists(_, _) => fail error.bad_request("a rule can only test the incident's own fields")
  }
}

fn check_name(operand: Operand, fields: filters.Record) {
  if operand is :field(name) and not fields.has(name.text) {
    fail error.bad_request(
      "an incident only has call_type, address, latitude, longitude, occupancy, floors, patients, entrapment and hazmat"
    )
  }
}

fn check_comparison(
  left: Operand,
  comparison: filters.Comparison,
  right: Operand,
  fields: filters.Record,
) {
  check_name(left, fields)
  check_name(right, fields)
  if Filter.compare(left, comparison, right).matches(fields) is none {
    fail error.bad_request("it compares values of different types")
  }

  if comparison == :equal and (can_never_equal(left, right) or can_never_equal(right, left)) {
    fail error.bad_request(
      "a call_type or an occupancy only has lower-case letters, digits and underscores"
    )
  }
}

fn can_never_equal(field: Operand, value: Operand) -> Bool {
  field is :field(name)
    and (name.text == "call_type" or name.text == "occupancy")
    and value is :value(:text(text))
    and not code.is_code(text)
}
