// Runs a shift's worth of random actions on the server and on a plain model, which is written from
// SPEC.md and NOTES.md and shares no code with the server.
import json { Json }
import keys { KeyChecks }
import random
import server/scenarios { kill, start }
import ./scenes { County, busy_statuses, rule_body, unit_body, version_in, with_server }

with scenarios
with Keys, KeyChecks = scenes.database_keys()

const kinds: List<Text> = ["engine", "ladder", "rescue"]

// With so few places, units often tie. The last is out of reach.
data Place { hundredths: Int, seconds: Int }

const places: List<Place> = [
  Place { hundredths: 0, seconds: 39 },
  Place { hundredths: 1, seconds: 131 },
  Place { hundredths: 2, seconds: 222 },
  Place { hundredths: 100, seconds: 9_201 },
]

data ModelUnit {
  id: Int,
  call_sign: Text,
  capabilities: List<Text>,
  status: Text = "out_of_service",
  seconds: Int = 0,
  reported_at: Moment = Moment.epoch(),
  last_as_of: Moment? = none,
  held_for: Int? = none,
  held_since: Moment = Moment.epoch(),
  committed_to: Int? = none,
}

fn ModelUnit.can_go(self) -> Bool {
  @status == "available" and @held_for is none and @seconds <= 7_200
}

data ModelRule { id: Int, least_floors: Int, requires: List<(Text, Int)> }

// `past` has the first reply about each incident.
data Model {
  units: List<ModelUnit> = [],
  rules: List<ModelRule> = [],
  past: List<Text> = [],
  names: Int = 0,
}

data ShownRule { rule_id: Int }
data ShownRequirement { kind: Text, required: Int, unmet: Int }

data ShownAssignment {
  unit_id: Int,
  call_sign: Text,
  kind: Text,
  travel_seconds: Int,
  reported_at: Moment,
}

data ShownIncident is Json {
  id: Int,
  received_at: Moment,
  no_rule_matched: Bool,
  needs_mutual_aid: Bool,
  total_travel_seconds: Int,
  rules: List<ShownRule>,
  requirements: List<ShownRequirement>,
  assignments: List<ShownAssignment>,
}

data FoundIncident { id: Int, no_rule_matched: Bool }
data ShownSearch is Json { items: List<FoundIncident> }

data ShownUnit { id: Int, status: Text, held_for: Int? = none, committed_to: Int? = none }
data ShownFleet is Json { items: List<ShownUnit> }

fn some_kinds(edit rng: random.Rng) -> List<Text> {
  var chosen = copy kinds
  rng.shuffle(edit chosen)
  chosen.truncate(1 + rng.below(2))
  chosen
}

fn Model.new_name(edit self) -> Text {
  @names += 1
  "N{@names}"
}

// Adds a unit, or changes the one at `at`.
fn Model.save_unit(edit self, county: County, edit rng: random.Rng, at: Int? = none) {
  (call_sign, capabilities) = (@new_name(), some_kinds(edit rng))
  body = unit_body(call_sign, county.station_id, capabilities)
  if at is some(i) {
    expect county.officer.put("/units/{@units[i].id}", body).status() == 200
    @units[i] = ModelUnit { ..@units[i], call_sign, capabilities }
  } else {
    @units.push(ModelUnit {
      id: county.officer.post("/units", body).int_at("id"),
      call_sign,
      capabilities,
    })
  }
}

// Adds a rule, or changes the one at `at`.
fn Model.save_rule(edit self, county: County, edit rng: random.Rng, at: Int? = none) {
  least_floors = 2 + rng.below(3)
  requires = some_kinds(edit rng).map(kind => (copy kind, 1 + rng.below(3)))
  body = rule_body(@new_name(), "floors >= {least_floors}", requires)
  if at is some(i) {
    expect county.officer.put("/rules/{@rules[i].id}", body).status() == 200
    @rules[i] = ModelRule { id: @rules[i].id, least_floors, requires }
  } else {
    @rules.push(ModelRule {
      id: county.officer.post("/rules", body).int_at("id"),
      least_floors,
      requires,
    })
  }
}

// No `as_of` is in the future. units.tests has the terminals whose clocks are fast.
fn Model.report(edit self, county: County, at: Int, status: Str, place: Place?, as_of: Moment?) {
  edit unit = @units[at]
  body = json.object()
    .put("status", status)
    .put("latitude", place.map(given => 39.0 + F64(given.hundredths) / 100.0))
    .put("longitude", place.map(_ => -77.0))
    .put("as_of", as_of)
  reply = county.send(unit.id, body.finish())

  is_ready = status == "available"
  expected = if is_ready and (as_of is none or place is none) {
    400
  } else if as_of is some(time) and time < unit.reported_at {
    409
  } else if is_ready and as_of == unit.last_as_of and unit.status != "available" {
    409
  } else {
    200
  }

  expect reply.status() == expected
  if expected != 200 { return }

  unit.status = status
  unit.seconds = place?.seconds else unit.seconds
  unit.reported_at = as_of else json.decode<Moment>(reply.json_at("reported_at"))
  unit.last_as_of = as_of else unit.last_as_of
  if not is_ready and unit.reported_at >= unit.held_since { unit.held_for = none }
  if unit.held_for is none and (is_ready or status == "out_of_service") { unit.committed_to = none }
}

// The report may lack a position or a time, repeat the last time, or be from before the unit's
// hold.
fn Model.report_anything(edit self, county: County, edit rng: random.Rng, at: Int, place: Place) {
  status = if rng.below(3) == 0 { "available" } else { busy_statuses[rng.below(3)] }
  times: List<Moment?> = [
    none,
    @units[at].last_as_of,
    max(@units[at].held_since - 1ms, Moment.epoch()),
  ]
  @report(county, at, status, if rng.below(3) == 0 { none } else { place }, times[rng.below(3)])
}

fn Model.release(edit self, county: County, at: Int, incident: Int) {
  edit unit = @units[at]
  status = county.dispatcher.delete("/incidents/{incident}/holds/{unit.id}").status()
  expect status == if unit.committed_to == incident { 204 } else { 404 }
  if unit.committed_to == incident { (unit.held_for, unit.committed_to) = (none, none) }
}

// Tries every choice, and returns the fewest places left open and then the least time for that.
fn best_possible(units: [ModelUnit], open: [Text]) -> (Int, Int) {
  unit = units.first() else return (open.size, 0)
  var best = best_possible(units[1..], open)
  for kind in unit.capabilities {
    var rest = copy open
    _ = rest.remove(open.find(kind) else continue)
    (unmet, seconds) = best_possible(units[1..], rest)
    if (unmet, seconds + unit.seconds) < best { best = (unmet, seconds + unit.seconds) }
  }

  best
}

fn Model.enter(edit self, county: County, floors: Int) {
  reply = county.enter("structure_fire", `,"floors":` + "{floors}")
  shown = json.decode<ShownIncident>(reply.body)
  matched = @rules.filter(rule => floors >= rule.least_floors)
  expect shown.rules.map(rule => rule.rule_id) == matched.map(rule => rule.id)
  expect shown.no_rule_matched == matched.is_empty()

  // An incident that gets no units never looks taken care of.
  expect not shown.assignments.is_empty() or shown.needs_mutual_aid or shown.no_rule_matched

  var open = List<Text>(), requirements = List<ShownRequirement>()
  for kind in kinds {
    counts =
      matched.flat_map(rule => rule.requires.filter(pair => pair.0 == kind).map(pair => pair.1))
    required = counts.max() else continue
    unmet = required - shown.assignments.count(sent => sent.kind == kind)
    requirements.push(ShownRequirement { kind, required, unmet })
    open.grow_by(required, kind)
  }

  expect shown.requirements == requirements

  free = @units.filter(unit => unit.can_go())
  (unmet, seconds) = best_possible(free, open)
  expect shown.assignments.size == open.size - unmet and shown.needs_mutual_aid == (unmet > 0)
  expect shown.total_travel_seconds == seconds
  expect shown.assignments.map(sent => sent.travel_seconds).is_sorted()

  for sent in shown.assignments {
    edit unit = @units.first_where(each => each.id == sent.unit_id) else panic("it's in the fleet")
    expect unit.can_go() and unit.capabilities.has(sent.kind)
    expect (sent.call_sign, sent.travel_seconds, sent.reported_at)
      == (unit.call_sign, unit.seconds, unit.reported_at)
    unit.held_for = shown.id
    unit.committed_to = shown.id
    unit.held_since = shown.received_at
  }

  @past.push(reply.body)
}

fn Model.act(edit self, county: County, edit rng: random.Rng) {
  (unit, rule) = (rng.below(@units.size), rng.below(@rules.size))
  place = places[rng.below(places.size)]
  match rng.below(24) {
    0..=4 => @enter(county, 1 + rng.below(4))
    5..=7 => @report(county, unit, "available", place, Clock.now())
    8 => @report(county, unit, busy_statuses[rng.below(3)], place, none)
    9..=13 => @release(county, unit, @units[unit].committed_to else 1)
    14 => @release(county, unit, 1 + rng.below(3))
    15 => @save_unit(county, edit rng, unit)
    16 => @save_rule(county, edit rng, rule)
    17 => {
      expect county.officer.delete("/units/{@units.remove(unit).id}").status() == 204
      @save_unit(county, edit rng)
    }
    18 => {
      expect county.officer.delete("/rules/{@rules.remove(rule).id}").status() == 204
      @save_rule(county, edit rng)
    }
    19..=22 => @report_anything(county, edit rng, unit, place)
    else => {
      kill()
      start([])
    }
  }
}

test "the server agrees with a plain model through a shift" (seed: u64) {
  set_time_limit(5m)
  with_server(() => {
    county = scenes.set_up_county()
    for id in 1..=3 { expect county.officer.delete("/rules/{id}").status() == 204 }
    var rng = random.new(seed), model = Model {}
    for _ in 0..3 { model.save_rule(county, edit rng) }
    for at in 0..7 {
      model.save_unit(county, edit rng)
      model.report(county, at, "available", places[rng.below(3)], Clock.now())
    }

    for _ in 0..36 {
      model.act(county, edit rng)
      expect json.decode<ShownFleet>(county.dispatcher.get("/units").body).items
        == model.units.map(unit => ShownUnit {
          id: unit.id,
          status: unit.status,
          held_for: unit.held_for,
          committed_to: unit.committed_to,
        })
    }

    found = json.decode<ShownSearch>(county.officer.get("/incidents?sort=id").body).items
    for at, body in model.past {
      expect version_in(county.dispatcher.get("/incidents/{at + 1}").body) == version_in(body)
      ShownIncident { id, no_rule_matched, .. } = json.decode<ShownIncident>(body)
      expect found[at] == FoundIncident { id, no_rule_matched }
    }
  })
}
