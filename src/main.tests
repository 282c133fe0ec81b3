// Runs a shift's worth of random actions on the server and on a plain model, which is written from
// SPEC.md and NOTES.md and shares no code with the server.
import json { Json }
import keys { KeyChecks }
import random
import server/scenarios { Reply, kill, start }
import ./scenes {
  County, Form, busy_statuses, north, rule_body, unit_body, version_in, with_server,
}

with scenarios
with Keys, KeyChecks = scenes.database_keys()

const kinds: List<Text> = ["engine", "ladder", "rescue"]

// A place is so many hundredths of a degree north of latitude 39. With so few, units often tie. The
// last is out of reach of the others, and a move to or from the one before can add five minutes.
type Place = Int
const places: List<Place> = [0, 1, 2, 6, 100]

table seconds_to_cover(hundredths: Int) -> Int {
  0    => 39
  1    => 131
  2    => 222
  4    => 405
  5    => 497
  6    => 589
  else => 9_201
}

data Trip { to: Place = 0, seconds: Int = 0, reported_at: Moment = Moment.epoch() }

data ModelUnit {
  id: Int,
  call_sign: Text,
  capabilities: List<Text>,
  status: Text = "out_of_service",
  place: Place = 0,
  reported_at: Moment = Moment.epoch(),
  last_as_of: Moment? = none,
  held_for: Int? = none,
  held_since: Moment = Moment.epoch(),
  committed_to: Int? = none,
  added_with: Trip = Trip {},
  last_taken_by: Int? = none,
  reports: List<(Text, Moment)> = [],
}

// Ends the unit's hold or commitment, if a report with this status and time does.
fn ModelUnit.hear(edit self, status: Str, reported_at: Moment) {
  if status != "available" and reported_at >= @held_since { @held_for = none }
  if @held_for is none and status is "available" | "out_of_service" { @committed_to = none }
}

fn ModelUnit.trip(self, to: Place) -> Trip {
  if @committed_to is not none and @added_with.to == to { return @added_with }
  Trip { to, seconds: seconds_to_cover((@place - to).abs()), reported_at: @reported_at }
}

fn ModelUnit.has_preference(self, to: Place) -> Bool {
  @committed_to is not none and @trip(to).seconds - @added_with.seconds <= 300
}

// What a dispatcher enters.
data Asked { floors: Int, place: Place, without: List<Int> = [] }

fn Asked.form(self) -> Form { Form { latitude: north(@place), floors: @floors } }

fn ModelUnit.can_go(self, incident: Int, asked: Asked) -> Bool {
  (@committed_to == incident or (@status == "available" and @held_for is none))
    and @status != "out_of_service"
    and not asked.without.has(@id)
    and @trip(asked.place).seconds <= 7_200
}

data ModelRule { id: Int, least_floors: Int, requires: List<(Text, Int)> }

// `versions` has each one as it was first shown, and `freed` has its units as they were just before
// its latest closing.
data ModelIncident {
  versions: List<Text> = [],
  assigned: List<Int> = [],
  no_rule_matched: Bool = false,
  was_short: Bool = false,
  is_closed: Bool = false,
  freed: List<ModelUnit> = [],
}

// An incident's id is one more than its place in the list.
data Model {
  units: List<ModelUnit> = [],
  rules: List<ModelRule> = [],
  incidents: List<ModelIncident> = [],
  names: Int = 0,
}

data ShownRule { rule_id: Int }
data ShownRequirement { kind: Text, required: Int, unmet: Int }

data ShownAssignment {
  unit_id: Int,
  call_sign: Text,
  kind: Text,
  travel_seconds: Int,
  reported_at: Moment,
  added: Bool,
}

data ShownIncident is Json {
  id: Int,
  version: Int,
  made_at: Moment,
  no_rule_matched: Bool,
  needs_mutual_aid: Bool,
  total_travel_seconds: Int,
  rules: List<ShownRule>,
  requirements: List<ShownRequirement>,
  assignments: List<ShownAssignment>,
}

data FoundIncident { id: Int, version: Int, no_rule_matched: Bool, was_short: Bool }
data ShownSearch is Json { items: List<FoundIncident> }

data ShownCrew { unit_id: Int, call_sign: Text, status: Text, spare: Bool }
data OpenIncident { id: Int, version: Int, committed: List<ShownCrew>, departed: List<Int> }
data ShownOpen is Json { items: List<OpenIncident> }

data ShownUnit { id: Int, status: Text, held_for: Int? = none, committed_to: Int? = none }
data ShownFleet is Json { items: List<ShownUnit> }

fn some_kinds(edit rng: random.Rng) -> List<Text> {
  var chosen = copy kinds
  rng.shuffle(edit chosen)
  chosen.truncate(1 + rng.below(2))
  chosen
}

fn Model.new_name(edit self) -> Text {
  @names += 1
  "N{@names}"
}

// Adds a unit, or changes the one at `at`.
fn Model.save_unit(edit self, county: County, edit rng: random.Rng, at: Int? = none) {
  (call_sign, capabilities) = (@new_name(), some_kinds(edit rng))
  body = unit_body(call_sign, county.station_id, capabilities)
  if at is some(i) {
    expect county.officer.put("/units/{@units[i].id}", body).status() == 200
    @units[i] = ModelUnit { ..@units[i], call_sign, capabilities }
  } else {
    @units.push(ModelUnit {
      id: county.officer.post("/units", body).int_at("id"),
      call_sign,
      capabilities,
    })
  }
}

// Adds a rule, or changes the one at `at`.
fn Model.save_rule(edit self, county: County, edit rng: random.Rng, at: Int? = none) {
  least_floors = 2 + rng.below(3)
  requires = some_kinds(edit rng).map(kind => (copy kind, 1 + rng.below(3)))
  body = rule_body(@new_name(), "floors >= {least_floors}", requires)
  if at is some(i) {
    expect county.officer.put("/rules/{@rules[i].id}", body).status() == 200
    @rules[i] = ModelRule { id: @rules[i].id, least_floors, requires }
  } else {
    @rules.push(ModelRule {
      id: county.officer.post("/rules", body).int_at("id"),
      least_floors,
      requires,
    })
  }
}

// No `as_of` is in the future. units.tests has the terminals whose clocks are fast.
fn Model.report(edit self, county: County, at: Int, status: Str, place: Place?, as_of: Moment?) {
  edit unit = @units[at]
  body = json.object()
    .put("status", status)
    .put("latitude", place.map(north))
    .put("longitude", place.map(_ => -77.0))
    .put("as_of", as_of)
  reply = county.send(unit.id, body.finish())

  is_ready = status == "available"
  expected = if is_ready and (as_of is none or place is none) {
    400
  } else if as_of is some(time) and time < unit.reported_at {
    409
  } else if is_ready and as_of == unit.last_as_of and unit.status != "available" {
    409
  } else {
    200
  }

  expect reply.status() == expected
  if expected != 200 { return }

  unit.status = status
  unit.place = place else unit.place
  unit.reported_at = as_of else json.decode<Moment>(reply.json_at("reported_at"))
  unit.last_as_of = as_of else unit.last_as_of
  unit.reports.push((status, unit.reported_at))
  unit.hear(status, unit.reported_at)
}

// The report may lack a position or a time, repeat the last time, or be from before the unit's
// hold.
fn Model.report_anything(edit self, county: County, edit rng: random.Rng, at: Int, place: Place) {
  status = if rng.below(3) == 0 { "available" } else { busy_statuses[rng.below(3)] }
  times: List<Moment?> = [
    none,
    @units[at].last_as_of,
    max(@units[at].held_since - 1ms, Moment.epoch()),
  ]
  @report(county, at, status, if rng.below(3) == 0 { none } else { place }, times[rng.below(3)])
}

fn Model.release(edit self, county: County, at: Int, incident: Int) {
  edit unit = @units[at]
  status = county.dispatcher.delete("/incidents/{incident}/holds/{unit.id}").status()
  expect status == if unit.committed_to == incident { 204 } else { 404 }
  if unit.committed_to == incident { (unit.held_for, unit.committed_to) = (none, none) }
}

// Tries every choice, and returns the fewest places left open. Then come the fewest units without
// preference for that, the least time, and for ties the least sum of ids.
fn best_possible(units: [ModelUnit], open: [Text], to: Place) -> (Int, Int, Int, Int) {
  unit = units.first() else return (open.size, 0, 0, 0)
  var best = best_possible(units[1..], open, to)
  for kind in unit.capabilities {
    var rest = copy open
    _ = rest.remove(open.find(kind) else continue)
    (unmet, without_preference, seconds, ids) = best_possible(units[1..], rest, to)
    with_it = (
      unmet,
      without_preference + Int(not unit.has_preference(to)),
      seconds + unit.trip(to).seconds,
      ids + unit.id,
    )
    if with_it < best { best = with_it }
  }

  best
}

fn Model.enter(edit self, county: County, asked: Asked) {
  @incidents.push(ModelIncident {})
  @recommend(@incidents.size, asked, county.enter(asked.form()))
}

// The dispatcher has missed the last `behind` versions.
fn Model.update(edit self, county: County, id: Int, asked: Asked, behind: Int) {
  version = @incidents[id - 1].versions.size - behind
  reply = county.try_update(id, Form { ..asked.form(), version, without: asked.without })
  if @incidents[id - 1].is_closed {
    expect reply.text_at("code") == "incident_closed"
  } else if behind > 0 {
    expect reply.text_at("code") == "stale_version"
  } else {
    @recommend(id, asked, reply)
  }
}

fn Model.close(edit self, county: County, id: Int) {
  expect county.close(id).status() == 200
  if @incidents[id - 1].is_closed { return }
  @incidents[id - 1].is_closed = true
  @incidents[id - 1].freed = @units.filter(unit => unit.committed_to == id)
  for edit unit in @units {
    if unit.committed_to == id { (unit.held_for, unit.committed_to) = (none, none) }
  }
}

// Replays each freed unit's later reports, as if the incident had stayed open. A unit that another
// incident has taken since never comes back.
fn Model.reopen(edit self, county: County, id: Int) {
  expect county.reopen(id).status() == 200
  if not @incidents[id - 1].is_closed { return }
  @incidents[id - 1].is_closed = false
  for then in @incidents[id - 1].freed {
    edit unit = @units.first_where(each => each.id == then.id) else continue
    var stayed = copy then
    for (status, time) in unit.reports[then.reports.size..] { stayed.hear(status, time) }
    if unit.last_taken_by == id {
      (unit.held_for, unit.committed_to) = (stayed.held_for, stayed.committed_to)
      (unit.held_since, unit.added_with) = (then.held_since, then.added_with)
    }
  }
}

// This has to leave no trace, so the model isn't told of it.
fn Model.close_by_mistake(self, county: County, id: Int) {
  if @incidents[id - 1].is_closed { return }
  (incident, fleet) = (county.show(id), county.dispatcher.get("/units"))
  expect county.close(id).contains("closed_at") and county.reopen(id).body == incident.body
  expect county.dispatcher.get("/units").body == fleet.body
}

// Mostly an incident that's closed and freed some units, if there is one.
fn Model.pick_to_reopen(self, edit rng: random.Rng) -> Int {
  ids = List.filled_by(@incidents.size, at => at + 1)
  closed =
    ids.filter(id => @incidents[id - 1].is_closed and not @incidents[id - 1].freed.is_empty())
  if closed.is_empty() or rng.below(4) == 0 { return ids[rng.below(ids.size)] }
  closed[rng.below(closed.size)]
}

// Checks the incident's next version, which is in the reply, and commits the units that it adds.
fn Model.recommend(edit self, id: Int, asked: Asked, reply: Reply) {
  shown = json.decode<ShownIncident>(reply.body)
  expect shown.id == id and shown.version == @incidents[id - 1].versions.size + 1
  matched = @rules.filter(rule => asked.floors >= rule.least_floors)
  expect shown.rules.map(rule => rule.rule_id) == matched.map(rule => rule.id)
  expect shown.no_rule_matched == matched.is_empty()

  // An incident that gets no units never looks taken care of.
  expect not shown.assignments.is_empty() or shown.needs_mutual_aid or shown.no_rule_matched

  var open = List<Text>(), requirements = List<ShownRequirement>()
  for kind in kinds {
    counts =
      matched.flat_map(rule => rule.requires.filter(pair => pair.0 == kind).map(pair => pair.1))
    required = counts.max() else continue
    unmet = required - shown.assignments.count(sent => sent.kind == kind)
    requirements.push(ShownRequirement { kind, required, unmet })
    open.grow_by(required, kind)
  }

  expect shown.requirements == requirements

  usable = @units.filter(unit => unit.can_go(id, asked))
  (unmet, without_preference, seconds, ids) = best_possible(usable, open, asked.place)
  expect shown.assignments.size == open.size - unmet and shown.needs_mutual_aid == (unmet > 0)
  chosen = usable.filter(unit => shown.assignments.any(sent => sent.unit_id == unit.id))
  expect chosen.count(unit => not unit.has_preference(asked.place)) == without_preference
  expect shown.total_travel_seconds == seconds
  expect shown.assignments.sum(sent => sent.unit_id) == ids
  expect shown.assignments.map(sent => sent.travel_seconds).is_sorted()

  for sent in shown.assignments {
    edit unit = @units.first_where(each => each.id == sent.unit_id) else panic("it's in the fleet")
    expect unit.can_go(id, asked) and unit.capabilities.has(sent.kind)
    trip = unit.trip(asked.place)
    expect (sent.call_sign, sent.travel_seconds, sent.reported_at, sent.added)
      == (unit.call_sign, trip.seconds, trip.reported_at, unit.committed_to is none)
    if sent.added {
      (unit.held_for, unit.committed_to, unit.last_taken_by) = (id, id, id)
      (unit.held_since, unit.added_with) = (shown.made_at, trip)
    }
  }

  edit incident = @incidents[id - 1]
  incident.versions.push(version_in(reply.body))
  incident.assigned = shown.assignments.map(sent => sent.unit_id).sorted()
  incident.no_rule_matched = matched.is_empty()
  if unmet > 0 { incident.was_short = true }
}

fn Model.open_incidents(self) -> List<OpenIncident> {
  var open = List<OpenIncident>()
  for at, incident in @incidents {
    if incident.is_closed { continue }
    ours = @units.filter(unit => unit.committed_to == at + 1)
    open.push(OpenIncident {
      id: at + 1,
      version: incident.versions.size,
      committed: ours.map(unit => ShownCrew {
        unit_id: unit.id,
        call_sign: unit.call_sign,
        status: unit.status,
        spare: not incident.assigned.has(unit.id),
      }),
      departed: incident.assigned.filter(id => not ours.any(unit => unit.id == id)),
    })
  }

  open
}

fn Model.act(edit self, county: County, edit rng: random.Rng) {
  (unit, rule) = (rng.below(@units.size), rng.below(@rules.size))
  place = places[rng.below(places.size)]
  incident = @units[rng.below(@units.size)].committed_to else (1 + rng.below(@incidents.size))
  asked = Asked { floors: 1 + rng.below(4), place: if rng.below(2) == 0 { 0 } else { place } }
  match rng.below(42) {
    0..=4 => @enter(county, asked)
    5..=7 => @report(county, unit, "available", place, Clock.now())
    8 => @report(county, unit, busy_statuses[rng.below(3)], place, none)
    9..=13 => @release(county, unit, @units[unit].committed_to else 1)
    14 => @release(county, unit, 1 + rng.below(3))
    15 => @save_unit(county, edit rng, unit)
    16 => @save_rule(county, edit rng, rule)
    17 => {
      expect county.officer.delete("/units/{@units.remove(unit).id}").status() == 204
      @save_unit(county, edit rng)
    }
    18 => {
      expect county.officer.delete("/rules/{@rules.remove(rule).id}").status() == 204
      @save_rule(county, edit rng)
    }
    19..=22 => @report_anything(county, edit rng, unit, place)
    23..=28 => @update(county, incident, asked, 0)
    29 | 30 => @update(county, incident, Asked { ..asked, without: [@units[unit].id] }, 0)
    31 => @update(county, incident, asked, 1)
    32 | 35 | 36 => @close(county, incident)
    33 | 34 => @report(county, unit, busy_statuses[rng.below(2)], place, Clock.now())
    37..=39 => @reopen(county, @pick_to_reopen(edit rng))
    40 => @close_by_mistake(county, incident)
    else => {
      kill()
      start([])
    }
  }
}

test "the server agrees with a plain model through a shift" (seed: u64) {
  set_time_limit(5m)
  with_server(() => {
    county = scenes.county_with([])
    var rng = random.new(seed), model = Model {}
    for _ in 0..3 { model.save_rule(county, edit rng) }
    for at in 0..7 {
      model.save_unit(county, edit rng)
      model.report(county, at, "available", places[rng.below(3)], Clock.now())
    }

    model.enter(county, Asked { floors: 3, place: 0 })
    for _ in 0..63 {
      model.act(county, edit rng)
      expect json.decode<ShownFleet>(county.dispatcher.get("/units").body).items
        == model.units.map(unit => ShownUnit {
          id: unit.id,
          status: unit.status,
          held_for: unit.held_for,
          committed_to: unit.committed_to,
        })

      expect json.decode<ShownOpen>(county.dispatcher.get("/open-incidents").body).items
        == model.open_incidents()
    }

    found = json.decode<ShownSearch>(county.officer.get("/incidents?sort=id").body).items
    expect found.size == model.incidents.size
    for at, ModelIncident { versions, no_rule_matched, was_short, .. } in model.incidents {
      id = at + 1
      expect found[at] == FoundIncident { id, version: versions.size, no_rule_matched, was_short }
      expect version_in(county.show(id).body) == versions[versions.size - 1]
      for n, body in versions {
        expect county.dispatcher.get("/incidents/{id}/versions/{n + 1}").body == body
      }
    }
  })
}
