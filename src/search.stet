// Officers search past incidents, to review how well the rules perform.
import error
import filters { Filter, Operand }
import json { Json }
import server/db_query { column, relation }
import server/http
import server/owned
import server/slots
import server/verbs { Verbs }
import ./access { Officer }
import ./incidents { Summary }

pub fn add_routes(edit router: http.Router<Text>) {
  router.with(http.Options { time_limit: 30s }, group => group.read("GET /incidents", search))
}

// A search can read every incident, so only a few run at once. That leaves most of the database's
// connections for dispatch.
const max_searches = 2

data Search is http.Query { filter: Text = "", sort: Text = "" }

// `total` counts the matches on all pages.
data Results is Json { total: Int, items: List<Summary>, next: Text? }

fn search(_: Officer, wanted: Search, paging: owned.Wanted<100>) -> Results {
  filter = if wanted.filter.is_blank() {
    filters.everything()
  } else {
    filters.parse(wanted.filter)
  }

  sort = filters.parse_sort(if wanted.sort.is_blank() { "-id" } else { wanted.sort })
  query = db_query.build("incidents", filter, sort, name => table_for(name))
  if has_lone_negative(filter) {
    fail error.bad_request(
      `a negative test on a list could mean "none of them is" or "one of them isn't", so put "not" first, as in: not rules.name = "Tall fire"`
    )
  }

  (page, total) = slots.run_when_free("searches", () => max_searches, 10s, () => {
    (query.page<Summary>(paging.page()), query.count())
  }) else fail error.unavailable("too many searches are running")

  Results { total, items: page.items, next: page.next }
}

// Whether all that's asked of some list's items is that one fails a test. That's what
// `rules.name != "Tall fire"` is read as, though an officer may mean that none passes.
//
// A Filter has no case for a negative test. The parser turns `!=`, `not in` and the like into a
// `:none_of` around the plain test, and a test through a list into an `:exists` around that.
fn has_lone_negative(filter: Filter) -> Bool {
  match filter {
    :all_of(parts) | :any_of(parts) | :none_of(parts) => parts.any(has_lone_negative)
    :exists(_, :none_of([test])) if is_test_of_item(test) => true
    :exists(_, inner) => has_lone_negative(inner)
    :compare(_, _, _) | :one_of(_, _) | :is_null(_) => false
  }
}

expect filters.parse("rules.rule_id != 1") is :exists(_, :none_of([:compare(_, :equal, _)]))

fn is_test_of_item(filter: Filter) -> Bool {
  match filter {
    :compare(left, _, right) => is_field_of_item(left) or is_field_of_item(right)
    :one_of(operand, _) | :is_null(operand) => is_field_of_item(operand)
    else => false
  }
}

// `levels_up` counts the ^ signs before a name, each of which steps out of a list. So
// `rules.any(^floors != 4)` tests the incident's own field, and can only mean one thing.
fn is_field_of_item(operand: Operand) -> Bool { operand is :field(name) and name.levels_up == 0 }

// An incident has every field that a rule can test, so a rule's condition also works as a search.
fn table_for(name: Str) -> db_query.Table {
  from constants

  match name {
    "incidents" => db_query.table(
      incidents.summaries(),
      fields: [
        column("id", :int),
        column("received_at", :time),
        column("call_type", :text),
        column("address", :text),
        column("latitude", :float),
        column("longitude", :float),
        column("occupancy", :text),
        column("floors", :int),
        column("patients", :int),
        column("entrapment", :bool),
        column("hazmat", :bool),
        column("no_rule_matched", :bool),
        column("unmet", :int),
        column("total_travel_seconds", :int),
        column("version", :int),
        column("closed_at", :time),
        column("was_short", :bool),
      ],
      rule: filters.everything(),
      relations: [
        relation("rules", "id", "rules", "incident_id"),
        relation("requirements", "id", "requirements", "incident_id"),
        relation("assignments", "id", "assignments", "incident_id"),
      ],
    )
    "rules" => db_query.table(
      incidents.matched_rules(),
      fields: [column("incident_id", :int), column("rule_id", :int), column("name", :text)],
      rule: filters.everything(),
      key: ["incident_id", "rule_id"],
    )
    "requirements" => db_query.table(
      incidents.requirements(),
      fields: [
        column("incident_id", :int),
        column("kind", :text),
        column("required", :int),
        column("unmet", :int),
      ],
      rule: filters.everything(),
      key: ["incident_id", "kind"],
    )
    "assignments" => db_query.table(
      incidents.assignments(),
      fields: [
        column("incident_id", :int),
        column("unit_id", :int),
        column("call_sign", :text),
        column("kind", :text),
        column("travel_seconds", :int),
      ],
      rule: filters.everything(),
      key: ["incident_id", "unit_id"],
    )
    else => panic("each relation above names one of these tables")
  }
}
