// The response rules, each a condition on the incident and the units that it requires.
import error
import json { Json }
import sql { Row }
import server/db { Page, Tx }
import server/http { Created }
import server/owned
import server/row
import server/row_ids { Id }
import server/tables
import server/verbs { Verbs }
import ./access { Dispatcher, Officer }
import ./conditions
import ./needs { Needs }
import ./quotas

// Every rule is tried on every incident, so this bounds the work of a recommendation.
const max_rules = 1_000

pub fn add_routes(edit router: http.Router<Text>) {
  router.read("GET /rules", list_rules)
  router.change("POST /rules", add_rule)
  router.change("PUT /rules/:id", replace_rule)
  router.change("DELETE /rules/:id", remove_rule)
}

pub type Rules {}
Rules is tables.Shared { name = "rule" }

pub Rules is row_ids.Table {
  Key = Int
  fn column() -> row_ids.Column { Rules.whole().ids_in("id") }
}

pub data Rule is Json, Row {
  id: Id<Rules>,
  name: Text,
  condition: Text,
  requires: json.AsText<Needs>,
}

type Name = Text where 1 <= it.char_count() <= 100, not it.is_blank(), "can't be blank"
type ConditionText = Text where 1 <= it.char_count() <= 2_000
type Requires = Needs where 1 <= it.size <= 20, "must name 1 to 20 kinds"
data Details is Json { name: Name, condition: ConditionText, requires: Requires }

// Only for `time_limits.allow_pause`, which counts them in its own statement.
pub fn rows_to_count() -> sql.Rows<Rules> { Rules.rows().read_only() }

// The rules that an incident with these facts matches, oldest first.
pub fn matching(edit tx: Tx, facts: conditions.Facts) -> List<Rule> {
  incident = facts.record()
  tx.all<Rule>("select * from {Rules.rows()} order by id").filter(rule => {
    condition = conditions.parse(rule.condition) catch _ {
      panic("a rule is parsed before it's saved")
    }

    condition.matches(incident)
  })
}

fn list_rules(_: Dispatcher, paging: owned.Wanted<100>) -> Page<Rule> {
  db.page<Rule>(Rules.rows(), "id", paging.page())
}

// Here and below, a name that's taken gets a 409 from the unique key.
fn add_rule(_: Officer, edit tx: Tx, new: Details) -> Created<Rule> {
  check_condition(new.condition)
  quotas.take_turn(edit tx, "rules")
  if row.required(tx.one<Int>("select count(*) from {Rules.rows()}")) >= max_rules {
    fail error.conflict("there can be {max_rules} rules", code: "over_quota")
  }

  Created(row.required(tx.execute_one<Rule>("""
    insert into {Rules.rows()} (name, condition, requires)
    values ({new.name}, {new.condition}, {json.AsText(new.requires)}) returning *
    """)))
}

fn replace_rule(_: Officer, edit tx: Tx, id: Int, new: Details) -> Rule {
  check_condition(new.condition)
  error.found(tx.execute_one<Rule>("""
    update {Rules.rows()}
    set name = {new.name}, condition = {new.condition}, requires = {json.AsText(new.requires)}
    where id = {id} returning *
    """))
}

fn check_condition(text: Str) {
  _ = conditions.parse(text) catch e { fail error.with_field(e, "condition") }
}

fn remove_rule(_: Officer, edit tx: Tx, id: Int) {
  tx.must_change("delete from {Rules.rows()} where id = {id}")
}
