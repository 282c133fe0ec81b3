// Logs each version's recommendation and its unmet requirements, for later review.
import logging
import ./incidents { Version }

// Each unit and each unmet kind has a line of its own, since the log cuts a long value short. The
// address is left out, as it may be someone's home.
pub fn write(id: Int, made: Version) {
  outcome = made.outcome.value
  logging.log(
    :info,
    "recommendation",
    [("call_type", "{made.facts.value.call_type}")],
    [
      ("incident", id),
      ("version", made.version),
      ("rules", outcome.rules.size),
      ("units", outcome.assignments.size),
    ],
  )
  if outcome.rules.is_empty() {
    logging.log(:warn, "no rule matched", [], [("incident", id), ("version", made.version)])
  }

  for each in outcome.assignments {
    logging.log(
      :info,
      "unit recommended",
      [("unit", "{each.call_sign}"), ("kind", "{each.kind}")],
      [("incident", id), ("version", made.version), ("travel_seconds", each.travel_seconds)],
    )
  }

  for each in outcome.requirements {
    if each.unmet == 0 { continue }
    logging.log(
      :warn,
      "requirement unmet",
      [("kind", "{each.kind}")],
      [
        ("incident", id),
        ("version", made.version),
        ("required", each.required),
        ("unmet", each.unmet),
      ],
    )
  }
}
