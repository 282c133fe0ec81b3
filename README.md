# Fire Response Recommender

An HTTP service on Postgres for a county fire dispatch centre. Officers keep response rules, and
station terminals report each unit's status and position. When a dispatcher enters an incident, the
service combines the rules that match, picks the available units that fill them in the least total
travel time, and shows what's left for mutual aid. Officers can search past incidents afterward.

## Running it

Build it with `stet build`, which writes tmp/main. It needs Postgres 14 or later, and creates its
own tables. This starts it on a development database:

    ADMIN_NAME=admin ADMIN_PASSWORD='change this soon' kit/bin/with-database tmp/main

For a real database, set `DATABASE_URL` and run the program by itself. It listens on `HOST` and
`PORT`, which default to 127.0.0.1:8080, and `HOSTS` lists the names that it answers to. It logs each
recommendation and unmet requirement to standard error, as lines of JSON.

A build from before reports could leave out the position can't dispatch once a unit has reported
without ever giving one. So upgrade all the servers together, and don't go back to such a build.

In another shell:

    api() { curl -s "127.0.0.1:8080$2" -H "Authorization: Bearer $1" "${@:3}"; }
    field() { python3 -c "import json, sys; print(json.load(sys.stdin)['$1'])"; }
    ADMIN=$(curl -s 127.0.0.1:8080/login --json '{"name": "admin", "password": "change this soon"}' | field token)

    api $ADMIN /stations --json '{"name": "North"}'
    api $ADMIN /units --json '{"call_sign": "Q1", "station_id": 1, "capabilities": ["engine", "ladder"]}'
    api $ADMIN /rules --json '{"name": "Tall fire",
      "condition": "call_type = \"structure_fire\" and floors >= 3",
      "requires": {"engine": 2, "ladder": 1, "battalion_chief": 1}}'

    KEY=$(api $ADMIN /stations/1/keys --json '{"label": "desk", "password": "change this soon"}' | field key)
    api $KEY /terminal/units/1 -X PUT --json '{"status": "available", "latitude": 39.01, "longitude": -77,
      "as_of": "'$(date -u +%FT%TZ)'"}'

    api $ADMIN /incidents --json '{"call_type": "structure_fire", "floors": 4,
      "address": "9 Elm St", "latitude": 39, "longitude": -77}'
    api $ADMIN /incidents -G --data-urlencode 'filter=requirements.any(kind = "ladder" and unmet > 0)'

The incident's reply has its `assignments`, nearest first, the `rules` that matched, and its
`requirements`, each with how many are `unmet`. If any are, `needs_mutual_aid` is true. Only
units *within reach* are recommended, which means an estimated travel time of at most 7,200 seconds.

**Dispatchers: if `no_rule_matched` is true, check the call type.** The incident got no units, perhaps
because it was entered as `structure_fier`. A slip that still matches some rule, such as one for any
`hazmat`, isn't flagged. The field is shown wherever an incident is, including in a search's results.

## Routes

An admin may do all that an officer may, and an officer all that a dispatcher may.

| Who | Route | Body, or what it does |
|-|-|-|
| Anyone | `POST /login` | `name`, `password`. Replies with a bearer `token` |
| | `GET /healthz` | |
| Dispatcher | `POST /logout`, `PUT /password` | The second takes `old_password` and `password` |
| | `POST /incidents` | The facts below. Send an `idempotency-key` header, so that a retry takes no more units |
| | `GET /incidents/:id` | The incident and its recommendation |
| | `DELETE /incidents/:id/holds/:unit_id` | Frees a recommended unit that won't be sent |
| | `GET /stations`, `GET /units`, `GET /rules` | |
| Officer | `POST /stations` | `name` |
| | `POST /stations/:id/keys` | `label`, and the officer's `password`. Shows the `key` once |
| | `GET /stations/:id/keys`, `DELETE /stations/:id/keys/:key_id` | |
| | `POST /units`, `PUT /units/:id`, `DELETE /units/:id` | `call_sign`, `station_id`, `capabilities` |
| | `POST /rules`, `PUT /rules/:id`, `DELETE /rules/:id` | `name`, `condition`, `requires` |
| | `GET /incidents?filter=&sort=` | Searches past incidents, newest first by default |
| Admin | `POST /accounts`, `GET /accounts` | `name`, `password`, `role` |
| | `DELETE /accounts/:id` | Removes anyone else, even an admin, and ends their sessions at once |
| Terminal | `GET /terminal/units` | Its station's units, each with any incident that it's `held_for` |
| | `PUT /terminal/units/:id` | `status`, `latitude`, `longitude`, and the time `as_of` |

A status is `available`, `responding`, `on_scene` or `out_of_service`. Stations, units, rules and
incidents come in pages: pass `limit`, and a page's `next` as `after`.

**Reports.** `available` needs all four fields. Any other status may leave out both `latitude` and
`longitude`, and the unit then keeps its last position. It may leave out `as_of` too, but then a late
report is taken for a new one.

**Holds.** A recommended unit is held for its incident, so that no other gets it. A report other than
`available` ends the hold if it was made at or after the incident's `received_at`. An earlier one
sets the status and position, but the unit stays held until a report does end the hold, or a
dispatcher releases it. This goes by `as_of`, so a terminal's wrong clock can keep a hold too long, or
end it early.

**Facts.** An incident needs a `call_type`, `address`, `latitude` and `longitude`. It may have an
`occupancy`, `floors` and `patients`, which are unknown if they're left out, and `entrapment` and
`hazmat`, which are false.

**Conditions** test those facts with `=`, `!=`, `<`, `<=`, `>`, `>=`, `in (…)`, `contains`,
`starts_with`, `like` and `= null`, joined by `and`, `or` and `not`. A search can also use these:

- `id`, `received_at`, `no_rule_matched`, `total_travel_seconds`, and `unmet`, which is how many
  units were lacking.
- `rules` (`rule_id`, `name`), as in `rules.name = "Tall fire"` or `not rules.any()`.
- `requirements` (`kind`, `required`, `unmet`).
- `assignments` (`unit_id`, `call_sign`, `kind`, `travel_seconds`), as in `assignments.travel_seconds > 480`.

## What's proved, checked and tested

**Proved** of each recommendation, for whatever matching rules and fleet were loaded
(src/decision.stet, and src/recommendation.stet below it). Here a unit is *available* if its stored
status says so and it isn't held. Whether that status is up to date isn't proved.

- Each kind gets the largest count that any of those rules requires.
- Each unit fills at most one requirement. Every recommended unit is available and within reach, and
  has the capability that its requirement names. It's recorded with its own call sign, estimated
  travel time and time of last report.
- The units assigned and the number recorded as unmet add up to each requirement.
- No other choice of available units within reach fills more requirements, or fills as many in less
  estimated time. So no exchange of two units helps.
- If an available unit within reach stays behind, every requirement that it could fill has been
  filled, by units that are nearer, or as near and added earlier.
- The matching always ends, recursion included. It can't crash, except in the travel estimate or by
  running out of stack or memory. How long it takes and how deep it goes are only tested.

**Proved** of entering an incident (`respond_to` in src/dispatch.stet): the recommendation is made
from that incident's facts, all the rules that were found for it and the whole fleet that was
loaded. That same recommendation is passed on to be saved, and just its units to be held, for that
incident. No other code calls the functions that save an incident or hold units.

The proofs stop at the SQL. They don't see what a statement reads, locks or writes.

**Checked at run time**, and not proved. Each time that the fleet is loaded, the server checks that
it lists each unit once, oldest first, which the proofs rely on. And the database refuses a
transaction that would break one of these, whichever program sends it (src/database.stet):

- A unit is held for at most one incident, which was assigned it. A hold only begins while the unit
  is available, and has to end before another incident can have it.
- An incident is assigned a unit at most once, and only one that has the capability and is then held
  for it.
- A new incident's assignments and `unmet` add up to each of its requirements.
- A past incident's rows are never updated, deleted or added to. That doesn't stop `truncate`, or a
  change to the tables themselves.
- The last admin's account isn't deleted.

**Only tested:**

- Which rules match an incident, and the estimate of each travel time.
- The statements that load the rules and the fleet, and that save an incident and its holds.
- Showing, logging and searching the results, including `needs_mutual_aid`, `no_rule_matched` and
  the totals.
- That incidents which are entered at once each get an answer, and that a retry takes no more units.
  These simulations try a sample of the possible orders and faults.
- Which report is a unit's newest, when a hold ends, and who may use each route.
- That just one succeeds if two admins remove each other at once.
- That the log has no addresses, and that a station's key is neither stored nor logged.

src/main.tests compares the whole server with a plain model, through random shifts of reports,
incidents, edits and restarts. test/largest.py runs the built server with the most units and rules
that it allows. Its hardest incident takes about a second.
