# Fire Response Recommender

An HTTP service on Postgres for a county fire dispatch centre. Officers keep response rules, and
station terminals report each unit's status and position. When a dispatcher enters an incident, the
service combines the rules that match, picks the available units that fill them in the least total
travel time, and shows what's left for mutual aid. The dispatcher can then update the incident,
which tops up its units, until it's closed. One that was closed by mistake can be reopened. Officers
can search past incidents afterward.

## Running it

Build it with `stet build`, which writes tmp/main. It needs Postgres 14 or later, and creates its
own tables. This starts it on a development database:

    ADMIN_NAME=admin ADMIN_PASSWORD='change this soon' kit/bin/with-database tmp/main

For a real database, set `DATABASE_URL` and run the program by itself. It listens on `HOST` and
`PORT`, which default to 127.0.0.1:8080, and `HOSTS` lists the names that it answers to. It logs each
version's recommendation and unmet requirements to standard error, as lines of JSON.

**To upgrade, stop all of the old build's servers first.** They wouldn't keep track of which units a
closed incident gets back, so they could fail to enter a call, and they refuse to start on the
upgraded database. If the old build's incidents had no versions, the new one also moves their facts to
another table as it starts, which took 8 seconds for 500,000.

In another shell:

    api() { curl -s "127.0.0.1:8080$2" -H "Authorization: Bearer $1" "${@:3}"; }
    field() { python3 -c "import json, sys; print(json.load(sys.stdin)['$1'])"; }
    ADMIN=$(curl -s 127.0.0.1:8080/login --json '{"name": "admin", "password": "change this soon"}' | field token)

    api $ADMIN /stations --json '{"name": "North"}'
    api $ADMIN /units --json '{"call_sign": "Q1", "station_id": 1, "capabilities": ["engine", "ladder"]}'
    api $ADMIN /rules --json '{"name": "Tall fire",
      "condition": "call_type = \"structure_fire\" and floors >= 3",
      "requires": {"engine": 2, "ladder": 1, "battalion_chief": 1}}'

    KEY=$(api $ADMIN /stations/1/keys --json '{"label": "desk", "password": "change this soon"}' | field key)
    api $KEY /terminal/units/1 -X PUT --json '{"status": "available", "latitude": 39.01, "longitude": -77,
      "as_of": "'$(date -u +%FT%TZ)'"}'

    api $ADMIN /incidents --json '{"call_type": "structure_fire", "floors": 4,
      "address": "9 Elm St", "latitude": 39, "longitude": -77}'
    api $ADMIN /incidents/1 -X PUT --json '{"version": 1, "call_type": "structure_fire", "floors": 5,
      "address": "9 Elm St", "latitude": 39, "longitude": -77}'
    api $ADMIN /incidents/1/close -X POST
    api $ADMIN /incidents -G --data-urlencode 'filter=requirements.any(kind = "ladder" and unmet > 0)'

The incident's reply has its `assignments`, nearest first, the `rules` that matched, and its
`requirements`, each with how many are `unmet`. If any are, `needs_mutual_aid` is true. Only
units *within reach* are recommended, which means an estimated travel time of at most 7,200 seconds.

**Dispatchers: if `no_rule_matched` is true, check the call type.** The incident got no units, perhaps
because it was entered as `structure_fier`. A slip that still matches some rule, such as one for any
`hazmat`, isn't flagged. The field is shown wherever an incident is, including in a search's results.
To correct the call type, update the incident.

## Routes

An admin may do all that an officer may, and an officer all that a dispatcher may.

| Who | Route | Body, or what it does |
|-|-|-|
| Anyone | `POST /login` | `name`, `password`. Replies with a bearer `token` |
| | `GET /healthz` | |
| Dispatcher | `POST /logout`, `PUT /password` | The second takes `old_password` and `password` |
| | `POST /incidents` | The facts below. Send an `idempotency-key` header, so that a retry takes no more units |
| | `GET /incidents/:id` | The incident, with its latest version and the units that it has |
| | `PUT /incidents/:id` | All the facts, the `version` last seen, and optionally `without`. Makes the next version |
| | `GET /incidents/:id/versions/:n` | A version's `made_at`, facts, `without` and recommendation, as they were made |
| | `DELETE /incidents/:id/holds/:unit_id` | Releases a unit that's committed to the incident |
| | `POST /incidents/:id/close` | Sets `closed_at`, and frees its units without changing their statuses |
| | `POST /incidents/:id/reopen` | Clears `closed_at`, and gives back the units that the closing freed. Does nothing if it's open |
| | `GET /open-incidents` | The open incidents in full, oldest first |
| | `GET /stations`, `GET /units`, `GET /rules` | |
| Officer | `POST /stations` | `name` |
| | `POST /stations/:id/keys` | `label`, and the officer's `password`. Shows the `key` once |
| | `GET /stations/:id/keys`, `DELETE /stations/:id/keys/:key_id` | |
| | `POST /units`, `PUT /units/:id`, `DELETE /units/:id` | `call_sign`, `station_id`, `capabilities` |
| | `POST /rules`, `PUT /rules/:id`, `DELETE /rules/:id` | `name`, `condition`, `requires` |
| | `GET /incidents?filter=&sort=` | Searches past incidents, newest first by default |
| Admin | `POST /accounts`, `GET /accounts` | `name`, `password`, `role` |
| | `DELETE /accounts/:id` | Removes anyone else, even an admin, and ends their sessions at once |
| Terminal | `GET /terminal/units` | Its station's units, each with any incident that it's `held_for` or `committed_to` |
| | `PUT /terminal/units/:id` | `status`, `latitude`, `longitude`, and the time `as_of` |

A status is `available`, `responding`, `on_scene` or `out_of_service`. Stations, units, rules and
incidents come in pages: pass `limit`, and a page's `next` as `after`. A page of open incidents ends
early once it's 4 MB long, so go on until there's no `next`.

**Reports.** `available` needs all four fields. Any other status may leave out both `latitude` and
`longitude`, and the unit then keeps its last position. It may leave out `as_of` too, but then a late
report is taken for a new one.

**Holds.** A unit that a version adds is held for its incident, so that no other gets it. A report
other than `available` ends the hold if it was made at or after that version's `made_at`, which for
version 1 is the incident's `received_at`. An earlier one sets the status and position, but the unit
stays held until a report does end the hold, a dispatcher releases it or the incident closes. This
goes by `as_of`, so a terminal's wrong clock can keep a hold too long, or end it early.

**Committed units.** A unit is `committed_to` its incident while it's held, and then while it's
`responding` or `on_scene`, unless it's released or removed, or the incident closes. An open incident
lists those units as `committed`, where one is `spare` if the latest version doesn't assign it. It
lists the ids of any that it does assign, but that are no longer committed, as `departed`.

**Updates.** An update matches the current rules against the new facts, and fills the requirements
from the incident's committed units and the available ones that aren't held. It fills as many as it
can, then adds the fewest units, and then takes the least travel time.

- A committed unit has *preference*, so keeping it doesn't count as adding one. It loses that if its
  travel time is now more than 300 seconds longer than the time that it was added with. In choosing,
  it then counts as one more unit to add, exactly as a free one does, ties included. If it's still
  assigned, `added` is false. Otherwise it's spare, and stays committed.
- An assignment's `added` is true if that version committed the unit.
- A unit fills nothing if it's out of service, out of reach, or has its id in `without`, which applies
  to that version alone.
- A committed unit keeps the `travel_seconds` and `reported_at` that it was added with, if the incident
  is where it was then. Otherwise both come from its last report.
- An update frees no unit, so release a spare one that isn't needed.
- Any `version` but the latest gets 409 `stale_version`, and a closed incident gets 409
  `incident_closed`. If a retry gets `stale_version`, the first try may have worked.

**Reopening.** There's no time limit, and it makes no version. The incident gets back the units that
its latest closing freed, spare ones too, each as added by the same version and with the same times.

- Reports since the closing count as if the incident had stayed open, so a unit may come back held,
  come back committed but no longer held, or not come back.
- A unit that has been removed doesn't come back. Nor does one that another incident has taken since
  the closing, even if that incident has since released it or closed. An update may add it afresh once
  it's free.
- Check `departed` in the reply, since nothing replaces those units until an update.

**Facts.** An incident needs a `call_type`, `address`, `latitude` and `longitude`. It may have an
`occupancy`, `floors` and `patients`, which are unknown if they're left out, and `entrapment` and
`hazmat`, which are false.

**Blank text.** An `address`, a unit's `call_sign`, or a station's or a rule's `name` that's only white
space gets 400, naming the `field`, whether it's being added or changed. Other text is kept exactly as
it was sent. Records that are already blank are still shown, searched and dispatched.

**Conditions** test those facts with `=`, `!=`, `<`, `<=`, `>`, `>=`, `in (…)`, `contains`,
`starts_with`, `like` and `= null`, joined by `and`, `or` and `not`. A search goes by each incident's
latest version, and can also use these:

- `id`, `received_at`, `no_rule_matched`, `total_travel_seconds`, and `unmet`, which is how many
  units were lacking.
- `version`, `closed_at`, and `was_short`, which is true if any version had something unmet.
- `rules` (`rule_id`, `name`), as in `rules.name = "Tall fire"` or `not rules.any()`.
- `requirements` (`kind`, `required`, `unmet`).
- `assignments` (`unit_id`, `call_sign`, `kind`, `travel_seconds`), as in `assignments.travel_seconds > 480`.

A test on one of those three lists finds the incidents where some item passes it. **A negative test by
itself on a list gets 400,** since `rules.name != "Tall fire"` could mean "none of them is" or "one of
them isn't". That covers `!=`, `not in`, `not like`, `not contains` and `not starts_with`, anywhere in
the condition. It also covers a single negative test inside `any(…)`, as in
`rules.any(name != "Tall fire")` or `requirements.any(not unmet > 0)`.

- For "none of them is", write `not rules.name = "Tall fire"`.
- A negative test that's joined with another inside `any(…)` works, as in
  `requirements.any(kind != "engine" and required = 1)`. So does one on the incident's own fields.

## What's proved, checked and tested

The proofs stop at the SQL. They take the rules, units and incidents as they were loaded, and don't
see what a statement reads, locks or writes. Nor do they say that a unit's status is up to date.

**Proved** of each version's recommendation (src/decision.stet and src/recommendation.stet). A unit
*can go* if it's available and not held, or is already committed to this incident. It also has to be
in service, within reach and not in `without`.

- Each kind gets the largest count that any of the matching rules requires.
- Each unit fills at most one requirement. Every recommended unit can go, and has the capability that
  its requirement names.
- Each is recorded with its own call sign, and with the `added`, `travel_seconds` and `reported_at`
  that "Updates" describes.
- The units assigned and the number recorded as unmet add up to each requirement.
- Of all choices of units that can go, it fills the most requirements, then adds the fewest units, and
  then takes the least estimated time. So no exchange of two assigned units helps. A committed unit
  that has lost its preference counts as one to add.
- If a unit that can go stays behind, every requirement that it could fill has been filled, by units
  that come before it. Units with preference come first, then nearer ones, then those that joined the
  fleet earlier. So no unit is added for a job that a spare one could have taken, if the spare can go
  and has preference.
- A unit that's over 300 seconds farther away than when it was added is never assigned while a nearer
  free one that could do its job stays behind, unless that one is in `without`.
- The matching always ends. It can't crash, except in the travel estimate or by running out of stack
  or memory. How long it takes and how much of those it uses are only tested.

**Proved** of entering, updating and reopening an incident (src/dispatch.stet):

- A recommendation is made from the version's facts and `without`, all the rules that were found to
  match, the whole fleet, and that incident's committed units. For an update, those are the facts and
  `without` that the dispatcher sent. For a new incident, that's only tested.
- That same recommendation is passed on to be saved, and just its added units to be held.
- A transaction that makes a recommendation first calls the code that asks the database for more
  time. That the time is granted, and is enough, is only tested.
- Only entering or updating an incident calls the code that saves a version, so reopening doesn't.
- No version is saved with a blank address.
- An update makes a version only if the incident is open, and at the version that the dispatcher gave.
- Only a closed incident is reopened and given units back. Reopening can hold units too, and which
  ones it holds or commits is only tested.

**Checked at run time**, and not proved. Each time that the fleet is loaded, the server checks that
it lists each unit once, oldest first, which the proofs rely on. And the database refuses a
transaction that would break one of these, whichever program sends it (src/database.stet):

- A unit is committed to at most one incident, which was assigned it and isn't closed, and is held for
  no other. A commitment begins with a hold, while the unit is available, and has to end before
  another incident can have it. It only outlasts the hold while the unit is responding or on scene.
  Only the transaction that reopens an incident can commit a busy unit to it, held or not.
- Once a unit is taken, it's no longer recorded as one that a closed incident gets back.
- A version is assigned a unit at most once, and only one that has the capability, is in service and
  is committed to that incident. If the version adds the unit, it's then held.
- A new version's assignments and `unmet` add up to each of its requirements.
- A version's rows are never updated, deleted or added to. An incident is never deleted, keeps its
  `received_at`, never goes back a version, and doesn't change once it's closed, except to be
  reopened at the same version. That doesn't stop `truncate`, or a change to the tables themselves.
- The last admin's account isn't deleted.

**Only tested:**

- Which rules match an incident, and the estimate of each travel time.
- The statements that load the rules, the fleet and what committed units were added with, and that
  save a version and its holds. So it's only tested that an update frees no unit.
- Showing, logging and searching the results, including `needs_mutual_aid`, `no_rule_matched`,
  `committed`, `departed`, `was_short` and the totals.
- Which units a reopening gives back, that it changes no unit's status, and that closing and then
  reopening, with nothing in between, leaves the incident and its units as they were.
- That incidents which are entered, updated, closed or reopened at once each get an answer, that just
  one of two updates from the same version succeeds, and that a retry takes no more units. These
  simulations try a sample of the possible orders and faults.
- That earlier builds' incidents come through the upgrade.
- That a blank call sign or name is refused, and which searches are.
- Which report is a unit's newest, when a hold or a commitment ends, and who may use each route.
- That just one succeeds if two admins remove each other at once.
- That the log has no addresses, and that a station's key is neither stored nor logged.

src/main.tests compares the whole server with a plain model, through random shifts of reports,
incidents, updates, closings, reopenings, edits and restarts. test/largest.py runs the built server
with the most units and rules that it allows, and test/hardest.py enters the slowest call that we know
of, which needs all 2,000 units. **That takes 1.5 to 4.5 seconds to enter or update,** depending on the
machine, and took 15 with ten busy programs on each core. Reopening takes half a second. Reports and
other incidents wait meanwhile.
