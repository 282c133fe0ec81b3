# Fire Response Recommender

This is an HTTP service that tells a county's fire dispatchers which units to send to a call. Officers
keep the response rules, such as that a fire in a tall building needs two engines, a ladder and a
battalion chief. Station terminals report each unit's status and position. When a dispatcher enters an
incident, the service combines the rules that match, picks the available units that fill them in the
least total travel time, and shows what's left for mutual aid. The dispatcher can update the incident
until it's closed, and officers can search past incidents to see how well the rules perform.

## Running it

You need Stet, and Postgres 14 or later. These commands build the server, and start it on a
development database with one account:

    stet build
    ADMIN_NAME=admin ADMIN_PASSWORD='change this soon' kit/bin/with-database tmp/main

### Entering a first incident

This example needs bash, curl and Python, and a database that's still empty. In another shell, log in
and add a station, a rule and three units. Each unit then reports that it's available, with the
station's key.

    api() { curl -sS --fail-with-body "127.0.0.1:8080$2" -H "Authorization: Bearer $1" "${@:3}"; echo; }
    field() { python3 -c "import json, sys; print(json.load(sys.stdin)['$1'])"; }
    ADMIN=$(curl -sS 127.0.0.1:8080/login --json '{"name": "admin", "password": "change this soon"}' | field token)

    api $ADMIN /stations --json '{"name": "North"}'
    KEY=$(api $ADMIN /stations/1/keys --json '{"label": "desk", "password": "change this soon"}' | field key)
    api $ADMIN /rules --json '{"name": "Tall fire",
      "condition": "call_type = \"structure_fire\" and floors >= 3",
      "requires": {"engine": 2, "ladder": 1, "battalion_chief": 1}}'
    api $ADMIN /units --json '{"call_sign": "Q1", "station_id": 1, "capabilities": ["engine", "ladder"]}'
    api $ADMIN /units --json '{"call_sign": "E2", "station_id": 1, "capabilities": ["engine"]}'
    api $ADMIN /units --json '{"call_sign": "E3", "station_id": 1, "capabilities": ["engine"]}'
    for n in 1 2 3; do
      api $KEY /terminal/units/$n -X PUT --json '{"status": "available",
        "latitude": 39.0'$n', "longitude": -77, "as_of": "'$(date -u +%FT%TZ)'"}'
    done

Each call prints the record that it saved, on a line of its own. Now enter a fire in a building of
four floors:

    api $ADMIN /incidents --json '{"call_type": "structure_fire", "floors": 4,
      "address": "9 Elm St", "latitude": 39, "longitude": -77}' | python3 -m json.tool

This is the reply, with its lines packed closer. Your dates and times will differ.

```json
{
  "id": 1, "received_at": "2027-01-07T21:00:05.795611Z",
  "version": 1, "made_at": "2027-01-07T21:00:05.795611Z",
  "call_type": "structure_fire", "address": "9 Elm St", "latitude": 39, "longitude": -77,
  "floors": 4, "entrapment": false, "hazmat": false, "without": [],
  "no_rule_matched": false, "needs_mutual_aid": true, "total_travel_seconds": 667,
  "rules": [
    {"rule_id": 1, "name": "Tall fire", "condition": "call_type = \"structure_fire\" and floors >= 3",
     "requires": {"engine": 2, "ladder": 1, "battalion_chief": 1}}
  ],
  "requirements": [
    {"kind": "battalion_chief", "required": 1, "unmet": 1},
    {"kind": "engine", "required": 2, "unmet": 0},
    {"kind": "ladder", "required": 1, "unmet": 0}
  ],
  "assignments": [
    {"unit_id": 1, "call_sign": "Q1", "kind": "ladder", "travel_seconds": 131,
     "reported_at": "2027-01-07T21:00:00.000Z", "added": true},
    {"unit_id": 2, "call_sign": "E2", "kind": "engine", "travel_seconds": 222,
     "reported_at": "2027-01-07T21:00:00.000Z", "added": true},
    {"unit_id": 3, "call_sign": "E3", "kind": "engine", "travel_seconds": 314,
     "reported_at": "2027-01-07T21:00:00.000Z", "added": true}
  ],
  "committed": [
    {"unit_id": 1, "call_sign": "Q1", "status": "available", "spare": false},
    {"unit_id": 2, "call_sign": "E2", "status": "available", "spare": false},
    {"unit_id": 3, "call_sign": "E3", "status": "available", "spare": false}
  ],
  "departed": []
}
```

- `rules` has the rules that matched, and `requirements` has what they ask for. This county has no
  battalion chief, so one is `unmet` and `needs_mutual_aid` is true.
- `assignments` has the units to send, nearest first. Q1 could be an engine or a ladder, but a unit
  fills only one requirement, and it goes as the ladder because no other can. Each `travel_seconds` is
  estimated from the unit's report at `reported_at`.
- This is the incident's first **version**, which is its facts together with the recommendation that
  was made for them. Each update makes another, and the earlier ones never change.
- This version `added` all three units, so each is now **held** for the incident. A held unit isn't
  recommended for any other, though its terminal may still say `available`. The hold normally ends
  when the crew reports that it's responding.
- The three are also **committed** to the incident, which means that it can count on them in an
  update. A unit is committed while it's held, and after that for as long as it's `responding` or
  `on_scene`.
- A committed unit is `spare` if the latest version doesn't assign it. `departed` has the ids of any
  units that the latest version does assign, but that are no longer committed.

## For dispatchers

### Entering an incident

An incident's *facts* need a `call_type`, `address`, `latitude` and `longitude`. They may include an
`occupancy`, `floors` and `patients`, which are unknown if they're left out, and `entrapment` and
`hazmat`, which are false. Send an `idempotency-key` header, so that a retry takes no more units.

Only units *within reach* are recommended, which means an estimated travel time of at most 7,200
seconds.

**If `no_rule_matched` is true, check the call type.** The incident is recorded with no units, perhaps
because it was entered as `structure_fier`, and `needs_mutual_aid` is false because nothing is unmet.
To correct the call type, update the incident. A slip that still matches some rule, such as one for
any `hazmat`, isn't flagged. The field is shown wherever an incident is, including in a search's
results.

### How long a unit stays with an incident

A report other than `available` ends a unit's hold, if it was made at or after the `made_at` of the
version that added the unit. For version 1, that's the incident's `received_at`. An earlier report
sets the status and position, but the unit stays held, whatever its status. This goes by the report's
`as_of`, so a terminal's wrong clock can keep a hold too long, or end it early.

Once the hold is over, the unit is committed until it reports `available` or `out_of_service`. The
hold and the commitment both end if a dispatcher releases the unit, an officer removes it, or the
incident closes. Neither ends with time alone. A unit that leaves isn't replaced until the incident is
updated, since only an update makes a new recommendation.

### Updating an incident

An update sends all the facts again, with the `version` that the dispatcher last saw. The service
matches the current rules against those facts, and fills the requirements from the incident's
committed units and the available ones that aren't held. It fills as many as it can, then uses the
fewest units that lack preference, and then takes the least travel time.

- A committed unit has *preference*, so it's kept even if a free one is nearer. It loses that while
  its travel time is more than 300 seconds longer than the time that it was added with, as when the
  incident's place is corrected. It then competes exactly as a free unit does, ties included. If it
  isn't chosen, it's spare and stays committed.
- An assignment's `added` is true only if that version committed the unit. So it's false for a unit
  that was kept, with or without preference.
- A unit fills nothing if it's out of service or out of reach, or if the update lists its id in
  `without`. That list applies to the one version alone.
- A committed unit keeps the `travel_seconds` and `reported_at` that it was added with, if the incident
  is where it was then. Otherwise both come from its last report.
- An update frees no unit, so release a spare one that isn't needed.
- Any `version` but the latest gets 409 `stale_version`, and a closed incident gets 409
  `incident_closed`. If a retry gets `stale_version`, the first try may have worked.

### Closing and reopening

Closing an incident sets its `closed_at`, and frees its units without changing their statuses. Its
`committed` and `departed` are then empty.

An incident that was closed by mistake can be reopened at any time, which makes no version. It gets
back the units that its latest closing freed, spare ones too, each as added by the same version and
with the same times. Reopening one that's open does nothing.

- Reports since the closing count as if the incident had stayed open, so a unit may come back held,
  come back committed but no longer held, or not come back.
- A unit that has been removed doesn't come back. Nor does one that another incident has taken since
  the closing, even if that incident has since released it or closed. An update may add it afresh once
  it's free.
- Check `departed` in the reply, since nothing replaces those units until an update.

## For officers

### Writing rules

A rule has a `name`, a `condition`, and the count of each kind of unit that it `requires`. If several
matching rules require the same kind, the incident gets the largest of their counts. A condition tests
the incident's facts with `=`, `!=`, `<`, `<=`, `>`, `>=`, `in (…)`, `contains`, `starts_with`, `like`
and `= null`, joined by `and`, `or` and `not`.

### Keeping stations and units

A unit belongs to a station, and its `capabilities` are the kinds of requirement that it can fill. The
station's terminal reports for it, with a key that an officer makes.

A unit's `call_sign`, a station's or a rule's `name`, or an incident's `address` that's only white
space gets 400, naming the `field`, whether it's being added or changed. Other text is kept exactly as
it was sent. Records that are already blank are still shown, searched and dispatched.

### Searching past incidents

A search takes the same conditions as a rule. This one finds the example's fire, which lacked a chief:

    api $ADMIN /incidents -G --data-urlencode 'filter=requirements.any(kind = "battalion_chief" and unmet > 0)'

It goes by each incident's latest version, and can also use these fields and lists:

- The incident has an `id`, `received_at`, `closed_at`, `version`, `no_rule_matched` and
  `total_travel_seconds`. Its `unmet` is how many units were lacking, and `was_short` is true if any
  version had something unmet.
- Its `rules` each have a `rule_id` and `name`, as in `rules.name = "Tall fire"` or `not rules.any()`.
- Its `requirements` each have a `kind`, `required` and `unmet`.
- Its `assignments` each have a `unit_id`, `call_sign`, `kind` and `travel_seconds`, as in
  `assignments.travel_seconds > 480`.

A test on one of those three lists finds the incidents where some item passes it. **A negative test by
itself on a list gets 400,** since `rules.name != "Tall fire"` could mean "none of them is" or "one of
them isn't". That covers `!=`, `not in`, `not like`, `not contains` and `not starts_with`, anywhere in
the condition. It also covers a single negative test inside `any(…)`, as in
`rules.any(name != "Tall fire")` or `requirements.any(not unmet > 0)`.

- For "none of them is", write `not rules.name = "Tall fire"`.
- A negative test that's joined with another inside `any(…)` works, as in
  `requirements.any(kind != "engine" and required = 1)`. So does one on the incident's own fields.

## For station terminals

A terminal reports a unit's `status`, which is `available`, `responding`, `on_scene` or
`out_of_service`. A report of `available` also needs the `latitude`, the `longitude`, and the time
`as_of` when it was made. Any other status may leave out both `latitude` and `longitude`, and the unit
then keeps its last position. It may leave out `as_of` too, but then a late report is taken for a new
one.

## For whoever runs the server

For a real database, set `DATABASE_URL` and run the program by itself. It creates its own tables. It
listens on `HOST` and `PORT`, which default to 127.0.0.1:8080, and `HOSTS` lists the names that it
answers to. It logs each version's recommendation and unmet requirements to standard error, as lines
of JSON, and never logs an address.

**To upgrade, stop all of the old build's servers first.** They wouldn't keep track of which units a
closed incident gets back, so they could fail to enter a call, and they refuse to start on the
upgraded database. If the old build's incidents had no versions, the new one also moves their facts to
another table as it starts, which took 8 seconds for 500,000.

**The slowest call that we know of takes 1.5 to 4.5 seconds to enter or update,** depending on the
machine, and took 15 with ten busy programs on each core. It needs all 2,000 units of the largest
fleet. Reopening it takes half a second. Reports and other incidents wait meanwhile.

## Routes

An admin may do all that an officer may, and an officer all that a dispatcher may. A person sends the
`token` from logging in as a bearer token, and a terminal sends its station's key.

| Who | Route | Body, or what it does |
|-|-|-|
| Anyone | `POST /login` | `name`, `password`. Replies with a bearer `token` |
| | `GET /healthz` | |
| Dispatcher | `POST /logout`, `PUT /password` | The second takes `old_password` and `password` |
| | `POST /incidents` | The incident's facts |
| | `GET /incidents/:id` | The incident, with its latest version and the units that it has |
| | `PUT /incidents/:id` | All the facts, the `version` last seen, and optionally `without`. Makes the next version |
| | `GET /incidents/:id/versions/:n` | A version's `made_at`, facts, `without` and recommendation, as they were made |
| | `DELETE /incidents/:id/holds/:unit_id` | Releases a unit that's committed to the incident |
| | `POST /incidents/:id/close` | Closes it, and frees its units |
| | `POST /incidents/:id/reopen` | Reopens it, and gives back the units that the closing freed |
| | `GET /open-incidents` | The open incidents in full, oldest first |
| | `GET /stations`, `GET /units`, `GET /rules` | |
| Officer | `POST /stations` | `name` |
| | `POST /stations/:id/keys` | `label`, and the officer's `password`. Shows the `key` once |
| | `GET /stations/:id/keys`, `DELETE /stations/:id/keys/:key_id` | |
| | `POST /units`, `PUT /units/:id`, `DELETE /units/:id` | `call_sign`, `station_id`, `capabilities` |
| | `POST /rules`, `PUT /rules/:id`, `DELETE /rules/:id` | `name`, `condition`, `requires` |
| | `GET /incidents?filter=&sort=` | Searches past incidents, newest first by default |
| Admin | `POST /accounts`, `GET /accounts` | `name`, `password`, `role` |
| | `DELETE /accounts/:id` | Removes anyone else, even an admin, and ends their sessions at once |
| Terminal | `GET /terminal/units` | Its station's units, each with any incident that it's `held_for` or `committed_to` |
| | `PUT /terminal/units/:id` | `status`, `latitude`, `longitude`, and the time `as_of` |

Stations, units, rules and incidents come in pages. Pass a `limit`, and a page's `next` as `after`. A
page of open incidents ends early once it's 4 MB long, so go on until there's no `next`. NOTES.md has
the finer rules and the limits.

## What's proved, checked and tested

SPEC.md has four rules, and each is proved of the code that works out a recommendation:

1. That each unit fills at most one requirement is proved, and the database checks it again.
2. That every recommended unit is available and has the right capability is proved, and the database
   checks it again. In an update, a unit that's already committed to the incident can go too.
3. That each kind gets the largest count is proved of the rules that were found to match. Finding them
   is only tested.
4. That no exchange of two assigned units lowers the total travel time is proved of the estimated
   times. The estimates themselves are only tested.

The proofs stop at the SQL. They take the rules, units and incidents as they were loaded, and don't
see what a statement reads, locks or writes. Nor do they say that a unit's status is up to date.

These are **proved** of each version's recommendation (src/decision.stet and src/recommendation.stet).
A unit *can go* if it's available and not held, or is already committed to this incident. It also has
to be in service, within reach and not in `without`.

- Each kind gets the largest count that any of the matching rules requires.
- Each unit fills at most one requirement. Every recommended unit can go, and has the capability that
  its requirement names.
- Each is recorded with its own call sign, and with the `added`, `travel_seconds` and `reported_at`
  that "Updating an incident" describes.
- The units assigned and the number recorded as unmet add up to each requirement.
- Of all choices of units that can go, it fills the most requirements, then uses the fewest units that
  lack preference, and then takes the least estimated time. So no exchange of two assigned units helps.
- If a unit that can go stays behind, every requirement that it could fill has been filled, by units
  that come before it. Units with preference come first, then nearer ones, then those that joined the
  fleet earlier. So no unit is added for a job that a spare one could have taken, if the spare can go
  and has preference.
- A unit that's over 300 seconds farther away than when it was added is never assigned while a nearer
  free one that could do its job stays behind, unless that one is in `without`.
- The matching always ends. It can't crash, except in the travel estimate or by running out of stack
  or memory. How long it takes and how much of those it uses are only tested.

These are **proved** of entering, updating and reopening an incident (src/dispatch.stet):

- A recommendation is made from the version's facts and `without`, all the rules that were found to
  match, the whole fleet, and that incident's committed units. For an update, those are the facts and
  `without` that the dispatcher sent. For a new incident, that's only tested.
- That same recommendation is passed on to be saved, and just its added units to be held.
- A transaction that makes a recommendation first calls the code that asks the database for more
  time. That the time is granted, and is enough, is only tested.
- Only entering or updating an incident calls the code that saves a version, so reopening doesn't.
- No version is saved with a blank address.
- An update makes a version only if the incident is open, and at the version that the dispatcher gave.
- Only a closed incident is reopened and given units back. Reopening can hold units too, and which
  ones it holds or commits is only tested.

These are **checked at run time**, and not proved. Each time that the fleet is loaded, the server
checks that it lists each unit once, oldest first, which the proofs rely on. And the database refuses
a transaction that would break one of these, whichever program sends it (src/database.stet):

- A unit is committed to at most one incident, which was assigned it and isn't closed, and is held for
  no other. A commitment begins with a hold, while the unit is available, and has to end before
  another incident can have it. It only outlasts the hold while the unit is responding or on scene.
  Only the transaction that reopens an incident can commit a busy unit to it, held or not.
- Once a unit is taken, it's no longer recorded as one that a closed incident gets back.
- A version is assigned a unit at most once, and only one that has the capability, is in service and
  is committed to that incident. If the version adds the unit, it's then held.
- A new version's assignments and `unmet` add up to each of its requirements.
- A version's rows are never updated, deleted or added to. An incident is never deleted, keeps its
  `received_at`, never goes back a version, and doesn't change once it's closed, except to be
  reopened at the same version. That doesn't stop `truncate`, or a change to the tables themselves.
- The last admin's account isn't deleted.

These are **only tested:**

- Which rules match an incident, and the estimate of each travel time.
- The statements that load the rules, the fleet and what committed units were added with, and that
  save a version and its holds. So it's only tested that an update frees no unit.
- Showing, logging and searching the results, including `needs_mutual_aid`, `no_rule_matched`,
  `committed`, `departed`, `was_short` and the totals.
- Which units a reopening gives back, that it changes no unit's status, and that closing and then
  reopening, with nothing in between, leaves the incident and its units as they were.
- That incidents which are entered, updated, closed or reopened at once each get an answer, that just
  one of two updates from the same version succeeds, and that a retry takes no more units. These
  simulations try a sample of the possible orders and faults.
- That earlier builds' incidents come through the upgrade.
- That a blank call sign or name is refused, and which searches are.
- Which report is a unit's newest, when a hold or a commitment ends, and who may use each route.
- That just one succeeds if two admins remove each other at once.
- That the log has no addresses, and that a station's key is neither stored nor logged.

src/main.tests compares the whole server with a plain model, through random shifts of reports,
incidents, updates, closings, reopenings, edits and restarts. test/largest.py runs the built server
with the most units and rules that it allows, and test/hardest.py enters the slowest call that we know
of. `stet prove` checks the proofs, and `stet test --scripts` runs all the tests.
