# Fire Response Recommender

An HTTP service on Postgres for a county fire dispatch centre. Officers keep response rules, and
station terminals report each unit's status and position. When a dispatcher enters an incident, the
service combines the rules that match, picks the available units that fill them in the least total
travel time, and shows what's left for mutual aid. Officers can search past incidents afterward.

## Running it

Build it with `stet build`, which writes tmp/main. It needs Postgres 14 or later, and creates its
own tables. This starts it on a development database:

    ADMIN_NAME=admin ADMIN_PASSWORD='change this soon' kit/bin/with-database tmp/main

For a real database, set `DATABASE_URL` and run the program by itself. It listens on `HOST` and
`PORT`, which default to 127.0.0.1:8080, and `HOSTS` lists the names that it answers to. It logs each
recommendation and unmet requirement to standard error, as lines of JSON.

In another shell:

    api() { curl -s "127.0.0.1:8080$2" -H "Authorization: Bearer $1" "${@:3}"; }
    field() { python3 -c "import json, sys; print(json.load(sys.stdin)['$1'])"; }
    ADMIN=$(curl -s 127.0.0.1:8080/login --json '{"name": "admin", "password": "change this soon"}' | field token)

    api $ADMIN /stations --json '{"name": "North"}'
    api $ADMIN /units --json '{"call_sign": "Q1", "station_id": 1, "capabilities": ["engine", "ladder"]}'
    api $ADMIN /rules --json '{"name": "Tall fire",
      "condition": "call_type = \"structure_fire\" and floors >= 3",
      "requires": {"engine": 2, "ladder": 1, "battalion_chief": 1}}'

    KEY=$(api $ADMIN /stations/1/keys --json '{"label": "desk", "password": "change this soon"}' | field key)
    api $KEY /terminal/units/1 -X PUT --json '{"status": "available", "latitude": 39.01, "longitude": -77}'

    api $ADMIN /incidents --json '{"call_type": "structure_fire", "floors": 4,
      "address": "9 Elm St", "latitude": 39, "longitude": -77}'
    api $ADMIN /incidents -G --data-urlencode 'filter=requirements.any(kind = "ladder" and unmet > 0)'

The incident's reply has its `assignments`, nearest first, the `rules` that matched, and its
`requirements`, each with how many are `unmet`. If any are, `needs_mutual_aid` is true.

## Routes

An admin may do all that an officer may, and an officer all that a dispatcher may.

| Who | Route | Body, or what it does |
|-|-|-|
| Anyone | `POST /login` | `name`, `password`. Replies with a bearer `token` |
| | `GET /healthz` | |
| Dispatcher | `POST /logout`, `PUT /password` | The second takes `old_password` and `password` |
| | `POST /incidents` | The facts below. Send an `idempotency-key` header, so that a retry takes no more units |
| | `GET /incidents/:id` | The incident and its recommendation |
| | `DELETE /incidents/:id/holds/:unit_id` | Frees a recommended unit that won't be sent |
| | `GET /stations`, `GET /units`, `GET /rules` | |
| Officer | `POST /stations` | `name` |
| | `POST /stations/:id/keys` | `label`, and the officer's `password`. Shows the `key` once |
| | `GET /stations/:id/keys`, `DELETE /stations/:id/keys/:key_id` | |
| | `POST /units`, `PUT /units/:id`, `DELETE /units/:id` | `call_sign`, `station_id`, `capabilities` |
| | `POST /rules`, `PUT /rules/:id`, `DELETE /rules/:id` | `name`, `condition`, `requires` |
| | `GET /incidents?filter=&sort=` | Searches past incidents, newest first by default |
| Admin | `POST /accounts`, `GET /accounts`, `DELETE /accounts/:id` | `name`, `password`, `role` |
| Terminal | `GET /terminal/units` | Its station's units, each with any incident that it's `held_for` |
| | `PUT /terminal/units/:id` | `status`, `latitude`, `longitude`, and optionally the time `as_of` |

A status is `available`, `responding`, `on_scene` or `out_of_service`. Stations, units, rules and
incidents come in pages: pass `limit`, and a page's `next` as `after`.

**Facts.** An incident needs a `call_type`, `address`, `latitude` and `longitude`. It may have an
`occupancy`, `floors` and `patients`, which are unknown if they're left out, and `entrapment` and
`hazmat`, which are false.

**Conditions** test those facts with `=`, `!=`, `<`, `<=`, `>`, `>=`, `in (…)`, `contains`,
`starts_with`, `like` and `= null`, joined by `and`, `or` and `not`. A search can also use these:

- `id`, `received_at`, `total_travel_seconds`, and `unmet`, which is how many units were lacking.
- `rules` (`rule_id`, `name`), as in `rules.name = "Tall fire"` or `not rules.any()`.
- `requirements` (`kind`, `required`, `unmet`).
- `assignments` (`unit_id`, `call_sign`, `kind`, `travel_seconds`), as in `assignments.travel_seconds > 480`.

## What's proved, and what's only tested

These are proved of the code that makes a recommendation, for any rules and fleet that it's given:

- Each kind gets the largest count that any of the rules requires (src/needs.stet).
- Each unit fills at most one requirement, given that the units have different ids. Every
  recommended unit is available, isn't held, and has the capability that its requirement names.
  The units assigned and the number shown as unmet add up to each requirement (src/recommendation.stet).
- No other choice of available units fills more requirements, or fills as many in less estimated
  time. So no exchange of two units helps, and no unit stays behind while a requirement that it
  could fill goes unmet (src/matching.stet).

These are only tested:

- Which rules match an incident, and the estimate of each travel time.
- Loading the rules and the fleet, and saving, showing, logging and searching the results.
- That incidents which are entered at once get different units, and that a retry takes no more.
- Reports and holds, who may use each route, and that a past incident never changes.

test/largest.py runs the built server with the most units and rules that it allows. Its hardest
incident takes about a second.
