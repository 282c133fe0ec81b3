# Reviews

Both bugs below have been fixed, and the first question of each review has been answered by a new rule
in README.md. The owner has settled the other questions as the program behaves.

## 2027-01-07, of eb88679

One small bug, in searching. None was found in recommending, holding, closing or reopening, but the
first two questions below could leave a call without an engine.

### What was tried
All of it was against the built server, on Postgres.

- 8,000 random reports, incidents, updates, releases, removals, closings and reopenings, with kills
  and restarts between them. Each step agreed with a separate model that tries every choice of units.
- 16 callers doing those things at once for 40 seconds, with no 5xx and no deadlock.
- Retries at once, after a kill, and while the database's connections were being cut. Each key made
  one incident. Callers that hung up lost nothing.
- 700 random conditions, each as a rule and as a search, which agreed. Every sort order, page by page.
- Odd text, numbers, times and ids. The officers', admins', terminals' and incidents' routes as a
  stranger, another station's terminal, a dispatcher and an officer. Nine forged changes in SQL.
- Three fleets of 2,000 units, which took up to 3 seconds for an update. 500,000 past incidents, where
  the slowest search took 9 seconds and a new incident 20 ms.

Upgrading from an older build wasn't tried.

### Bug: a search for incidents that didn't match a rule finds ones that did
- **Input.** The rule "Fire" is `call_type = "fire"`, and "Tall fire" is
  `call_type = "fire" and floors >= 3`. Enter incident 1 as a `fire` with 4 floors, 2 as a `fire` with
  unknown floors, and 3 as an `other`. Search for `rules.name != "Tall fire"`.
- **Right answer.** 3 and 2. `rules.name = "Tall fire"` finds just 1, and NOTES.md says that `!=`,
  `not in` and `not like` are the opposites of `=`, `in` and `like`. Neither it nor README.md makes an
  exception for `rules`, `requirements` or `assignments`.
- **What it did.** It replied 200 with 2 and 1. So it includes the tall fire, and leaves out the call
  that matched no rule, with no warning. `rules.name not in ("Tall fire")` and
  `rules.name not like "Tall%"` do the same, and so does `requirements.kind != "ladder"` where only
  "Tall fire" requires a ladder. `not rules.name = "Tall fire"` finds 3 and 2.

### For the owner to decide
Each of these was seen, and is as README.md or NOTES.md says. The worst come first.

1. **Should reopening give back a unit that has since answered another call?** A holds an engine, and
   is closed before the crew answers. B, 14 miles away, takes the engine, which reports `responding`
   and then `on_scene` there. B is closed, and A is reopened. A shows the engine as `on_scene` and 131
   seconds away, with nothing `departed` or unmet, and an update changes none of that. Reopening B
   then leaves B without it, even if both are closed again and B is reopened first.
2. **Should `needs_mutual_aid` stay false once a unit is lost?** An incident's only engine reports
   `out_of_service`, and there's no other. Until an update, nothing is unmet, and only `departed` shows
   the loss. If the report's `as_of` is before the incident, `departed` is empty too, and the only sign
   is the status in `committed`. README.md tells dispatchers to check `departed` after a reopening.
3. **Should a late retry of a closing undo a reopening?** Close, reopen, and send the closing again
   with the same `idempotency-key`. The incident is closed, and the next call takes its held engine.
4. **Should a fast terminal's late `available` be believed?** A terminal that's a minute fast makes an
   `available`, which is delayed, and then a `responding` with no `as_of`. The `available` is accepted
   when it arrives, and the busy unit is recommended. The same happens with an `as_of` on both, if the
   clock is an hour fast and they're 400 seconds apart.
5. **Should an update that leaves out a fact clear it?** An update that omits `entrapment` drops the
   requirement for a rescue unit. If that was unmet, `needs_mutual_aid` turns false.
6. **Should a misspelled call type be flagged when another rule matches?** A `fier` with `hazmat`
   requires the hazmat unit and no engine, and `no_rule_matched` is false.
7. **Should a slow terminal's unit stay held?** One that's 30 seconds slow reports `responding` at once,
   and later `available`. It stays held, and the next call is told that it needs mutual aid.
8. **Should a unit that has been silent for months be recommended?** One that last reported 200 days
   ago was, and only its `reported_at` shows that.
9. **Should a fire's only unit go as the engine?** One that's listed as `["ladder", "engine"]` goes as
   the ladder, and the engine is unmet.
10. **Should a reopened incident be able to get a unit back from another?** This is the open question
    in NOTES.md. If the other incident releases it only after the reopening, reopening again does
    nothing. An update can add it while it's available, but not once it's responding.

## 2027-01-07, of 0ae160f

A second look at the same code, in places that the review above didn't try. One small bug, which takes
a fleet and a call far larger than any county's. The first question below matters more.

### What was tried
All of it was against the built server, on Postgres.

- Upgrading from four older builds (cf2fd82, 33a369a, a90e0e7 and 7404918), from each directly and
  through all in turn, with random work before and after, and two new servers starting at once.
  Incidents, units, sessions, stations' keys and retries all came through. Older builds then refused
  to start, as README.md says.
- Two servers on one database: racing for units, a retry sent to the other, and one frozen while busy,
  which held up a new incident on the other for 9 seconds. No unit was sent twice.
- Removing an account or revoking a key while its request was half sent. Each request was refused.
- A backup and a restore, which kept the open incidents, units, rules and the database's checks.
- 100 odd conditions, with nulls, huge numbers, deep nesting and other languages' syntax. Times in
  nanoseconds, repeated JSON fields, odd account names and odd idempotency keys.
- Fleets and sets of 1,000 rules that were built to be slow. The log kept all 20,000 lines of one call.
- Every route that changes an incident, after 300,000 past ones, at 40 ms or less. Searches of those
  that go through `rules` or `assignments` many times.
- Correcting an incident's place, and updating it after a `without` or a release.

### Bug: the hardest incident that the limits allow is sometimes refused with 503
- **Input.** Kinds 0 to 99 are each written as 40 digits. Unit `n`, from 0 to 1,999, has the 20 kinds
  that Python's `random.Random(n).sample(range(98), 20)` gives, and is available at latitude
  `39 + 0.7 * n / 2000` and longitude -77. From unit 196 on, its last kind is `98 + n % 2` instead, and
  it's 0.01 farther north. Five rules, each `hazmat`, between them require 2 each of kinds 0 to 97, and
  1,000 each of 98 and 99. Enter a `hazmat` incident at 39, -77. Close it, and repeat.
- **Right answer.** 201 with all 2,000 units, every time. This is all within the limits in NOTES.md,
  and an update to the same facts got 200 each time. README.md says that the hardest incident "takes a
  second or two to enter".
- **What it did.** Each try took about 3 seconds or more, with no other caller. Four of 20 got 503
  `it can't be done now`, and the call wasn't recorded. It depends on the machine's speed, since all
  four were in one run of eight, and every failure took over 3 seconds. Three similar fleets failed
  too, and the log of one says that the transaction was idle for too long. With short names for the
  kinds, or with 1,000 units, none failed.

### For the owner to decide
Each of these was seen, and none goes against README.md or NOTES.md. The worst come first.

1. **Should correcting an incident's place keep a far unit that hasn't left?** A fire is entered at
   latitude 39.7, and gets an engine there. It's at once updated to 39, the right place. That engine
   is still `available` and now 6,452 seconds away, and it stays assigned, though another is free 48
   seconds away. Nothing is unmet, and only the travel time shows it. `without` gets the near one.
2. **Should `without` last beyond one version?** An update does without E1, and adds E2. The next
   update only changes `patients`, and doesn't repeat `without`. E1, which wasn't released, is assigned
   again, and E2 is shown as `spare`. A dispatcher who releases the spare is left with just E1.
3. **Should a search still find a slow response after the incident is updated?** An engine is sent
   from 1,871 seconds away, and reports `on_scene` there. An update moves the incident by a metre, so
   its time becomes 39 seconds, and `assignments.travel_seconds > 480` no longer finds the incident.
   Likewise, once 4 floors are corrected to 1, no search by rule or call sign finds that a ladder was
   sent. Only `was_short` looks at earlier versions, so rules can seem to do better than they did.
4. **Should an update call back a crew that has finished?** An engine reports `on_scene`, and then
   `available`. An update that only corrects `patients` adds it again, and holds it from other calls.
5. **Should a rule that can never match be refused with `like` or `contains` too?**
   `call_type = "structure fire"` gets 400. `call_type like "structure fire"` and
   `call_type contains "structure fire"` are saved, and match no `structure_fire`.
6. **Should a position of 0, 0 be believed?** A terminal with no GPS fix may send that. An engine
   reports `on_scene` at 0, 0, and an update moves the incident by a metre. That engine becomes `spare`,
   and another is sent from 1,871 seconds away.
7. **Should README.md tell officers to use `in`?** With 300,000 past incidents, 50 tests of
   `assignments.call_sign` joined by `or` took 26 seconds, or got 504 when two ran at once. The same
   search with `in` took 0.2. Dispatch wasn't held up.
