# Reviews

## 2027-01-07, of eb88679

One small bug, in searching. None was found in recommending, holding, closing or reopening, but the
first two questions below could leave a call without an engine.

### What was tried
All of it was against the built server, on Postgres.

- 8,000 random reports, incidents, updates, releases, removals, closings and reopenings, with kills
  and restarts between them. Each step agreed with a separate model that tries every choice of units.
- 16 callers doing those things at once for 40 seconds, with no 5xx and no deadlock.
- Retries at once, after a kill, and while the database's connections were being cut. Each key made
  one incident. Callers that hung up lost nothing.
- 700 random conditions, each as a rule and as a search, which agreed. Every sort order, page by page.
- Odd text, numbers, times and ids. The officers', admins', terminals' and incidents' routes as a
  stranger, another station's terminal, a dispatcher and an officer. Nine forged changes in SQL.
- Three fleets of 2,000 units, which took up to 3 seconds for an update. 500,000 past incidents, where
  the slowest search took 9 seconds and a new incident 20 ms.

Upgrading from an older build wasn't tried.

### Bug: a search for incidents that didn't match a rule finds ones that did
- **Input.** The rule "Fire" is `call_type = "fire"`, and "Tall fire" is
  `call_type = "fire" and floors >= 3`. Enter incident 1 as a `fire` with 4 floors, 2 as a `fire` with
  unknown floors, and 3 as an `other`. Search for `rules.name != "Tall fire"`.
- **Right answer.** 3 and 2. `rules.name = "Tall fire"` finds just 1, and NOTES.md says that `!=`,
  `not in` and `not like` are the opposites of `=`, `in` and `like`. Neither it nor README.md makes an
  exception for `rules`, `requirements` or `assignments`.
- **What it did.** It replied 200 with 2 and 1. So it includes the tall fire, and leaves out the call
  that matched no rule, with no warning. `rules.name not in ("Tall fire")` and
  `rules.name not like "Tall%"` do the same, and so does `requirements.kind != "ladder"` where only
  "Tall fire" requires a ladder. `not rules.name = "Tall fire"` finds 3 and 2.

### For the owner to decide
Each of these was seen, and is as README.md or NOTES.md says. The worst come first.

1. **Should reopening give back a unit that has since answered another call?** A holds an engine, and
   is closed before the crew answers. B, 14 miles away, takes the engine, which reports `responding`
   and then `on_scene` there. B is closed, and A is reopened. A shows the engine as `on_scene` and 131
   seconds away, with nothing `departed` or unmet, and an update changes none of that. Reopening B
   then leaves B without it, even if both are closed again and B is reopened first.
2. **Should `needs_mutual_aid` stay false once a unit is lost?** An incident's only engine reports
   `out_of_service`, and there's no other. Until an update, nothing is unmet, and only `departed` shows
   the loss. If the report's `as_of` is before the incident, `departed` is empty too, and the only sign
   is the status in `committed`. README.md tells dispatchers to check `departed` after a reopening.
3. **Should a late retry of a closing undo a reopening?** Close, reopen, and send the closing again
   with the same `idempotency-key`. The incident is closed, and the next call takes its held engine.
4. **Should a fast terminal's late `available` be believed?** A terminal that's a minute fast makes an
   `available`, which is delayed, and then a `responding` with no `as_of`. The `available` is accepted
   when it arrives, and the busy unit is recommended. The same happens with an `as_of` on both, if the
   clock is an hour fast and they're 400 seconds apart.
5. **Should an update that leaves out a fact clear it?** An update that omits `entrapment` drops the
   requirement for a rescue unit. If that was unmet, `needs_mutual_aid` turns false.
6. **Should a misspelled call type be flagged when another rule matches?** A `fier` with `hazmat`
   requires the hazmat unit and no engine, and `no_rule_matched` is false.
7. **Should a slow terminal's unit stay held?** One that's 30 seconds slow reports `responding` at once,
   and later `available`. It stays held, and the next call is told that it needs mutual aid.
8. **Should a unit that has been silent for months be recommended?** One that last reported 200 days
   ago was, and only its `reported_at` shows that.
9. **Should a fire's only unit go as the engine?** One that's listed as `["ladder", "engine"]` goes as
   the ladder, and the engine is unmet.
10. **Should a reopened incident be able to get a unit back from another?** This is the open question
    in NOTES.md. If the other incident releases it only after the reopening, reopening again does
    nothing. An update can add it while it's available, but not once it's responding.
