# Notes

README.md explains *version*, *held* and *committed*.

## Rules that must always hold
1. Each unit fills at most one requirement. It's held for or committed to at most one incident, which
   was assigned it and isn't closed. No other incident takes it meanwhile, even by being reopened.
2. Every recommended unit has the capability that its requirement names, and *can go*. That means
   that it's available and not held, or else already committed to that incident. It also isn't out of
   service or in that version's `without`, and its estimated travel time is at most 7,200 seconds.
3. When several matching rules require the same kind of unit, the incident gets the largest count
   that any of them requires.
4. Every requirement is either filled or shown as unmet, and no other choice of units that can go
   fills more.
5. No other choice that fills as many uses fewer units that lack *preference*, or as few in less total
   travel time. So no exchange of two assigned units would lower that time, and a first version simply
   takes the least. Only a committed unit has preference, and only while its travel time is at most
   300 seconds longer than the time that it was added with. So one that a correction has left farther
   away than that is never chosen over a nearer free one that could do its job.
6. No call within the limits is refused because its recommendation took long to work out.
7. A version never changes once it's made, so it shows what was recommended at the time, whatever has
   changed since. No incident is ever erased, and its `received_at` never changes.
8. A report made before the version that added a unit never frees that unit while it's held. An update
   frees no unit.
9. Closing an incident and reopening it, with nothing in between, leaves it and its units exactly as
   they were.
10. Reopening makes no version, changes no unit's status, and never gives back a unit that another
    incident has had since the closing.
11. Only officers change the rules, and a terminal reports only for its own station's units.
12. There's always at least one admin, once the first has been added from the settings.

## Other rules

### Words and conditions
- Kinds of unit, call types and occupancies are the county's own words, of up to 40 lower-case
  letters, digits and underscores. There's no list of them, so a rule can require a kind that only
  mutual aid has, and a misspelled word is simply another word.
- White space includes Unicode's spaces and zero-width characters. A record that's already blank can
  only be changed by giving it real text too.
- A rule is refused if its condition names an unknown fact or compares values of different types.
  So is one that tests a call type or an occupancy for equality with something that isn't such a word.
- A comparison with an unknown fact is false, so its opposite is true. With unknown floors, neither
  `floors >= 3` nor `floors < 3` matches, but `not floors < 3` does. `!=`, `not in` and `not like` are
  the opposites of `=`, `in` and `like`, so `patients != 4` matches if the patients are unknown.
- In a rule or a search, `contains`, `starts_with` and `like` ignore the case of ASCII letters. The
  other comparisons don't.
- In a search, a date is midnight in UTC, so `received_at <= 2027-03-01` leaves out nearly all that day.

### Choosing units
- Travel time is the RAND formula of 0.65 minutes plus 1.7 minutes a mile, on 1.3 times the
  great-circle distance. There's no road map, so it knows nothing of rivers.
- No kind ranks above another. A lone unit listed as `["ladder", "engine"]` goes as the ladder, and
  leaves a fire with no engine. The same units and rules always give the same answer.
- Of units that are equally near, to the second, the one that joined the fleet first goes.
- While the incident is exactly where it was when a committed unit was added, the time that it was
  added with also says whether it's within reach, wherever it has reported from since. So it has its
  preference again if the incident is moved back. A unit that leaves and is added again starts afresh.

### Incidents
- An incident's `idempotency-key` belongs to its dispatcher, and lasts a day. A blank one is ignored.
  A retry shows the incident as it now is. Updating, closing and reopening ignore the key, so a late
  retry of a closing undoes a reopening, and the other way round.
- An update replaces all the facts, so one that's left out becomes unknown or false. If the incident
  is closed, it gets `incident_closed` whichever version it gives.
- An update may add a released unit again, if that's available.
- `without` is kept as it was sent. An id in it that isn't a unit's does nothing.
- No incident closes by itself.

### Reports
- A new unit is out of service until it first reports.
- A quiet terminal's last report stands, even after months.
- A report with no `as_of`, or one in the future, counts as made when it arrives. One that was made
  before the unit's last gets 409 `stale_report`. So after a report with no `as_of`, a slow terminal
  can't report `available` until its clock has passed that moment.
- A report is also stale if its `as_of` is up to 5 minutes before the last that was given, which keeps
  a fast terminal's reports in order. If its clock is put back, it can be refused for up to that long,
  but can still report that it's busy, with no `as_of`. If it's over 5 minutes fast, a report that's
  delayed by longer than that can still undo a newer one.
- An `available` is stale if its `as_of` equals the last that was accepted, unless the unit is already
  available. Other reports with the same time, or with none, count in the order that they arrive.
- A refused report changes nothing. So a `responding` that arrives after the next `available` leaves
  its unit held.

### Accounts and keys
- A station's key works until it's revoked, even if the officer or admin who made it is removed.
- If two admins remove each other at once, one succeeds and the other gets 401. An admin who's removed
  isn't added again at a restart, even if `ADMIN_NAME` still names them.
- For a forgotten password, an admin removes the account and adds it again.

### The log
- The database is the record. The log has each recommendation at most once, and can miss one if the
  server or the database fails as it's saved, even when the dispatcher's retry succeeds.
- A version that matches no rule logs a warning.

### Limits
- There can be 2,000 units with 100 kinds among them, and 1,000 rules. A unit or a rule names up to
  20 kinds, a count is up to 1,000, and a condition has up to 2,000 characters.
- A server that's entering or updating an incident counts as stuck if the database hears nothing from
  it for 10 seconds, plus 50 ms for each unit and rule, so 160 seconds at most. That call then gets 503,
  and other incidents may have waited that long. Entering, updating, closing or reopening also gives up
  after 5 minutes in all, or a minute of CPU time without a break.
- Each server runs two searches at once. Another waits up to 10 seconds, and then gets 503.

### Data from earlier builds
- Incidents from before there were versions are at version 1, made at `received_at`. Those that held
  units at the upgrade are open, with just those committed. The others were closed at `received_at`.
- An incident that was closed by a build without reopening reopens with no units.
- The first builds with reopening didn't record which units a reopening got. They're the ones that have
  the migration `create_freed_unit`, but not `forget_taken_units`. If one of them reopened an incident
  after another was closed, that other gets back no unit that the first ever had.
