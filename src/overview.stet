// An incident as it now stands, which is its latest version and the units that it still has.
import format
import json { Json }
import server/db { Page, Tx }
import server/http
import server/owned
import server/verbs { Verbs }
import ./access { Dispatcher }
import ./incidents { Entry, Version }
import ./recommendation { Status }
import ./units

pub fn add_routes(edit router: http.Router<Text>) {
  router.query("GET /incidents/:id", show)
  router.query("GET /incidents/:id/versions/:n", show_version)
  router.query("GET /open-incidents", list_open)
}

// A unit is `spare` if the latest version doesn't assign it.
pub data Committed is Json { unit_id: Int, call_sign: Text, status: Status, spare: Bool }

// `departed` has the units that the latest version assigns, but that are no longer committed. Both
// lists are empty once the incident is closed.
pub data Incident is Json {
  id: Int,
  received_at: Moment,
  closed_at: Moment?,
  latest: format.Flat<Version>,
  committed: List<Committed>,
  departed: List<Int>,
}

// The entry has to be locked, or come from the same snapshot, for the lists to fit its version.
pub fn load(edit tx: Tx, entry: Entry) -> Incident {
  latest = incidents.load_version(edit tx, entry.id, entry.version)
  assigned = Set.of(latest.outcome.value.assignments.map(each => each.unit_id))
  committed = units.crews_of(edit tx, entry.id).map(unit => Committed {
    unit_id: unit.id,
    call_sign: unit.call_sign,
    status: unit.status,
    spare: not assigned.has(unit.id),
  })

  gone = assigned.difference(Set.of(committed.map(unit => unit.unit_id))).keys().sorted()
  Incident {
    id: entry.id,
    received_at: entry.received_at,
    closed_at: entry.closed_at,
    latest: format.Flat(latest),
    committed,
    departed: if entry.closed_at is none { gone } else { [] },
  }
}

fn show(_: Dispatcher, edit tx: Tx, id: Int) -> Incident {
  entry = incidents.find(edit tx, id)
  load(edit tx, entry)
}

fn show_version(_: Dispatcher, edit tx: Tx, id: Int, n: Int) -> Version {
  incidents.load_version(edit tx, id, n)
}

// One incident can run to megabytes, and a full page of those wouldn't fit in a request's memory.
// So a page ends early once it's this large.
const page_bytes = 4_000_000

fn list_open(_: Dispatcher, edit tx: Tx, paging: owned.Wanted<100>) -> Page<Incident> {
  wanted = paging.page()
  page = incidents.open_ones(edit tx, wanted)
  var items = List<Incident>(), bytes = 0
  for entry in page.items {
    if bytes >= page_bytes {
      shorter = incidents.open_ones(edit tx, db.PageRequest { ..wanted, limit: items.size })
      return Page { items, next: shorter.next }
    }

    incident = load(edit tx, entry)
    bytes += json.encode(incident).size
    items.push(incident)
  }

  Page { items, next: page.next }
}
