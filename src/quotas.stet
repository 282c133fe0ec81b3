// Keeps two writes that race from both taking the last place under a limit.
import server/db { Tx }

// Waits for any other transaction that has taken the turn with this name, and keeps it until the
// commit. A write takes one before it counts rows against a quota.
pub fn take_turn(edit tx: Tx, name: Str) {
  tx.execute("select pg_advisory_xact_lock(hashtext(current_schema() || {name}))")
}
