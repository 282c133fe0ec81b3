// How long a request that changes an incident may take.
import server/db { Tx }
import server/http
import ./rules
import ./units

// The largest fleet and rules take seconds, as the scripts in test/ show, and many times that on a
// busy machine. So these limits are only meant to stop a server that's stuck. A request's time
// includes its wait for the incidents ahead of it.
pub const for_incidents = http.Options { cpu: 60s, time_limit: 5m }

// How long a transaction may compute between statements. It's as long as a server that freezes or
// loses its connection can keep the fleet locked, so it only grows with the work.
const least_pause = 10s
const pause_per_unit_or_rule = 50ms

// Postgres would otherwise end the transaction after a pause of 3 seconds. Call this first, since
// another incident's work on the same core can cause a pause too. It's sent as a read, because no
// write may come before an idempotency key is claimed.
pub fn allow_pause(edit tx: Tx) {
  _ = tx.one<Text>("""
    select set_config('idle_in_transaction_session_timeout',
      ({least_pause.ms()} + {pause_per_unit_or_rule.ms()}
        * ((select count(*) from {units.rows_to_count()})
          + (select count(*) from {rules.rows_to_count()})))::text,
      true)
    """)
}
