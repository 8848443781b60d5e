// Acts on deadlines as they pass. This may run late, so commands check the time for themselves.
import server/jobs
import ./negotiation
import ./state { database }

// Runs until the server stops.
pub fn enforce() {
  jobs.when_due(
    database,
    state => state.offers.rows.times(it => it.expires),
    (state, tx, id) => negotiation.expire_offer(edit state, id, tx.now),
  )
}
