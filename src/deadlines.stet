// Acts on deadlines as they pass. This may run late, so commands check the time for themselves.
import tasks
import server/jobs
import ./negotiation
import ./state { State, database }

// Runs until the server stops.
pub fn enforce() {
  // **Holders.** No timer changes who holds first refusal.
  claim before State.rules(was, state, _) { identical(state.refusals, was.refusals) }

  _ = tasks.all(
    () => jobs.when_due(
      database,
      state => state.offers.rows.times(it => it.expires),
      (state, tx, id) => negotiation.expire_offer(edit state, id, tx.now),
    ),
    () => jobs.when_due(
      database,
      state => state.register.rows.times(it => it.deadline),
      (state, tx, id) => negotiation.meet_deadline(edit state, id, tx.now),
    ),
  )
}
