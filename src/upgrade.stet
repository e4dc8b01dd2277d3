// Brings records that an earlier build wrote up to date.
import server/rules
import ./state { database }

// This has to end before any printer is served. If it's cut short, the next start does the rest.
pub fn measure_old_trays(batch_size: Size = 1_000) {
  unmeasured = database.state().unmeasured_trays()
  for batch in unmeasured.chunks(batch_size) {
    database.change(rules.no_caller(), (state, tx) => {
      tx.allow_when_full()
      state.refresh_trays(batch)
    })
  }
}
