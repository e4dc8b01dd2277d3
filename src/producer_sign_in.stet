// There's one producer at a time: each that signs in replaces the one before.
part of producer_session

// This is a change to the store, so each of an earlier producer's is saved before it, or refused.
fn sign_in() -> ProducerSession {
  claim if succeeds { State.replace_producer(_, result) called }

  session = ProducerSession { id: "{uuid.v4(Random.bytes(16))}" }
  database.change(rules.no_caller(), (state, tx) => {
    tx.allow_when_full()
    state.replace_producer(session)
  })

  session
}

fn fail_if_replaced(state: State, session: ProducerSession) {
  if not state.is_producer(session) { fail Rejection.replaced }
}

fn save<T: Copy + Owned>(
  session: ProducerSession,
  make_edit: fn(edit State) -> T fails Rejection,
) -> T {
  database.change(rules.no_caller(), (state, _) => {
    fail_if_replaced(state, session)
    make_edit(edit state)
  })
}
