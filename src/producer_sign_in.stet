// There's one producer at a time: each that signs in replaces the one before.
part of producer_session

// This is a change to the store, so each of an earlier producer's is saved before it, or refused.
fn sign_in() -> ProducerSession {
  claim if succeeds { State.replace_producer(_, result) called }

  session = ProducerSession { id: "{uuid.v4(Random.bytes(16))}" }
  database.change(rules.no_caller(), (state, tx) => {
    tx.allow_when_full()
    state.replace_producer(session)
  })

  session
}

// Every other change of a producer's is made here, and this check is what keeps a replaced one from
// changing anything. It's inside the change, so no sign-in can come between it and the edit.
fn save<T: Copy + Owned>(
  session: ProducerSession,
  make_edit: fn(edit State) -> T fails Rejection,
) -> T {
  database.change(rules.no_caller(), (state, _) => {
    fail_if_replaced(state, session)
    make_edit(edit state)
  })
}

// Runs `wait` with a watch that falls due when `has_news` is true or the producer is replaced. This
// only tells a replaced producer promptly, since a sign-in can still come just after it.
fn wait_unless_replaced<T: Owned, E>(
  session: ProducerSession,
  has_news: fn(State) -> Bool,
  wait: fn(saved_state.Watch) -> T fails E,
) -> T {
  outcome = wait(database.watch(state => not state.is_producer(session) or has_news(state)))
  fail_if_replaced(database.state(), session)
  outcome
}

fn fail_if_replaced(state: State, session: ProducerSession) {
  if not state.is_producer(session) { fail Rejection.replaced }
}
