// What the producer is sent between its replies: WAIT while the buffer is full, and manifests.
part of producer_session

const wait_reminder = 15s
const shutdown_check = 500ms

// `serve` claims that a receipt is only sent for a statement that was saved. That covers all that's
// sent from here too, so each function that sends a notice claims that it can't be taken for one.
spec fn is_receipt(reply: [u8]) -> Bool {
  reply.starts_with("OK STATEMENT") or reply.starts_with("OK DUPLICATE")
}

// No more of the stream is taken meanwhile, so TCP slows even a producer that ignores WAIT.
// Repeating it tells the producer that the relay is alive, and fails if the producer isn't.
// Nobody else can hand this statement in without replacing this producer, which ends the wait.
fn Producer.wait_for_room(
  edit self,
  edit connection: listener.Connection,
  tray: TrayName,
  envelope: Envelope,
) {
  claim before listener.Connection.send(_, reply) { not is_receipt(reply) }

  var next_reminder = Clock.monotonic()
  while not store.read_state(database.state(), state => @has_room(state, tray, envelope)) {
    if Clock.monotonic() >= next_reminder {
      connection.send("WAIT {envelope.id}\n")
      next_reminder = Clock.monotonic() + wait_reminder
    }

    @send_manifests(edit connection)
    connection.flush()
    connection.mark_idle()
    if listener.is_draining() { fail listener.EndReason.draining }
    _ = wait_unless_replaced(
      @session,
      state => @has_room(state, tray, envelope) or @is_owed_manifest(state),
      news => connection.wait_for(news.key, shutdown_check, () => news.is_due()),
    )
  }
}

fn Producer.has_room(self, state: State, tray: TrayName, envelope: Envelope) -> Bool {
  intake.has_room(state, tray, envelope.bytes, @policy.buffer_bytes)
}

fn Producer.is_owed_manifest(self, state: State) -> Bool {
  manifests.next_finished(state, @last_manifest) is not none
}

fn Producer.send_manifests(edit self, edit connection: listener.Connection) {
  claim before listener.Connection.send(_, reply) { not is_receipt(reply) }

  loop {
    manifest = store.read_state(
      database.state(),
      state => manifests.next_manifest(state, @last_manifest),
    ) else return
    connection.send(manifest.text)
    @last_manifest = manifest.serial
  }
}
