// Reads the settings, opens the store and starts the listener.
import cli
import net
import system
import tasks
import server/listener
import server/saved_state
import server/saved_state_disk
import ./cutter
import ./dealing
import ./operations
import ./operator_session
import ./presence { Presence }
import ./printer_session
import ./producer_session { Policy }
import ./recovery
import ./state { database }
import ./statements
import ./talk
import ./upgrade

// There's only one way for a page to get into an envelope, so none can miss its check.
claim never uses cutter.Cutter.add except [producer_session.Producer.handle]
claim never uses producer_session.Producer.handle except [producer_session.serve]

// Only a sign-in makes a connection the producer.
claim never uses state.State.replace_producer except [producer_session.sign_in]

// Pages are only read for a job, and there's only one way for them to reach a printer.
claim never uses state.State.pages except [dealing.deal]
claim never uses dealing.deal except [printer_session.send_next_job]
claim never uses printer_session.send_job except [printer_session.send_next_job]

// The store's rules trust what's noted for them, and a recorded decision, so each has one source.
claim never uses state.State.note_jam except [recovery.record_jam]
claim never uses recovery.record_jam except [printer_session.save_jam]
claim never uses printer_session.save_jam except [printer_session.serve]
claim never uses state.State.mark_destroyed except [operations.run]
claim never uses state.State.lift_stop except [operator_session.save_resume]
claim never uses operator_session.save_resume except [operator_session.respond]
claim never uses statements.Statement.decide except [operations.run]
claim never uses operations.run except [operator_session.save_command]
claim never uses operator_session.save_command except [operator_session.respond]

// Apart from a person's decision, only a printer's report can seal a statement.
claim never uses statements.Statement.record except [recovery.record_report]
claim never uses recovery.record_report except [printer_session.save_report]
claim never uses printer_session.save_report except [printer_session.serve]

// Deals a stream of bank statements among printers.
data Options is cli.Cli {
  listen: net.Address,             // where callers dial in
  data: cli.File?,                 // the folder that holds the relay's records (data by default)
  buffer_bytes: Size = 256 << 20,  // the most page data to keep before slowing the producer
  require_checksums: Bool,         // refuse a page that has no checksum
}

fn run_listener(address: net.Address, access: talk.Access, policy: Policy) {
  claim before listener.serve { upgrade.measure_old_trays returned _ }

  upgrade.measure_old_trays()
  has_listened = listener.serve(
    address.host,
    address.port,
    talk.options,
    port => Console.line("listening on {address.line_with_port(port)}"),
    connection => talk.handle_connection(edit connection, access, policy),
    talk.send_goodbye,
    background: presence.sign_out_lost_printers,
  )
  if not has_listened { tasks.quit(1) }
  erase_settled_pages()
}

// The store only erases by itself while it's running, and the relay may now be off for a month.
// The sessions have ended, so nothing more can be sealed, and this takes as long as it needs.
fn erase_settled_pages() {
  tasks.uncanceled(forever, () => database.erase_removed_data()) catch e {
    Log.line("can't erase the pages of sealed and withdrawn statements: {e}")
  }
}

fn main() {
  system.private_file_modes()  // so that this machine's other users can't read the statements
  options = cli.read<Options>("relay")
  access = talk.read_access()
  policy = Policy {
    buffer_bytes: options.buffer_bytes,
    require_checksums: options.require_checksums,
  }

  data: Path = options.data?.path() else "data"
  with saved_state.Store = saved_state_disk.open_in(database, data),
      Presence = presence.OpenSessions() {
    database.upkeep().run(() => run_listener(options.listen, access, policy))
  }
}
