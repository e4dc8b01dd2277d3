// Knows which printers' connections are open, and signs out the printers whose connections aren't.
//
// A connection doesn't sign itself out, since it may end by a panic, a disk failure or a crash.
// This one path covers them all: after a restart, no connection is open.
import tasks
import uuid
import server/rules
import ./recovery
import ./state { database, PrinterSession }
import ./terms { PrinterName }

const retry_interval = 1s
const connection_ended = tasks.Notify.new()

pub shared port Presence = OpenSessions { add, remove, has }

pub type OpenSessions { ids: Set<Text> = Set() }

pub fn OpenSessions.new() -> OpenSessions { OpenSessions {} }

fn OpenSessions.add(edit self, id: Str) { @ids.add(id) }

fn OpenSessions.remove(edit self, id: Str) {
  @ids.swap_remove(id)
  connection_ended.wake_all()
}

fn OpenSessions.has(self, id: Str) -> Bool { @ids.has(id) }

// The session counts as open until this is dropped.
pub unique type Attendance { pub readonly session: PrinterSession } cleanup leave(session)

fn leave(session: PrinterSession) { Presence.remove(session.id) }

pub fn arrive(printer: PrinterName) -> Attendance {
  attendance = Attendance { session: PrinterSession { printer, id: "{uuid.v4(Random.bytes(16))}" } }
  Presence.add(attendance.session.id)
  attendance
}

fn lost_session() -> PrinterSession? {
  sessions = database.state().printers.all().values().map(printer => printer.session)
  sessions.first_where(session => not Presence.has(session.id))
}

// Runs until it's canceled.
pub fn sign_out_lost_printers() {
  while not tasks.is_canceled() {
    // This wait has a limit, since a sign-in may be saved just after its connection has ended.
    _ = connection_ended.wait_until(retry_interval, () => lost_session() is not none)
    session = lost_session() else continue
    database.change(rules.no_caller(), (state, tx) => {
      tx.allow_when_full()
      recovery.sign_out(edit state, session)
      tx.log_after_commit("printer {session.printer} is gone")
    }) catch e {
      Log.line("can't sign out printer {session.printer} yet: {e}")
      _ = tasks.sleep(retry_interval)
    }
  }
}
