// Accounts for the jobs that a printer was given, as it reports on them or goes away.
import ./dealing
import ./rejection { Rejection }
import ./state { Printer, Session, State }
import ./statements { Fate, Job, Report }
import ./terms { Format, JobId, PrinterName, StatementId }

// A printer that restarts may dial in before its old connection is seen to be dead, so a new
// session replaces the old one.
pub fn sign_in(edit state: State, session: Session, capability: Format) {
  if state.printers.get(session.printer) is some(earlier) { sign_out(edit state, earlier.session) }
  state.printers.put(session.printer, Printer { session, capability })
}

// Holds the jobs that the printer hasn't reported on, and frees the rest of its trays for others.
pub fn sign_out(edit state: State, session: Session) {
  if not dealing.is_signed_in(state, session) { return }
  for id in printing_at(state, session.printer) {
    _ = state.edit_statement(id, it => it.lose_track())
  }

  for name in state.trays.all_with_key(it => it.printer, session.printer).keys() {
    state.edit_tray(name, tray => { tray.printer = none })
  }

  state.printers.remove(session.printer)
}

// In the order that they were sent.
fn printing_at(state: State, printer: PrinterName) -> List<StatementId> {
  state.statements.all_by(it => it.printing).under(printer).keys()
}

// The job may be from one of the printer's earlier sessions.
fn statement_of_own_job(state: State, session: Session, job: JobId) -> StatementId {
  record = state.jobs.get(job) else fail Rejection.no_job
  if record.printer != session.printer { fail Rejection.no_job }
  record.statement
}

// What a reported job counts as. It's `written_off` if its envelope mustn't be mailed.
pub type Verdict = sealed | held | written_off

pub fn record_report(
  edit state: State,
  session: Session,
  number: JobId,
  report: Report,
) -> Verdict {
  id = statement_of_own_job(state, session, number)
  job = Job { id: number, printer: session.printer }

  // Jobs go through a printer in order, so any earlier one has left it without a report.
  for skipped in state.statements
      .all_by(it => it.printing)
      .under(job.printer)
      .before((job.printer, job.id))
      .keys() {
    _ = state.edit_statement(skipped, it => it.lose_track())
  }

  match state.edit_statement(id, it => it.record(job, report)).fate {
    :sealed(latest) if latest == job => :sealed
    :held(latest) | :disputed(latest) if latest == job => :held
    else => :written_off
  }
}
