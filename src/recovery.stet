// Accounts for the jobs that a printer was given, as it reports on them or goes away.
import ./dealing
import ./rejection { Rejection }
import ./state { Printer, Scrap, Session, State }
import ./statements { Fate, Job, Report }
import ./terms { Format, JobId, PrinterName, Sheets, StatementId }

// A printer that restarts may dial in before its old connection is seen to be dead, so a new
// session replaces the old one.
pub fn sign_in(edit state: State, session: Session, capability: Format) {
  if state.printers.get(session.printer) is some(earlier) { sign_out(edit state, earlier.session) }
  state.printers.put(session.printer, Printer { session, capability })
}

// Holds the jobs that the printer hasn't reported on, and frees the rest of its trays for others.
pub fn sign_out(edit state: State, session: Session) {
  if not dealing.is_signed_in(state, session) { return }
  for id in printing_at(state, session.printer) {
    _ = state.edit_statement(id, it => it.lose_track())
  }

  for name in state.trays.all_with_key(it => it.printer, session.printer).keys() {
    state.edit_tray(name, tray => { tray.printer = none })
  }

  state.printers.remove(session.printer)
}

// In the order that they were sent.
fn printing_at(state: State, printer: PrinterName) -> List<StatementId> {
  state.statements.all_by(it => it.printing).under(printer).keys()
}

// The job may be from one of the printer's earlier sessions.
fn statement_of_own_job(state: State, session: Session, job: JobId) -> StatementId {
  record = state.jobs.get(job) else fail Rejection.no_job
  if record.printer != session.printer { fail Rejection.no_job }
  record.statement
}

// What a reported job counts as. It's `written_off` if its envelope mustn't be mailed.
pub type Verdict = sealed | held | written_off(Scrap)

pub fn record_report(
  edit state: State,
  session: Session,
  number: JobId,
  report: Report,
) -> Verdict {
  id = statement_of_own_job(state, session, number)
  job = Job { id: number, printer: session.printer }

  // Jobs go through a printer in order, so any earlier one has left it without a report.
  for skipped in state.statements
      .all_by(it => it.printing)
      .under(job.printer)
      .before((job.printer, job.id))
      .keys() {
    _ = state.edit_statement(skipped, it => it.lose_track())
  }

  statement = state.edit_statement(id, it => it.record(job, report))
  match statement.fate {
    :sealed(latest) if latest == job => :sealed
    :held(latest) | :disputed(latest) if latest == job => {
      state.scrap.remove(job.id)  // A person may yet decide to mail it.
      :held
    }
    else => :written_off(write_off(edit state, job, id, statement.submission.needs.sheets))
  }
}

pub fn write_off(edit state: State, job: Job, statement: StatementId, sheets: Sheets) -> Scrap {
  scrap = Scrap { job, statement, sheets }
  state.scrap.put(job.id, scrap)
  scrap
}

// ## Jams

// The last sheet that a printer began. Sheet 0 means that it stopped just before that job.
pub data LastSheet { job: JobId, sheet: Size }

// How many of a job's sheets may exist. If the printer can't say how far it got, they all may.
fn sheets_begun(job: JobId, sheets: Sheets, last: LastSheet?) -> Size {
  require if last is some(point) and point.job == job { point.sheet <= sheets }
  claim result <= sheets
  claim every sheet in 1..=sheets {
    (sheet <= result)
      == if last is some(point) { (job, sheet) <= (point.job, point.sheet) } else { true }
  }

  point = last else return sheets
  if job < point.job { sheets } else if job == point.job { point.sheet } else { 0 }
}

// Takes back every job that the printer hasn't reported on, signs it out, and returns the sheets
// to destroy.
pub fn record_jam(edit state: State, session: Session, last: LastSheet?) -> List<Scrap> {
  if not dealing.is_signed_in(state, session) { fail Rejection.replaced }
  if last is some(point) {
    statement = state.statement(statement_of_own_job(state, session, point.job))
    if point.sheet > statement.submission.needs.sheets { fail Rejection.bad }
  }

  var spoiled = List<Scrap>()
  for id in printing_at(state, session.printer) {
    :printing(job) =
      state.statement(id).fate else panic("the index has only those that are printing")
    statement = state.edit_statement(id, it => it.take_back())
    begun = sheets_begun(job.id, statement.submission.needs.sheets, last)
    if begun > 0 { spoiled.push(write_off(edit state, job, id, begun)) }
  }

  sign_out(edit state, session)
  spoiled
}
