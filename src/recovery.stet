// Accounts for the jobs that a printer was given, as it reports on them or goes away.
import ./dealing
import ./rejection { Rejection }
import ./state { Jam, keeps_stops, keeps_trays, LastSheet, Printer, Scrap, PrinterSession, State }
import ./statements { Fate, Job, Report }
import ./stops { Target }
import ./terms { Format, JobId, PrinterName, Sheets, StatementId }

// A printer that restarts may dial in before its old connection is seen to be dead, so a new
// session replaces the old one.
pub fn sign_in(edit state: State, session: PrinterSession, capability: Format) {
  if state.printers.get(session.printer) is some(earlier) { sign_out(edit state, earlier.session) }
  state.printers.put(session.printer, Printer { session, capability, first_job: state.next_job() })
}

// Holds the jobs that the printer hasn't reported on, and frees the rest of its trays for others.
pub fn sign_out(edit state: State, session: PrinterSession) {
  claim keeps_stops(old state, state)

  if not dealing.is_signed_in(state, session) { return }
  hold(edit state, printing_at(state, session.printer))

  remove_printer(edit state, session.printer)
}

fn remove_printer(edit state: State, printer: PrinterName) {
  for name in state.trays.all_with_key(it => it.printer, printer).keys() {
    invariant keeps_trays(old state, state)
    invariant keeps_stops(old state, state)

    state.edit_tray(name, tray => { tray.printer = none })
  }

  state.printers.remove(printer)
}

fn hold(edit state: State, ids: [StatementId]) {
  claim only_printing_changed(old state, state)
  claim seals_at_most(old state, state, none)

  for id in ids {
    invariant only_printing_changed(old state, state)
    invariant keeps_trays(old state, state)
    invariant keeps_stops(old state, state)
    invariant every other: StatementId {
      if (old state).statements.row(other)?.fate is some(:printing(job)) {
        state.statements.row(other) is some(now)
          and (now.fate == :printing(job) or now.fate == :held(job))
      }
    }

    _ = state.edit_statement(id, it => it.lose_track())
  }
}

spec fn only_printing_changed(before: State, after: State) -> Bool {
  pages_are_kept = every id: StatementId { identical(after.kept_pages(id), before.kept_pages(id)) }

  pages_are_kept and every id: StatementId {
    if before.statements.row(id) is some(was) {
      after.statements.row(id) is some(now)
        and now.submission == was.submission
        and now.position == was.position
        and (was.fate is :printing(_) or now == was)
    } else {
      after.statements.row(id) is none
    }
  }
}

spec fn seals_at_most(before: State, after: State, confirmed: Job?) -> Bool {
  every id: StatementId {
    if after.statements.row(id)?.fate is some(:sealed(job)) {
      before.statements.row(id)?.fate == some(:sealed(job)) or job == confirmed
    }
  }
}

// In the order that they were sent.
fn printing_at(state: State, printer: PrinterName) -> List<StatementId> {
  state.statements.all_by(it => it.printing).under(printer).keys()
}

// The job may be from one of the printer's earlier sessions.
fn statement_of_own_job(state: State, session: PrinterSession, job: JobId) -> StatementId {
  record = state.jobs.get(job) else fail Rejection.no_job
  if record.printer != session.printer { fail Rejection.no_job }
  record.statement
}

// What a reported job counts as. It's `written_off` if its envelope mustn't be mailed.
pub type Verdict = sealed | held | written_off(Scrap)

pub fn record_report(
  edit state: State,
  session: PrinterSession,
  number: JobId,
  report: Report,
) -> Verdict {
  // The verdict is what the statement's record now says of this job.
  claim if succeeds {
    reported = Job { id: number, printer: session.printer }
    state.jobs.row(number) is some(record)
      and record.printer == session.printer
      and state.statements.row(record.statement) is some(now)
      and match result {
        :sealed => now.fate == :sealed(reported)
        :held => now.fate.job_to_check() == reported
        :written_off(scrap) => now.fate.job() != reported
          and state.scrap.row(number) == scrap
          and scrap == Scrap {
            job: reported,
            statement: record.statement,
            sheets: now.submission.needs.sheets,
          }
      }
  }

  // Nothing comes to count as mailed on an UNSURE, or on a report about another job.
  claim seals_at_most(
    old state,
    state,
    if report is :sealed { Job { id: number, printer: session.printer } } else { none },
  )

  // A statement that's waiting for a reprint goes on waiting just when this job was destroyed.
  claim if succeeds
      and (old state).jobs.row(number) is some(record)
      and (old state).statements.row(record.statement)?.fate is some(:waiting) {
    (state.statements.row(record.statement)?.fate is some(:waiting)) == record.is_destroyed
  }

  // A printer can always report on a job of its own.
  claim succeeds == ((old state).jobs.row(number)?.printer == session.printer)

  id = statement_of_own_job(state, session, number)
  job = Job { id: number, printer: session.printer }

  // Jobs go through a printer in order, so any earlier one has left it without a report.
  printing = state.statements.all_by(it => it.printing).under(job.printer)
  skipped = printing.before((job.printer, job.id)).keys()
  hold(edit state, skipped)

  // A destroyed job has no envelope, whatever its printer says.
  statement = if state.is_destroyed(number) {
    state.statement(id)
  } else {
    state.edit_statement(id, it => it.record(job, report))
  }

  match statement.fate {
    :sealed(latest) if latest == job => :sealed
    :held(latest) | :disputed(latest) if latest == job => {
      state.scrap.remove(job.id)  // A person may yet decide to mail it.
      :held
    }
    :printing(latest) if latest == job => panic("a job that's reported or destroyed isn't printing")
    else => :written_off(write_off(edit state, job, id, statement.submission.needs.sheets))
  }
}

pub fn write_off(edit state: State, job: Job, statement: StatementId, sheets: Sheets) -> Scrap {
  scrap = Scrap { job, statement, sheets }
  state.scrap.put(job.id, scrap)
  scrap
}

// ## Jams

const jams_to_stop = 3

// How many of a job's sheets may exist. If the printer can't say how far it got, they all may.
fn sheets_begun(job: JobId, sheets: Sheets, last: LastSheet?) -> Size {
  require if last is some(point) and point.job == job { point.sheet <= sheets }
  claim result <= sheets
  claim every sheet in 1..=sheets {
    (sheet <= result)
      == if last is some(point) { (job, sheet) <= (point.job, point.sheet) } else { true }
  }

  point = last else return sheets
  if job < point.job { sheets } else if job == point.job { point.sheet } else { 0 }
}

// Each statement that's no longer printing was this printer's, and is waiting, with the sheets that
// were begun on the scrap list.
spec fn spoiled_are_listed(
  before: State,
  after: State,
  printer: PrinterName,
  last: LastSheet?,
) -> Bool {
  is_stale = last is some(point)
    and before.printers.row(printer) is some(jammed)
    and point.job < jammed.first_job
  place = if is_stale { none } else { last }

  every id: StatementId {
    if before.statements.row(id) is some(was) and was.fate is :printing(job) {
      after.statements.row(id) is some(now)
        and (now.fate == was.fate
          or (now.fate is :waiting
            and job.printer == printer
            and is_listed(after, id, job, was.submission.needs.sheets, place)))
    }
  }
}

spec fn is_listed(
  state: State,
  id: StatementId,
  job: Job,
  sheets: Sheets,
  last: LastSheet?,
) -> Bool {
  begun = match last {
    some(point) => if job.id < point.job {
      sheets
    } else if job.id == point.job {
      point.sheet
    } else {
      0
    }
    none => sheets
  }

  begun == 0
    or (state.scrap.row(job.id) is some(scrap)
      and scrap.job == job
      and scrap.statement == id
      and scrap.sheets == begun)
}

spec fn keeps_scrap(before: State, after: State) -> Bool {
  every job: JobId {
    before.scrap.row(job) is none or after.scrap.row(job) == before.scrap.row(job)
  }
}

// The job has to be this printer's, and have that sheet, even if it's from an earlier connection.
fn statement_of_sheet(state: State, session: PrinterSession, point: LastSheet) -> StatementId {
  id = statement_of_own_job(state, session, point.job)
  if point.sheet > state.statement(id).submission.needs.sheets { fail Rejection.bad }
  id
}

// A jam only counts against a statement that's printing as that job, and was begun. Without a
// limit, a statement that jams every printer would be dealt first again for ever.
fn count_jam(edit state: State, id: StatementId, point: LastSheet) {
  claim only_printing_changed(old state, state)
  claim keeps_trays(old state, state)

  is_printing = state.statement(id).fate is :printing(job) and job.id == point.job
  if point.sheet == 0 or not is_printing { return }

  statement = state.edit_statement(id, it => it.count_jam())
  if statement.jams >= jams_to_stop { state.add_stop(Target { kind: :statement, name: id }, none) }
}

// A job from an earlier connection can't say how far the printer got with this one's.
fn unless_stale(last: LastSheet?, printer: Printer) -> LastSheet? {
  if last is some(point) and point.job >= printer.first_job { last } else { none }
}

// Puts all that's printing there back to waiting, and writes off the sheets as far as `last`.
fn take_back_jobs(edit state: State, printer: PrinterName, last: LastSheet?) -> List<Scrap> {
  claim only_printing_changed(old state, state)
  claim keeps_trays(old state, state)

  var spoiled = List<Scrap>()
  for id in printing_at(state, printer) {
    invariant only_printing_changed(old state, state)
    invariant keeps_trays(old state, state)
    invariant keeps_stops(old state, state)

    :printing(job) =
      state.statement(id).fate else panic("the index has only those that are printing")
    if job.printer != printer { panic("the index has only this printer's under its name") }
    if state.scrap.has(job.id) { panic("a job that's printing hasn't been written off") }
    statement = state.edit_statement(id, it => it.take_back())
    begun = sheets_begun(job.id, statement.submission.needs.sheets, last)
    if begun > 0 { spoiled.push(write_off(edit state, job, id, begun)) }
  }

  spoiled
}

// Takes back every job that the printer hasn't reported on, signs it out, and returns the sheets
// to destroy.
pub fn record_jam(edit state: State, session: PrinterSession, last: LastSheet?) -> List<Scrap> {
  // A jam leaves alone what's sealed or held.
  claim only_printing_changed(old state, state)
  claim spoiled_are_listed(old state, state, session.printer, last)
  claim keeps_scrap(old state, state)
  claim keeps_trays(old state, state)
  claim keeps_stops(old state, state)
  claim if succeeds { state.has_jammed(old state, Jam { session, last }) }

  printer = dealing.printer_for(state, session)
  if last is some(point) {
    id = statement_of_sheet(state, session, point)
    count_jam(edit state, id, point)
  }

  state.note_jam(Jam { session, last })
  spoiled = take_back_jobs(edit state, session.printer, unless_stale(last, printer))
  remove_printer(edit state, session.printer)
  spoiled
}
