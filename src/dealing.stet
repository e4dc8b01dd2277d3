// Decides which statement a printer gets next. A printer takes a whole tray at a time, and gets its
// statements in order.
import ./cutter { Envelope }
import ./rejection { Rejection }
import ./state { band_width, JobRecord, Printer, Session, State }
import ./statements { Job }
import ./terms { Format, JobId, Sheets, StatementId, TrayName }

// The most statements that one printer may have printing or held. Without a limit, a printer that
// keeps losing its connection could leave a whole run to be checked by hand.
const max_unconfirmed = 256

// How many of a tray's statements are tried one by one, before they're searched by thickness.
const max_read_in_order = 16

// What a printer is sent for one job.
pub data Dispatch { job: JobId, tray: TrayName, position: Size, envelope: Envelope }

pub fn is_signed_in(state: State, session: Session) -> Bool {
  state.printers.get(session.printer)?.session == session
}

pub fn printer_for(state: State, session: Session) -> Printer {
  printer = state.printers.get(session.printer) else fail Rejection.replaced
  if printer.session != session { fail Rejection.replaced }
  printer
}

// The tray that a printer works on next. If that's open, it may have nothing waiting yet.
fn next_tray(state: State, printer: Printer) -> TrayName? {
  own = state.trays.all_with_key(it => it.printer, printer.session.printer).keys()
  unfinished = own.filter(name => state.has_more_for(printer, name, state.tray(name)))
  if printer.last_tray is some(name) and unfinished.has(name) { return name }
  if unfinished.first_where(it => state.tray(it).is_ready()) is some(name) { return name }
  if unfinished.first() is some(name) { return name }
  oldest_unclaimed(state, printer.capability)
}

// This reads only the oldest tray of each band that the printer can fill all of, and then of each
// thickness that's left, so a long backlog doesn't slow it down.
fn oldest_unclaimed(state: State, capability: Format) -> TrayName? {
  var candidates = List<TrayName>()
  whole_bands = capability.sheets / band_width
  for band in 0..whole_bands {
    trays = state.trays.all_by(it => it.unclaimed_by_band).under((capability.stock, band))
    if trays.limit(1).keys().first() is some(name) { candidates.push(name) }
  }

  var thinnest = max(whole_bands * band_width, 1)
  while Sheets.of(thinnest) is some(sheets) {
    found = state.trays
      .all_by(it => it.unclaimed)
      .from((capability.stock, sheets))
      .through((capability.stock, capability.sheets))
      .limit(1)
      .keys()
    name = found.first() else break
    candidates.push(name)
    thinnest = state.tray(name).sheets_to_start() + 1
  }

  candidates.min_by(name => state.tray(name).number)
}

// The tray that has a statement for this printer now, if any.
pub fn ready_tray(state: State, printer: Printer) -> TrayName? {
  if state.is_stopped(:printer, printer.session.printer) { return none }
  name = try next_tray(state, printer)
  if not state.tray(name).is_ready() { return none }
  unconfirmed = state.statements.count_by(it => it.unconfirmed, printer.session.printer)
  if unconfirmed < max_unconfirmed { name } else { none }
}

// Whether a printer would stand idle for want of this open tray's next statement.
pub fn is_awaited(state: State, name: TrayName) -> Bool {
  tray = state.tray(name)
  if tray.is_stopped or tray.is_ready() { return false }
  if tray.printer is some(owner) {
    // It may have moved on to other work while the tray was stopped.
    printer = state.printers.get(owner) else panic("a tray's printer is signed in")
    return not state.is_stopped(:printer, owner) and next_tray(state, printer) == name
  }

  state.printers.all().values().any(printer => {
    printer.capability.covers(tray.needs)
      and not state.is_stopped(:printer, printer.session.printer)
      and next_tray(state, printer) is none
  })
}

// The first of a tray's waiting statements that this printer can fill.
fn next_statement(state: State, tray: TrayName, capability: Format) -> StatementId {
  for row in state.statements.all_by(it => it.waiting).under(tray).limit(max_read_in_order) {
    if capability.covers(row.value().submission.needs) { return row.key() }
  }

  // Those came back after the printer had started. Thousands may have, so this reads only the first
  // of each thickness that fits.
  var candidates = List<(Size, StatementId)>()
  var thinnest = 1
  while Sheets.of(thinnest) is some(sheets) {
    found = state.statements
      .all_by(it => it.waiting_by_sheets)
      .from((tray, sheets))
      .through((tray, capability.sheets))
      .limit(1)
      .to_list()
    (id, candidate) = found.first() else break
    candidates.push((candidate.position, id))
    thinnest = candidate.submission.needs.sheets + 1
  }

  (_, id) = candidates.min() else panic("a printer only stays with a tray that it can go on with")
  id
}

// Gives the printer its next job. Save this change before sending any of it.
pub fn deal(edit state: State, session: Session) -> Dispatch? {
  // What's sent is a new job of this printer's, with the pages that are kept for its statement.
  claim if succeeds and result is some(dispatch) {
    (old state).jobs.row(dispatch.job) is none
      and state.jobs.row(dispatch.job) is some(record)
      and record.printer == session.printer
      and (old state).kept_pages(record.statement) is some(kept)
      and identical(kept, dispatch.envelope)
  }

  printer = printer_for(state, session)
  tray = try ready_tray(state, printer)
  id = next_statement(state, tray, printer.capability)

  job = Job { id: state.jobs.size() + 1, printer: session.printer }
  state.jobs.insert(job.id, JobRecord { statement: id, printer: job.printer })
  statement = state.edit_statement(id, it => it.deal(job, printer.capability))
  if statement.submission.tray != tray { panic("the index has only this tray's under its name") }
  state.edit_tray(tray, it => { it.printer = job.printer })
  state.printers.put(job.printer, Printer { ..printer, last_tray: tray })

  Dispatch { job: job.id, tray, position: statement.position, envelope: state.pages(id) }
}
