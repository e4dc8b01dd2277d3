// Decides which statement a printer gets next. A printer takes a whole tray at a time, and gets its
// statements in order.
import ./cutter { Envelope }
import ./rejection { Rejection }
import ./state { band_width, JobRecord, Printer, PrinterSession, State }
import ./statements { Job }
import ./terms { Format, JobId, Sheets, StatementId, Stock, TrayName }

// The most statements that one printer may have printing or held. Without a limit, a printer that
// keeps losing its connection could leave a whole run to be checked by hand.
const max_unconfirmed = 256

// How many of a tray's statements are tried one by one, before they're searched by thickness.
const max_read_in_order = 16

// What a printer is sent for one job.
pub data Dispatch { job: JobId, tray: TrayName, position: Size, envelope: Envelope }

pub fn is_signed_in(state: State, session: PrinterSession) -> Bool {
  state.printers.get(session.printer)?.session == session
}

pub fn printer_for(state: State, session: PrinterSession) -> Printer {
  printer = state.printers.get(session.printer) else fail Rejection.replaced
  if printer.session != session { fail Rejection.replaced }
  printer
}

spec fn suits_if_open(state: State, printer: Printer, name: TrayName) -> Bool {
  state.trays.row(name) is some(tray)
    and (tray.stage is not :open or printer.capability.sheets >= tray.needs.sheets)
}

// The tray that a printer works on next. If that's open, it may have nothing waiting yet.
fn next_tray(state: State, printer: Printer) -> TrayName? {
  claim if result is some(name) { suits_if_open(state, printer, name) }

  // It's only left without a tray if there's none that it can take.
  claim if result is none {
    every other: TrayName {
      not is_on_offer(state, other, printer.capability.stock, 0, printer.capability.sheets)
    }
  }

  var unfinished = List<TrayName>()
  for name in state.trays.all_with_key(it => it.printer, printer.session.printer).keys() {
    invariant every kept in unfinished { suits_if_open(state, printer, kept) }

    if state.has_more_for(printer, name, state.tray(name)) { unfinished.push(name) }
  }

  if printer.last_tray is some(name) and unfinished.has(name) { return name }
  if unfinished.first_where(it => state.tray(it).is_ready()) is some(name) { return name }
  if unfinished.first() is some(name) { return name }
  oldest_unclaimed(state, printer.capability)
}

// Whether a tray is free and ready, has this stock, and takes from `low` to `high` sheets to start.
spec fn is_on_offer(state: State, name: TrayName, stock: Stock, low: Int, high: Int) -> Bool {
  tray = state.trays.row(name) else return false
  sheets = match (tray.stage, tray.thickest_left) {
    (:ended, some(left)) => left
    else => tray.needs.sheets
  }

  tray.printer is none and tray.is_ready() and tray.needs.stock == stock and low <= sheets <= high
}

spec fn number_of(state: State, name: TrayName) -> Int { state.trays.row(name)?.number else 0 }

// It's the oldest of the trays on offer in that range, and it's only none if there are none.
spec fn is_oldest(state: State, found: TrayName?, stock: Stock, low: Int, high: Int) -> Bool {
  is_sound = if found is some(name) { is_on_offer(state, name, stock, low, high) } else { true }
  is_sound and every other: TrayName {
    if is_on_offer(state, other, stock, low, high) {
      found is some(name) and number_of(state, name) <= number_of(state, other)
    }
  }
}

// This reads only the oldest tray of each band that the printer can fill all of, and then of each
// thickness that's left, so a long backlog doesn't slow it down.
fn oldest_unclaimed(state: State, capability: Format) -> TrayName? {
  claim is_oldest(state, result, capability.stock, 0, capability.sheets)

  stock = capability.stock
  whole_bands = capability.sheets / band_width
  var oldest: TrayName? = none
  for band in 0..whole_bands {
    invariant is_oldest(state, oldest, stock, 0, band * band_width - 1)

    oldest = older(state, oldest, oldest_in_band(state, stock, band))
  }

  for sheets in max(whole_bands * band_width, 1)..(capability.sheets + 1) {
    invariant is_oldest(state, oldest, stock, 0, sheets - 1)

    oldest = older(state, oldest, oldest_of_thickness(state, stock, sheets))
  }

  oldest
}

fn oldest_in_band(state: State, stock: Stock, band: Size) -> TrayName? {
  claim is_oldest(state, result, stock, band * band_width, (band + 1) * band_width - 1)

  state.trays.all_by(it => it.unclaimed_by_band).under((stock, band)).limit(1).keys().first()
}

fn oldest_of_thickness(state: State, stock: Stock, sheets: Sheets) -> TrayName? {
  claim is_oldest(state, result, stock, sheets, sheets)

  state.trays.all_by(it => it.unclaimed).under((stock, sheets)).limit(1).keys().first()
}

fn older(state: State, one: TrayName?, other: TrayName?) -> TrayName? {
  first = one else return other
  second = other else return one
  if state.tray(first).number <= state.tray(second).number { one } else { other }
}

// The tray that has a statement for this printer now, if any.
pub fn ready_tray(state: State, printer: Printer) -> TrayName? {
  claim if result is some(name) { suits_if_open(state, printer, name) }

  if state.is_stopped(:printer, printer.session.printer) { return none }
  name = try next_tray(state, printer)
  if not state.tray(name).is_ready() { return none }
  unconfirmed = state.statements.count_by(it => it.unconfirmed, printer.session.printer)
  if unconfirmed < max_unconfirmed { name } else { none }
}

// Whether a printer would stand idle for want of this open tray's next statement.
pub fn is_awaited(state: State, name: TrayName) -> Bool {
  tray = state.tray(name)
  if tray.is_stopped or tray.is_ready() { return false }
  if tray.printer is some(owner) {
    // It may have moved on to other work while the tray was stopped.
    printer = state.printers.get(owner) else panic("a tray's printer is signed in")
    return not state.is_stopped(:printer, owner) and next_tray(state, printer) == name
  }

  state.printers.all().values().any(printer => {
    printer.capability.covers(tray.needs)
      and not state.is_stopped(:printer, printer.session.printer)
      and next_tray(state, printer) is none
  })
}

// The first of a tray's waiting statements that this printer can fill.
fn next_statement(state: State, tray: TrayName, capability: Format) -> StatementId {
  for row in state.statements.all_by(it => it.waiting).under(tray).limit(max_read_in_order) {
    if capability.covers(row.value().submission.needs) { return row.key() }
  }

  // Those came back after the printer had started. Thousands may have, so this reads only the first
  // of each thickness that fits.
  var candidates = List<(Size, StatementId)>()
  var thinnest = 1
  while Sheets.of(thinnest) is some(sheets) {
    found = state.statements
      .all_by(it => it.waiting_by_sheets)
      .from((tray, sheets))
      .through((tray, capability.sheets))
      .limit(1)
      .to_list()
    (id, candidate) = found.first() else break
    candidates.push((candidate.position, id))
    thinnest = candidate.submission.needs.sheets + 1
  }

  (_, id) = candidates.min() else panic("a printer only stays with a tray that it can go on with")
  id
}

// Gives the printer its next job. Save this change before sending any of it.
pub fn deal(edit state: State, session: PrinterSession) -> Dispatch? {
  // What's sent is a new job of this printer's, with the pages that are kept for its statement.
  claim if succeeds and result is some(dispatch) {
    (old state).jobs.row(dispatch.job) is none
      and state.jobs.row(dispatch.job) is some(record)
      and record.printer == session.printer
      and (old state).kept_pages(record.statement) is some(kept)
      and identical(kept, dispatch.envelope)
  }

  printer = printer_for(state, session)
  tray = try ready_tray(state, printer)
  id = next_statement(state, tray, printer.capability)

  job = Job { id: state.next_job(), printer: session.printer }
  state.jobs.insert(job.id, JobRecord { statement: id, printer: job.printer })
  statement = state.edit_statement(id, it => it.deal(job, printer.capability))
  if statement.submission.tray != tray { panic("the index has only this tray's under its name") }
  state.edit_tray(tray, it => { it.printer = job.printer })
  state.printers.put(job.printer, Printer { ..printer, last_tray: tray })

  Dispatch { job: job.id, tray, position: statement.position, envelope: state.pages(id) }
}
