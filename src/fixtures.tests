// Helpers for the tests that work on a plain State.
import server/saved_state
import ./cutter { Cutter, Envelope, Label, Page }
import ./dealing
import ./intake
import ./operations
import ./recovery
import ./state { PrinterSession, State }
import ./stops { Kind, Target }
import ./terms { Format, Name, Sheets, StatementId, TrayName }

// Each page is ten bytes.
pub fn envelope(id: StatementId, sheets: Sheets = 1) -> Envelope {
  envelope_of(id, List.filled(sheets, "ten bytes."))
}

pub fn envelope_of(id: StatementId, contents: [Text]) -> Envelope {
  var stream = Cutter()
  for at, content in contents {
    label = Label { statement: id, number: at + 1, total: contents.size }
    if stream.add(Page { label, content: copy content.bytes }) is some(whole) { return whole }
  }

  panic("the last page completes it")
}

// Opens a tray, or returns to it, and adds statements that are all as thick as it allows.
pub fn fill(edit state: State, tray: TrayName, ids: [Str], sheets: Sheets = 3, stock: Name = "a4") {
  intake.open_tray(edit state, tray, Format { stock, sheets })
  for id in ids {
    _ = intake.submit(edit state, tray, envelope(id, sheets), buffer_bytes: 1 << 30)
  }
}

pub fn add_tray(
  edit state: State,
  tray: TrayName,
  ids: [Str],
  sheets: Sheets = 3,
  stock: Name = "a4",
) {
  fill(edit state, tray, ids, sheets, stock)
  intake.end_tray(edit state, tray, state.tray(tray).tally.total())
}

// Adds an ended a4 tray that declares 9 sheets, whatever its statements have.
pub fn add_mixed_tray(edit state: State, tray: TrayName, contents: [(Str, Sheets)]) {
  fill(edit state, tray, [], sheets: 9)
  for (id, sheets) in contents {
    _ = intake.submit(edit state, tray, envelope(id, sheets), buffer_bytes: 1 << 30)
  }

  intake.end_tray(edit state, tray, contents.size)
}

pub fn add_printer(
  edit state: State,
  name: Name,
  sheets: Sheets = 3,
  stock: Name = "a4",
  session_id: Str = "first",
) -> PrinterSession {
  session = PrinterSession { printer: name, id: session_id }
  recovery.sign_in(edit state, session, Format { stock, sheets })
  session
}

// Deals up to `most` statements to a printer, and returns their ids.
pub fn take_jobs(edit state: State, session: PrinterSession, most: Int = 1_000) -> List<Text> {
  var ids = List<Text>()
  while ids.size < most and dealing.deal(edit state, session) is some(dispatch) {
    ids.push(dispatch.envelope.id)
  }

  ids
}

// Returns the lines for what it's too late for.
pub fn stop(edit state: State, kind: Kind, name: Name) -> List<Text> {
  operations.stop(edit state, Target { kind, name }, "olga", printers: [name])
}

pub fn resume(edit state: State, kind: Kind, name: Name) { state.lift_stop(Target { kind, name }) }

// The name of the first rule that a change breaks.
pub fn rule_broken_by(before: State, after: State) -> Text? {
  var tx = saved_state.fake_tx("", Moment.epoch())
  saved_state.run_rules(before, after, edit tx)
  tx.broken_rule.map(broken => "{broken.text()}")
}
