// These break each of the store's rules on purpose.
import ./fixtures { add_printer, add_tray, envelope, keeps_rules, take_jobs }
import ./recovery
import ./rejection { Rejection }

// North has sealed ann, bob is held, north is printing cy, and di is waiting.
fn is_allowed(make_edit: fn(edit State) fails Rejection) -> Bool {
  var before = State()
  add_tray(edit before, "t1", ["ann", "bob", "cy", "di"])
  north = add_printer(edit before, "north")
  _ = add_printer(edit before, "south")
  _ = take_jobs(edit before, north, most: 3)
  _ = recovery.record_report(edit before, north, 1, :sealed)
  _ = recovery.record_report(edit before, north, 2, :unsure)

  var after = copy before
  make_edit(edit after)
  keeps_rules(before, after)
}

fn reset(edit state: State, id: StatementId) {
  statement = state.statement(id)
  state.statements.put(id, Statement(statement.submission, statement.position))
}

fn force_job(edit state: State, id: StatementId, printer: PrinterName) {
  reset(edit state, id)
  state.jobs.put(4, JobRecord { statement: id, printer })
  _ = state.edit_statement(id, it => it.deal(Job { id: 4, printer }, it.submission.needs))
}

test "a statement can't be forgotten, or go back to waiting once it's sealed or held" {
  expect not is_allowed(state => state.statements.remove("di"))
  expect not is_allowed(state => reset(edit state, "ann"))
  expect not is_allowed(state => reset(edit state, "bob"))
}

test "a statement's pages can't be dropped early, changed, or kept as another's" {
  expect not is_allowed(state => state.envelopes.remove("bob"))
  expect not is_allowed(state => state.envelopes.put("di", envelope("di", 2)))
  expect not is_allowed(state => state.envelopes.put("ed", envelope("zoe")))
}

test "a job needs a waiting statement, and its tray's printer has to be capable" {
  expect is_allowed(state => force_job(edit state, "di", "north"))
  expect not is_allowed(state => force_job(edit state, "cy", "north"))
  expect not is_allowed(state => force_job(edit state, "di", "south"))
  for capability in [Format { stock: "a4", sheets: 2 }, Format { stock: "blue", sheets: 3 }] {
    expect not is_allowed(state => {
      _ = state.printers.update("north", printer => { printer.capability = capability })
      force_job(edit state, "di", "north")
    })
  }
}

test "a tray can't leave a printer that's printing it" {
  expect not is_allowed(state => state.edit_tray("t1", tray => { tray.printer = "south" }))
}
