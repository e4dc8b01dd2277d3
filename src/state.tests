// These break each of the store's rules on purpose.
import ./fixtures { add_printer, add_tray, envelope, fill, resume, rule_broken_by, stop, take_jobs }
import ./intake
import ./operations
import ./recovery
import ./rejection { Rejection }
import ./statements { Submission }
import ./trays { Stage }

const north = PrinterSession { printer: "north", id: "first" }

// North has sealed ann, bob is held, north is printing cy, and di is waiting.
fn busy_relay() -> State {
  var state = State()
  add_tray(edit state, "t1", ["ann", "bob", "cy", "di"])
  _ = add_printer(edit state, "north")
  _ = add_printer(edit state, "south")
  _ = take_jobs(edit state, north, most: 3)
  _ = recovery.record_report(edit state, north, 1, :sealed)
  _ = recovery.record_report(edit state, north, 2, :unsure)
  state
}

fn broken_rule(before: State, make_edit: fn(edit State) fails Rejection) -> Text? {
  var after = copy before
  make_edit(edit after)
  rule_broken_by(before, after)
}

fn is_allowed(make_edit: fn(edit State) fails Rejection) -> Bool {
  broken_rule(busy_relay(), make_edit) is none
}

// Whether the first rule that the change breaks has these words in its name.
fn State.breaks(self, words: Str, make_edit: fn(edit State) fails Rejection) -> Bool {
  broken_rule(self, make_edit) is some(name) and name.contains(words)
}

fn breaks(words: Str, make_edit: fn(edit State) fails Rejection) -> Bool {
  busy_relay().breaks(words, make_edit)
}

fn reset(edit state: State, id: StatementId) {
  statement = state.statement(id)
  state.statements.put(id, Statement(statement.submission, statement.position))
}

fn force_job(edit state: State, id: StatementId, printer: PrinterName) {
  reset(edit state, id)
  state.jobs.put(4, JobRecord { statement: id, printer })
  _ = state.edit_statement(id, it => it.deal(Job { id: 4, printer }, it.submission.needs))
}

test "a statement can't be forgotten, or go back to waiting once it's sealed or held" {
  expect not is_allowed(state => state.statements.remove("di"))
  expect not is_allowed(state => reset(edit state, "ann"))
  expect not is_allowed(state => reset(edit state, "bob"))
}

test "a statement's pages can't be dropped early, changed, or kept as another's" {
  expect not is_allowed(state => state.envelopes.remove("bob"))
  expect not is_allowed(state => state.envelopes.put("di", envelope("di", 2)))
  expect not is_allowed(state => state.envelopes.put("ed", envelope("zoe")))
}

test "a job needs a waiting statement, and its tray's printer has to be capable" {
  expect is_allowed(state => force_job(edit state, "di", "north"))
  expect not is_allowed(state => force_job(edit state, "cy", "north"))
  expect not is_allowed(state => force_job(edit state, "di", "south"))
  for capability in [Format { stock: "a4", sheets: 2 }, Format { stock: "blue", sheets: 3 }] {
    expect not is_allowed(state => {
      _ = state.printers.update("north", printer => { printer.capability = capability })
      force_job(edit state, "di", "north")
    })
  }
}

test "a printer that's thinner than a tray declared can only have a job of it once it's ended" {
  var relay = busy_relay()
  fill(edit relay, "t2", [], sheets: 4)
  _ = intake.submit(edit relay, "t2", envelope("ed"), buffer_bytes: 1 << 30)
  _ = relay.trays.update("t2", tray => { tray.printer = "south" })
  expect relay.breaks("thinner", state => force_job(edit state, "ed", "south"))
  intake.end_tray(edit relay, "t2", 1)
  expect broken_rule(relay, state => force_job(edit state, "ed", "south")) is none
}

test "a job can't be made for what's stopped" {
  (kind, name) = each([(Kind.printer, "north"), (Kind.statement, "di"), (Kind.tray, "t1")])
  var stopped = busy_relay()
  _ = stop(edit stopped, kind, name)
  expect stopped.breaks("stopped", state => force_job(edit state, "di", "north"))
}

test "a stop can't be dropped or changed, but only lifted" {
  var stopped = busy_relay()
  target = each([
    Target { kind: :printer, name: "north" },
    Target { kind: :statement, name: "di" },
    Target { kind: :tray, name: "t1" },
  ])
  _ = stop(edit stopped, target.kind, target.name)
  expect broken_rule(stopped, state => resume(edit state, target.kind, target.name)) is none
  expect stopped.breaks("stop lasts", state => state.stops.remove(target.key()))
  expect stopped.breaks("stop lasts", state => state.stops.put(target.key(), Stop { person: none }))
}

test "a tray can't leave a printer that's printing it" {
  expect not is_allowed(state => state.edit_tray("t1", tray => { tray.printer = "south" }))
}

test "a statement that's printing can't be taken back without a jam of its printer's session" {
  for jammed in [
    none,
    some(PrinterSession { printer: "south", id: "first" }),
    some(PrinterSession { ..north, id: "earlier" }),
  ] {
    expect breaks("only a jam", state => {
      _ = recovery.record_jam(edit state, north, none)
      state.jam_notes.remove("north")
      if jammed is some(session) { state.note_jam(Jam { session, last: none }) }
    })
  }

  // A jam ends the session.
  expect breaks("only a jam", state => {
    state.note_jam(Jam { session: north, last: LastSheet { job: 3, sheet: 0 } })
    _ = state.edit_statement("cy", it => it.take_back())
  })
}

test "a printer can't be signed out or replaced while a statement is printing there" {
  expect breaks("left printing", state => state.printers.remove("north"))
  expect breaks("left printing", state => {
    _ = state.printers.update("north", printer => { printer.session.id = "second" })
  })
}

// Has the scrap list name this many of a job's sheets.
fn relist(edit state: State, job: JobId, sheets: Size) {
  if sheets == 0 { return state.scrap.remove(job) }
  scrap = state.scrap.get(job) else panic("it was listed")
  state.scrap.put(job, Scrap { ..scrap, sheets })
}

test "a jam has to name every sheet that may have been begun" {
  cases: List<(LastSheet?, Size)> = [
    (none, 3),
    (LastSheet { job: 3, sheet: 1 }, 1),
    (LastSheet { job: 3, sheet: 3 }, 3),
  ]
  for (last, begun) in cases {
    expect is_allowed(state => { _ = recovery.record_jam(edit state, north, last) })
    expect breaks("given up", state => {
      _ = recovery.record_jam(edit state, north, last)
      relist(edit state, 3, begun - 1)
    })
  }
}

test "a jam can't spare a sheet by naming a job of an earlier session" {
  var redialed = busy_relay()
  again = add_printer(edit redialed, "north", session_id: "second")
  expect take_jobs(edit redialed, again) == ["di"]
  stale = LastSheet { job: each(1..=3), sheet: 0 }
  expect broken_rule(redialed, state => { _ = recovery.record_jam(edit state, again, stale) })
    is none
  expect redialed.breaks("given up", state => {
    _ = recovery.record_jam(edit state, again, stale)
    relist(edit state, 4, 2)
  })
}

test "a reprint or a withdrawal has to name all of the held job's sheets, as that statement's" {
  command: operations.Command = each(:reprint(2), :withdraw("bob"))
  expect is_allowed(state => { _ = operations.run(edit state, command, "olga") })
  for sheets in 0..3 {
    expect breaks("given up", state => {
      _ = operations.run(edit state, command, "olga")
      relist(edit state, 2, sheets)
    })
  }

  expect breaks("given up", state => {
    _ = operations.run(edit state, command, "olga")
    _ = state.scrap.update(2, scrap => { scrap.statement = "ann" })
  })
}

test "sheets can't leave the scrap list unless a person has destroyed them" {
  var jammed = busy_relay()
  _ = operations.run(edit jammed, :reprint(2), "olga")
  _ = recovery.record_jam(edit jammed, north, none)
  expect jammed.breaks("stays listed", state => state.scrap.remove(3))
  expect jammed.breaks("name less", state => relist(edit state, 3, 2))
  expect jammed.breaks("stays listed", state => {
    _ = operations.run(edit state, :destroyed(2, none), "olga")
    state.scrap.remove(3)
  })
}

test "a destroyed job can't be disputed or forgotten, and one that counts can't be destroyed" {
  var shredded = busy_relay()
  _ = operations.run(edit shredded, :reprint(2), "olga")
  expect shredded.breaks("record only changes", state => {
    _ = state.jobs.update(2, record => { record.is_destroyed = true })
  })

  _ = operations.run(edit shredded, :destroyed(2, none), "olga")
  expect shredded.breaks("destroyed job", state => {
    _ = state.edit_statement("bob", it => it.record(Job { id: 2, printer: "north" }, :sealed))
  })

  expect shredded.breaks("record only changes", state => state.jobs.remove(2))
  expect shredded.breaks("record only changes", state => {
    _ = state.jobs.update(2, record => { record.is_destroyed = false })
  })

  for job in 1..=3 {
    expect breaks("destroyed job", state => state.mark_destroyed(job, "olga"))
  }
}

test "a sealed envelope can't be named for destruction, nor sealed while it's named" {
  expect breaks("to be mailed", state => {
    _ = recovery.write_off(edit state, Job { id: 1, printer: "north" }, "ann", 3)
  })

  var listed = busy_relay()
  _ = recovery.write_off(edit listed, Job { id: 2, printer: "north" }, "bob", 3)
  expect listed.breaks("to be mailed", state => {
    _ = operations.run(edit state, :found(2), "olga")
  })
}

test "a statement can't be printed or sealed without a job of its own, or come back once withdrawn" {
  job = Job { id: each(3, 4), printer: "north" }
  expect breaks("only as", state => {
    _ = state.edit_statement("di", it => it.deal(job, it.submission.needs))
  })

  expect breaks("only as", state => {
    _ = state.edit_statement("di", it => {
      it.deal(job, it.submission.needs)
      it.record(job, :sealed)
    })
  })

  var withdrawn = busy_relay()
  _ = operations.run(edit withdrawn, :withdraw("di"), "olga")
  expect withdrawn.breaks("withdrawn", state => reset(edit state, "di"))
}

// Tray t2 is open, and has ed.
fn filling_relay() -> State {
  var state = busy_relay()
  fill(edit state, "t2", ["ed"])
  state
}

fn arrival(
  tray: TrayName = "t2",
  position: Size = 2,
  stock: Stock = "a4",
  sheets: Sheets = 3,
) -> Statement {
  Statement(
    Submission { tray, needs: Format { stock, sheets }, bytes: 30, digest: [0; 32] },
    position,
  )
}

test "a new statement needs all of its pages, and the next place in an open tray that it fits" {
  relay = filling_relay()
  expect broken_rule(relay, state => state.add_statement(arrival(), envelope("flo", 3))) is none
  expect relay.breaks("its own pages", state => state.add_statement(arrival(), envelope("flo", 2)))
  expect relay.breaks("new statement", state => {
    state.add_statement(arrival(), envelope("flo", 3))
    state.envelopes.remove("flo")
  })

  for wrong in [
    arrival("t1", 5),
    arrival(position: 1),
    arrival(position: 3),
    arrival(stock: "blue"),
    arrival(sheets: 4),
  ] {
    pages = envelope("flo", wrong.submission.needs.sheets)
    expect relay.breaks("new statement", state => state.add_statement(wrong, pages))
  }

  expect relay.breaks(
    "moved",
    state => state.statements.put("ed", Statement(state.statement("ed").submission, 2)),
  )
}

fn set_stage(edit state: State, name: TrayName, stage: Stage) {
  _ = state.trays.update(name, tray => { tray.stage = stage })
}

test "a tray can't finish early, stay unfinished, skip its manifest or go back" {
  for stage in [Stage.open, :finished(1), :acknowledged] {
    expect breaks("finishes once", state => set_stage(edit state, "t1", stage))
  }

  var settled = filling_relay()
  _ = operations.run(edit settled, :withdraw("ed"), "olga")
  for stage in [Stage.ended, :acknowledged] {
    expect settled.breaks("finishes once", state => set_stage(edit state, "t2", stage))
  }

  intake.end_tray(edit settled, "t2", 1)
  for stage in [Stage.open, :ended, :finished(2)] {
    expect settled.breaks("finishes once", state => set_stage(edit state, "t2", stage))
  }

  fill(edit settled, "empty", [])
  expect settled.breaks("finishes once", state => state.trays.remove("empty"))
}
