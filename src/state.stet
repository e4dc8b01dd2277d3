// The stored data. The rules that every change to it has to follow are in state_rules.stet.
part state_rules

import server/saved_state
import server/store
import ./cutter { Envelope }
import ./statements { Job, Statement }
import ./stops { Kind, Stop, StopKey, Target }
import ./terms { Format, JobId, Name, Person, PrinterName, Sheets, StatementId, Stock, TrayName }
import ./trays { Tally, Tray }

// One connection of the producer.
pub data ProducerSession { id: Text }

// One connection of one printer.
pub data PrinterSession { printer: PrinterName, id: Text }

pub data Printer {
  session: PrinterSession,
  capability: Format,
  last_tray: TrayName? = none,  // The tray of its latest job.
  first_job: JobId = 1,         // Jobs with lower numbers were made before it signed in.
}

pub data JobRecord {
  statement: StatementId,
  printer: PrinterName,
  is_destroyed: Bool = false,  // The relay has told a person that they may shred it.
}

// The first `sheets` sheets of a job that was written off have to be destroyed.
pub data Scrap { job: Job, statement: StatementId, sheets: Sheets }

// The last sheet that a printer began. Sheet 0 means that it jammed just before that job.
pub data LastSheet { job: JobId, sheet: Size }

// A printer's word that it has jammed, and where, if it knows.
pub data Jam { session: PrinterSession, last: LastSheet? }

// Thicknesses are grouped in bands of this many, so that a search needn't try each one.
pub const band_width = 32

pub data TrayIndexes {
  printer: store.Index<PrinterName>,
  unclaimed: store.Index<(Stock, Int, Int)>,  // Those that need a printer, by number.
  unclaimed_by_band: store.Index<(Stock, Int, Int)>,
  unfinished: store.Index<TrayName>,
  finished: store.Index<Int>,
}

pub TrayIndexes is store.Indexes<TrayName, Tray> {
  fn add_keys(edit self, name: TrayName, tray: Tray) {
    if tray.stage is :open | :ended { @unfinished.add(name) }
    if tray.stage is :finished(serial) { @finished.add(serial) }
    if tray.printer is some(printer) {
      @printer.add(printer)
    } else if tray.is_ready() {
      sheets = tray.sheets_to_start()
      @unclaimed.add((tray.needs.stock, sheets, tray.number))
      @unclaimed_by_band.add((tray.needs.stock, sheets / band_width, tray.number))
    }
  }
}

pub data StatementIndexes {
  tray: store.Index<(TrayName, Size)>,
  waiting: store.Index<(TrayName, Size)>,  // Those that can be dealt, so none that's stopped.
  waiting_by_sheets: store.Index<(TrayName, Sheets, Size)>,  // The same, thinnest first.
  printing: store.Index<(PrinterName, JobId)>,
  held: store.Index<JobId>,
  buffered: store.Index<Int>,  // Adds up the bytes of the pages that are kept, all under the key 0.
  unconfirmed: store.Index<PrinterName>,  // Those that are printing or held.
}

pub StatementIndexes is store.Indexes<StatementId, Statement> {
  fn add_keys(edit self, _id: StatementId, statement: Statement) {
    place = (statement.submission.tray, statement.position)
    @tray.add(place)
    if not statement.fate.is_final() { @buffered.add_amount(0, statement.submission.bytes) }
    match statement.fate {
      :waiting => if not statement.is_stopped {
        @waiting.add(place)
        @waiting_by_sheets.add((place.0, statement.submission.needs.sheets, place.1))
      }
      :printing(job) => {
        @printing.add((job.printer, job.id))
        @unconfirmed.add(job.printer)
      }
      :held(job) | :disputed(job) => {
        @held.add(job.id)
        @unconfirmed.add(job.printer)
      }
      :sealed(_) | :withdrawn => {}
    }
  }
}

pub type State {
  pub printers: store.Table<PrinterName, Printer> = store.Table(),  // Those that are signed in.
  pub trays: store.Table<TrayName, Tray, store.InMemory, TrayIndexes> = store.Table(),
  pub open_tray: TrayName? = none,  // The one that the producer is filling.
  trays_finished: Int = 0,
  pub scrap: store.Table<JobId, Scrap> = store.Table(),  // Until a person has destroyed it.
  pub readonly stops: store.Table<StopKey, Stop> = store.Table(),

  // The latest to sign in, under the key 0. No connection outlasts a restart, so it isn't saved.
  producer: store.Table<Int, ProducerSession, store.Unsaved> = store.Table(),

  // These aren't records, but notes that tell the rules why a change was made. There's one for each
  // printer's latest JAM, one for the latest DESTROYED and one for the latest RESUME.
  jam_notes: store.Table<PrinterName, Jam, store.Unsaved> = store.Table(),
  destroy_note: store.Table<JobId, Person, store.Unsaved> = store.Table(),
  resume_note: store.Table<StopKey, Stop, store.Unsaved> = store.Table(),

  // These are kept for good, so that a statement that's sent in again is recognized.
  pub readonly statements: store.Table<StatementId, Statement, store.OnDisk, StatementIndexes> =
    store.Table(),
  pub jobs: store.Table<JobId, JobRecord, store.OnDisk> = store.Table(),

  // A statement's pages are kept only while it may have to be printed.
  envelopes: store.Table<StatementId, Envelope, store.OnDisk> = store.Table(),
}

pub State is store.Tables

pub const database = saved_state.Database<State>.new()

pub fn State.new() -> State { State {} }

// ## The producer

pub fn State.replace_producer(edit self, session: ProducerSession) {
  claim every other: ProducerSession { @is_producer(other) == (other == session) }

  @producer.put(0, session)
}

pub fn State.is_producer(self, session: ProducerSession) -> Bool { @producer.get(0) == session }

// ## Jobs, jams and scrap

pub fn State.next_job(self) -> JobId { @jobs.size() + 1 }

pub fn State.note_jam(edit self, jam: Jam) { @jam_notes.put(jam.session.printer, jam) }

pub spec fn State.has_jammed(self, before: State, jam: Jam) -> Bool {
  printer = jam.session.printer
  @jam_notes.row(printer) == jam
    and before.printers.row(printer)?.session == jam.session
    and @printers.row(printer) is none
}

pub fn State.is_destroyed(self, job: JobId) -> Bool { @jobs.get(job)?.is_destroyed == true }

// Marks the job for good, and tells the rules that this change is a person's DESTROYED.
pub fn State.mark_destroyed(edit self, job: JobId, person: Person) {
  @destroy_note.clear()
  @destroy_note.put(job, person)
  _ = @jobs.update(job, record => { record.is_destroyed = true })
}

// ## Trays

pub fn State.tray(self, name: TrayName) -> Tray {
  @trays.get(name) else panic("a tray is never removed")
}

// Whether the tray's printer should stay with it. One that's thinner than the tray declared may be
// left with only reprints or resumed statements that it can't fill.
pub fn State.has_more_for(self, printer: Printer, name: TrayName, tray: Tray) -> Bool {
  claim if result and tray.stage is :open { printer.capability.sheets >= tray.needs.sheets }

  if printer.capability.covers(tray.needs) { return tray.has_more_to_come() }
  if tray.stage is not :ended or not tray.is_ready() { return false }
  waiting = @statements.all_by(it => it.waiting_by_sheets).under(name)
  waiting.through((name, printer.capability.sheets)).limit(1).count() > 0
}

// Edits a tray. It then lets go of a printer that has no more to do for it, and finishes if it can.
pub fn State.edit_tray(edit self, name: TrayName, make_edit: fn(edit Tray)) {
  var tray = @tray(name)
  make_edit(edit tray)
  if tray.tally.printing == 0 and tray.printer is some(owner) {
    printer = @printers.get(owner) else panic("a tray's printer is signed in")
    if not @has_more_for(printer, name, tray) or @is_stopped(:printer, owner) {
      tray.printer = none
    }
  }

  if tray.stage is :ended and tray.is_complete() {
    @trays_finished += 1
    tray.stage = :finished(@trays_finished)
    if replace(edit tray.is_stopped, false) { @stops.remove(Target { kind: :tray, name }.key()) }
  }

  tray.thickest_left = if tray.is_left_over() { @thickest_waiting(name) } else { none }
  @trays.put(name, tray)
}

// Applies `edit_tray`'s rules to trays that haven't themselves changed.
pub fn State.refresh_trays(edit self, names: [TrayName]) {
  for name in names {
    invariant keeps_trays(old self, self)
    invariant keeps_stops(old self, self)

    @edit_tray(name, _ => {})
  }
}

// Those that were saved by a build that didn't keep `thickest_left`.
pub fn State.unmeasured_trays(self) -> List<TrayName> {
  @trays.all_by(it => it.unclaimed).keys().filter(name => {
    tray = @tray(name)
    tray.is_left_over() and tray.thickest_left is none
  })
}

fn State.thickest_waiting(self, name: TrayName) -> Sheets {
  waiting = @statements.all_by(it => it.waiting_by_sheets).under(name)
  [thickest] = waiting.reversed().limit(1).values()
    else panic("the tray's tally says that a statement is waiting")
  thickest.submission.needs.sheets
}

// ## Statements

pub fn State.statement(self, id: StatementId) -> Statement {
  @statements.get(id) else panic("a statement is never removed")
}

pub fn State.has_pages(self, id: StatementId) -> Bool { @envelopes.has(id) }

// This is the only way for another module to read pages, and main.stet says who may call it.
pub fn State.pages(self, id: StatementId) -> Envelope {
  @envelopes.get(id) else panic("a statement has its pages until its fate is final")
}

pub spec fn State.kept_pages(self, id: StatementId) -> Envelope? { @envelopes.row(id) }

pub fn State.buffered_bytes(self) -> Size { @statements.sum_by(it => it.buffered, 0) }

pub fn State.add_statement(edit self, take statement: Statement, take envelope: Envelope) {
  id = copy envelope.id
  if @is_stopped(:statement, id) { statement.stop() }
  @edit_tray(statement.submission.tray, tray => tray.tally.add(statement, 1))
  @statements.insert(id, statement)
  @envelopes.insert(id, envelope)
}

// Edits a statement, keeps its stop and its tray's tally in step, and returns it as it is
// afterward.
pub fn State.edit_statement<E>(
  edit self,
  id: StatementId,
  make_edit: fn(edit Statement) fails E,
) -> Statement fails E {
  earlier = @statement(id)
  var statement = copy earlier
  make_edit(edit statement)
  if statement.is_stopped and statement.fate.is_final() {
    statement.resume()
    @stops.remove(Target { kind: :statement, name: id }.key())
  }

  @statements.put(id, statement)
  if statement.fate.is_final() { @envelopes.remove(id) }
  @edit_tray(statement.submission.tray, tray => {
    tray.tally.add(earlier, -1)
    tray.tally.add(statement, 1)
  })

  statement
}

// ## Stops

pub fn State.is_stopped(self, kind: Kind, name: Name) -> Bool {
  @stops.has(Target { kind, name }.key())
}

// A stop that's already there stays as it is.
pub fn State.add_stop(edit self, target: Target, person: Person?) {
  if @stops.has(target.key()) { return }
  @stops.insert(target.key(), Stop { person })
  name = target.name
  match target.kind {
    // This frees each of its trays, unless some of that is printing.
    :printer => @refresh_trays(@trays.all_with_key(it => it.printer, name).keys())
    :statement => if @statements.has(name) { _ = @edit_statement(name, it => it.stop()) }
    :tray => if @trays.has(name) {
      @edit_tray(name, it => { it.is_stopped = true })
    }
  }
}

// This tells the rules that the change is a person's RESUME.
pub fn State.lift_stop(edit self, target: Target) {
  claim @stops.row(target.key()) is none
  claim if (old self).stages_are_right() {
    every key: StopKey {
      key == target.key() or @stops.row(key) == (old @stops).row(key)
    }
  }

  claim if (old @stops).row(target.key()) is none { identical(self, old self) }
  claim moves_no_paper(old self, self)

  stop = @stops.get(target.key()) else return
  @resume_note.clear()
  @resume_note.put(target.key(), stop)
  @stops.remove(target.key())
  name = target.name
  match target.kind {
    :printer => {}
    :statement => if @statements.has(name) { _ = @edit_statement(name, it => it.resume()) }
    :tray => if @trays.has(name) {
      @edit_tray(name, it => { it.is_stopped = false })
    }
  }
}
