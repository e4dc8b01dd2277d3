// The stored data, and the rules that every change to it has to follow.
import server/saved_state
import server/store
import ./cutter { Envelope }
import ./statements { Job, Statement }
import ./terms { Format, JobId, Person, PrinterName, Sheets, StatementId, Stock, TrayName }
import ./trays { Tally, Tray }

// One connection of one printer.
pub data Session { printer: PrinterName, id: Text }

pub data Printer {
  session: Session,
  capability: Format,
  last_tray: TrayName? = none,  // The tray of its latest job.
}

pub data JobRecord { statement: StatementId, printer: PrinterName }

// The first `sheets` sheets of a job that was written off have to be destroyed.
pub data Scrap { job: Job, statement: StatementId, sheets: Sheets }

// The last sheet that a printer began. Sheet 0 means that it stopped just before that job.
pub data LastSheet { job: JobId, sheet: Size }

// A printer's word that it has stopped, and where, if it knows.
pub data Jam { session: Session, last: LastSheet? }

pub data TrayIndexes {
  printer: store.Index<PrinterName>,
  unclaimed: store.Index<(Stock, Sheets, Int)>,  // Those that need a printer, by number.
  unfinished: store.Index<TrayName>,
  finished: store.Index<Int>,
}

pub TrayIndexes is store.Indexes<TrayName, Tray> {
  fn add_keys(edit self, name: TrayName, tray: Tray) {
    if tray.stage is :open | :ended { @unfinished.add(name) }
    if tray.stage is :finished(serial) { @finished.add(serial) }
    if tray.printer is some(printer) {
      @printer.add(printer)
    } else if tray.tally.waiting > 0 {
      @unclaimed.add((tray.needs.stock, tray.needs.sheets, tray.number))
    }
  }
}

pub data StatementIndexes {
  tray: store.Index<(TrayName, Size)>,
  waiting: store.Index<(TrayName, Size)>,
  printing: store.Index<(PrinterName, JobId)>,
  held: store.Index<JobId>,
  buffered: store.Index<Int>,  // Adds up the bytes of the pages that are kept, all under the key 0.
  unconfirmed: store.Index<PrinterName>,  // Those that are printing or held.
}

pub StatementIndexes is store.Indexes<StatementId, Statement> {
  fn add_keys(edit self, _id: StatementId, statement: Statement) {
    place = (statement.submission.tray, statement.position)
    @tray.add(place)
    if not statement.fate.is_final() { @buffered.add_amount(0, statement.submission.bytes) }
    match statement.fate {
      :waiting => @waiting.add(place)
      :printing(job) => {
        @printing.add((job.printer, job.id))
        @unconfirmed.add(job.printer)
      }
      :held(job) | :disputed(job) => {
        @held.add(job.id)
        @unconfirmed.add(job.printer)
      }
      :sealed(_) | :withdrawn => {}
    }
  }
}

pub type State {
  pub printers: store.Table<PrinterName, Printer> = store.Table(),  // Those that are signed in.
  pub trays: store.Table<TrayName, Tray, store.InMemory, TrayIndexes> = store.Table(),
  pub open_tray: TrayName? = none,  // The one that the producer is filling.
  trays_finished: Int = 0,
  pub scrap: store.Table<JobId, Scrap> = store.Table(),  // Until a person has destroyed it.

  // These are only here to tell the rules why a change was made.
  jams: store.Table<PrinterName, Jam, store.Unsaved> = store.Table(),    // Each printer's latest.
  destroyed: store.Table<JobId, Person, store.Unsaved> = store.Table(),  // The latest job alone.

  // These are kept for good, so that a statement that's sent in again is recognized.
  pub readonly statements: store.Table<StatementId, Statement, store.OnDisk, StatementIndexes> =
    store.Table(),
  pub jobs: store.Table<JobId, JobRecord, store.OnDisk> = store.Table(),

  // A statement's pages are kept only while it may have to be printed.
  envelopes: store.Table<StatementId, Envelope, store.OnDisk> = store.Table(),
}

pub State is store.Tables

pub const database = saved_state.Database<State>.new()

pub fn State.new() -> State { State {} }

pub State is saved_state.Stored {
  // This runs after every change, and nothing is saved if a rule is broken.
  fn rules(before: State, after: State, edit tx: saved_state.Tx) {
    none_is_lost = after.statements.all_changes(before.statements, (_, was, now) => {
      was is none or (now?.submission == was?.submission and now?.position == was?.position)
    })

    kept_none_is_lost =
      tx.keeps_rule("an accepted statement is never removed, replaced or moved", none_is_lost)
    proved require kept_none_is_lost

    new_are_whole = after.statements.all_changes(before.statements, (id, was, now) => {
      if was is none and now is some(statement) {
        is_sound_arrival(before, after, id, statement)
      } else {
        true
      }
    })

    kept_new_are_whole = tx.keeps_rule(
      "a new statement has its pages, and waits at the end of an open tray that it fits",
      new_are_whole,
    )
    proved require kept_new_are_whole

    pages_are_fixed = after.envelopes.all_changes(before.envelopes, (id, _, now) => {
      match now {
        some(envelope) => envelope.id == id
          and not before.statements.has(id)
          and after.statements.get(id)?.submission.needs.sheets == envelope.sheets
        none => after.statements.get(id) is some(statement) and statement.fate.is_final()
      }
    })

    kept_pages_are_fixed =
      tx.keeps_rule("a statement keeps its own pages until its fate is final", pages_are_fixed)
    proved require kept_pages_are_fixed

    sealed_for_good = after.statements.all_changes(before.statements, (_, was, now) => {
      was?.fate is not some(:sealed(_) | :withdrawn) or now?.fate == was?.fate
    })

    kept_sealed_for_good = tx.keeps_rule(
      "a sealed statement stays sealed, and a withdrawn one withdrawn",
      sealed_for_good,
    )
    proved require kept_sealed_for_good

    holds_last = after.statements.all_changes(before.statements, (_, was, now) => {
      if was is some(earlier) and now is some(later) { respects_hold(earlier, later) } else { true }
    })

    kept_holds_last = tx.keeps_rule("only a person can release a held statement", holds_last)
    proved require kept_holds_last

    jam_comes_first = after.statements.all_changes(before.statements, (_, was, now) => {
      if was?.fate is some(:printing(job)) {
        now?.fate.job() == job
          or (now?.fate is some(:waiting) and jam_at(before, after, job) is not none)
      } else {
        true
      }
    })

    kept_jam_comes_first = tx.keeps_rule(
      "only a jam at its printer takes back a statement that's printing",
      jam_comes_first,
    )
    proved require kept_jam_comes_first

    spoiled_are_named = after.statements.all_changes(before.statements, (id, was, now) => {
      if was is some(earlier) and now is some(later) {
        names_spoiled_sheets(before, after, id, earlier, later)
      } else {
        true
      }
    })

    kept_spoiled_are_named =
      tx.keeps_rule("a job that's given up has its sheets put on the scrap list", spoiled_are_named)
    proved require kept_spoiled_are_named

    scrap_stays = after.scrap.all_changes(before.scrap, (job, was, now) => {
      was is none or now is not none or after.destroyed.has(job) or is_to_be_checked(after, job)
    })

    kept_scrap_stays = tx.keeps_rule(
      "scrap stays listed until a person has destroyed it or has to look at it",
      scrap_stays,
    )
    proved require kept_scrap_stays

    fates_have_jobs = after.statements.all_changes(before.statements, (id, was, now) => {
      match now?.fate {
        some(:printing(job)) => was?.fate == now?.fate
          or (not before.jobs.has(job.id) and after.jobs.get(job.id)?.statement == id)
        some(:sealed(job)) => was?.fate.job() == job
        else => true
      }
    })

    kept_fates_have_jobs = tx.keeps_rule(
      "a statement is printed only as a new job, and sealed only as the job that it had",
      fates_have_jobs,
    )
    proved require kept_fates_have_jobs

    jobs_are_sound = after.jobs.all_changes(before.jobs, (id, was, now) => {
      was is none and now is some(record) and is_sound_job(before, after, id, record)
    })

    kept_jobs_are_sound = tx.keeps_rule(
      "a job sends a waiting statement to its tray's printer, which can do it",
      jobs_are_sound,
    )
    proved require kept_jobs_are_sound

    trays_advance = after.trays.all_changes(before.trays, (_, was, now) => {
      now is some(tray) and is_sound_step(was, tray)
    })

    kept_trays_advance = tx.keeps_rule(
      "a tray finishes once, just when it's ended and has nothing unsettled",
      trays_advance,
    )
    proved require kept_trays_advance

    trays_stay = after.trays.all_changes(before.trays, (_, was, now) => {
      was?.printer is none or now?.printer == was?.printer or now?.tally.printing == 0
    })

    tx.guard_rule("a tray doesn't leave a printer that's still printing it", trays_stay)

    lost_are_held = after.printers.all_changes(before.printers, (name, was, now) => {
      now?.session == was?.session
        or after.statements.all_by(it => it.printing).under(name).limit(1).count() == 0
    })

    tx.guard_rule("nothing is left printing when its printer's session ends", lost_are_held)

    mail_is_spared = after.statements.all_changes(before.statements, (_, _, now) => {
      if now?.fate is some(:sealed(job)) { not after.scrap.has(job.id) } else { true }
    })
      and after.scrap.all_changes(before.scrap, (_, _, now) => {
        if now is some(scrap) {
          after.statements.get(scrap.statement)?.fate != some(:sealed(scrap.job))
        } else {
          true
        }
      })

    tx.guard_rule("an envelope that's to be mailed isn't on the scrap list", mail_is_spared)

    scrap_only_grows = after.scrap.all_changes(before.scrap, (_, was, now) => {
      if was is some(earlier) and now is some(later) {
        later.sheets >= earlier.sheets and later == Scrap { ..earlier, sheets: later.sheets }
      } else {
        true
      }
    })

    tx.guard_rule("an entry on the scrap list never comes to name less", scrap_only_grows)

    // These are only proved. Checking the tallies too, by `totals_match`, slowed a run by 5%.
    if not tx.skips_proof {
      proved require if before.tallies_are_right() { after.tallies_are_right() }
      proved require if before.stages_are_right() { after.stages_are_right() }
    }
  }
}

// Each tray's tally counts its statements, and a tray that doesn't exist has none.
pub spec fn State.tallies_are_right(self) -> Bool {
  every name: TrayName {
    tally = @trays.row(name)?.tally else Tally {}
    tally.waiting
        == @statements.sum(it => one_if(it.submission.tray == name and it.fate is :waiting))
      and tally.printing
        == @statements.sum(it => one_if(it.submission.tray == name and it.fate is :printing(_)))
      and tally.held == @statements.sum(
        it => one_if(it.submission.tray == name and it.fate is :held(_) | :disputed(_))
      )
      and tally.sealed
        == @statements.sum(it => one_if(it.submission.tray == name and it.fate is :sealed(_)))
      and tally.withdrawn
        == @statements.sum(it => one_if(it.submission.tray == name and it.fate is :withdrawn))
  }
}

spec fn one_if(condition: Bool) -> Int {
  if condition { 1 } else { 0 }
}

spec fn State.stages_are_right(self) -> Bool {
  every name: TrayName {
    if @trays.row(name) is some(tray) { suits_stage(tray) }
  }
}

pub proof fn trays_start_right() {
  claim State {}.tallies_are_right() and State {}.stages_are_right()
}

// No manifest goes out while one of its envelopes may yet be printed, or is in doubt.
pub proof fn finished_tray_is_settled(state: State, id: StatementId) {
  require state.tallies_are_right() and state.stages_are_right()
  claim if state.statements.row(id) is some(statement) {
    state.trays.row(statement.submission.tray) is some(tray)
      and (statement.fate.is_final() or tray.stage is :open | :ended)
  }

  if state.statements.row(id) is some(statement) {
    name = statement.submission.tray
    row_is_in_sum(state, id, it => one_if(it.submission.tray == name and it.fate is :waiting))
    row_is_in_sum(state, id, it => one_if(it.submission.tray == name and it.fate is :printing(_)))
    row_is_in_sum(
      state,
      id,
      it => one_if(it.submission.tray == name and it.fate is :held(_) | :disputed(_)),
    )
    row_is_in_sum(state, id, it => one_if(it.submission.tray == name and it.fate is :sealed(_)))
    row_is_in_sum(state, id, it => one_if(it.submission.tray == name and it.fate is :withdrawn))
  }
}

proof fn row_is_in_sum(state: State, id: StatementId, amount: pure fn(Statement) -> Int) {
  require every statement: Statement { amount(statement) >= 0 }
  claim if state.statements.row(id) is some(statement) {
    state.statements.sum(amount) >= amount(statement)
  }
}

// What a loop that edits statements or trays has to keep true for the rules on trays.
pub spec fn keeps_trays(before: State, after: State) -> Bool {
  steps_are_sound = every name: TrayName {
    match (before.trays.row(name), after.trays.row(name)) {
      (some(was), some(now)) => is_sound_step(was, now)
        and (now.stage == was.stage or (was.stage is :ended and now.stage is :finished(_)))
      (was, now) => was is none and now is none
    }
  }

  steps_are_sound and if before.tallies_are_right() { after.tallies_are_right() }
}

fn is_sound_arrival(before: State, after: State, id: StatementId, statement: Statement) -> Bool {
  tray = before.trays.get(statement.submission.tray) else return false
  needs = statement.submission.needs
  after.has_pages(id)
    and statement.fate is :waiting
    and tray.stage is :open
    and statement.position == tray.tally.total() + 1
    and needs.stock == tray.needs.stock
    and needs.sheets <= tray.needs.sheets
}

fn is_sound_step(was: Tray?, now: Tray) -> Bool {
  earlier = was else return now.stage is :open
  is_forward = match (earlier.stage, now.stage) {
    (:open | :ended, :ended | :finished(_)) | (:finished(_), :acknowledged) => true
    (from, to) => from == to
  }

  is_forward and now.needs == earlier.needs and (suits_stage(now) or not suits_stage(earlier))
}

fn suits_stage(tray: Tray) -> Bool {
  is_settled = tray.tally.waiting == 0 and tray.tally.printing == 0 and tray.tally.held == 0
  match tray.stage {
    :open => true
    :ended => not is_settled
    :finished(_) | :acknowledged => is_settled
  }
}

fn respects_hold(was: Statement, now: Statement) -> Bool {
  was.fate is not :held(_) | :disputed(_)
    or now.fate is :held(_) | :disputed(_) | :sealed(_)
    or now.decided_by.size > was.decided_by.size
}

// The jam by which this change ended the session of a job's printer, if it did.
fn jam_at(before: State, after: State, job: Job) -> Jam? {
  jam = try after.jams.get(job.printer)
  printer = try before.printers.get(job.printer)
  if jam.session == printer.session and not after.printers.has(job.printer) { jam } else { none }
}

// Any of a job's sheets may exist, unless a jam says that its printer stopped short of them.
fn names_spoiled_sheets(
  before: State,
  after: State,
  id: StatementId,
  was: Statement,
  now: Statement,
) -> Bool {
  job = was.fate.job() else return true
  if now.fate.job() == job { return true }
  count = match after.scrap.get(job.id) {
    some(scrap) if scrap.job == job and scrap.statement == id => scrap.sheets
    else => 0
  }

  if count >= was.submission.needs.sheets { return true }
  last = jam_at(before, after, job)?.last else return false
  was.fate is :printing(_) and (job.id, count + 1) > (last.job, last.sheet)
}

fn is_to_be_checked(state: State, job: JobId) -> Bool {
  record = state.jobs.get(job) else return false
  state.statements.get(record.statement)?.fate.job_to_check()?.id == job
}

fn is_sound_job(before: State, after: State, id: JobId, record: JobRecord) -> Bool {
  was = before.statements.get(record.statement) else return false
  now = after.statements.get(record.statement) else return false
  printer = after.printers.get(record.printer) else return false
  tray = after.trays.get(was.submission.tray) else return false
  was.fate is :waiting
    and now.fate == :printing(Job { id, printer: record.printer })
    and printer.capability.stock == was.submission.needs.stock
    and printer.capability.sheets >= was.submission.needs.sheets
    and tray.printer == record.printer
}

// ## Jams and scrap

pub fn State.note_jam(edit self, jam: Jam) { @jams.put(jam.session.printer, jam) }

pub spec fn State.has_jammed(self, before: State, jam: Jam) -> Bool {
  printer = jam.session.printer
  @jams.row(printer) == jam
    and before.printers.row(printer)?.session == jam.session
    and @printers.row(printer) is none
}

pub fn State.note_destroyed(edit self, job: JobId, person: Person) {
  @destroyed.clear()
  @destroyed.put(job, person)
}

// ## Trays

pub fn State.tray(self, name: TrayName) -> Tray {
  @trays.get(name) else panic("a tray is never removed")
}

// Edits a tray. It then lets go of a printer that has no more to do for it, and finishes if it can.
pub fn State.edit_tray(edit self, name: TrayName, make_edit: fn(edit Tray)) {
  var tray = @tray(name)
  make_edit(edit tray)
  if not tray.has_more_to_come() and tray.tally.printing == 0 { tray.printer = none }
  if tray.stage is :ended and tray.is_complete() {
    @trays_finished += 1
    tray.stage = :finished(@trays_finished)
  }

  @trays.put(name, tray)
}

// ## Statements

pub fn State.statement(self, id: StatementId) -> Statement {
  @statements.get(id) else panic("a statement is never removed")
}

pub fn State.has_pages(self, id: StatementId) -> Bool { @envelopes.has(id) }

// This is the only way for another module to read pages, and main.stet says who may call it.
pub fn State.pages(self, id: StatementId) -> Envelope {
  @envelopes.get(id) else panic("a statement has its pages until its fate is final")
}

pub spec fn State.kept_pages(self, id: StatementId) -> Envelope? { @envelopes.row(id) }

pub fn State.buffered_bytes(self) -> Size { @statements.sum_by(it => it.buffered, 0) }

pub fn State.add_statement(edit self, take statement: Statement, take envelope: Envelope) {
  @edit_tray(statement.submission.tray, tray => tray.tally.add(statement.fate, 1))
  id = copy envelope.id
  @statements.insert(id, statement)
  @envelopes.insert(id, envelope)
}

// Edits a statement, keeps its tray's tally in step, and returns it as it is afterward.
pub fn State.edit_statement<E>(
  edit self,
  id: StatementId,
  make_edit: fn(edit Statement) fails E,
) -> Statement fails E {
  var statement = @statement(id)
  earlier_fate = statement.fate
  make_edit(edit statement)
  @statements.put(id, statement)
  if statement.fate.is_final() { @envelopes.remove(id) }
  @edit_tray(statement.submission.tray, tray => {
    tray.tally.add(earlier_fate, -1)
    tray.tally.add(statement.fate, 1)
  })

  statement
}
