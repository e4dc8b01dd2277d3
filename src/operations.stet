// What a person on the floor can ask and decide.
import ./listings { listing, scrap_line, statement_line, tray_contents }
import ./recovery
import ./rejection { Rejection }
import ./state { moves_no_paper, Printer, Scrap, State }
import ./statements { Decision, Fate, Statement }
import ./stops { kind_named, Stop, StopKey, Target }
import ./terms { JobId, Person, Sheets, StatementId, TrayName }
import ./trays { Tray }

const page_size = 1_000

pub type Query =
  | printers
  | trays(after: TrayName?)
  | held(after: JobId?)
  | scrap(after: JobId?)
  | stops(after: Target?)
  | tray(TrayName)
  | statement(StatementId)

pub type Command =
  | found(JobId)
  | reprint(JobId)
  | withdraw(StatementId)
  | destroyed(job: JobId, counted: Sheets?)

pub fn answer(state: State, query: Query) -> Text {
  lines: List<Text> = match query {
    :printers => state.printers.all().values().map(printer_line)
    :trays(after) => {
      rows = state.trays.all_by(it => it.unfinished).after(after).limit(page_size)
      rows.map(row => tray_line(row.key(), row.value()))
    }
    :held(after) => {
      rows = state.statements.all_by(it => it.held).after(after).limit(page_size)
      rows.map(row => statement_line(row.key(), row.value()))
    }
    :scrap(after) => state.scrap.all().after(after).limit(page_size).values().map(scrap_line)
    :stops(after) => {
      rows = state.stops.all().after(after.map(target => target.key())).limit(page_size)
      rows.map(row => stop_line(state, row.key(), row.value()))
    }
    :tray(name) => if state.trays.has(name) {
      tray_contents(state, name)
    } else {
      fail Rejection.missing
    }
    :statement(id) => [statement_line(id, state.statements.get(id) else fail Rejection.missing)]
  }

  listing("OK", lines)
}

fn printer_line(printer: Printer) -> Text {
  "{printer.session.printer} {printer.capability.stock} {printer.capability.sheets}"
}

fn tray_line(name: TrayName, tray: Tray) -> Text {
  stage = if tray.stage is :open { "open" } else { "ended" }
  tally = tray.tally
  "{name} {tray.needs.stock} {tray.needs.sheets} {stage} {tray.printer else "-"}"
    + " waiting={tally.waiting} printing={tally.printing} held={tally.held}"
    + " sealed={tally.sealed} withdrawn={tally.withdrawn}"
}

fn stop_line(state: State, key: StopKey, stop: Stop) -> Text {
  (word, name) = key
  is_unseen = match (kind_named(word) else panic("a stop's key begins with its kind")) {
    :printer => false
    :statement => not state.statements.has(name)
    :tray => not state.trays.has(name)
  }

  "{word} {name} {stop.person else "-"}{if is_unseen { " unseen" } else { "" }}"
}

// The fate of the statement that this job was for.
spec fn fate_behind(state: State, job: JobId) -> Fate? {
  record = try state.jobs.row(job)
  state.statements.row(record.statement)?.fate
}

spec fn sheets_listed(state: State, job: JobId) -> Int { state.scrap.row(job)?.sheets else 0 }

// Returns the sheets that now have to be destroyed.
pub fn run(edit state: State, command: Command, person: Person) -> List<Scrap> {
  claim before State.mark_destroyed(_, job, _) { command is :destroyed(id, _) and id == job }

  // Each decision leaves the statement as the person said, so one that's found isn't sent again.
  claim if succeeds {
    match command {
      :found(id) => fate_behind(state, id) is some(:sealed(job)) and job.id == id
      :reprint(id) => fate_behind(state, id) is some(:waiting)
      :withdraw(id) => state.statements.row(id)?.fate is some(:withdrawn)
      :destroyed(id, _) => fate_behind(state, id) == fate_behind(old state, id)
    }
  }

  // The relay never agrees that an envelope is destroyed while it may be counted as mailed.
  claim if succeeds and command is :destroyed(id, _) { fate_behind(state, id)?.job()?.id != id }

  // Once it has agreed, that's on record.
  claim if succeeds and command is :destroyed(id, _) { state.jobs.row(id)?.is_destroyed == true }

  // No more sheets leave the scrap list than the person counted, and none of another job's.
  claim if command is :destroyed(id, some(counted)) {
    every job: JobId {
      sheets_listed(old state, job) - sheets_listed(state, job)
        <= if job == id { counted } else { 0 }
    }
  }

  // A job that was given up can always be destroyed, unless it's listed with another count.
  claim if command is :destroyed(id, counted)
      and fate_behind(old state, id) is some(fate)
      and fate.job()?.id != id {
    listed = sheets_listed(old state, id)
    if counted is some(sheets) and listed != 0 and listed != sheets {
      fails Rejection.count and identical(state, old state)
    } else {
      succeeds and sheets_listed(state, id) == 0
    }
  }

  match command {
    :found(job) => decide(edit state, statement_of(state, job), :found(job), person)
    :reprint(job) => decide(edit state, statement_of(state, job), :reprint(job), person)
    :withdraw(id) => decide(edit state, id, :withdraw, person)
    :destroyed(job, counted) => {
      if counted is some(sheets)
          and state.scrap.get(job) is some(scrap)
          and scrap.sheets != sheets {
        fail Rejection.count
      }

      statement = state.statement(statement_of(state, job))
      if statement.fate.job()?.id == job { fail Rejection.not_scrap }
      state.mark_destroyed(job, person)
      state.scrap.remove(job)
      []
    }
  }
}

fn statement_of(state: State, job: JobId) -> StatementId {
  record = state.jobs.get(job) else fail Rejection.no_job
  record.statement
}

fn decide(edit state: State, id: StatementId, decision: Decision, person: Person) -> List<Scrap> {
  statement = state.statements.get(id) else fail Rejection.missing
  _ = state.edit_statement(id, it => it.decide(decision, person))
  if decision is :found(_) { return [] }
  job = statement.fate.job_to_check() else return []
  [recovery.write_off(edit state, job, id, statement.submission.needs.sheets)]
}

// ## Stops

// Returns a line for each statement that the stop is too late for, by job number. `printers` names
// those that have a token.
pub fn stop(edit state: State, target: Target, person: Person, printers: [Text]) -> List<Text> {
  claim if succeeds and (old state).stages_are_right() { state.stops.row(target.key()) is not none }
  claim if fails or (old state).stops.row(target.key()) is not none { identical(state, old state) }
  claim moves_no_paper(old state, state)

  name = target.name
  match target.kind {
    :printer => if not printers.has(name) { fail Rejection.missing }
    :statement => if state.statements.get(name)?.fate.is_final() == true { fail Rejection.finished }
    :tray => if state.trays.get(name)?.stage is some(:finished(_) | :acknowledged) {
      fail Rejection.finished
    }
  }

  state.add_stop(target, person)
  unconfirmed_lines(state, target)
}

fn unconfirmed_lines(state: State, target: Target) -> List<Text> {
  name = target.name
  var rows: List<(StatementId, Statement)> = match target.kind {
    :printer => state.statements.all_with_key(it => it.unconfirmed, name).to_list()
    :statement => state.statements.get_all([name])
    :tray => state.statements.all_by(it => it.tray).under(name).to_list()
  }

  rows.retain(((_, statement)) => statement.fate is :printing(_) | :held(_) | :disputed(_))
  rows.sort_by(((_, statement)) => statement.fate.job()?.id else panic("those all have jobs"))
  rows.map(((id, statement)) => statement_line(id, statement))
}
