// The rules that every change to the stored data has to follow, by subject.
//
// Each named rule is checked as the relay runs. One that uses `keeps_rule` is also proved, by the
// `proved require` after it, so use that if you can. Such a proof assumes nothing about the rows
// that were there before. A rule that needs more uses `guard_rule`, and its comment says why.
part of state

pub State is saved_state.Stored {
  // This runs after every change, and nothing is saved if a rule is broken.
  fn rules(before: State, after: State, edit tx: saved_state.Tx) {
    statement_rules(before, after, edit tx)
    fate_rules(before, after, edit tx)
    job_rules(before, after, edit tx)
    scrap_rules(before, after, edit tx)
    tray_rules(before, after, edit tx)
    stop_rules(before, after, edit tx)

    // These are about all of the rows, so they're proved and never checked. Each is true of an
    // empty store, and every change keeps it true. Checking the tallies by `totals_match` slowed a
    // run by 5%.
    if not tx.skips_proof {
      proved require if before.tallies_are_right() { after.tallies_are_right() }
      proved require if before.stages_are_right() { after.stages_are_right() }
      proved require if before.mails_nothing_destroyed() { after.mails_nothing_destroyed() }
      proved require if before.stops_are_marked() { after.stops_are_marked() }
    }
  }
}

// ## Statements and their pages

inline fn statement_rules(before: State, after: State, edit tx: saved_state.Tx) {
  none_is_lost = after.statements.all_changes(before.statements, (_, was, now) => {
    was is none or (now?.submission == was?.submission and now?.position == was?.position)
  })

  kept_none_is_lost =
    tx.keeps_rule("an accepted statement is never removed, replaced or moved", none_is_lost)
  proved require kept_none_is_lost

  new_are_whole = after.statements.all_changes(before.statements, (id, was, now) => {
    if was is none and now is some(statement) {
      is_sound_arrival(before, after, id, statement)
    } else {
      true
    }
  })

  kept_new_are_whole = tx.keeps_rule(
    "a new statement has its pages, and waits at the end of an open tray that it fits",
    new_are_whole,
  )
  proved require kept_new_are_whole

  pages_are_fixed = after.envelopes.all_changes(before.envelopes, (id, _, now) => {
    match now {
      some(envelope) => envelope.id == id
        and not before.statements.has(id)
        and after.statements.get(id)?.submission.needs.sheets == envelope.sheets
      none => after.statements.get(id) is some(statement) and statement.fate.is_final()
    }
  })

  kept_pages_are_fixed =
    tx.keeps_rule("a statement keeps its own pages until its fate is final", pages_are_fixed)
  proved require kept_pages_are_fixed
}

fn is_sound_arrival(before: State, after: State, id: StatementId, statement: Statement) -> Bool {
  tray = before.trays.get(statement.submission.tray) else return false
  needs = statement.submission.needs
  after.has_pages(id)
    and statement.fate is :waiting
    and tray.stage is :open
    and statement.position == tray.tally.total() + 1
    and needs.stock == tray.needs.stock
    and needs.sheets <= tray.needs.sheets
}

// ## Fates

inline fn fate_rules(before: State, after: State, edit tx: saved_state.Tx) {
  sealed_for_good = after.statements.all_changes(before.statements, (_, was, now) => {
    was?.fate is not some(:sealed(_) | :withdrawn) or now?.fate == was?.fate
  })

  kept_sealed_for_good =
    tx.keeps_rule("a sealed statement stays sealed, and a withdrawn one withdrawn", sealed_for_good)
  proved require kept_sealed_for_good

  holds_last = after.statements.all_changes(before.statements, (_, was, now) => {
    if was is some(earlier) and now is some(later) { respects_hold(earlier, later) } else { true }
  })

  kept_holds_last = tx.keeps_rule("only a person can release a held statement", holds_last)
  proved require kept_holds_last

  jam_comes_first = after.statements.all_changes(before.statements, (_, was, now) => {
    if was?.fate is some(:printing(job)) {
      now?.fate.job() == job
        or (now?.fate is some(:waiting) and jam_at(before, after, job) is not none)
    } else {
      true
    }
  })

  kept_jam_comes_first = tx.keeps_rule(
    "only a jam at its printer takes back a statement that's printing",
    jam_comes_first,
  )
  proved require kept_jam_comes_first

  lost_are_held = after.printers.all_changes(before.printers, (name, was, now) => {
    now?.session == was?.session
      or after.statements.all_by(it => it.printing).under(name).limit(1).count() == 0
  })

  // Not proved: a proof can't tell which rows are in the index of a table on disk.
  tx.guard_rule("nothing is left printing when its printer's session ends", lost_are_held)
}

fn respects_hold(was: Statement, now: Statement) -> Bool {
  was.fate is not :held(_) | :disputed(_)
    or now.fate is :held(_) | :disputed(_) | :sealed(_)
    or now.decided_by.size > was.decided_by.size
}

// The jam by which this change ended the session of a job's printer, if it did.
fn jam_at(before: State, after: State, job: Job) -> Jam? {
  jam = try after.jam_notes.get(job.printer)
  printer = try before.printers.get(job.printer)
  if jam.session == printer.session and not after.printers.has(job.printer) { jam } else { none }
}

// ## Jobs

inline fn job_rules(before: State, after: State, edit tx: saved_state.Tx) {
  fates_have_jobs = after.statements.all_changes(before.statements, (id, was, now) => {
    match now?.fate {
      some(:printing(job)) => was?.fate == now?.fate
        or (not before.jobs.has(job.id) and after.jobs.get(job.id)?.statement == id)
      some(:sealed(job)) => was?.fate.job() == job
      else => true
    }
  })

  kept_fates_have_jobs = tx.keeps_rule(
    "a statement is printed only as a new job, and sealed only as the job that it had",
    fates_have_jobs,
  )
  proved require kept_fates_have_jobs

  jobs_are_sound = after.jobs.all_changes(before.jobs, (id, was, now) => {
    was is not none or (now is some(record) and is_sound_job(before, after, id, record))
  })

  kept_jobs_are_sound = tx.keeps_rule(
    "a job sends a waiting statement to its tray's printer, which can do it",
    jobs_are_sound,
  )
  proved require kept_jobs_are_sound

  open_trays_fit = after.jobs.all_changes(before.jobs, (_, was, now) => {
    was is not none or (now is some(record) and not is_too_thin(before, record))
  })

  kept_open_trays_fit = tx.keeps_rule(
    "an open tray never goes to a printer that's thinner than it declared",
    open_trays_fit,
  )
  proved require kept_open_trays_fit

  jobs_are_fixed = after.jobs.all_changes(before.jobs, (id, was, now) => {
    if was is some(earlier) and now != was {
      now == JobRecord { ..earlier, is_destroyed: true } and after.destroy_note.has(id)
    } else {
      true
    }
  })

  kept_jobs_are_fixed =
    tx.keeps_rule("a job's record only changes when a person destroys it", jobs_are_fixed)
  proved require kept_jobs_are_fixed

  destroyed_are_void = after.statements.all_changes(before.statements, (_, was, now) => {
    if now?.fate.job() is some(job) {
      was?.fate.job() == job or not after.is_destroyed(job.id)
    } else {
      true
    }
  })
    and after.jobs.all_changes(before.jobs, (id, _, now) => {
      if now is some(record) and record.is_destroyed {
        after.statements.get(record.statement)?.fate.job()?.id != id
      } else {
        true
      }
    })

  kept_destroyed_are_void =
    tx.keeps_rule("a destroyed job is never printing, held or sealed", destroyed_are_void)
  proved require kept_destroyed_are_void
}

fn is_sound_job(before: State, after: State, id: JobId, record: JobRecord) -> Bool {
  was = before.statements.get(record.statement) else return false
  now = after.statements.get(record.statement) else return false
  printer = after.printers.get(record.printer) else return false
  tray = after.trays.get(was.submission.tray) else return false
  was.fate is :waiting
    and now.fate == :printing(Job { id, printer: record.printer })
    and printer.capability.stock == was.submission.needs.stock
    and printer.capability.sheets >= was.submission.needs.sheets
    and tray.printer == record.printer
}

fn is_too_thin(state: State, record: JobRecord) -> Bool {
  statement = state.statements.get(record.statement) else return false
  tray = state.trays.get(statement.submission.tray) else return false
  printer = state.printers.get(record.printer) else return false
  tray.stage is :open and printer.capability.sheets < tray.needs.sheets
}

// Any job that is or may be counted as mailed is its statement's own, and hasn't been destroyed.
spec fn State.mails_nothing_destroyed(self) -> Bool {
  every id: StatementId {
    if @statements.row(id)?.fate
        is some(:printing(job) | :held(job) | :disputed(job) | :sealed(job)) {
      @jobs.row(job.id) is some(record) and record.statement == id and not record.is_destroyed
    }
  }
}

pub proof fn jobs_start_right() { claim State {}.mails_nothing_destroyed() }

// ## Scrap

inline fn scrap_rules(before: State, after: State, edit tx: saved_state.Tx) {
  spoiled_are_named = after.statements.all_changes(before.statements, (id, was, now) => {
    if was is some(earlier) and now is some(later) {
      names_spoiled_sheets(before, after, id, earlier, later)
    } else {
      true
    }
  })

  kept_spoiled_are_named =
    tx.keeps_rule("a job that's given up has its sheets put on the scrap list", spoiled_are_named)
  proved require kept_spoiled_are_named

  scrap_stays = after.scrap.all_changes(before.scrap, (job, was, now) => {
    was is none or now is not none or after.destroy_note.has(job) or is_to_be_checked(after, job)
  })

  kept_scrap_stays = tx.keeps_rule(
    "scrap stays listed until a person has destroyed it or has to look at it",
    scrap_stays,
  )
  proved require kept_scrap_stays

  scrap_only_grows = after.scrap.all_changes(before.scrap, (_, was, now) => {
    if was is some(earlier) and now is some(later) {
      later.sheets >= earlier.sheets and later == Scrap { ..earlier, sheets: later.sheets }
    } else {
      true
    }
  })

  // Not proved: it needs to know that no earlier entry names more sheets than its statement has.
  tx.guard_rule("an entry on the scrap list never comes to name less", scrap_only_grows)

  mail_is_spared = after.statements.all_changes(before.statements, (_, _, now) => {
    if now?.fate is some(:sealed(job)) { not after.scrap.has(job.id) } else { true }
  })
    and after.scrap.all_changes(before.scrap, (_, _, now) => {
      if now is some(scrap) {
        after.statements.get(scrap.statement)?.fate != some(:sealed(scrap.job))
      } else {
        true
      }
    })

  // Not proved: it needs to know that a job that's printing, held or sealed wasn't already listed.
  tx.guard_rule("an envelope that's to be mailed isn't on the scrap list", mail_is_spared)
}

// Any of a job's sheets may exist, unless a jam says that its printer didn't reach them. Only a job
// of the session that jammed can say that.
fn names_spoiled_sheets(
  before: State,
  after: State,
  id: StatementId,
  was: Statement,
  now: Statement,
) -> Bool {
  job = was.fate.job() else return true
  if now.fate.job() == job { return true }
  count = match after.scrap.get(job.id) {
    some(scrap) if scrap.job == job and scrap.statement == id => scrap.sheets
    else => 0
  }

  if count >= was.submission.needs.sheets { return true }
  last = jam_at(before, after, job)?.last else return false
  printer = before.printers.get(job.printer) else return false
  was.fate is :printing(_)
    and last.job >= printer.first_job
    and (job.id, count + 1) > (last.job, last.sheet)
}

fn is_to_be_checked(state: State, job: JobId) -> Bool {
  record = state.jobs.get(job) else return false
  state.statements.get(record.statement)?.fate.job_to_check()?.id == job
}

// ## Trays

inline fn tray_rules(before: State, after: State, edit tx: saved_state.Tx) {
  trays_advance = after.trays.all_changes(before.trays, (_, was, now) => {
    now is some(tray) and is_sound_step(was, tray)
  })

  kept_trays_advance = tx.keeps_rule(
    "a tray finishes once, just when it's ended and has nothing unsettled",
    trays_advance,
  )
  proved require kept_trays_advance

  trays_stay = after.trays.all_changes(before.trays, (_, was, now) => {
    was?.printer is none or now?.printer == was?.printer or now?.tally.printing == 0
  })

  // Not proved: it needs to know that all that's printing of a tray is at that tray's printer.
  tx.guard_rule("a tray doesn't leave a printer that's still printing it", trays_stay)
}

fn is_sound_step(was: Tray?, now: Tray) -> Bool {
  earlier = was else return now.stage is :open
  is_forward = match (earlier.stage, now.stage) {
    (:open | :ended, :ended | :finished(_)) | (:finished(_), :acknowledged) => true
    (from, to) => from == to
  }

  is_forward and now.needs == earlier.needs and (suits_stage(now) or not suits_stage(earlier))
}

fn suits_stage(tray: Tray) -> Bool {
  is_settled = tray.tally.waiting == 0 and tray.tally.printing == 0 and tray.tally.held == 0
  match tray.stage {
    :open => true
    :ended => not is_settled
    :finished(_) | :acknowledged => is_settled
  }
}

spec type Column = waiting | printing | held | sealed | withdrawn

// What a statement should add to one column of this tray's tally.
spec fn share(statement: Statement, tray: TrayName, column: Column) -> Int {
  own: Column = match statement.fate {
    :waiting => :waiting
    :printing(_) => :printing
    :held(_) | :disputed(_) => :held
    :sealed(_) => :sealed
    :withdrawn => :withdrawn
  }

  if statement.submission.tray == tray and own == column { 1 } else { 0 }
}

spec fn dealable_share(statement: Statement, tray: TrayName) -> Int {
  if statement.is_stopped { 0 } else { share(statement, tray, :waiting) }
}

// Each tray's tally counts its statements, and a tray that doesn't exist has none.
spec fn State.tallies_are_right(self) -> Bool {
  every name: TrayName {
    tally = @trays.row(name)?.tally else Tally {}
    tally.waiting == @statements.sum(it => share(it, name, :waiting))
      and tally.waiting - tally.stopped == @statements.sum(it => dealable_share(it, name))
      and tally.printing == @statements.sum(it => share(it, name, :printing))
      and tally.held == @statements.sum(it => share(it, name, :held))
      and tally.sealed == @statements.sum(it => share(it, name, :sealed))
      and tally.withdrawn == @statements.sum(it => share(it, name, :withdrawn))
  }
}

pub spec fn State.stages_are_right(self) -> Bool {
  every name: TrayName {
    if @trays.row(name) is some(tray) { suits_stage(tray) }
  }
}

pub proof fn trays_start_right() {
  claim State {}.tallies_are_right() and State {}.stages_are_right()
}

// No manifest goes out while one of its envelopes may yet be printed, or is in doubt.
pub proof fn finished_tray_is_settled(state: State, id: StatementId) {
  require state.tallies_are_right() and state.stages_are_right()
  claim if state.statements.row(id) is some(statement) {
    state.trays.row(statement.submission.tray) is some(tray)
      and (statement.fate.is_final() or tray.stage is :open | :ended)
  }

  if state.statements.row(id) is some(statement) {
    name = statement.submission.tray
    row_is_in_sum(state, id, it => share(it, name, :waiting))
    row_is_in_sum(state, id, it => share(it, name, :printing))
    row_is_in_sum(state, id, it => share(it, name, :held))
    row_is_in_sum(state, id, it => share(it, name, :sealed))
    row_is_in_sum(state, id, it => share(it, name, :withdrawn))
  }
}

proof fn row_is_in_sum(state: State, id: StatementId, amount: pure fn(Statement) -> Int) {
  require every statement: Statement { amount(statement) >= 0 }
  claim if state.statements.row(id) is some(statement) {
    state.statements.sum(amount) >= amount(statement)
  }
}

// What a loop that edits statements or trays has to keep true for the rules on trays.
pub spec fn keeps_trays(before: State, after: State) -> Bool {
  steps_are_sound = every name: TrayName {
    match (before.trays.row(name), after.trays.row(name)) {
      (some(was), some(now)) => is_sound_step(was, now)
        and (now.stage == was.stage or (was.stage is :ended and now.stage is :finished(_)))
      (was, now) => was is none and now is none
    }
  }

  steps_are_sound and if before.tallies_are_right() { after.tallies_are_right() }
}

// ## Stops

inline fn stop_rules(before: State, after: State, edit tx: saved_state.Tx) {
  stops_are_obeyed = after.jobs.all_changes(before.jobs, (_, was, now) => {
    was is not none or (now is some(record) and not is_barred(before, record))
  })

  // This is proved too, but only given that the marks were right, which `keeps_rule` can't say.
  tx.guard_rule("nothing that's stopped gets a new job", stops_are_obeyed)
  if not tx.skips_proof {
    proved require if before.stops_are_marked() { stops_are_obeyed }
  }

  stops_last = after.stops.all_changes(before.stops, (key, was, now) => {
    was is none or (now is none and (after.resume_note.has(key) or is_over(after, key)))
  })

  kept_stops_last =
    tx.keeps_rule("a stop lasts until it's lifted, or what it stops is finished", stops_last)
  proved require kept_stops_last
}

fn is_barred(state: State, record: JobRecord) -> Bool {
  statement = state.statements.get(record.statement) else return false
  state.is_stopped(:printer, record.printer)
    or state.is_stopped(:statement, record.statement)
    or state.is_stopped(:tray, statement.submission.tray)
}

fn is_over(state: State, key: StopKey) -> Bool {
  (word, name) = key
  (word == Kind.statement.word
      and state.statements.get(name)?.fate is some(:sealed(_) | :withdrawn))
    or (word == Kind.tray.word
      and state.trays.get(name)?.stage is some(:finished(_) | :acknowledged))
}

// Dealing goes by the marks in the rows, and they agree with the stops that STOPS lists.
pub spec fn State.stops_are_marked(self) -> Bool {
  statements_agree = every id: StatementId {
    if @statements.row(id) is some(statement) {
      statement.is_stopped == (@stops.row((Kind.statement.word, id)) is not none)
    }
  }

  statements_agree and every name: TrayName {
    if @trays.row(name) is some(tray) {
      tray.is_stopped == (@stops.row((Kind.tray.word, name)) is not none)
    }
  }
}

pub proof fn stops_start_right() { claim State {}.stops_are_marked() }

// However many of a tray's statements are stopped, it's ready while any other is waiting.
pub proof fn stopped_statements_hold_up_no_tray(state: State, id: StatementId) {
  require state.tallies_are_right() and state.stops_are_marked()
  claim if state.statements.row(id) is some(statement)
      and statement.fate is :waiting
      and state.stops.row((Kind.statement.word, id)) is none
      and state.stops.row((Kind.tray.word, statement.submission.tray)) is none {
    state.trays.row(statement.submission.tray) is some(tray) and tray.is_ready()
  }

  if state.statements.row(id) is some(statement) {
    row_is_in_sum(state, id, it => dealable_share(it, statement.submission.tray))
  }
}

// What a loop that settles no statement has to keep true for the rule that stops last.
pub spec fn keeps_stops(before: State, after: State) -> Bool {
  every key: StopKey {
    after.stops.row(key) == before.stops.row(key)
      or (before.stops.row(key) is none and key.0 != Kind.tray.word)
      or (after.stops.row(key) is none
        and key.0 == Kind.tray.word
        and after.trays.row(key.1)?.stage is some(:finished(_) | :acknowledged))
  }
}

// No statement's fate changes, and no tray changes hands, except to be freed when none is printing.
pub spec fn moves_no_paper(before: State, after: State) -> Bool {
  fates_stay = every id: StatementId {
    after.statements.row(id)?.fate == before.statements.row(id)?.fate
  }

  fates_stay and every name: TrayName {
    now = after.trays.row(name)
    now?.printer == before.trays.row(name)?.printer
      or (now?.printer is none and now?.tally.printing == 0)
  }
}
