// Random runs. They keep track of the paper itself, from nothing but what the relay says, and look
// at what goes in the mail.
import random
import ./dealing
import ./fixtures { add_mixed_tray, add_printer, envelope, rule_broken_by, stop }
import ./intake
import ./listings { listing, statement_line }
import ./manifests
import ./operations
import ./recovery
import ./state { LastSheet, Scrap, PrinterSession, State }
import ./statements { Report }
import ./stops { Kind, Target }
import ./terms { Format, JobId, Name, PrinterName, Sheets, StatementId, TrayName }

// What became of one job.
data Paper {
  statement: StatementId,
  tray: TrayName,
  printer: PrinterName,
  session: PrinterSession,
  sheets: Size,
  printed: Size = 0,  // It's 0 again once they're destroyed.
  was_sealed: Bool = false,
  is_given_up: Bool = false,   // A jam or a person has let its statement be sent again.
  is_destroyed: Bool = false,  // DESTROYED has got OK.
  is_mailed: Bool = false,
}

fn Paper.is_envelope(self) -> Bool { @was_sealed and @printed == @sheets }

data Machine {
  name: PrinterName,
  capability: Format,
  session: PrinterSession? = none,
  jobs: List<JobId> = [],  // Those that it's still working on.
  last_sheet: LastSheet? = none,
  unreported: List<(JobId, Report)> = [],
  past_jobs: List<JobId> = [],
}

data Mailroom {
  rng: random.Rng,
  relay: State = State(),

  // One name begins with another, so that a walk by prefix would mix up their jobs.
  machines: List<Machine> = [
    Machine { name: "a4", capability: Format { stock: "a4", sheets: 3 } },
    Machine { name: "a4-thin", capability: Format { stock: "a4", sheets: 2 } },
    Machine { name: "blue", capability: Format { stock: "blue", sheets: 3 } },
  ],
  sign_ins: Int = 0,
  trays: List<List<StatementId>> = [],
  sheets: Map<StatementId, Size> = Map(),
  withdrawn: Set<StatementId> = Set(),
  stops: Map<Target, Text> = Map(),  // Who made each.
  jams: Map<StatementId, Int> = Map(),
  paper: Map<JobId, Paper> = Map(),
  manifests: List<manifests.Manifest> = [],
  seen: Set<Rarity> = Set(),
}

// The corners that the runs have to reach.
type Rarity =
  | void_reply
  | dispute
  | disputed_mailed
  | reprint_sent
  | held_withdrawn
  | whole_job_spoiled
  | stale_jam_spoiled
  | destroy_line_overtaken
  | destroy_line_widened
  | destroyed_reported_before_reprint
  | stop_too_late
  | stopped_on_arrival
  | stop_ended_by_itself
  | passed_over_stopped
  | started_by_thinner
  | came_back_too_thick

fn Mailroom.flip(edit self) -> Bool { @rng.below(2) == 0 }

fn Mailroom.mailed_job(self, id: StatementId) -> JobId? {
  @paper.keys().first_where(job => @paper[job].statement == id and @paper[job].is_mailed)
}

fn Mailroom.is_settled(self, id: StatementId) -> Bool {
  @mailed_job(id) is not none or @withdrawn.has(id)
}

fn Mailroom.mail(edit self, job: JobId) {
  if @paper[job].is_mailed { return }
  expect @paper[job].is_envelope() and not @is_settled(@paper[job].statement)
  @paper[job].is_mailed = true
  if @paper[job].is_given_up { @seen.add(:disputed_mailed) }
}

// ## The producer

fn Mailroom.produce(edit self) {
  if @relay.open_tray is none {
    needs = Format { stock: ["a4", "a4", "blue"][@rng.below(3)], sheets: 1 + @rng.below(3) }
    intake.open_tray(edit @relay, "t{@trays.size}", needs)
    @trays.push([])
    return
  }

  index = @trays.size - 1
  id = "s{index}-{@trays[index].size}"
  sheets = 1 + @rng.below(@relay.tray("t{index}").needs.sheets)
  if intake.submit(edit @relay, "t{index}", envelope(id, sheets), buffer_bytes: 200) is :accepted {
    @trays[index].push(id)
    @sheets[id] = sheets
    if @is_stopped(:statement, id) { @seen.add(:stopped_on_arrival) }
  }
}

// Ended trays that declare more than any printer can fill. Their first statements are too thick for
// the thin printer, and may be stopped, so that they come back once it has started.
fn Mailroom.add_backlog(edit self, people_stop: Bool) {
  for index in 0..4 {
    ids: List<StatementId> = List.filled_by(5, at => "s{index}-{at}")
    for at, id in ids {
      @sheets[id] = if at == 0 { 3 } else { 1 + @rng.below(2) }
    }

    add_mixed_tray(edit @relay, "t{index}", ids.map(id => (id[..], Sheets(@sheets[id]))))
    @trays.push(ids)
    if people_stop and @flip() {
      _ = stop(edit @relay, :statement, ids[0])
      @stops[Target { kind: :statement, name: ids[0] }] = "olga"
    }
  }
}

fn Mailroom.end_tray(edit self) {
  tray = @relay.open_tray else return
  intake.end_tray(edit @relay, tray, @trays[@trays.size - 1].size)
}

// A manifest has to be right as soon as it can be sent.
fn Mailroom.take_manifests(edit self) {
  while manifests.next_manifest(@relay, @manifests.last()?.serial else 0) is some(manifest) {
    index =
      manifest.text.trim_prefix("MANIFEST t").cut(' ').0.to_int() else panic("it names a tray")
    expect manifest.text.replace(" olga", "") == @expected_manifest(index)
    expect not @manifests.any(earlier => earlier.text == manifest.text)
    @manifests.push(manifest)
  }
}

fn Mailroom.expected_manifest(self, index: Size) -> Text {
  var text = "MANIFEST t{index} {@trays[index].size}\n"
  for at, id in @trays[index] {
    expect @is_settled(id)
    fate = @mailed_job(id).map(job => "sealed {job} {@paper[job].printer}") else "withdrawn - -"
    text.add("t{index} {at + 1} {id} {@sheets[id]} {fate}\n")
  }

  text
}

// ## The printers

// If it's still signed in, this replaces that session.
fn Mailroom.dial(edit self, at: Size) {
  @lose_connection(at)
  @sign_ins += 1
  Machine { name, capability, .. } = @machines[at]
  @machines[at].session =
    add_printer(edit @relay, name, capability.sheets, capability.stock, session_id: "{@sign_ins}")
}

fn Mailroom.lose_connection(edit self, at: Size) {
  edit machine = @machines[at]
  machine.past_jobs.append(replace(edit machine.jobs, []))
  machine.session = none
  machine.last_sheet = none
}

fn Mailroom.disconnect(edit self, at: Size) {
  session = @machines[at].session else return
  recovery.sign_out(edit @relay, session)
  @lose_connection(at)
}

fn Mailroom.fetch(edit self, at: Size) {
  machine = @machines[at]
  session = machine.session else return @dial(at)
  own = @tray_names().filter(name => @relay.tray(name).printer == machine.name)
  should_stay = own.any(name => @should_stay(machine, name))
  oldest = @oldest_to_take(machine)
  dispatch = dealing.deal(edit @relay, session) else return @expect_no_work(machine)
  (id, tray) = (dispatch.envelope.id, dispatch.tray)
  expect if should_stay { own.has(tray) } else { tray == oldest }
  if not machine.capability.covers(@relay.tray(tray).needs) {
    expect @relay.open_tray != tray
    @seen.add(:started_by_thinner)
  }

  expect not @is_stopped(:printer, machine.name)
  expect not @is_stopped(:tray, tray) and not @is_stopped(:statement, id)
  for earlier in @contents(tray)[..dispatch.position - 1] {
    if @relay.statement(earlier).fate is not :waiting { continue }
    if @is_stopped(:statement, earlier) {
      @seen.add(:passed_over_stopped)
    } else {
      expect own.has(tray) and @sheets[earlier] > machine.capability.sheets
      @seen.add(:came_back_too_thick)
    }
  }

  expect dispatch.envelope == envelope(id, @sheets[id])
  expect @sheets[id] <= machine.capability.sheets
  expect @relay.tray(tray).needs.stock == machine.capability.stock
  expect not @is_settled(id) and not @paper.has(dispatch.job)
  for other, busy in @machines {
    expect other == at or not busy.jobs.any(job => @paper[job].tray == tray)
  }

  for job, earlier in @paper {
    if earlier.statement != id { continue }
    expect earlier.is_given_up and (@relay.scrap.get(job)?.sheets else 0) >= earlier.printed
    @seen.add(:reprint_sent)
  }

  @paper[dispatch.job] = Paper {
    statement: id,
    tray,
    printer: machine.name,
    session,
    sheets: @sheets[id],
  }

  @machines[at].jobs.push(dispatch.job)
}

fn Mailroom.print_sheet(edit self, at: Size) {
  job = @machines[at].jobs.first_where(it => @paper[it].printed < @paper[it].sheets) else return
  @paper[job].printed += 1
  @machines[at].last_sheet = LastSheet { job, sheet: @paper[job].printed }
}

// The oldest job leaves the printer. One that it's unsure of may be in any state.
fn Mailroom.eject(edit self, at: Size, report: Report) {
  job = @machines[at].jobs.first() else return
  is_sealed = report is :sealed or @flip()
  while is_sealed and @paper[job].printed < @paper[job].sheets { @print_sheet(at) }
  @paper[job].was_sealed = is_sealed
  edit machine = @machines[at]
  machine.past_jobs.push(machine.jobs.remove(0))
  machine.unreported.push((job, report))
}

fn Mailroom.report_all(edit self, at: Size) {
  if @machines[at].session is none { return }
  for (job, report) in replace(edit @machines[at].unreported, []) { @report(at, job, report) }
}

// The job may have been reported before, written off, or even destroyed.
fn Mailroom.report_late(edit self, at: Size) {
  job = @rng.choice(@machines[at].past_jobs.last_items(4)) else return
  @report(at, job, if @paper[job].was_sealed { :sealed } else { :unsure })
}

fn Mailroom.report(edit self, at: Size, job: JobId, report: Report) {
  session = @machines[at].session else return
  id = @paper[job].statement
  before = copy @relay
  verdict = recovery.record_report(edit @relay, session, job, report)
  if @paper[job].is_destroyed {
    expect verdict is :written_off(_) and @relay.statement(id) == before.statement(id)
    if before.statement(id).fate is :waiting { @seen.add(:destroyed_reported_before_reprint) }
  }

  expect rule_broken_by(before, @relay) is none
  match verdict {
    :sealed => @mail(job)
    :held => {
      expect not @is_settled(id) and (report is :unsure or @paper[job].is_given_up)
      if @paper[job].is_given_up { @seen.add(:dispute) }
    }
    :written_off(scrap) => {
      expect scrap.job.id == job and scrap.sheets == @paper[job].sheets
      expect @paper[job].is_given_up or @withdrawn.has(id)
      @take_scrap([scrap])
      @seen.add(:void_reply)
    }
  }
}

fn Machine.place(self) -> LastSheet? {
  @last_sheet else @jobs.first().map(job => LastSheet { job, sheet: 0 })
}

// Any sheet of a job from one of the printer's earlier connections.
fn Mailroom.stale_place(edit self, at: Size) -> LastSheet? {
  machine = @machines[at]
  job = try @rng.choice(machine.past_jobs.filter(it => @paper[it].session != machine.session))
  LastSheet { job, sheet: @rng.below(@paper[job].sheets + 1) }
}

// A printer should report first. If it doesn't, it holds those envelopes back and reports later.
fn Mailroom.jam(edit self, at: Size, last: LastSheet?) {
  machine = @machines[at]
  session = machine.session else return
  knows_where = last is some(given) and @paper[given.job].session == session
  for job in machine.jobs + machine.unreported.map(((job, _)) => job) {
    paper = @paper[job]
    is_printing = @relay.statement(paper.statement).fate is :printing(it) and it.id == job
    if is_printing { @paper[job].is_given_up = true }
    if is_printing and last is some(point) and point.job == job and point.sheet > 0 {
      @count_jam(paper.statement)
    }
  }

  spoiled = recovery.record_jam(edit @relay, session, last)
  for job in machine.jobs {
    named = spoiled.first_where(scrap => scrap.job.id == job)?.sheets else 0
    expect named == if knows_where { @paper[job].printed } else { @paper[job].sheets }
    if last is not none and not knows_where and @paper[job].printed > 0 {
      @seen.add(:stale_jam_spoiled)
    }
  }

  if spoiled.any(scrap => @paper[scrap.job.id].was_sealed) { @seen.add(:whole_job_spoiled) }
  @lose_connection(at)
  @take_scrap(spoiled)
}

// ## People

// What a reply names is on the list too. It may be destroyed at once, or only when that's read.
fn Mailroom.take_scrap(edit self, named: [Scrap]) {
  for scrap in named {
    expect @relay.scrap.get(scrap.job.id) == scrap
    if @flip() { @destroy(scrap) }
  }
}

fn Mailroom.destroy(edit self, scrap: Scrap) {
  edit paper = @paper[scrap.job.id]
  expect not paper.is_mailed and scrap.sheets >= paper.printed
  expect scrap.job.printer == paper.printer and scrap.statement == paper.statement
  paper.printed = 0
}

fn Mailroom.shred(edit self) {
  for scrap in @relay.scrap.all().values() {
    @destroy(scrap)
    before = copy @relay
    _ = operations.run(edit @relay, :destroyed(scrap.job.id, scrap.sheets), "olga")
    @paper[scrap.job.id].is_destroyed = true
    expect rule_broken_by(before, @relay) is none
  }
}

// A person may go by an old DESTROY line, or pick up the wrong job, and shreds it if the relay
// agrees.
fn Mailroom.shred_any(edit self) {
  has_old_line = @flip()
  jobs = @paper.keys().filter(it => @paper[it].is_given_up or not has_old_line)
  job = @rng.choice(jobs.last_items(4)) else return
  paper = @paper[job]
  is_held = operations.answer(@relay, :held(none)).contains(" {job} {paper.printer}")
  is_waste =
    (paper.is_given_up or @withdrawn.has(paper.statement)) and not paper.is_mailed and not is_held
  _ = operations.run(edit @relay, :destroyed(job, none), "olga") catch _ {
    expect not is_waste
    if paper.is_given_up { @seen.add(:destroy_line_overtaken) }
    return
  }

  expect is_waste
  @paper[job].printed = 0
  @paper[job].is_destroyed = true
}

// A person fetches just the sheets that SCRAP names, and gives their count. Meanwhile, the job's
// printer may report on it. This prefers a job that's partly printed, whose entry can widen.
fn Mailroom.shred_counted(edit self, at: Size) {
  lines = @relay.scrap.all().values().filter(it => it.job.printer == @machines[at].name)
  line = lines.min_by(it => it.sheets - @paper[it.job.id].sheets) else return
  job = line.job.id
  if @flip() { @report(at, job, :unsure) }

  before = copy @relay
  command = operations.Command.destroyed(job, line.sheets)
  match before.scrap.get(job) {
    none => expect operations.run(edit @relay, command, "olga") fails :not_scrap
    some(listed) if listed != line => {
      expect operations.run(edit @relay, command, "olga") fails :count
      expect @relay.scrap.get(job) == listed
      @seen.add(:destroy_line_widened)
    }
    some(_) => {
      _ = operations.run(edit @relay, command, "olga")
      @destroy(line)
      @paper[job].is_destroyed = true
    }
  }

  expect rule_broken_by(before, @relay) is none
}

// A person who can't find a whole envelope has it printed again, and may overlook one.
fn Mailroom.check_held(edit self, overlooks: Bool) {
  statement = @rng.choice(@relay.statements.all_by(it => it.held).values()) else return
  job = statement.fate.job_to_check()?.id else panic("it's held")
  if @paper[job].is_envelope() and not overlooks {
    expect operations.run(edit @relay, :found(job), "olga") == []
    @mail(job)
  } else {
    spoiled = operations.run(edit @relay, :reprint(job), "olga")
    expect spoiled is [scrap] and scrap.job.id == job and scrap.sheets == @paper[job].sheets
    @paper[job].is_given_up = true
    @take_scrap(spoiled)
  }
}

fn Mailroom.withdraw(edit self) {
  id = @rng.choice(@sheets.keys().last_items(8)) else return
  fate = @relay.statement(id).fate
  if @is_settled(id) or fate is :printing(_) {
    expect operations.run(edit @relay, :withdraw(id), "olga") fails :not_held
    return
  }

  spoiled = operations.run(edit @relay, :withdraw(id), "olga")
  expect spoiled.map(scrap => scrap.job).first() == fate.job_to_check()
  if not spoiled.is_empty() { @seen.add(:held_withdrawn) }
  @withdrawn.add(id)
  @take_scrap(spoiled)
}

// ## Stops

fn Mailroom.is_stopped(self, kind: Kind, name: Name) -> Bool { @stops.has(Target { kind, name }) }

fn Mailroom.contents(self, tray: TrayName) -> List<StatementId> {
  @trays.get(tray.trim_prefix("t").to_int() else panic("trays are numbered")) else []
}

// Oldest first.
fn Mailroom.tray_names(self) -> List<TrayName> { List.filled_by(@trays.size, at => "t{at}") }

// The thickness of each of a tray's statements that could be dealt now.
fn Mailroom.work(self, tray: TrayName) -> List<Size> {
  if @is_stopped(:tray, tray) { return [] }
  @contents(tray)
    .filter(id => @relay.statement(id).fate is :waiting and not @is_stopped(:statement, id))
    .map(id => @sheets[id])
}

fn Mailroom.has_work_for(self, machine: Machine, tray: TrayName) -> Bool {
  @work(tray).any(sheets => sheets <= machine.capability.sheets)
}

fn Mailroom.should_stay(self, machine: Machine, tray: TrayName) -> Bool {
  @has_work_for(machine, tray) or (@relay.open_tray == tray and not @is_stopped(:tray, tray))
}

fn Mailroom.oldest_to_take(self, machine: Machine) -> TrayName? {
  @tray_names().first_where(name => {
    tray = @relay.tray(name)
    if tray.printer is not none or tray.needs.stock != machine.capability.stock { return false }
    thickest = @work(name).max() else return false
    machine.capability.sheets >= if @relay.open_tray == name { tray.needs.sheets } else { thickest }
  })
}

// A printer only goes without if it's stopped, it's staying with the open tray, or there's no
// tray that it can take or go on with.
fn Mailroom.expect_no_work(self, machine: Machine) {
  if @is_stopped(:printer, machine.name) { return }
  if @relay.open_tray is some(open)
      and @relay.tray(open).printer == machine.name
      and not @is_stopped(:tray, open) {
    expect @work(open) == []
    return
  }

  expect @oldest_to_take(machine) is none
  for name in @tray_names() {
    expect @relay.tray(name).printer != machine.name or not @has_work_for(machine, name)
  }
}

// A tray that isn't printing is only kept for a printer that can go on with it.
fn Mailroom.expect_trays_are_let_go(self) {
  for (name, tray) in @relay.trays.all().to_list() {
    printer = tray.printer else continue
    if tray.tally.printing > 0 { continue }
    expect not @is_stopped(:printer, printer) and not @is_stopped(:tray, name)
    machine = @machines.first_where(it => it.name == printer) else panic("it's one of these")
    expect @should_stay(machine, name)
  }
}

// The tray or the statement may be one that has yet to arrive.
fn Mailroom.pick_target(edit self, at: Size) -> Target {
  tray = max(@trays.size - @rng.below(4), 0)
  match @rng.below(4) {
    0 => Target { kind: :printer, name: @machines[at].name }
    1 => Target { kind: :tray, name: "t{tray}" }
    else => Target { kind: :statement, name: "s{tray}-{@rng.below(@contents("t{tray}").size + 1)}" }
  }
}

fn Mailroom.add_stop(edit self, at: Size) {
  target = @pick_target(at)
  printers: List<Text> = @machines.map(machine => machine.name)
  if @is_finished(target) {
    expect operations.stop(edit @relay, target, "olga", printers) fails :finished
    return
  }

  var too_late = List<Text>()
  for job, paper in @paper {
    name = match target.kind {
      :printer => paper.printer
      :statement => paper.statement
      :tray => paper.tray
    }

    statement = @relay.statement(paper.statement)
    if name == target.name and statement.fate.job()?.id == job and not paper.is_mailed {
      too_late.push(statement_line(paper.statement, statement))
      @seen.add(:stop_too_late)
    }
  }

  expect operations.stop(edit @relay, target, "olga", printers) == too_late
  if not @stops.has(target) { @stops[target] = "olga" }
}

// Now and then, there's no such stop.
fn Mailroom.resume_any(edit self, at: Size) {
  known = if @rng.below(4) > 0 { @rng.choice(@stops.keys()) } else { none }
  target = known else @pick_target(at)
  @resume(target)
}

fn Mailroom.count_jam(edit self, id: StatementId) {
  @jams.increment(id)
  target = Target { kind: :statement, name: id }
  if @jams[id] == 3 and not @stops.has(target) { @stops[target] = "-" }
}

fn Mailroom.is_finished(self, target: Target) -> Bool {
  match target.kind {
    :printer => false
    :statement => @is_settled(target.name)
    :tray => @manifests.any(manifest => manifest.text.starts_with("MANIFEST {target.name} "))
  }
}

fn Mailroom.resume(edit self, target: Target) {
  @relay.lift_stop(target)
  if @stops.swap_remove(target) is not none and target.kind is :statement { @jams[target.name] = 0 }
}

fn Mailroom.read_stops(edit self) {
  for target in @stops.keys() {
    if not @is_finished(target) { continue }
    @stops.swap_remove(target)
    @seen.add(:stop_ended_by_itself)
  }

  lines = @stops.map((target, person) => {
    has_arrived = match target.kind {
      :printer => true
      :statement => @sheets.has(target.name)
      :tray => @relay.trays.has(target.name)
    }

    "{target.kind.word} {target.name} {person}{if has_arrived { "" } else { " unseen" }}"
  })

  expect operations.answer(@relay, :stops(none)) == listing("OK", lines.sorted())
}

// ## Runs

table Event            | weight: Size {
  produce              | 10
  end_tray             | 2
  fetch                | 16
  print_sheet          | 10
  seal                 | 5
  seal_quietly         | 2
  unsure               | 2
  report_late          | 4
  jam                  | 2
  bare_jam             | 1
  stale_jam            | 1
  jam_before_reporting | 2
  disconnect           | 2
  redial               | 1
  check_held           | 3
  overlook_held        | 1
  withdraw             | 1
  shred                | 1
  shred_any            | 3
  shred_counted        | 3
  stop                 | 4
  resume               | 5
}

fn Mailroom.step(edit self, event: Event, at: Size) {
  match event {
    :seal | :seal_quietly | :jam_before_reporting => @eject(at, :sealed)
    :unsure => @eject(at, :unsure)
    else => {}
  }

  if event is :seal | :unsure | :jam | :bare_jam | :stale_jam { @report_all(at) }
  if event is :report_late { @report_late(at) }

  // The rules are about one change. Reports and shredding make several, and check their own.
  before = copy @relay
  match event {
    :produce => @produce()
    :end_tray => @end_tray()
    :fetch => @fetch(at)
    :print_sheet => return @print_sheet(at)
    :seal | :seal_quietly | :unsure | :report_late => return @take_manifests()
    :jam | :jam_before_reporting => @jam(at, @machines[at].place())
    :bare_jam => @jam(at, none)
    :stale_jam => @jam(at, @stale_place(at))
    :disconnect => @disconnect(at)
    :redial => @dial(at)
    :check_held => @check_held(overlooks: false)
    :overlook_held => @check_held(overlooks: true)
    :withdraw => @withdraw()
    :shred => return @shred()
    :shred_any => @shred_any()
    :shred_counted => return @shred_counted(at)
    :stop => @add_stop(at)
    :resume => @resume_any(at)
  }

  expect rule_broken_by(before, @relay) is none
  @take_manifests()
}

// Works with no more mishaps until every tray has its manifest. A statement that's stopped is only
// resumed once all the others are settled, so it mustn't hold them up.
fn Mailroom.finish(edit self) {
  for target in @stops.keys() {
    if target.kind is not :statement { @resume(target) }
  }

  @step(:end_tray, 0)
  for _ in 0..200 {
    if @sheets.keys().all(id => @is_settled(id) or @is_stopped(:statement, id)) {
      for target in @stops.keys() { @resume(target) }
    }

    for at in 0..@machines.size {
      for event in [Event.fetch, :seal] { @step(event, at) }
    }

    @step(:check_held, 0)
    if @manifests.size == @trays.size { return @step(:shred, 0) }
  }

  panic("the run is stuck")
}

// Returns the corners that it reached. People's stops leave less to go wrong with the paper, so
// each seed is run with and without them.
fn random_run(seed: u64, people_stop: Bool, has_backlog: Bool = false) -> Set<Rarity> {
  kinds = Event.all.filter(event => people_stop or event is not :stop | :resume)
  events = kinds.flat_map(event => List.filled(event.weight, event))
  var room = Mailroom { rng: random.new(seed) }
  if has_backlog { room.add_backlog(people_stop) }
  for _ in 0..300 {
    event = events[room.rng.below(events.size)]
    at = room.rng.below(room.machines.size)
    room.step(event, at)
    room.read_stops()
    room.expect_trays_are_let_go()
  }

  room.finish()
  expect room.sheets.keys().all(id => room.is_settled(id))
  expect room.paper.all((_, paper) => if paper.is_mailed {
    paper.is_envelope()
  } else {
    paper.printed == 0
  })

  expect room.relay.buffered_bytes() == 0
    and not room.sheets.keys().any(id => room.relay.has_pages(id))
  room.seen
}

test "whatever happens, each statement is mailed once or withdrawn, and no stray sheet is left" {
  _ = random_run(u64(each(0..200)), people_stop: each(false, true))
}

test "the same holds with a backlog that printers can only take for what's left of it" {
  _ = random_run(u64(each(0..40)), people_stop: each(false, true), has_backlog: true)
}

// `stet test --for 5m` keeps drawing seeds for this one.
test "the same holds for other seeds" (seed: u64, people_stop: Bool, has_backlog: Bool) {
  _ = random_run(seed, people_stop, has_backlog)
}

test "the random runs reach every corner" {
  var seen = Set<Rarity>()
  for seed in 0..20 {
    for people_stop in [false, true] { seen.add_all(random_run(u64(seed), people_stop)) }
  }

  for seed in 0..3 {
    seen.add_all(random_run(u64(seed), people_stop: true, has_backlog: true))
  }

  expect Rarity.all.filter(rarity => not seen.has(rarity)) == []
}
