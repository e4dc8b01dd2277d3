import sim
import ./dealing
import ./fixtures { add_printer, add_tray, envelope, take_jobs }
import ./intake
import ./manifests
import ./operations
import ./recovery { LastSheet }
import ./rejection { Rejection }

fn keeps_rules(before: State, after: State) -> Bool {
  var tx = saved_state.fake_tx("", Moment.epoch())
  saved_state.run_rules(before, after, edit tx)
  tx.broken_rule is none
}

// ## Breaking each rule on purpose

// North has sealed ann, bob is held, north is printing cy, and di is waiting.
fn is_allowed(make_edit: fn(edit State) fails Rejection) -> Bool {
  var before = State()
  add_tray(edit before, "t1", ["ann", "bob", "cy", "di"])
  north = add_printer(edit before, "north")
  _ = add_printer(edit before, "south")
  _ = take_jobs(edit before, north, most: 3)
  _ = recovery.record_report(edit before, north, 1, :sealed)
  _ = recovery.record_report(edit before, north, 2, :unsure)

  var after = copy before
  make_edit(edit after)
  keeps_rules(before, after)
}

fn reset(edit state: State, id: StatementId) {
  statement = state.statement(id)
  state.statements.put(id, Statement(statement.submission, statement.position))
}

fn force_job(edit state: State, id: StatementId, printer: PrinterName) {
  reset(edit state, id)
  state.jobs.put(4, JobRecord { statement: id, printer })
  _ = state.edit_statement(id, it => it.deal(Job { id: 4, printer }, it.submission.needs))
}

test "a statement can't be forgotten, or go back to waiting once it's sealed or held" {
  expect not is_allowed(state => state.statements.remove("di"))
  expect not is_allowed(state => reset(edit state, "ann"))
  expect not is_allowed(state => reset(edit state, "bob"))
}

test "a statement's pages can't be dropped early, changed, or kept as another's" {
  expect not is_allowed(state => state.envelopes.remove("bob"))
  expect not is_allowed(state => state.envelopes.put("di", envelope("di", 2)))
  expect not is_allowed(state => state.envelopes.put("ed", envelope("zoe")))
}

test "a job needs a waiting statement, and its tray's printer has to be capable" {
  expect is_allowed(state => force_job(edit state, "di", "north"))
  expect not is_allowed(state => force_job(edit state, "cy", "north"))
  expect not is_allowed(state => force_job(edit state, "di", "south"))
  for capability in [Format { stock: "a4", sheets: 2 }, Format { stock: "blue", sheets: 3 }] {
    expect not is_allowed(state => {
      _ = state.printers.update("north", printer => { printer.capability = capability })
      force_job(edit state, "di", "north")
    })
  }
}

test "a tray can't leave a printer that's printing it" {
  expect not is_allowed(state => state.edit_tray("t1", tray => { tray.printer = "south" }))
}

// ## Random runs
// These keep track of the paper itself, from nothing but what the relay says, and in the end look
// at what would go in the mail.

// What exists of one job.
data Paper {
  statement: StatementId,
  printer: PrinterName,
  sheets: Size,
  printed: Size = 0,
  is_sealed: Bool = false,
}

data Machine {
  name: PrinterName,
  capability: Format,
  session: Session? = none,
  jobs: List<JobId> = [],
  unreported: List<JobId> = [],  // It sealed these, but its connection broke.
}

data Mailroom {
  relay: State = State(),
  machines: List<Machine> = [
    Machine { name: "thick", capability: Format { stock: "a4", sheets: 3 } },
    Machine { name: "thin", capability: Format { stock: "a4", sheets: 2 } },
    Machine { name: "blue", capability: Format { stock: "blue", sheets: 3 } },
  ],
  trays: List<List<StatementId>> = [],
  paper: Map<JobId, Paper> = Map(),
}

fn Mailroom.produce(edit self) {
  if @relay.open_tray is none {
    needs = Format { stock: ["a4", "a4", "blue"][Sim.below(3)], sheets: 1 + Sim.below(3) }
    intake.open_tray(edit @relay, "t{@trays.size}", needs)
    @trays.push([])
  }

  index = @trays.size - 1
  id = "s{index}-{@trays[index].size}"
  sheets = 1 + Sim.below(@relay.tray("t{index}").needs.sheets)
  if intake.submit(edit @relay, "t{index}", envelope(id, sheets), buffer_bytes: 200) is :accepted {
    @trays[index].push(id)
  }
}

fn Mailroom.end_tray(edit self) {
  tray = @relay.open_tray else return
  intake.end_tray(edit @relay, tray, @trays[@trays.size - 1].size)
}

fn Mailroom.fetch(edit self, at: Size) {
  edit machine = @machines[at]
  session = machine.session else {
    machine.session =
      add_printer(edit @relay, machine.name, machine.capability.sheets, machine.capability.stock)
    return
  }

  dispatch = dealing.deal(edit @relay, session) else return
  sheets = dispatch.envelope.pages.size
  expect sheets <= machine.capability.sheets
  expect @relay.tray(dispatch.tray).needs.stock == machine.capability.stock
  machine.jobs.push(dispatch.job)
  @paper[dispatch.job] = Paper { statement: dispatch.envelope.id, printer: machine.name, sheets }

  for other, busy in @machines {
    trays = busy.jobs.map(job => @relay.statement(@paper[job].statement).submission.tray)
    expect other == at or not trays.has(dispatch.tray)
  }
}

fn Mailroom.print_sheet(edit self, at: Size) {
  job = @machines[at].jobs.first_where(it => @paper[it].printed < @paper[it].sheets) else return
  @paper[job].printed += 1
}

fn Mailroom.seal(edit self, at: Size) {
  job = @machines[at].jobs.first() else return
  if @paper[job].printed < @paper[job].sheets { return }
  @paper[job].is_sealed = true
  @machines[at].unreported.push(@machines[at].jobs.remove(0))
}

fn Mailroom.report(edit self, at: Size) {
  session = @machines[at].session else return
  for job in replace(edit @machines[at].unreported, []) {
    _ = recovery.record_report(edit @relay, session, job, :sealed)
  }
}

fn Mailroom.jam(edit self, at: Size) {
  session = @machines[at].session.take() else return
  jobs = replace(edit @machines[at].jobs, [])
  last = jobs
    .last_where(job => @paper[job].printed > 0)
    .map(job => LastSheet { job, sheet: @paper[job].printed })
  _ = recovery.record_jam(edit @relay, session, last)
}

fn Mailroom.disconnect(edit self, at: Size) {
  session = @machines[at].session.take() else return
  @machines[at].jobs.clear()
  recovery.sign_out(edit @relay, session)
}

fn Mailroom.check_held(edit self) {
  [statement] = @relay.statements.all_by(it => it.held).limit(1).values() else return
  job = statement.fate.job_to_check()?.id else panic("it's held")
  command: operations.Command = if @paper.get(job)?.is_sealed == true {
    :found(job)
  } else {
    :reprint(job)
  }

  _ = operations.run(edit @relay, command, "olga")
}

fn Mailroom.shred(edit self) {
  for (job, scrap) in @relay.scrap.all().to_list() {
    if @paper.swap_remove(job) is some(paper) {
      expect scrap.sheets >= paper.printed and scrap.job.printer == paper.printer
    }

    _ = operations.run(edit @relay, :destroyed(job), "olga")
  }
}

table Event           | weight: Size {
  produce             | 5
  end_tray            | 1
  fetch               | 8
  print_sheet         | 10
  seal                | 4
  jam                 | 1
  disconnect          | 1
  seal_and_disconnect | 2
  check_held          | 3
  shred               | 1
}

fn Mailroom.step(edit self, event: Event, at: Size) {
  before = copy @relay
  match event {
    :produce => @produce()
    :end_tray => @end_tray()
    :fetch => @fetch(at)
    :print_sheet => @print_sheet(at)
    :seal => {
      @seal(at)
      @report(at)
    }
    :jam => {
      @report(at)
      @jam(at)
    }
    :disconnect => @disconnect(at)
    :seal_and_disconnect => {
      @seal(at)
      @disconnect(at)
    }
    :check_held => @check_held()
    :shred => @shred()
  }

  expect keeps_rules(before, @relay)
}

// Works with no more mishaps until every tray is finished.
fn Mailroom.finish(edit self) {
  routine: List<Event> = [:end_tray, :fetch, :print_sheet, :seal, :check_held, :shred]
  for _ in 0..200 {
    for at in 0..@machines.size {
      for event in routine { @step(event, at) }
    }

    if @relay.trays.all_by(it => it.unfinished).count() == 0 { return }
  }

  panic("the run is stuck")
}

test "whatever jams or drops, each statement is mailed exactly once, and no stray sheet is left" {
  events = Event.all.flat_map(event => List.filled(event.weight, event))
  simulate(only: [], () => {
    var room = Mailroom {}
    for _ in 0..300 {
      room.step(events[Sim.below(events.size)], Sim.below(room.machines.size))
    }

    room.finish()

    room.paper.retain((_, paper) => paper.printed > 0)
    expect room.paper.all((_, paper) => paper.is_sealed)
    expect room.relay.buffered_bytes() == 0 and room.relay.envelopes.size() == 0

    var expected = List<Text>()
    for index, ids in room.trays {
      var text = "MANIFEST t{index} {ids.size}\n"
      for at, id in ids {
        jobs = room.paper.keys().filter(job => room.paper[job].statement == id)
        expect jobs.size == 1
        paper = room.paper[jobs[0]]
        text.add("t{index} {at + 1} {id} {paper.sheets} sealed {jobs[0]} {paper.printer}\n")
      }

      expected.push(text)
    }

    var returned = List<Text>(), serial = 0
    while manifests.next_manifest(room.relay, serial) is some(manifest) {
      returned.push(manifest.text.replace(" olga", ""))
      serial = manifest.serial
    }

    expect returned.sorted() == expected.sorted()
  })
}
