import ./fixtures { add_printer, add_tray, resume, stop, take_jobs }
import ./operations

// North has jobs 1 to 4, for ann, bob, cy and di, and ed is waiting. Each has three sheets.
fn busy_printer() -> (State, PrinterSession) {
  var state = State()
  add_tray(edit state, "t1", ["ann", "bob", "cy", "di", "ed"])
  north = add_printer(edit state, "north")
  _ = take_jobs(edit state, north, most: 4)
  (state, north)
}

test "a lost printer's jobs are held, and the rest of its tray goes elsewhere" {
  var (state, north) = busy_printer()
  sign_out(edit state, north)
  south = add_printer(edit state, "south")
  expect take_jobs(edit state, south) == ["ed"]
  expect state.tray("t1").tally.held == 4
  expect record_report(edit state, south, each(0, 1, 6), :sealed) fails :no_job
}

test "a job that the printer passes over is held, and only a sealed one loses its pages" {
  var (state, north) = busy_printer()
  expect record_report(edit state, north, 2, :sealed) is :sealed
  expect state.statement("ann").fate is :held(_)
  expect state.statement("cy").fate is :printing(_)
  expect state.statements.all().keys().filter(id => state.has_pages(id))
    == ["ann", "cy", "di", "ed"]
}

test "a jam spoils the sheets of the unsealed jobs, as far as the printer got" {
  cases: List<(LastSheet?, Str)> = [
    (none, "bob 3, cy 3, di 3"),
    (LastSheet { job: 1, sheet: 3 }, ""),
    (LastSheet { job: 2, sheet: 0 }, ""),
    (LastSheet { job: 3, sheet: 1 }, "bob 3, cy 1"),
    (LastSheet { job: 4, sheet: 3 }, "bob 3, cy 3, di 3"),
  ]
  for (last, expected) in cases {
    var (state, north) = busy_printer()
    _ = record_report(edit state, north, 1, :sealed)
    spoiled = record_jam(edit state, north, last)
    expect spoiled.map(scrap => "{scrap.statement} {scrap.sheets}").join(", ") == expected
    expect state.scrap.all().values() == spoiled

    south = add_printer(edit state, "south")
    expect take_jobs(edit state, south) == ["bob", "cy", "di", "ed"]
  }
}

test "a jam at a sheet that the printer was never sent is rejected" {
  var (state, north) = busy_printer()
  expect record_jam(edit state, north, LastSheet { job: 2, sheet: 4 }) fails :bad
  expect record_jam(edit state, north, LastSheet { job: 5, sheet: 1 }) fails :no_job
}

test "a jam takes back only the jobs of its own session" {
  var (state, north) = busy_printer()
  north_again = add_printer(edit state, "north", session_id: "second")
  expect take_jobs(edit state, north_again) == ["ed"]
  expect record_jam(edit state, north, none) fails :replaced
  expect record_jam(edit state, north_again, none).map(scrap => scrap.statement) == ["ed"]
  expect state.tray("t1").tally.held == 4
}

test "a confirmation after a jam stops the reprint, or is void if it comes too late for that" {
  var (state, north) = busy_printer()
  _ = record_jam(edit state, north, LastSheet { job: 2, sheet: 1 })
  south = add_printer(edit state, "south")
  expect take_jobs(edit state, south, most: 1) == ["ann"]

  expect record_report(edit state, north, 1, :sealed) is :written_off(Scrap { sheets: 3, .. })
  expect record_report(edit state, north, 2, :sealed) is :held
  expect state.scrap.all().keys() == [1]
  expect take_jobs(edit state, south) == ["cy", "di", "ed"]
}

test "the end of a printer's old session doesn't disturb its new one" {
  var (state, north) = busy_printer()
  north_again = add_printer(edit state, "north", session_id: "second")
  sign_out(edit state, north)
  expect take_jobs(edit state, north_again) == ["ed"]
}

// ## Three jams

test "a jam counts only against the statement whose job it names, has begun and takes back" {
  cases: List<(LastSheet?, Str)> = [
    (none, ""),
    (LastSheet { job: 1, sheet: 1 }, ""),  // Ann is sealed.
    (LastSheet { job: 2, sheet: 1 }, ""),  // Bob is held.
    (LastSheet { job: 3, sheet: 0 }, ""),
    (LastSheet { job: 3, sheet: 1 }, "cy"),
    (LastSheet { job: 4, sheet: 3 }, "di"),
  ]
  for (last, counted) in cases {
    var (state, north) = busy_printer()
    _ = record_report(edit state, north, 1, :sealed)
    _ = record_report(edit state, north, 2, :unsure)
    _ = record_jam(edit state, north, last)
    for (id, statement) in state.statements.all().to_list() {
      expect statement.jams == if id == counted { 1 } else { 0 }
    }
  }
}

// North dials in and takes ann. It then does `meanwhile`, and jams at her first sheet.
fn jam_ann(edit state: State, meanwhile: fn(edit State)) {
  north = add_printer(edit state, "north")
  expect take_jobs(edit state, north) == ["ann"]
  meanwhile(edit state)
  _ = record_jam(edit state, north, LastSheet { job: state.jobs.size(), sheet: 1 })
}

fn jammed_twice() -> State {
  var state = State()
  add_tray(edit state, "t1", ["ann"])
  for _ in 0..2 {
    jam_ann(edit state, _ => {})
  }

  state
}

fn stops_listed(state: State) -> Text { operations.answer(state, :stops(none)) }

test "a jam that names a statement's earlier job doesn't count, though it takes back its latest" {
  var state = jammed_twice()
  north = add_printer(edit state, "north")
  expect take_jobs(edit state, north) == ["ann"]
  _ = record_jam(edit state, north, LastSheet { job: 2, sheet: 1 })
  expect stops_listed(state) == "OK 0\n"
}

test "only lifting the statement's own stop sets its count to zero" {
  var state = jammed_twice()
  resume(edit state, :statement, "ann")
  _ = stop(edit state, :tray, "t1")
  resume(edit state, :tray, "t1")
  jam_ann(edit state, _ => {})
  expect stops_listed(state) == "OK 1\nSTATEMENT ann -\n"

  resume(edit state, :statement, "ann")
  for _ in 0..2 {
    jam_ann(edit state, _ => {})
  }

  expect stops_listed(state) == "OK 0\n"
  jam_ann(edit state, _ => {})
  expect stops_listed(state) == "OK 1\nSTATEMENT ann -\n"
}

test "the third jam leaves a person's stop as it is" {
  var state = jammed_twice()
  jam_ann(edit state, it => { _ = stop(edit it, :statement, "ann") })
  expect stops_listed(state) == "OK 1\nSTATEMENT ann olga\n"
}
