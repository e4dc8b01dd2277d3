import ./fixtures { add_printer, add_tray, take_jobs }

// North has jobs 1 to 4, for ann, bob, cy and di, and ed is waiting. Each has three sheets.
fn busy_printer() -> (State, Session) {
  var state = State()
  add_tray(edit state, "t1", ["ann", "bob", "cy", "di", "ed"])
  north = add_printer(edit state, "north")
  _ = take_jobs(edit state, north, most: 4)
  (state, north)
}

test "a lost printer's jobs are held, and the rest of its tray goes elsewhere" {
  var (state, north) = busy_printer()
  sign_out(edit state, north)
  south = add_printer(edit state, "south")
  expect take_jobs(edit state, south) == ["ed"]
  expect state.tray("t1").tally.held == 4
  expect record_report(edit state, south, each(0, 1, 6), :sealed) fails :no_job
}

test "a job that the printer passes over is held, and only a sealed one loses its pages" {
  var (state, north) = busy_printer()
  expect record_report(edit state, north, 2, :sealed) is :sealed
  expect state.statement("ann").fate is :held(_)
  expect state.statement("cy").fate is :printing(_)
  expect state.envelopes.all().keys() == ["ann", "cy", "di", "ed"]
}
