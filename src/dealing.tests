import ./fixtures { add_mixed_tray, add_printer, add_tray, envelope, fill, resume, stop, take_jobs }
import ./intake
import ./operations
import ./recovery

test "a printer gets the oldest trays that it has the stock and the thickness for" {
  var state = State()
  add_tray(edit state, "blue", ["ann"], stock: "blue")
  add_tray(edit state, "thick", ["bob"], sheets: 4)
  add_tray(edit state, "exact", ["cy"], sheets: 3)
  add_tray(edit state, "thin", ["di"], sheets: 1)
  add_tray(edit state, "last", ["ed"], sheets: 2)
  north = add_printer(edit state, "north", sheets: 3)
  south = add_printer(edit state, "south", sheets: 1_000)
  expect take_jobs(edit state, north) == ["cy", "di", "ed"]
  expect take_jobs(edit state, south) == ["bob"]
}

test "a tray stays with one printer, in the producer's order, even if another is idle" {
  var state = State()
  add_tray(edit state, "t1", ["zoe", "ann", "max"])
  add_tray(edit state, "t2", ["bob"])
  north = add_printer(edit state, "north")
  south = add_printer(edit state, "south")
  expect take_jobs(edit state, north, most: 1) == ["zoe"]
  expect take_jobs(edit state, south) == ["bob"]
  expect take_jobs(edit state, north) == ["ann", "max"]
}

test "a printer waits for the rest of an open tray before it starts another" {
  var state = State()
  add_tray(edit state, "t1", ["ann", "bob"])
  fill(edit state, "t2", ["cy"])
  north = add_printer(edit state, "north")
  south = add_printer(edit state, "south")
  expect take_jobs(edit state, north, most: 1) == ["ann"]
  expect take_jobs(edit state, south) == ["cy"]
  expect recovery.record_report(edit state, south, 2, :sealed) is :sealed

  recovery.sign_out(edit state, north)
  expect take_jobs(edit state, south) == []
  add_tray(edit state, "t2", ["di"])
  expect take_jobs(edit state, south) == ["di", "bob"]
}

test "a printer with too many unconfirmed statements gets no more, even by dialing in again" {
  var state = State()
  ids = List.filled_by(300, i => "s{i}")
  add_tray(edit state, "t1", ids.map(id => id[..]), sheets: 1)
  first = add_printer(edit state, "north")
  expect take_jobs(edit state, first).size == 256

  second = add_printer(edit state, "north", session_id: "second")
  expect take_jobs(edit state, second) == []
  expect recovery.record_report(edit state, second, 1, :sealed) is :sealed
  expect deal(edit state, first) fails :replaced
  expect take_jobs(edit state, second) == ["s256"]
}

test "a reprint goes to the printer that still has its tray, once that's between trays" {
  var state = State()
  add_tray(edit state, "t1", ["ann", "bob"])
  add_tray(edit state, "t2", ["cy", "di"])
  north = add_printer(edit state, "north")
  south = add_printer(edit state, "south")
  expect take_jobs(edit state, north, most: 3) == ["ann", "bob", "cy"]
  _ = recovery.record_report(edit state, north, 1, :unsure)
  _ = operations.run(edit state, :reprint(1), "olga")
  expect take_jobs(edit state, south) == []
  expect take_jobs(edit state, north) == ["di", "ann"]
}

test "a reprint goes to any capable printer, once its tray's printer has no more of it" {
  var state = State()
  add_tray(edit state, "t1", ["ann"])
  north = add_printer(edit state, "north")
  south = add_printer(edit state, "south")
  expect take_jobs(edit state, north) == ["ann"]
  _ = recovery.record_report(edit state, north, 1, :unsure)
  _ = operations.run(edit state, :reprint(1), "olga")
  expect take_jobs(edit state, south) == ["ann"]
}

// ## Stops

test "a stopped printer keeps only the trays that it's still printing, and goes on when resumed" {
  var state = State()
  add_tray(edit state, "t1", ["ann"])
  fill(edit state, "t2", ["bob", "cy"])
  north = add_printer(edit state, "north")
  south = add_printer(edit state, "south")
  expect take_jobs(edit state, north, most: 2) == ["ann", "bob"]
  _ = stop(edit state, :printer, "north")
  expect take_jobs(edit state, north) == [] and take_jobs(edit state, south) == []

  resume(edit state, :printer, "north")
  expect take_jobs(edit state, north) == ["cy"]
  _ = recovery.record_report(edit state, north, 3, :sealed)
  fill(edit state, "t2", ["di"])
  expect take_jobs(edit state, south) == []
  expect stop(edit state, :printer, "north")
    == ["t1 1 ann 3 held 1 north", "t2 1 bob 3 held 2 north"]
  expect take_jobs(edit state, south) == ["di"]
}

test "a stopped tray keeps its age, and stays its printer's only while some of it is printing" {
  var state = State()
  add_tray(edit state, "t1", ["ann", "bob", "cy"])
  add_tray(edit state, "t2", ["di"])
  north = add_printer(edit state, "north")
  south = add_printer(edit state, "south")
  expect take_jobs(edit state, north, most: 1) == ["ann"]
  _ = stop(edit state, :tray, "t1")
  expect state.tray("t1").printer == "north"
  _ = recovery.record_report(edit state, north, 1, :unsure)
  expect state.tray("t1").printer is none

  resume(edit state, :tray, "t1")
  expect take_jobs(edit state, south) == ["bob", "cy", "di"]
}

test "a printer that left an open tray takes its reprints before it goes back to wait for that" {
  var state = State()
  add_tray(edit state, "t2", ["ann", "bob"])
  add_tray(edit state, "t3", ["cy"])
  fill(edit state, "t1", ["di"])
  north = add_printer(edit state, "north")
  _ = stop(edit state, :tray, "t3")
  expect take_jobs(edit state, north) == ["ann", "bob", "di"]
  _ = stop(edit state, :tray, "t1")
  resume(edit state, :tray, "t3")
  expect take_jobs(edit state, north) == ["cy"]

  resume(edit state, :tray, "t1")
  _ = recovery.record_report(edit state, north, 1, :unsure)
  _ = operations.run(edit state, :reprint(1), "olga")
  expect take_jobs(edit state, north) == ["ann"]
}

test "a stop lists what it's too late for by job number, and not by name or position" {
  var state = State()
  add_tray(edit state, "t", ["ann", "bob", "cy", "di"])
  add_tray(edit state, "t2", ["ed"])
  north = add_printer(edit state, "north")
  expect take_jobs(edit state, north, most: 3) == ["ann", "bob", "cy"]
  _ = recovery.record_report(edit state, north, 2, :sealed)
  _ = operations.run(edit state, :reprint(1), "olga")
  expect take_jobs(edit state, north) == ["ann", "di", "ed"]

  lines = [
    "t 3 cy 3 printing 3 north",
    "t 1 ann 3 printing 4 north olga",
    "t 4 di 3 printing 5 north",
  ]
  expect stop(edit state, :tray, "t").join(", ") == lines.join(", ")
  expect stop(edit state, :printer, "north").join(", ")
    == "{lines.join(", ")}, t2 1 ed 3 printing 6 north"
}

test "a tray is let go as if its stopped statements weren't there, and they come back as reprints" {
  var state = State()
  add_tray(edit state, "t1", ["ann", "bob", "cy"])
  add_tray(edit state, "t2", ["di", "ed"])
  north = add_printer(edit state, "north")
  south = add_printer(edit state, "south")
  for id in ["ann", "cy"] { _ = stop(edit state, :statement, id) }
  expect take_jobs(edit state, north, most: 2) == ["bob", "di"]
  resume(edit state, :statement, "ann")
  expect take_jobs(edit state, south) == []
  expect take_jobs(edit state, north) == ["ed", "ann"]

  _ = recovery.record_report(edit state, north, 4, :sealed)
  resume(edit state, :statement, "cy")
  expect take_jobs(edit state, south) == ["cy"]
}

// ## What's left of a tray

test "a free, ended tray knows the thickest statement that it has left to deal" {
  var state = State()
  add_mixed_tray(edit state, "t", [("ann", 7), ("bob", 1), ("cy", 8), ("di", 6)])
  add_mixed_tray(edit state, "t2", [("ed", 9)])
  expect state.tray("t").thickest_left == 8
  _ = operations.run(edit state, :withdraw("cy"), "olga")
  expect state.tray("t").thickest_left == 7
  _ = stop(edit state, :statement, "ann")
  expect state.tray("t").thickest_left == 6
  resume(edit state, :statement, "ann")
  expect state.tray("t").thickest_left == 7

  north = add_printer(edit state, "north", sheets: 9)
  expect take_jobs(edit state, north, most: 1) == ["ann"]
  recovery.sign_out(edit state, north)
  expect state.tray("t").thickest_left == 6
  _ = operations.run(edit state, :reprint(1), "olga")
  expect state.tray("t").thickest_left == 7
}

test "a printer passes over what comes back too thick, and lets the tray go when it's done" {
  comes_back = each("reprint", "resume")
  var state = State()
  add_mixed_tray(edit state, "t", [("ann", 7), ("bob", 1), ("cy", 6), ("di", 2), ("ed", 6)])
  add_mixed_tray(edit state, "t2", [("flo", 1)])
  if comes_back == "resume" {
    _ = stop(edit state, :statement, "ann")
  } else {
    lost = add_printer(edit state, "north", sheets: 9, session_id: "lost")
    expect take_jobs(edit state, lost, most: 1) == ["ann"]
  }

  north = add_printer(edit state, "north", sheets: 9)
  south = add_printer(edit state, "south", sheets: 6)
  expect take_jobs(edit state, south, most: 1) == ["bob"]
  bob = state.jobs.size()
  if comes_back == "resume" {
    resume(edit state, :statement, "ann")
  } else {
    _ = operations.run(edit state, :reprint(1), "olga")
  }

  _ = recovery.record_report(edit state, south, bob, :sealed)
  expect state.tray("t").printer == "south"
  expect take_jobs(edit state, south) == ["cy", "di", "ed", "flo"]
  for job in (bob + 1)..=(bob + 3) {
    expect take_jobs(edit state, north) == []
    _ = recovery.record_report(edit state, south, job, :sealed)
  }

  expect take_jobs(edit state, south) == []
  expect take_jobs(edit state, north) == ["ann"]
}

test "a thin printer that has finished a tray's thin statements is idle for the open tray" {
  var state = State()
  add_mixed_tray(edit state, "t", [("ann", 9), ("bob", 1)])
  fill(edit state, "t2", [])
  south = add_printer(edit state, "south", sheets: 6)
  expect is_awaited(state, "t2")
  _ = stop(edit state, :statement, "ann")
  expect not is_awaited(state, "t2")
  expect take_jobs(edit state, south) == ["bob"]
  resume(edit state, :statement, "ann")
  expect is_awaited(state, "t2")
}

test "a printer of any thickness takes just the trays that it can fill, oldest first" {
  thicknesses: List<Sheets> = [64, 1, 1_000, 33, 31, 992, 63, 32, 2, 991, 65, 31, 999, 64]
  var backlog = State()
  for at, sheets in thicknesses {
    fill(edit backlog, "t{at}", [], sheets: 1_000)
    _ = intake.submit(edit backlog, "t{at}", envelope("s{at}", sheets), buffer_bytes: 1 << 30)
    intake.end_tray(edit backlog, "t{at}", 1)
  }

  for most in thicknesses + [30, 34, 62, 96, 993] {
    var state = copy backlog
    north = add_printer(edit state, "north", sheets: most)
    fitting = List.filled_by(thicknesses.size, at => at).filter(at => thicknesses[at] <= most)
    expect take_jobs(edit state, north) == fitting.map(at => "s{at}")
  }
}

test "however many statements come back too thick, the rest are dealt in the producer's order" {
  count = each(max_read_in_order - 1, max_read_in_order, max_read_in_order + 1)
  thick: List<StatementId> = List.filled_by(count, at => "thick{at}")
  thin: List<(Str, Sheets)> = [("ed", 1), ("di", 6), ("cy", 2), ("bob", 6), ("ann", 1)]
  var state = State()
  for id in thick { _ = stop(edit state, :statement, id) }
  add_mixed_tray(edit state, "t", thick.map(id => (id[..], Sheets(7))) + thin)
  add_mixed_tray(edit state, "t2", [("flo", 1)])
  south = add_printer(edit state, "south", sheets: 6)
  expect take_jobs(edit state, south, most: 1) == ["ed"]
  for id in thick { resume(edit state, :statement, id) }
  expect take_jobs(edit state, south) == ["di", "cy", "bob", "ann", "flo"]
}
