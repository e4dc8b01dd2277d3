import codec
import ./fixtures { add_printer, add_tray, envelope, envelope_of, fill, resume, stop, take_jobs }
import ./recovery

test "a statement takes up room until it's sealed, and a repeat needs none" {
  var state = State()
  fill(edit state, "t1", ["ann"], sheets: 1)
  expect submit(edit state, "t1", envelope("bob"), buffer_bytes: 20) is :accepted
  expect submit(edit state, "t1", envelope("bob"), buffer_bytes: 20) is :duplicate

  north = add_printer(edit state, "north")
  expect take_jobs(edit state, north, most: 1) == ["ann"]
  expect submit(edit state, "t1", envelope("cy"), buffer_bytes: 20) is :no_room
  _ = recovery.record_report(edit state, north, 1, :sealed)
  expect submit(edit state, "t1", envelope("cy"), buffer_bytes: 20) is :accepted
}

test "a buffer that's full of work that nobody can print doesn't starve the printers" {
  var state = State()
  add_tray(edit state, "t1", ["ann"], stock: "blue")
  fill(edit state, "t2", [])
  expect submit(edit state, "t2", envelope("bob"), buffer_bytes: 30) is :no_room

  _ = add_printer(edit state, "idle", stock: "pink")
  expect submit(edit state, "t2", envelope("bob"), buffer_bytes: 30) is :no_room

  north = add_printer(edit state, "north")
  expect submit(edit state, "t2", envelope("bob"), buffer_bytes: 30) is :accepted
  expect submit(edit state, "t2", envelope("cy"), buffer_bytes: 30) is :no_room
  expect take_jobs(edit state, north) == ["bob"]
  expect submit(edit state, "t2", envelope("cy"), buffer_bytes: 30) is :accepted

  // Starting another tray is no way past the limit.
  end_tray(edit state, "t2", 2)
  fill(edit state, "t3", [])
  expect submit(edit state, "t3", envelope("di"), buffer_bytes: 30) is :no_room
}

// Whether the tray's next statement would be let in to a full buffer.
fn lets_in(state: State, tray: TrayName) -> Bool { has_room(state, tray, 1, buffer_bytes: 0) }

test "nothing is let in for a stopped printer, or for another until the tray is free" {
  var state = State()
  fill(edit state, "t1", [])
  north = add_printer(edit state, "north")
  _ = stop(edit state, :printer, "north")
  expect not lets_in(state, "t1")
  resume(edit state, :printer, "north")
  expect lets_in(state, "t1")

  fill(edit state, "t1", ["ann"])
  expect take_jobs(edit state, north) == ["ann"]
  _ = add_printer(edit state, "south")
  _ = stop(edit state, :printer, "north")
  expect not lets_in(state, "t1")
  _ = recovery.record_report(edit state, north, 1, :sealed)
  expect lets_in(state, "t1")
}

test "nothing is let in for a stopped tray, or while its printer is busy with the one it moved to" {
  var state = State()
  add_tray(edit state, "t1", ["ann", "bob"])
  fill(edit state, "t2", [])
  north = add_printer(edit state, "north")
  for tray in ["t1", "t2"] { _ = stop(edit state, :tray, tray) }
  expect not lets_in(state, "t2")
  resume(edit state, :tray, "t2")
  expect lets_in(state, "t2")

  fill(edit state, "t2", ["cy"])
  expect take_jobs(edit state, north) == ["cy"]
  _ = stop(edit state, :tray, "t2")
  expect not lets_in(state, "t2")

  resume(edit state, :tray, "t1")
  expect take_jobs(edit state, north, most: 1) == ["ann"]
  resume(edit state, :tray, "t2")
  expect not lets_in(state, "t2")
  expect take_jobs(edit state, north) == ["bob"]
  expect lets_in(state, "t2")
}

// Every way to cut a few short texts into two or three pages.
fn small_statements() -> List<List<Text>> {
  var statements = List<List<Text>>()
  for text in ["aa", "ab", "ba"] {
    for first in 0..=2 {
      statements.push([text[..first], text[first..]])
      for second in first..=2 {
        statements.push([text[..first], text[first..second], text[second..]])
      }
    }
  }

  statements
}

test "a repeat is a duplicate only if it has the same pages, cut in the same places" {
  for original in small_statements() {
    var state = State()
    fill(edit state, "t1", [])
    expect submit(edit state, "t1", envelope_of("ann", original), buffer_bytes: 20) is :accepted
    for repeat in small_statements() {
      again = envelope_of("ann", repeat)
      if repeat == original {
        expect submit(edit state, "t1", again, buffer_bytes: 20) is :duplicate
      } else {
        expect submit(edit state, "t1", again, buffer_bytes: 20) fails :conflict
      }
    }
  }
}

// Digests are kept for good, so a build that worked them out differently would take the repeat of
// an earlier statement for a conflict. This value came from Python's hashlib.
test "the digest is the SHA-256 of each page's size in eight bytes, and then its content" {
  expect codec.hex(digest(envelope_of("ann", ["Dear Ann", "", "Total"])))
    == "0adee87efd15ed06ef69bad4994921088a7011e6889817fbc39f8e7381731f7c"
}
