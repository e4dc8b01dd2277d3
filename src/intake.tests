import ./fixtures { add_printer, add_tray, envelope, fill, take_jobs }
import ./recovery

test "a statement takes up room until it's sealed, and a repeat needs none" {
  var state = State()
  fill(edit state, "t1", ["ann"], sheets: 1)
  expect submit(edit state, "t1", envelope("bob"), buffer_bytes: 20) is :accepted
  expect submit(edit state, "t1", envelope("bob"), buffer_bytes: 20) is :duplicate

  north = add_printer(edit state, "north")
  expect take_jobs(edit state, north, most: 1) == ["ann"]
  expect submit(edit state, "t1", envelope("cy"), buffer_bytes: 20) is :no_room
  _ = recovery.record_report(edit state, north, 1, :sealed)
  expect submit(edit state, "t1", envelope("cy"), buffer_bytes: 20) is :accepted
}

test "a buffer that's full of work that nobody can print doesn't starve the printers" {
  var state = State()
  add_tray(edit state, "t1", ["ann"], stock: "blue")
  fill(edit state, "t2", [])
  expect submit(edit state, "t2", envelope("bob"), buffer_bytes: 30) is :no_room

  north = add_printer(edit state, "north")
  expect submit(edit state, "t2", envelope("bob"), buffer_bytes: 30) is :accepted
  expect submit(edit state, "t2", envelope("cy"), buffer_bytes: 30) is :no_room
  expect take_jobs(edit state, north) == ["bob"]
  expect submit(edit state, "t2", envelope("cy"), buffer_bytes: 30) is :accepted

  // Starting another tray is no way past the limit.
  end_tray(edit state, "t2", 2)
  fill(edit state, "t3", [])
  expect submit(edit state, "t3", envelope("di"), buffer_bytes: 30) is :no_room
}
