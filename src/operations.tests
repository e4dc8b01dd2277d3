import ./fixtures

test "STOPS sorts names bytewise, and gives 1,000 at a time" {
  var state = State()
  names = ["-", ".", "0", "B", "_", "a", "a-", "a.b", "a0", "aB", "aa", "b"]
  for name in reverse names { _ = fixtures.stop(edit state, :tray, name) }
  for i in 0..1_000 {
    _ = fixtures.stop(edit state, :statement, "s{i.zero_pad(3)}")
  }

  first = answer(state, :stops(none))
  expect first.starts_with("OK 1000\nSTATEMENT s000 olga unseen\n")
  expect first.ends_with("\nSTATEMENT s999 olga unseen\n")
  expect answer(state, :stops(Target { kind: :statement, name: "s999" }))
    == listing("OK", names.map(name => "TRAY {name} olga unseen"))
}
