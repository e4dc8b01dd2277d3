fn page(statement: StatementId, number: Sheets, total: Sheets, bytes: Size = 1) -> Page {
  Page { label: Label { statement, number, total }, content: List.filled(bytes, u8(0)) }
}

test "the stream is cut after each last page" {
  var cutter = Cutter()
  expect cutter.add(page("ann", 1, 2)) is none
  expect cutter.add(page("ann", 2, 2)) is some(ann) and ann.id == "ann" and ann.sheets == 2
  expect cutter.add(page("bob", 1, 1)) is some(bob) and bob.pages == [page("bob", 1, 1)]
}

test "a statement can't start partway through" {
  var cutter = Cutter()
  expect cutter.add(page("ann", 2, 2)) fails :order
}

test "only the next page of the same statement can follow a page" {
  var cutter = Cutter()
  _ = cutter.add(page("ann", 1, 3))
  for wrong in [
    page("ann", 1, 3),
    page("ann", 3, 3),
    page("ann", 2, 2),
    page("bob", 1, 1),
    page("bob", 2, 3),
  ] {
    expect cutter.add(wrong) fails :order
  }
}

test "the limit on bytes is for each statement" {
  var cutter = Cutter()
  _ = cutter.add(page("ann", 1, 2, bytes: max_statement_bytes - 1))
  expect cutter.add(page("ann", 2, 2, bytes: 2)) fails :too_large
  expect cutter.add(page("ann", 2, 2, bytes: 1)) is not none
  expect cutter.add(page("bob", 1, 1)) is not none
}
