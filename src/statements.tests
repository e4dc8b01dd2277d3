const a4 = Format { stock: "a4", sheets: 3 }
const first_job = Job { id: 1, printer: "north" }
const second_job = Job { id: 2, printer: "south" }

fn printing() -> Statement {
  var statement = Statement(Submission { tray: "t1", needs: a4, bytes: 9, digest: [0; 32] }, 1)
  statement.deal(first_job, a4)
  statement
}

test "a late confirmation settles a held statement" {
  var statement = printing()
  statement.lose_track()
  expect statement.fate == :held(first_job)
  statement.record(first_job, :sealed)
  expect statement.fate == :sealed(first_job)
}

test "a confirmation of a job that was written off needs a person, however often it's repeated" {
  var statement = printing()
  statement.take_back()
  for _ in 0..2 {
    statement.record(first_job, :sealed)
    expect statement.fate == :disputed(first_job)
  }

  statement.decide(:found(1), "olga")
  expect statement.fate == :sealed(first_job) and statement.decided_by == ["olga"]
}

test "a report or a decision about an earlier job doesn't touch a later one" {
  var statement = printing()
  statement.lose_track()
  statement.decide(:reprint(1), "olga")
  statement.deal(second_job, a4)
  statement.lose_track()

  statement.record(first_job, each(Report.all))
  expect statement.decide(:reprint(1), "olga") fails :not_held
  expect statement.decide(:found(1), "olga") fails :not_held
  expect statement.fate == :held(second_job)
}

test "a statement can't be withdrawn while a printer has it" {
  var statement = printing()
  expect statement.decide(:withdraw, "olga") fails :not_held
  if each(true, false) { statement.take_back() } else { statement.lose_track() }
  statement.decide(:withdraw, "olga")
  expect statement.fate == :withdrawn
}
