// Words the replies that have several lines. Each begins with a heading that says how many follow.
import ./state { Scrap, State }
import ./statements { Fate, Statement }
import ./terms { StatementId, TrayName }

pub fn listing(heading: Str, lines: [Text]) -> Text {
  "{heading} {lines.size}\n{lines.map(line => "{line}\n").join("")}"
}

pub fn scrap_line(scrap: Scrap) -> Text {
  "DESTROY {scrap.job.id} {scrap.job.printer} {scrap.statement} 1-{scrap.sheets}"
}

fn fate_words(fate: Fate) -> Text {
  match fate {
    :waiting => "waiting - -"
    :printing(job) => "printing {job.id} {job.printer}"
    :held(job) => "held {job.id} {job.printer}"
    :disputed(job) => "disputed {job.id} {job.printer}"
    :sealed(job) => "sealed {job.id} {job.printer}"
    :withdrawn => "withdrawn - -"
  }
}

pub fn statement_line(id: StatementId, statement: Statement) -> Text {
  submission = statement.submission
  people = statement.decided_by.map(person => " {person}").join("")
  "{submission.tray} {statement.position} {id} {submission.needs.sheets} {fate_words(statement.fate)}{people}"
}

// A line for each of a tray's statements, in the producer's order.
pub fn tray_contents(state: State, name: TrayName) -> List<Text> {
  rows = state.statements.all_by(it => it.tray).under(name)
  rows.map(row => statement_line(row.key(), row.value()))
}
