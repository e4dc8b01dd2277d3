// Words the replies that have several lines. Each begins with a heading that says how many follow.
import ./state { Scrap }

pub fn listing(heading: Str, lines: [Text]) -> Text {
  "{heading} {lines.size}\n{lines.map(line => "{line}\n").join("")}"
}

pub fn scrap_line(scrap: Scrap) -> Text {
  "DESTROY {scrap.job.id} {scrap.job.printer} {scrap.statement} 1-{scrap.sheets}"
}
