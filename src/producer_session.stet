// The producer's connection. Each step is confirmed only once it's on disk.
import server/listener
import server/rules
import ./cutter { Cutter, Envelope, Page }
import ./intake
import ./protocol { max_line_size }
import ./rejection { Rejection }
import ./state { database }
import ./terms { TrayName }

pub fn serve(edit connection: listener.Connection) {
  var stream = Cutter()
  var current_tray: TrayName? = none
  connection.send("OK\n")
  loop {
    connection.mark_idle()
    match protocol.parse_producer_line(connection.read_line(max_line_size)) {
      :tray(_, _) | :end(_) if not stream.is_between_statements() => fail Rejection.order
      :tray(name, needs) => {
        database.change(rules.no_caller(), (state, _) => intake.open_tray(edit state, name, needs))
        current_tray = name
        connection.send("OK TRAY {name}\n")
      }
      :page(label, bytes) => {
        tray = current_tray else fail Rejection.no_tray
        if not stream.has_room_for(bytes) { fail Rejection.too_large }
        page = Page { label, content: read_content(edit connection, bytes) }
        if stream.add(page) is some(envelope) { submit(edit connection, tray, envelope) }
      }
      :end(count) => {
        tray = current_tray.take() else fail Rejection.no_tray
        database.change(rules.no_caller(), (state, _) => intake.end_tray(edit state, tray, count))
        connection.send("OK END {tray}\n")
      }
      :ping => connection.send("PONG\n")
    }
  }
}

// The newline after the content catches most wrong sizes, which could otherwise put the start of
// one customer's page at the end of another's.
fn read_content(edit connection: listener.Connection, bytes: Size) -> List<u8> {
  content = connection.read_exact(bytes)
  if connection.read_exact(1) != "\n" { fail Rejection.syntax }
  content
}

fn submit(edit connection: listener.Connection, tray: TrayName, envelope: Envelope) {
  match database.change(
    rules.no_caller(),
    (state, _) => intake.submit(edit state, tray, envelope),
  ) {
    :accepted => connection.send("OK STATEMENT {envelope.id}\n")
    :duplicate => connection.send("OK DUPLICATE {envelope.id}\n")
  }
}
