// The producer's connection. Each step is confirmed only once it's on disk.
import server/listener
import server/rules
import ./intake
import ./protocol
import ./state { database }

pub fn serve(edit connection: listener.Connection) {
  connection.send("OK\n")
  loop {
    connection.mark_idle()
    match protocol.parse_producer_line(connection.read_line(protocol.max_line_size)) {
      :tray(name, needs) => {
        database.change(rules.no_caller(), (state, _) => intake.open_tray(edit state, name, needs))
        connection.send("OK TRAY {name}\n")
      }
      :ping => connection.send("PONG\n")
    }
  }
}
