// A person's connection.
import server/listener
import server/rules
import server/store
import ./listings { listing, scrap_line }
import ./operations
import ./protocol { max_line_size }
import ./rejection { Rejection }
import ./state { database }
import ./terms { Person }

pub fn serve(edit connection: listener.Connection, person: Person) {
  connection.idle_timeout = 30m  // Long enough to go and look through a tray.
  connection.send("OK\n")
  loop {
    connection.mark_idle()
    line = connection.read_line(max_line_size)

    // Each command stands alone, so a mistake needn't end the session.
    reply = respond(line, person) catch Rejection(reason) { "ERR {reason.name}\n" }
    connection.send(reply)
  }
}

fn respond(line: [u8], person: Person) -> Text {
  match protocol.parse_operator_line(line) {
    :query(query) => store.read_state(database.state(), state => operations.answer(state, query))
    :command(command) => {
      spoiled = database.change(rules.no_caller(), (state, tx) => {
        tx.allow_when_full()
        operations.run(edit state, command, person)
      })

      listing("OK", spoiled.map(scrap_line))
    }
    :ping => "PONG\n"
  }
}
