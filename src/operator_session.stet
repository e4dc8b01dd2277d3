// A person's connection.
import server/listener
import server/rules
import server/saved_state
import server/store
import ./listings { listing, scrap_line }
import ./operations { Command }
import ./protocol { max_line_size }
import ./rejection { Rejection }
import ./state { database, Scrap, State }
import ./stops { Target }
import ./terms { Person }

// `printers` names those that have a token.
pub fn serve(edit connection: listener.Connection, person: Person, printers: [Text]) -> never {
  connection.idle_timeout = 30m  // Long enough to go and look through a tray.
  connection.send("OK\n")
  loop {
    connection.mark_idle()
    line = connection.read_line(max_line_size)

    // Each command stands alone, so a mistake needn't end the session.
    reply = respond(line, person, printers) catch Rejection(reason) { "ERR {reason.name}\n" }
    connection.send(reply)
  }
}

fn respond(line: [u8], person: Person, printers: [Text]) -> Text {
  // What's carried out is the command on this line, in this person's name.
  claim before save_command(command, decider) {
    decider == person and last protocol.parse_operator_line(line) returned :command(command)
  }

  claim before save_stop(target, stopper, _) {
    stopper == person and last protocol.parse_operator_line(line) returned :stop(target)
  }

  claim before save_resume(target) {
    last protocol.parse_operator_line(line) returned :resume(target)
  }

  // There's no reply to a STOP without its change.
  claim if succeeds {
    after protocol.parse_operator_line(_) returned :stop(target) {
      save_stop(target, _, _) returned _
    }
  }

  match protocol.parse_operator_line(line) {
    :query(query) => store.read_state(database.state(), state => operations.answer(state, query))
    :command(command) => listing("OK", save_command(command, person).map(scrap_line))
    :stop(target) => listing("OK", save_stop(target, person, printers))
    :resume(target) => {
      save_resume(target)
      listing("OK", [])
    }
    :ping => "PONG\n"
  }
}

// Returns the sheets that now have to be destroyed.
fn save_command(command: Command, person: Person) -> List<Scrap> {
  claim before operations.run(_, given, decider) { given == command and decider == person }

  // It only succeeds once the command has been carried out and saved.
  claim if succeeds {
    saved_state.Database<State>.change<List<Scrap>>(_, _) returned result
      and operations.run(_, command, person) returned result
  }

  database.change(rules.no_caller(), (state, tx) => {
    tx.allow_when_full()
    operations.run(edit state, command, person)
  })
}

// Returns the statements that it's too late for. They're read in the same change, so no job can
// slip in between.
fn save_stop(target: Target, person: Person, printers: [Text]) -> List<Text> {
  claim if succeeds {
    saved_state.Database<State>.change<List<Text>>(_, _) returned result
      and operations.stop(_, target, person, _) returned result
  }

  database.change(rules.no_caller(), (state, tx) => {
    tx.allow_when_full()
    operations.stop(edit state, target, person, printers)
  })
}

fn save_resume(target: Target) {
  claim before State.lift_stop(_, lifted) { lifted == target }

  database.change(rules.no_caller(), (state, tx) => {
    tx.allow_when_full()
    state.lift_stop(target)
  })
}
