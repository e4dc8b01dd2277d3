// Signs each connection in, and hands it to the session for its role.
import error
import net
import server/auth_throttle
import server/config
import server/listener
import ./producer_session
import ./protocol
import ./rejection { Rejection }

pub const options: listener.Options = listener.Options {
  idle_timeout: 60s,
  shutdown_timeout: 4s,
  files_per_connection: 0,
}

// Who may sign in. A token is only good for its own role.
pub data Access { producer: config.Tokens }

pub fn handle_connection(edit connection: listener.Connection, access: Access) {
  // A failure ends the session, since the lines that follow were sent on the assumption that this
  // one took effect.
  serve(edit connection, access) catch e {
    match e {
      Rejection(reason) => connection.send("ERR {reason.name}\n")
      error.Error(failure) => {
        Log.line("the store failed: {failure}")
        connection.send("ERR down\n")
      }
      listener.EndReason(reason) => fail reason
    }
  }
}

fn serve(edit connection: listener.Connection, access: Access) {
  connection.mark_idle()
  match protocol.parse_greeting(connection.read_line(protocol.max_line_size)) {
    :producer(token) => {
      _ = sign_in(connection, token, access.producer)
      producer_session.serve(edit connection)
    }
  }
}

// Returns the name of the token's owner.
fn sign_in(connection: listener.Connection, token: Str, tokens: config.Tokens) -> Text {
  match auth_throttle.verify_token_text(connection.socket, token, tokens) {
    :valid(name) => name
    :invalid => fail Rejection.denied
    :try_later => fail Rejection.throttled
  }
}

pub fn send_goodbye(socket: net.Conn, reason: listener.EndReason) {
  match reason {
    :full => _ = Net.write(socket, "BYE full\n")
    :draining => _ = Net.write(socket, "BYE shutdown\n")
    :idle => _ = Net.write(socket, "BYE idle\n")
    :too_long => _ = Net.write(socket, "ERR syntax\n")
    :stopped(_) | :closed | :aborted => {}
  }
}
