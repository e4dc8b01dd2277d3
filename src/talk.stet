// Signs each connection in, and hands it to the session for its role.
import error
import net
import tasks
import server/auth_throttle
import server/config
import server/listener
import ./operator_session
import ./printer_session
import ./producer_session { Policy }
import ./protocol
import ./rejection { Rejection }
import ./terms { Format, Name, Person, PrinterName }

// A slow printer may take minutes to read the jobs that the network holds.
const linger_limit = 10m

pub const options: listener.Options = listener.Options {
  idle_timeout: 60s,
  shutdown_timeout: 4s,
  files_per_connection: 0,
}

// Who may sign in. A token is only good for its own role.
pub data Access { producer: config.Tokens, printers: config.Tokens, operators: config.Tokens }

pub fn read_access() -> Access {
  producer = config.token_from_env("PRODUCER_TOKEN", "producer")
  printers = config.tokens_from_env("PRINTER_TOKENS")
  operators = config.tokens_from_env("OPERATOR_TOKENS")
  if (printers.names() + operators.names()).any(name => Name.of(name) is none) {
    fail config.exit_error(2, "a token's name has to be 1 to 64 letters, digits, dots, - or _")
  }

  if producer.overlaps(printers) or producer.overlaps(operators) or printers.overlaps(operators) {
    fail config.exit_error(2, "a token can't be for two roles")
  }

  Access { producer, printers, operators }
}

pub fn handle_connection(edit connection: listener.Connection, access: Access, policy: Policy) {
  caller = greet(edit connection, access) catch Rejection(reason) {
    return connection.send("ERR {reason.name}\n")
  }

  // A failure ends the session, since the lines that follow were sent on the assumption that this
  // one took effect.
  last_reply = serve(edit connection, caller, access, policy) catch e {
    match e {
      Rejection(reason) => "ERR {reason.name}\n"
      error.Error(failure) => {
        Log.line("the store failed: {failure}")
        "ERR down\n"
      }
      listener.EndReason(reason) => fail reason
    }
  }

  send_and_linger(edit connection, last_reply)
}

type Caller = producer | printer(name: PrinterName, capability: Format) | operator(Person)

fn greet(edit connection: listener.Connection, access: Access) -> Caller {
  connection.mark_idle()
  match protocol.parse_greeting(connection.read_line(protocol.max_line_size)) {
    :producer(token) => {
      _ = check_token(connection, token, access.producer)
      :producer
    }
    :printer(token, capability) =>
      :printer(check_token(connection, token, access.printers), capability)
    :operator(token) => :operator(check_token(connection, token, access.operators))
  }
}

// Returns the session's last reply.
fn serve(
  edit connection: listener.Connection,
  caller: Caller,
  access: Access,
  policy: Policy,
) -> Text {
  match caller {
    :producer => producer_session.serve(edit connection, policy)
    :printer(name, capability) => printer_session.serve(edit connection, name, capability)
    :operator(person) => operator_session.serve(edit connection, person, access.printers.names())
  }
}

// Input to a closed socket resets the connection, which loses any replies that are still unread. So
// this ends only the output, and discards input until the caller hangs up or the relay shuts down.
fn send_and_linger(edit connection: listener.Connection, last_reply: Str) {
  connection.write_timeout = linger_limit
  connection.send(last_reply)
  connection.flush()
  Net.shutdown(connection.socket)
  connection.idle_timeout = forever
  tasks.limit_waits(linger_limit, () => {
    while not tasks.is_canceled() {
      connection.mark_idle()
      _ = connection.read_some(64 << 10) catch _ { return }
    }
  })
}

// Returns the name of the token's owner.
fn check_token(connection: listener.Connection, token: Str, tokens: config.Tokens) -> Name {
  match auth_throttle.verify_token_text(connection.socket, token, tokens) {
    :valid(name) => Name.of(name) else panic("read_access checked the names")
    :invalid => fail Rejection.denied
    :try_later => fail Rejection.throttled
  }
}

pub fn send_goodbye(socket: net.Conn, reason: listener.EndReason) {
  match reason {
    :full => _ = Net.write(socket, "BYE full\n")
    :draining => _ = Net.write(socket, "BYE shutdown\n")
    :idle => _ = Net.write(socket, "BYE idle\n")
    :too_long => _ = Net.write(socket, "ERR syntax\n")
    :stopped(_) | :closed | :aborted => {}
  }
}
