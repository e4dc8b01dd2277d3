// Signing in, with the right token and with wrong ones.
import server/scenarios { send_sigterm, start, write_bytes }
import ../main { connect_producer, send, with_relay }

with scenarios

test "a wrong token closes the connection, and the lines after it aren't run" {
  with_relay(() => {
    reply = write_bytes("stranger", "PRODUCER guess\nTRAY t1 blue 1\n", 1s)
    expect reply.bytes() == "ERR denied\n" and reply.is_closed()
    expect send("other", "TRAY t1 blue 1\n") == "ERR syntax\n"
    expect send("wrong-role", "PRINTER secret-token-of-producer a4 3\n") == "ERR denied\n"

    connect_producer()
    expect send("producer", "TRAY t1 a4 3\n") == "OK TRAY t1\n"
  })
}

test "a token is good for its own role, and for no other" {
  (greeting, owner) = each([
    ("PRODUCER token", "producer"),
    ("PRINTER token a4 3", "north"),
    ("OPERATOR token", "olga"),
  ])
  with_relay(() => {
    for name in ["producer", "north", "olga"] {
      reply = send(name, "{greeting.replace("token", "secret-token-of-{name}")}\nPING\n")
      expect reply == if name == owner { "OK\nPONG\n" } else { "ERR denied\n" }
    }
  })
}

test "the relay won't start with a token that has two roles, or a name that it couldn't send" {
  tokens = each("olga:secret-token-of-north", "olga k:secret-token-of-olga")
  with_relay(() => {
    send_sigterm()
    since = scenarios.checkpoint()
    start(["OPERATOR_TOKENS={tokens}"])
    expect since.exit_codes() == [2]
  })
}
