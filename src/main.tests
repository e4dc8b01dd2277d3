// These tests run the real main on a simulated network, disk and clock.
import server/scenarios { power_loss, start, write_bytes }

with scenarios

const relay_settings: List<Str> = [
  "--listen",
  "127.0.0.1:8090",
  "PRODUCER_TOKEN=secret-token-of-producer",
]

fn with_relay(scenario: fn()) { scenarios.run(main, settings: relay_settings, scenario) }

// Sends text on the named connection, which stays open, and returns what arrives within a second.
fn send(connection: Str, text: Str) -> Text {
  write_bytes(connection, text, 1s).bytes().utf8_lossy()
}

fn connect_producer(connection: Str = "producer") {
  expect send(connection, "PRODUCER secret-token-of-producer\n") == "OK\n"
}

fn reconnect_producer() {
  scenarios.close("producer")
  connect_producer()
}

// ## Signing in

test "a wrong token closes the connection, and the lines after it aren't run" {
  with_relay(() => {
    reply = write_bytes("stranger", "PRODUCER guess\nTRAY t1 blue 1\n", 1s)
    expect reply.bytes() == "ERR denied\n" and reply.is_closed()
    expect send("other", "TRAY t1 blue 1\n") == "ERR syntax\n"

    connect_producer()
    expect send("producer", "TRAY t1 a4 3\n") == "OK TRAY t1\n"
  })
}

// ## The producer's stream

test "an open tray survives a power failure, and can only be opened again as it was" {
  with_relay(() => {
    connect_producer()
    expect send("producer", "TRAY t1 a4 3\n") == "OK TRAY t1\n"

    power_loss()
    start([])
    reconnect_producer()
    expect send("producer", "TRAY t2 a4 3\n") == "ERR tray_open\n"
    reconnect_producer()
    expect send("producer", "TRAY t1 a4 4\n") == "ERR conflict\n"
    reconnect_producer()
    expect send("producer", "TRAY t1 a4 3\nPING\n") == "OK TRAY t1\nPONG\n"
  })
}
