// These tests run the real main on a simulated network, disk and clock.
import server/scenarios { power_loss, start, write_bytes }

with scenarios

const relay_settings: List<Str> = [
  "--listen",
  "127.0.0.1:8090",
  "PRODUCER_TOKEN=secret-token-of-producer",
]

fn with_relay(scenario: fn()) { scenarios.run(main, settings: relay_settings, scenario) }

// Sends text on the named connection, which stays open, and returns what arrives within a second.
fn send(connection: Str, text: Str) -> Text {
  write_bytes(connection, text, 1s).bytes().utf8_lossy()
}

fn connect_producer(connection: Str = "producer") {
  expect send(connection, "PRODUCER secret-token-of-producer\n") == "OK\n"
}

fn reconnect_producer() {
  scenarios.close("producer")
  connect_producer()
}

// A statement's pages, as the producer sends them and as a printer gets them.
fn pages(id: Str, sheets: Int) -> Text {
  var text = ""
  for number in 1..=sheets {
    content = "{id}, page {number}"
    text.add("PAGE {id} {number} {sheets} {content.size}\n{content}\n")
  }

  text
}

// ## Signing in

test "a wrong token closes the connection, and the lines after it aren't run" {
  with_relay(() => {
    reply = write_bytes("stranger", "PRODUCER guess\nTRAY t1 blue 1\n", 1s)
    expect reply.bytes() == "ERR denied\n" and reply.is_closed()
    expect send("other", "TRAY t1 blue 1\n") == "ERR syntax\n"

    connect_producer()
    expect send("producer", "TRAY t1 a4 3\n") == "OK TRAY t1\n"
  })
}

// ## The producer's stream

test "an open tray survives a power failure, and can only be opened again as it was" {
  with_relay(() => {
    connect_producer()
    expect send("producer", "TRAY t1 a4 3\n") == "OK TRAY t1\n"

    power_loss()
    start([])
    reconnect_producer()
    expect send("producer", "TRAY t2 a4 3\n") == "ERR tray_open\n"
    reconnect_producer()
    expect send("producer", "TRAY t1 a4 4\n") == "ERR conflict\n"
    reconnect_producer()
    expect send("producer", "TRAY t1 a4 3\nPING\n") == "OK TRAY t1\nPONG\n"
  })
}

test "a run can be sent again from the start, and nothing is taken twice" {
  with_relay(() => {
    run = "TRAY t1 a4 3\n{pages("ann", 3)}{pages("bob", 1)}END 2\nTRAY t2 a4 1\n{pages("cy", 1)}"
    replies =
      "OK TRAY t1\nOK STATEMENT ann\nOK STATEMENT bob\nOK END t1\nOK TRAY t2\nOK STATEMENT cy\n"
    connect_producer()
    expect send("producer", run) == replies

    power_loss()
    start([])
    reconnect_producer()
    expect send("producer", run) == replies.replace("STATEMENT", "DUPLICATE")
    expect send("producer", "{pages("di", 1)}END 2\n") == "OK STATEMENT di\nOK END t2\n"
  })
}

test "a fault in the stream is named, and nothing after it is taken" {
  with_relay(() => {
    connect_producer()
    _ = send("producer", "TRAY t1 a4 2\n{pages("ann", 1)}END 1\n")
    open = "TRAY t2 a4 2\n"
    for (stream, rejection) in [
      (pages("bob", 1), "no_tray"),
      ("END 0\n", "no_tray"),
      ("TRAY t1 a4 2\n{pages("bob", 1)}", "ended"),
      ("TRAY t1 a4 2\nPAGE ann 1 1 11\nann, page X\n", "conflict"),
      ("{open}{pages("ann", 1)}", "conflict"),
      ("{open}{pages("bob", 3)}", "too_thick"),
      ("{open}PAGE bob 1 2 1\nx\n{pages("cy", 1)}", "order"),
      ("{open}PAGE bob 1 2 1\nx\nEND 0\n", "order"),
      ("{open}PAGE bob 1 2 1\nx\nTRAY t1 a4 2\n", "order"),
      ("{open}PAGE bob 1 1 1\nxx\n", "syntax"),
      ("{open}PAGE bob 1 1 16777217\n", "too_large"),
      ("{open}PAGE bob 0 1 1\n", "bad"),
      ("{open}PAGE b/b 1 1 1\n", "bad"),
      ("{open}END 1\n", "count"),
    ] {
      reconnect_producer()
      expect send("producer", "{stream}{pages("zoe", 1)}").ends_with("ERR {rejection}\n")
    }

    reconnect_producer()
    expect send("producer", "{open}END 0\n") == "OK TRAY t2\nOK END t2\n"
  })
}
