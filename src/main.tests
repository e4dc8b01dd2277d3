// The helpers for the tests in scenes/, which has a file for each subject. Those tests run the real
// main on a simulated network, disk and clock.
import tasks
import server/scenarios { wait, write_bytes }

const relay_settings: List<Str> = [
  "--listen", "127.0.0.1:8090", "PRODUCER_TOKEN=secret-token-of-producer",
  "PRINTER_TOKENS=north:secret-token-of-north,south:secret-token-of-south,west:secret-token-of-west",
  "OPERATOR_TOKENS=olga:secret-token-of-olga,omar:secret-token-of-omar",
]

pub fn with_relay(flags: List<Str> = [], scenario: fn()) {
  scenarios.run(main, settings: relay_settings + flags, scenario)
}

// ## Connections

// Sends text on the named connection, which stays open, and returns what arrives within a second.
pub fn send(connection: Str, text: Str) -> Text {
  write_bytes(connection, text, 1s).bytes().utf8_lossy()
}

pub fn receive(connection: Str) -> Text { send(connection, "") }

// Sends each text on its connection at once, and returns the replies, in many orders of the relay's
// tasks. The connection that's named `slower` starts a little late.
pub fn race(calls: [(Str, Text)], slower: Str) -> List<Text> {
  simulate(only: [], () => tasks.map(calls, ((connection, text)) => {
    if connection == slower { wait(50ms) }
    send(connection, text)
  }))
}

pub fn connect_producer(connection: Str = "producer") {
  expect send(connection, "PRODUCER secret-token-of-producer\n") == "OK\n"
}

// A printer's or an operator's connection has its owner's name.
pub fn connect_printer(name: Str, capability: Str) {
  expect send(name, "PRINTER secret-token-of-{name} {capability}\n") == "OK\n"
}

pub fn connect_operator(name: Str) {
  expect send(name, "OPERATOR secret-token-of-{name}\n") == "OK\n"
}

// Connects the producer, olga, and two printers with these capabilities.
pub fn connect_all(north: Str, south: Str) {
  connect_producer()
  connect_operator("olga")
  connect_printer("north", north)
  connect_printer("south", south)
}

pub fn redial_producer() {
  scenarios.close("producer")
  connect_producer()
}

pub fn redial_printer(name: Str, capability: Str) {
  scenarios.close(name)
  connect_printer(name, capability)
}

// ## Pages, jobs and trays

// A statement's pages, as the producer sends them and as a printer gets them. Unless `content` is
// given, each has its own, such as "ann, page 1".
pub fn pages(id: Str, sheets: Int, content: Str? = none) -> Text {
  var text = ""
  for number in 1..=sheets {
    page: Text = content else "{id}, page {number}"
    text.add("PAGE {id} {number} {sheets} {page.size}\n{page}\n")
  }

  text
}

pub fn job(
  number: Int,
  tray: Str,
  position: Int,
  id: Str,
  sheets: Int,
  content: Str? = none,
) -> Text {
  "JOB {number} {tray} {position} {id} {sheets}\n{pages(id, sheets, content)}"
}

// The producer sends a tray, and all of it is accepted. Each statement is an id and its sheets.
pub fn send_tray(name: Str, format: Str, statements: [(Str, Int)], stays_open: Bool = false) {
  var stream = "TRAY {name} {format}\n", replies = "OK TRAY {name}\n"
  for (id, sheets) in statements {
    stream.add(pages(id, sheets))
    replies.add("OK STATEMENT {id}\n")
  }

  if not stays_open {
    stream.add("END {statements.size}\n")
    replies.add("OK END {name}\n")
  }

  expect send("producer", stream) == replies
}

// ## Openings that several subjects share

// The producer dials in, and opens tray t for envelopes of up to three sheets.
pub fn start_open_tray() {
  connect_producer()
  send_tray("t", "a4 3", [], stays_open: true)
}

// Sends in tray t1. North gets ann as job 1 and bob as job 2, and cy is left waiting.
pub fn start_printing() {
  connect_producer()
  send_tray("t1", "a4 3", [("ann", 2), ("bob", 3), ("cy", 1)])
  connect_printer("north", "a4 3")
  expect send("north", "NEXT\nNEXT\n") == job(1, "t1", 1, "ann", 2) + job(2, "t1", 2, "bob", 3)
}
