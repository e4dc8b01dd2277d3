// These tests run the real main on a simulated network, disk and clock.
import tasks
import server/scenarios { power_loss, send_sigterm, set_disk_fault, start, wait, write_bytes }

with scenarios

const relay_settings: List<Str> = [
  "--listen", "127.0.0.1:8090", "PRODUCER_TOKEN=secret-token-of-producer",
  "PRINTER_TOKENS=north:secret-token-of-north,south:secret-token-of-south,west:secret-token-of-west",
  "OPERATOR_TOKENS=olga:secret-token-of-olga,omar:secret-token-of-omar",
]

pub fn with_relay(flags: List<Str> = [], scenario: fn()) {
  scenarios.run(main, settings: relay_settings + flags, scenario)
}

// ## Connections

// Sends text on the named connection, which stays open, and returns what arrives within a second.
pub fn send(connection: Str, text: Str) -> Text {
  write_bytes(connection, text, 1s).bytes().utf8_lossy()
}

pub fn receive(connection: Str) -> Text { send(connection, "") }

// Sends each text on its connection at once, and returns the replies, in many orders of the relay's
// tasks. The connection that's named `slower` starts a little late.
pub fn race(calls: [(Str, Text)], slower: Str) -> List<Text> {
  simulate(only: [], () => tasks.map(calls, ((connection, text)) => {
    if connection == slower { wait(50ms) }
    send(connection, text)
  }))
}

pub fn connect_producer(connection: Str = "producer") {
  expect send(connection, "PRODUCER secret-token-of-producer\n") == "OK\n"
}

// A printer's or an operator's connection has its owner's name.
pub fn connect_printer(name: Str, capability: Str) {
  expect send(name, "PRINTER secret-token-of-{name} {capability}\n") == "OK\n"
}

pub fn connect_operator(name: Str) {
  expect send(name, "OPERATOR secret-token-of-{name}\n") == "OK\n"
}

// Connects the producer, olga, and two printers with these capabilities.
pub fn connect_all(north: Str, south: Str) {
  connect_producer()
  connect_operator("olga")
  connect_printer("north", north)
  connect_printer("south", south)
}

pub fn redial_producer() {
  scenarios.close("producer")
  connect_producer()
}

pub fn redial_printer(name: Str, capability: Str) {
  scenarios.close(name)
  connect_printer(name, capability)
}

// ## Pages, jobs and trays

// A statement's pages, as the producer sends them and as a printer gets them. Unless `content` is
// given, each has its own, such as "ann, page 1".
pub fn pages(id: Str, sheets: Int, content: Str? = none) -> Text {
  var text = ""
  for number in 1..=sheets {
    page: Text = content else "{id}, page {number}"
    text.add("PAGE {id} {number} {sheets} {page.size}\n{page}\n")
  }

  text
}

pub fn job(
  number: Int,
  tray: Str,
  position: Int,
  id: Str,
  sheets: Int,
  content: Str? = none,
) -> Text {
  "JOB {number} {tray} {position} {id} {sheets}\n{pages(id, sheets, content)}"
}

// The producer sends a tray, and all of it is accepted. Each statement is an id and its sheets.
pub fn send_tray(name: Str, format: Str, statements: [(Str, Int)], stays_open: Bool = false) {
  var stream = "TRAY {name} {format}\n", replies = "OK TRAY {name}\n"
  for (id, sheets) in statements {
    stream.add(pages(id, sheets))
    replies.add("OK STATEMENT {id}\n")
  }

  if not stays_open {
    stream.add("END {statements.size}\n")
    replies.add("OK END {name}\n")
  }

  expect send("producer", stream) == replies
}

// ## Openings that several subjects share

// The producer dials in, and opens tray t for envelopes of up to three sheets.
pub fn start_open_tray() {
  connect_producer()
  send_tray("t", "a4 3", [], stays_open: true)
}

// Sends in tray t1. North gets ann as job 1 and bob as job 2, and cy is left waiting.
pub fn start_printing() {
  connect_producer()
  send_tray("t1", "a4 3", [("ann", 2), ("bob", 3), ("cy", 1)])
  connect_printer("north", "a4 3")
  expect send("north", "NEXT\nNEXT\n") == job(1, "t1", 1, "ann", 2) + job(2, "t1", 2, "bob", 3)
}

// ## Privacy

// All that's said to anyone but the printer that gets ann, in a run where her page has this
// content.
fn overheard(content: Str) -> List<Text> {
  var heard = List<Text>()
  with_relay(() => {
    since = scenarios.checkpoint()
    connect_producer()
    connect_operator("olga")
    connect_printer("south", "blue 3")
    run = "TRAY t1 a4 3\nPAGE ann 1 1 {content.size}\n{content}\nEND 1\n"
    heard.push(send("producer", run))
    connect_printer("north", "a4 3")
    for line in ["PING", "NEXT", "UNSURE 1", "SEALED 1"] {
      if line == "SEALED 1" { heard.push(send("olga", "REPRINT 1\n")) }
      expect send("north", "{line}\n").contains(content) == (line == "NEXT")
      heard.push(send("olga", "PRINTERS\nTRAYS\nTRAY t1\nSTATEMENT ann\nHELD\nSCRAP\n"))
      heard.push(send("olga", "FOUND 2\nDESTROYED 1\nNEXT\nSTATEMENT bob\nWITHDRAW bob\n"))
      heard.push(send("olga", "STOP STATEMENT ann\nSTOP TRAY t1\nSTOP PRINTER north\nSTOPS\n"))
      heard.push(send("olga", "RESUME STATEMENT ann\nRESUME TRAY t1\nRESUME PRINTER north\n"))
      heard.push(send("south", "NEXT\n"))
    }

    heard.push(send("olga", "WITHDRAW ann\nWITHDRAW ann\nFOUND 1\n"))
    heard.push(send("south", "JAM 1 1\n"))
    heard.push(send("stranger", "STATEMENT ann\n"))
    heard.push(send("producer", "TRAY t1 a4 3\nPAGE ann 1 1 5\nguess\n"))
    expect since.places_reached(content) == [] and since.places_reached("secret-token") == []
  })

  heard
}

test "what a page says, or how long it is, makes no difference to anyone but its printer" {
  expect overheard("Balance: 12.50") == overheard("Overdrawn by 7,000.00")
}

test "a statement's pages are erased within a day of its being sealed or withdrawn" {
  with_relay(() => {
    start_printing()
    connect_operator("olga")
    _ = send("north", "SEALED 1\n")
    _ = send("olga", "WITHDRAW cy\n")
    expect scenarios.count_files_containing("ann, page") > 0

    wait(24h, jumps: 24)
    expect scenarios.count_files_containing("ann, page") == 0
    expect scenarios.count_files_containing("cy, page") == 0
    expect scenarios.count_files_containing("bob, page") > 0
    expect scenarios.count_files_containing("secret-token") == 0
  })
}

// Forty bytes that no other statement has.
fn balance_of(id: Str) -> Text { "The balance of {id} is ".pad_end(40, '9') }

fn is_on_disk(id: Str) -> Bool { scenarios.count_files_containing(balance_of(id)) > 0 }

test "a clean shutdown erases the pages that are sealed or withdrawn, and keeps the rest" {
  with_relay(() => {
    connect_producer()
    stream = ["ann", "bob", "cy", "dee"].map(id => pages(id, 1, balance_of(id))).join("")
    expect send("producer", "TRAY t a4 1\n{stream}END 4\n").ends_with("OK END t\n")
    connect_printer("north", "a4 9")
    _ = send("north", "NEXT\nNEXT\n")
    expect send("north", "SEALED 1\nUNSURE 2\n") == "OK SEALED 1\nOK HELD 2\n"
    connect_operator("olga")
    expect send("olga", "WITHDRAW cy\n") == "OK 0\n"
    expect is_on_disk("ann") and is_on_disk("cy")

    since = scenarios.checkpoint()
    send_sigterm()
    expect since.exit_codes() == [0]
    expect not is_on_disk("ann") and not is_on_disk("cy")

    start([])
    connect_operator("omar")
    expect send("omar", "TRAY t\n") == """
      OK 4
      t 1 ann 1 sealed 1 north
      t 2 bob 1 held 2 north
      t 3 cy 1 withdrawn - - olga
      t 4 dee 1 waiting - -

      """
    expect send("omar", "REPRINT 2\n") == "OK 1\nDESTROY 2 north bob 1-1\n"
    connect_printer("south", "a4 9")
    expect send("south", "NEXT\n") == job(3, "t", 2, "bob", 1, balance_of("bob"))
    expect send("south", "NEXT\n") == job(4, "t", 4, "dee", 1, balance_of("dee"))
  })
}

// Each is named for what becomes of it. Only the first four are sealed or withdrawn.
const outcomes: List<Str> = [
  "sealed", "found", "withdrawn-held", "withdrawn", "held", "reprinted", "printing", "waiting",
]

fn reach_every_outcome() {
  start_open_tray()
  _ = send("producer", "{outcomes.map(id => pages(id, 1, balance_of(id))).join("")}END 8\n")
  connect_operator("olga")
  expect send("olga", "WITHDRAW withdrawn\n") == "OK 0\n"
  connect_printer("north", "a4 3")
  _ = send("north", "NEXT\n".repeat(6))
  expect send("north", "SEALED 1\nUNSURE 5\n") == "OK SEALED 1\nOK HELD 5\n"
  expect not send("olga", "FOUND 2\nWITHDRAW withdrawn-held\nREPRINT 5\n").contains("ERR")
}

fn expect_nothing_else_is_lost() {
  start([])
  connect_operator("omar")
  expect send("omar", "TRAY t\nSCRAP\n") == """
    OK 8
    t 1 sealed 1 sealed 1 north
    t 2 found 1 sealed 2 north olga
    t 3 withdrawn-held 1 withdrawn - - olga
    t 4 withdrawn 1 withdrawn - - olga
    t 5 held 1 held 4 north
    t 6 reprinted 1 waiting - - olga
    t 7 printing 1 held 6 north
    t 8 waiting 1 waiting - -
    OK 2
    DESTROY 3 north withdrawn-held 1-1
    DESTROY 5 north reprinted 1-1

    """
  _ = send("omar", "REPRINT 4\nREPRINT 6\n")
  connect_printer("south", "a4 3")
  for id in outcomes[4..] {
    expect send("south", "NEXT\n").ends_with(pages(id, 1, balance_of(id)))
  }
}

type BeforeShutdown = nothing | kill | power_failure | stuck_producer | stuck_printer | slow_disk

test "whatever came before a clean shutdown, it erases just the pages that can't be needed again" {
  circumstance = each(BeforeShutdown.all)
  with_relay(() => {
    reach_every_outcome()
    match circumstance {
      :nothing => {}
      :kill => scenarios.kill()
      :power_failure => power_loss()
      :stuck_producer =>
        expect send("producer", "TRAY u a4 1\nPAGE zoe 1 1 9\nhalf") == "OK TRAY u\n"
      :stuck_printer => {
        connect_printer("west", "blue 1")
        expect send("west", "NEXT\n") == ""
        _ = send("producer", "TRAY u blue 1\n{pages("zoe", 1, "z".repeat(100_000))}")
      }
      :slow_disk => set_disk_fault(:slow(1s))
    }

    if circumstance is :kill | :power_failure { start([]) }
    since = scenarios.checkpoint()
    send_sigterm()
    expect since.exit_codes() == [0]
    expect outcomes.filter(id => is_on_disk(id)) == outcomes[4..]

    set_disk_fault(:ok)
    expect_nothing_else_is_lost()
  })
}

test "a shutdown that can't erase says so, and the pages go once the relay has run again" {
  (fault, stays_up) = (each(scenarios.DiskFault.full, :error), each(false, true))
  with_relay(() => {
    reach_every_outcome()
    set_disk_fault(fault)
    since = scenarios.checkpoint()
    send_sigterm()
    expect since.was_logged("can't erase")

    set_disk_fault(:ok)
    start([])
    if stays_up { wait(24h, jumps: 24) } else { send_sigterm() }
    expect outcomes.filter(id => is_on_disk(id)) == outcomes[4..]
  })
}

test "whatever fails during a shutdown, no record and no page that's needed is lost" {
  with_relay(() => {
    reach_every_outcome()
    simulate(send_sigterm)
    power_loss()
    expect_nothing_else_is_lost()
  })
}
