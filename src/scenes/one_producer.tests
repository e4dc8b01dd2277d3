// One producer at a time: each that signs in replaces the one before.
import server/scenarios { set_disk_fault, wait, write_bytes }
import ../main {
  connect_operator, connect_printer, connect_producer, job, pages, receive, redial_producer, send,
  send_tray, start_open_tray, with_relay,
}

with scenarios

// Ann fills the buffer, and the producer is kept waiting with bob, whose page is "old".
fn with_bob_waiting(scenario: fn()) {
  with_relay(flags: ["--buffer-bytes", "11"], () => {
    connect_producer()
    send_tray("t", "a4 1", [("ann", 1)], stays_open: true)
    expect send("producer", pages("bob", 1, "old")) == "WAIT bob\n"
    scenario()
  })
}

test "a correction is printed, and not the statement that the producer abandoned in WAIT" {
  delay = 100ms * each(0..=10)
  with_bob_waiting(() => {
    redial_producer()
    expect send("producer", "TRAY t a4 1\n{pages("bob", 1, "new")}") == "OK TRAY t\nWAIT bob\n"
    wait(delay)
    connect_printer("north", "a4 9")
    expect send("north", "NEXT\n") == job(1, "t", 1, "ann", 1)
    expect receive("producer") == "OK STATEMENT bob\n"
    expect send("north", "NEXT\n") == job(2, "t", 2, "bob", 1, "new")
  })
}

test "a producer that signs in ends the earlier one, and can leave out what that had in WAIT" {
  with_bob_waiting(() => {
    expect send("stranger", "PRODUCER guess\n") == "ERR denied\n"
    wait(15s)
    expect receive("producer") == "WAIT bob\n"

    connect_producer("second")
    reply = write_bytes("producer", "", 1s)
    expect reply.bytes() == "ERR replaced\n" and reply.is_closed()

    connect_printer("north", "a4 9")
    expect send("north", "NEXT\n") == job(1, "t", 1, "ann", 1)
    expect send("north", "SEALED 1\nNEXT\n") == "OK SEALED 1\n"
    connect_operator("olga")
    expect send("olga", "STATEMENT bob\n") == "ERR missing\n"
    expect send("second", "TRAY t a4 1\nEND 1\n")
      == "OK TRAY t\nOK END t\nMANIFEST t 1\nt 1 ann 1 sealed 1 north\n"
  })
}

// The manifest is more than the network holds, so the relay is still sending it when room is made.
test "a producer that redials in WAIT isn't left waiting as a long manifest falls due" {
  long_tray = "r".repeat(64)
  with_relay(flags: ["--buffer-bytes", "22"], () => {
    connect_producer()
    send_tray(long_tray, "a4 1", [], stays_open: true)
    for number in 1..=500 { _ = send("producer", pages(number.zero_pad(64), 1, "")) }
    _ = send("producer", "END 500\n")
    send_tray("s", "a4 1", [("ann", 1)])
    send_tray("t", "a4 9", [("bob", 1)], stays_open: true)
    for name in ["south", "west"] { connect_printer(name, "a4 6") }
    _ = send("south", "NEXT\n")
    for number in 1..500 { _ = send("south", "SEALED {number}\nNEXT\n") }
    expect send("west", "NEXT\n") == job(501, "s", 1, "ann", 1)

    expect send("producer", pages("cy", 1)) == "WAIT cy\n"
    redial_producer()
    expect send("producer", "TRAY t a4 9\n{pages("cy", 1)}END 2\n") == "OK TRAY t\nWAIT cy\n"
    expect send("south", "SEALED 500\nNEXT\n") == "OK SEALED 500\n"
    expect send("west", "SEALED 501\n") == "OK SEALED 501\n"

    replies = receive("producer")
    expect replies.lines().filter(line => not line.contains(" sealed "))
      == ["MANIFEST {long_tray} 500", "MANIFEST s 1", "OK STATEMENT cy", "OK END t"]
    expect receive("south") == job(502, "t", 1, "bob", 1)
  })
}

// It has each kind of line that changes the records. Tray s is empty, so it finishes at once.
const every_step = "TRAY s a4 1\nEND 0\nACK s\nTRAY t a4 2\n{pages("ann", 2, "paper")}END 1\n"

fn records() -> Text { send("olga", "TRAYS\nTRAY s\nTRAY t\n") }

test "wherever a producer has got to when another signs in, it's ended and changes nothing more" {
  (cut, goes_on) = (each(0..=every_step.size), each(true, false))
  with_relay(() => {
    connect_operator("olga")
    connect_producer()
    _ = send("producer", every_step[..cut])
    manifests = send("second", "PRODUCER secret-token-of-producer\n")
    at_sign_in = records()

    reply = write_bytes("producer", if goes_on { every_step[cut..] } else { "" }, 1s)
    expect records() == at_sign_in
    expect send("third", "PRODUCER secret-token-of-producer\n") == manifests
    expect reply.bytes() == "ERR replaced\n" and reply.is_closed()
  })
}

test "when a sign-in races with a producer's stream, just what was confirmed before it stands" {
  delay = 250ms * each(0..8)
  ids = ["ann", "bob", "cy", "dee", "eve", "fay"]
  with_relay(() => {
    connect_operator("olga")
    start_open_tray()
    set_disk_fault(:slow(300ms))
    early = write_bytes("producer", ids.map(id => pages(id, 1)).join(""), 1ms).bytes().utf8_lossy()
    wait(delay)
    expect write_bytes("second", "PRODUCER secret-token-of-producer\nPING\n", 5s).bytes()
      == "OK\nPONG\n"
    at_sign_in = send("olga", "TRAY t\n")

    wait(10s)
    expect send("olga", "TRAY t\n") == at_sign_in
    kept = ids.filter(id => at_sign_in.contains(id))
    expect early + receive("producer")
      == "{kept.map(id => "OK STATEMENT {id}\n").join("")}ERR replaced\n"
  })
}

test "a failing disk replaces no producer, and only bars a sign-in while a write is in doubt" {
  fault = each(scenarios.DiskFault.full, :error)
  with_relay(() => {
    connect_producer()
    expect send("producer", "TRAY s a4 1\nEND 0\n") == "OK TRAY s\nOK END s\nMANIFEST s 0\n"
    set_disk_fault(fault)
    expect send("second", "PRODUCER secret-token-of-producer\n") == "OK\nMANIFEST s 0\n"
    connect_operator("olga")
    expect send("olga", "STOP TRAY t\n") == "ERR down\n"
    expect send("third", "PRODUCER secret-token-of-producer\n")
      == if fault is :full { "OK\nMANIFEST s 0\n" } else { "ERR down\n" }
    set_disk_fault(:ok)
    wait(5s)
    expect send(if fault is :full { "third" } else { "second" }, "ACK s\n") == "OK ACK s\n"
  })
}
