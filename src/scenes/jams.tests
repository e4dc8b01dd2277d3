// Jams, and the sheets that they name.
import server/scenarios { power_loss, start, wait, write_bytes }
import ../main {
  connect_all, connect_operator, connect_printer, connect_producer, job, pages, receive,
  redial_printer, send, send_tray, start_printing, with_relay,
}

with scenarios

test "a jam names the sheets to destroy, and the unfinished statements go elsewhere" {
  with_relay(() => {
    start_printing()
    connect_printer("south", "a4 3")
    expect send("south", "NEXT\nNEXT\nNEXT\n") == ""

    reply = write_bytes("north", "SEALED 1\nJAM 2 2\n", 1s)
    expect reply.bytes() == "OK SEALED 1\nOK JAM 1\nDESTROY 2 north bob 1-2\n" and reply.is_closed()
    expect receive("south") == job(3, "t1", 2, "bob", 3) + job(4, "t1", 3, "cy", 1)
  })
}

test "a job that the printer is unsure of isn't sent again after the jam" {
  with_relay(() => {
    start_printing()
    expect send("north", "UNSURE 1\nJAM\n") == "OK HELD 1\nOK JAM 1\nDESTROY 2 north bob 1-3\n"

    redial_printer("north", "a4 3")
    expect send("north", "NEXT\nNEXT\nNEXT\n")
      == job(3, "t1", 2, "bob", 3) + job(4, "t1", 3, "cy", 1)
  })
}

// Tray t has ann's two sheets and bob's three, and north has ann as job 1.
fn start_on_ann() {
  connect_producer()
  send_tray("t", "a4 3", [("ann", 2), ("bob", 3)])
  connect_operator("olga")
  connect_printer("north", "a4 9")
  expect send("north", "NEXT\n") == job(1, "t", 1, "ann", 2)
}

// North seals ann, and gets bob as job 2.
fn go_on_to_bob(redials: Bool) {
  start_on_ann()
  expect send("north", "SEALED 1\n") == "OK SEALED 1\n"
  if redials { redial_printer("north", "a4 9") }
  expect send("north", "NEXT\n") == job(2, "t", 2, "bob", 3)
}

test "a jam that names a job from an earlier connection names every sheet that it takes back" {
  sheet = each(0..=2)
  with_relay(() => {
    go_on_to_bob(redials: true)
    expect send("north", "JAM 1 {sheet}\n") == "OK JAM 1\nDESTROY 2 north bob 1-3\n"
    expect send("olga", "SCRAP\n") == "OK 1\nDESTROY 2 north bob 1-3\n"
    connect_printer("south", "a4 9")
    expect send("south", "NEXT\n") == job(3, "t", 2, "bob", 3)
  })
}

test "a jam is refused if an earlier connection's job has no such sheet, or is another printer's" {
  with_relay(() => {
    go_on_to_bob(redials: true)
    expect send("north", "JAM 1 3\n") == "ERR bad\n"
    connect_printer("south", "a4 9")
    expect send("south", "JAM 1 0\n") == "ERR no_job\n"
    expect send("olga", "SCRAP\nHELD\n") == "OK 0\nOK 1\nt 2 bob 3 held 2 north\n"
  })
}

test "a jam at the end of a job that this connection sealed spoils none of the next" {
  with_relay(() => {
    go_on_to_bob(redials: false)
    expect send("north", "JAM 1 2\n") == "OK JAM 0\n"
  })
}

test "a jam that names a job that a redial held leaves it held" {
  with_relay(() => {
    start_on_ann()
    redial_printer("north", "a4 9")
    expect send("north", "JAM 1 1\n") == "OK JAM 0\n"
    expect send("olga", "HELD\n") == "OK 1\nt 1 ann 2 held 1 north\n"
  })
}

// This runs many times, with a crash, a power loss or a disk failure at each step in turn.
test "whatever fails around a jam, the sealed statement isn't sent again" {
  with_relay(() => {
    start_printing()
    reply = simulate(() => send("north", "SEALED 1\nJAM 2 2\n"))

    power_loss()
    start([])
    connect_printer("south", "a4 3")
    jobs = send("south", "NEXT\nNEXT\nNEXT\n")
    jam_was_saved = jobs == job(3, "t1", 2, "bob", 3) + job(4, "t1", 3, "cy", 1)
    expect jam_was_saved or (jobs == job(3, "t1", 3, "cy", 1) and not reply.contains("OK JAM"))

    // What was confirmed has lasted, and the reprint went out only with its sheets on the list.
    connect_operator("olga")
    ann = send("olga", "STATEMENT ann\n")
    expect ann == "OK 1\nt1 1 ann 2 sealed 1 north\n"
      or (ann == "OK 1\nt1 1 ann 2 held 1 north\n" and not reply.contains("OK SEALED"))
    expect send("olga", "SCRAP\n")
      == if jam_was_saved { "OK 1\nDESTROY 2 north bob 1-2\n" } else { "OK 0\n" }
  })
}

test "a jam's reply can wait for minutes, if the network has no room for it" {
  with_relay(() => {
    start_printing()

    // The replies to these come to just under the 64 KB that the network holds.
    lines = "SEALED 1\n".repeat(100) + "PING\n".repeat(12_866)
    expect write_bytes("north", "{lines}JAM 2 1\n", 0s).bytes() == ""
    wait(3m)
    expect receive("north").ends_with("PONG\nOK JAM 1\nDESTROY 2 north bob 1-1\n")
  })
}

test "a jam waits behind a job that the network has no room for" {
  content = "x".repeat(1_000_000)
  with_relay(() => {
    connect_all(north: "a4 9", south: "a4 9")
    expect send("producer", "TRAY t a4 3\n{pages("ann", 3, content)}END 1\n")
      == "OK TRAY t\nOK STATEMENT ann\nOK END t\n"

    // North doesn't wait for replies, so it reads no more than has already arrived.
    var heard = write_bytes("north", "NEXT\n", 0s).bytes().utf8_lossy()
    wait(1s)
    heard.add(write_bytes("north", "JAM 1 1\n", 0s).bytes().utf8_lossy())
    wait(2s)
    expect send("olga", "STATEMENT ann\n") == "OK 1\nt 1 ann 3 printing 1 north\n"

    heard.add(receive("north"))
    expect heard == "{job(1, "t", 1, "ann", 3, content)}OK JAM 1\nDESTROY 1 north ann 1-1\n"
    expect send("olga", "STATEMENT ann\n") == "OK 1\nt 1 ann 3 waiting - -\n"
  })
}
