// Stopping and resuming printers, trays and statements.
import server/scenarios { power_loss, send_sigterm, start }
import ../main {
  connect_all, connect_operator, connect_printer, connect_producer, job, pages, race, receive,
  redial_printer, send, send_tray, start_open_tray, with_relay,
}

with scenarios

fn send_t_and_u() {
  send_tray("t", "a4 3", [("ann", 2), ("bob", 2), ("cy", 2)])
  send_tray("u", "a4 3", [("dee", 2)])
}

fn crash_and_redial() {
  power_loss()
  start([])
  for name in ["producer", "olga", "north", "south"] { scenarios.close(name) }
  connect_all(north: "a4 6", south: "a4 6")
}

test "a stopped printer gets no job, and its tray moves once none of it is printing" {
  with_relay(() => {
    connect_all(north: "a4 6", south: "a4 6")
    send_t_and_u()
    expect send("north", "NEXT\n") == job(1, "t", 1, "ann", 2)
    expect send("north", "NEXT\n") == job(2, "t", 2, "bob", 2)
    expect send("olga", "STOP PRINTER north\n")
      == "OK 2\nt 1 ann 2 printing 1 north\nt 2 bob 2 printing 2 north\n"
    expect send("north", "NEXT\n") == ""
    expect send("south", "NEXT\n") == job(3, "u", 1, "dee", 2)
    expect send("south", "NEXT\n") == ""
    expect send("north", "SEALED 1\n") == "OK SEALED 1\n"
    expect receive("south") == ""
    expect send("north", "UNSURE 2\n") == "OK HELD 2\n"
    expect receive("south") == job(4, "t", 3, "cy", 2)

    send_tray("v", "a4 3", [("eve", 2)])
    redial_printer("north", "a4 6")
    expect send("north", "NEXT\n") == ""
    expect send("olga", "RESUME PRINTER north\n") == "OK 0\n"
    expect receive("north") == job(5, "v", 1, "eve", 2)
  })
}

test "stopping a printer between jobs hands its tray to one that's waiting" {
  with_relay(() => {
    connect_all(north: "a4 6", south: "a4 6")
    send_tray("t", "a4 3", [("ann", 2), ("bob", 2)])
    expect send("north", "NEXT\n") == job(1, "t", 1, "ann", 2)
    expect send("north", "SEALED 1\n") == "OK SEALED 1\n"
    expect send("south", "NEXT\n") == ""
    expect send("olga", "STOP PRINTER north\n") == "OK 0\n"
    expect receive("south") == job(2, "t", 2, "bob", 2)
  })
}

test "a printer can be stopped while it's away, if it has a token, and the first person stays" {
  with_relay(() => {
    for name in ["olga", "omar"] { connect_operator(name) }
    expect send("olga", "STOP PRINTER west\nSTOP PRINTER olga\n") == "OK 0\nERR missing\n"
    expect send("omar", "STOP PRINTER west\nSTOP PRINTER north\n") == "OK 0\nOK 0\n"
    expect send("olga", "STOPS\n") == "OK 2\nPRINTER north omar\nPRINTER west olga\n"

    // A stop outlasts its printer's token.
    send_sigterm()
    start(["PRINTER_TOKENS=north:secret-token-of-north"])
    scenarios.close("olga")
    connect_operator("olga")
    expect send("olga", "STOPS PRINTER north\n") == "OK 1\nPRINTER west olga\n"
    expect send("olga", "RESUME PRINTER west\nSTOPS\n") == "OK 0\nOK 1\nPRINTER north omar\n"
  })
}

test "a stopped tray has nothing dealt, even after a restart, until it's resumed" {
  with_relay(() => {
    connect_all(north: "a4 6", south: "a4 6")
    send_t_and_u()
    expect send("north", "NEXT\n") == job(1, "t", 1, "ann", 2)
    expect send("olga", "STOP TRAY t\n") == "OK 1\nt 1 ann 2 printing 1 north\n"
    expect send("north", "NEXT\n") == job(2, "u", 1, "dee", 2)
    expect send("north", "SEALED 1\nSEALED 2\n") == "OK SEALED 1\nOK SEALED 2\n"
    expect send("producer", "ACK u\n") == "MANIFEST u 1\nu 1 dee 2 sealed 2 north\nOK ACK u\n"

    crash_and_redial()
    expect send("south", "NEXT\n") == ""
    expect send("olga", "STOPS\n") == "OK 1\nTRAY t olga\n"
    expect send("olga", "RESUME TRAY t\n") == "OK 0\n"
    expect receive("south") == job(3, "t", 2, "bob", 2)
  })
}

test "a printer moves on from a stopped open tray, which is still its own while it's printing" {
  with_relay(() => {
    connect_all(north: "a4 6", south: "a4 6")
    send_tray("s", "a4 3", [("eve", 2)])
    expect send("olga", "STOP TRAY s\n") == "OK 0\n"
    send_tray("t", "a4 3", [("ann", 2)], stays_open: true)
    expect send("north", "NEXT\n") == job(1, "t", 1, "ann", 2)
    expect send("olga", "RESUME TRAY s\n") == "OK 0\n"
    expect send("north", "NEXT\n") == ""
    expect send("olga", "STOP TRAY t\n") == "OK 1\nt 1 ann 2 printing 1 north\n"
    expect receive("north") == job(2, "s", 1, "eve", 2)

    expect send("producer", pages("bob", 2)) == "OK STATEMENT bob\n"
    expect send("olga", "RESUME TRAY t\n") == "OK 0\n"
    expect send("south", "NEXT\n") == ""
    expect send("north", "NEXT\n") == job(3, "t", 2, "bob", 2)
  })
}

test "a tray can be stopped before it arrives, and the stop ends when it finishes" {
  with_relay(() => {
    connect_all(north: "a4 6", south: "a4 6")
    expect send("olga", "STOP TRAY t\nSTOP TRAY u\nSTOPS\n")
      == "OK 0\nOK 0\nOK 2\nTRAY t olga unseen\nTRAY u olga unseen\n"
    send_t_and_u()
    expect send("north", "NEXT\n") == ""
    expect send("olga", "WITHDRAW dee\nSTOPS\n") == "OK 0\nOK 1\nTRAY t olga\n"
    expect send("olga", "STOP TRAY u\n") == "ERR finished\n"
    expect send("producer", "ACK u\n") == "MANIFEST u 1\nu 1 dee 2 withdrawn - - olga\nOK ACK u\n"
    expect send("olga", "STOP TRAY u\nRESUME TRAY u\n") == "ERR finished\nOK 0\n"
  })
}

test "a statement that's stopped before it arrives is passed over, and its manifest waits" {
  with_relay(() => {
    connect_all(north: "a4 6", south: "a4 6")
    expect send("olga", "STOP STATEMENT bob\nSTOPS\n") == "OK 0\nOK 1\nSTATEMENT bob olga unseen\n"
    send_t_and_u()
    expect send("olga", "STOPS\n") == "OK 1\nSTATEMENT bob olga\n"
    expect send("north", "NEXT\n") == job(1, "t", 1, "ann", 2)
    expect send("north", "NEXT\n") == job(2, "t", 3, "cy", 2)
    expect send("north", "NEXT\n") == job(3, "u", 1, "dee", 2)
    for number in 1..=3 {
      expect send("north", "SEALED {number}\n") == "OK SEALED {number}\n"
    }

    expect receive("producer") == "MANIFEST u 1\nu 1 dee 2 sealed 3 north\n"
    expect send("olga", "TRAYS\n")
      == "OK 1\nt a4 3 ended - waiting=1 printing=0 held=0 sealed=2 withdrawn=0\n"

    expect send("olga", "WITHDRAW bob\nSTOPS\n") == "OK 0\nOK 0\n"
    expect receive("producer") == """
      MANIFEST t 3
      t 1 ann 2 sealed 1 north
      t 2 bob 2 withdrawn - - olga
      t 3 cy 2 sealed 2 north

      """
    expect send("olga", "STOP STATEMENT bob\nSTOP STATEMENT ann\nSTOP TRAY t\n")
      == "ERR finished\n".repeat(3)
  })
}

test "stops overlap, and a reprint leaves a stopped statement stopped until it's settled" {
  with_relay(() => {
    connect_all(north: "a4 6", south: "a4 6")
    send_t_and_u()
    expect send("north", "NEXT\n") == job(1, "t", 1, "ann", 2)
    expect send("north", "UNSURE 1\n") == "OK HELD 1\n"
    expect send("olga", "STOP STATEMENT ann\nSTOP TRAY t\n")
      == "OK 1\nt 1 ann 2 held 1 north\n".repeat(2)
    expect send("olga", "REPRINT 1\n") == "OK 1\nDESTROY 1 north ann 1-2\n"
    expect send("olga", "RESUME TRAY t\n") == "OK 0\n"
    expect send("north", "NEXT\n") == job(2, "t", 2, "bob", 2)
    expect send("north", "NEXT\n") == job(3, "t", 3, "cy", 2)
    expect send("north", "NEXT\n") == job(4, "u", 1, "dee", 2)
    expect send("olga", "STOPS\n") == "OK 1\nSTATEMENT ann olga\n"
    expect send("north", "SEALED 1\n") == "OK HELD 1\n"
    expect send("olga", "STOP STATEMENT ann\n") == "OK 1\nt 1 ann 2 disputed 1 north olga\n"
    expect send("olga", "FOUND 1\nSTOPS\n") == "OK 0\nOK 0\n"
  })
}

test "a NEXT that's waiting is answered when a statement is resumed" {
  with_relay(() => {
    connect_all(north: "a4 6", south: "a4 6")
    send_tray("t", "a4 3", [("ann", 2)])
    expect send("olga", "STOP STATEMENT ann\n") == "OK 0\n"
    expect send("north", "NEXT\n") == ""
    expect send("olga", "RESUME STATEMENT ann\n") == "OK 0\n"
    expect receive("north") == job(1, "t", 1, "ann", 2)
  })
}

test "stopped statements that fill the buffer don't hold up their tray, but a stopped tray does" {
  with_relay(flags: ["--buffer-bytes", "22"], () => {
    connect_operator("olga")
    expect send("olga", "STOP STATEMENT ann\nSTOP STATEMENT bob\n") == "OK 0\nOK 0\n"
    connect_printer("north", "a4 6")
    expect send("north", "NEXT\n") == ""
    start_open_tray()
    for id in ["ann", "bob", "cy"] {
      expect send("producer", pages(id, 2)) == "OK STATEMENT {id}\n"
    }

    expect receive("north") == job(1, "t", 3, "cy", 2)
    expect send("olga", "STOP TRAY t\n") == "OK 1\nt 3 cy 2 printing 1 north\n"
    expect send("north", "SEALED 1\nNEXT\n") == "OK SEALED 1\n"
    expect send("producer", pages("dee", 2)) == "WAIT dee\n"
    expect send("olga", "RESUME TRAY t\n") == "OK 0\n"
    expect receive("producer") == "OK STATEMENT dee\n"
    expect receive("north") == job(2, "t", 4, "dee", 2)
  })
}

test "stops are listed by kind and then name, and a bad line stops nothing" {
  with_relay(() => {
    connect_all(north: "a4 6", south: "a4 6")
    send_t_and_u()
    expect send("olga", "STOP TRAY z\nSTOP TRAY u\nSTOP STATEMENT cy\nSTOP PRINTER south\n")
      == "OK 0\n".repeat(4)
    expect send("olga", "STOP PRINTER nroth\nRESUME PRINTER nroth\n") == "ERR missing\nOK 0\n"
    for line in ["STOP t", "STOP JOB 1", "STOPS TRAY", "STOP tray t", "RESUME JOB a/b"] {
      expect send("olga", "{line}\n") == "ERR syntax\n"
    }

    expect send("olga", "STOP TRAY a/b\nRESUME TRAY a/b\nSTOPS TRAY a/b\n") == "ERR bad\n".repeat(3)
    expect send("north", "RESUME PRINTER south\n") == "ERR syntax\n"

    trays = "TRAY u olga\nTRAY z olga unseen\n"
    expect send("olga", "STOPS\n") == "OK 4\nPRINTER south olga\nSTATEMENT cy olga\n{trays}"
    expect send("olga", "STOPS STATEMENT cy\n") == "OK 2\n{trays}"
    expect send("olga", "STOPS TRAY a\n") == "OK 2\n{trays}"
  })
}

test "a statement's third jam stops it, counting across printers and restarts" {
  with_relay(() => {
    connect_all(north: "a4 6", south: "a4 6")
    send_t_and_u()
    jams = [("north", "JAM 1 1"), ("south", "JAM 2 0"), ("north", "JAM"), ("south", "JAM 4 2")]
    for at, (printer, line) in jams {
      expect send(printer, "NEXT\n") == job(at + 1, "t", 1, "ann", 2)
      expect send(printer, "{line}\n").starts_with("OK JAM")
      redial_printer(printer, "a4 6")
    }

    expect send("olga", "STOPS\n") == "OK 0\n"
    crash_and_redial()
    expect send("north", "NEXT\n") == job(5, "t", 1, "ann", 2)
    expect send("north", "NEXT\n") == job(6, "t", 2, "bob", 2)
    expect send("north", "JAM 5 1\n") == "OK JAM 1\nDESTROY 5 north ann 1-1\n"
    expect send("olga", "STOP STATEMENT ann\nSTOPS\n") == "OK 0\nOK 1\nSTATEMENT ann -\n"
    expect send("south", "NEXT\n") == job(7, "t", 2, "bob", 2)

    expect send("olga", "RESUME STATEMENT ann\n") == "OK 0\n"
    expect send("south", "NEXT\n") == job(8, "t", 1, "ann", 2)
    expect send("south", "SEALED 7\nJAM 8 1\n")
      == "OK SEALED 7\nOK JAM 1\nDESTROY 8 south ann 1-1\n"
    expect send("olga", "STOPS\n") == "OK 0\n"
  })
}

test "when a stop races with a NEXT, there's no job, or else the stop lists it" {
  (target, slower) =
    (each("PRINTER north", "STATEMENT ann", "TRAY t"), each("nobody", "olga", "north"))
  with_relay(() => {
    connect_all(north: "a4 6", south: "a4 6")
    send_tray("t", "a4 3", [("ann", 2)])
    replies = race([("olga", "STOP {target}\n"), ("north", "NEXT\n")], slower)

    expect replies == ["OK 0\n", ""]
      or replies == ["OK 1\nt 1 ann 2 printing 1 north\n", job(1, "t", 1, "ann", 2)]
    expect receive("north") == ""
  })
}

test "whatever fails, a STOP that got OK lasts, and what's listed as stopped isn't dealt" {
  target = each("PRINTER north", "STATEMENT ann", "TRAY t")
  with_relay(() => {
    connect_producer()
    send_tray("t", "a4 3", [("ann", 2)])
    connect_operator("omar")
    reply = simulate(() => send("omar", "STOP {target}\n"))

    power_loss()
    start([])
    connect_operator("olga")
    was_saved = send("olga", "STOPS\n") == "OK 1\n{target} omar\n"
    expect was_saved or not reply.starts_with("OK")
    connect_printer("north", "a4 3")
    expect send("north", "NEXT\n") == if was_saved { "" } else { job(1, "t", 1, "ann", 2) }
  })
}
