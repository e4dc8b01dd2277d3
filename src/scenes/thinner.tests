// Printers that are thinner than a tray declared.
import server/scenarios { start }
import ../main { connect_all, job, race, receive, redial_printer, send, send_tray, with_relay }

with scenarios

test "after a jam, a thinner printer that's waiting finishes the tray" {
  with_relay(() => {
    connect_all(north: "a4 9", south: "a4 6")
    send_tray("t", "a4 9", [("ann", 9), ("bob", 1), ("cy", 6)])
    expect send("north", "NEXT\nNEXT\n") == job(1, "t", 1, "ann", 9) + job(2, "t", 2, "bob", 1)
    expect send("north", "SEALED 1\n") == "OK SEALED 1\n"
    expect send("south", "NEXT\n") == ""
    expect send("north", "JAM 2 1\n") == "OK JAM 1\nDESTROY 2 north bob 1-1\n"
    expect receive("south") == job(3, "t", 2, "bob", 1)
    expect send("south", "NEXT\n") == job(4, "t", 3, "cy", 6)
    expect send("olga", "TRAYS\n")
      == "OK 1\nt a4 9 ended south waiting=0 printing=2 held=0 sealed=1 withdrawn=0\n"
    expect send("south", "SEALED 3\nSEALED 4\n") == "OK SEALED 3\nOK SEALED 4\n"
    expect receive("producer")
      == "MANIFEST t 3\nt 1 ann 9 sealed 1 north\nt 2 bob 1 sealed 3 south\nt 3 cy 6 sealed 4 south\n"
  })
}

test "a tray that declared too much goes to a thinner printer once it's ended, and not before" {
  with_relay(() => {
    connect_all(north: "a4 9", south: "a4 6")
    send_tray("t", "a4 9", [("bob", 1), ("cy", 6)], stays_open: true)
    expect send("south", "NEXT\n") == ""
    expect send("producer", "END 2\n") == "OK END t\n"
    expect receive("south") == job(1, "t", 1, "bob", 1)
    expect send("producer", "TRAY t a4 9\nTRAY t a4 6\n") == "OK TRAY t\nERR conflict\n"
  })
}

test "a printer doesn't start on a tray that has one sheet too many, until that's withdrawn" {
  with_relay(() => {
    connect_all(north: "a4 9", south: "a4 6")
    send_tray("t", "a4 9", [("bob", 1), ("dee", 7)])
    expect send("south", "NEXT\n") == ""
    expect send("olga", "WITHDRAW dee\n") == "OK 0\n"
    expect receive("south") == job(1, "t", 1, "bob", 1)
  })
}

test "a printer gets the oldest tray that it can take, whatever each declared" {
  with_relay(() => {
    connect_all(north: "a4 9", south: "a4 6")
    send_tray("s", "blue 9", [("fay", 1)])
    send_tray("t", "a4 9", [("ann", 9)])
    send_tray("u", "a4 9", [("bob", 1)])
    send_tray("v", "a4 2", [("eve", 2)])
    expect send("south", "NEXT\nNEXT\nNEXT\n")
      == job(1, "u", 1, "bob", 1) + job(2, "v", 1, "eve", 2)
    expect send("north", "NEXT\nNEXT\n") == job(3, "t", 1, "ann", 9)
  })
}

test "a thinner printer finishes a lost printer's tray while the thick statement is held" {
  with_relay(() => {
    connect_all(north: "a4 9", south: "a4 6")
    send_tray("t", "a4 9", [("ann", 9), ("bob", 1), ("cy", 6)])
    expect send("north", "NEXT\n") == job(1, "t", 1, "ann", 9)
    expect send("south", "NEXT\n") == ""
    scenarios.close("north")
    expect receive("south") == job(2, "t", 2, "bob", 1)
    expect send("south", "NEXT\n") == job(3, "t", 3, "cy", 6)
    expect send("south", "SEALED 2\nSEALED 3\n") == "OK SEALED 2\nOK SEALED 3\n"
    expect send("olga", "FOUND 1\n") == "OK 0\n"
    expect receive("producer").starts_with("MANIFEST t 3\nt 1 ann 9 sealed 1 north olga\n")
  })
}

test "a stopped statement doesn't keep its tray from a thinner printer, even after a restart" {
  with_relay(() => {
    connect_all(north: "a4 9", south: "a4 6")
    send_tray("t", "a4 9", [("ann", 9), ("bob", 1), ("cy", 6)])
    expect send("south", "NEXT\n") == ""
    expect send("olga", "STOP STATEMENT ann\n") == "OK 0\n"
    expect receive("south") == job(1, "t", 2, "bob", 1)
    expect send("south", "SEALED 1\n") == "OK SEALED 1\n"

    scenarios.kill()
    start([])
    redial_printer("south", "a4 6")
    expect send("south", "NEXT\n") == job(2, "t", 3, "cy", 6)
  })
}

test "when a RESUME races with a thin printer's NEXT, the thick statement goes to a thick printer" {
  slower = each("nobody", "olga", "south")
  with_relay(() => {
    connect_all(north: "a4 9", south: "a4 6")
    expect send("olga", "STOP STATEMENT ann\n") == "OK 0\n"
    send_tray("t", "a4 9", [("ann", 9), ("bob", 1)])
    replies = race([("olga", "RESUME STATEMENT ann\n"), ("south", "NEXT\nNEXT\n")], slower)

    if replies == ["OK 0\n", ""] {
      expect send("north", "NEXT\n") == job(1, "t", 1, "ann", 9)
    } else {
      expect replies == ["OK 0\n", job(1, "t", 2, "bob", 1)]
      expect send("north", "NEXT\n") == ""
      expect send("south", "SEALED 1\n") == "OK SEALED 1\n"
      expect receive("north") == job(2, "t", 1, "ann", 9)
    }
  })
}
