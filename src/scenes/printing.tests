// Dealing jobs to printers, and losing a printer.
import server/scenarios { power_loss, send_sigterm, set_disk_fault, start, wait }
import ../main {
  connect_all, connect_operator, connect_printer, connect_producer, job, receive, send, send_tray,
  start_printing, with_relay,
}

with scenarios

test "a statement goes to a waiting printer as soon as its last page arrives" {
  with_relay(() => {
    for (name, capability) in [("west", "blue 9"), ("south", "a4 1"), ("north", "a4 2")] {
      connect_printer(name, capability)
      expect send(name, "NEXT\n") == ""
    }

    // A page's content may look like commands.
    (first, second) = ("PAGE ann 1 2 6\nEND 0\n\n", "PAGE ann 2 2 0\n\n")
    connect_producer()
    expect send("producer", "TRAY t1 a4 2\n{first}") == "OK TRAY t1\n"
    expect receive("north") == ""
    expect send("producer", second) == "OK STATEMENT ann\n"
    expect receive("north") == "JOB 1 t1 1 ann 2\n{first}{second}"
    expect receive("south") == "" and receive("west") == ""
    expect send("north", "SEALED 1\nSEALED 1\nUNSURE 1\n") == "OK SEALED 1\n".repeat(3)
  })
}

type Loss = hang_up | silence | bad_line | disk_failure | power_failure | shutdown

test "however a printer is lost, its jobs are held and the rest of its tray goes elsewhere" {
  loss = each(Loss.all)
  with_relay(() => {
    start_printing()
    match loss {
      :hang_up => scenarios.close("north")
      :silence => {
        wait(61s)
        expect receive("north") == "BYE idle\n"
      }
      :bad_line => expect send("north", "SEALED 3\n") == "ERR no_job\n"
      :disk_failure => {
        set_disk_fault(:full)
        expect send("north", "SEALED 1\n") == "ERR down\n"
        set_disk_fault(:ok)
        wait(5s)
      }
      :power_failure => power_loss()
      :shutdown => send_sigterm()
    }

    if loss is :power_failure | :shutdown { start([]) }
    connect_printer("south", "a4 3")
    expect send("south", "NEXT\nNEXT\nNEXT\n") == job(3, "t1", 3, "cy", 1)

    // The printer can come back, and say what it knows.
    expect send("north-again", "PRINTER secret-token-of-north a4 3\nSEALED 1\nUNSURE 2\nNEXT\n")
      == "OK\nOK SEALED 1\nOK HELD 2\n"
  })
}

test "a printer's loss is noticed while others stay connected, and doesn't disturb them" {
  with_relay(() => {
    start_printing()
    send_tray("t2", "a4 3", [("di", 1)])
    connect_printer("south", "a4 3")
    expect send("south", "NEXT\nNEXT\n") == job(3, "t2", 1, "di", 1)

    scenarios.close("north")
    expect receive("south") == job(4, "t1", 3, "cy", 1)
    connect_operator("olga")
    expect send("olga", "PRINTERS\nTRAYS\n") == """
      OK 1
      south a4 3
      OK 2
      t1 a4 3 ended south waiting=0 printing=1 held=2 sealed=0 withdrawn=0
      t2 a4 3 ended south waiting=0 printing=1 held=0 sealed=0 withdrawn=0

      """
  })
}

test "a printer that signs in again ends its old connection" {
  with_relay(() => {
    start_printing()
    expect send("north-again", "PRINTER secret-token-of-north a4 3\n") == "OK\n"
    expect receive("north") == "ERR replaced\n"
    expect send("north-again", "NEXT\nNEXT\n") == job(3, "t1", 3, "cy", 1)
  })
}

test "whatever fails as a statement is dealt, it doesn't reach two printers" {
  with_relay(() => {
    start_printing()
    at_north = simulate(() => send("north", "NEXT\n"))

    power_loss()
    start([])
    connect_printer("south", "a4 3")
    at_south = send("south", "NEXT\nNEXT\n")
    expect at_south == "" or (at_south == job(3, "t1", 3, "cy", 1) and not at_north.contains("JOB"))
  })
}

test "a printer goes back to its own trays by name, and not by age" {
  with_relay(() => {
    connect_all(north: "a4 9", south: "a4 9")
    send_tray("t9", "a4 1", [("ann", 1), ("bob", 1)])
    send_tray("t10", "a4 1", [("cy", 1), ("dee", 1)])
    send_tray("u", "a4 1", [("eve", 1)])
    expect send("olga", "STOP STATEMENT ann\nSTOP STATEMENT cy\n") == "OK 0\nOK 0\n"
    expect send("north", "NEXT\n") == job(1, "t9", 2, "bob", 1)
    expect send("north", "NEXT\n") == job(2, "t10", 2, "dee", 1)
    expect send("north", "NEXT\n") == job(3, "u", 1, "eve", 1)

    expect send("olga", "RESUME STATEMENT ann\nRESUME STATEMENT cy\n") == "OK 0\nOK 0\n"
    expect send("north", "NEXT\n") == job(4, "t10", 1, "cy", 1)
    expect send("north", "NEXT\n") == job(5, "t9", 1, "ann", 1)
  })
}

test "a stuck printer that still sends PING keeps its tray until its connection ends" {
  with_relay(() => {
    connect_all(north: "a4 9", south: "a4 9")
    send_tray("t", "a4 1", [("ann", 1), ("bob", 1)])
    expect send("north", "NEXT\n") == job(1, "t", 1, "ann", 1)
    expect send("olga", "STOP PRINTER north\n") == "OK 1\nt 1 ann 1 printing 1 north\n"
    expect send("south", "NEXT\n") == ""
    expect send("olga", "FOUND 1\nREPRINT 1\nWITHDRAW ann\n") == "ERR not_held\n".repeat(3)
    expect send("north", "PING\n") == "PONG\n"
    expect receive("south") == ""

    expect send("north-again", "PRINTER secret-token-of-north a4 9\n") == "OK\n"
    expect receive("north") == "ERR replaced\n"
    expect receive("south") == job(2, "t", 2, "bob", 1)
    expect send("olga", "HELD\n") == "OK 1\nt 1 ann 1 held 1 north\n"
  })
}
