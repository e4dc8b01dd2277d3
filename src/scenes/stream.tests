// The producer's stream of trays and pages, and its faults.
import tasks
import server/scenarios { power_loss, send_sigterm, start, wait }
import ../main {
  connect_operator, connect_printer, connect_producer, job, pages, receive, redial_producer, send,
  send_tray, start_open_tray, with_relay,
}

with scenarios

test "an open tray survives a power failure, and can only be opened again as it was" {
  with_relay(() => {
    connect_producer()
    expect send("producer", "TRAY t1 a4 3\n") == "OK TRAY t1\n"

    power_loss()
    start([])
    redial_producer()
    expect send("producer", "TRAY t2 a4 3\n") == "ERR tray_open\n"
    redial_producer()
    expect send("producer", "TRAY t1 a4 4\n") == "ERR conflict\n"
    redial_producer()
    expect send("producer", "TRAY t1 a4 3\nPING\n") == "OK TRAY t1\nPONG\n"
  })
}

test "a run can be sent again from the start, and nothing is taken twice" {
  with_relay(() => {
    run = "TRAY t1 a4 3\n{pages("ann", 3)}{pages("bob", 1)}END 2\nTRAY t2 a4 1\n{pages("cy", 1)}"
    replies =
      "OK TRAY t1\nOK STATEMENT ann\nOK STATEMENT bob\nOK END t1\nOK TRAY t2\nOK STATEMENT cy\n"
    connect_producer()
    expect send("producer", run) == replies

    power_loss()
    start([])
    redial_producer()
    expect send("producer", run) == replies.replace("STATEMENT", "DUPLICATE")
    expect send("producer", "{pages("di", 1)}END 2\n") == "OK STATEMENT di\nOK END t2\n"
  })
}

test "a fault in the stream is named, and nothing after it is taken" {
  with_relay(() => {
    connect_producer()
    send_tray("t1", "a4 2", [("ann", 1)])
    open = "TRAY t2 a4 2\n"
    for (stream, rejection) in [
      (pages("bob", 1), "no_tray"),
      ("END 0\n", "no_tray"),
      ("TRAY t1 a4 2\n{pages("bob", 1)}", "ended"),
      ("TRAY t1 a4 2\nPAGE ann 1 1 11\nann, page X\n", "conflict"),
      ("{open}{pages("ann", 1)}", "conflict"),
      ("{open}{pages("bob", 3)}", "too_thick"),
      ("{open}PAGE bob 1 2 1\nx\n{pages("cy", 1)}", "order"),
      ("{open}PAGE bob 1 2 1\nx\nEND 0\n", "order"),
      ("{open}PAGE bob 1 2 1\nx\nTRAY t1 a4 2\n", "order"),
      ("{open}PAGE bob 1 1 1\nxx\n", "syntax"),
      ("{open}PAGE bob 1 1 16777217\n", "too_large"),
      ("{open}PAGE bob 0 1 1\n", "bad"),
      ("{open}PAGE b/b 1 1 1\n", "bad"),
      ("{open}END 1\n", "count"),
      ("TRAY t1 a4 2\nEND 0\n", "count"),
      ("TRAY t1 blue 2\n", "conflict"),
      ("ACK t2\n", "unfinished"),
      ("ACK t3\n", "unfinished"),
      ("NEXT\n", "syntax"),
    ] {
      redial_producer()
      expect send("producer", "{stream}{pages("zoe", 1)}").ends_with("ERR {rejection}\n")
    }

    redial_producer()
    expect send("producer", "{open}END 0\n") == "OK TRAY t2\nOK END t2\nMANIFEST t2 0\n"
  })
}

test "ending an earlier tray again leaves the open one open" {
  with_relay(() => {
    connect_producer()
    send_tray("t1", "a4 3", [("ann", 1)])
    send_tray("t2", "a4 3", [], stays_open: true)
    expect send("producer", "TRAY t1 a4 3\nEND 1\nTRAY t3 a4 3\n")
      == "OK TRAY t1\nOK END t1\nERR tray_open\n"
    connect_operator("olga")
    expect send("olga", "TRAYS t1\n")
      == "OK 1\nt2 a4 3 open - waiting=0 printing=0 held=0 sealed=0 withdrawn=0\n"
  })
}

test "whatever fails, a statement or an end that was confirmed is still there afterward" {
  with_relay(() => {
    connect_producer()
    send_tray("t1", "a4 3", [], stays_open: true)
    reply = simulate(() => send("producer", "{pages("ann", 2)}END 1\n"))

    power_loss()
    start([])
    connect_printer("north", "a4 3")
    jobs = send("north", "NEXT\n")
    expect jobs == job(1, "t1", 1, "ann", 2) or (jobs == "" and not reply.contains("OK STATEMENT"))
    connect_producer("second")
    expect send("second", "TRAY t2 a4 3\n") == "OK TRAY t2\n" or not reply.contains("OK END")
  })
}

test "whatever fails while two connections send the same statement, it's printed once" {
  with_relay(() => {
    names = ["first", "second"]
    run = "TRAY t1 a4 3\n{pages("ann", 2)}"
    var replies = simulate(() => tasks.map(names, name => {
      send(name, "PRODUCER secret-token-of-producer\n{run}")
    }))

    power_loss()
    start([])
    connect_producer("third")
    replies.push(send("third", run))
    expect replies.count(reply => reply.contains("OK STATEMENT")) <= 1
    connect_printer("north", "a4 3")
    expect send("north", "NEXT\nNEXT\n") == job(1, "t1", 1, "ann", 2)
  })
}

test "a producer that falls silent partway through a page is disconnected after a minute" {
  sent = each(0..=3)
  with_relay(() => {
    start_open_tray()
    expect send("producer", "PAGE ann 1 1 3\n") == ""
    for _ in 0..sent {
      wait(50s)
      expect send("producer", "x") == ""
    }

    wait(55s)
    expect receive("producer") == ""
    wait(5s)
    expect receive("producer") == "BYE idle\n"
  })
}

test "a page that's arriving at shutdown is still taken" {
  cut = each(0..=3)
  with_relay(() => {
    start_open_tray()
    expect send("producer", "PAGE ann 1 1 3\n{"Ann"[..cut]}") == ""
    tasks.all(send_sigterm, () => {
      wait(500ms)
      expect send("producer", "Ann"[cut..]) == ""
      expect send("producer", "\n") == "OK STATEMENT ann\nBYE shutdown\n"
    })
  })
}
