// Slowing the producer when the buffer is full.
import server/scenarios { send_sigterm, wait }
import ../main { connect_printer, connect_producer, pages, receive, send, send_tray, with_relay }

with scenarios

// The buffer has room for two statements, and the producer is kept waiting with its third.
fn with_full_buffer(scenario: fn()) {
  with_relay(flags: ["--buffer-bytes", "22"], () => {
    connect_producer()
    send_tray("t1", "a4 1", [("ann", 1)])
    send_tray("t2", "a4 1", [("bob", 1)], stays_open: true)
    expect send("producer", "{pages("cyd", 1)}{pages("dee", 1)}END 3\n") == "WAIT cyd\n"
    scenario()
  })
}

test "the producer goes at the printers' pace, and gets its manifests while it waits" {
  with_full_buffer(() => {
    wait(2m)
    expect receive("producer") == "WAIT cyd\n".repeat(8)

    connect_printer("north", "a4 3")
    _ = send("north", "NEXT\n")
    expect receive("producer") == ""
    _ = send("north", "SEALED 1\n")
    expect receive("producer")
      == "OK STATEMENT cyd\nMANIFEST t1 1\nt1 1 ann 1 sealed 1 north\nWAIT dee\n"
    _ = send("north", "NEXT\n")
    _ = send("north", "SEALED 2\n")
    expect receive("producer") == "OK STATEMENT dee\nOK END t2\n"
  })
}

test "a shutdown doesn't wait for a producer that has been slowed" {
  with_full_buffer(() => {
    since = scenarios.checkpoint()
    send_sigterm()
    expect since.exit_codes() == [0]
    expect scenarios.checkpoint().at - since.at < 1_000
    expect receive("producer") == "BYE shutdown\n"
  })
}

test "time spent waiting for room doesn't count as the producer's silence" {
  with_relay(flags: ["--buffer-bytes", "0"], () => {
    connect_producer()
    expect send("producer", "TRAY t1 a4 1\n{pages("ann", 1)}") == "OK TRAY t1\nWAIT ann\n"
    wait(5m)
    connect_printer("north", "a4 3")
    expect receive("producer").ends_with("WAIT ann\nOK STATEMENT ann\n")
    wait(30s)
    expect send("producer", "PING\n") == "PONG\n"
  })
}
