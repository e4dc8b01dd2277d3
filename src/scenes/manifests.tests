// Manifests.
import server/scenarios { power_loss, start }
import ../main {
  connect_printer, connect_producer, pages, receive, redial_producer, send, send_tray,
  start_printing, with_relay,
}

with scenarios

test "a finished tray's manifest says where each envelope is, and is repeated until acknowledged" {
  with_relay(() => {
    start_printing()
    _ = send("north", "SEALED 1\nJAM\n")
    connect_printer("south", "a4 3")
    _ = send("south", "NEXT\nNEXT\n")
    _ = send("south", "SEALED 3\n")
    expect send("producer", "ACK t1\n") == "ERR unfinished\n"

    redial_producer()
    _ = send("south", "SEALED 4\n")
    manifest = """
      MANIFEST t1 3
      t1 1 ann 2 sealed 1 north
      t1 2 bob 3 sealed 3 south
      t1 3 cy 1 sealed 4 south

      """
    expect receive("producer") == manifest

    power_loss()
    start([])
    expect send("second", "PRODUCER secret-token-of-producer\n") == "OK\n{manifest}"
    expect send("second", "ACK t1\nACK t1\n") == "OK ACK t1\nOK ACK t1\n"
    connect_producer("third")

    // Nothing is printed again if the producer repeats its run.
    expect send("third", "TRAY t1 a4 3\n{pages("ann", 2)}") == "OK TRAY t1\nOK DUPLICATE ann\n"
    expect send("third", "END 3\n") == "OK END t1\n"
    connect_printer("west", "a4 3")
    expect send("west", "NEXT\n") == ""
  })
}

test "a tray whose statements are all sealed gets its manifest once it's ended" {
  with_relay(() => {
    connect_producer()
    connect_printer("north", "a4 3")
    send_tray("t1", "a4 3", [("ann", 1)], stays_open: true)
    _ = send("north", "NEXT\n")
    _ = send("north", "SEALED 1\n")
    expect send("producer", "END 1\n") == "OK END t1\nMANIFEST t1 1\nt1 1 ann 1 sealed 1 north\n"
  })
}
