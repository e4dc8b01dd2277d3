// The limits on a line and on a listing.
import server/scenarios { write_bytes }
import ../main { connect_operator, connect_producer, send, send_tray, with_relay }

with scenarios

test "a line can have 1,024 bytes, and a longer one ends even an operator's connection" {
  with_relay(() => {
    connect_operator("olga")
    expect send("olga", "{"PING".pad_end(1_024)}\n") == "PONG\n"
    reply = write_bytes("olga", "{"PING".pad_end(1_025)}\n", 1s)
    expect reply.bytes() == "ERR syntax\n" and reply.is_closed()
  })
}

test "TRAYS lists 1,000 trays at a time" {
  with_relay(() => {
    connect_producer()
    for number in 0..=1_000 {
      send_tray("t{number.zero_pad(4)}", "a4 1", [("s{number}", 1)])
    }

    connect_operator("olga")
    rest = "a4 1 ended - waiting=1 printing=0 held=0 sealed=0 withdrawn=0\n"
    lines = List.filled_by(1_000, number => "t{number.zero_pad(4)} {rest}")
    expect send("olga", "TRAYS\n") == "OK 1000\n{lines.join("")}"
    expect send("olga", "TRAYS t0999\n") == "OK 1\nt1000 {rest}"
  })
}
