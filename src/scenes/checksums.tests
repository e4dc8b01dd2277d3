// Checksums on pages.
import crc
import server/scenarios { write_bytes }
import ../main {
  connect_operator, connect_printer, connect_producer, send, start_open_tray, with_relay,
}

with scenarios

test "a page whose size takes in the next customer's page is refused, and can be sent again" {
  with_relay(() => {
    start_open_tray()
    reply = write_bytes("producer", "PAGE ann 1 1 22 df6d3493\nAnn\nPAGE bob 1 1 3\nBob\n", 1s)
    expect reply.bytes() == "ERR checksum\n" and reply.is_closed()
    connect_operator("olga")
    expect send("olga", "STATEMENT ann\n") == "ERR missing\n"

    connect_producer("second")
    expect send("second", "TRAY t a4 3\n") == "OK TRAY t\n"
    expect send("second", "PAGE ann 1 1 3 DF6D3493\nAnn\n") == "OK STATEMENT ann\n"
    connect_printer("north", "a4 6")
    expect send("north", "NEXT\n") == "JOB 1 t 1 ann 1\nPAGE ann 1 1 3\nAnn\n"
  })
}

test "whatever size a checked page claims, a printer gets just what the producer meant, or nothing" {
  content = "Ann\n\nowes 5"
  rest = "{content}\nPAGE bob 1 1 3\nBob\nPAGE cy 1 1 0\n\n"
  size = each(0..=rest.size)
  with_relay(() => {
    start_open_tray()
    reply = send("producer", "PAGE ann 1 1 {size} {crc.crc32(0, content).hex(8)}\n{rest}")
    connect_printer("north", "a4 3")
    printed = send("north", "NEXT\n")
    if size == content.size {
      expect printed == "JOB 1 t 1 ann 1\nPAGE ann 1 1 {size}\n{content}\n"
    } else {
      expect printed == "" and reply == "ERR checksum\n"
    }
  })
}

test "a statement isn't printed if any byte of any checked page is damaged" {
  (damaged, at) = (each(1..=3), each(0..5))
  var stream = ""
  for number in 1..=3 {
    meant = "Ann {number}"
    sent = if number == damaged { "{meant[..at]}?{meant[at + 1..]}" } else { meant }
    stream.add("PAGE ann {number} 3 5 {crc.crc32(0, meant).hex(8)}\n{sent}\n")
  }

  with_relay(() => {
    start_open_tray()
    reply = send("producer", stream)
    connect_printer("north", "a4 3")
    expect send("north", "NEXT\n") == "" and reply == "ERR checksum\n"
  })
}

test "a resent statement is checked page by page, and is a duplicate with or without checksums" {
  with_relay(() => {
    start_open_tray()
    for (first, second, receipt) in [
      ("", "", "STATEMENT"),
      (" 085d20b7", " 9154710d", "DUPLICATE"),
      (" 085d20b7", "", "DUPLICATE"),
      ("", " 9154710d", "DUPLICATE"),
    ] {
      expect send("producer", "PAGE bob 1 2 5{first}\nBob 1\nPAGE bob 2 2 5{second}\nBob 2\n")
        == "OK {receipt} bob\n"
    }

    expect send("producer", "PAGE bob 1 2 5 9154710d\nBob 1\n") == "ERR checksum\n"
    connect_operator("olga")
    expect send("olga", "STATEMENT bob\n") == "OK 1\nt 1 bob 2 waiting - -\n"
  })
}

test "with --require-checksums, every page needs one, even if it's resent" {
  with_relay(flags: ["--require-checksums"], () => {
    start_open_tray()
    expect send("producer", "PAGE cy 1 1 0 00000000\n\n") == "OK STATEMENT cy\n"
    for (stream, rejection) in [
      ("PAGE ann 1 1 3\nAnn\n", "checksum"),
      ("PAGE ann 1 1 3 df6d349\n", "bad"),
      ("PAGE bob 1 2 5\nBob 1\n", "checksum"),
      ("PAGE bob 1 2 5 085d20b7\nBob 1\nPAGE bob 2 2 5\nBob 2\n", "checksum"),
      ("PAGE cy 1 1 0\n\n", "checksum"),
      ("PAGE cy 1 1 0 ffffffff\n\n", "checksum"),
    ] {
      reply = write_bytes("producer", stream, 1s)
      expect reply.bytes() == "ERR {rejection}\n" and reply.is_closed()
      scenarios.close("producer")
      start_open_tray()
    }

    expect send("producer", "END 1\n") == "OK END t\n"
  })
}

test "a checksum is exactly eight hex digits" {
  word = each("df6d349", "0df6d3493", "df6d349g", "+f6d3493", "-0000000", "0x6d3493", "df6d_493")
  with_relay(() => {
    start_open_tray()
    expect send("producer", "PAGE ann 1 1 3 {word}\nAnn\n") == "ERR bad\n"
  })
}
