// Only a statement's printer learns anything about its pages.
import server/scenarios
import ../main { connect_operator, connect_printer, connect_producer, send, with_relay }

with scenarios

// All that's said to anyone but the printer that gets ann, in a run where her page has this
// content.
fn overheard(content: Str) -> List<Text> {
  var heard = List<Text>()
  with_relay(() => {
    since = scenarios.checkpoint()
    connect_producer()
    connect_operator("olga")
    connect_printer("south", "blue 3")
    run = "TRAY t1 a4 3\nPAGE ann 1 1 {content.size}\n{content}\nEND 1\n"
    heard.push(send("producer", run))
    connect_printer("north", "a4 3")
    for line in ["PING", "NEXT", "UNSURE 1", "SEALED 1"] {
      if line == "SEALED 1" { heard.push(send("olga", "REPRINT 1\n")) }
      expect send("north", "{line}\n").contains(content) == (line == "NEXT")
      heard.push(send("olga", "PRINTERS\nTRAYS\nTRAY t1\nSTATEMENT ann\nHELD\nSCRAP\n"))
      heard.push(send("olga", "FOUND 2\nDESTROYED 1\nNEXT\nSTATEMENT bob\nWITHDRAW bob\n"))
      heard.push(send("olga", "STOP STATEMENT ann\nSTOP TRAY t1\nSTOP PRINTER north\nSTOPS\n"))
      heard.push(send("olga", "RESUME STATEMENT ann\nRESUME TRAY t1\nRESUME PRINTER north\n"))
      heard.push(send("south", "NEXT\n"))
    }

    heard.push(send("olga", "WITHDRAW ann\nWITHDRAW ann\nFOUND 1\n"))
    heard.push(send("south", "JAM 1 1\n"))
    heard.push(send("stranger", "STATEMENT ann\n"))
    heard.push(send("producer", "TRAY t1 a4 3\nPAGE ann 1 1 5\nguess\n"))
    expect since.places_reached(content) == [] and since.places_reached("secret-token") == []
  })

  heard
}

test "what a page says, or how long it is, makes no difference to anyone but its printer" {
  expect overheard("Balance: 12.50") == overheard("Overdrawn by 7,000.00")
}
