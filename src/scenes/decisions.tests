// What a person can look up, and decide about a statement.
import server/scenarios
import ../main {
  connect_operator, connect_printer, job, race, receive, redial_printer, send, start_printing,
  with_relay,
}

with scenarios

test "a person checks what was held, and the manifest says who decided" {
  with_relay(() => {
    start_printing()
    connect_operator("olga")
    expect send("olga", "PRINTERS\n") == "OK 1\nnorth a4 3\n"
    expect send("olga", "STATEMENT bob\n") == "OK 1\nt1 2 bob 3 printing 2 north\n"
    expect send("olga", "STATEMENT cy\n") == "OK 1\nt1 3 cy 1 waiting - -\n"
    expect send("olga", "REPRINT 1\n") == "ERR not_held\n"
    expect send("north", "REPRINT 1\n") == "ERR syntax\n"

    expect send("olga", "HELD\n") == "OK 2\nt1 1 ann 2 held 1 north\nt1 2 bob 3 held 2 north\n"
    expect send("olga", "HELD 1\n") == "OK 1\nt1 2 bob 3 held 2 north\n"
    expect send("olga", "TRAYS\n")
      == "OK 1\nt1 a4 3 ended - waiting=1 printing=0 held=2 sealed=0 withdrawn=0\n"
    expect send("olga", "TRAYS t1\n") == "OK 0\n"
    expect send("olga", "FOUND 1\n") == "OK 0\n"
    expect send("olga", "REPRINT 2\n") == "OK 1\nDESTROY 2 north bob 1-3\n"
    expect send("olga", "WITHDRAW cy\n") == "OK 0\n"

    connect_printer("south", "a4 3")
    expect send("south", "NEXT\nNEXT\n") == job(3, "t1", 2, "bob", 3)
    expect receive("producer") == ""
    _ = send("south", "SEALED 3\n")
    lines = """
      t1 1 ann 2 sealed 1 north olga
      t1 2 bob 3 sealed 3 south olga
      t1 3 cy 1 withdrawn - - olga

      """
    expect receive("producer") == "MANIFEST t1 3\n{lines}"
    expect send("olga", "TRAY t1\nTRAYS\n") == "OK 3\n{lines}OK 0\n"
  })
}

test "withdrawing a held or disputed statement names all of its sheets for destruction" {
  with_relay(() => {
    start_printing()
    expect send("north", "UNSURE 1\nJAM 2 1\n") == "OK HELD 1\nOK JAM 1\nDESTROY 2 north bob 1-1\n"
    redial_printer("north", "a4 3")
    expect send("north", "SEALED 2\n") == "OK HELD 2\n"

    connect_operator("olga")
    expect send("olga", "HELD\nSCRAP\n")
      == "OK 2\nt1 1 ann 2 held 1 north\nt1 2 bob 3 disputed 2 north\nOK 0\n"
    (ann, bob) = ("DESTROY 1 north ann 1-2\n", "DESTROY 2 north bob 1-3\n")
    expect send("olga", "WITHDRAW ann\nWITHDRAW bob\n") == "OK 1\n{ann}OK 1\n{bob}"
    expect send("olga", "SCRAP\n") == "OK 2\n{ann}{bob}"

    // Nothing brings it back, and a printer that still has the envelope is told not to mail it.
    expect send("olga", "FOUND 1\nREPRINT 1\nWITHDRAW ann\n") == "ERR not_held\n".repeat(3)
    expect send("north", "SEALED 1\n") == "OK VOID 1 1\n{ann}"
    expect send("north", "NEXT\nNEXT\n") == job(3, "t1", 3, "cy", 1)
  })
}

test "when a reprint races with a late confirmation, only one envelope can be mailed" {
  slower = each("nobody", "north")
  with_relay(() => {
    start_printing()
    _ = send("north", "UNSURE 2\nJAM\n")
    scenarios.close("north")
    for name in ["north", "south"] { connect_printer(name, "a4 3") }
    for name in ["olga", "omar"] { connect_operator(name) }
    expect send("south", "NEXT\nNEXT\nNEXT\n") == job(3, "t1", 3, "cy", 1)

    replies =
      race([("olga", "REPRINT 1\n"), ("omar", "REPRINT 1\n"), ("north", "SEALED 1\n")], slower)

    reprints = replies[..2].count(reply => reply.starts_with("OK"))
    at_south = receive("south")
    match replies[2] {
      "OK SEALED 1\n" => expect reprints == 0 and at_south == ""
      "OK HELD 1\n" => {
        // It's held again, unless the second person's decision came after that.
        expect (reprints == 1 and at_south == "")
          or (reprints == 2 and at_south == job(4, "t1", 1, "ann", 2))
      }
      else => {
        expect replies[2] == "OK VOID 1 1\nDESTROY 1 north ann 1-2\n"
        expect reprints == 1 and at_south == job(4, "t1", 1, "ann", 2)
      }
    }
  })
}
