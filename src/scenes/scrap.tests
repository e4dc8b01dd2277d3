// The scrap list, and destroying the sheets that it names.
import server/scenarios { power_loss, start }
import ../main {
  connect_all, connect_operator, connect_printer, connect_producer, job, race, receive,
  redial_printer, send, send_tray, start_printing, with_relay,
}

with scenarios

test "sheets stay on the scrap list, through a restart, until a person has destroyed them" {
  with_relay(() => {
    start_printing()
    _ = send("north", "JAM 2 1\n")
    power_loss()
    start([])
    connect_operator("olga")
    expect send("olga", "SCRAP\n") == "OK 2\nDESTROY 1 north ann 1-2\nDESTROY 2 north bob 1-1\n"
    expect send("olga", "SCRAP 1\n") == "OK 1\nDESTROY 2 north bob 1-1\n"
    expect send("olga", "DESTROYED 2\nSCRAP\n") == "OK 0\nOK 1\nDESTROY 1 north ann 1-2\n"
    expect send("olga", "DESTROYED 3\nFOUND 3\n") == "ERR no_job\n".repeat(2)
    expect send("olga", "TRAY t2\nSTATEMENT zoe\nWITHDRAW zoe\n") == "ERR missing\n".repeat(3)
  })
}

test "a person who shreds what a jam named is told if that envelope has since come to count" {
  was_found = each(false, true)
  with_relay(() => {
    start_printing()
    expect send("north", "JAM 1 2\n") == "OK JAM 1\nDESTROY 1 north ann 1-2\n"
    redial_printer("north", "a4 3")
    expect send("north", "SEALED 1\n") == "OK HELD 1\n"

    for name in ["olga", "omar"] { connect_operator(name) }
    if was_found { expect send("omar", "FOUND 1\n") == "OK 0\n" }
    expect send("olga", "DESTROYED 1\n") == "ERR not_scrap\n"
  })
}

test "a job can only be destroyed once it's been given up, and then that's safe to repeat" {
  with_relay(() => {
    start_printing()
    expect send("north", "UNSURE 1\n") == "OK HELD 1\n"
    connect_operator("olga")
    expect send("olga", "DESTROYED 1\nDESTROYED 2\n") == "ERR not_scrap\n".repeat(2)
    expect send("olga", "REPRINT 1\n") == "OK 1\nDESTROY 1 north ann 1-2\n"
    expect send("olga", "DESTROYED 1\n") == "OK 0\n"

    expect send("north", "NEXT\n") == job(3, "t1", 1, "ann", 2)
    expect send("olga", "DESTROYED 1\nSCRAP\n") == "OK 0\nOK 0\n"
  })
}

// Ann's three sheets are all of tray t, and north has them as job 1 when it jams at this sheet.
fn jam_ann(sheet: Int) {
  connect_producer()
  send_tray("t", "a4 3", [("ann", 3)])
  connect_printer("north", "a4 6")
  expect send("north", "NEXT\n") == job(1, "t", 1, "ann", 3)
  expect send("north", "JAM 1 {sheet}\n").starts_with("OK JAM")
  scenarios.close("north")
}

test "a job that's been destroyed is void, even after a restart, and its statement is reprinted" {
  (sheet, report) = (each(3, 1, 0), each("SEALED", "UNSURE"))
  with_relay(() => {
    jam_ann(sheet)
    connect_operator("omar")
    expect send("omar", "DESTROYED 1\n") == "OK 0\n"

    power_loss()
    start([])
    for name in ["north", "south"] { connect_printer(name, "a4 6") }
    expect send("north", "{report} 1\n") == "OK VOID 1 1\nDESTROY 1 north ann 1-3\n"
    connect_operator("olga")
    expect send("olga", "SCRAP\n") == "OK 1\nDESTROY 1 north ann 1-3\n"
    expect send("olga", "HELD\nFOUND 1\n") == "OK 0\nERR not_held\n"

    expect send("south", "NEXT\n") == job(2, "t", 1, "ann", 3)
    expect send("south", "SEALED 2\n") == "OK SEALED 2\n"
    expect send("second", "PRODUCER secret-token-of-producer\n")
      == "OK\nMANIFEST t 1\nt 1 ann 3 sealed 2 south\n"
  })
}

test "whatever fails, a DESTROYED that got OK is final" {
  with_relay(() => {
    jam_ann(3)
    connect_operator("omar")
    reply = simulate(() => send("omar", "DESTROYED 1\n"))

    power_loss()
    start([])
    connect_operator("olga")
    was_saved = send("olga", "SCRAP\n") == "OK 0\n"
    expect was_saved or not reply.starts_with("OK")
    connect_printer("north", "a4 3")
    expect send("north", "SEALED 1\n")
      == if was_saved { "OK VOID 1 1\nDESTROY 1 north ann 1-3\n" } else { "OK HELD 1\n" }
  })
}

test "when DESTROYED races with a late report, the envelope is shredded or mailed, but not both" {
  slower = each("nobody", "omar", "north")
  with_relay(() => {
    jam_ann(3)
    connect_printer("north", "a4 3")
    for name in ["olga", "omar"] { connect_operator(name) }
    var replies = race([("omar", "DESTROYED 1\n"), ("north", "SEALED 1\n")], slower)

    replies.push(send("olga", "FOUND 1\n"))
    expect replies == ["OK 0\n", "OK VOID 1 1\nDESTROY 1 north ann 1-3\n", "ERR not_held\n"]
      or replies == ["ERR not_scrap\n", "OK HELD 1\n", "OK 0\n"]
  })
}

test "a DESTROYED that counts too few or too many sheets leaves them all on the scrap list" {
  with_relay(() => {
    jam_ann(1)
    for name in ["south", "north"] { connect_printer(name, "a4 6") }
    expect send("south", "NEXT\n") == job(2, "t", 1, "ann", 3)
    expect send("north", "SEALED 1\n") == "OK VOID 1 1\nDESTROY 1 north ann 1-3\n"

    connect_operator("olga")
    expect send("olga", "DESTROYED 1 1\nDESTROYED 1 4\nDESTROYED 1 1000\n")
      == "ERR count\n".repeat(3)
    expect send("olga", "DESTROYED 1 0\nDESTROYED 1 1001\nDESTROYED 1 1-3\n")
      == "ERR bad\n".repeat(3)
    expect send("olga", "SCRAP\n") == "OK 1\nDESTROY 1 north ann 1-3\n"
    expect send("olga", "DESTROYED 1 3\nDESTROYED 1 3\nSCRAP\n") == "OK 0\n".repeat(3)

    // The count doesn't matter for a job that isn't on the list.
    expect send("olga", "DESTROYED 1 2\nDESTROYED 2 3\nDESTROYED 3 3\n")
      == "OK 0\nERR not_scrap\nERR no_job\n"
  })
}

test "a DESTROYED with the wrong count isn't final, so the envelope can still be found" {
  with_relay(() => {
    jam_ann(2)
    connect_operator("olga")
    expect send("olga", "DESTROYED 1 1\n") == "ERR count\n"
    connect_printer("north", "a4 6")
    expect send("north", "SEALED 1\n") == "OK HELD 1\n"
    expect send("olga", "FOUND 1\n") == "OK 0\n"
    expect receive("producer") == "MANIFEST t 1\nt 1 ann 3 sealed 1 north olga\n"
  })
}

test "a void job can be disputed again, if its reprint jams before it's destroyed" {
  with_relay(() => {
    connect_all(north: "a4 9", south: "a4 9")
    send_tray("t", "a4 3", [("ann", 2)])
    expect send("north", "NEXT\n") == job(1, "t", 1, "ann", 2)
    expect send("north", "JAM 1 1\n") == "OK JAM 1\nDESTROY 1 north ann 1-1\n"
    expect send("south", "NEXT\n") == job(2, "t", 1, "ann", 2)
    redial_printer("north", "a4 9")
    expect send("north", "SEALED 1\n") == "OK VOID 1 1\nDESTROY 1 north ann 1-2\n"

    expect send("south", "JAM 2 1\n") == "OK JAM 1\nDESTROY 2 south ann 1-1\n"
    expect send("north", "SEALED 1\n") == "OK HELD 1\n"
    expect send("olga", "HELD\n") == "OK 1\nt 1 ann 2 disputed 1 north\n"
    expect send("olga", "SCRAP\n") == "OK 1\nDESTROY 2 south ann 1-1\n"
  })
}
