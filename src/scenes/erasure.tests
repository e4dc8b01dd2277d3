// Erasing the pages of sealed and withdrawn statements from the disk.
import server/scenarios { power_loss, send_sigterm, set_disk_fault, start, wait }
import ../main {
  connect_operator, connect_printer, connect_producer, job, pages, send, start_open_tray,
  start_printing, with_relay,
}

with scenarios

test "a statement's pages are erased within a day of its being sealed or withdrawn" {
  with_relay(() => {
    start_printing()
    connect_operator("olga")
    _ = send("north", "SEALED 1\n")
    _ = send("olga", "WITHDRAW cy\n")
    expect scenarios.count_files_containing("ann, page") > 0

    wait(24h, jumps: 24)
    expect scenarios.count_files_containing("ann, page") == 0
    expect scenarios.count_files_containing("cy, page") == 0
    expect scenarios.count_files_containing("bob, page") > 0
    expect scenarios.count_files_containing("secret-token") == 0
  })
}

// Forty bytes that no other statement has.
fn balance_of(id: Str) -> Text { "The balance of {id} is ".pad_end(40, '9') }

fn is_on_disk(id: Str) -> Bool { scenarios.count_files_containing(balance_of(id)) > 0 }

test "a clean shutdown erases the pages that are sealed or withdrawn, and keeps the rest" {
  with_relay(() => {
    connect_producer()
    stream = ["ann", "bob", "cy", "dee"].map(id => pages(id, 1, balance_of(id))).join("")
    expect send("producer", "TRAY t a4 1\n{stream}END 4\n").ends_with("OK END t\n")
    connect_printer("north", "a4 9")
    _ = send("north", "NEXT\nNEXT\n")
    expect send("north", "SEALED 1\nUNSURE 2\n") == "OK SEALED 1\nOK HELD 2\n"
    connect_operator("olga")
    expect send("olga", "WITHDRAW cy\n") == "OK 0\n"
    expect is_on_disk("ann") and is_on_disk("cy")

    since = scenarios.checkpoint()
    send_sigterm()
    expect since.exit_codes() == [0]
    expect not is_on_disk("ann") and not is_on_disk("cy")

    start([])
    connect_operator("omar")
    expect send("omar", "TRAY t\n") == """
      OK 4
      t 1 ann 1 sealed 1 north
      t 2 bob 1 held 2 north
      t 3 cy 1 withdrawn - - olga
      t 4 dee 1 waiting - -

      """
    expect send("omar", "REPRINT 2\n") == "OK 1\nDESTROY 2 north bob 1-1\n"
    connect_printer("south", "a4 9")
    expect send("south", "NEXT\n") == job(3, "t", 2, "bob", 1, balance_of("bob"))
    expect send("south", "NEXT\n") == job(4, "t", 4, "dee", 1, balance_of("dee"))
  })
}

// Each is named for what becomes of it. Only the first four are sealed or withdrawn.
const outcomes: List<Str> = [
  "sealed", "found", "withdrawn-held", "withdrawn", "held", "reprinted", "printing", "waiting",
]

fn reach_every_outcome() {
  start_open_tray()
  _ = send("producer", "{outcomes.map(id => pages(id, 1, balance_of(id))).join("")}END 8\n")
  connect_operator("olga")
  expect send("olga", "WITHDRAW withdrawn\n") == "OK 0\n"
  connect_printer("north", "a4 3")
  _ = send("north", "NEXT\n".repeat(6))
  expect send("north", "SEALED 1\nUNSURE 5\n") == "OK SEALED 1\nOK HELD 5\n"
  expect not send("olga", "FOUND 2\nWITHDRAW withdrawn-held\nREPRINT 5\n").contains("ERR")
}

fn expect_nothing_else_is_lost() {
  start([])
  connect_operator("omar")
  expect send("omar", "TRAY t\nSCRAP\n") == """
    OK 8
    t 1 sealed 1 sealed 1 north
    t 2 found 1 sealed 2 north olga
    t 3 withdrawn-held 1 withdrawn - - olga
    t 4 withdrawn 1 withdrawn - - olga
    t 5 held 1 held 4 north
    t 6 reprinted 1 waiting - - olga
    t 7 printing 1 held 6 north
    t 8 waiting 1 waiting - -
    OK 2
    DESTROY 3 north withdrawn-held 1-1
    DESTROY 5 north reprinted 1-1

    """
  _ = send("omar", "REPRINT 4\nREPRINT 6\n")
  connect_printer("south", "a4 3")
  for id in outcomes[4..] {
    expect send("south", "NEXT\n").ends_with(pages(id, 1, balance_of(id)))
  }
}

type BeforeShutdown = nothing | kill | power_failure | stuck_producer | stuck_printer | slow_disk

test "whatever came before a clean shutdown, it erases just the pages that can't be needed again" {
  circumstance = each(BeforeShutdown.all)
  with_relay(() => {
    reach_every_outcome()
    match circumstance {
      :nothing => {}
      :kill => scenarios.kill()
      :power_failure => power_loss()
      :stuck_producer =>
        expect send("producer", "TRAY u a4 1\nPAGE zoe 1 1 9\nhalf") == "OK TRAY u\n"
      :stuck_printer => {
        connect_printer("west", "blue 1")
        expect send("west", "NEXT\n") == ""
        _ = send("producer", "TRAY u blue 1\n{pages("zoe", 1, "z".repeat(100_000))}")
      }
      :slow_disk => set_disk_fault(:slow(1s))
    }

    if circumstance is :kill | :power_failure { start([]) }
    since = scenarios.checkpoint()
    send_sigterm()
    expect since.exit_codes() == [0]
    expect outcomes.filter(id => is_on_disk(id)) == outcomes[4..]

    set_disk_fault(:ok)
    expect_nothing_else_is_lost()
  })
}

test "a shutdown that can't erase says so, and the pages go once the relay has run again" {
  (fault, stays_up) = (each(scenarios.DiskFault.full, :error), each(false, true))
  with_relay(() => {
    reach_every_outcome()
    set_disk_fault(fault)
    since = scenarios.checkpoint()
    send_sigterm()
    expect since.was_logged("can't erase")

    set_disk_fault(:ok)
    start([])
    if stays_up { wait(24h, jumps: 24) } else { send_sigterm() }
    expect outcomes.filter(id => is_on_disk(id)) == outcomes[4..]
  })
}

test "whatever fails during a shutdown, no record and no page that's needed is lost" {
  with_relay(() => {
    reach_every_outcome()
    simulate(send_sigterm)
    power_loss()
    expect_nothing_else_is_lost()
  })
}
