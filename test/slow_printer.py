#!/usr/bin/env python3
"""A printer that's still reading when the relay hangs up. It takes real sockets to show a reset."""
import time

from harness import Operator, Printer, Producer, Relay, Statement, timed

ANN, BOB, CY, DEE = [Statement(name, 3, 100_000) for name in ["ann", "bob", "cy", "dee"]]


def start_job(printer_name, job, tray, statement):
    """The printer reads as far as its job's heading."""
    Producer().send_tray(tray, 3, [statement])
    printer = Printer(printer_name, "a4 9")
    printer.send("NEXT")
    printer.expect(f"JOB {job} {tray} 1 {statement.name} 3")
    return printer


def ping_after_jam(_):
    north = start_job("north", 1, "t", ANN)
    north.send("JAM 1 1")
    south = Printer("south", "a4 9")
    south.send("NEXT")
    south.expect("JOB 2 t 1 ann 3")

    time.sleep(3)
    north.send("PING")
    time.sleep(0.2)
    assert north.input.read() == ANN.pages() + b"OK JAM 1\nDESTROY 1 north ann 1-1\n"


def jam_behind_long_job(_):
    ann = Statement("ann", 3, 1_000_000)
    north = start_job("north", 1, "t", ann)
    north.send("JAM 1 1")
    time.sleep(2)
    operator = Operator()
    assert operator.ask("STATEMENT ann") == ["t 1 ann 3 printing 1 north".split()]

    assert north.input.read() == ann.pages() + b"OK JAM 1\nDESTROY 1 north ann 1-1\n"
    assert operator.ask("STATEMENT ann") == ["t 1 ann 3 waiting - -".split()]


def every_ending(_):
    """Each caller is silent for a while after its session has ended, and then sends all sorts."""
    north = start_job("north", 1, "t", ANN)
    south = start_job("south", 2, "u", BOB)
    east = start_job("east", 3, "v", CY)
    west = start_job("west", 4, "w", DEE)
    producer = Producer()

    north.send("JAM 1 2\nSEALED 1")
    south.send("UNSURE 2\nJAM")
    east.send("UNSURE 3\nJAM 3 4")
    Printer("west", "a4 9").hang_up()
    Producer().hang_up()
    owed = {
        north: ANN.pages() + b"OK JAM 1\nDESTROY 1 north ann 1-2\n",
        south: BOB.pages() + b"OK HELD 2\nOK JAM 0\n",
        east: CY.pages() + b"OK HELD 3\nERR bad\n",
        west: DEE.pages() + b"ERR replaced\n",
        producer: b"ERR replaced\n",
    }

    time.sleep(3)
    lines = ["PING", "NEXT", "JAM", "x" * 100_000, "TRAY x a4 1"]
    lines += [f"SEALED {job}" for job in range(1, 5)]
    for at, line in enumerate(lines):
        for caller, replies in owed.items():
            caller.send(line)
            assert caller.read(1)[0] == replies[at]
        time.sleep(1)

    for caller, replies in owed.items():
        assert caller.input.read() == replies[len(lines):]

    operator = Operator()
    fates = [operator.ask(f"TRAY {line[0]}")[0][4] for line in operator.ask("TRAYS")]
    assert fates == ["waiting", "held", "held", "held"]


def shutdown_after_jam(relay):
    """South never reads, and the relay exits all the same."""
    north, south = start_job("north", 1, "t", ANN), start_job("south", 2, "u", BOB)
    for printer in [north, south]:
        printer.send("JAM")
    operator = Operator()
    while operator.ask("PRINTERS"):
        time.sleep(0.05)

    relay.process.terminate()
    time.sleep(0.5)
    north.send("PING")
    assert north.input.read() == ANN.pages() + b"OK JAM 1\nDESTROY 1 north ann 1-3\n"
    assert relay.process.wait(30) == 0


for case in [ping_after_jam, jam_behind_long_job, every_ending, shutdown_after_jam]:
    with Relay("--data", case.__name__) as relay:
        timed(case.__name__, case, relay)
