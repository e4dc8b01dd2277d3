#!/usr/bin/env python3
"""A printer that's still reading when the relay hangs up. It takes real sockets to show a reset."""
import time

from harness import Client, open_tray, pages, Relay, timed


def job_pages(statement):
    return pages(statement, 3, 100_000)


def start_job(printer_name, job, tray, statement):
    """The printer reads as far as its job's heading."""
    producer = open_tray(tray, 3)
    producer.socket.sendall(job_pages(statement) + b"END 1\n")
    assert producer.words() == ["OK", "STATEMENT", statement]
    assert producer.words() == ["OK", "END", tray]
    printer = Client("PRINTER", printer_name, "a4 9")
    printer.send("NEXT")
    assert printer.words() == ["JOB", str(job), tray, "1", statement, "3"]
    return printer


def ping_after_jam(_):
    north = start_job("north", 1, "t", "ann")
    north.send("JAM 1 1")
    south = Client("PRINTER", "south", "a4 9")
    south.send("NEXT")
    assert south.words() == ["JOB", "2", "t", "1", "ann", "3"]

    time.sleep(3)
    north.send("PING")
    time.sleep(0.2)
    assert north.input.read() == job_pages("ann") + b"OK JAM 1\nDESTROY 1 north ann 1-1\n"


def every_ending(_):
    """Each caller is silent for a while after its session has ended, and then sends all sorts."""
    north = start_job("north", 1, "t", "ann")
    south = start_job("south", 2, "u", "bob")
    east = start_job("east", 3, "v", "cy")
    west = start_job("west", 4, "w", "dee")
    producer = Client("PRODUCER", "producer")

    north.send("JAM 1 2\nSEALED 1")
    south.send("UNSURE 2\nJAM")
    east.send("UNSURE 3\nJAM 3 4")
    Client("PRINTER", "west", "a4 9").hang_up()
    Client("PRODUCER", "producer").hang_up()
    owed = {
        north: job_pages("ann") + b"OK JAM 1\nDESTROY 1 north ann 1-2\n",
        south: job_pages("bob") + b"OK HELD 2\nOK JAM 0\n",
        east: job_pages("cy") + b"OK HELD 3\nERR bad\n",
        west: job_pages("dee") + b"ERR replaced\n",
        producer: b"ERR replaced\n",
    }

    time.sleep(3)
    lines = ["PING", "NEXT", "JAM", "x" * 100_000, "TRAY x a4 1"]
    lines += [f"SEALED {job}" for job in range(1, 5)]
    for at, line in enumerate(lines):
        for caller, replies in owed.items():
            caller.send(line)
            assert caller.read(1)[0] == replies[at]
        time.sleep(1)

    for caller, replies in owed.items():
        assert caller.input.read() == replies[len(lines):]

    operator = Client("OPERATOR", "olga")
    fates = [operator.ask(f"TRAY {line[0]}")[0][4] for line in operator.ask("TRAYS")]
    assert fates == ["waiting", "held", "held", "held"]


def shutdown_after_jam(relay):
    """South never reads, and the relay exits all the same."""
    north, south = start_job("north", 1, "t", "ann"), start_job("south", 2, "u", "bob")
    for printer in [north, south]:
        printer.send("JAM")
    operator = Client("OPERATOR", "olga")
    while operator.ask("PRINTERS"):
        time.sleep(0.05)

    relay.process.terminate()
    time.sleep(0.5)
    north.send("PING")
    assert north.input.read() == job_pages("ann") + b"OK JAM 1\nDESTROY 1 north ann 1-3\n"
    assert relay.process.wait(30) == 0


for case in [ping_after_jam, every_ending, shutdown_after_jam]:
    with Relay("--data", case.__name__) as relay:
        timed(case.__name__, case, relay)
