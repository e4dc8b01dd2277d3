#!/usr/bin/env python3
"""The largest run for a thinner printer, which takes over a minute on a slow disk. Start it in an
empty folder, with the built relay's path in PROGRAM and a free port in PORT."""
import pathlib, sys

sys.path.insert(0, str(pathlib.Path(__file__).resolve().parent.parent / "test"))
from harness import Client, pages, Relay, timed


def finish_on_thinner_printer():
    """Half of the fullest tray comes back too thick, and behind it is a tray of every thickness."""
    full = [(f"full-{i}", 3 if i < 5_000 else 1 + i % 2) for i in range(10_000)]
    backlog = [(f"s{sheets}", sheets) for sheets in range(1_000, 0, -1)]
    producer = Client("PRODUCER", "producer")
    for tray, statements in [("full", full)] + [(it[0], [it]) for it in backlog]:
        producer.send(f"TRAY {tray} a4 1000")
        assert producer.words() == ["OK", "TRAY", tray]
        for statement, sheets in statements:
            producer.socket.sendall(pages(statement, sheets, 0))
            assert producer.words() == ["OK", "STATEMENT", statement]
        producer.send(f"END {len(statements)}")
        assert producer.words() == ["OK", "END", tray]

    def expect_jobs(printer, statements):
        for statement, sheets in statements:
            printer.send("NEXT")
            _, job, _, _, dealt, _ = printer.words()
            assert dealt == statement
            printer.read(len(pages(statement, sheets, 0)))
            printer.send(f"SEALED {job}")
            assert printer.words() == ["OK", "SEALED", job]

    operator, thin = Client("OPERATOR", "olga"), Client("PRINTER", "south", "a4 2")
    for statement, _ in full[:5_000]:
        assert operator.ask(f"STOP STATEMENT {statement}") == []
    expect_jobs(thin, full[5_000:5_001])
    for statement, _ in full[:5_000]:
        assert operator.ask(f"RESUME STATEMENT {statement}") == []
    expect_jobs(thin, full[5_001:] + backlog[-2:])
    expect_jobs(Client("PRINTER", "north", "a4 100"), full[:5_000] + backlog[-100:-2])


with Relay("--data", "thinner"):
    timed("the fullest tray, on a thinner printer", finish_on_thinner_printer)
