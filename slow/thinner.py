#!/usr/bin/env python3
"""The largest run for a thinner printer, which takes over a minute on a slow disk. Start it in an
empty folder, with the built relay's path in PROGRAM and a free port in PORT."""
import pathlib, sys

sys.path.insert(0, str(pathlib.Path(__file__).resolve().parent.parent / "test"))
from harness import Operator, Printer, Producer, Relay, Statement, timed


def finish_on_thinner_printer():
    """Half of the fullest tray comes back too thick, and behind it is a tray of every thickness."""
    full = [Statement(f"full-{i}", 3 if i < 5_000 else 1 + i % 2, 0) for i in range(10_000)]
    backlog = [Statement(f"s{sheets}", sheets, 0) for sheets in range(1_000, 0, -1)]
    producer = Producer()
    producer.send_tray("full", 1_000, full)
    for statement in backlog:
        producer.send_tray(statement.name, 1_000, [statement])

    operator, thin = Operator(), Printer("south", "a4 2")
    for statement in full[:5_000]:
        assert operator.ask(f"STOP STATEMENT {statement.name}") == []
    thin.take_and_seal(full[5_000:5_001])
    for statement in full[:5_000]:
        assert operator.ask(f"RESUME STATEMENT {statement.name}") == []
    thin.take_and_seal(full[5_001:] + backlog[-2:])
    Printer("north", "a4 100").take_and_seal(full[:5_000] + backlog[-100:-2])


with Relay("--data", "thinner"):
    timed("the fullest tray, on a thinner printer", finish_on_thinner_printer)
