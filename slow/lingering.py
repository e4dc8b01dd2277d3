#!/usr/bin/env python3
"""Printers that take minutes to reach their jam's reply. Start it in an empty folder, with the
built relay's path in PROGRAM and a free port in PORT."""
import pathlib, sys, time

sys.path.insert(0, str(pathlib.Path(__file__).resolve().parent.parent / "test"))
from harness import Printer, Producer, Relay, Statement, timed

STATEMENTS = [Statement(name, 3, 100_000) for name in ["ann", "bob", "cy"]]


def jam_while_reading(bytes_a_second):
    """North asks for three jobs, seals the first, jams in the second and pings every 10 seconds."""
    producer = Producer()
    producer.open_tray("t", 3)
    for statement in STATEMENTS:
        producer.hand_in(statement)

    north = Printer("north", "a4 9")
    north.send("NEXT\nNEXT\nNEXT")
    seconds = 0

    def next_line():
        while (words := north.words()) == ["PONG"]:
            pass
        return " ".join(words)

    for job, (statement, report) in enumerate(zip(STATEMENTS, ["SEALED 1", "JAM 2 1", "PING"]), 1):
        assert next_line() == f"JOB {job} t {job} {statement.name} 3"
        expected = statement.pages()
        for at in range(0, len(expected), bytes_a_second):
            piece = expected[at:at + bytes_a_second]
            assert north.read(len(piece)) == piece
            time.sleep(1)
            seconds += 1
            if seconds % 10 == 0:
                north.send("PING")
        north.send(report)

    assert [next_line(), next_line()] == ["OK SEALED 1", "OK JAM 1"]
    assert north.input.read() == b"DESTROY 2 north bob 1-1\n"


def read_for_minutes_after_jam(bytes_a_second):
    ann = STATEMENTS[0]
    producer = Producer()
    producer.open_tray("t", 3)
    producer.hand_in(ann)
    north = Printer("north", "a4 9")
    north.send("NEXT")
    north.expect("JOB 1 t 1 ann 3")
    north.send("JAM 1 1")

    expected = ann.pages() + b"OK JAM 1\nDESTROY 1 north ann 1-1\n"
    for at in range(0, len(expected), bytes_a_second):
        piece = expected[at:at + bytes_a_second]
        assert north.read(len(piece)) == piece
        north.send("PING")
        time.sleep(1)
    assert north.input.read() == b""


with Relay("--data", "reading"):
    timed("a jam between long jobs", jam_while_reading, 20_000)
with Relay("--data", "minutes"):
    timed("a jam's reply that takes minutes to reach", read_for_minutes_after_jam, 2_000)
