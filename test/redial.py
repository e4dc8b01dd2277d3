#!/usr/bin/env python3
"""A producer redials during WAIT, and room is made while the relay is building a long manifest."""
import random, time

from harness import Client, open_tray, pages, Relay, timed


def submit(producer, statement, size):
    producer.socket.sendall(pages(statement, 1, size))
    return producer.words()


def take(printer, statement, size):
    printer.send("NEXT")
    assert printer.words()[4] == statement
    printer.read(len(pages(statement, 1, size)))


def redial_as_manifest_falls_due(gap):
    empty = [f"r-{i}" for i in range(9_000)]
    for tray, statements, size in [("r", empty, 0), ("s", ["ann"], 10)]:
        producer = open_tray(tray, 1)
        for statement in statements:
            assert submit(producer, statement, size) == ["OK", "STATEMENT", statement]
        producer.send(f"END {len(statements)}")
        assert producer.words() == ["OK", "END", tray]

    south = Client("PRINTER", "south", "a4 6")
    for job, statement in enumerate(empty[:-1], 1):
        take(south, statement, 0)
        south.send(f"SEALED {job}")
        assert south.words() == ["OK", "SEALED", str(job)]
    take(south, empty[-1], 0)
    east = Client("PRINTER", "east", "a4 6")
    take(east, "ann", 10)

    producer = open_tray("t", 9)
    assert submit(producer, "bob", 10) == ["OK", "STATEMENT", "bob"]
    assert submit(producer, "cy", 10) == ["WAIT", "cy"]
    producer.hang_up()
    producer = open_tray("t", 9)
    assert submit(producer, "cy", 10) == ["WAIT", "cy"]
    producer.send("END 2")

    south.send("SEALED 9000\nNEXT")
    time.sleep(gap)
    east.send("SEALED 9001")

    replies = []
    for _ in range(4):
        words = producer.words()
        replies.append(" ".join(words))
        if words[0] == "MANIFEST":
            producer.listing(words)
    assert sorted(replies) == ["MANIFEST r 9000", "MANIFEST s 1", "OK END t", "OK STATEMENT cy"]
    assert south.words() == ["OK", "SEALED", "9000"]
    assert south.words() == ["JOB", "9002", "t", "1", "bob", "1"]


with Relay("--buffer-bytes", "20"):
    gap = random.uniform(0.0002, 0.0012)
    print(f"a gap of {gap * 1000:.2f} ms")
    timed("a redial as a long manifest falls due", redial_as_manifest_falls_due, gap)
