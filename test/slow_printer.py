#!/usr/bin/env python3
"""A printer that's still reading when the relay hangs up. It takes real sockets to show a reset."""
import time

from run import Client, open_tray, pages, Relay, timed

ANN = pages("ann", 3, 100_000)
JAM_REPLY = b"OK JAM 1\nDESTROY 1 north ann 1-1\n"


def start_on_ann():
    producer = open_tray("t", 3)
    producer.socket.sendall(ANN + b"END 1\n")
    assert producer.words() == ["OK", "STATEMENT", "ann"]
    assert producer.words() == ["OK", "END", "t"]
    north = Client("PRINTER", "north", "a4 9")
    north.send("NEXT")
    assert north.words() == ["JOB", "1", "t", "1", "ann", "3"]
    return north


def ping_after_jam():
    north = start_on_ann()
    north.send("JAM 1 1")
    south = Client("PRINTER", "south", "a4 9")
    south.send("NEXT")
    assert south.words() == ["JOB", "2", "t", "1", "ann", "3"]

    time.sleep(3)
    north.send("PING")
    time.sleep(0.2)
    assert north.input.read() == ANN + JAM_REPLY


with Relay("--data", "ping"):
    timed("a PING after a jam", ping_after_jam)
