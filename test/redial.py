#!/usr/bin/env python3
"""A producer redials during WAIT, and room is made while the relay is building a long manifest."""
import random, time

from harness import Printer, Producer, Relay, Statement, timed


def redial_as_manifest_falls_due(gap):
    empty = [Statement(f"r-{i}", 1, 0) for i in range(9_000)]
    ann, bob, cy = [Statement(name, 1, 10) for name in ["ann", "bob", "cy"]]
    producer = Producer()
    producer.send_tray("r", 1, empty)
    producer.send_tray("s", 1, [ann])

    south, east = Printer("south", "a4 6"), Printer("east", "a4 6")
    south.take_and_seal(empty[:-1])
    assert south.take(empty[-1]) == 9000
    assert east.take(ann) == 9001

    producer = Producer()
    producer.open_tray("t", 9)
    producer.hand_in(bob)
    producer.hand_in(cy, reply="WAIT")
    producer.hang_up()
    producer = Producer()
    producer.open_tray("t", 9)
    producer.hand_in(cy, reply="WAIT")
    producer.send("END 2")

    south.send("SEALED 9000\nNEXT")
    time.sleep(gap)
    east.send("SEALED 9001")

    replies = []
    for _ in range(4):
        words = producer.words()
        replies.append(" ".join(words))
        if words[0] == "MANIFEST":
            producer.listing(words)
    assert sorted(replies) == ["MANIFEST r 9000", "MANIFEST s 1", "OK END t", "OK STATEMENT cy"]
    south.expect("OK SEALED 9000")
    south.expect("JOB 9002 t 1 bob 1")


with Relay("--buffer-bytes", "20"):
    gap = random.uniform(0.0002, 0.0012)
    print(f"a gap of {gap * 1000:.2f} ms")
    timed("a redial as a long manifest falls due", redial_as_manifest_falls_due, gap)
