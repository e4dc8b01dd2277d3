#!/usr/bin/env python3
"""Drives the built relay over real sockets: the largest inputs that it allows, and then a whole run
with jams and a kill. Set TRAYS for a longer run."""
import collections, concurrent.futures, os, threading, time

from harness import Operator, Printer, Producer, Relay, Statement, timed

TRAYS = int(os.environ.get("TRAYS", 8))
TRAY_SIZE = 250
PRINTERS = {"north": "a4 6", "south": "a4 6", "east": "a4 2", "west": "blue 6"}


def longest_name(name):
    return name.ljust(64, "x")


def names(statements):
    return [statement.name for statement in statements]


def print_one_tray(tray, count, sheets, page_size):
    statements = [Statement(longest_name(f"{tray}-{i}"), sheets, page_size) for i in range(count)]
    producer = Producer()
    producer.open_tray(tray, sheets)
    for i, statement in enumerate(statements):
        producer.hand_in(statement, has_checksums=i % 2 == 0)

    if count == 10_000:
        producer.send("PAGE one-more 1 1 0\n")
        assert producer.input.read() == b"ERR tray_full\n"
        producer = Producer()
        producer.open_tray(tray, sheets)

    producer.end_tray(tray, count)
    Printer("north", f"a4 {sheets}").take_and_seal(statements)

    producer = Producer()
    assert [line[2] for line in producer.listing(producer.words())] == names(statements)
    producer.send(f"ACK {tray}")
    producer.expect(f"OK ACK {tray}")


def stop_fullest_tray():
    """All but its last 256 statements are stopped before they arrive, and overfill the buffer."""
    statements = [Statement(longest_name(f"{i:05}"), 1, 10) for i in range(10_000)]
    stopped, rest = statements[:-256], statements[-256:]
    operator = Operator()
    for statement in stopped:
        assert operator.ask(f"STOP STATEMENT {statement.name}") == []

    printer = Printer("north", "a4 1")
    printer.send("\n".join(["NEXT"] * 257))
    producer = Producer()
    producer.open_tray("t", 1)
    for statement in statements:
        producer.hand_in(statement)
        if statement in rest:
            printer.read_job(statement)

    for target in ["TRAY t", "PRINTER north"]:
        assert [line[2] for line in operator.ask(f"STOP {target}")] == names(rest)

    listed = operator.ask("STOPS")
    while page := operator.ask(f"STOPS {listed[-1][0]} {listed[-1][1]}"):
        assert len(page) <= 1_000
        listed += page
    assert [line[1] for line in listed] == ["north", *names(stopped), "t"]

    printer.seal(1)
    for target in [f"STATEMENT {stopped[-1].name}", "TRAY t", "PRINTER north"]:
        assert operator.ask(f"RESUME {target}") == []
    printer.read_job(stopped[-1])


def refuse_largest_pages():
    ann = Statement("ann", 1, 16 << 20)
    damaged = bytearray(ann.pages(has_checksums=True))
    damaged[-2] ^= 1
    for stream in [damaged, ann.pages()]:
        producer = Producer()
        producer.open_tray("t", 1)
        producer.socket.sendall(stream)
        assert producer.input.read() == b"ERR checksum\n"


def replace_during_largest_page():
    bob = Statement("bob", 1, 16 << 20)
    stream = bob.pages(has_checksums=True)
    earlier = Producer()
    earlier.open_tray("t", 1)
    earlier.socket.sendall(stream[:8 << 20])
    later = Producer()
    later.open_tray("t", 1)
    assert earlier.input.read() == b"ERR replaced\n"
    earlier.socket.sendall(stream[8 << 20:])
    later.hand_in(bob, has_checksums=True)


class Run:
    """A producer, four printers and an operator, each on a thread of its own."""

    PAGE_SIZE = 4096

    def __init__(self):
        self.sealed = {}  # The statement and the printer of each envelope that exists, by job.
        self.manifests = {}
        self.counts = collections.Counter()
        self.is_over = False

    def redial(self, session, *args):
        while not self.is_over:
            try:
                session(*args)
            except ConnectionError:
                time.sleep(0.05)

    def send_stream(self, client):
        """Always starts from the top, as a producer that has lost its place would."""
        try:
            for tray in range(TRAYS):
                stock, thickest = [("a4", 6), ("a4", 2), ("a4", 4), ("blue", 3)][tray % 4]
                client.send(f"TRAY t{tray} {stock} {thickest}")
                for i in range(TRAY_SIZE):
                    statement = Statement(f"t{tray}-{i}", 1 + i % thickest, self.PAGE_SIZE)
                    client.socket.sendall(statement.pages())
                client.send(f"END {TRAY_SIZE}")
        except ConnectionError:
            pass  # The reader sees this too, and dials again.

    def producer(self):
        client = Producer()
        threading.Thread(target=self.send_stream, args=[client], daemon=True).start()
        while len(self.manifests) < TRAYS:
            words = client.words()
            self.counts[words[0]] += 1
            if words[0] == "MANIFEST":
                self.manifests[words[1]] = client.listing(words)
        self.is_over = True

    def printer(self, name):
        client = Printer(name, PRINTERS[name])
        client.send("NEXT\nNEXT\nNEXT")
        is_jammed = False
        while True:
            words = client.words()
            if words[:2] == ["OK", "JAM"]:
                assert client.listing(words) == [spoiled]
                self.counts["JAM"] += 1
                return
            if words[0] != "JOB":
                continue

            _, job, _, _, statement, sheets = words
            client.read_pages(Statement(statement, int(sheets), self.PAGE_SIZE))
            if is_jammed:
                continue
            if int(job) % 97 == 0:
                is_jammed, spoiled = True, ["DESTROY", job, name, statement, "1-1"]
                client.send(f"JAM {job} 1")
            else:
                self.sealed[job] = (statement, name)
                client.send(f"SEALED {job}\nNEXT")

    def operator(self):
        client = Operator()
        while True:
            for line in client.ask("HELD"):
                job = line[5]
                client.ask(f"{'FOUND' if job in self.sealed else 'REPRINT'} {job}")
                self.counts["HELD"] += 1
            for kind, name, person in client.ask("STOPS"):
                assert (kind, person) == ("STATEMENT", "-")  # By chance, it jammed three times.
                client.ask(f"RESUME STATEMENT {name}")
            time.sleep(0.1)


def whole_run():
    run = Run()
    with concurrent.futures.ThreadPoolExecutor(8) as pool:
        with Relay("--data", "run", "--buffer-bytes", str(2 << 20)) as relay:
            def wait_until(condition):
                while not condition():
                    for task in concurrent.futures.wait(tasks, 0.02).done:
                        task.result()

            try:
                tasks = [pool.submit(run.redial, run.producer)]
                wait_until(lambda: run.counts["WAIT"] > 0)
                tasks += [pool.submit(run.redial, run.printer, name) for name in PRINTERS]
                wait_until(lambda: len(run.sealed) > TRAYS * TRAY_SIZE // 3)
                relay.crash()
                time.sleep(1)  # The person lets the printers stop before looking.
                tasks.append(pool.submit(run.redial, run.operator))
                wait_until(lambda: run.is_over)
            finally:
                run.is_over = True

    listed = {}
    for tray, lines in run.manifests.items():
        assert [line[2] for line in lines] == [f"{tray}-{i}" for i in range(TRAY_SIZE)]
        listed.update({line[5]: (line[2], line[6]) for line in lines})

    assert listed == run.sealed and len(listed) == TRAYS * TRAY_SIZE
    assert run.counts["JAM"] > 0
    print(f"{len(listed)} statements, {run.counts['JAM']} jams, {run.counts['HELD']} held")


def expect_erased(data, statements):
    beginnings = [Statement(statement, 1, 32).content(1) for statement in statements]
    for folder, _, files in os.walk(data):
        for name in files:
            with open(os.path.join(folder, name), "rb") as file:
                contents = file.read()
            assert not any(beginning in contents for beginning in beginnings), name


with Relay("--data", "largest"):
    timed("the largest pages", print_one_tray, "heavy", 3, 1, 16 << 20)
    timed("the thickest envelopes", print_one_tray, "thick", 3, 1_000, (16 << 20) // 1_000)
    timed("the fullest tray", print_one_tray, "full", 10_000, 1, 100)
expect_erased("largest", [longest_name(it) for it in ["heavy-2", "thick-2", "full-9999"]])
with Relay("--data", "stopped", "--buffer-bytes", "0"):
    timed("the fullest tray, stopped", stop_fullest_tray)
with Relay("--data", "strict", "--require-checksums"):
    timed("the largest pages, damaged or unchecked", refuse_largest_pages)
    timed("the largest page, cut off by a redial", replace_during_largest_page)
timed("a whole run", whole_run)

# Nobody else on this machine can read the statements.
for folder, _, files in os.walk("run"):
    for path in [folder] + [os.path.join(folder, name) for name in files]:
        assert os.stat(path).st_mode & 0o077 == 0, path
