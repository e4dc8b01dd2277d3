"""What the scripts in test/ and slow/ share: the built relay, and its callers. The test runner sets
PROGRAM and PORT. This file has no #! line, so it isn't run as a script."""
import os, random, socket, subprocess, time, typing, zlib

PORT = int(os.environ["PORT"])
PRINTER_NAMES = ["north", "south", "east", "west"]


def token(name):
    return f"secret-token-of-{name}"


class Relay:
    def __init__(self, *flags):
        self.command = [os.environ["PROGRAM"], "--listen", f"127.0.0.1:{PORT}", *flags]
        self.start()

    def start(self):
        env = dict(
            os.environ,
            PRODUCER_TOKEN=token("producer"),
            PRINTER_TOKENS=",".join(f"{name}:{token(name)}" for name in PRINTER_NAMES),
            OPERATOR_TOKENS=f"olga:{token('olga')}",
        )
        self.process = subprocess.Popen(self.command, env=env, stdout=subprocess.PIPE)
        assert self.process.stdout.readline().startswith(b"listening")

    def crash(self):
        self.process.kill()
        self.process.wait()
        self.start()

    def __enter__(self):
        return self

    def __exit__(self, *_):
        self.process.terminate()
        assert self.process.wait(30) == 0


class Client:
    def __init__(self, role, name, capability=""):
        self.socket = socket.create_connection(("127.0.0.1", PORT), timeout=120)
        self.socket.setsockopt(socket.IPPROTO_TCP, socket.TCP_NODELAY, 1)
        self.input = self.socket.makefile("rb")
        self.send(f"{role} {token(name)} {capability}")
        self.expect("OK")

    def send(self, line):
        self.socket.sendall(line.encode() + b"\n")

    def hang_up(self):
        self.input.close()
        self.socket.close()

    def read(self, size):
        data = self.input.read(size)
        if len(data) < size:
            raise ConnectionError
        return data

    def words(self):
        line = self.input.readline()
        if not line.endswith(b"\n") or line.startswith(b"BYE"):
            raise ConnectionError
        assert not line.startswith(b"ERR"), line
        return line.decode().split()

    def expect(self, line):
        words = self.words()
        assert words == line.split(), f"expected {line}, but got {words}"

    def listing(self, heading):
        return [self.words() for _ in range(int(heading[-1]))]


class Statement(typing.NamedTuple):
    name: str
    sheets: int
    page_size: int

    def content(self, number):
        return random.Random(f"{self.name} {number}").randbytes(self.page_size)

    def pages(self, has_checksums=False):
        """As the producer sends them. A printer gets the same, with no checksums."""
        def page(number):
            content = self.content(number)
            checksum = f" {zlib.crc32(content):08x}" if has_checksums else ""
            label = f"PAGE {self.name} {number} {self.sheets} {self.page_size}{checksum}\n"
            return label.encode() + content + b"\n"

        return b"".join(map(page, range(1, self.sheets + 1)))


class Producer(Client):
    def __init__(self):
        super().__init__("PRODUCER", "producer")

    def open_tray(self, tray, sheets):
        self.send(f"TRAY {tray} a4 {sheets}")
        self.expect(f"OK TRAY {tray}")

    def hand_in(self, statement, has_checksums=False, reply="OK STATEMENT"):
        self.socket.sendall(statement.pages(has_checksums))
        self.expect(f"{reply} {statement.name}")

    def end_tray(self, tray, count):
        self.send(f"END {count}")
        self.expect(f"OK END {tray}")

    def send_tray(self, tray, sheets, statements):
        self.open_tray(tray, sheets)
        for statement in statements:
            self.hand_in(statement)
        self.end_tray(tray, len(statements))


class Printer(Client):
    def __init__(self, name, capability):
        super().__init__("PRINTER", name, capability)

    def read_pages(self, statement):
        expected = statement.pages()
        assert self.read(len(expected)) == expected

    def read_job(self, statement):
        """Reads a job, which has to be of this statement, and returns its number."""
        word, job, _, _, name, sheets = self.words()
        assert (word, name, int(sheets)) == ("JOB", statement.name, statement.sheets)
        self.read_pages(statement)
        return int(job)

    def take(self, statement):
        self.send("NEXT")
        return self.read_job(statement)

    def seal(self, job):
        self.send(f"SEALED {job}")
        self.expect(f"OK SEALED {job}")

    def take_and_seal(self, statements):
        for statement in statements:
            self.seal(self.take(statement))


class Operator(Client):
    def __init__(self):
        super().__init__("OPERATOR", "olga")

    def ask(self, line):
        self.send(line)
        return self.listing(self.words())


def timed(name, work, *args):
    start = time.monotonic()
    work(*args)
    print(f"{name}: {time.monotonic() - start:.1f} s", flush=True)
