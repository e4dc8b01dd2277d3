"""What the scripts in test/ and slow/ share: the built relay, and its callers. The test runner sets
PROGRAM and PORT. This file has no #! line, so it isn't run as a script."""
import os, random, socket, subprocess, time, zlib

PORT = int(os.environ["PORT"])
PRINTER_NAMES = ["north", "south", "east", "west"]


def token(name):
    return f"secret-token-of-{name}"


class Relay:
    def __init__(self, *flags):
        self.command = [os.environ["PROGRAM"], "--listen", f"127.0.0.1:{PORT}", *flags]
        self.start()

    def start(self):
        env = dict(
            os.environ,
            PRODUCER_TOKEN=token("producer"),
            PRINTER_TOKENS=",".join(f"{name}:{token(name)}" for name in PRINTER_NAMES),
            OPERATOR_TOKENS=f"olga:{token('olga')}",
        )
        self.process = subprocess.Popen(self.command, env=env, stdout=subprocess.PIPE)
        assert self.process.stdout.readline().startswith(b"listening")

    def crash(self):
        self.process.kill()
        self.process.wait()
        self.start()

    def __enter__(self):
        return self

    def __exit__(self, *_):
        self.process.terminate()
        assert self.process.wait(30) == 0


class Client:
    def __init__(self, role, name, capability=""):
        self.socket = socket.create_connection(("127.0.0.1", PORT), timeout=120)
        self.socket.setsockopt(socket.IPPROTO_TCP, socket.TCP_NODELAY, 1)
        self.input = self.socket.makefile("rb")
        self.send(f"{role} {token(name)} {capability}")
        assert self.words() == ["OK"]

    def send(self, line):
        self.socket.sendall(line.encode() + b"\n")

    def hang_up(self):
        self.input.close()
        self.socket.close()

    def read(self, size):
        data = self.input.read(size)
        if len(data) < size:
            raise ConnectionError
        return data

    def words(self):
        line = self.input.readline()
        if not line.endswith(b"\n") or line.startswith(b"BYE"):
            raise ConnectionError
        assert not line.startswith(b"ERR"), line
        return line.decode().split()

    def listing(self, heading):
        return [self.words() for _ in range(int(heading[-1]))]

    def ask(self, line):
        self.send(line)
        return self.listing(self.words())


def page_content(statement, number, size):
    return random.Random(f"{statement} {number}").randbytes(size)


def pages(statement, sheets, size, has_checksums=False):
    def page(number):
        content = page_content(statement, number, size)
        checksum = f" {zlib.crc32(content):08x}" if has_checksums else ""
        return f"PAGE {statement} {number} {sheets} {size}{checksum}\n".encode() + content + b"\n"

    return b"".join(map(page, range(1, sheets + 1)))


def open_tray(tray, sheets):
    producer = Client("PRODUCER", "producer")
    producer.send(f"TRAY {tray} a4 {sheets}")
    assert producer.words() == ["OK", "TRAY", tray]
    return producer


def timed(name, work, *args):
    start = time.monotonic()
    work(*args)
    print(f"{name}: {time.monotonic() - start:.1f} s", flush=True)
