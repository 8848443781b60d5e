# Starts the built server, and talks to it, for the scripts beside this file.
# The test runner sets PROGRAM and PORT.
import contextlib, os, resource, socket, subprocess, tempfile, time

PORT = int(os.environ["PORT"])
YEAR = "2027-01-01 2027-12-31"


def token(name):
    return f"{name}-0123456789abcdef"


class Client:
    def __init__(self, name, may_be_refused=False):
        self.name = name
        self.socket = socket.create_connection(("127.0.0.1", PORT), timeout=60)
        self.input = self.socket.makefile()
        self.notices = 0
        self.greeting = self.ask(f"HELLO {token(name)}")
        assert may_be_refused or self.greeting.startswith("OK"), f"{name} got {self.greeting!r}"

    def close(self):
        self.input.close()
        self.socket.close()

    def send(self, line):
        self.socket.sendall(f"{line}\n".encode())

    def reply(self):
        while (line := self.input.readline()).startswith("* "):
            self.notices += 1
            assert line.split()[1] == str(self.notices), "a notice was lost or repeated"
        return line.strip()

    def ask(self, line):
        self.send(line)
        return self.reply()

    def must(self, line):
        reply = self.ask(line)
        assert reply.startswith("OK"), f"{line[:60]} gave {reply!r}"
        return reply[3:]

    def listing(self, line):
        return [self.input.readline() for _ in range(int(self.must(line)))]


# Runs a server, which has to shut down cleanly afterward, unless it ends by a kill. By default it
# starts with no data.
@contextlib.contextmanager
def serve(publishers, max_files=None, memory=None, data=None, ends_by_kill=False):
    def limit_files():
        if max_files:
            resource.setrlimit(resource.RLIMIT_NOFILE, (max_files, max_files))

    settings = {
        "AGENTS": f"ann:{token('agent')}",
        "PUBLISHERS": ",".join(f"{name}:{token(name)}" for name in publishers),
        "DATA": data or tempfile.mkdtemp(dir="."),
    }
    if memory:
        settings["STET_MEMORY"] = memory
    command = [os.environ["PROGRAM"], "--listen", f"127.0.0.1:{PORT}"]
    server = subprocess.Popen(
        command, env=os.environ | settings, stdout=subprocess.PIPE, preexec_fn=limit_files
    )
    try:
        assert server.stdout.readline().startswith(b"listening")
        yield server
        if not ends_by_kill:
            server.terminate()
            assert server.wait(30) == 0
    finally:
        server.kill()
        server.wait()


def peak_megabytes(server):
    with open(f"/proc/{server.pid}/status") as status:
        return next(int(line.split()[1]) for line in status if line.startswith("VmHWM")) >> 10


# Calls each check with those arguments, and prints how long it took.
def run_checks(checks, *arguments):
    for check in checks:
        start = time.monotonic()
        check(*arguments)
        print(f"{check.__name__}: {time.monotonic() - start:.1f} s")
