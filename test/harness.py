"""Plays the operator, against the built program and real shell scripts."""
import contextlib
import fcntl
import json
import os
import pty
import re
import select
import shlex
import subprocess
import tempfile
import termios
import time
import unittest

PROGRAM = os.path.abspath(os.environ["PROGRAM"])
PATIENCE = 60  # Seconds. Only a test that fails waits this long.

PROMPTS = [{"wording": "Restart?"}, {"wording": "Drop?", "destructive": True}]

# Pieces of shell. In every file, PRINT_ only prints a prompt, and ASK_ also reads its answer.
PRINT_RESTART = "printf 'Restart? '; "
ASK_RESTART = PRINT_RESTART + "read -r a; "
ASK_DROP = "printf 'Drop? '; read -r b; "
UNTIL_GO = "until [ -e go ]; do sleep 0.01; done; "  # It waits for `Case.go`.


def run(program, code):
    return f"{program} -c {shlex.quote(code)}"


def is_reading(pid):
    """Whether the process is asleep in a call on its standard input."""
    with open(f"/proc/{int(pid)}/syscall") as file:
        return file.read().split()[1:2] == ["0x0"]


def is_running(pid):
    try:
        with open(f"/proc/{int(pid)}/stat") as file:
            return file.read().split()[2] != "Z"
    except (FileNotFoundError, ProcessLookupError):
        return False


class Case(unittest.TestCase):
    def setUp(self):
        self.begin_afresh()

    @contextlib.contextmanager
    def fresh_subtest(self, *label, **parameters):
        """A subtest that runs the program anew, which unittest wouldn't set up by itself."""
        with self.subTest(*label, **parameters):
            self.begin_afresh()
            yield

    def begin_afresh(self):
        """Moves to an empty folder and forgets the screen, so that no earlier run shows."""
        folder = tempfile.TemporaryDirectory()
        self.addCleanup(folder.cleanup)
        os.chdir(folder.name)
        self.output = ""
        self.seen = 0

    def start(self, scripts, prompts=(), options=(), stdin=subprocess.PIPE, stdout=subprocess.PIPE,
              vary=(), **popen_options):
        with open("plan.json", "w") as file:
            json.dump({"scripts": scripts, "prompts": list(prompts), "vary": list(vary)}, file)
        self.process = subprocess.Popen(
            [PROGRAM, "plan.json", *options],
            stdin=stdin, stdout=stdout, bufsize=0, **popen_options)
        self.addCleanup(self.process.__exit__, None, None, None)
        self.addCleanup(self.process.kill)

    def start_on_terminal(self, scripts, prompts):
        master, slave = pty.openpty()
        self.start(scripts, prompts, stdin=slave, start_new_session=True,
                   preexec_fn=lambda: fcntl.ioctl(0, termios.TIOCSCTTY, 0))
        os.close(slave)
        keyboard = open(master, "wb", buffering=0)
        self.addCleanup(keyboard.close)
        return keyboard

    def type(self, line):
        self.process.stdin.write(line.encode() + b"\n")

    def go(self):
        """Lets the scripts that are in UNTIL_GO carry on."""
        self.write("go", "")

    def expect_lone_listings(self, count, rest=r"\("):
        """Waits for that many listings of one script each, and returns their numbers by name.

        `rest` is a pattern for what follows the name.
        """
        found = [self.expect(rf"^\[(?P<number>\d+)\] (?P<name>\S+) {rest}") for _ in range(count)]
        return {listing["name"]: listing["number"] for listing in found}

    def expect_listing(self, count, wording):
        """Waits for a group of that many scripts, and returns its number."""
        heading = rf"^\[(\d+)\]( \S+){{{count}}} \(.*\)\n"
        return self.expect(heading + rf"(    \| .*\n)*    > {re.escape(wording)}\n")[1]

    def read(self, path):
        with open(path) as file:
            return file.read()

    def write(self, path, text):
        with open(path, "w") as file:
            file.write(text)

    def recorded(self, event):
        entries = map(json.loads, self.read("answers.jsonl").splitlines())
        return [entry for entry in entries if entry["event"] == event]

    def expect(self, pattern):
        """Waits for the pattern to be printed after the last one that was expected."""
        deadline = time.monotonic() + PATIENCE
        while not (found := re.compile(pattern, re.M).search(self.output, self.seen)):
            left = max(deadline - time.monotonic(), 0)
            ready = select.select([self.process.stdout], [], [], left)[0]
            chunk = os.read(self.process.stdout.fileno(), 1 << 16) if ready else b""
            self.assertTrue(chunk, f"expected {pattern!r} in:\n{self.output[-4000:]}")
            self.output += chunk.decode("latin-1")
        self.seen = found.end()
        return found

    def expect_exit(self, code):
        self.expect(r"^[\d,]+ of [\d,]+ scripts? finished\..*\n")
        self.assertEqual(self.process.wait(PATIENCE), code, self.output[-4000:])

    def until(self, condition):
        deadline = time.monotonic() + PATIENCE
        while not condition():
            self.assertLess(time.monotonic(), deadline, "gave up waiting")
            time.sleep(0.01)
