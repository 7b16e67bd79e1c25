#!/usr/bin/env python3
"""Rule 2 in every combination of a wrapper around a script and a filter behind it."""
import os
import signal
import unittest

from harness import Case, is_reading, run

PROMPTS = [{"wording": "Restart?", "context_lines": 0}, {"wording": "Drop?", "destructive": True}]
PRINT_DROP = "printf 'Drop? ' >&${out:-1}; "
BY_LINES = 'while read -r line; do echo "$line"; done'

# It copies the script's output, and writes to a log of its own all the while.
RELAY = """
import os, select, subprocess
child = subprocess.Popen(%r, shell=True, stdout=subprocess.PIPE)
with open(os.devnull, "wb", buffering=0) as log:
    while child.poll() is None:
        log.write(b".")
        if select.select([child.stdout], [], [], 0.2)[0]:
            os.write(1, os.read(child.stdout.fileno(), 999))
"""
POLLER = "import subprocess; subprocess.run(%r, shell=True, stderr=subprocess.PIPE, timeout=99)"

WRAPPERS = {
    "bare": lambda line: line,
    "polled": lambda line: run("python3", POLLER % line),
    "relayed": lambda line: run("python3", RELAY % line),
}

# Each is given a shell and its script, and keeps a prompt until its line ends. The script prints
# to the descriptor in $out.
FILTERS = {
    "piped": lambda shell, script: f"{run(shell, script)} | {BY_LINES}",
    "chained": lambda shell, script: f"{run(shell, script)} | cat | {BY_LINES}",
    "own": lambda shell, script: run("bash", f"exec > >({BY_LINES}); exec {run(shell, script)}"),
    "saved": lambda shell, script: f"out=3 {run(shell, script)} 3>&1 > /dev/null 2>&1 | {BY_LINES}",
    "side": lambda shell, script: run("bash", f"out=9 {run(shell, script)} 9> >({BY_LINES})"),
}


class Layouts(Case):
    def start_all(self, shell, read, rest):
        """Every script asks "Restart?" with that command, and then goes on to the rest."""
        scripts = {}
        for wrapper, wrap in WRAPPERS.items():
            for kind, behind_filter in FILTERS.items():
                name = f"{wrapper}-{kind}"
                script = (f"me={name}; echo $$ > $me.pid; trap : USR1; "
                          f"echo Restart? >&${{out:-1}}; {read}; {rest}")
                scripts[name] = wrap(behind_filter(shell, script))
        self.start(scripts, PROMPTS)
        number = self.expect_listing(len(scripts), "Restart?")
        self.pids = {name: int(self.read(f"{name}.pid")) for name in scripts}
        self.until(lambda: all(map(is_reading, self.pids.values())))
        return number

    def answered(self):
        self.type("quit")
        self.expect(r"scripts finished\.")
        return {entry["script"]: entry["answer"] for entry in self.recorded("answered")}

    def test_a_script_that_is_waiting_gets_its_answer(self):
        self.type(self.start_all("sh", "read -r a", "sleep 99") + ": yes")
        self.expect("^(Answered|Not ).*")
        self.assertEqual(self.answered(), {name: "yes" for name in self.pids})

    def test_a_script_whose_next_prompt_is_in_the_filter_gets_nothing(self):
        number = self.start_all("sh", "read -r a", PRINT_DROP + ": > $me.moved; read -r b")
        for name, pid in self.pids.items():
            os.kill(pid, signal.SIGUSR1)
            self.until(lambda: os.path.exists(f"{name}.moved") and is_reading(pid))
        self.type(f"{number}: yes")
        self.expect("^(Answered|Not ).*")
        self.assertEqual(self.answered(), {})

    def test_a_script_that_wants_one_key_gets_no_more(self):
        """Unlike in one_key.py, a filter keeps the next prompt, and a wrapper may be polling."""
        self.type(self.start_all("bash", "read -n 1 a", PRINT_DROP + "read -r b") + ": yes")
        self.expect("^(Answered|Not ).*")
        self.assertEqual(self.answered(), {name: "y" for name in self.pids})


unittest.main()
