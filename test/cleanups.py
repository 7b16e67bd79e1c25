#!/usr/bin/env python3
"""Rules 8 and 9, however a script is started, logs, cleans up and comes to be stopped."""
import itertools
import os
import signal
import time
import unittest

from harness import Case, is_running, run

PROMPTS = [{"wording": "Go?"}]
CLEANUP = "echo rolling back; sleep 0.3; echo lifted; rm $me.flag"

# Each is given the line that runs the script.
LAUNCHERS = {
    "plain": lambda line: line,
    "exec": lambda line: f"exec {line}",
    "followed": lambda line: f"{line}; : > $me.ran-on",
    "trapping": lambda line: f"trap exit TERM; exec 4<&0; {line} <&4 & wait",
    "session": lambda line: f"setsid -w {line}",
    "job": lambda line: run("bash", f"set -m; {line}; : > $me.ran-on"),
}

# Each is given the script, and returns another.
LOGGERS = {
    "piped": lambda script: run("bash", script) + " 2>&1 | tee $me.log",
    "chained": lambda script: run("bash", script) + " 2>&1 | tee /dev/null | tee $me.log",
    "own": lambda script: "exec > >(tee -a $me.log) 2>&1; " + script,
    "apart": lambda script: run("bash", script) + " 2>&1 | setsid tee $me.log",
}

TRAPS = {
    "exits": f"trap '{CLEANUP}; exit' TERM",
    "resends": f"trap '{CLEANUP}; trap - TERM; kill $$' TERM",
    "atexit": f"trap '{CLEANUP}' EXIT",
    "leaves": f"trap '({CLEANUP}) & exit' TERM",
}

# It notes each SIGTERM in a file, and carries on.
STUBBORN = "trap 'echo TERM >> $0.got' TERM; echo $$ > $0.pid; while :; do sleep 0.05; done"
STRAYS = {
    "child": "%s &",
    "orphan": "(%s &);",
    "daemon": "(setsid %s &);",
    "teed": "%s 2>&1 | tee /dev/null &",
}


class Cleanups(Case):
    def check_all_clean_up(self, stop):
        scripts = {}
        for parts in itertools.product(LAUNCHERS, LOGGERS, TRAPS):
            (launcher, logger, trap), name = parts, "-".join(parts)
            script = LOGGERS[logger](f"{TRAPS[trap]}; : > $me.flag; echo Go?; read -r a")
            scripts[name] = f"export me={name}; " + LAUNCHERS[launcher](run("bash", script))
        self.start(scripts, PROMPTS, ["--grace", "1m"])
        self.expect_listing(len(scripts), "Go?")
        began = time.monotonic()
        stop(scripts)
        self.expect_exit(1)
        self.assertLess(time.monotonic() - began, 30)
        for name in scripts:
            with self.subTest(name):
                self.assertFalse(os.path.exists(f"{name}.flag"))
                self.assertEqual(self.read(f"{name}.log"), "Go?\nrolling back\nlifted\n")
                self.assertRegex(self.output, rf"\n{name} was stopped\n(    \| .*\n)*    \| lifted\n")
        self.assertEqual([name for name in scripts if os.path.exists(f"{name}.ran-on")], [])

    def test_after_stop(self):
        self.check_all_clean_up(lambda names: self.type("\n".join(f"stop {n}" for n in names)))

    def test_after_sigterm(self):
        self.check_all_clean_up(lambda _: self.process.terminate())

    def test_after_a_hangup(self):
        self.check_all_clean_up(lambda _: self.process.send_signal(signal.SIGHUP))

    def start_strays(self, grace):
        """The script "a" starts one of each kind, and so does "b", which isn't to be stopped."""
        self.write("stubborn.sh", STUBBORN)
        self.start({
            script: " ".join(form % f"sh -c '. ./stubborn.sh' {script}-{kind}"
                             for kind, form in STRAYS.items()) + " read -r a"
            for script in "ab"
        }, options=["--grace", grace])
        paths = [f"{script}-{kind}.pid" for script in "ab" for kind in STRAYS]
        self.until(lambda: all(os.path.exists(path) and self.read(path) for path in paths))

    def running(self, script):
        return [kind for kind in STRAYS if is_running(self.read(f"{script}-{kind}.pid"))]

    def test_all_that_a_script_started_is_told_once_and_then_killed(self):
        self.start_strays("2s")
        self.type("stop a")
        self.expect("^a was stopped$")
        self.assertEqual((self.running("a"), self.running("b")), ([], list(STRAYS)))
        for kind in STRAYS:
            self.assertEqual(self.read(f"a-{kind}.got"), "TERM\n")
            self.assertFalse(os.path.exists(f"b-{kind}.got"))

    def test_killing_this_program_during_the_grace_leaves_nothing(self):
        self.start_strays("1m")
        self.type("stop a")
        self.until(lambda: all(os.path.exists(f"a-{kind}.got") for kind in STRAYS))
        self.process.kill()
        self.until(lambda: self.running("a") + self.running("b") == [])

    def test_a_script_that_is_starting_processes_has_none_missed(self):
        forker = "for n in $(seq 300); do sleep 100 & done; wait"
        self.start({f"s{n}": f"({forker}) | tee" for n in range(8)}, options=["--grace", "1m"])
        self.expect("^Running")
        began = time.monotonic()
        self.type("quit")
        self.expect_exit(1)
        self.assertLess(time.monotonic() - began, 30)

    def test_a_script_that_has_barely_begun_is_not_missed(self):
        for _ in range(20):
            self.begin_afresh()
            self.start({"a": "sleep 100 | tee"}, options=["--grace", "1m"])
            began = time.monotonic()
            self.type("quit")
            self.expect_exit(1)
            self.assertLess(time.monotonic() - began, 30)

    def test_a_paused_script_is_woken_to_clean_up(self):
        script = "trap 'echo lifted; exit' TERM; echo $$ > pid; kill -STOP $$"
        self.start({"a": run("sh", script) + " | tee log"})
        self.until(lambda: os.path.exists("pid") and self.read("pid"))
        self.until(lambda: ") T " in self.read(f"/proc/{int(self.read('pid'))}/stat"))
        self.type("stop a")
        self.expect_exit(1)
        self.assertEqual(self.read("log"), "lifted\n")

    def test_no_step_sees_its_input_end_before_it_is_told_to_stop(self):
        step = "sh -c ': > $0; read -r a; : > loaded'"
        self.start({f"s{n}": f"sleep 100 | tee | {step} s{n}; : > loaded" for n in range(50)})
        self.until(lambda: all(os.path.exists(f"s{n}") for n in range(50)))
        self.type("quit")
        self.expect_exit(1)
        self.assertFalse(os.path.exists("loaded"))


unittest.main()
