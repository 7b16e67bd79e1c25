#!/usr/bin/env python3
"""How real scripts start and end."""
import itertools
import json
import os
import subprocess
import time
import unittest

from harness import UNTIL_GO, Case, run


class Running(Case):
    def test_each_ending_is_reported(self):
        self.start({
            "good": "echo fine",
            "bad": "echo out; echo err >&2; exit 3",
            "shot": "kill -9 $$",
        })
        self.expect_exit(1)
        self.assertIn("good finished\n", self.output)
        self.assertIn("bad failed with exit code 3\n    | out\n    | err\n", self.output)
        self.assertIn("shot was killed by signal 9\n", self.output)
        self.assertIn("1 of 3 scripts finished. These didn't: bad shot\n", self.output)

    def test_an_exit_code_is_not_taken_for_a_signal(self):
        codes, signals = [1, 127, 128, 129, 130, 137, 143, 255], [1, 3, 6, 9, 10, 11, 15]
        self.start({f"e{code}": f"exit {code}" for code in codes}
                   | {f"k{number}": f"ulimit -c 0; kill -{number} $$" for number in signals})
        self.expect_exit(1)
        self.assertEqual({entry["script"]: entry["detail"] for entry in self.recorded("ended")},
                         {f"e{code}": f"failed with exit code {code}" for code in codes}
                         | {f"k{number}": f"was killed by signal {number}" for number in signals})
        self.assertNotIn("    | ", self.output)

    def test_a_script_has_a_plain_shell_and_may_signal_its_group(self):
        self.start({"a": 'echo "$0 $# ${ANSWER_ONCE_LINE-unset}" > seen; ls /proc/$$/fd & wait; '
                         "trap '' TERM; kill 0 && sleep 0.1 && exit 3"})
        self.expect(r"^a failed with exit code 3\n    \| 0\n    \| 1\n    \| 2\n    \| 63\n")
        self.assertEqual(self.read("seen"), "/bin/sh 0 unset\n")

    def test_the_record_cannot_be_the_plan(self):
        self.start({"a": ": > ran"}, options=["--record", "./plan.json"], stderr=subprocess.DEVNULL)
        code = self.process.wait(60)
        self.assertEqual(json.loads(self.read("plan.json"))["scripts"], {"a": ": > ran"})
        self.assertEqual((code, os.path.exists("ran")), (2, False))

    def test_a_log_that_a_script_keeps_has_its_last_words(self):
        forms = ["exec > >(%s); seq %d", "exec 2> >(%s); seq %d >&2", "exec 3> >(%s); seq %d >&3"]
        cases = list(itertools.product(forms, [0, 0.1, 0.5], [1, 9000]))
        self.start({
            f"s{n}": run("bash", form % (f"sleep {lag}; tee log{n}", count) + "; exit 3")
            for n, (form, lag, count) in enumerate(cases)
        })
        self.expect_exit(1)
        for n, (_, _, count) in enumerate(cases):
            with self.subTest(cases[n]):
                self.assertRegex(self.output, rf"\bs{n} failed .*\n(    \| .*\n)*    \| {count}\n")
                self.assertEqual(self.read(f"log{n}").split(), [str(i + 1) for i in range(count)])

    def test_output_that_takes_many_turns_is_all_read_before_the_end(self):
        self.start({"a": "seq 100000 | tr '\\n' '\\r'; exit 3", "b": "yes | tr '\\n' '\\r' &"})
        self.expect_exit(1)
        self.assertIn("a failed with exit code 3\n    | 100000\n", self.output)

    def test_a_script_that_has_exited_is_neither_answered_nor_stopped(self):
        script = "printf 'Go? '; " + UNTIL_GO + "echo $$ > pid; sleep 4 &"
        self.start({"a": script}, [{"wording": "Go?"}])
        number = self.expect_listing(1, "Go?")
        self.go()
        self.until(lambda: os.path.exists("pid") and self.read("pid"))
        self.until(lambda: not os.path.exists(f"/proc/{int(self.read('pid'))}"))
        time.sleep(0.5)  # Its output is still open, for what it left running.
        self.type(f"{number}: yes\nstop a")
        self.expect("^Not sent, .*: a$")
        self.expect_exit(0)

    def test_a_service_that_a_script_starts_outlives_it(self):
        service = "timeout 60 " + run("sh", UNTIL_GO + "touch alive")
        self.start({"a": service + " &"})
        self.expect_exit(0)
        self.go()
        self.until(lambda: os.path.exists("alive"))


unittest.main()
