#!/usr/bin/env python3
"""What real scripts see when they're stopped, or when the operator or this program goes away."""
import os
import subprocess
import time
import unittest

from harness import PROMPTS, UNTIL_GO, Case, is_running

# It takes the end of its input for a yes, as many scripts do.
CARELESS = "printf 'Drop? '; read -r a; : > dropped"
UPGRADE = """
trap 'echo rolling back; sleep 0.5; echo lifting maintenance; rm flag; exit' TERM
: > flag; echo 'Drop?'; read -r a
"""


class Stopping(Case):
    def test_a_script_can_clean_up(self):
        self.start({"a": "trap 'sleep 0.3; : > cleaned; exit' TERM; " + CARELESS}, PROMPTS)
        self.expect_listing(1, "Drop?")
        self.process.terminate()
        self.expect_exit(1)
        self.assertTrue(os.path.exists("cleaned") and not os.path.exists("dropped"))

    def test_a_stubborn_script_is_killed_with_all_that_it_started(self):
        script = "trap '' TERM; setsid sleep 100 & echo $! > pid; " + CARELESS
        self.start({"a": script}, PROMPTS, ["--grace", "200ms"])
        self.expect_listing(1, "Drop?")
        self.type("stop a")
        self.expect("^a was stopped$")
        self.expect_exit(1)
        self.assertFalse(is_running(self.read("pid")) or os.path.exists("dropped"))

    def test_a_script_is_said_to_be_stopping_until_its_grace_is_over(self):
        self.start({"acme": "trap '' TERM; : > trapped; sleep 30"}, options=["--grace", "3s"])
        self.until(lambda: os.path.exists("trapped"))
        began = time.monotonic()
        self.type("stop acme")
        self.expect("^Stopping acme$")
        for command in ["stop acme", "scripts"]:
            self.type(command)
            self.expect("^acme is stopping$")
        self.expect("^acme was stopped$")
        self.assertTrue(3 <= time.monotonic() - began < 20)
        self.expect_exit(1)
        self.assertTrue(self.output.endswith("\n0 of 1 script finished. These didn't: acme\n"))

    def test_the_grace_can_be_at_most_a_minute(self):
        self.start({"acme": ": > ran"}, options=["--grace", "61s"], stderr=subprocess.PIPE)
        self.assertIn(b"--grace must be 0s to 1m", self.process.stderr.read())
        self.assertEqual((self.process.wait(60), os.path.exists("ran")), (2, False))

        self.start({"acme": ": > ran"}, options=["--grace", "1m"])
        self.expect_exit(0)
        self.assertTrue(os.path.exists("ran"))

    def check_upgrade_was_rolled_back(self):
        self.expect(r"^a was stopped\n(    \| .*\n)*    \| rolling back\n    \| lifting maintenance\n")
        self.expect_exit(1)
        self.assertFalse(os.path.exists("flag"))
        self.assertEqual(self.read("log"), "Drop?\nrolling back\nlifting maintenance\n")

    def test_a_cleanup_can_print_through_tee(self):
        self.write("u.sh", UPGRADE)
        self.start({"a": "bash u.sh 2>&1 | tee log"}, PROMPTS)
        self.expect_listing(1, "Drop?")
        began = time.monotonic()
        self.type("stop a")
        self.check_upgrade_was_rolled_back()
        self.assertLess(time.monotonic() - began, 10)  # The grace is 30 seconds.

    def test_a_script_with_its_own_tee_cleans_up_with_nobody_watching(self):
        self.write("u.sh", "exec > >(tee -a log) 2>&1" + UPGRADE)
        self.start({"a": "bash u.sh"}, PROMPTS)
        self.process.stdin.close()
        self.check_upgrade_was_rolled_back()

    def test_a_stubborn_script_is_killed_with_its_tee(self):
        self.write("u.sh", "trap '' TERM; echo $$ > pid; echo 'Drop?'; read -r a")
        script = "bash u.sh | sh -c 'echo $$ > tee.pid; exec tee log'"
        self.start({"a": script}, PROMPTS, ["--grace", "1s"])
        self.expect_listing(1, "Drop?")
        began = time.monotonic()
        self.type("quit")
        self.expect("^a was stopped$")
        self.assertTrue(1 <= time.monotonic() - began < 10)
        self.assertFalse(is_running(self.read("pid")) or is_running(self.read("tee.pid")))
        self.expect_exit(1)

    def test_a_step_behind_tee_does_not_run_on_with_half_of_its_input(self):
        self.start({"a": "sleep 100 | tee copy | sh -c ': > begun; cat; sleep 1; touch loaded'"})
        self.until(lambda: os.path.exists("begun") and os.path.exists("copy"))
        began = time.monotonic()
        self.type("stop a")
        self.expect("^a was stopped$")
        self.assertLess(time.monotonic() - began, 10)
        self.expect_exit(1)
        time.sleep(1.5)
        self.assertFalse(os.path.exists("loaded"))

    def test_killing_this_program_gives_no_script_a_default_answer(self):
        self.start({f"s{n}": f"echo $$ > pid{n}; " + CARELESS for n in range(20)}, PROMPTS)
        for _ in range(20):
            self.expect_listing(1, "Drop?")
        self.process.kill()
        self.until(lambda: not any(is_running(self.read(f"pid{n}")) for n in range(20)))
        self.assertFalse(os.path.exists("dropped"))

    def test_killing_this_program_ends_what_its_scripts_started(self):
        self.start({"a": "setsid sleep 100 & echo $! > pid; " + CARELESS}, PROMPTS)
        self.expect_listing(1, "Drop?")
        self.process.kill()
        self.until(lambda: not is_running(self.read("pid")))

    def test_killing_this_program_lets_no_step_finish_on_half_of_its_input(self):
        script = "echo $$ > pid%d; sleep 100 | sh -c 'echo Drop?; read -r a; : > loaded'"
        self.start({f"s{n}": script % n for n in range(20)}, PROMPTS)
        for _ in range(20):
            self.expect_listing(1, "Drop?")
        self.process.kill()
        self.until(lambda: not any(is_running(self.read(f"pid{n}")) for n in range(20)))
        time.sleep(0.2)
        self.assertFalse(os.path.exists("loaded"))

    def test_a_stray_ctrl_c_or_ctrl_d_stops_nothing(self):
        keyboard = self.start_on_terminal({"a": CARELESS}, PROMPTS)
        number = self.expect_listing(1, "Drop?")
        keyboard.write(b"1: oops\x03")
        self.expect("press Ctrl-C again")
        keyboard.write(b"\x04")
        self.expect('type "quit"')
        keyboard.write(f"{number}: yes\n".encode())
        self.expect('^Answered "yes": a$')
        self.expect_exit(0)

    def test_after_a_hangup_scripts_run_until_they_ask(self):
        keyboard = self.start_on_terminal({"asking": CARELESS, "busy": UNTIL_GO}, PROMPTS)
        self.expect_listing(1, "Drop?")
        keyboard.close()
        self.expect("^asking was stopped$")
        self.go()
        self.expect("^busy finished$")
        self.expect_exit(1)
        self.assertFalse(os.path.exists("dropped"))

    def test_a_question_that_cannot_be_shown_stops_its_script(self):
        self.start({"a": UNTIL_GO + CARELESS}, PROMPTS)
        self.process.stdout.close()
        self.go()
        self.assertEqual(self.process.wait(60), 1)
        self.assertEqual([entry["detail"] for entry in self.recorded("ended")], ["was stopped"])


unittest.main()
