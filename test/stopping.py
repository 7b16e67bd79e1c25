#!/usr/bin/env python3
"""What real scripts see when they're stopped, or when the operator or this program goes away."""
import os
import unittest

from harness import Case

PROMPTS = [{"wording": "Drop?", "destructive": True}]
# It takes the end of its input for a yes, as many scripts do.
CARELESS = "printf 'Drop? '; read -r a; : > dropped"


def is_running(pid):
    try:
        with open(f"/proc/{int(pid)}/stat") as file:
            return file.read().split()[2] != "Z"
    except (FileNotFoundError, ProcessLookupError):
        return False


class Stopping(Case):
    def test_a_script_can_clean_up(self):
        self.start({"a": "trap 'sleep 0.3; : > cleaned; exit' TERM; " + CARELESS}, PROMPTS)
        self.expect_listing(1, "Drop?")
        self.process.terminate()
        self.expect_exit(1)
        self.assertTrue(os.path.exists("cleaned") and not os.path.exists("dropped"))

    def test_a_stubborn_script_is_killed_with_all_that_it_started(self):
        script = "trap '' TERM; setsid sleep 100 & echo $! > pid; " + CARELESS
        self.start({"a": script}, PROMPTS, ["--grace", "200ms"])
        self.expect_listing(1, "Drop?")
        self.type("stop a")
        self.expect("^a was stopped$")
        self.expect_exit(1)
        self.assertFalse(is_running(self.read("pid")) or os.path.exists("dropped"))

    def test_killing_this_program_gives_no_script_a_default_answer(self):
        self.start({f"s{n}": f"echo $$ > pid{n}; " + CARELESS for n in range(20)}, PROMPTS)
        for _ in range(20):
            self.expect_listing(1, "Drop?")
        self.process.kill()
        self.until(lambda: not any(is_running(self.read(f"pid{n}")) for n in range(20)))
        self.assertFalse(os.path.exists("dropped"))

    def test_killing_this_program_ends_what_its_scripts_started(self):
        self.start({"a": "setsid sleep 100 & echo $! > pid; " + CARELESS}, PROMPTS)
        self.expect_listing(1, "Drop?")
        self.process.kill()
        self.until(lambda: not is_running(self.read("pid")))

    def test_a_stray_ctrl_c_or_ctrl_d_stops_nothing(self):
        keyboard = self.start_on_terminal({"a": CARELESS}, PROMPTS)
        number = self.expect_listing(1, "Drop?")
        keyboard.write(b"1: oops\x03")
        self.expect("press Ctrl-C again")
        keyboard.write(b"\x04")
        self.expect('type "quit"')
        keyboard.write(f"{number}: yes\n".encode())
        self.expect('^Answered "yes": a$')
        self.expect_exit(0)

    def test_after_a_hangup_scripts_run_until_they_ask(self):
        busy = "until [ -e go ]; do sleep 0.01; done"
        keyboard = self.start_on_terminal({"asking": CARELESS, "busy": busy}, PROMPTS)
        self.expect_listing(1, "Drop?")
        keyboard.close()
        self.expect("^asking was stopped$")
        open("go", "w").close()
        self.expect("^busy finished$")
        self.expect_exit(1)
        self.assertFalse(os.path.exists("dropped"))

    def test_a_question_that_cannot_be_shown_stops_its_script(self):
        self.start({"a": "until [ -e go ]; do sleep 0.01; done; " + CARELESS}, PROMPTS)
        self.process.stdout.close()
        open("go", "w").close()
        self.assertEqual(self.process.wait(60), 1)
        self.assertEqual([entry["detail"] for entry in self.recorded("ended")], ["was stopped"])


unittest.main()
