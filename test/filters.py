#!/usr/bin/env python3
"""Scripts whose output can't be held, so that they have to be seen waiting for their answer."""
import os
import pty
import time
import tty
import unittest

from harness import ASK_DROP, PRINT_RESTART, PROMPTS, UNTIL_GO, Case, is_reading, run

SAVE = 'echo "$b" > got'
NEXT_STEP = "echo; " + ASK_DROP + SAVE
# It stops reading at SIGUSR1, as it would at the end of `read -t`.
GIVES_UP = "echo $$ > pid; trap : USR1; printf 'Restart? '; read -r a; : > gave-up; "
NON_BLOCKING = "import os; os.set_blocking(1, False); os.write(1, b'Restart? '); "


class Filters(Case):
    def give_up(self):
        os.system(f"kill -USR1 {self.read('pid')}")
        self.until(lambda: os.path.exists("gave-up"))

    def check_next_prompt_gets_its_own_answer(self, number):
        self.type(f"{number}: y")
        time.sleep(0.3)  # This is within the second that the answer is given to be read.
        self.go()
        self.type(self.expect_listing(1, "Drop?") + ": no")
        self.expect_exit(0)
        self.assertEqual(self.read("got"), "no\n")
        self.assertEqual([(entry["wording"], entry["answer"]) for entry in self.recorded("answered")],
                         [("Drop?", "no")])

    def test_a_timed_read_before_tee(self):
        script = "printf 'Restart? '; read -t 1 a; : > gave-up; " + UNTIL_GO + NEXT_STEP
        self.start({"x": run("bash", script) + " | tee log"}, PROMPTS)
        number = self.expect_listing(1, "Restart?")
        self.until(lambda: os.path.exists("gave-up"))
        self.check_next_prompt_gets_its_own_answer(number)

    def test_a_script_that_never_read_and_has_its_own_filter(self):
        script = f"exec > >(cat | tee log) 2>&1; {PRINT_RESTART}x=$({UNTIL_GO}); {NEXT_STEP}"
        self.start({"x": run("bash", script)}, PROMPTS)
        self.check_next_prompt_gets_its_own_answer(self.expect_listing(1, "Restart?"))

    def test_a_filter_that_starts_only_with_the_next_step(self):
        self.start({"x": GIVES_UP + UNTIL_GO + run("sh", NEXT_STEP) + " | tee log"}, PROMPTS)
        number = self.expect_listing(1, "Restart?")
        self.give_up()
        self.check_next_prompt_gets_its_own_answer(number)

    def test_a_filter_that_is_slow_to_start(self):
        late_filter = " | (exec 3<&0 < /dev/null; sleep 0.3; cat <&3)"
        self.start({"x": GIVES_UP + UNTIL_GO + run("sh", NEXT_STEP) + late_filter}, PROMPTS)
        number = self.expect_listing(1, "Restart?")
        self.give_up()
        self.check_next_prompt_gets_its_own_answer(number)

    def test_a_script_that_is_polling_something_else(self):
        code = ("import subprocess; print('Restart?', flush=True); "
                f"subprocess.run({UNTIL_GO!r}, shell=True, capture_output=True); "
                "print('Drop?', flush=True); print(input(), file=open('got', 'w'))")
        self.start({"x": run("python3", code) + " | tee log"}, PROMPTS)
        self.check_next_prompt_gets_its_own_answer(self.expect_listing(1, "Restart?"))

    def test_a_prompt_that_a_filter_keeps_until_its_line_ends(self):
        script = GIVES_UP.replace("Restart? ", "Restart?\\n") + ASK_DROP + SAVE
        self.start({"x": run("sh", script) + ' | while read -r line; do echo "$line"; done'}, PROMPTS)
        number = self.expect_listing(1, "Restart?")
        self.give_up()
        self.type(f"{number}: y")
        # It's listed again if the answer came before the script had reached its next read.
        while self.expect("^Not (sent|read).*: x$")[1] == "read":
            self.type(self.expect_listing(1, "Restart?") + ": y")
        self.assertFalse(os.path.exists("got") or self.recorded("answered"))

    def test_a_bell_does_not_hide_that_the_next_prompt_is_in_the_filter(self):
        script = (GIVES_UP.replace("Restart? ", "Restart?\\n")
                  + "printf 'Drop? '; printf '\\a' >&2; read -r b")
        self.start({"x": run("sh", script) + ' | while read -r line; do echo "$line"; done'}, PROMPTS)
        self.expect_listing(1, "Restart?")
        self.give_up()
        number = self.expect_listing(1, "Restart?")
        self.until(lambda: is_reading(self.read("pid")))
        self.type(f"{number}: y")
        self.assertEqual(self.expect("^(Not sent|Answered).*: x$")[1], "Not sent")

    def test_a_kept_prompt_under_a_wrapper_that_polls(self):
        script = GIVES_UP.replace("Restart? ", "Restart?\\n") + ASK_DROP + SAVE
        line = run("sh", script) + ' | while read -r line; do echo "$line"; done'
        code = f"import subprocess; subprocess.run({line!r}, shell=True, stderr=-1, timeout=99)"
        self.start({"x": run("python3", code)}, PROMPTS)
        number = self.expect_listing(1, "Restart?")
        self.give_up()
        self.until(lambda: is_reading(self.read("pid")))
        self.type(f"{number}: y")
        self.assertEqual(self.expect("^(Not sent|Answered).*: x$")[1], "Not sent")

    def test_a_script_that_prints_into_its_filter_by_another_descriptor(self):
        script = ("exec 3> >(cat); printf 'Restart? ' >&3; " + UNTIL_GO
                  + NEXT_STEP.replace("echo; printf 'Drop? '", "printf '\\nDrop? ' >&3"))
        self.start({"x": run("bash", script)}, PROMPTS)
        self.check_next_prompt_gets_its_own_answer(self.expect_listing(1, "Restart?"))

    def test_a_filter_is_seen_when_the_screen_is_a_terminal(self):
        # The program opens its terminal anew, under a number that depends on what it inherited.
        # With five scripts, these counts take it from two digits to three, and so from the end of
        # /proc's sorted list to the start.
        for count in range(16):
            with self.fresh_subtest(inherited=count):
                screen, terminal = pty.openpty()
                inherited = [os.open(os.devnull, os.O_RDONLY) for _ in range(count)]
                script = "printf 'Restart? '; read -n 1 a; printf '\\nDrop? '; read b"
                scripts = {f"s{n}": run("bash", script) + " | cat" for n in range(5)}
                self.start(scripts, PROMPTS, stdout=terminal, pass_fds=inherited)
                self.process.stdout = open(screen, "rb", buffering=0)
                tty.setraw(terminal)
                for descriptor in [terminal, *inherited]:
                    os.close(descriptor)
                self.type(self.expect_listing(5, "Restart?") + ": yes")
                self.assertEqual(self.expect('^Answered "(.*)"')[1], "y")

    def test_non_blocking_output_can_follow_an_answer_at_once(self):
        code = NON_BLOCKING + "line = input(); os.write(1, b'Restarting\\n'); exit(line != 'yes')"
        self.start({f"s{n}": run("python3", code) for n in range(10)}, PROMPTS)
        self.type(self.expect_listing(10, "Restart?") + ": yes")
        self.expect_exit(0)

    def test_a_script_with_non_blocking_output_that_gave_up(self):
        code = (NON_BLOCKING + f"os.system({UNTIL_GO!r}); os.write(1, b'\\nDrop? '); "
                "print(input(), file=open('got', 'w'))")
        self.start({"x": run("python3", code)}, PROMPTS)
        self.check_next_prompt_gets_its_own_answer(self.expect_listing(1, "Restart?"))

    def test_every_way_of_waiting_is_answered_behind_a_filter(self):
        python = "import os, select, sys, threading; print('Restart?', flush=True); "
        save = "open('%s', 'wb').write(os.read(0, 99))"
        readers = {
            "plain": run("sh", "printf 'Restart? '; read -r a; echo $a > plain"),
            "timed": run("bash", "printf 'Restart? '; read -t 99 a; echo $a > timed"),
            "child": run("sh", "printf 'Restart? '; a=$(head -n 1 | cat); echo $a > child"),
            "other": run("bash", "exec 3<&0 < /dev/null; printf 'Restart? '; "
                                 "read -t 99 -u 3 a; echo $a > other"),
            "beside": run("sh", "until [ -e beside ]; do echo; sleep 0.01; done | cat > /dev/null & "
                                "printf 'Restart? '; read -r a; echo $a > beside"),
            "select": run("python3", python + "select.select([0], [], []); " + save % "select"),
            "epoll": run("python3", python + "e = select.epoll(); e.register(0); e.poll(); "
                                    + save % "epoll"),
            "thread": run("python3", python + f"threading.Thread(target=lambda: {save % 'thread'}).start()"),
        }
        self.start({name: line + " | tee -a log" for name, line in readers.items()}, PROMPTS)
        self.type(self.expect_listing(len(readers), "Restart?") + ": yes")
        self.expect_exit(0)
        for name in readers:
            self.assertEqual(self.read(name), "yes\n", name)


unittest.main()
