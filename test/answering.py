#!/usr/bin/env python3
"""What real scripts read from their pipes, however they time their prompts."""
import os
import time
import unittest

from harness import ASK_DROP, ASK_RESTART, PRINT_RESTART, PROMPTS, UNTIL_GO, Case


class Answering(Case):
    def test_a_group_with_an_exception(self):
        self.start({name: ASK_RESTART + f'echo "$a" > {name}' for name in "xyz"}, PROMPTS)
        number = self.expect_listing(3, "Restart?")
        self.type(f"{number} except y: yes")
        self.expect("^Still waiting: y$")
        self.type(f"{number}: " + "n" * 4095)
        self.expect_exit(0)
        self.assertEqual([self.read(name) for name in "xyz"], ["yes\n", "n" * 4095 + "\n", "yes\n"])

    def test_an_answer_from_a_terminal_is_sent_whole_or_not_at_all(self):
        sizes = [100, 4093, 4094, 4095, 4096, 4097, 5000]
        keyboard = self.start_on_terminal({f"s{size}": ASK_RESTART for size in sizes}, PROMPTS)
        number = self.expect_listing(len(sizes), "Restart?")
        for size in sizes:
            head = f"{number} only s{size}: "
            answer = "k" * (size - len(head))
            keyboard.write(f"{head}{answer}\n".encode())
            sent = self.expect('^(?:Answered "(k*)"|That line)')[1]
            self.assertEqual(sent, answer if size < 4095 else None, size)

    def test_a_long_context_is_compared_in_full(self):
        scripts = {name: f"echo {first}; seq 99; " + ASK_RESTART
                   for name, first in zip("xyz", "aab")}
        self.start(scripts, [{"wording": "Restart?", "context_lines": 100}])
        self.type(self.expect_listing(2, "Restart?") + ": yes")
        self.expect('^Answered "yes": (x y|y x)$')

    def test_the_record_is_private_and_has_the_answer_before_the_script_does(self):
        self.start({"x": "echo Done; " + ASK_RESTART + "cp answers.jsonl copy"}, PROMPTS)
        self.type(self.expect_listing(1, "Restart?") + ": yes")
        self.expect_exit(0)
        self.assertRegex(self.read("copy"), '"sending".*"answer":"yes"')
        self.assertEqual(os.stat("answers.jsonl").st_mode & 0o777, 0o600)
        [asked] = self.recorded("asked")
        del asked["time"]
        self.assertEqual(asked, {
            "event": "asked", "script": "x", "question": 1,
            "wording": "Restart?", "context": ["Done"], "kind": "ordinary",
        })

    def test_a_record_that_is_moved_away_is_made_private_again(self):
        self.start({"x": ASK_RESTART}, PROMPTS, umask=0o022)
        number = self.expect_listing(1, "Restart?")
        self.until(lambda: self.recorded("asked"))
        os.rename("answers.jsonl", "earlier.jsonl")
        self.type(f"{number}: hunter2")
        self.expect_exit(0)
        self.assertIn("hunter2", self.read("answers.jsonl"))
        self.assertEqual(os.stat("answers.jsonl").st_mode & 0o777, 0o600)

    def test_a_script_that_silently_gave_up_does_not_read_it_at_the_next_prompt(self):
        give_up = PRINT_RESTART + UNTIL_GO + "echo; "
        self.start({"x": give_up + ASK_DROP + 'echo "$b" > x'}, PROMPTS)
        self.type(self.expect_listing(1, "Restart?") + ": yes")
        time.sleep(0.3)  # By now the answer is in the pipe.
        self.go()
        self.type(self.expect_listing(1, "Drop?") + ": no")
        self.expect_exit(0)
        self.assertEqual(self.read("x"), "no\n")

    def test_a_script_that_only_checks_its_input_between_sleeps(self):
        polls = "bash -c 'printf Restart?; until read -t 0; do sleep 0.02; done; read a; echo $a > x'"
        self.start({"x": polls}, PROMPTS)
        self.type(self.expect_listing(1, "Restart?") + ": yes")
        self.expect_exit(0)
        self.assertEqual(self.read("x"), "yes\n")

    def test_a_script_that_has_printed_nothing_can_be_queued_and_answered(self):
        self.start({"acme": 'read -r a; echo "$a" > got'}, PROMPTS)
        self.type("queue acme")
        self.expect(r"^\[1\] acme \(not a declared prompt\)\n    > \(it has printed nothing\)\n")
        self.type("1: go")
        self.expect_exit(0)
        self.assertEqual(self.read("got"), "go\n")

    def test_a_paused_script_is_listed_again(self):
        self.start({"x": "echo $$ > pid; printf 'Restart? '; kill -STOP $$; read -r a"}, PROMPTS)
        self.type(self.expect_listing(1, "Restart?") + ": yes")
        self.expect("^Not read, so taken back: x$")
        os.system(f"kill -CONT {self.read('pid')}")
        self.type(self.expect_listing(1, "Restart?") + ": yes")
        self.expect_exit(0)


unittest.main()
