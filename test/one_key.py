#!/usr/bin/env python3
"""Rule 2, when a prompt reads just one key.

These are the two plain cases, with no filter and behind `tee`. Two other files take one key through
their own combinations: layouts.py varies what's around the script all along, and next_steps.py
varies how the key is read and what starts after it.
"""
import unittest

from harness import ASK_DROP, PRINT_RESTART, PROMPTS, Case, run


class OneKey(Case):
    def test_what_a_single_key_prompt_leaves_is_taken_back(self):
        """With no filter anywhere, the screen names the key, and the next prompt gets no more."""
        one_key = PRINT_RESTART + "a=$(dd bs=1 count=1 2> /dev/null); "
        self.start({"x": one_key + ASK_DROP + 'echo "$a,$b" > x'}, PROMPTS)
        self.type(self.expect_listing(1, "Restart?") + ": yes")
        self.expect('^Answered "y": x$')
        self.type(self.expect_listing(1, "Drop?") + ": no")
        self.expect_exit(0)
        self.assertEqual(self.read("x"), "y,no\n")

    def test_a_single_key_prompt_leaves_nothing_for_the_next_one(self):
        """Behind `tee` from the start, and the longest answer still arrives whole afterward."""
        reads = {
            "plain": "read -n 1 a",
            "timed": "read -t 99 -n 1 a",
            "dd": "a=$(dd bs=1 count=1 status=none)",
        }
        self.start({
            name: run("bash", f"{PRINT_RESTART}{read}; printf '\\nDrop? '; read b; "
                              f"echo $a,$b > {name}")
                  + " | tee -a log"
            for name, read in reads.items()
        }, PROMPTS)
        self.type(self.expect_listing(3, "Restart?") + ": yes")
        for _ in reads:
            self.type(self.expect_listing(1, "Drop?") + ": " + "n" * 4095)
        self.expect_exit(0)
        self.assertEqual([self.read(name) for name in reads], ["y," + "n" * 4095 + "\n"] * 3)
        self.assertEqual([entry["answer"] for entry in self.recorded("answered")][:3], ["y"] * 3)


unittest.main()
