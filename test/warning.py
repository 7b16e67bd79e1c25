#!/usr/bin/env python3
"""Rule 3, with real scripts that print a great deal between a warning and its question."""
import os
import unittest

from harness import Case

PROMPTS = [{"wording": "Continue? [Y/n]"}, {"wording": "will be REMOVED", "destructive": True}]
WARNING = "The following packages will be REMOVED:"


class Warning(Case):
    def test_a_hundred_thousand_packages_are_removed_for_one_customer(self):
        script = (f"echo {WARNING}; seq -f lib%.0f 100000; echo 3 MB will be freed.; "
                  "printf 'Continue? [Y/n] '; read -r a; : > ")
        self.start({name: script + name for name in "ab"}, PROMPTS)
        rest = (rf"\(DESTRUCTIVE\)\n    ! {WARNING}\n    \| lib100000\n"
                r"    \| 3 MB will be freed\.\n    > Continue\? \[Y/n\]\n")
        numbers = self.expect_lone_listings(2, rest)
        self.type(numbers["a"] + ": y")
        self.expect("^a finished$")
        self.type("quit")
        self.expect_exit(1)
        self.assertEqual([os.path.exists(name) for name in "ab"], [True, False])


unittest.main()
