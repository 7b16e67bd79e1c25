#!/usr/bin/env python3
"""Rule 2, when a script's next step can print its prompt although the output pipe is held."""
import os
import time
import unittest

from harness import Case, run

PROMPTS = [{"wording": "Restart? [y/n]"}, {"wording": "Drop * tables? [y/n]", "destructive": True}]
RESTART = "printf 'Restart? [y/n] '; "
DROP = "printf 'Drop 3 tables? [y/n] '; read b; echo \"$b\" > $me.b"
TEED_DROP = f"({DROP}) | tee /dev/null"


class NextSteps(Case):
    def start_all(self, scripts):
        """Each asks "Restart?" and then runs its lines under Bash. Returns their listing's number."""
        self.names = list(scripts)
        self.start({name: f"me={name} " + run("bash", RESTART + lines)
                    for name, lines in scripts.items()}, PROMPTS)
        return self.expect_listing(len(scripts), "Restart? [y/n]")

    def answered(self, wording):
        return {entry["script"]: entry["answer"]
                for entry in self.recorded("answered") if entry["wording"] == wording}

    def check_each_drop_gets_its_own_answer(self):
        numbers = {}
        while len(numbers) < len(self.names):
            found = self.expect(r"^\[(\d+)\] (\S+) \(DESTRUCTIVE\)|^\S+ (finished|failed).*")
            self.assertTrue(found[1], f"{found[0]}, and its second question was never listed")
            numbers[found[2]] = found[1]
        for name, number in numbers.items():
            self.assertFalse(os.path.exists(f"{name}.b"), name)
            self.type(f"{number}: n")
            self.expect(f'^Answered "n": {name}$')
        self.expect_exit(0)
        for name in self.names:
            self.assertEqual(self.read(f"{name}.b"), "n\n", name)

    def test_scripts_that_timed_out_and_then_waited_on_the_network(self):
        script = ("read -t 1 a; : > gave-up; "
                  "python3 -c 'import select; select.poll().poll(2000)'; " + TEED_DROP)
        number = self.start_all({"acme": script, "birch": script})
        self.until(lambda: os.path.exists("gave-up"))
        time.sleep(1.6)
        self.type(f"{number}: y")
        self.check_each_drop_gets_its_own_answer()
        self.assertNotIn('Answered "y"', self.output)
        self.assertEqual(self.answered("Restart? [y/n]"), {})


unittest.main()
