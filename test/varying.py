#!/usr/bin/env python3
"""Rules 5 and 6, with forty real scripts and the longest lines that can be grouped."""
import unittest

from harness import PROMPTS, Case

NUMBERS = 32_000


class Varying(Case):
    def test_forty_customers_are_regrouped_and_answered_once(self):
        self.start({
            f"c{n}": f"yes {n % 10} | head -n {NUMBERS} | tr '\\n' ' '; echo; "
                     f"printf 'c{n}: Restart? '; read -r a"
            for n in range(40)
        }, PROMPTS, vary=["{name}"])
        plan = self.read("plan.json")
        for _ in range(10):
            self.expect_listing(4, "{name}: Restart?")
        self.type("vary {number}")
        number = self.expect_listing(40, "{name}: Restart?")
        self.assertTrue(f"    |{' {0..9}' * NUMBERS}\n" in self.output)
        self.type(f"{number}: y")
        self.expect_exit(0)
        self.assertEqual(self.read("plan.json"), plan)
        asked = [(e["script"], e["context"], e["wording"]) for e in self.recorded("asked")]
        printed = [(f"c{n}", [" ".join(str(n % 10) * NUMBERS)], f"c{n}: Restart?") for n in range(40)]
        self.assertTrue(sorted(asked) == sorted(printed))


unittest.main()
