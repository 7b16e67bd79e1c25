#!/usr/bin/env python3
"""Many real scripts at once."""
import resource
import time
import unittest
from datetime import datetime

from harness import ASK_DROP, ASK_RESTART, PRINT_RESTART, PROMPTS, UNTIL_GO, Case


class Crowd(Case):
    def test_forty_customers_are_answered_while_others_flood_their_output(self):
        scripts = {f"c{n}": ASK_RESTART + f'echo "$a" > c{n}' for n in range(40)}
        scripts["lines"] = "yes"
        scripts["endless-line"] = "yes | tr -d '\\n'"
        self.start(scripts, PROMPTS)
        self.type(self.expect_listing(40, "Restart?") + " except c7: yes")
        self.expect("^Still waiting: c7$")
        self.type("quit")
        self.expect_exit(1)
        answered = {entry["script"] for entry in self.recorded("answered")}
        self.assertEqual(answered, {f"c{n}" for n in range(40) if n != 7})

    def test_a_script_that_keeps_redrawing_a_long_line_holds_up_no_other(self):
        self.start({
            "spinner": "yes é | head -n 30000 | tr -d '\\n'; yes | tr '\\n' '\\r'",
            # That's 30 turns, or a minute if they're 64 KB each.
            "counter": "seq 300000; " + ASK_RESTART,
        }, PROMPTS)
        began = time.monotonic()
        self.type(self.expect_listing(1, "Restart?") + ": yes")
        self.expect("^counter finished$")
        self.assertLess(time.monotonic() - began, 20)

    def test_a_hundred_listings_share_an_answer_but_not_with_a_destructive_one(self):
        scripts = {f"c{n}": f"echo note {n}; " + ASK_RESTART + f'echo "$a" > c{n}'
                   for n in range(100)}
        scripts["risky"] = "printf 'Drop? '; read -r a; echo \"$a\" > risky"
        self.start(scripts, PROMPTS)
        listed = self.expect_lone_listings(len(scripts))
        numbers = ", ".join(reversed(listed.values()))
        self.type(f"{numbers}: wrong")
        self.expect("^Nothing was sent: risky's question is destructive")
        self.type(f"{numbers} except c7 risky: yes")
        asked = [entry["script"] for entry in self.recorded("asked")]
        spared = [name for name in asked if name in ("c7", "risky")]
        answered = [name for name in asked if name not in spared]
        self.expect(f'^Answered "yes": {" ".join(answered)}\nStill waiting: {" ".join(spared)}$')
        self.type(f"{numbers} only c7: no\n{listed['risky']}: no")
        self.expect_exit(0)
        for name in scripts:
            self.assertEqual(self.read(name), "no\n" if name in spared else "yes\n")

    def test_answers_that_nobody_reads_hold_up_no_other_script(self):
        scripts = {f"deaf{n}": "printf 'Drop? '; sleep 100" for n in range(30)}
        scripts["chatty"] = ASK_RESTART + "head -c 1000000 /dev/zero"
        self.start(scripts, PROMPTS)
        listed = self.expect_lone_listings(len(scripts))
        self.type("\n".join(f"{listed[name]}: yes" for name in scripts))
        self.expect("^chatty finished$")
        self.type("quit")
        self.expect_exit(1)
        # One after another, they'd take 30 seconds.
        times = [datetime.fromisoformat(entry["time"][:19])
                 for entry in self.recorded("sending") + self.recorded("ended")]
        self.assertLess((max(times) - min(times)).total_seconds(), 10)

    def test_scripts_that_give_up_just_as_the_answer_comes(self):
        # Each stops waiting at its own moment after "go", some before the answer and some after.
        self.start({
            f"s{n}": "printf 'Restart? '; exec 3<&0; head -n 1 <&3 > got%d & " % n
                     + UNTIL_GO + f"sleep 0.{n * 3:03}; kill -9 $!; wait; "
                     + ASK_DROP + f'echo "$b" > s{n}'
            for n in range(40)
        }, PROMPTS)
        number = self.expect_listing(40, "Restart?")
        self.go()
        time.sleep(0.06)
        self.type(f"{number}: yes")
        for _ in range(40):
            self.type(self.expect(r"^\[(\d+)\] \S+ \(DESTRUCTIVE\)")[1] + ": no")
        self.expect_exit(0)
        self.assertEqual([self.read(f"s{n}") for n in range(40)], ["no\n"] * 40)

    def test_a_script_that_reads_its_own_output_does_not_end_the_others(self):
        odd = PRINT_RESTART + UNTIL_GO + "read -r a < /dev/stderr"
        self.start({"odd": odd, "good": ASK_RESTART}, PROMPTS)
        number = self.expect_listing(2, "Restart?")
        self.go()
        time.sleep(0.2)
        self.type(f"{number}: yes")
        self.expect('^Answered "yes": good$')
        self.until(lambda: "good" in [entry["script"] for entry in self.recorded("ended")])

    def test_running_out_of_descriptors_fails_only_the_scripts_that_do_not_fit(self):
        limit = lambda: resource.setrlimit(resource.RLIMIT_NOFILE, (128, 128))
        self.start({f"s{n}": ASK_RESTART for n in range(40)}, PROMPTS, preexec_fn=limit)
        self.expect("^s39 didn't start: ")
        self.type(self.expect(r"^\[(\d+)\] s")[1] + ": yes")
        self.expect('^Answered "yes": s')
        self.expect_exit(1)


unittest.main()
